// What the server saves, and the rules that it follows. Rows are held in memory, and each change is
// synced to a log on disk before the reply is sent.
import server/members
import server/saved_state
import server/store
import ../share/outline { Outline }
import ./roles { Role }

// A form shows the message that follows each `where`.
pub type UserName = Text
  where not it.is_blank() and it.char_count() <= 100, "Enter a name of up to 100 characters."

pub type Stage = draft | open | closed

pub data Talk { speaker_id: Text, outline: Outline, stage: Stage = :draft }

pub data TalkIndexes { speaker: store.Index<Text>, open: store.Index<Text> }

pub TalkIndexes is store.Indexes<Text, Talk> {
  fn add_keys(edit self, _id: Text, talk: Talk) {
    @speaker.add(talk.speaker_id)
    if talk.stage is :open { @open.add(talk.speaker_id) }
  }
}

pub type State {
  // By user id. Show these to others, and not email addresses.
  pub names: store.Table<Text, UserName> = store.Table(),
  pub talks: store.Table<Text, Talk, store.InMemory, TalkIndexes> = store.Table(),  // by id
}

pub State is store.Tables

pub const database = saved_state.Database<State>.new()

// Users sign in with an email address that they've shown is theirs. Their session is in a cookie.
pub const store_options: saved_state.Options = saved_state.Options {
  members: members.Options {
    token_transport: :cookie,
    names: :confirmed_emails,
    // So that an admin who leaves can be removed by another. Any admin can then demote or disable
    // the rest, so say that in your README.
    top_role: Role.admin.rank(),
  },
}

pub State is saved_state.Stored {
  keeps_members = true
  keeps_jobs = true
  staff_role = Role.staff.rank()  // The lowest rank for an export that takes `Staff`.

  // This runs after every change, whichever mutation, job or sign-up made it. If a rule is broken,
  // nothing is saved. state.tests breaks each of them on purpose.
  fn rules(before: State, after: State, edit tx: saved_state.Tx) {
    // A new table won't compile until it's listed here. Give it a rule, or write `name: _`.
    State { names, talks } = after

    only_own_name = names.all_changes(before.names, (member_id, _, _) => member_id == tx.user_id)
    tx.guard_rule(
      "only staff can set someone else's name",
      only_own_name or tx.role >= Role.staff.rank(),
    )

    only_own_talks = talks.all_old_rows(before.talks, talk => talk.speaker_id == tx.user_id)
      and talks.all_new_values(before.talks, talk => talk.speaker_id, id => id == tx.user_id)
    kept_own_talks = tx.keeps_rule("only its speaker can add or change a talk", only_own_talks)
    proved require kept_own_talks
  }
}
