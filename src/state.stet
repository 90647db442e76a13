// What the server saves, and the rules that it follows. Rows are held in memory, and each change is
// synced to a log on disk before the reply is sent.
import server/members
import server/private_rows { Private }
import server/saved_state
import server/store
import ../share/outline { Outline }
import ../share/quotas { max_open_talks_each, max_talks_each }
import ../share/report { JoinedReport, Report, min_reports }
import ./roles { Role }

// A form shows the message that follows each `where`.
pub type UserName = Text
  where not it.is_blank() and it.char_count() <= 100, "Enter a name of up to 100 characters."

pub type Stage = draft | open | closed

pub data Talk {
  speaker_id: Text,
  outline: Outline,
  stage: Stage = :draft,

  // The id of the talk that began its series, even if that's been deleted. It's none if this did.
  begun_by: Text? = none,

  // The id that the speaker's device gave the last timed run that was saved in it.
  run: Int? = none,
}

// The speaker's id and the first talk's, so that two speakers' talks can't be in one series.
pub type SeriesKey = (Text, Text)

pub fn Talk.series(self, own_id: Str) -> SeriesKey { (@speaker_id, @begun_by else own_id) }

pub data TalkIndexes {
  speaker: store.Index<Text>,
  open: store.Index<Text>,        // by speaker
  open_by_id: store.Index<Text>,  // which is the order that they were added in
  series: store.Index<SeriesKey>,
  run: store.Index<(Text, Int)>,  // by speaker
}

pub TalkIndexes is store.Indexes<Text, Talk> {
  fn add_keys(edit self, id: Text, talk: Talk) {
    @speaker.add(talk.speaker_id)
    @series.add(talk.series(id))
    if talk.run is some(run) { @run.add((talk.speaker_id, run)) }
    if talk.stage is :open {
      @open.add(talk.speaker_id)
      @open_by_id.add(id)
    }
  }
}

pub type Talks = store.Table<Text, Talk, store.InMemory, TalkIndexes>

// The talk's id and the listener's, so that nobody can have two reports on one talk.
pub type ReportKey = (Text, Text)

pub data Submission { report: JoinedReport }

// Its owner is the listener.
pub type SavedReport = Private<Submission>

// What a saved report says. Only claims can call this.
pub spec fn report_in(row: SavedReport) -> Report {
  (row.read(private_rows.read_as(row.owner)) else never).report
}

pub data ReportIndexes { listener: store.Index<Text> }

pub ReportIndexes is store.Indexes<ReportKey, SavedReport> {
  fn add_keys(edit self, _key: ReportKey, report: SavedReport) { @listener.add(report.owner) }
}

// Says that a listener wasn't at a talk. Its key has all that there is to know.
pub data Absence {}

pub type State {
  // By user id. Show these to others, and not email addresses.
  pub names: store.Table<Text, UserName> = store.Table(),
  pub talks: Talks = store.Table(),  // by id
  pub reports: store.Table<ReportKey, SavedReport, store.InMemory, ReportIndexes> = store.Table(),
  pub absences: store.Table<ReportKey, Absence> = store.Table(),
}

pub fn State.report_count(self, talk_id: Str) -> Int { @reports.count_under(talk_id) }

// A talk's reports, each still closed to all but its owner's Reader.
pub fn State.rows_on(self, talk_id: Str) -> List<(ReportKey, SavedReport)> {
  claim identical(result, @reports.entries().filter(entry => entry.0.0 == talk_id))
  claim result.size == @reports.count_in(:under(talk_id))

  rows = @reports.all().under(talk_id).to_list()
  spec wanted = @reports.entries().filter(entry => entry.0.0 == talk_id)
  prove every row in rows {
    row.0.0 == talk_id and identical(@reports.row(row.0), some(row.1))
  }

  prove every row in rows { wanted.has(row) }
  prove every row in wanted { rows.has(row) }
  prove every i in 1..rows.size { rows[i - 1].0 < rows[i].0 }
  prove every i in 1..wanted.size { wanted[i - 1].0 < wanted[i].0 }
  proof same_members_sorted(rows, wanted, (a, b) => a.0 < b.0)
  rows
}

// Every report that's saved under a talk's id.
pub spec fn State.reports_on(self, talk_id: Str) -> [Report] {
  @reports.entries().filter(entry => entry.0.0 == talk_id).map(entry => report_in(entry.1))
}

// Whether a talk's speaker may see its curves.
pub fn State.is_finished(self, talk_id: Str) -> Bool {
  // The rules and the code both call this, so only this claim would notice a mistake in it.
  claim result
    == (@talks.row(talk_id)?.stage == :closed and @reports.count_in(:under(talk_id)) >= 5)

  @talks.get(talk_id)?.stage == :closed and @report_count(talk_id) >= min_reports
}

pub State is store.Tables

pub const database = saved_state.Database<State>.new()

// Users sign in with an email address that they've shown is theirs. Their session is in a cookie.
pub const store_options: saved_state.Options = saved_state.Options {
  members: members.Options {
    token_transport: :cookie,
    names: :confirmed_emails,
    // So that an admin who leaves can be removed by another. Any admin can then demote or disable
    // the rest, so say that in your README.
    top_role: Role.admin.rank(),
  },
  // Each save's reply is kept in memory for a day, and may be a whole outline of 28 KB.
  max_idempotency_keys_per_caller: 2_000,
}

pub State is saved_state.Stored {
  keeps_members = true
  keeps_jobs = true
  staff_role = Role.staff.rank()  // The lowest rank for an export that takes `Staff`.

  // This runs after every change, whichever mutation, job or sign-up made it. If a rule is broken,
  // nothing is saved. state.tests breaks each of them on purpose.
  fn rules(before: State, after: State, edit tx: saved_state.Tx) {
    // A new table won't compile until it's listed here. Give it a rule, or write `name: _`.
    State { names, talks, reports, absences } = after

    only_own_name = names.all_changes(before.names, (member_id, _, _) => member_id == tx.user_id)
    tx.guard_rule(
      "only staff can set someone else's name",
      only_own_name or tx.role >= Role.staff.rank(),
    )

    only_own_talks = talks.all_old_rows(before.talks, talk => talk.speaker_id == tx.user_id)
      and talks.all_new_values(before.talks, talk => talk.speaker_id, id => id == tx.user_id)
    kept_own_talks = tx.keeps_rule("only its speaker can add or change a talk", only_own_talks)
    proved require kept_own_talks

    // These test only a talk that's added or opened, so a speaker who is over a quota can cut back.
    has_room = talks.all_new_values(
      before.talks,
      talk => talk.speaker_id,
      id => talks.count_by(it => it.speaker, id) <= max_talks_each,
    )

    kept_room = tx.keeps_rule("a speaker can only keep so many talks", has_room)
    proved require kept_room

    few_are_open = talks.all_new_values(
      before.talks,
      talk => talk.stage,
      stage => stage is not :open
        or talks.count_by(it => it.open, tx.user_id) <= max_open_talks_each,
    )

    kept_few_open = tx.keeps_rule("a speaker can only have so many talks open", few_are_open)
    proved require kept_few_open

    in_own_series = talks.all_changes(before.talks, (id, old_talk, new_talk) => {
      talk = new_talk else return true
      if old_talk is some(was) { return talk.begun_by == was.begun_by }
      talk.begun_by is none or before.talks.count_by(it => it.series, talk.series(id)) > 0
    })

    kept_series =
      tx.keeps_rule("a talk only joins a series of its speaker's, and stays in it", in_own_series)
    proved require kept_series

    ids_differ = talks.all_new_values(
      before.talks,
      talk => talk.outline,
      outline => outline.has_distinct_ids(),
    )
    kept_ids_apart = tx.keeps_rule("each of a talk's sections has its own id", ids_differ)
    proved require kept_ids_apart

    outline_is_fixed = talks.all_changes(before.talks, (id, old_talk, new_talk) => {
      (some(was), some(now)) = (old_talk, new_talk) else return true
      before.report_count(id) == 0 or now.outline == was.outline
    })

    kept_outlines =
      tx.keeps_rule("an outline doesn't change while it has reports", outline_is_fixed)
    proved require kept_outlines

    stays_closed = talks.all_changes(before.talks, (id, _, talk) => {
      not before.is_finished(id) or talk is none or talk?.stage == :closed
    })

    kept_closed =
      tx.keeps_rule("a talk that was closed with enough reports never reopens", stays_closed)
    proved require kept_closed

    // The one exception is that reports go with a talk that's deleted.
    only_own_reports = reports.all_changes(before.reports, (key, _, report) => {
      (talk_id, listener_id) = key
      talk = talks.get(talk_id) else return report is none
      listener_id == tx.user_id
        and listener_id != talk.speaker_id
        and talk.stage is :open
        and (report is none or report?.owner == listener_id)
    })

    kept_own_reports = tx.keeps_rule(
      "only its listener can change a report, and only while someone else's talk is open",
      only_own_reports,
    )
    proved require kept_own_reports

    reports_fit = reports.all_changes(before.reports, (key, _, saved) => {
      row = saved else return true
      talks.get(key.0) is some(talk)
        and row.read(private_rows.read_as(row.owner)) is some(submission)
        and submission.report.fits_in(talk.outline.length())
    })

    kept_reports_fit = tx.keeps_rule("every stretch lies within its talk", reports_fit)
    proved require kept_reports_fit

    none_left_behind = talks.all_changes(
      before.talks,
      (id, _, talk) => talk is not none or after.report_count(id) == 0,
    )
    kept_none_left = tx.keeps_rule("deleting a talk deletes its reports", none_left_behind)
    proved require kept_none_left

    // As with reports, the one exception is that they go with a talk that's deleted.
    only_own_absences = absences.all_changes(before.absences, (key, _, absence) => {
      (talk_id, listener_id) = key
      talk = talks.get(talk_id) else return absence is none
      listener_id == tx.user_id and listener_id != talk.speaker_id
    })

    kept_own_absences = tx.keeps_rule(
      "only a listener can say that they weren't at a talk, or undo that",
      only_own_absences,
    )
    proved require kept_own_absences

    no_absences_left = talks.all_changes(
      before.talks,
      (id, _, talk) => talk is not none or absences.count_under(id) == 0,
    )

    kept_no_absences_left =
      tx.keeps_rule("deleting a talk deletes the record of who wasn't there", no_absences_left)
    proved require kept_no_absences_left
  }
}
