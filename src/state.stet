// What the server saves, and the rules that it follows. Rows are held in memory, and each change is
// synced to a log on disk before the reply is sent.
part rules

import server/members
import server/private_rows { Private }
import server/saved_state
import server/store
import ../share/outline { Outline }
import ../share/quotas { max_open_talks_each, max_talks_each }
import ../share/report { JoinedReport, Report, min_reports }
import ./roles { Role }

// A form shows the message that follows each `where`.
pub type UserName = Text
  where not it.is_blank() and it.char_count() <= 100, "Enter a name of up to 100 characters."

pub type Stage = draft | open | closed

pub data Talk {
  speaker_id: Text,
  outline: Outline,
  stage: Stage = :draft,

  // The id of the talk that began its series, even if that's been deleted. It's none if this did.
  begun_by: Text? = none,

  // The id that the speaker's device gave the last timed run that was saved in it.
  run: Int? = none,
}

// The speaker's id and the first talk's, so that two speakers' talks can't be in one series.
pub type SeriesKey = (Text, Text)

pub fn Talk.series(self, own_id: Str) -> SeriesKey { (@speaker_id, @begun_by else own_id) }

pub data TalkIndexes {
  speaker: store.Index<Text>,
  open: store.Index<Text>,        // by speaker
  open_by_id: store.Index<Text>,  // which is the order that they were added in
  series: store.Index<SeriesKey>,
  run: store.Index<(Text, Int)>,  // by speaker
}

pub TalkIndexes is store.Indexes<Text, Talk> {
  fn add_keys(edit self, id: Text, talk: Talk) {
    @speaker.add(talk.speaker_id)
    @series.add(talk.series(id))
    if talk.run is some(run) { @run.add((talk.speaker_id, run)) }
    if talk.stage is :open {
      @open.add(talk.speaker_id)
      @open_by_id.add(id)
    }
  }
}

pub type Talks = store.Table<Text, Talk, store.InMemory, TalkIndexes>

// The talk's id and the listener's, so that nobody has two reports or two absences on one talk.
pub type TalkAndListener = (Text, Text)

pub data Submission { report: JoinedReport }

// Its owner is the listener.
pub type SavedReport = Private<Submission>

// What a saved report says. Only claims can call this.
pub spec fn report_in(row: SavedReport) -> Report {
  (row.read(private_rows.read_as(row.owner)) else never).report
}

pub data ReportIndexes { listener: store.Index<Text> }

pub ReportIndexes is store.Indexes<TalkAndListener, SavedReport> {
  fn add_keys(edit self, _key: TalkAndListener, report: SavedReport) { @listener.add(report.owner) }
}

// Says that a listener wasn't at a talk. Its key has all that there is to know.
pub data Absence {}

pub type State {
  // By user id. Show these to others, and not email addresses.
  pub names: store.Table<Text, UserName> = store.Table(),
  pub talks: Talks = store.Table(),  // by id
  pub reports: store.Table<TalkAndListener, SavedReport, store.InMemory, ReportIndexes> =
    store.Table(),
  pub absences: store.Table<TalkAndListener, Absence> = store.Table(),
}

pub fn State.report_count(self, talk_id: Str) -> Int { @reports.count_under(talk_id) }

// A talk's reports, each still closed to all but its owner's Reader.
pub fn State.rows_on(self, talk_id: Str) -> List<(TalkAndListener, SavedReport)> {
  claim identical(result, @reports.entries().filter(entry => entry.0.0 == talk_id))
  claim result.size == @reports.count_in(:under(talk_id))

  rows = @reports.all().under(talk_id).to_list()
  spec wanted = @reports.entries().filter(entry => entry.0.0 == talk_id)
  prove every row in rows {
    row.0.0 == talk_id and identical(@reports.row(row.0), some(row.1))
  }

  prove every row in rows { wanted.has(row) }
  prove every row in wanted { rows.has(row) }
  prove every i in 1..rows.size { rows[i - 1].0 < rows[i].0 }
  prove every i in 1..wanted.size { wanted[i - 1].0 < wanted[i].0 }
  proof same_members_sorted(rows, wanted, (a, b) => a.0 < b.0)
  rows
}

// Every report that's saved under a talk's id.
pub spec fn State.reports_on(self, talk_id: Str) -> [Report] {
  @reports.entries().filter(entry => entry.0.0 == talk_id).map(entry => report_in(entry.1))
}

// Whether a talk's speaker may see its curves.
pub fn State.is_finished(self, talk_id: Str) -> Bool {
  // The rules and the code both call this, so only this claim would notice a mistake in it.
  claim result
    == (@talks.row(talk_id)?.stage == :closed and @reports.count_in(:under(talk_id)) >= 5)

  @talks.get(talk_id)?.stage == :closed and @report_count(talk_id) >= min_reports
}

pub State is store.Tables

pub const database = saved_state.Database<State>.new()

// Users sign in with an email address that they've shown is theirs. Their session is in a cookie.
pub const store_options: saved_state.Options = saved_state.Options {
  members: members.Options {
    token_transport: :cookie,
    names: :confirmed_emails,
    // So that an admin who leaves can be removed by another. Any admin can then demote or disable
    // the rest, so say that in your README.
    top_role: Role.admin.rank(),
  },
  // Each save's reply is kept in memory for a day, and may be a whole outline of 28 KB.
  max_idempotency_keys_per_caller: 2_000,
}

pub State is saved_state.Stored {
  keeps_members = true
  keeps_jobs = true
  staff_role = Role.staff.rank()  // The lowest rank for an export that takes `Staff`.

  // This runs after every change, whichever mutation, job or sign-up made it. If a rule is broken,
  // nothing is saved. state.tests breaks each of them on purpose.
  fn rules(before: State, after: State, edit tx: saved_state.Tx) {
    // A new table won't compile until it's listed here. Give it its rules in rules.stet.
    State { names: _, talks: _, reports, absences } = after

    check_names(before, after, edit tx)
    check_talk_owners(before.talks, after.talks, edit tx)
    check_talk_quotas(before.talks, after.talks, edit tx)
    check_talk_outlines(before, after, edit tx)
    check_talk_stages(before, after, edit tx)
    check_reports(before, after, edit tx)
    check_absences(before, after, edit tx)

    // What belongs to a talk goes with it. These stay here, since a function only passes its
    // helpers' `proved require` lines on to the routes if it has some of its own.
    reports_go_too = all_deleted_talks(before, after, id => reports.count_under(id) == 0)
    kept_reports_go_too = tx.keeps_rule("deleting a talk deletes its reports", reports_go_too)
    proved require kept_reports_go_too

    absences_go_too = all_deleted_talks(before, after, id => absences.count_under(id) == 0)
    kept_absences_go_too =
      tx.keeps_rule("deleting a talk deletes the record of who wasn't there", absences_go_too)
    proved require kept_absences_go_too
  }
}

fn all_deleted_talks(before: State, after: State, passes: fn(Str) -> Bool) -> Bool {
  after.talks.all_changes(before.talks, (id, _, talk) => talk is not none or passes(id))
}
