// What `State.rules` asks of every change, table by table. Each `keeps_rule` guards the change as
// it runs, and the line after it has the rule proved for every route.
part of state

// ## Names

fn check_names(before: State, after: State, edit tx: saved_state.Tx) {
  only_own_name = after.names.all_changes(before.names, (id, _, _) => id == tx.user_id)
  tx.guard_rule(
    "only staff can set someone else's name",
    only_own_name or tx.role >= Role.staff.rank(),
  )
}

// ## Talks

fn check_talk_owners(before: Talks, after: Talks, edit tx: saved_state.Tx) {
  only_own_talks = after.all_old_rows(before, talk => talk.speaker_id == tx.user_id)
    and after.all_new_values(before, talk => talk.speaker_id, id => id == tx.user_id)
  kept_own_talks = tx.keeps_rule("only its speaker can add or change a talk", only_own_talks)
  proved require kept_own_talks

  in_own_series = after.all_changes(before, (id, old_talk, new_talk) => {
    talk = new_talk else return true
    if old_talk is some(was) { return talk.begun_by == was.begun_by }
    talk.begun_by is none or before.count_by(it => it.series, talk.series(id)) > 0
  })

  kept_own_series =
    tx.keeps_rule("a talk only joins a series of its speaker's, and stays in it", in_own_series)
  proved require kept_own_series
}

// These test only a talk that's added or opened, so a speaker who is over a quota can cut back.
fn check_talk_quotas(before: Talks, after: Talks, edit tx: saved_state.Tx) {
  within_talk_quota = after.all_new_values(
    before,
    talk => talk.speaker_id,
    id => after.count_by(it => it.speaker, id) <= max_talks_each,
  )

  kept_talk_quota = tx.keeps_rule("a speaker can only keep so many talks", within_talk_quota)
  proved require kept_talk_quota

  within_open_quota = after.all_new_values(
    before,
    talk => talk.stage,
    stage => stage is not :open or after.count_by(it => it.open, tx.user_id) <= max_open_talks_each,
  )

  kept_open_quota = tx.keeps_rule("a speaker can only have so many talks open", within_open_quota)
  proved require kept_open_quota
}

fn check_talk_outlines(before: State, after: State, edit tx: saved_state.Tx) {
  section_ids_differ = after.talks.all_new_values(
    before.talks,
    talk => talk.outline,
    outline => outline.has_distinct_ids(),
  )

  kept_section_ids = tx.keeps_rule("each of a talk's sections has its own id", section_ids_differ)
  proved require kept_section_ids

  outline_is_fixed = after.talks.all_changes(before.talks, (id, old_talk, new_talk) => {
    (some(was), some(now)) = (old_talk, new_talk) else return true
    before.report_count(id) == 0 or now.outline == was.outline
  })

  kept_outline_fixed =
    tx.keeps_rule("an outline doesn't change while it has reports", outline_is_fixed)
  proved require kept_outline_fixed
}

fn check_talk_stages(before: State, after: State, edit tx: saved_state.Tx) {
  finished_stays_closed = after.talks.all_changes(before.talks, (id, _, talk) => {
    not before.is_finished(id) or talk is none or talk?.stage == :closed
  })

  kept_finished_closed =
    tx.keeps_rule("a talk that was closed with enough reports never reopens", finished_stays_closed)
  proved require kept_finished_closed
}

// ## Reports

fn check_reports(before: State, after: State, edit tx: saved_state.Tx) {
  // The one exception is that reports go with a talk that's deleted.
  only_own_reports = after.reports.all_changes(before.reports, (key, _, report) => {
    (talk_id, listener_id) = key
    talk = after.talks.get(talk_id) else return report is none
    listener_id == tx.user_id
      and listener_id != talk.speaker_id
      and talk.stage is :open
      and (report is none or report?.owner == listener_id)
  })

  kept_own_reports = tx.keeps_rule(
    "only its listener can change a report, and only while someone else's talk is open",
    only_own_reports,
  )
  proved require kept_own_reports

  reports_fit = after.reports.all_changes(before.reports, (key, _, saved) => {
    row = saved else return true
    after.talks.get(key.0) is some(talk)
      and row.read(private_rows.read_as(row.owner)) is some(submission)
      and submission.report.fits_in(talk.outline.length())
  })

  kept_reports_fit = tx.keeps_rule("every stretch lies within its talk", reports_fit)
  proved require kept_reports_fit
}

// ## Absences

fn check_absences(before: State, after: State, edit tx: saved_state.Tx) {
  // As with reports, the one exception is that they go with a talk that's deleted.
  only_own_absences = after.absences.all_changes(before.absences, (key, _, absence) => {
    (talk_id, listener_id) = key
    talk = after.talks.get(talk_id) else return absence is none
    listener_id == tx.user_id and listener_id != talk.speaker_id
  })

  kept_own_absences = tx.keeps_rule(
    "only a listener can say that they weren't at a talk, or undo that",
    only_own_absences,
  )
  proved require kept_own_absences
}
