// How a listener says that they weren't at a talk, or that they were after all.
import calls { Seen }
import drafts
import icons { Icon }
import widgets/dialog
import ../../share/report { Report }
import ../../src/absences { AtStake }
import ../../src/talks { Talk }

pub view ClearAwayButton(talk: Talk, report: Report?, ...button) {
  <button
    type="button"
    ...
    on.click={
      // What they're asked about is what's sent, even if the screen changes during the question.
      (id, at_stake) = (copy talk.id, AtStake { report, is_open: talk.stage is :open })
      if at_stake.report is not none and not await agrees(talk.outline.title, at_stake.is_open) {
        return
      }

      // allow(unchecked-edit): The question has just told them what this would do to their report.
      await Server.absences.add(id, Seen.of(at_stake))
      if at_stake.report is not none and at_stake.is_open { discard_unsaved_changes(id) }
    }
  >
    <Icon name={icons.eye_off}/>
    "I wasn't there"
  </button>
}

fn agrees(title: Str, is_open: Bool) -> Bool {
  if is_open {
    return await dialog.confirm(
      "Take back your report?",
      detail: "You've reported on “{title}”. If you weren't there, that shouldn't count, so it's taken back for good.",
      accept: "Take it back",
      is_destructive: true,
    )
  }

  await dialog.confirm(
    "Clear this talk away?",
    detail: "“{title}” is closed, so your report can't be taken back, and still counts. The talk will only leave your lists.",
    accept: "Clear it away",
  )
}

fn discard_unsaved_changes(talk_id: Str) {
  for draft in copy drafts.all {
    if draft.path == "/talks/{talk_id}" { drafts.discard(draft) }
  }
}

pub view ClearedAwayNotice(id: Str, has_report: Bool) {
  <div class="alert row cleared-away">
    <div role="status">
      <strong>"You said that you weren't there"</strong>
      <p>
        "This talk isn't in your lists."
        if has_report { " It was closed at the time, so your report still counts." }
      </p>
    </div>
    <button type="button" on.click={await Server.absences.undo(id)}>"I was there"</button>
  </div>
}
