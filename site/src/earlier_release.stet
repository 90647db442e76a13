// Carries on a run that an earlier release left on the device. That release stored only the
// stopwatch's presses, and whether it had finished, and left the sections and times to the form's
// draft. The first change to such a run turns it into a TimedRun, or ends it.
import drafts
import editing { Draft }
import storage
import ../../share/outline { Outline }
import ./stopwatch { Presses }
import ./timed_run { RunStage, TimedRun }
import ./typed_outline { Typed, typed_in }

// `editor` is the path of the screen that it was timed on, without the first slash.
pub helper leftovers_at(editor: Str) {
  live presses = storage.slot<Presses?>("stopwatch at {editor}", none)
  live was_finished = storage.slot("unsaved times at {editor}", false)

  // The times last only as long as the draft that has them.
  live has_times = @was_finished.value and drafts.all.any(draft => draft.path == "/{editor}")

  pub live stage: RunStage? = if @presses.value is not none or @has_times {
    RunStage.of(@presses.value, @has_times)
  } else {
    none
  }

  // If the stopwatch is running, it goes through the sections that the form has.
  pub fn run_in(outline: Draft<Outline>, saved: Typed) -> TimedRun? {
    so_far = try @presses.value
    TimedRun(so_far.started.ms(), saved, typed_in(outline), so_far)
  }

  // Call this before `next` is stored in their place.
  pub fn give_way_to(next: TimedRun?) {
    if @was_finished.value { @was_finished.set(false) }
    if @presses.value is none { return }
    @presses.set(none)

    // The run has what was typed now, so the form's own draft of that goes.
    if next is none { return }
    for draft in copy drafts.all {
      if draft.has_form and draft.unshown.is_empty() { drafts.discard(draft) }
    }
  }
}
