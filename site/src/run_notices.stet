// What a speaker is told about a timed run that hasn't been saved.
import ./timed_outline { TimedOutline, Typed }

// Says what has been saved from elsewhere since the run began.
pub view ChangesSinceRun(timed: TimedOutline, saved: Typed, is_fixed: Bool) {
  live replaced = timed.would_replace(saved)

  if saved.ids() != timed.base.ids() {
    <p class="alert warning" role="status">
      "The sections have changed since this run began. Each time stays with its own section, so a removed one's is dropped, and an added one keeps its minutes. Check them before you save."
    </p>
  }

  if not is_fixed and not @replaced.is_empty() {
    <p class="alert warning" role="status">
      "Saving will replace what was saved elsewhere since this run began: {@replaced.join(", ")}."
    </p>
  }
}
