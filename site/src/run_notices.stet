// What a speaker is told about a timed run that hasn't been saved.
import icons { Icon }
import ./timed_run { TimedRun }
import ./typed_outline { Typed }

// This is for the talk's own screen, which shows the times that are saved.
pub view UnsavedRunNotice(talk_id: Str) {
  <div class="alert warning row run-notice">
    <p role="status">"This talk has unsaved times, from a run on this device."</p>
    <a class="button" href="/talks/{talk_id}/edit">
      <Icon name={icons.timer}/>
      "Back to your timed run"
    </a>
  </div>
}

// This goes in the editor's form.
pub view UnsavedTimesNotice(on.discard) {
  <div class="alert row run-notice">
    <p>"These times are from your timed run, and aren't saved yet."</p>
    <button
      type="button"
      class="link"
      on.click={
        form.reset()
        on.discard()
      }
    >
      "Discard these times"
    </button>
  </div>
}

pub view FixedOutlineNotice() {
  <p class="alert warning" role="status">
    "Listeners have marked this outline, so it's fixed. You can keep this title and these sections, with the times that you took, as a new draft."
  </p>
}

// Says what has been saved from elsewhere since the run began.
pub view ChangesSinceRun(run: TimedRun, saved: Typed, is_fixed: Bool) {
  live replaced = run.would_replace(saved)

  if saved.ids() != run.base.ids() {
    <p class="alert warning" role="status">
      "The sections have changed since this run began. Each time stays with its own section, so a removed one's is dropped, and an added one keeps its minutes. Check them before you save."
    </p>
  }

  if not is_fixed and not @replaced.is_empty() {
    <p class="alert warning" role="status">
      "Saving will replace what was saved elsewhere since this run began: {@replaced.join(", ")}."
    </p>
  }
}
