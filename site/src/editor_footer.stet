// The end of the editor's form, with its notices and its buttons.
import ./purpose { Purpose }
import ./run_notices { ChangesSinceRun, FixedOutlineNotice, UnsavedTimesNotice }
import ./timing { timing_of }
import ./typed_outline { Typed }

// `on.leave` is called once the speaker has given up their typing and their run.
pub view EditorFooter(
  timing: timing_of,
  saved: Typed = Typed {},
  purpose: Purpose = :add,
  on.leave,
) {
  live is_fixed = purpose is :keep_a_copy

  fn leave() {
    timing.set(none)
    on.leave()
  }

  if timing.run is some(run) {
    <ChangesSinceRun run={run} saved={saved} is_fixed={@is_fixed}/>
  }
  if @is_fixed {
    <FixedOutlineNotice/>
  } else if timing.has_unsaved_times {
    <UnsavedTimesNotice on.discard={leave()}/>
  }
  <footer>
    <button class="primary">{purpose.save_label}</button>
    <button
      type="button"
      on.click={
        form.reset()
        leave()
      }
    >
      {purpose.cancel_label}
    </button>
  </footer>
}
