// Keeps a timed run on the device, and ties it to the editor's form.
import editing { Draft }
import icons { Icon }
import storage
import widgets/toasts
import ../../share/outline { Outline, SectionMinutes }
import ../../src/talks
import ./earlier_release { leftovers_at }
import ./ids { random_id }
import ./purpose { Purpose }
import ./stopwatch { Presses, Stopwatch }
import ./timed_run { RunStage, TimedRun }
import ./typed_outline { Typed, fill, typed_in }

// This stands in for a new talk's id in its form's key. Any text would have done, but devices have
// stored it with what was typed, which is only put back in a form that has the same key.
const new_talk_key = "1"

// The timing of one talk, or of a new one if there's no id. It's the same in every tab, and is kept
// until its times are saved or discarded, since losing it would mean giving the talk again.
pub helper timing_of(talk_id: Str?) {
  live editor = if talk_id is some(id) { "talks/{id}/edit" } else { "new" }
  live kept = storage.slot<TimedRun?>("timed outline at {@editor}", none, area: :unsent)

  // These are empty unless an earlier release left a run here, which stands in until one is kept.
  live leftovers = leftovers_at(@editor)
  live stage: RunStage? = if @kept.value is some(run) { run.stage() } else { @leftovers.stage }

  pub live run = @kept.value
  pub live run_id = @run?.id
  pub live is_pending = @stage is not none
  pub live has_unsaved_times = @stage is some(:timed | :timing_again(_))

  // The form's key and its draft's name both have the run's id. So every tab's form starts afresh
  // from a run, and typing that was done without it can't be put back in its place.
  live of_run = if @run_id is some(id) { " of run {id}" } else { "" }
  pub live form_key = "{talk_id else new_talk_key}{@of_run}"
  pub live draft_name = "outline{@of_run}"

  // The run that the stopwatch shows over a form.
  pub fn run_in(outline: Draft<Outline>, saved: Typed) -> TimedRun? {
    @run else @leftovers.run_in(outline, saved)
  }

  // Returns false, and leaves the run alone, if another tab has changed it unnoticed.
  pub fn set(to: TimedRun?) -> ignorable Bool {
    @leftovers.give_way_to(to)
    seen = copy @run
    @kept.change(it => {
      is_current = it == seen
      if is_current { it = copy to }
      is_current
    })
  }

  // Another tab may have begun a later run meanwhile, which stays.
  pub fn forget(ended_id: Int?) {
    if ended_id == @run_id { set(none) }
  }
}

// Screens get their timing from this, and not from `timing_of`, so that a saved run is always
// ended.
pub view WithTiming(talk_id: Str?, content: view(timing_of)) {
  live timing = timing_of(talk_id)

  if @timing.run_id is some(run_id) { <ForgetOnceSaved run_id={run_id} timing={@timing}/> }
  content(@timing)
}

// Ends a run once the server has it, since the page that saved it may not have stayed to hear that.
view ForgetOnceSaved(run_id: Int, timing: timing_of) {
  live is_saved = Server.talks.is_run_saved(run_id)

  task forget {
    run while @is_saved == true

    timing.forget(run_id)
  }
}

pub view TimingButton(outline: Draft<Outline>, saved: Typed, timing: timing_of, is_open: Bool) {
  <button
    type="button"
    class="ghost"
    disabled={is_open or outline.sections.is_empty()}
    on.click={
      presses = Presses { started: Clock.now() }
      run = TimedRun(
        random_id(),
        saved,
        typed_in(outline),
        presses,
        has_times: timing.has_unsaved_times,
      )

      // The run has what was typed now, so the form's own draft of that goes.
      if timing.set(run) { form.reset() }
    }
  >
    <Icon name={icons.timer}/>
    "Time it as I speak"
  </button>
}

// This goes outside the form, which starts afresh under it as a run begins or is discarded.
pub view RunningStopwatch(
  edit outline: Draft<Outline>,
  timing: timing_of,
  saved: Typed = Typed {},
  purpose: Purpose = :add,
) {
  live shown = timing.run_in(@outline, saved)

  fn finish(run: TimedRun, lengths: [SectionMinutes]) {
    if not timing.set(run.finished(lengths)) { return }
    Window.focus("sections")
    toasts.show(
      if purpose is :keep_a_copy {
        "The outline is fixed now, but you can keep these times as a new draft."
      } else {
        "The times are filled in. Save to keep them."
      }
    )
  }

  // What the form had before the run stays, whether that's an earlier run's times or just typing.
  fn discard(run: TimedRun) {
    if run.abandoned() is some(earlier) {
      timing.set(earlier)
    } else {
      // With a fixed outline, the editor goes too.
      if not timing.set(none) or purpose is :keep_a_copy { return }
      typed = run.over(saved)
      await next_draw()
      fill(edit @outline, typed)
    }

    Window.focus("sections")
  }

  if @shown is some(run)
      and run.stage() is :timing(presses) | :timing_again(presses)
      and presses.ends.size < run.typed.rows.size {
    <Stopwatch
      titles={run.typed.rows.map(row => row.title)}
      presses={presses}
      on.step={timing.set(run.with_presses(value))}
      on.finish={finish(run, value)}
      on.cancel={await discard(run)}
    />
  }
}
