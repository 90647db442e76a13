// Keeps a timed run on the device, and ties it to the editor's form.
import drafts
import editing { Draft }
import icons { Icon }
import storage
import widgets/toasts
import ../../share/outline { Outline, SectionMinutes }
import ../../src/talks
import ./stopwatch { Run, Stopwatch }
import ./timed_outline { Row, TimedOutline, Typed }

// The timing of one talk, or of a new one if there's no id. It's the same in every tab, and is kept
// until its times are saved or discarded, since losing it would mean giving the talk again.
pub helper timing_of(talk_id: Str?) {
  live editor = if talk_id is some(id) { "talks/{id}/edit" } else { "new" }
  live kept = storage.slot<TimedOutline?>("timed outline at {@editor}", none, area: :unsent)

  // Earlier releases kept just these, and left a run's sections and times to the form's draft.
  live kept_bare_run = storage.slot<Run?>("stopwatch at {@editor}", none)
  live has_timed_draft = storage.slot("unsaved times at {@editor}", false)

  pub live timed = @kept.value
  pub live run_id = @timed?.id
  pub live bare_run = @kept_bare_run.value

  pub live has_unsaved_times = @timed?.has_times == true
    or (@has_timed_draft.value and drafts.all.any(draft => draft.path == "/{@editor}"))

  pub live is_pending = @has_unsaved_times or @timed is not none or @bare_run is not none

  // This ends the form's key and its draft's name. So every tab's form starts afresh from a run,
  // and typing that was done without it can't be put back in its place.
  pub live suffix = if @timed is some(timed) { " of run {timed.id}" } else { "" }

  // Returns false, and leaves the run alone, if another tab has changed it unnoticed.
  pub fn set(to: TimedOutline?) -> ignorable Bool {
    if @bare_run is not none { @kept_bare_run.set(none) }
    if @has_timed_draft.value { @has_timed_draft.set(false) }
    seen = copy @timed
    @kept.change(it => {
      is_current = it == seen
      if is_current { it = copy to }
      is_current
    })
  }

  // Another tab may have begun a later run meanwhile, which stays.
  pub fn forget(run: Int?) {
    if run == @run_id { set(none) }
  }
}

// Ends a run once the server has it, since the page that saved it may not have stayed to hear that.
pub view ForgetOnceSaved(run: Int, timing: timing_of) {
  live is_saved = Server.talks.is_run_saved(run)

  task forget {
    run while @is_saved == true

    timing.forget(run)
  }
}

fn typed_in(outline: Draft<Outline>) -> Typed {
  rows = outline.sections.map(section => Row {
    id: section.id.value() else panic("every row has an id"),
    title: section.title.text(),
    minutes: section.minutes.value(),
  })

  Typed { title: outline.title.text(), date: outline.date.value(), rows }
}

pub fn fill(edit outline: Draft<Outline>, typed: Typed) {
  outline = Draft<Outline>.blank()
  editing.enter(edit outline.title, typed.title)
  if typed.date is some(date) { outline.date.set(date) }
  for row in typed.rows {
    edit section = outline.sections.add()
    section.id.set(row.id)
    editing.enter(edit section.title, row.title)
    if row.minutes is some(minutes) { section.minutes.set(minutes) }
  }
}

pub view TimingButton(outline: Draft<Outline>, saved: Typed, timing: timing_of, is_open: Bool) {
  <button
    type="button"
    class="ghost"
    disabled={is_open or outline.sections.is_empty()}
    on.click={
      timed = TimedOutline {
        id: Random.below(1 << 50),
        base: saved,
        typed: typed_in(outline),
        run: Run { started: Clock.now() },
        has_times: timing.has_unsaved_times,
      }

      // The run has what was typed now, so the form's own draft of that goes.
      if timing.set(timed) { form.reset() }
    }
  >
    <Icon name={icons.timer}/>
    "Time it as I speak"
  </button>
}

// This goes outside the form, which starts afresh under it as a run begins or is discarded.
pub view RunningStopwatch(
  edit outline: Draft<Outline>,
  saved: Typed,
  timing: timing_of,
  is_fixed: Bool = false,
) {
  // A run from an earlier release takes over the form's outline at its next step.
  live shown = timing.timed else timing.bare_run.map(run => TimedOutline {
    id: run.started.ms(),
    base: saved,
    typed: typed_in(@outline),
    run,
    has_times: false,
  })

  fn step(take to: TimedOutline) -> ignorable Bool {
    if timing.timed is none { discard_shown_drafts() }
    timing.set(to)
  }

  fn finish(timed: TimedOutline, lengths: [SectionMinutes]) {
    if not step(timed.finished(lengths)) { return }
    Window.focus("sections")
    toasts.show(
      if is_fixed {
        "The outline is fixed now, but you can keep these times as a new draft."
      } else {
        "The times are filled in. Save to keep them."
      }
    )
  }

  // What the form had before the run stays, whether that's an earlier run's times or just typing.
  fn discard(timed: TimedOutline) {
    if timed.has_times {
      timing.set(TimedOutline { ..timed, run: none })
    } else {
      // With a fixed outline, the editor goes too.
      if not timing.set(none) or is_fixed { return }
      typed = timed.over(saved)
      await next_draw()
      fill(edit @outline, typed)
    }

    Window.focus("sections")
  }

  if @shown is some(timed) and timed.run is some(run) and run.ends.size < timed.typed.rows.size {
    <Stopwatch
      titles={timed.typed.rows.map(row => row.title)}
      run={run}
      on.step={step(TimedOutline { ..timed, run: value })}
      on.finish={finish(timed, value)}
      on.cancel={await discard(timed)}
    />
  }
}

fn discard_shown_drafts() {
  for draft in copy drafts.all {
    if draft.has_form and draft.unshown.is_empty() { drafts.discard(draft) }
  }
}
