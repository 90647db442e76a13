// Times each section while the talk is given, since every figure rests on those times.
import json { Json }
import widgets/dialog
import ../../share/outline { SectionMinutes }

// When the talk began, and when each section so far ended. These are times of day, which keep
// running while a phone sleeps.
pub data Presses { started: Moment, ends: List<Moment> = [] }

Presses is Json

// `ends` has the time from the start of the talk to the end of each section. It's those that are
// rounded, and not the lengths, so that the errors don't add up.
fn whole_minutes(ends: [Duration]) -> List<SectionMinutes> {
  var lengths = List<SectionMinutes>(), counted = 0
  for end in ends {
    nearest_minute = (end + 30s).ms() / 1m.ms()
    length = SectionMinutes((nearest_minute - counted).clamp(1, 60))
    lengths.push(length)
    counted += length
  }

  lengths
}

fn clock_face(time: Duration) -> Text {
  seconds = max(time.ms(), 0) / 1000
  "{seconds / 60}:{(seconds % 60).zero_pad(2)}"
}

// `on.finish` gets the length of each of the `titles`.
pub view Stopwatch(
  titles: [Text],
  presses: Presses,
  on.step: Presses,
  on.finish: List<SectionMinutes>,
  on.cancel,
) {
  var now = Clock.now()
  live current = presses.ends.size

  // This starts over with each section, whose clock would otherwise lag by up to a second.
  task tick {
    restart on @current

    loop {
      await sleep(1s)
      @now = Clock.now()
    }
  }

  fn end_section() {
    @now = Clock.now()
    ends = presses.ends + [@now]
    if ends.size >= titles.size {
      on.finish(whole_minutes(ends.map(end => end - presses.started)))
    } else {
      on.step(Presses { ..presses, ends })
    }
  }

  fn go_back() {
    var earlier = copy presses
    _ = earlier.ends.pop()
    on.step(earlier)
  }

  // Escape does nothing, since a stray press would lose the whole run.
  <dialog.AlertDialog aria-label="Stopwatch" on.close={}>
    <div class="stopwatch">
      <p class="muted">"Section {@current + 1} of {titles.size}"</p>
      <h2>{titles.get(@current) else ""}</h2>
      <p role="timer">{clock_face(@now - (presses.ends.last() else presses.started))}</p>
      <p class="muted">"{clock_face(@now - presses.started)} since you began"</p>
      <button type="button" class="primary" autofocus on.click={end_section()}>
        if titles.get(@current + 1) is some(next) { "Next: {next}" } else { "Finish" }
      </button>
      <div class="row">
        <button type="button" class="ghost" disabled={@current == 0} on.click={go_back()}>
          "Back a section"
        </button>
        <button type="button" class="ghost" on.click={on.cancel()}>"Discard this run"</button>
      </div>
    </div>
  </dialog.AlertDialog>
}
