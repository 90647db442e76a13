// A talk's sections, each with a cell for every minute, in which a listener marks what they missed.
// They can tick a whole section, press a minute, or drag across several.
import ../../share/outline { Section, length_of, start_of }
import ../../share/stretches { Minute, Stretch, is_lost, join, without }
import ./talk_parts { SectionNumber, time_span }

// The minute where the pointer went down, and the one that it's over now.
data Drag { anchor: Int, reached: Int }

fn minutes_between(one: Int, other: Int) -> Stretch {
  Stretch { from: Minute(min(one, other)), to: Minute(max(one, other) + 1) }
}

fn painted(marks: [Stretch], stroke: Stretch, as_lost: Bool) -> List<Stretch> {
  if as_lost { join(marks + [stroke]) } else { without(marks, stroke) }
}

// A drag that begins on a marked minute rubs marks out.
fn dragged(marks: [Stretch], drag: Drag) -> List<Stretch> {
  painted(
    marks,
    minutes_between(drag.anchor, drag.reached),
    as_lost: not is_lost(marks, drag.anchor),
  )
}

pub view Marker(sections: [Section], marks: List<Stretch>, on.mark: List<Stretch>) {
  var drag: Drag? = none

  // A finger's short drag can end in a click as well, which would undo its first minute.
  var has_dragged = false

  live shown = if @drag is some(drag) and @has_dragged { dragged(marks, drag) } else { copy marks }

  fn begin_drag(minute: Int) {
    @drag = Drag { anchor: minute, reached: minute }
    @has_dragged = false
  }

  fn drag_to(minute: Int) {
    anchor = @drag?.anchor else return
    @drag = Drag { anchor, reached: minute }
    if minute != anchor { @has_dragged = true }
  }

  fn end_drag() {
    if @drag is some(drag) and @has_dragged { on.mark(dragged(marks, drag)) }
    @drag = none
  }

  fn press(minute: Int, is_by_pointer: Bool) {
    if is_by_pointer and @has_dragged { return }
    on.mark(dragged(marks, Drag { anchor: minute, reached: minute }))
  }

  <ol on.pointerup={end_drag()} on.pointerleave={end_drag()} on.pointercancel={@drag = none}>
    for position, section in sections key position {
      start = start_of(sections, position)
      end = start + section.minutes
      <li>
        <SectionNumber position={position}/>
        <p>{section.title} <small class="muted">{time_span(sections, position)}</small></p>
        <label>
          <input
            type="checkbox"
            aria-label="Lost for all of {position + 1}, {section.title}"
            checked={every_minute_is_lost(@shown, start, end)}
            on.change={on.mark(painted(marks, minutes_between(start, end - 1), as_lost: checked))}
          />
          "Lost it all"
        </label>
        <div
          class="minutes"
          style.max-width="{section.minutes * 3}rem"
          on.pointermove={drag_to(start + cell_under(event, section.minutes))}
        >
          for minute in start..end {
            <MinuteCell
              minute={minute}
              is_last={minute + 1 == length_of(sections)}
              is_lost={is_lost(@shown, minute)}
              tabindex={if minute == start { 0 } else { -1 }}
              on.pointerdown={if event.button == 0 { begin_drag(minute) }}
              on.click={press(minute, is_by_pointer: event.click_count > 0)}
            />
          }
        </div>
      </li>
    }
  </ol>
}

fn every_minute_is_lost(marks: [Stretch], from: Int, to: Int) -> Bool {
  marks.any(stretch => stretch.from <= from and to <= stretch.to)
}

fn cell_under(event: PointerEvent, cell_count: Int) -> Int {
  (event.x / event.width * F64(cell_count)).floor().to_int_clamped(0, cell_count - 1)
}

// Tab stops once in each section, and the arrow keys go from minute to minute.
view MinuteCell(minute: Int, is_last: Bool, is_lost: Bool, ...button) {
  <button
    type="button"
    id="minute-{minute}"
    class="plain"
    aria-label="Lost from minute {minute} to {minute + 1}"
    aria-pressed={is_lost}
    on.keydown.left.prevent={if minute > 0 { Window.focus("minute-{minute - 1}") }}
    on.keydown.right.prevent={if not is_last { Window.focus("minute-{minute + 1}") }}
    ...
  ></button>
}
