// The share of the audience that was still following, through the talk.
import ../../share/findings { Curve, Findings, SectionFindings }
import ../../share/groups { GroupCurve, curves_of }
import ../../share/outline { Section, length_of, section_at, start_of }
import ./label_room { rooms_at }
import ./percents { average_percent, percent }

// In the drawing, x is in minutes, and y is the percentage that was lost, which grows downward.
fn height_of(following: Int, listeners: Int) -> Int { 100 - percent(following, listeners) }

// An SVG path that's level through each minute, and steps between them.
fn steps(curve: Curve) -> Text {
  heights = curve.following.map(following => height_of(following, curve.listeners))
  var path: Text = "M0 {heights[0]}"
  for minute in 1..heights.size {
    if heights[minute] != heights[minute - 1] { path.add("H{minute}V{heights[minute]}") }
  }

  path + "H{heights.size}"
}

// The gap between the curve and where it would be if nobody had got lost in one section.
fn charged_area(everyone: Curve, section: SectionFindings) -> Text {
  var path = ""
  for minute, lost in section.still_lost {
    if lost == 0 { continue }
    following = everyone.following[minute]
    (bottom, top) =
      (height_of(following, everyone.listeners), height_of(following + lost, everyone.listeners))
    path.add("M{minute} {bottom}V{top}h1V{bottom}Z")
  }

  path
}

// `shaded` is the section whose cost is picked out, and `on.choose` asks for another. Beside
// another chart, `shared_scale` is the minutes that the full width stands for, and the shaded
// section's own minutes are tinted too, since they differ between the charts.
pub view Chart(
  sections: [Section],
  found: Findings,
  shaded: SectionFindings?,
  shared_scale: Int? = none,
  on.choose: Size,
) {
  live curves = curves_of(found)
  live length = length_of(sections)
  live width = 100.0 * F64(@length) / F64(shared_scale else @length)
  var pointed: Int? = none

  <div class="chart">
    <Legend sections={sections} curves={@curves} minute={@pointed}/>
    <div class="scale" aria-hidden="true">
      for share in [100, 75, 50, 25, 0] { <span>"{share}%"</span> }
    </div>
    <div
      class="plot"
      style.width="{@width}%"
      on.pointermove={
        @pointed = (event.x / event.width * F64(@length)).floor().to_int_clamped(0, @length - 1)
      }
      on.pointerleave={@pointed = none}
    >
      <Plot
        sections={sections}
        curves={@curves}
        shaded={shaded}
        is_tinted={shared_scale is not none}
        minute={@pointed}
      />

      // This can't be seen. It lets the keys move along the curves, as the pointer does.
      <input
        type="range"
        aria-label="Minute to read"
        min="0"
        max={@length - 1}
        value={@pointed else 0}
        on.input={@pointed = value}
        on.focus={@pointed = @pointed else 0}
        on.blur={@pointed = none}
      />
    </div>
    <small class="unit">"min"</small>
    <SectionAxis
      sections={sections}
      width={@width}
      chosen={shaded?.position}
      on.choose={on.choose(value)}
    />
  </div>
}

// Gives each curve's value in the minute that's pointed at, or else its average.
view Legend(sections: [Section], curves: [GroupCurve], minute: Int?) {
  <div class="legend" aria-live="polite">
    <p class="muted">
      if minute is some(at) and section_at(sections, at) is some(position) {
        "{at}–{at + 1} min, in “{sections[position].title}”"
      } else {
        "Over the whole talk"
      }
    </p>
    <ul>
      for drawn in curves {
        curve = drawn.curve
        <li class={drawn.group.name}>
          "{drawn.group.label} ({curve.listeners}) "
          <b>
            match minute {
              some(at) => "{percent(curve.following[at], curve.listeners)}%"
              none => "{average_percent(curve)}%"
            }
          </b>
        </li>
      }
    </ul>
  </div>
}

view Plot(
  sections: [Section],
  curves: [GroupCurve],
  shaded: SectionFindings?,
  is_tinted: Bool,
  minute: Int?,
) {
  live length = length_of(sections)
  live everyone = curves[0].curve

  <svg
    viewBox="0 0 {@length} 100"
    preserveAspectRatio="none"
    role="img"
    aria-label="The share still following, minute by minute"
  >
    <path class="followed" d="{steps(@everyone)}V100H0Z"/>
    if shaded is some(section) {
      if is_tinted {
        (start, minutes) =
          (start_of(sections, section.position), sections[section.position].minutes)
        <path class="tint" d="M{start} 0h{minutes}V100H{start}Z"/>
      }
      <path class="charged" d={charged_area(@everyone, section)}/>
    }
    for y in [0, 25, 50, 75, 100] { <path class="rule" d="M0 {y}H{@length}"/> }
    for position in 0..=sections.size {
      <path class="rule boundary" d="M{start_of(sections, position)} 0V100"/>
    }
    if minute is some(at) { <rect class="cursor" x={at} y="0" width="1" height="100"/> }
    for drawn in curves {
      <path class="curve {drawn.group.name}" d={steps(drawn.curve)}/>
    }
  </svg>
}

view SectionAxis(sections: [Section], width: F64, chosen: Size?, on.choose: Size) {
  live length = length_of(sections)

  // These are in half minutes, since a section's number goes at its middle.
  live edges = List.filled_by(sections.size + 1, position => 2 * start_of(sections, position))
  live middles = List.filled_by(sections.size, it => @edges[it] + sections[it].minutes)
  live number_rooms = rooms_at(@middles, 2 * @length)
  live minute_rooms = rooms_at(@edges, 2 * @length)

  <div class="axis" style.width="{width}%" role="group" aria-label="Sections">
    for position, section in sections key position {
      start = start_of(sections, position)

      // The label at the end runs backward, so it takes half of the way there.
      minute_room = min(@minute_rooms[position], @length - start)
      <div style.flex-grow="{section.minutes}">
        <button
          class="plain"
          aria-label="Shade the cost of {position + 1}, {section.title}"
          aria-pressed={chosen == position}
          data-tip={section.title}
          on.click={on.choose(position)}
        >
          <Room half_minutes={@number_rooms[position]} section={section}>
            <b>"{position + 1}"</b>
          </Room>
          <span class="title">{section.title}</span>
        </button>
        <Room half_minutes={minute_room} section={section}><small>"{start}"</small></Room>
      </div>
    }
    <small>"{@length}"</small>
  </div>
}

// A box as wide as its label's room, by which the style sheet tells whether the label fits.
view Room(half_minutes: Int, section: Section, children: view()) {
  <span class="room" style.width="{percent(half_minutes, 2 * section.minutes)}cqw">children()</span>
}
