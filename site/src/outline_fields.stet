// The fields of a talk's outline, for a new talk or a saved one.
import editing { Draft }
import icons { Icon }
import extra/sortable { Sortable }
import ../../share/comparison { Rehearsal }
import ../../share/costs { cost_of }
import ../../share/outline { Outline, Section, SectionMinutes, max_sections }
import ./ids { random_id }
import ./layout { Field }
import ./purpose { Purpose }
import ./talk_parts { SectionNumber }
import ./timing { TimingButton, timing_of }
import ./typed_outline { Typed }

const usual_minutes = 5

pub fn add_section(edit outline: Draft<Outline>, id: Int) {
  edit section = outline.sections.add()
  section.id.set(id)
  section.minutes.set(usual_minutes)
}

fn id_of(section: Draft<Section>) -> Int { section.id.value() else panic("every row has an id") }

// How a section did in an earlier rehearsal, or none if it wasn't in that.
fn hint_from(earlier: Rehearsal, id: Int) -> Text? {
  section = earlier.section(try earlier.outline.sections.find_where(it => it.id == id))
  if section.listeners_lost == 0 { return "Lost nobody in rehearsal {earlier.number}" }
  cost = cost_of(earlier.found, [section])
  "Rank {section.rank} in rehearsal {earlier.number}, costing {cost} min a listener"
}

pub view OutlineFields(
  edit outline: Draft<Outline>,
  timing: timing_of,
  saved: Typed = Typed {},
  purpose: Purpose = :add,
  is_open: Bool = false,
  earlier: Rehearsal? = none,  // which the hints come from
) {
  live ids = @outline.sections.map(section => id_of(section))
  live total = @outline.sections.sum(section => Int(section.minutes.value() else 0))
  live is_full = @ids.size >= max_sections

  fn position_of(id: Int) -> Size { @ids.find(id) else panic("only listed rows are drawn") }

  fn add_row() {
    if @is_full { return }
    id = random_id()
    add_section(edit @outline, id)
    Window.focus("section-{id}")
  }

  // Enter goes on to the next section, so that an outline can be typed in one go.
  fn go_past(position: Size) {
    if @ids.get(position + 1) is some(next) { Window.focus("section-{next}") } else { add_row() }
  }

  fn move_row(from: Size, to: Size) { @outline.sections.insert(to, @outline.sections.remove(from)) }

  <div class="heading-fields">
    <Field label="Title" value={edit @outline.title} required autocomplete="off"/>
    <Field label="Date" type="date" value={edit @outline.date} required/>
  </div>
  <fieldset id="sections" tabindex="-1">
    <legend>"Sections, in order"</legend>
    <p class="muted">
      "Name them as the audience will remember them. Short sections give sharper answers."
    </p>
    <Sortable
      items={@ids}
      id={id => id}
      name={id => "section {position_of(id) + 1}"}
      label="Sections"
      by_handle_only
      on.move={move_row(value.from.index, value.to.index)}
    >
      view row(id) {
        position = @ids.find(id) else return
        <SectionFields
          section={edit @outline.sections[position]}
          position={position}
          is_only={@ids.size == 1}
          hint={if earlier is some(rehearsal) { hint_from(rehearsal, id) } else { none }}
          on.next={go_past(position)}
          on.remove={@outline.sections.retain(section => id_of(section) != id)}
        />
      }
    </Sortable>
    <div class="row">
      <button type="button" disabled={@is_full} on.click={add_row()}>
        <Icon name={icons.plus}/>
        "Add a section"
      </button>
      <TimingButton outline={@outline} saved={saved} timing={timing} is_open={is_open}/>

      // This stands for the whole list, since a notice of unsaved work quotes all of its text.
      <output
        class="end muted"
        aria-label="Length"
        form-part={edit @outline.sections}
        tabindex="-1"
      >
        "{@total} min in all"
      </output>
    </div>
    if is_open and purpose is :update {
      <p class="muted">
        "The stopwatch can't be started while the talk is open, since a listener's report would fix the times as you spoke. Close the talk first, and you can start it."
      </p>
    }
  </fieldset>
}

view SectionFields(
  edit section: Draft<Section>,
  position: Int,
  is_only: Bool,
  hint: Text?,
  on.next,
  on.remove,
) {
  live name = "section {position + 1}"

  <div class="section-fields">
    <SectionNumber position={position}/>
    <div>
      <input
        id="section-{id_of(@section)}"
        aria-label="Title of {@name}"
        aria-describedby={if hint is not none { "hint-{id_of(@section)}" }}
        placeholder={if position == 0 { "Motivation" }}
        value={edit @section.title}
        required
        autocomplete="off"
        on.keydown.enter.prevent={on.next()}
      />
    </div>
    <div>
      <span class="input">
        <input
          aria-label="Minutes of {@name}"
          inputmode="numeric"
          value={edit @section.minutes}
          required
          on.keydown.enter.prevent={on.next()}
        />
        <span class="unit">"min"</span>
      </span>
    </div>
    <button
      type="button"
      class="ghost icon"
      aria-label="Remove {@name}"
      disabled={is_only}
      on.click={on.remove()}
    >
      <Icon name={icons.x}/>
    </button>
    if hint is some(text) {
      <small id="hint-{id_of(@section)}" class="hint muted">{text}</small>
    }
  </div>
}
