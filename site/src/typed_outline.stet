// An outline as its form has it, where any part may be blank.
import editing { Draft }
import time
import ../../share/outline { Outline, SectionMinutes }

pub data Typed { title: Text = "", date: time.Date? = none, rows: List<TypedRow> = [] }
pub data TypedRow { id: Int, title: Text, minutes: SectionMinutes? }

pub fn Typed.of(outline: Outline) -> Typed {
  rows = outline.sections.map(it => TypedRow { id: it.id, title: it.title, minutes: it.minutes })
  Typed { title: outline.title, date: outline.date, rows }
}

pub fn Typed.ids(self) -> List<Int> { @rows.map(row => row.id) }

pub fn Typed.row(self, id: Int) -> TypedRow? {
  claim match result {
    some(found) => found.id == id and @rows.has(found)
    none => every row in @rows { row.id != id }
  }

  @rows.first_where(row => row.id == id)
}

pub fn typed_in(outline: Draft<Outline>) -> Typed {
  rows = outline.sections.map(section => TypedRow {
    id: section.id.value() else panic("every row has an id"),
    title: section.title.text(),
    minutes: section.minutes.value(),
  })

  Typed { title: outline.title.text(), date: outline.date.value(), rows }
}

pub fn fill(edit outline: Draft<Outline>, typed: Typed) {
  outline = Draft<Outline>.blank()
  editing.enter(edit outline.title, typed.title)
  if typed.date is some(date) { outline.date.set(date) }
  for row in typed.rows {
    edit section = outline.sections.add()
    section.id.set(row.id)
    editing.enter(edit section.title, row.title)
    if row.minutes is some(minutes) { section.minutes.set(minutes) }
  }
}
