// A talk as its speaker lists it. Time is counted in whole minutes from the start, so minute 0 is
// the first.
import json { Json }
import time

pub const max_sections = 40
pub const max_talk_minutes = 180

// A form shows the message that follows each `where`.
pub type Title = Text
  where not it.is_blank() and it.char_count() <= 160, "Enter a title of up to 160 characters."

pub type SectionMinutes = Int where 1 <= it <= 60, "Enter 1 to 60."

// The id follows a section through edits, and from one rehearsal to the next. Within a rehearsal,
// a section is known by its position.
pub data Section { key id: Int, title: Title, minutes: SectionMinutes }

Section is Json

pub type Sections = List<Section>
  where 1 <= it.size <= max_sections, "List from 1 to 40 sections.",
    length_of(it) <= max_talk_minutes, "A talk can last up to 180 minutes."

pub data Outline { title: Title, date: time.Date, sections: Sections }

pub fn length_of(sections: [Section]) -> Int { sections.sum(section => Int(section.minutes)) }

pub fn Outline.length(self) -> Int {
  // The code and the claims that a report fits both call this, so it needs a claim of its own.
  claim result == @sections.sum(section => Int(section.minutes))

  length_of(@sections)
}

// This isn't a `where`, since a server has to start with an outline that was saved without the
// test.
pub fn Outline.has_distinct_ids(self) -> Bool {
  claim result == every j in 0..@sections.size {
    every i in 0..j { @sections[i].id != @sections[j].id }
  }

  for j in 0..@sections.size {
    if @sections[..j].any(earlier => earlier.id == @sections[j].id) { return false }
  }

  true
}

// The sections as a listener gets them. Their own ids would show which talks are in one series.
pub fn unlinked(sections: Sections) -> Sections {
  claim result.size == sections.size
  claim every position, section in result {
    section.id == position
      and section.title == sections[position].title
      and section.minutes == sections[position].minutes
  }

  Sections(List.filled_by(sections.size, position => Section {
    ..sections[position],
    id: position,
  }))
}

// The minute at which a section begins.
pub fn start_of(sections: [Section], position: Size) -> Int { length_of(sections[..position]) }

// The position of the section that a minute falls in, or none if the talk is over by then.
pub fn section_at(sections: [Section], minute: Size) -> Size? {
  claim if result is some(found) {
    found < sections.size and start_of(sections, found) <= minute < start_of(sections, found + 1)
  } else {
    minute >= length_of(sections)
  }

  var end = 0
  for position, section in sections {
    // `end` is where this section begins, and the minute isn't before that.
    invariant end == length_of(sections[..position]) and end <= minute

    end += section.minutes
    if minute < end { return position }
  }

  none
}
