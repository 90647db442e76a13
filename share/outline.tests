// A talk of 20 minutes, whose sections begin at minutes 0, 4, 10 and 18.
pub fn sample_outline(title: Title = "Anyons") -> Outline {
  Outline {
    title,
    date: time.Date.parse("2027-03-01") else panic("that's a date"),
    sections: [
      Section { id: 1, title: "Motivation", minutes: 4 },
      Section { id: 2, title: "Braiding", minutes: 6 },
      Section { id: 3, title: "Results", minutes: 8 },
      Section { id: 4, title: "Outlook", minutes: 2 },
    ],
  }
}

// The sample's next rehearsal, which has one section added, one renamed and retimed, and one cut.
pub fn reworked_outline() -> Outline {
  Outline {
    ..sample_outline(),
    date: time.Date.parse("2027-03-08") else panic("that's a date"),
    sections: [
      Section { id: 1, title: "Motivation", minutes: 4 },
      Section { id: 5, title: "Toy model", minutes: 3 },
      Section { id: 2, title: "Braiding in pictures", minutes: 7 },
      Section { id: 3, title: "Results", minutes: 8 },
    ],
  }
}

// Its first and third sections have the same id.
pub fn outline_with_twins() -> Outline {
  var sections: List<Section> = copy sample_outline().sections
  sections[2].id = sections[0].id
  Outline { ..sample_outline(), sections: Sections(sections) }
}

fn equal_sections(count: Size, minutes: SectionMinutes) -> List<Section> {
  List.filled_by(count, id => Section { id, title: "Part", minutes })
}

expect sample_outline().length() == 20

test "a talk has 1 to 40 sections, and lasts up to three hours" {
  expect Sections.of(equal_sections(each(1, 40), 1)) is not none
  expect Sections.of(equal_sections(each(0, 41), 1)) is none
  expect Sections.of(equal_sections(3, 60)) is not none
  expect Sections.of(equal_sections(3, 60) + equal_sections(1, 1)) is none
}

test "a section has the minute that it starts with, and not the one that it ends at" {
  sections = sample_outline().sections
  expect [0, 1, 2, 3, 4].map(position => start_of(sections, position)) == [0, 4, 10, 18, 20]
  expect [0, 3, 4, 9, 10, 19].filter_map(minute => section_at(sections, minute))
    == [0, 0, 1, 1, 2, 3]
  expect section_at(sections, 20) is none
}
