// What each section cost the audience, and whom it won back.
import ./outline { Section, length_of, section_at, start_of }
import ./report { Report }
import ./stretches { Stretch, are_apart, is_lost }

// Whether a minute falls in a section. The claims go by this, and the code by `section_at`.
pub spec fn is_in(sections: [Section], position: Size, minute: Int) -> Bool {
  position < sections.size
    and start_of(sections, position) <= minute < start_of(sections, position + 1)
}

pub spec fn gets_lost_in(sections: [Section], position: Size, report: Report) -> Bool {
  any stretch in report.stretches { is_in(sections, position, stretch.from) }
}

pub spec fn comes_back_in(sections: [Section], position: Size, report: Report) -> Bool {
  any stretch in report.stretches { is_in(sections, position, stretch.to) }
}

// Whether they missed the minute just before any of a section's minutes.
pub spec fn could_come_back_in(sections: [Section], position: Size, report: Report) -> Bool {
  any minute: Int {
    is_in(sections, position, minute) and is_lost(report.stretches, minute - 1)
  }
}

// The minutes missed by those who got lost in each section. The whole of a stretch is charged to
// the section where it began, however far it runs.
pub fn charges(sections: [Section], lost: [Stretch]) -> List<Int> {
  require every stretch in lost { stretch.to <= length_of(sections) }
  claim result.size == sections.size
  claim every position in 0..sections.size {
    result[position] == lost.sum(stretch => {
      has_begun = start_of(sections, position) <= stretch.from < start_of(sections, position + 1)
      if has_begun { stretch.to - stretch.from } else { 0 }
    })
  }

  // No missed minute is dropped, or charged twice.
  claim result.sum() == lost.sum(stretch => stretch.to - stretch.from)

  var minutes = List.filled(sections.size, 0)
  for stretch in lost {
    position = section_at(sections, stretch.from) else panic("every stretch is within the talk")
    minutes[position] += stretch.length()
  }

  minutes
}

// The positions of all the sections, with the most costly first. Ties stay in the talk's order.
pub fn costliest_first(minutes: [Int]) -> List<Size> {
  claim result.size == minutes.size
  claim every position in 0..minutes.size { result.has(position) }
  claim is_permutation(result.map(position => minutes[position]), minutes)
  claim every i in 1..result.size { minutes[result[i - 1]] >= minutes[result[i]] }
  claim every i in 1..result.size {
    if minutes[result[i - 1]] == minutes[result[i]] { result[i - 1] < result[i] }
  }

  var positions: List<Size> = List.filled_by(minutes.size, position => Size(position))
  positions.sort_by(position => -minutes[position])
  positions
}

// Sections that cost the same share a rank.
pub fn rank_of(minutes: [Int], position: Size) -> Int {
  1 + minutes.count(other => other > minutes[position])
}

pub fn all_stretches(reports: [Report]) -> List<Stretch> {
  reports.flat_map(report => report.stretches)
}

pub fn begins_in(sections: [Section], position: Size, stretch: Stretch) -> Bool {
  claim result == is_in(sections, position, stretch.from)

  section_at(sections, stretch.from) == position
}

// How many listeners got lost in a section, once or more.
pub fn lost_in(sections: [Section], position: Size, reports: [Report]) -> Int {
  claim result == reports.count(report => gets_lost_in(sections, position, report))

  reports.count(report => report.stretches.any(it => begins_in(sections, position, it)))
}

// How many listeners followed again from some minute of a section, once or more.
pub fn back_in(sections: [Section], position: Size, reports: [Report]) -> Int {
  claim result == reports.count(report => comes_back_in(sections, position, report))

  reports.count(report => report.stretches.any(it => section_at(sections, it.to) == position))
}

fn is_awaited_in(sections: [Section], position: Size, report: Report) -> Bool {
  require position < sections.size
  claim result == could_come_back_in(sections, position, report)

  (start, end) = (start_of(sections, position), start_of(sections, position + 1))
  stretch =
    report.stretches.first_where(it => it.from + 1 < end and start <= it.to) else return false

  // This is the first of the section's minutes in which they could have come back.
  spec minute = max(start, stretch.from + 1)
  prove is_in(sections, position, minute) and is_lost(report.stretches, minute - 1)
  true
}

// How many listeners a section had the chance to bring back.
pub fn awaited_in(sections: [Section], position: Size, reports: [Report]) -> Int {
  require position < sections.size
  claim result == reports.count(report => could_come_back_in(sections, position, report))

  // So the speaker is never told that 6 of 5 came back.
  claim result >= reports.count(report => comes_back_in(sections, position, report))

  reports.count(report => is_awaited_in(sections, position, report))
}

// A section gets the credit only for a minute that was followed right after one that was missed,
// and the blame only for the opposite. So neither comes from where two stretches merely touch.
pub proof fn turns_are_real(sections: [Section], position: Size, report: Report) {
  require are_apart(report.stretches)
  claim comes_back_in(sections, position, report) == any minute: Int {
    is_in(sections, position, minute)
      and is_lost(report.stretches, minute - 1)
      and not is_lost(report.stretches, minute)
  }

  claim gets_lost_in(sections, position, report) == any minute: Int {
    is_in(sections, position, minute)
      and not is_lost(report.stretches, minute - 1)
      and is_lost(report.stretches, minute)
  }
}
