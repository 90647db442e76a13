// The groups of listeners that the findings can be read for.
import ./findings { Curve, Findings, SectionFindings }

// `members` is what a sentence calls those who are in it.
pub table Group | label: Str    | members: Literal {
  everyone      | "Everyone"    | "listeners"
  specialists   | "Specialists" | "specialists"
  outsiders     | "Outsiders"   | "outsiders"
}

// Every listener is in just one of these.
pub const subgroups: List<Group> = [:specialists, :outsiders]

// Returns none if the group is empty, or its curve is held back.
pub fn Group.curve_in(self, found: Findings) -> read Curve? {
  curve = match self {
    :everyone => found.everyone
    :specialists => (try found.groups).specialists
    :outsiders => (try found.groups).outsiders
  }

  if curve.listeners > 0 { curve } else { none }
}

// This group's part of what a section is charged, or none if that's held back.
pub fn Group.minutes_missed(self, section: SectionFindings) -> Int? {
  match self {
    :everyone => section.minutes_missed
    :specialists => section.minutes_missed - (try section.outsider_minutes)
    :outsiders => section.outsider_minutes
  }
}

pub data GroupCurve { key group: Group, curve: Curve }

// The curves that there are to draw, with everyone's first.
pub fn curves_of(found: Findings) -> List<GroupCurve> {
  Group.all.filter_map(group => GroupCurve { group, curve: try group.curve_in(found) })
}
