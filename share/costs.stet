// What a section cost each listener, which can be compared between audiences of different sizes.
// These go by the findings alone. Wherever a `group` is none, it means everyone.
import ./findings { Findings, SectionFindings }
import ./report { Background }

// Minutes missed for each listener.
pub type Cost = Decimal(1)

// Whether it's the nearest tenth to `minutes / listeners`, with a half going up.
spec fn is_rounded(cost: Cost, minutes: Int, listeners: Int) -> Bool {
  (2 * cost.units - 1) * listeners <= 20 * minutes < (2 * cost.units + 1) * listeners
}

fn cost_each(minutes: Int, listeners: Int) -> Cost {
  require minutes >= 0 and listeners > 0
  claim is_rounded(result, minutes, listeners)

  Cost.units((20 * minutes + listeners) / (2 * listeners))
}

// Returns none unless the findings draw that group's curve.
pub fn size_of(found: Findings, group: Background?) -> Int? {
  size = match group {
    none => found.everyone.listeners
    some(:specialist) => (try found.groups).specialists.listeners
    some(:outsider) => (try found.groups).outsiders.listeners
  }

  if size > 0 { size } else { none }
}

fn minutes_missed(section: SectionFindings, group: Background?) -> Int {
  background = group else return section.minutes_missed
  of_outsiders = section.outsider_minutes else panic("a group that has a curve has its minutes")
  if background is :outsider { of_outsiders } else { section.minutes_missed - of_outsiders }
}

// What some sections cost together, which is rounded only once.
pub fn cost_of(found: Findings, sections: [SectionFindings], group: Background? = none) -> Cost {
  spec all = sections.sum(section => section.minutes_missed)
  claim if group is none { is_rounded(result, all, found.everyone.listeners) }

  listeners = size_of(found, group) else panic("only a group that has a curve is asked about")
  cost_each(sections.sum(section => minutes_missed(section, group)), listeners)
}
