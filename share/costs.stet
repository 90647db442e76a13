// What a section cost each listener, which can be compared between audiences of different sizes.
// These go by the findings alone.
import ./findings { Findings, SectionFindings }
import ./groups { Group }

// Minutes missed for each listener.
pub type Cost = Decimal(1)

// Whether it's the nearest tenth to `minutes / listeners`, with a half going up.
spec fn is_rounded(cost: Cost, minutes: Int, listeners: Int) -> Bool {
  (2 * cost.units - 1) * listeners <= 20 * minutes < (2 * cost.units + 1) * listeners
}

fn cost_each(minutes: Int, listeners: Int) -> Cost {
  require minutes >= 0 and listeners > 0
  claim is_rounded(result, minutes, listeners)

  Cost.units((20 * minutes + listeners) / (2 * listeners))
}

// What some sections cost together, which is rounded only once.
pub fn cost_of(found: Findings, sections: [SectionFindings], group: Group = :everyone) -> Cost {
  spec all = sections.sum(section => section.minutes_missed)
  claim if group is :everyone { is_rounded(result, all, found.everyone.listeners) }

  curve = group.curve_in(found) else panic("only a group that has a curve is asked about")
  minutes = sections.sum(section => {
    group.minutes_missed(section) else panic("a group that has a curve has its minutes")
  })

  cost_each(minutes, curve.listeners)
}
