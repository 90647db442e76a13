// What the claims in findings.stet mean. These are written apart from the code that they judge.
part of findings

spec fn only(background: Background, reports: [Report]) -> [Report] {
  reports.filter(report => report.background == background)
}

spec fn stretches_of(reports: [Report]) -> [Stretch] {
  reports.flat_map(report => report.stretches)
}

spec fn begun_in(sections: [Section], position: Size, reports: [Report]) -> [Stretch] {
  stretches_of(reports).filter(stretch => is_in(sections, position, stretch.from))
}

spec fn minutes_in(lost: [Stretch]) -> Int { lost.sum(stretch => stretch.to - stretch.from) }

spec fn is_curve_of(curve: Curve, sections: [Section], reports: [Report]) -> Bool {
  curve.listeners == reports.size
    and curve.following.size == length_of(sections)
    and every minute, following in curve.following {
      following == reports.count(report => not is_lost(report.stretches, minute))
    }
}

// Each section has one row, with the most costly first. Ties share a rank, and keep the talk's
// order.
spec fn is_ranked(rows: [SectionFindings], sections: [Section]) -> Bool {
  costs = rows.map(row => row.minutes_missed)
  rows.size == sections.size
    and (every position in 0..sections.size {
      any row in rows { row.position == position }
    })
    and (every i in 1..rows.size {
      costs[i - 1] > costs[i]
        or (costs[i - 1] == costs[i] and rows[i - 1].position < rows[i].position)
    })
    and every row in rows {
      row.rank == 1 + costs.count(cost => cost > row.minutes_missed)
    }
}

// Whether each figure in a row is that of the row's own section.
spec fn is_row_of(
  row: SectionFindings,
  sections: [Section],
  reports: [Report],
  shows_groups: Bool,
) -> Bool {
  lost = begun_in(sections, row.position, reports)
  of_outsiders = begun_in(sections, row.position, only(:outsider, reports))
  row.minutes_missed == minutes_in(lost)
    and (match row.outsider_minutes {
      some(minutes) => shows_groups and minutes == minutes_in(of_outsiders)
      none => not shows_groups
    })
    and row.listeners_lost == reports.count(report => gets_lost_in(sections, row.position, report))
    and row.listeners_back == reports.count(report => comes_back_in(sections, row.position, report))
    and row.listeners_awaited
      == reports.count(report => could_come_back_in(sections, row.position, report))
    and is_depth_of(row.still_lost, lost, length_of(sections))
    and are_reasons_of(row.reasons, lost)
}

spec fn is_depth_of(depths: [Int], lost: [Stretch], length: Int) -> Bool {
  depths.size == length and every minute, depth in depths {
    depth == lost.count(stretch => stretch.from <= minute < stretch.to)
  }
}

// Just the reasons that were given are listed, once each with its count, and the most common first.
spec fn are_reasons_of(listed: [ReasonCount], lost: [Stretch]) -> Bool {
  (every given in listed {
    given.count > 0 and given.count == lost.count(stretch => stretch.reason == given.reason)
  })
    and (every stretch in lost {
      if stretch.reason is some(reason) {
        any given in listed { given.reason == reason }
      } else {
        true
      }
    })
    and (every j in 0..listed.size {
      every i in 0..j { listed[i].reason != listed[j].reason }
    })
    and every i in 1..listed.size { listed[i - 1].count >= listed[i].count }
}
