// Lemmas about the findings.
part of findings

// Rows that are made in the order that `costliest_first` gives are ranked, and have every charge.
proof fn rows_follow_order(
  sections: [Section],
  minutes: [Int],
  order: [Size],
  rows: [SectionFindings],
) {
  require minutes.size == sections.size, order.size == minutes.size, rows.size == order.size
  require every position in order { position < minutes.size }
  require every position in 0..minutes.size { order.has(position) }
  require is_permutation(order.map(position => minutes[position]), minutes)
  require every i in 1..order.size {
    minutes[order[i - 1]] > minutes[order[i]]
      or (minutes[order[i - 1]] == minutes[order[i]] and order[i - 1] < order[i])
  }

  require every i, row in rows {
    row.position == order[i]
      and row.minutes_missed == minutes[order[i]]
      and row.rank == 1 + minutes.count(other => other > minutes[order[i]])
  }

  claim is_ranked(rows, sections)
  claim rows.sum(row => row.minutes_missed) == minutes.sum()

  costs = rows.map(row => row.minutes_missed)
  prove costs == order.map(position => minutes[position])
  prove is_permutation(costs, minutes)
  prove costs.sum() == minutes.sum()
  prove rows.sum(row => row.minutes_missed) == costs.sum()
  prove every row in rows {
    row.rank == 1 + costs.count(cost => cost > row.minutes_missed)
  } by {
    same_count_above(costs, minutes, row.minutes_missed)
  }
}

proof fn same_count_above(a: [Int], b: [Int], least: Int) {
  require is_permutation(a, b)
  claim a.count(it => it > least) == b.count(it => it > least)
}
