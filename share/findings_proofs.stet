// Lemmas about the findings.
part of findings

// Rows that are made in the order that `costliest_first` gives are ranked, and have every charge.
proof fn rows_follow_order(
  sections: [Section],
  minutes: [Int],
  order: [Size],
  rows: [SectionFindings],
) {
  require minutes.size == sections.size, order.size == minutes.size, rows.size == order.size
  require every position in order { position < minutes.size }
  require every position in 0..minutes.size { order.has(position) }
  require is_permutation(order.map(position => minutes[position]), minutes)
  require every i in 1..order.size {
    minutes[order[i - 1]] > minutes[order[i]]
      or (minutes[order[i - 1]] == minutes[order[i]] and order[i - 1] < order[i])
  }

  require every i, row in rows {
    row.position == order[i]
      and row.minutes_missed == minutes[order[i]]
      and row.rank == 1 + minutes.count(other => other > minutes[order[i]])
  }

  claim is_ranked(rows, sections)
  claim rows.sum(row => row.minutes_missed) == minutes.sum()

  costs = rows.map(row => row.minutes_missed)
  prove costs == order.map(position => minutes[position])
  prove costs.sum() == minutes.sum()
}

// Reports are saved in the order of their listeners' ids. The findings are the same in any order,
// so they can't say who sent which.
pub proof fn order_is_ignored(sections: [Section], a: [Report], b: [Report]) {
  require is_permutation(a, b)
  claim if Findings.of(sections, a) returns first and Findings.of(sections, b) returns second {
    first == second
  }

  if Findings.of(sections, a) returns first and Findings.of(sections, b) returns second {
    prove is_permutation(only(:specialist, a), only(:specialist, b))
    prove is_permutation(only(:outsider, a), only(:outsider, b))
    same_curve(sections, a, b, first.everyone, second.everyone)

    // Each group has the same reports in both, and so the same curve.
    if first.groups is some(x) and second.groups is some(y) {
      same_curve(sections, only(:specialist, a), only(:specialist, b), x.specialists, y.specialists)
      same_curve(sections, only(:outsider, a), only(:outsider, b), x.outsiders, y.outsiders)
    }

    prove first.groups == second.groups
    same_ranking(sections, a, b, first.groups is not none)
  }
}

proof fn same_curve(sections: [Section], a: [Report], b: [Report], first: Curve, second: Curve) {
  require is_permutation(a, b), is_curve_of(first, sections, a), is_curve_of(second, sections, b)
  claim first == second
}

// The charges are the same, so the sections come in the same order, and then each row's figures are
// counts over the same stretches.
proof fn same_ranking(sections: [Section], a: [Report], b: [Report], shows_groups: Bool) {
  require is_permutation(a, b)
  claim if ranking_of(sections, a, shows_groups) returns first
      and ranking_of(sections, b, shows_groups) returns second {
    first == second
  }

  same_stretches(a, b)
  same_stretches(only(:outsider, a), only(:outsider, b))
  if ranking_of(sections, a, shows_groups) returns first
      and ranking_of(sections, b, shows_groups) returns second {
    (lost_a, lost_b) = (losses.all_stretches(a), losses.all_stretches(b))
    prove is_permutation(lost_a, lost_b)
    same_charges(sections, lost_a, lost_b)
    prove losses.charges(sections, lost_a) == losses.charges(sections, lost_b)
    prove first.size == second.size
    prove every i in 0..first.size { first[i].position == second[i].position }
    prove every i in 0..first.size { first[i].rank == second[i].rank }
    prove every i in 0..first.size { first[i].reasons == second[i].reasons } by {
      position = first[i].position
      here_a = lost_a.filter(stretch => losses.begins_in(sections, position, stretch))
      here_b = lost_b.filter(stretch => losses.begins_in(sections, position, stretch))
      prove first[i].reasons == reasons_given(here_a)
      prove second[i].reasons == reasons_given(here_b)
      same_reasons(here_a, here_b)
    }

    prove every i in 0..first.size { first[i].still_lost == second[i].still_lost }
    prove every i in 0..first.size { first[i].outsider_minutes == second[i].outsider_minutes }
    prove every i in 0..first.size { first[i].listeners_lost == second[i].listeners_lost }
    prove every i in 0..first.size { first[i].listeners_back == second[i].listeners_back }
    prove every i in 0..first.size { first[i].listeners_awaited == second[i].listeners_awaited }
    prove every i in 0..first.size { first[i] == second[i] }
  }
}

proof fn same_reasons(a: [Stretch], b: [Stretch]) {
  require is_permutation(a, b)
  claim reasons_given(a) == reasons_given(b)
}

proof fn same_charges(sections: [Section], a: [Stretch], b: [Stretch]) {
  require is_permutation(a, b)
  require every stretch in a { stretch.to <= length_of(sections) }
  claim if losses.charges(sections, a) returns first
      and losses.charges(sections, b) returns second {
    first == second
  }
}

proof fn same_stretches(a: [Report], b: [Report]) {
  require is_permutation(a, b)
  claim is_permutation(stretches_of(a), stretches_of(b))

  // Each side's count is a sum over its reports, which their order doesn't change.
  prove every stretch: Stretch {
    stretches_of(a).count_of(stretch) == stretches_of(b).count_of(stretch)
  } by {
    count_by_report(a, stretch)
    count_by_report(b, stretch)
  }
}

proof fn count_by_report(reports: [Report], stretch: Stretch) {
  claim stretches_of(reports).count_of(stretch)
    == reports.sum(report => report.stretches.count_of(stretch))
}
