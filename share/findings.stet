// What a talk's reports add up to. This is all that a speaker gets, so it holds only totals.
part findings_meaning
part findings_proofs

import ./losses { comes_back_in, could_come_back_in, gets_lost_in, is_in }
import ./outline { Section, length_of }
import ./report { Background, Report }
import ./stretches { Reason, Stretch, is_lost }

// The curve of a smaller group would be one person's report.
pub const smallest_group = 2

// How many of some listeners were following, in each minute of the talk.
pub data Curve { listeners: Int, following: List<Int> }

pub data Groups { specialists: Curve, outsiders: Curve }

pub data ReasonCount { key reason: Reason, count: Int }

pub data SectionFindings {
  key position: Size,
  rank: Int,
  minutes_missed: Int,     // by those who got lost in this section, until they came back
  outsider_minutes: Int?,  // their part of that, if the groups are shown
  listeners_lost: Int,
  listeners_back: Int,
  listeners_awaited: Int,      // those who could have come back here, whether or not they did
  still_lost: List<Int>,       // how many of those who got lost here were lost in each minute
  reasons: List<ReasonCount>,  // with the most common first
}

pub data Findings {
  everyone: Curve,
  groups: Groups?,                 // none if a group is too small
  ranking: List<SectionFindings>,  // every section, with the most costly first
  never_lost: Int,
  lost_at_end: Int,
}

pub fn Findings.of(sections: [Section], reports: [Report]) -> Findings {
  claim is_curve_of(result.everyone, sections, reports)
  claim (result.groups is none)
    == any background: Background { only(background, reports).size == 1 }
  claim if result.groups is some(shown) {
    is_curve_of(shown.specialists, sections, only(:specialist, reports))
      and is_curve_of(shown.outsiders, sections, only(:outsider, reports))
  }

  claim is_ranked(result.ranking, sections)
  claim every row in result.ranking { is_row_of(row, sections, reports, result.groups is not none) }
  claim result.never_lost == reports.count(report => report.stretches.size == 0)
  claim result.lost_at_end
    == reports.count(report => is_lost(report.stretches, length_of(sections) - 1))

  // No missed minute is dropped from the ranking, or charged twice.
  claim result.ranking.sum(row => row.minutes_missed) == minutes_in(stretches_of(reports))

  length = length_of(sections)
  groups = groups_of(reports, length)
  Findings {
    everyone: curve_of(reports, length),
    ranking: ranking_of(sections, reports, shows_groups: groups is not none),
    groups,
    never_lost: reports.count(report => report.stretches.is_empty()),
    lost_at_end: reports.count(report => is_lost(report.stretches, length - 1)),
  }
}

fn curve_of(reports: [Report], length: Size) -> Curve {
  claim result.listeners == reports.size and result.following.size == length
  claim every minute in 0..length {
    result.following[minute] == reports.count(report => not is_lost(report.stretches, minute))
  }

  following = List.filled_by(length, minute => {
    Int(reports.count(report => not is_lost(report.stretches, minute)))
  })

  Curve { listeners: reports.size, following }
}

fn from_group(reports: [Report], background: Background) -> List<Report> {
  reports.filter(report => report.background == background)
}

// If either group is too small, both are held back, since one is everyone minus the other.
fn groups_of(reports: [Report], length: Size) -> Groups? {
  claim if result is some(shown) {
    shown.specialists.listeners != 1 and shown.outsiders.listeners != 1
  }

  claim (result is none) == any background: Background {
    reports.count(report => report.background == background) == 1
  }

  (specialists, outsiders) = (from_group(reports, :specialist), from_group(reports, :outsider))
  if 0 < specialists.size < smallest_group or 0 < outsiders.size < smallest_group { return none }
  Groups { specialists: curve_of(specialists, length), outsiders: curve_of(outsiders, length) }
}

fn ranking_of(sections: [Section], reports: [Report], shows_groups: Bool) -> List<SectionFindings> {
  claim is_ranked(result, sections)
  claim every row in result { is_row_of(row, sections, reports, shows_groups) }
  claim result.sum(row => row.minutes_missed) == minutes_in(stretches_of(reports))

  lost = losses.all_stretches(reports)
  minutes = losses.charges(sections, lost)
  of_outsiders = losses.charges(sections, losses.all_stretches(from_group(reports, :outsider)))
  order = losses.costliest_first(minutes)
  rows = order.map(position => {
    begun_here = lost.filter(stretch => losses.begins_in(sections, position, stretch))
    SectionFindings {
      position,
      rank: losses.rank_of(minutes, position),
      minutes_missed: minutes[position],
      outsider_minutes: if shows_groups { of_outsiders[position] } else { none },
      listeners_lost: losses.lost_in(sections, position, reports),
      listeners_back: losses.back_in(sections, position, reports),
      listeners_awaited: losses.awaited_in(sections, position, reports),
      still_lost: depth_by_minute(begun_here, length_of(sections)),
      reasons: reasons_given(begun_here),
    }
  })

  prove every position in 0..sections.size {
    minutes[position] == minutes_in(begun_in(sections, position, reports))
  }

  prove every position in 0..sections.size {
    of_outsiders[position] == minutes_in(begun_in(sections, position, only(:outsider, reports)))
  }

  prove every position in 0..sections.size {
    lost.filter(stretch => losses.begins_in(sections, position, stretch))
      == begun_in(sections, position, reports)
  }

  proof rows_follow_order(sections, minutes, order, rows)
  rows
}

fn depth_by_minute(lost: [Stretch], length: Size) -> List<Int> {
  claim is_depth_of(result, lost, length)

  List.filled_by(length, minute => Int(lost.count(stretch => stretch.from <= minute < stretch.to)))
}

fn reasons_given(lost: [Stretch]) -> List<ReasonCount> {
  claim are_reasons_of(result, lost)

  Reason.all
    .map(reason => ReasonCount { reason, count: lost.count(stretch => stretch.reason == reason) })
    .filter(given => given.count > 0)
    .sorted_by(given => -given.count)
}
