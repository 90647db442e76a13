// The sample talk's sections begin at minutes 0, 4, 10 and 18, and it ends at 20.
import random
import ./outline { SectionMinutes, sample_outline }
import ./stretches { Minute, spans }

const sections = sample_outline().sections

fn heard(background: Background, lost: [(Minute, Minute)], reason: Reason? = none) -> Report {
  Report { background, stretches: spans(lost).map(stretch => Stretch { ..stretch, reason }) }
}

// The first section costs the most, though the second loses more people. The fourth listener's
// stretches touch where the third section begins, so it's only charged if they aren't joined.
pub fn sample_reports() -> List<Report> {
  [
    heard(:specialist, []),
    heard(:specialist, [(5, 7), (19, 20)], :too_fast),
    heard(:outsider, [(3, 20)]),
    heard(:outsider, [(10, 12), (6, 10)], :notation),
    heard(:outsider, [(6, 10)], :notation),
  ]
}

// The audiences of Ann's two rehearsals, which have `sample_outline` and `reworked_outline`.
pub fn first_audience() -> List<Report> {
  [
    heard(:specialist, []),
    heard(:specialist, [(12, 15)]),
    heard(:specialist, [(18, 20)]),
    heard(:outsider, []),
    heard(:outsider, [(5, 14)]),
    heard(:outsider, [(6, 12)]),
    heard(:outsider, [(4, 10)]),
    heard(:outsider, [(8, 11), (16, 18)]),
  ]
}

pub fn second_audience() -> List<Report> {
  [
    heard(:specialist, []),
    heard(:specialist, [(16, 18)]),
    heard(:outsider, [(5, 7)]),
    heard(:outsider, [(9, 15)]),
    heard(:outsider, [(20, 22)]),
  ]
}

fn findings_for(reports: [Report]) -> Findings {
  Findings.of(sections, reports.map(report => Report { ..report.joined() }))
}

test "the curves count who was following in each minute" {
  found = findings_for(sample_reports())
  expect found.everyone.following == [5, 5, 5, 4, 4, 3, 1, 2, 2, 2, 3, 3, 4, 4, 4, 4, 4, 4, 4, 3]
  expect found.groups == Groups {
    specialists: Curve {
      listeners: 2,
      following: [2, 2, 2, 2, 2, 1, 1, 2, 2, 2, 2, 2, 2, 2, 2, 2, 2, 2, 2, 1],
    },
    outsiders: Curve {
      listeners: 3,
      following: [3, 3, 3, 2, 2, 2, 0, 0, 0, 0, 1, 1, 2, 2, 2, 2, 2, 2, 2, 2],
    },
  }

  expect (found.never_lost, found.lost_at_end) == (1, 2)
}

test "sections are ranked by minutes missed, and not by people lost" {
  ranking = findings_for(sample_reports()).ranking
  expect ranking.map(it => it.position) == [0, 1, 3, 2]
  expect ranking.map(it => it.minutes_missed) == [17, 12, 1, 0]
  expect ranking.filter_map(it => it.outsider_minutes) == [17, 10, 0, 0]
  expect ranking.map(it => it.listeners_lost) == [1, 3, 1, 0]
  expect ranking.map(it => it.listeners_back) == [0, 1, 0, 2]
  expect ranking[1].still_lost == [0, 0, 0, 0, 0, 1, 3, 2, 2, 2, 1, 1, 0, 0, 0, 0, 0, 0, 0, 0]
  expect ranking[1].reasons
    == [ReasonCount { reason: :notation, count: 2 }, ReasonCount { reason: :too_fast, count: 1 }]
}

test "nothing in the findings depends on which listener was the only one in their group" {
  (alone, others) =
    each((Background.specialist, Background.outsider), (Background.outsider, Background.specialist))
  with_lone = [0, 1, 2, 3, 4].map(lone => {
    var reports = sample_reports()
    for i in 0..reports.size {
      reports[i].background = if i == lone { alone } else { others }
    }

    findings_for(reports)
  })

  expect with_lone[0].groups is none and with_lone.all(found => found == with_lone[0])
}

test "an audience that's all of one group still gets that group's curve" {
  found = findings_for(sample_reports().map(report => Report { ..report, background: :outsider }))
  expect found.groups?.outsiders == found.everyone and found.groups?.specialists.listeners == 0
}

// ## Against a plain model
// The model goes through each listener's minutes one by one, and calls none of the real code.

// These are small, so that stretches often touch and sections often tie.
type ShortSection = Int where 1 <= it <= 5
type ShortTalk = List<ShortSection> where 1 <= it.size <= 8

// A mark begins at `place`, counting round the talk, and stops at the talk's end.
data Mark { place: u8, minutes: ShortSection, reason: Reason? }

data Listener { background: Background, marks: List<Mark> }

// The stretches are as they were marked, so all of the joining is left to the code.
fn Listener.report(self, length: Int) -> Report {
  marked = @marks.map(mark => {
    from = Int(mark.place) % length
    to = min(from + mark.minutes, length)
    Stretch { from: Minute(from), to: Minute(to), reason: mark.reason }
  })

  Report { background: @background, stretches: marked }
}

// `lost_in` is the section where their trouble began, or none if they were following.
data PlainMinute { lost_in: Int?, reason: Reason? = none }

data PlainListener { background: Background, minutes: List<PlainMinute> }

// `section_of` has the section of each minute. A run of missed minutes holds its reason in the
// first of them.
fn plain_listener(section_of: [Int], report: Report) -> PlainListener {
  var minutes = List.filled(section_of.size, PlainMinute { lost_in: none })
  var began = 0
  for minute in 0..section_of.size {
    if not report.stretches.any(it => it.from <= minute < it.to) {
      began = minute + 1
      continue
    }

    minutes[minute].lost_in = section_of[began]
    for stretch in report.stretches {
      if stretch.from == minute and minutes[began].reason is none {
        minutes[began].reason = stretch.reason
      }
    }
  }

  PlainListener { background: report.background, minutes }
}

fn plain_curve(length: Size, listeners: [PlainListener]) -> Curve {
  following =
    List.filled_by(length, at => Int(listeners.count(it => it.minutes[at].lost_in is none)))
  Curve { listeners: listeners.size, following }
}

fn plain_cost(listeners: [PlainListener], position: Int) -> Int {
  listeners.sum(it => Int(it.minutes.count(minute => minute.lost_in == position)))
}

fn plain_comes_back(section_of: [Int], listener: PlainListener, position: Int) -> Bool {
  for at in 1..section_of.size {
    (before, now) = (listener.minutes[at - 1], listener.minutes[at])
    if before.lost_in is not none and now.lost_in is none and section_of[at] == position {
      return true
    }
  }

  false
}

fn plain_is_awaited(section_of: [Int], listener: PlainListener, position: Int) -> Bool {
  for at in 1..section_of.size {
    if section_of[at] == position and listener.minutes[at - 1].lost_in is not none { return true }
  }

  false
}

fn plain_reasons(listeners: [PlainListener], position: Int) -> List<ReasonCount> {
  here = listeners.flat_map(it => it.minutes.filter(minute => minute.lost_in == position))
  var counts = List<ReasonCount>()
  for count in reverse 1..=here.size {
    for reason in Reason.all {
      if here.count(it => it.reason == reason) == count {
        counts.push(ReasonCount { reason, count })
      }
    }
  }

  counts
}

fn plain_findings(talk: [Section], reports: [Report]) -> Findings {
  var section_of = List<Int>()
  for position, section in talk { section_of.grow_by(section.minutes, position) }
  length = section_of.size
  listeners = reports.map(report => plain_listener(section_of, report))
  specialists = listeners.filter(it => it.background is :specialist)
  outsiders = listeners.filter(it => it.background is :outsider)
  shows_groups = specialists.size != 1 and outsiders.size != 1

  // Each possible cost is taken in turn, from the highest down.
  var ranking = List<SectionFindings>()
  costs = List.filled_by(talk.size, position => plain_cost(listeners, position))
  for cost in reverse 0..=length * listeners.size {
    rank = ranking.size + 1
    for position in 0..talk.size {
      if costs[position] != cost { continue }
      ranking.push(SectionFindings {
        position,
        rank,
        minutes_missed: cost,
        outsider_minutes: if shows_groups { plain_cost(outsiders, position) } else { none },
        listeners_lost: listeners.count(it => plain_cost([it], position) > 0),
        listeners_back: listeners.count(it => plain_comes_back(section_of, it, position)),
        listeners_awaited: listeners.count(it => plain_is_awaited(section_of, it, position)),
        still_lost: List.filled_by(length, at => {
          Int(listeners.count(it => it.minutes[at].lost_in == position))
        }),
        reasons: plain_reasons(listeners, position),
      })
    }
  }

  groups = Groups {
    specialists: plain_curve(length, specialists),
    outsiders: plain_curve(length, outsiders),
  }

  Findings {
    everyone: plain_curve(length, listeners),
    groups: if shows_groups { groups } else { none },
    ranking,
    never_lost: listeners.count(it => it.minutes.all(minute => minute.lost_in is none)),
    lost_at_end: listeners.count(it => it.minutes[length - 1].lost_in is not none),
  }
}

fn compare_with_model(section_minutes: [Int], listeners: [Listener]) {
  talk = List.filled_by(section_minutes.size, id => {
    Section { id, title: "Part", minutes: SectionMinutes(section_minutes[id]) }
  })

  marked = listeners.map(listener => listener.report(section_minutes.sum()))
  saved = marked.map(report => Report { ..report.joined() })
  found = Findings.of(talk, saved)
  expect found == plain_findings(talk, marked)

  // The shaded costs fill the whole gap above the curve.
  for minute, following in found.everyone.following {
    expect following + found.ranking.sum(it => it.still_lost[minute]) == listeners.size
  }

  // Reports are saved in the order of their listeners' ids, which mustn't show.
  expect Findings.of(talk, saved.reversed()) == found
}

test "the findings agree with a count of each listener's minutes" (
  talk: ShortTalk,
  listeners: List<Listener>,
) {
  compare_with_model(talk.map(minutes => Int(minutes)), listeners)
}

// Generated values seldom reach the limits, or make a large audience.
test "they agree for the shortest talk, the longest, and one with the most sections" (seed: u64) {
  var rng = random.new(seed)
  most_sections = List.filled_by(40, position => 4 + position % 2)
  for section_minutes in [[1].list(), [60, 60, 60].list(), most_sections] {
    listeners = List.filled_by(12, _ => Listener {
      background: Background.all[rng.below(2)],
      marks: List.filled_by(rng.below(30), _ => Mark {
        place: u8(rng.below(256)),
        minutes: ShortSection(1 + rng.below(5)),
        reason: Reason.all.get(rng.below(10)),
      }),
    })

    compare_with_model(section_minutes, listeners)
  }
}
