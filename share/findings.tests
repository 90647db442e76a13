// The sample talk's sections begin at minutes 0, 4, 10 and 18, and it ends at 20.
import ./outline { sample_outline }
import ./stretches { Minute, spans }

const sections = sample_outline().sections

fn heard(background: Background, lost: [(Minute, Minute)], reason: Reason? = none) -> Report {
  Report { background, stretches: spans(lost).map(stretch => Stretch { ..stretch, reason }) }
}

// The first section costs the most, though the second loses more people. The fourth listener's
// stretches touch where the third section begins, so it's only charged if they aren't joined.
pub fn sample_reports() -> List<Report> {
  [
    heard(:specialist, []),
    heard(:specialist, [(5, 7), (19, 20)], :too_fast),
    heard(:outsider, [(3, 20)]),
    heard(:outsider, [(10, 12), (6, 10)], :notation),
    heard(:outsider, [(6, 10)], :notation),
  ]
}

fn findings_for(reports: [Report]) -> Findings {
  Findings.of(sections, reports.map(report => Report { ..report.joined() }))
}

test "the curves count who was following in each minute" {
  found = findings_for(sample_reports())
  expect found.everyone.following == [5, 5, 5, 4, 4, 3, 1, 2, 2, 2, 3, 3, 4, 4, 4, 4, 4, 4, 4, 3]
  expect found.groups == Groups {
    specialists: Curve {
      listeners: 2,
      following: [2, 2, 2, 2, 2, 1, 1, 2, 2, 2, 2, 2, 2, 2, 2, 2, 2, 2, 2, 1],
    },
    outsiders: Curve {
      listeners: 3,
      following: [3, 3, 3, 2, 2, 2, 0, 0, 0, 0, 1, 1, 2, 2, 2, 2, 2, 2, 2, 2],
    },
  }

  expect (found.never_lost, found.lost_at_end) == (1, 2)
}

test "sections are ranked by minutes missed, and not by people lost" {
  ranking = findings_for(sample_reports()).ranking
  expect ranking.map(it => it.position) == [0, 1, 3, 2]
  expect ranking.map(it => it.minutes_missed) == [17, 12, 1, 0]
  expect ranking.filter_map(it => it.outsider_minutes) == [17, 10, 0, 0]
  expect ranking.map(it => it.listeners_lost) == [1, 3, 1, 0]
  expect ranking.map(it => it.listeners_back) == [0, 1, 0, 2]
  expect ranking[1].still_lost == [0, 0, 0, 0, 0, 1, 3, 2, 2, 2, 1, 1, 0, 0, 0, 0, 0, 0, 0, 0]
  expect ranking[1].reasons
    == [ReasonCount { reason: :notation, count: 2 }, ReasonCount { reason: :too_fast, count: 1 }]
}

test "nothing in the findings depends on which listener was the only one in their group" {
  (alone, others) =
    each((Background.specialist, Background.outsider), (Background.outsider, Background.specialist))
  with_lone = [0, 1, 2, 3, 4].map(lone => {
    var reports = sample_reports()
    for i in 0..reports.size {
      reports[i].background = if i == lone { alone } else { others }
    }

    findings_for(reports)
  })

  expect with_lone[0].groups is none and with_lone.all(found => found == with_lone[0])
}

test "an audience that's all of one group still gets that group's curve" {
  found = findings_for(sample_reports().map(report => Report { ..report, background: :outsider }))
  expect found.groups?.outsiders == found.everyone and found.groups?.specialists.listeners == 0
}

// ## Against a plain model

type SampleMinute = Int where 0 <= it < 20

data Listener { background: Background, missed: List<SampleMinute> }

fn Listener.has_missed(self, minute: Int) -> Bool { @missed.any(it => it == minute) }

// Each minute is sent as a stretch of its own, so that all of the joining is left to the code.
fn Listener.report(self) -> Report {
  heard(@background, @missed.map(minute => (Minute(minute), Minute(minute + 1))))
}

fn plain_section(minute: Int) -> Int { [4, 10, 18, 20].count(end => end <= minute) }

// Walks back from each missed minute to where that trouble began.
fn plain_cost(listener: Listener, position: Int) -> Int {
  var cost = 0
  for minute in 0..20 {
    if not listener.has_missed(minute) { continue }
    var first = minute
    while listener.has_missed(first - 1) { first -= 1 }
    if plain_section(first) == position { cost += 1 }
  }

  cost
}

fn plain_comes_back(listener: Listener, position: Int) -> Bool {
  listener.missed.any(it => not listener.has_missed(it + 1) and plain_section(it + 1) == position)
}

test "the findings agree with a count of each listener's minutes" (listeners: List<Listener>) {
  found = findings_for(listeners.map(listener => listener.report()))
  for minute, following in found.everyone.following {
    expect following == listeners.count(listener => not listener.has_missed(minute))
    expect following + found.ranking.sum(it => it.still_lost[minute]) == listeners.size
  }

  for section in found.ranking {
    expect section.minutes_missed == listeners.sum(it => plain_cost(it, section.position))
    expect section.listeners_lost == listeners.count(it => plain_cost(it, section.position) > 0)
    expect section.listeners_back == listeners.count(it => plain_comes_back(it, section.position))
  }

  // Reports are saved in the order of their listeners' ids, which mustn't show.
  expect findings_for(listeners.reversed().map(listener => listener.report())) == found
}
