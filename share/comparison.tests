import ./findings { first_audience, second_audience }
import ./outline { Sections, Title, outline_with_twins, reworked_outline, sample_outline }
import ./report { Background, Report }
import ./stretches { Minute, Stretch }

fn rehearsal(outline: Outline, reports: [Report]) -> Rehearsal {
  Rehearsal { number: 1, outline, found: Findings.of(outline.sections, reports) }
}

fn against_first(reports: [Report]) -> Comparison {
  Comparison {
    earlier: rehearsal(sample_outline(), first_audience()),
    later: rehearsal(reworked_outline(), reports),
  }
}

test "a group is offered only if both rehearsals draw its curve" {
  var reports = second_audience()
  both = against_first(reports)
  expect both.offers(:specialists) and both.offers(:outsiders)

  reports[1].background = :outsider
  lone = against_first(reports)
  expect not lone.offers(:specialists) and not lone.offers(:outsiders)
  expect not (Comparison { earlier: lone.later, later: lone.earlier }).offers(:outsiders)
  expect lone.rows(:everyone) == both.rows(:everyone)

  reports[0].background = :outsider
  expect not against_first(reports).offers(:specialists)
    and against_first(reports).offers(:outsiders)
}

test "old sections that share an id still have a row each" {
  expect pair_up(outline_with_twins().sections, sample_outline().sections)
      .map(it => (it.earlier else -1, it.later else -1))
    == [(0, 0), (1, 1), (-1, 2), (3, 3), (2, -1)]
}

// ## Against a plain model
// The model goes straight from the listeners to the table, without the findings.

// These are few, so that two outlines often share some.
type SectionId = Int where 0 <= it <= 5
type Length = Int where 0 <= it <= 5

// They miss `minutes` from `place`, counting round the talk, or as many as are left.
data Listener { background: Background, place: u8, minutes: Length }

// Each section lasts two minutes.
data Given { first: SectionId, rest: List<SectionId>, listener: Listener, others: List<Listener> }

fn Given.ids(self) -> List<Int> {
  var ids: List<Int> = [@first]
  for id in @rest {
    if not ids.has(id) { ids.push(id) }
  }

  ids
}

fn Given.reports(self) -> List<Report> {
  length = 2 * @ids().size
  (@others + [@listener]).map(listener => {
    from = Int(listener.place) % length
    to = min(from + listener.minutes, length)
    Report {
      background: listener.background,
      stretches: if from < to { [Stretch { from: Minute(from), to: Minute(to) }] } else { [] },
    }
  })
}

fn Given.finished(self, name: Str) -> Rehearsal {
  sections = @ids().map(id => Section { id, title: Title("{name} {id}"), minutes: 2 })
  rehearsal(Outline { ..sample_outline(), sections: Sections(sections) }, @reports())
}

// With no id it's for the whole talk, and with no background it's for everyone.
fn Given.plain_figures(self, id: Int?, background: Background?) -> Figures? {
  ids = @ids()
  if id is some(wanted) and not ids.has(wanted) { return none }
  reports = @reports().filter(report => background is none or report.background == background)
  lost = reports.flat_map(it => it.stretches).filter(it => id is none or ids[it.from / 2] == id)
  hundredths = 100 * lost.sum(it => it.to - it.from) / reports.size
  Figures {
    cost: Cost.units(hundredths / 10 + (if hundredths % 10 >= 5 { 1 } else { 0 })),
    listeners_lost: if id is none or background is not none { none } else { lost.size },
  }
}

test "the table agrees with a count of the listeners' minutes" (first: Given, second: Given) {
  compared = Comparison { earlier: first.finished("Old"), later: second.finished("New") }
  groups: List<(Group, Background?)> = [
    (:everyone, none), (:specialists, :specialist), (:outsiders, :outsider),
  ]
  for (group, background) in groups {
    if background is not none and not compared.offers(group) { continue }
    var listed: List<(Text, Int?)> = second.ids().map(id => (Text("New {id}"), some(id)))
    for id in first.ids() {
      if not second.ids().has(id) { listed.push(("Old {id}", id)) }
    }

    listed.push(("Whole talk", none))
    expect compared.rows(group).map(row => (row.title, row.earlier, row.later)) == listed.map(
      ((title, id)) => (
        title,
        first.plain_figures(id, background),
        second.plain_figures(id, background),
      )
    )
  }
}
