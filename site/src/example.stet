// A made-up talk, which shows newcomers what they'd get. Nothing of it is on the server.
import time
import ../../share/comparison { Comparison, Rehearsal }
import ../../share/findings { Findings }
import ../../share/outline { Outline, Section, Sections }
import ../../share/report { Background, Report }
import ../../share/stretches { Minute, Reason, Stretch }

pub const title = "Catching anyons in the act"

pub const sections: Sections = [
  Section { id: 1, title: "Why two dimensions are odd", minutes: 4 },
  Section { id: 2, title: "The quantum Hall effect", minutes: 5 },
  Section { id: 3, title: "Chern–Simons action", minutes: 4 },
  Section { id: 4, title: "Deriving the braiding phase", minutes: 7 },
  Section { id: 5, title: "The interferometer", minutes: 5 },
  Section { id: 6, title: "Phase jumps in the data", minutes: 6 },
  Section { id: 7, title: "Coulomb corrections", minutes: 5 },
  Section { id: 8, title: "Outlook", minutes: 4 },
]

fn heard(background: Background, lost: [(Minute, Minute, Reason)]) -> Report {
  Report { background, stretches: lost.map(((from, to, reason)) => Stretch { from, to, reason }) }
}

pub const found: Findings = Findings.of(sections, [
  heard(:specialist, []),
  heard(:specialist, []),
  heard(:specialist, [(16, 20, :skipped_step)]),
  heard(:specialist, [(17, 20, :skipped_step), (33, 36, :crowded_slide)]),
  heard(:specialist, [(32, 36, :too_fast)]),
  heard(:outsider, [(9, 20, :notation), (32, 36, :crowded_slide)]),
  heard(:outsider, [(10, 21, :notation)]),
  heard(:outsider, [(10, 25, :no_motivation), (31, 40, :too_fast)]),
  heard(:outsider, [(6, 8, :too_fast), (11, 22, :notation)]),
  heard(:outsider, [(15, 20, :skipped_step), (33, 37, :crowded_slide)]),
  heard(:outsider, [(12, 26, :notation)]),
  heard(:outsider, [(34, 36, :drifted_off)]),
])

// The rehearsal before that one. Since then, one section was added, one reworked and one cut.
const earlier_sections: Sections = [
  Section { id: 1, title: "Why two dimensions are odd", minutes: 4 },
  Section { id: 9, title: "The braid group", minutes: 6 },
  Section { id: 3, title: "Topological field theory", minutes: 8 },
  Section { id: 4, title: "Deriving the braiding phase", minutes: 7 },
  Section { id: 5, title: "The interferometer", minutes: 5 },
  Section { id: 6, title: "Phase jumps in the data", minutes: 6 },
  Section { id: 7, title: "Coulomb corrections", minutes: 5 },
  Section { id: 8, title: "Outlook", minutes: 4 },
]

const earlier_found: Findings = Findings.of(earlier_sections, [
  heard(:specialist, []),
  heard(:specialist, [(15, 25, :too_fast)]),
  heard(:specialist, [(21, 25, :skipped_step), (38, 41, :crowded_slide)]),
  heard(:outsider, [(6, 9, :no_motivation), (11, 30, :notation)]),
  heard(:outsider, [(7, 25, :notation), (37, 41, :crowded_slide)]),
  heard(:outsider, [(10, 27, :notation)]),
  heard(:outsider, [(12, 31, :no_motivation), (37, 45, :too_fast)]),
  heard(:outsider, [(13, 26, :notation)]),
])

fn day(text: Str) -> time.Date { time.Date.parse(text) else panic("that's a date") }

pub const compared: Comparison = Comparison {
  earlier: Rehearsal {
    number: 1,
    outline: Outline { title, date: day("2026-11-03"), sections: earlier_sections },
    found: earlier_found,
  },
  later: Rehearsal {
    number: 2,
    outline: Outline { title, date: day("2026-11-10"), sections },
    found,
  },
}
