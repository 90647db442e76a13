// Two finished rehearsals, side by side. All of it is worked out from their outlines and findings,
// so it tells the speaker nothing that those don't.
import ./costs { Cost, cost_of }
import ./findings { Findings, SectionFindings }
import ./groups { Group }
import ./outline { Outline, Section }

// `number` is its place in its series.
pub data Rehearsal { number: Int, outline: Outline, found: Findings }

pub fn Rehearsal.section(self, position: Size) -> SectionFindings {
  claim result.position == position and @found.ranking.has(result)

  @found.ranking.first_where(it => it.position == position) else panic("every section is ranked")
}

pub data Comparison { earlier: Rehearsal, later: Rehearsal }

pub fn Comparison.offers(self, group: Group) -> Bool {
  group.curve_in(@earlier.found) is not none and group.curve_in(@later.found) is not none
}

// A section's position in each rehearsal that has it.
pub data Pairing { earlier: Size?, later: Size? }

fn pair_up(earlier: [Section], later: [Section]) -> List<Pairing> {
  // The later sections come first, in order, and then those that were cut, in their old order.
  claim result.size >= later.size
  claim every i, row in result {
    if i < later.size { row.later == i } else { row.later is none and row.earlier is not none }
  }

  claim every i in later.size + 1..result.size {
    result[i - 1].earlier is some(above) and result[i].earlier is some(below) and above < below
  }

  // Each of the earlier sections is in one row, and only one.
  claim every position in 0..earlier.size {
    any row in result { row.earlier == position }
  }

  claim every j, row in result {
    every i in 0..j { row.earlier is none or row.earlier != result[i].earlier }
  }

  // Sections share a row just if they have the same id, whatever their titles.
  claim every row in result {
    if row.earlier is some(i) {
      i < earlier.size and (if row.later is some(j) { earlier[i].id == later[j].id })
    }
  }

  claim if have_own_ids(earlier) and have_own_ids(later) {
    every j in 0..later.size {
      every i in 0..earlier.size {
        if earlier[i].id == later[j].id { result[j].earlier == i }
      }
    }
  }

  var rows = List.filled_by(later.size, position => {
    id = later[position].id

    // An outline from before ids were tested may repeat one, and then only the first is paired.
    is_repeat = later[..position].any(section => section.id == id)
    Pairing {
      earlier: if is_repeat { none } else { earlier.find_where(it => it.id == id) },
      later: position,
    }
  })

  for position in 0..earlier.size {
    if not rows.any(row => row.earlier == position) {
      rows.push(Pairing { earlier: position, later: none })
    }
  }

  rows
}

spec fn have_own_ids(sections: [Section]) -> Bool {
  every j in 0..sections.size {
    every i in 0..j { sections[i].id != sections[j].id }
  }
}

// The findings don't count those who got lost by group, and the whole talk's row leaves them out.
pub data Figures { cost: Cost, listeners_lost: Int? = none }

// A side is none if that rehearsal doesn't have the section.
pub data ComparisonRow {
  section: Pairing?,  // none for the whole talk
  title: Text,
  earlier: Figures?,
  later: Figures?,
}

// The costs are already rounded, so the row adds up as it's shown.
pub fn ComparisonRow.change(self) -> Cost? { (try @later).cost - (try @earlier).cost }

fn Rehearsal.figures(self, position: Size?, group: Group) -> Figures? {
  section = @section(try position)
  Figures {
    cost: cost_of(@found, [section], group),
    listeners_lost: if group is :everyone { section.listeners_lost } else { none },
  }
}

// The table for a group that's offered, as everyone always is.
pub fn Comparison.rows(self, group: Group) -> List<ComparisonRow> {
  spec pairs = pair_up(@earlier.outline.sections, @later.outline.sections)
  claim result.size == pairs.size + 1 and result[pairs.size].section is none
  claim every i, pair in pairs {
    result[i].section == pair
      and (result[i].earlier is none) == (pair.earlier is none)
      and (result[i].later is none) == (pair.later is none)
  }

  (before, after) = (@earlier.outline.sections, @later.outline.sections)
  var rows = pair_up(before, after).map(pair => ComparisonRow {
    section: pair,
    title: match (pair.earlier, pair.later) {
      (_, some(position)) => after[position].title
      (some(position), none) => before[position].title
      (none, none) => panic("a row has a section")
    },
    earlier: @earlier.figures(pair.earlier, group),
    later: @later.figures(pair.later, group),
  })

  rows.push(ComparisonRow {
    section: none,
    title: "Whole talk",
    earlier: Figures { cost: cost_of(@earlier.found, @earlier.found.ranking, group) },
    later: Figures { cost: cost_of(@later.found, @later.found.ranking, group) },
  })

  rows
}
