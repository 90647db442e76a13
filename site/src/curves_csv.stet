// The curves as a table, for a speaker who'd rather plot them in their own way.
import csv
import ../../share/findings { Findings }
import ../../share/groups { curves_of }
import ../../share/outline { Section, section_at }

// Has a row for each minute. It gives counts and not shares, so that nothing is rounded.
pub fn curves_csv(sections: [Section], found: Findings) -> Text {
  curves = curves_of(found)
  var sheet = csv.Writer.for_people(',', [:general, :words])
  sheet.write_cell("minute")
  sheet.write_cell("section")
  for drawn in curves {
    sheet.write_cell("{drawn.group.name}_following")
    sheet.write_cell("{drawn.group.name}_total")
  }

  sheet.end_row()
  for minute in 0..found.everyone.following.size {
    position = section_at(sections, minute) else panic("the curves are as long as the talk")
    sheet.write_cell("{minute}")
    sheet.write_cell(sections[position].title)
    for drawn in curves {
      sheet.write_cell("{drawn.curve.following[minute]}")
      sheet.write_cell("{drawn.curve.listeners}")
    }

    sheet.end_row()
  }

  // Excel needs this mark to read letters that aren't ASCII.
  "\u{feff}{sheet.take_text()}"
}
