// Which sections a listener's unsent marks were made on.
import json { Json }
import storage
import ../../share/outline { Sections }
import ../../share/stretches { Stretch }

data Marking { marks: List<Stretch>, sections: Sections }

Marking is Json

// Each tab has marks of its own, which can be put back in another, so they're looked up by what
// they are. It's none if they have no record, or if their records disagree.
fn sections_under(markings: [Marking], marks: [Stretch]) -> Sections? {
  claim if result is some(sections) {
    (any marking in markings { marking.marks == marks })
      and every marking in markings { marking.marks != marks or marking.sections == sections }
  }

  first = try markings.first_where(it => it.marks == marks)
  if markings.any(it => it.marks == marks and it.sections != first.sections) { return none }
  first.sections
}

// `marks` are those in the form, `sent` those in the saved report, and `shown` the talk's sections.
pub helper origin_of(talk_id: Str, marks: List<Stretch>, sent: List<Stretch>, shown: Sections) {
  // The form's draft is in this area too, so both outlast a killed browser.
  live markings = storage.slot<List<Marking>>("markings of {talk_id}", [], area: :unsent)
  live is_new = not marks.is_empty() and marks != sent

  // The sections that all the marks were made on or checked against, or none if that isn't known.
  pub live sections: Sections? = if @is_new {
    sections_under(@markings.value, marks)
  } else {
    shown
  }

  // Marks that are added to doubtful ones get no record, so they're doubtful too.
  pub fn carry_over_to(next: List<Stretch>) {
    if @sections != shown { return forget(marks) }

    // Another tab may have the same marks, and keeps its record of them.
    (before, after) = (Marking { marks, sections: shown }, Marking { marks: next, sections: shown })
    @markings.change(all => {
      if all.find(before) is some(position) { _ = all.remove(position) }
      all.push(after)
    })
  }

  // The listener has been asked to check their marks against the sections that are shown.
  pub fn settle() {
    forget(marks)
    checked = Marking { marks, sections: shown }
    @markings.change(all => all.push(checked))
  }

  pub fn forget_sent() { forget(sent) }

  fn forget(take forgotten: List<Stretch>) {
    @markings.change(all => all.retain(it => it.marks != forgotten))
  }
}
