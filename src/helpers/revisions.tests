// The ways in which a speaker can change an outline from another device.
import calls { Edit }
import server/scenarios { TestClient, wait }
import ../../share/outline { Outline, Section, SectionMinutes, Sections, Title }
import ../talks

pub type Revision =
  | nothing
  | new_date
  | removes(position: Size)
  | moves_to_front(position: Size)
  | renames(position: Size, title: Title)
  | retimes(position: Size, minutes: SectionMinutes)
  | adds(position: Size, section: Section)

pub fn revised(outline: Outline, revisions: [Revision]) -> Outline {
  var date = outline.date
  var sections: List<Section> = copy outline.sections
  for revision in revisions {
    match revision {
      :nothing => {}
      :new_date => date = date.plus_days(1) else never
      :removes(position) => if sections.size > 1 { _ = sections.remove(position) }
      :moves_to_front(position) => sections.insert(0, sections.remove(position))
      :renames(position, title) => sections[position].title = title
      :retimes(position, minutes) => sections[position].minutes = minutes
      :adds(position, section) => sections.insert(position, section)
    }
  }

  Outline { ..outline, date, sections: Sections(sections) }
}

pub fn saved_outline(speaker: TestClient, id: Str) -> Outline {
  speaker.send(Server.talks.get(id)).outline
}

// Saves a talk's new outline, and gives the open tabs time to hear of it.
pub fn save_elsewhere(speaker: TestClient, id: Str, outline: Outline) {
  _ = speaker.send(Server.talks.update(id, Edit.of(saved_outline(speaker, id), outline)))
  wait(3s)
}

pub fn revise_elsewhere(speaker: TestClient, id: Str, revisions: [Revision]) {
  save_elsewhere(speaker, id, revised(saved_outline(speaker, id), revisions))
}
