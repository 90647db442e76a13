// What the scenes about the stopwatch share.
import test_tabs { BrowserTab, css }
import server/scenarios { TestClient, wait }
import ../../share/outline { sample_outline }
import ../../share/report { Report }
import ../account { joined }
import ../reports { sending }
import ../stages
import ../talks
import ./revisions { saved_outline }

// Each of a speaker's talks, oldest first, written as `as_planned` is.
pub fn saved_talks(speaker: TestClient) -> List<Text> {
  speaker.send(Server.talks.overview()).mine.sorted_by(talk => talk.id[..]).map(talk => {
    sections = talk.outline.sections.map(it => "{it.title} {it.minutes}")
    "{talk.outline.title}: {sections.join(", ")}"
  })
}

// The sample talk, and what the usual run makes of it.
pub const as_planned = "Anyons: Motivation 4, Braiding 6, Results 8, Outlook 2"
pub const as_timed = "Anyons: Motivation 2, Braiding 9, Results 7, Outlook 3"

// Ends a section after each of these lengths.
pub fn speak_for(tab: BrowserTab, minutes: [Int]) {
  for length in minutes {
    wait(1m * length)
    tab.click(css(".stopwatch .primary"))
  }
}

// The stopwatch's count of sections, the title of the current one, and its clock.
pub fn stopwatch_of(tab: BrowserTab) -> List<Text> {
  tab.texts(css(".stopwatch > :is(:first-child, h2, [role=timer])"))
}

// Types an outline of three sections on "New talk", and doesn't save it.
pub fn type_new_talk(ann: TestClient) -> BrowserTab {
  tab = ann.open_tab("/")
  tab.click("New talk")
  tab.type("Title", "Anyons")
  for position, title in ["Motivation", "Braiding", "Results"] {
    if position > 0 { tab.click("Add a section") }
    tab.type("Title of section {position + 1}", title)
  }

  tab
}

// Ann's draft of the sample, and the tab in which she's timing it.
pub data Rehearsing { ann: TestClient, id: Text, tab: BrowserTab }

pub fn rehearsing(minutes_so_far: [Int]) -> Rehearsing {
  rehearsing_as(joined("ann"), minutes_so_far)
}

pub fn rehearsing_as(ann: TestClient, minutes_so_far: [Int]) -> Rehearsing {
  id = ann.send(Server.talks.create(sample_outline()))
  tab = ann.open_tab("/talks/{id}")
  tab.click("Edit")
  tab.click("Time it as I speak")
  speak_for(tab, minutes_so_far)
  Rehearsing { ann, id, tab }
}

pub fn Rehearsing.open_elsewhere(self) { @ann.send(Server.stages.open(@id)) }

// The talk is opened from another device, and Bo's report fixes its outline.
pub fn Rehearsing.open_and_report(self) {
  @open_elsewhere()
  _ = joined("bo").send(sending(@id, Report { background: :outsider }, saved_outline(@ann, @id)))
  wait(2s)
}
