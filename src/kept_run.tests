// Scenes in which a timed run meets reloads, other tabs and edits on other devices.
import calls { Edit }
import test_tabs { BrowserTab, css }
import server/scenarios { TestClient, wait }
import ../share/outline { Outline, Section, Sections, sample_outline }
import ./account { joined }
import ./main { play }
import ./reports { sending }
import ./talks

with scenarios, test_tabs

// Each of a speaker's talks, oldest first, as in "Anyons: Motivation 4, Braiding 6".
pub fn saved_talks(speaker: TestClient) -> List<Text> {
  speaker.send(Server.talks.overview()).mine.sorted_by(talk => talk.id[..]).map(talk => {
    sections = talk.outline.sections.map(it => "{it.title} {it.minutes}")
    "{talk.outline.title}: {sections.join(", ")}"
  })
}

// Ends a section after each of these lengths.
pub fn speak_for(tab: BrowserTab, minutes: [Int]) {
  for length in minutes {
    wait(1m * length)
    tab.click(css(".stopwatch .primary"))
  }
}

fn stopwatch_of(tab: BrowserTab) -> List<Text> {
  tab.texts(css(".stopwatch > :is(:first-child, h2, [role=timer])"))
}

// ## On "New talk"

fn type_new_talk(ann: TestClient) -> BrowserTab {
  tab = ann.open_tab("/")
  tab.click("New talk")
  tab.type("Title", "Anyons")
  for position, title in ["Motivation", "Braiding", "Results"] {
    if position > 0 { tab.click("Add a section") }
    tab.type("Title of section {position + 1}", title)
  }

  tab
}

type Start = next_day | ten_to_midnight

test "a run on a new talk goes on with its whole outline, though the date has changed" {
  (start, is_reloaded) = (each(Start.all), each(true, false))
  play(() => {
    ann = joined("ann")
    if start is :ten_to_midnight { wait(14h + 50m) }
    tab = type_new_talk(ann)
    if start is :next_day { wait(24h) }
    tab.click("Time it as I speak")
    speak_for(tab, [10, 10])
    wait(4m)
    if is_reloaded {
      tab.reload()
    } else {
      tab.back()
      tab.click("New talk")
    }

    expect stopwatch_of(tab) == ["Section 3 of 3", "Results", "4:00"]
    tab.click("Finish")
    tab.click("Save draft")
    expect saved_talks(ann) == ["Anyons: Motivation 10, Braiding 10, Results 4"]
    expect tab.is_visible("ann · Mar 1, 2027 · 24 min")
  })
}

test "a second tab on a new talk shows the same run, and the next new talk is empty" {
  play(() => {
    ann = joined("ann")
    tab = type_new_talk(ann)
    tab.click("Time it as I speak")
    speak_for(tab, [10])
    second = ann.open_tab("/new")
    expect stopwatch_of(second) == ["Section 2 of 3", "Braiding", "0:00"]
    second.close()

    speak_for(tab, [10, 4])
    tab.click("Save draft")
    expect saved_talks(ann) == ["Anyons: Motivation 10, Braiding 10, Results 4"]
    tab.click("Talks")
    tab.click("New talk")
    expect tab.value("Title") == "" and tab.is_visible("5 min in all")
    expect stopwatch_of(tab).is_empty() and not tab.has_text(css("main"), "Braiding")
  })
}
