// Scenes in which a timed run meets reloads, other tabs and edits on other devices.
import random
import test_tabs { BrowserTab, css }
import server/scenarios { TestClient, wait }
import ../share/outline { Section, sample_outline }
import ../share/report { Report }
import ./account { joined, sign_in_by_form }
import ./helpers/detours { Detour, lose }
import ./helpers/revisions { Revision, revise_elsewhere, saved_outline }
import ./main { play }
import ./reports { sending }
import ./talks
import ./stages

with scenarios, test_tabs

// Each of a speaker's talks, oldest first, as in "Anyons: Motivation 4, Braiding 6".
pub fn saved_talks(speaker: TestClient) -> List<Text> {
  speaker.send(Server.talks.overview()).mine.sorted_by(talk => talk.id[..]).map(talk => {
    sections = talk.outline.sections.map(it => "{it.title} {it.minutes}")
    "{talk.outline.title}: {sections.join(", ")}"
  })
}

// Ends a section after each of these lengths.
pub fn speak_for(tab: BrowserTab, minutes: [Int]) {
  for length in minutes {
    wait(1m * length)
    tab.click(css(".stopwatch .primary"))
  }
}

fn stopwatch_of(tab: BrowserTab) -> List<Text> {
  tab.texts(css(".stopwatch > :is(:first-child, h2, [role=timer])"))
}

// ## On "New talk"

pub fn type_new_talk(ann: TestClient) -> BrowserTab {
  tab = ann.open_tab("/")
  tab.click("New talk")
  tab.type("Title", "Anyons")
  for position, title in ["Motivation", "Braiding", "Results"] {
    if position > 0 { tab.click("Add a section") }
    tab.type("Title of section {position + 1}", title)
  }

  tab
}

type Start = next_day | ten_to_midnight

test "a run on a new talk goes on with its whole outline, though the date has changed" {
  set_time_limit(2m)
  (start, detour) = (each(Start.all), each(Detour.reloads, :goes_back))
  play(() => {
    ann = joined("ann")
    if start is :ten_to_midnight { wait(14h + 50m) }
    var tab = type_new_talk(ann)
    if start is :next_day { wait(24h) }
    tab.click("Time it as I speak")
    speak_for(tab, [10, 10])
    wait(4m)
    tab = detour.take_in(ann, tab, link: "New talk")
    expect stopwatch_of(tab) == ["Section 3 of 3", "Results", "4:00"]
    tab.click("Finish")
    tab.click("Save draft")
    expect saved_talks(ann) == ["Anyons: Motivation 10, Braiding 10, Results 4"]
    expect tab.is_visible("ann · Mar 1, 2027 · 24 min")
  })
}

test "a second tab on a new talk shows the same run, and the next new talk is empty" {
  play(() => {
    ann = joined("ann")
    tab = type_new_talk(ann)
    tab.click("Time it as I speak")
    speak_for(tab, [10])
    second = ann.open_tab("/new")
    expect stopwatch_of(second) == ["Section 2 of 3", "Braiding", "0:00"]
    second.close()

    speak_for(tab, [10, 4])
    tab.click("Save draft")
    expect saved_talks(ann) == ["Anyons: Motivation 10, Braiding 10, Results 4"]
    tab.click("Talks")
    tab.click("New talk")
    expect tab.value("Title") == "" and tab.is_visible("5 min in all")
    expect stopwatch_of(tab).is_empty() and not tab.has_text(css("main"), "Braiding")
  })
}

test "a new talk says that its times are unsaved, until they're discarded" {
  button = each("Discard these times", "Cancel")
  play(() => {
    ann = joined("ann")
    tab = type_new_talk(ann)
    tab.click("Time it as I speak")
    speak_for(tab, [1, 1, 1])
    second = ann.open_tab("/new")
    expect second.is_visible("These times are from your timed run, and aren't saved yet.")
    second.click(button)
    expect tab.value("Title") == "" and not tab.is_visible("Discard these times")
  })
}

test "discarding a run leaves the outline that was typed, even through a reload" {
  play(() => {
    ann = joined("ann")
    tab = type_new_talk(ann)
    tab.click("Time it as I speak")
    speak_for(tab, [10])
    tab.reload()
    tab.click("Discard this run")
    wait(2s)
    tab.reload()
    tab.click("Save draft")
    expect saved_talks(ann) == ["Anyons: Motivation 5, Braiding 5, Results 5"]
  })
}

test "what was typed in another tab neither takes a run's place nor is lost to it" {
  play(() => {
    ann = joined("ann")
    (tab, other) = (type_new_talk(ann), ann.open_tab("/new"))
    other.type("Title", "Bosons")
    tab.click("Time it as I speak")
    speak_for(other, [10, 10, 4])
    expect not other.is_visible("Continue here")
    other.click("Save draft")
    expect saved_talks(ann) == ["Anyons: Motivation 10, Braiding 10, Results 4"]
    other.visit("/new")
    expect other.value("Title") == "Bosons"
  })
}

test "a run can be timed and saved on a device that's full" {
  play(() => {
    ann = joined("ann")
    tab = type_new_talk(ann)
    tab.set_storage_full(true)
    tab.click("Time it as I speak")
    speak_for(tab, [10, 10, 4])
    tab.click("Save draft")
    expect saved_talks(ann) == ["Anyons: Motivation 10, Braiding 10, Results 4"]
  })
}

test "a run that an earlier release left on the device goes on" {
  play(() => {
    ann = joined("ann")
    other_editor: Text = "/talks/{ann.send(Server.talks.create(sample_outline()))}/edit"
    other = ann.open_tab(other_editor)
    other.type("Title", "Bosons")
    tab = type_new_talk(ann)
    run = `{"started": "2027-03-01T09:00:00Z", "ends": ["2027-03-01T09:10:00Z"]}`
    tab.store(:local, "stopwatch at new", run)
    wait(10m)
    tab.reload()
    speak_for(tab, [10, 4])
    tab.click("Save draft")
    expect saved_talks(ann)[1..] == ["Anyons: Motivation 10, Braiding 10, Results 4"]
    tab.visit("/new")
    expect tab.value("Title") == "" and stopwatch_of(tab).is_empty()
    other.reload()
    expect other.value("Title") == "Bosons"
  })
}

// ## On a saved talk

// Ann's draft of the sample, and the tab in which she's timing it.
pub data Rehearsing { ann: TestClient, id: Text, tab: BrowserTab }

pub fn rehearsing(minutes_so_far: [Int]) -> Rehearsing {
  ann = joined("ann")
  id = ann.send(Server.talks.create(sample_outline()))
  tab = ann.open_tab("/talks/{id}")
  tab.click("Edit")
  tab.click("Time it as I speak")
  speak_for(tab, minutes_so_far)
  Rehearsing { ann, id, tab }
}

fn says_sections_changed(tab: BrowserTab) -> Bool {
  tab.has_text(css("form"), "The sections have changed")
}

test "a run goes through the sections that it began with, and a removed one's time is dropped" {
  is_reloaded = each(false, true)
  play(() => {
    run = rehearsing([2, 9])
    revise_elsewhere(run.ann, run.id, [:removes(0)])
    if is_reloaded { run.tab.reload() }
    expect stopwatch_of(run.tab)[..2] == ["Section 3 of 4", "Results"]
    speak_for(run.tab, [7, 3])
    expect says_sections_changed(run.tab)
    run.tab.click("Save")
    expect saved_talks(run.ann) == ["Anyons: Braiding 9, Results 7, Outlook 3"]
  })
}

test "a time follows its section through a move or a new name, and an added one keeps its minutes" {
  play(() => {
    run = rehearsing([2, 9])
    revise_elsewhere(run.ann, run.id, [
      :renames(1, "Fusion"),
      :moves_to_front(3),
      :adds(4, Section { id: 5, title: "Questions", minutes: 5 }),
    ])

    speak_for(run.tab, [7, 3])
    expect says_sections_changed(run.tab)
    run.tab.click("Save")
    expect saved_talks(run.ann)
      == ["Anyons: Outlook 3, Motivation 2, Fusion 9, Results 7, Questions 5"]
  })
}

test "a time stands against minutes from elsewhere, and the speaker is told what it replaces" {
  has_typed = each(false, true)
  play(() => {
    run = rehearsing([2, 9, 7, 2])
    if has_typed { run.tab.type("Title", "Bosons") }
    revise_elsewhere(run.ann, run.id, [:retimes(3, 11)])
    expect run.tab.texts(css("form .alert", showing: "will replace")) == [
      "Saving will replace what was saved elsewhere since this run began: the minutes of “Outlook”.",
    ]

    expect run.tab.has_text(css("form"), "Bosons") == has_typed
    run.tab.click("Save")
    expect saved_talks(run.ann) == ["Anyons: Motivation 2, Braiding 9, Results 7, Outlook 2"]
  })
}

test "times outlast a second run that's discarded, and a killed browser" {
  play(() => {
    run = rehearsing([2, 9, 7, 3])
    run.tab.click("Time it as I speak")
    speak_for(run.tab, [1])
    run.tab.click("Discard this run")
    lose(run.tab, :local)
    run.tab.close()
    run.open_and_report()
    run.ann.open_tab("/talks/{run.id}/edit").click("Keep as a new draft")
    expect saved_talks(run.ann) == [as_planned, as_timed]
  })
}

test "a run that's timed with no network is saved once that's back" {
  play(() => {
    run = rehearsing([1, 1, 1, 1])
    run.tab.set_network(:offline)
    run.tab.click("Time it as I speak")
    speak_for(run.tab, [2, 9, 7, 3])
    run.tab.click("Save")
    wait(1m)
    run.tab.set_network(:ok)
    run.tab.click("Save")
    expect saved_talks(run.ann) == [as_timed]
  })
}

test "a run goes on if the session ends and the speaker signs in on the spot" {
  play(() => {
    run = rehearsing([2])
    _ = run.ann.post("/_calls/sign_out", "")
    wait(1m)
    sign_in_by_form(run.tab, "ann", "a-password")
    expect stopwatch_of(run.tab)[..2] == ["Section 2 of 4", "Braiding"]
  })
}

test "a tab that has missed the end of a run can't undo it" {
  play(() => {
    run = rehearsing([2, 9, 7])
    key: Text = "timed outline at talks/{run.id}/edit"
    while_running = run.tab.stored(:unsent, key)
    speak_for(run.tab, [3])
    finished = run.tab.stored(:unsent, key)
    run.tab.store(:unsent, key, while_running)
    run.tab.store(:unsent, key, finished, is_heard: false)
    run.tab.click("Discard this run")
    run.tab.click("Save")
    expect saved_talks(run.ann) == [as_timed]
  })
}

// ## Once a report has fixed the outline

pub fn Rehearsing.open_and_report(self) {
  @ann.send(Server.stages.open(@id))
  outline = @ann.send(Server.talks.get(@id)).outline
  _ = joined("bo").send(sending(@id, Report { background: :outsider }, outline))
  wait(2s)
}

pub const as_planned = "Anyons: Motivation 4, Braiding 6, Results 8, Outlook 2"
pub const as_timed = "Anyons: Motivation 2, Braiding 9, Results 7, Outlook 3"

test "a second tab shows the run's times, and keeps them as a new draft" {
  play(() => {
    run = rehearsing([2, 9, 7, 3])
    run.open_and_report()
    second = run.ann.open_tab("/talks/{run.id}")
    second.click("Back to your timed run")
    expect [1, 2, 3, 4].map(it => second.value("Minutes of section {it}")) == ["2", "9", "7", "3"]
    expect not second.has_text(css("main"), "another tab")
    second.click("Keep as a new draft")
    expect saved_talks(run.ann) == [as_planned, as_timed] and second.is_visible("Rehearsal 2 of 2")
    expect run.tab.texts(css("main"))
      == ["Listeners have marked this outline, so it can't be changed now. Go to the talks"]
  })
}

test "the times are kept though a section was renamed while the editor was closed" {
  play(() => {
    run = rehearsing([2, 9, 7, 3])
    run.tab.back()
    revise_elsewhere(run.ann, run.id, [:renames(1, "Fusion")])
    run.tab.click("Edit")
    expect not says_sections_changed(run.tab)
    run.open_and_report()
    run.tab.click("Keep as a new draft")
    expect saved_talks(run.ann)[1..] == ["Anyons: Motivation 2, Fusion 9, Results 7, Outlook 3"]
  })
}

test "so are those that an earlier release left in the form" {
  play(() => {
    run = rehearsing([])
    run.tab.click("Discard this run")
    for position, minutes in [2, 9, 7, 3] {
      run.tab.type("Minutes of section {position + 1}", "{minutes}")
    }

    run.tab.store(:local, "unsaved times at talks/{run.id}/edit", "true")
    run.tab.back()
    run.open_and_report()
    run.tab.click("Back to your timed run")
    run.tab.click("Keep as a new draft")
    expect saved_talks(run.ann) == [as_planned, as_timed]
    run.tab.visit("/talks/{run.id}")
    expect not run.tab.is_visible("Back to your timed run")
  })
}

// ## Any mix of those

fn drawn_revision(section_count: Size, edit dice: random.Rng) -> Revision {
  (kind, position) = (dice.below(5), dice.below(section_count))
  match kind {
    0 => :removes(position)
    1 => :moves_to_front(position)
    2 => :renames(position, "Fusion")
    3 => :retimes(position, 11)
    else => :adds(position, Section { id: 5 + dice.below(1 << 40), title: "More", minutes: 5 })
  }
}

// The first of the tabs is the one in use.
fn wander(edit tabs: List<BrowserTab>, ann: TestClient, edit dice: random.Rng) {
  match dice.below(5) {
    0 => tabs[0] = Detour.reloads.take_in(ann, tabs[0])
    1 => tabs[0] = Detour.visits_another.take_in(ann, tabs[0])
    2 => tabs.insert(0, ann.open_tab(tabs[0].address()))
    3 => tabs.reverse()
    else => tabs[0] = Detour.closes_the_tab.take_in(ann, tabs[0])
  }
}

test "whatever happens in other tabs or on other devices, each section is saved with its own time" {
  set_time_limit(5m)
  seed = each(0..24)
  play(() => {
    var dice = random.new(u64(seed))
    run = rehearsing([])
    var tabs: List<BrowserTab> = [run.tab]
    (planned, times) = (sample_outline().sections, [2, 9, 7, 3])
    for position in 0..=planned.size {
      for _ in 0..dice.below(3) {
        if dice.below(2) == 0 {
          wander(edit tabs, run.ann, edit dice)
        } else {
          revision = drawn_revision(saved_outline(run.ann, run.id).sections.size, edit dice)
          revise_elsewhere(run.ann, run.id, [revision])
        }
      }

      section = planned.get(position) else break
      expect stopwatch_of(tabs[0])[..2] == ["Section {position + 1} of 4", section.title]
      speak_for(tabs[0], [times[position]])
    }

    saved = saved_outline(run.ann, run.id).sections
    is_fixed = dice.below(2) == 0
    if is_fixed { run.open_and_report() }
    expect says_sections_changed(tabs[0]) == (saved.map(it => it.id) != [1, 2, 3, 4])
    tabs[0].click(if is_fixed { "Keep as a new draft" } else { "Save" })

    timed = saved.map(it => "{it.title} {times.get(it.id - 1) else it.minutes}")
    expect saved_talks(run.ann).last() == "Anyons: {timed.join(", ")}"
  })
}
