// Scenes in which the outline is edited on another device before a run is saved.
import random
import test_tabs { BrowserTab, css }
import server/scenarios { TestClient }
import ../share/outline { Section, sample_outline }
import ./helpers/detours { Detour }
import ./helpers/rehearsing { rehearsing, saved_talks, speak_for, stopwatch_of }
import ./helpers/revisions { Revision, revise_elsewhere, saved_outline }
import ./main { play }

with scenarios, test_tabs

fn says_sections_changed(tab: BrowserTab) -> Bool {
  tab.has_text(css("form"), "The sections have changed")
}

test "a run goes through the sections that it began with, and a removed one's time is dropped" {
  is_reloaded = each(false, true)
  play(() => {
    run = rehearsing([2, 9])
    revise_elsewhere(run.ann, run.id, [:removes(0)])
    if is_reloaded { run.tab.reload() }
    expect stopwatch_of(run.tab)[..2] == ["Section 3 of 4", "Results"]
    speak_for(run.tab, [7, 3])
    expect says_sections_changed(run.tab)
    run.tab.click("Save")
    expect saved_talks(run.ann) == ["Anyons: Braiding 9, Results 7, Outlook 3"]
  })
}

test "a time follows its section through a move or a new name, and an added one keeps its minutes" {
  play(() => {
    run = rehearsing([2, 9])
    revise_elsewhere(run.ann, run.id, [
      :renames(1, "Fusion"),
      :moves_to_front(3),
      :adds(4, Section { id: 5, title: "Questions", minutes: 5 }),
    ])

    speak_for(run.tab, [7, 3])
    expect says_sections_changed(run.tab)
    run.tab.click("Save")
    expect saved_talks(run.ann)
      == ["Anyons: Outlook 3, Motivation 2, Fusion 9, Results 7, Questions 5"]
  })
}

test "a time stands against minutes from elsewhere, and the speaker is told what it replaces" {
  has_typed = each(false, true)
  play(() => {
    run = rehearsing([2, 9, 7, 2])
    if has_typed { run.tab.type("Title", "Bosons") }
    revise_elsewhere(run.ann, run.id, [:retimes(3, 11)])
    expect run.tab.texts(css("form .alert", showing: "will replace")) == [
      "Saving will replace what was saved elsewhere since this run began: the minutes of “Outlook”.",
    ]

    expect run.tab.has_text(css("form"), "Bosons") == has_typed
    run.tab.click("Save")
    expect saved_talks(run.ann) == ["Anyons: Motivation 2, Braiding 9, Results 7, Outlook 2"]
  })
}

test "the times are kept though a section was renamed while the editor was closed" {
  play(() => {
    run = rehearsing([2, 9, 7, 3])
    run.tab.back()
    revise_elsewhere(run.ann, run.id, [:renames(1, "Fusion")])
    run.tab.click("Edit")
    expect not says_sections_changed(run.tab)
    run.open_and_report()
    run.tab.click("Keep as a new draft")
    expect saved_talks(run.ann)[1..] == ["Anyons: Motivation 2, Fusion 9, Results 7, Outlook 3"]
  })
}

// ## Any mix of edits, detours and a report

fn drawn_revision(section_count: Size, edit dice: random.Rng) -> Revision {
  (kind, position) = (dice.below(5), dice.below(section_count))
  match kind {
    0 => :removes(position)
    1 => :moves_to_front(position)
    2 => :renames(position, "Fusion")
    3 => :retimes(position, 11)
    else => :adds(position, Section { id: 5 + dice.below(1 << 40), title: "More", minutes: 5 })
  }
}

// The first of the tabs is the one in use.
fn wander(edit tabs: List<BrowserTab>, ann: TestClient, edit dice: random.Rng) {
  match dice.below(5) {
    0 => tabs[0] = Detour.reloads.take_in(ann, tabs[0])
    1 => tabs[0] = Detour.visits_another.take_in(ann, tabs[0])
    2 => tabs.insert(0, ann.open_tab(tabs[0].address()))
    3 => tabs.reverse()
    else => tabs[0] = Detour.closes_the_tab.take_in(ann, tabs[0])
  }
}

test "whatever happens in other tabs or on other devices, each section is saved with its own time" {
  set_time_limit(5m)
  seed = each(0..24)
  play(() => {
    var dice = random.new(u64(seed))
    run = rehearsing([])
    var tabs: List<BrowserTab> = [run.tab]
    (planned, times) = (sample_outline().sections, [2, 9, 7, 3])
    for position in 0..=planned.size {
      for _ in 0..dice.below(3) {
        if dice.below(2) == 0 {
          wander(edit tabs, run.ann, edit dice)
        } else {
          revision = drawn_revision(saved_outline(run.ann, run.id).sections.size, edit dice)
          revise_elsewhere(run.ann, run.id, [revision])
        }
      }

      section = planned.get(position) else break
      expect stopwatch_of(tabs[0])[..2] == ["Section {position + 1} of 4", section.title]
      speak_for(tabs[0], [times[position]])
    }

    saved = saved_outline(run.ann, run.id).sections
    is_fixed = dice.below(2) == 0
    if is_fixed { run.open_and_report() }
    expect says_sections_changed(tabs[0]) == (saved.map(it => it.id) != [1, 2, 3, 4])
    tabs[0].click(if is_fixed { "Keep as a new draft" } else { "Save" })

    timed = saved.map(it => "{it.title} {times.get(it.id - 1) else it.minutes}")
    expect saved_talks(run.ann).last() == "Anyons: {timed.join(", ")}"
  })
}
