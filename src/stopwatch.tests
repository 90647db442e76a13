// Scenes in which a speaker starts, finishes or discards a run, and nothing gets in the way. The
// other stopwatch_ files each add one kind of trouble.
import calls { Edit }
import test_tabs { css }
import server/scenarios { becomes_true, wait }
import ../share/outline { Section, sample_outline }
import ./account { joined }
import ./helpers/rehearsing {
  Rehearsing, rehearsing, saved_talks, speak_for, stopwatch_of, type_new_talk,
}
import ./main { play }
import ./stages { opened_talk }
import ./talks

with scenarios, test_tabs

test "the stopwatch fills in how long each section took" {
  play(() => {
    ann = joined("ann")
    tab = ann.open_tab("/talks/{ann.send(Server.talks.create(sample_outline()))}/edit")
    tab.click("Time it as I speak")
    wait(65s)
    tab.click("Next: Braiding")
    tab.click("Back a section")
    wait(65s)
    tab.click("Next: Braiding")
    wait(185500ms)
    tab.press("escape")
    expect tab.texts(css("[role=timer]")) == ["3:05"] and tab.is_visible("5:15 since you began")

    tab.click("Next: Results")
    wait(20s)
    tab.click("Next: Outlook")
    wait(4m)
    tab.click("Finish")
    tab.click("Save")
    expect tab.texts(css(".sections li"))
      == ["1 Motivation 0–2 min", "2 Braiding 2–5 min", "3 Results 5–6 min", "4 Outlook 6–10 min"]
  })
}

test "the stopwatch can't be started on an open talk, and can once that's closed" {
  play(() => {
    ann = joined("ann")
    tab = ann.open_tab("/talks/{opened_talk(ann)}")
    tab.click("Edit")
    expect tab.is_disabled("Time it as I speak")
    expect tab.has_text(css("form"), "can't be started while the talk is open")
    expect tab.has_text(css("form"), "Close the talk first")
    tab.type("Minutes of section 1", "5")
    tab.click("Save")
    expect saved_talks(ann) == ["Anyons: Motivation 5, Braiding 6, Results 8, Outlook 2"]

    tab.click("Close without curves")
    tab.click("Edit")
    expect not tab.has_text(css("form"), "Close the talk first")
    tab.click("Time it as I speak")
    expect tab.is_visible("Section 1 of 4")
  })
}

test "nor can it in an editor that was on the screen when the talk was opened" {
  play(() => {
    ann = joined("ann")
    id = ann.send(Server.talks.create(sample_outline()))
    tab = ann.open_tab("/talks/{id}/edit")
    ann.send(Server.stages.open(id))
    expect becomes_true(1s, () => tab.is_disabled("Time it as I speak"))
  })
}

test "a run that's discarded doesn't come back, and another talk's editor doesn't show one" {
  play(() => {
    ann = joined("ann")
    address: Text = "/talks/{ann.send(Server.talks.create(sample_outline()))}/edit"
    tab = ann.open_tab(address)
    tab.click("Time it as I speak")
    tab.visit("/new")
    expect tab.count(css("[role=timer]")) == 0

    tab.visit(address)
    tab.click("Discard this run")
    tab.reload()
    expect tab.count(css("[role=timer]")) == 0 and tab.is_visible("20 min in all")
  })
}

test "discarding a run leaves the outline that was typed, even through a reload" {
  play(() => {
    ann = joined("ann")
    tab = type_new_talk(ann)
    tab.click("Time it as I speak")
    speak_for(tab, [10])
    tab.reload()
    tab.click("Discard this run")
    wait(2s)
    tab.reload()
    tab.click("Save draft")
    expect saved_talks(ann) == ["Anyons: Motivation 5, Braiding 5, Results 5"]
  })
}

test "a new talk says that its times are unsaved, until they're discarded" {
  button = each("Discard these times", "Cancel")
  play(() => {
    ann = joined("ann")
    tab = type_new_talk(ann)
    tab.click("Time it as I speak")
    speak_for(tab, [1, 1, 1])
    second = ann.open_tab("/new")
    expect second.is_visible("These times are from your timed run, and aren't saved yet.")
    second.click(button)
    expect tab.value("Title") == "" and not tab.is_visible("Discard these times")
  })
}

test "the keyboard is at the sections when the stopwatch closes" {
  button = each("Finish", "Discard this run")
  play(() => {
    tab = joined("ann").open_tab("/new")
    tab.click("Time it as I speak")
    tab.press_in(button, "enter")
    expect tab.is_focused(css("fieldset"))
  })
}

test "a time that's corrected by hand outlasts a reload" {
  play(() => {
    Rehearsing { ann, tab, .. } = rehearsing([2, 9, 7, 3])
    tab.type("Minutes of section 2", "10")
    wait(3s)
    tab.reload()
    tab.click("Save")
    expect saved_talks(ann) == ["Anyons: Motivation 2, Braiding 10, Results 7, Outlook 3"]
  })
}

test "a second run goes through the sections as they were edited after the first" {
  play(() => {
    Rehearsing { ann, tab, .. } = rehearsing([2, 9, 7, 3])
    tab.click("Add a section")
    tab.type("Title of section 5", "Questions")
    tab.click("Remove section 1")
    tab.click("Time it as I speak")
    expect stopwatch_of(tab)[..2] == ["Section 1 of 4", "Braiding"]
    speak_for(tab, [1, 2, 3])
    wait(4m)
    tab.reload()
    tab.click("Finish")
    tab.click("Save")
    expect saved_talks(ann) == ["Anyons: Braiding 1, Results 2, Outlook 3, Questions 4"]
  })
}
