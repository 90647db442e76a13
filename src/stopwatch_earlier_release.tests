// Scenes in which the device holds a run that an earlier release left there.
import test_tabs
import server/scenarios { wait }
import ../share/outline { sample_outline }
import ./account { joined }
import ./helpers/rehearsing {
  as_planned, as_timed, rehearsing, saved_talks, speak_for, stopwatch_of, type_new_talk,
}
import ./main { play }
import ./talks

with scenarios, test_tabs

// The presses of a run whose first section took ten minutes.
const ten_minutes_in = `{"started": "2027-03-01T09:00:00Z", "ends": ["2027-03-01T09:10:00Z"]}`

// A new talk that took 2 and 9 minutes, and is being timed again.
const stored_run = """
  \{"id": 7, "base": \{"title": "", "rows": []}, "has_times": true, "run": {ten_minutes_in},
    "typed": \{"title": "Anyons", "date": "2027-03-01", "rows": [
      \{"id": 0, "title": "Motivation", "minutes": 2}, \{"id": 8, "title": "Braiding", "minutes": 9}
    ]}}
  """

// The code's names for these fields may change, but not those on the device.
test "a run is read as releases have stored it, with its presses and its earlier times" {
  button = each("Finish", "Discard this run")
  play(() => {
    ann = joined("ann")
    tab = ann.open_tab("/")
    tab.store(:unsent, "timed outline at new", stored_run)
    wait(14m)
    tab.click("New talk")
    expect stopwatch_of(tab)[..2] == ["Section 2 of 2", "Braiding"]
    tab.click(button)
    tab.click("Save draft")
    times = if button == "Finish" {
      "Motivation 10, Braiding 4"
    } else {
      "Motivation 2, Braiding 9"
    }

    expect saved_talks(ann) == ["Anyons: {times}"] and ann.send(Server.talks.is_run_saved(7))
  })
}

// ## From when a device kept only the presses, and left the rest to the form's draft

test "a run that an earlier release left on the device goes on" {
  set_time_limit(2m)
  play(() => {
    ann = joined("ann")
    other_editor: Text = "/talks/{ann.send(Server.talks.create(sample_outline()))}/edit"
    other = ann.open_tab(other_editor)
    other.type("Title", "Bosons")
    tab = type_new_talk(ann)
    tab.store(:local, "stopwatch at new", ten_minutes_in)
    wait(10m)
    tab.reload()
    speak_for(tab, [10, 4])
    tab.click("Save draft")
    expect saved_talks(ann)[1..] == ["Anyons: Motivation 10, Braiding 10, Results 4"]
    tab.visit("/new")
    expect tab.value("Title") == "" and stopwatch_of(tab).is_empty()
    other.reload()
    expect other.value("Title") == "Bosons"
  })
}

test "its talk's screen points to it, and discarding it leaves what was typed" {
  play(() => {
    ann = joined("ann")
    id = ann.send(Server.talks.create(sample_outline()))
    tab = ann.open_tab("/talks/{id}/edit")
    tab.type("Title", "Bosons")
    wait(10m)
    tab.store(:local, "stopwatch at talks/{id}/edit", ten_minutes_in)
    tab.visit("/talks/{id}")
    tab.click("Back to your timed run")
    expect stopwatch_of(tab)[..2] == ["Section 2 of 4", "Braiding"]
    tab.click("Discard this run")
    expect tab.value("Title") == "Bosons" and stopwatch_of(tab).is_empty()
    tab.visit("/talks/{id}")
    expect not tab.is_visible("Back to your timed run")
  })
}

test "times that an earlier release left in the form are kept after a report" {
  play(() => {
    run = rehearsing([])
    run.tab.click("Discard this run")
    for position, minutes in [2, 9, 7, 3] {
      run.tab.type("Minutes of section {position + 1}", "{minutes}")
    }

    run.tab.store(:local, "unsaved times at talks/{run.id}/edit", "true")
    run.tab.back()
    run.open_and_report()
    run.tab.click("Back to your timed run")
    run.tab.click("Keep as a new draft")
    expect saved_talks(run.ann) == [as_planned, as_timed]
    run.tab.visit("/talks/{run.id}")
    expect not run.tab.is_visible("Back to your timed run")
  })
}

test "those times are only mentioned while the form's draft has them, and outlast a discarded run" {
  play(() => {
    ann = joined("ann")
    id = ann.send(Server.talks.create(sample_outline()))
    tab = ann.open_tab("/talks/{id}/edit")
    tab.store(:local, "unsaved times at talks/{id}/edit", "true")
    expect not tab.is_visible("Discard these times")
    tab.type("Minutes of section 2", "9")
    wait(2s)
    expect tab.is_visible("Discard these times")

    tab.click("Time it as I speak")
    tab.click("Discard this run")
    expect tab.is_visible("Discard these times") and tab.value("Minutes of section 2") == "9"
  })
}
