// Scenes in which the device holds a run that an earlier release left there.
import test_tabs
import server/scenarios { wait }
import ../share/outline { sample_outline }
import ./account { joined }
import ./helpers/rehearsing {
  as_planned, as_timed, rehearsing, saved_talks, speak_for, stopwatch_of, type_new_talk,
}
import ./main { play }
import ./talks

with scenarios, test_tabs

test "a run that an earlier release left on the device goes on" {
  set_time_limit(2m)
  play(() => {
    ann = joined("ann")
    other_editor: Text = "/talks/{ann.send(Server.talks.create(sample_outline()))}/edit"
    other = ann.open_tab(other_editor)
    other.type("Title", "Bosons")
    tab = type_new_talk(ann)
    run = `{"started": "2027-03-01T09:00:00Z", "ends": ["2027-03-01T09:10:00Z"]}`
    tab.store(:local, "stopwatch at new", run)
    wait(10m)
    tab.reload()
    speak_for(tab, [10, 4])
    tab.click("Save draft")
    expect saved_talks(ann)[1..] == ["Anyons: Motivation 10, Braiding 10, Results 4"]
    tab.visit("/new")
    expect tab.value("Title") == "" and stopwatch_of(tab).is_empty()
    other.reload()
    expect other.value("Title") == "Bosons"
  })
}

test "times that an earlier release left in the form are kept after a report" {
  play(() => {
    run = rehearsing([])
    run.tab.click("Discard this run")
    for position, minutes in [2, 9, 7, 3] {
      run.tab.type("Minutes of section {position + 1}", "{minutes}")
    }

    run.tab.store(:local, "unsaved times at talks/{run.id}/edit", "true")
    run.tab.back()
    run.open_and_report()
    run.tab.click("Back to your timed run")
    run.tab.click("Keep as a new draft")
    expect saved_talks(run.ann) == [as_planned, as_timed]
    run.tab.visit("/talks/{run.id}")
    expect not run.tab.is_visible("Back to your timed run")
  })
}
