// Scenes in which a run meets reloads, other tabs, a new day, or trouble with the device.
import calls { Edit }
import test_tabs { css }
import server/scenarios { wait }
import ../share/outline { Section, sample_outline }
import ./account { joined, sign_in_by_form }
import ./helpers/detours { Detour, lose }
import ./helpers/rehearsing {
  as_planned, as_timed, rehearsing, saved_talks, speak_for, stopwatch_of, type_new_talk,
}
import ./main { play }
import ./talks

with scenarios, test_tabs

test "the stopwatch is still running after a reload" {
  play(() => {
    ann = joined("ann")
    tab = ann.open_tab("/talks/{ann.send(Server.talks.create(sample_outline()))}/edit")
    tab.click("Time it as I speak")
    wait(10m)
    tab.click("Next: Braiding")
    wait(5m)
    tab.reload()
    expect tab.is_visible("Section 2 of 4") and tab.texts(css("[role=timer]")) == ["5:00"]
  })
}

test "whatever interrupts the stopwatch, and in whichever section, it gives the same times" {
  set_time_limit(2m)
  detour = each(Detour.reloads, :goes_back, :closes_the_tab)
  (interrupted, is_new) = (each(0..2), each(false, true))
  play(() => {
    ann = joined("ann")
    var tab = ann.open_tab("/")
    tab.click("New talk")
    tab.type("Title", "Anyons")
    tab.type("Title of section 1", "Motivation")
    tab.click("Add a section")
    tab.type("Title of section 2", "Braiding")
    if not is_new {
      tab.click("Save draft")
      tab.click("Edit")
    }

    address = tab.address()
    tab.click("Time it as I speak")
    for position, button in ["Next: Braiding", "Finish"] {
      wait(3m + 4m * position)
      if position == interrupted {
        tab = detour.take_in(ann, tab, link: if is_new { "New talk" } else { "Edit" })
      }

      tab.click(button)
    }

    tab.click(if is_new { "Save draft" } else { "Save" })
    expect tab.texts(css(".sections li")) == ["1 Motivation 0–3 min", "2 Braiding 3–10 min"]
    tab.visit(address)
    expect tab.count(css("[role=timer]")) == 0
  })
}

type Start = next_day | ten_to_midnight

test "a run on a new talk goes on with its whole outline, though the date has changed" {
  set_time_limit(2m)
  (start, detour) = (each(Start.all), each(Detour.reloads, :goes_back))
  play(() => {
    ann = joined("ann")
    if start is :ten_to_midnight { wait(14h + 50m) }
    var tab = type_new_talk(ann)
    if start is :next_day { wait(24h) }
    tab.click("Time it as I speak")
    speak_for(tab, [10, 10])
    wait(4m)
    tab = detour.take_in(ann, tab, link: "New talk")
    expect stopwatch_of(tab) == ["Section 3 of 3", "Results", "4:00"]
    tab.click("Finish")
    tab.click("Save draft")
    expect saved_talks(ann) == ["Anyons: Motivation 10, Braiding 10, Results 4"]
    expect tab.is_visible("ann · Mar 1, 2027 · 24 min")
  })
}

test "a second tab on a new talk shows the same run, and the next new talk is empty" {
  play(() => {
    ann = joined("ann")
    tab = type_new_talk(ann)
    tab.click("Time it as I speak")
    speak_for(tab, [10])
    second = ann.open_tab("/new")
    expect stopwatch_of(second) == ["Section 2 of 3", "Braiding", "0:00"]
    second.close()

    speak_for(tab, [10, 4])
    tab.click("Save draft")
    expect saved_talks(ann) == ["Anyons: Motivation 10, Braiding 10, Results 4"]
    tab.click("Talks")
    tab.click("New talk")
    expect tab.value("Title") == "" and tab.is_visible("5 min in all")
    expect stopwatch_of(tab).is_empty() and not tab.has_text(css("main"), "Braiding")
  })
}

test "what was typed in another tab neither takes a run's place nor is lost to it" {
  set_time_limit(2m)
  play(() => {
    ann = joined("ann")
    (tab, other) = (type_new_talk(ann), ann.open_tab("/new"))
    other.type("Title", "Bosons")
    tab.click("Time it as I speak")
    speak_for(other, [10, 10, 4])
    expect not other.is_visible("Continue here")
    other.click("Save draft")
    expect saved_talks(ann) == ["Anyons: Motivation 10, Braiding 10, Results 4"]
    other.visit("/new")
    expect other.value("Title") == "Bosons"
  })
}

test "a tab that has missed the end of a run can't undo it" {
  play(() => {
    run = rehearsing([2, 9, 7])
    key: Text = "timed outline at talks/{run.id}/edit"
    while_running = run.tab.stored(:unsent, key)
    speak_for(run.tab, [3])
    finished = run.tab.stored(:unsent, key)
    run.tab.store(:unsent, key, while_running)
    run.tab.store(:unsent, key, finished, is_heard: false)
    run.tab.click("Discard this run")
    run.tab.click("Save")
    expect saved_talks(run.ann) == [as_timed]
  })
}

test "times outlast a second run that's discarded, and a killed browser" {
  play(() => {
    run = rehearsing([2, 9, 7, 3])
    run.tab.click("Time it as I speak")
    speak_for(run.tab, [1])
    run.tab.click("Discard this run")
    lose(run.tab, :local)
    run.tab.close()
    run.open_and_report()
    run.ann.open_tab("/talks/{run.id}/edit").click("Keep as a new draft")
    expect saved_talks(run.ann) == [as_planned, as_timed]
  })
}

test "a run can be timed and saved on a device that's full" {
  play(() => {
    ann = joined("ann")
    tab = type_new_talk(ann)
    tab.set_storage_full(true)
    tab.click("Time it as I speak")
    speak_for(tab, [10, 10, 4])
    tab.click("Save draft")
    expect saved_talks(ann) == ["Anyons: Motivation 10, Braiding 10, Results 4"]
  })
}

test "a run that's timed with no network is saved once that's back" {
  play(() => {
    run = rehearsing([1, 1, 1, 1])
    run.tab.set_network(:offline)
    run.tab.click("Time it as I speak")
    speak_for(run.tab, [2, 9, 7, 3])
    run.tab.click("Save")
    wait(1m)
    run.tab.set_network(:ok)
    run.tab.click("Save")
    expect saved_talks(run.ann) == [as_timed]
  })
}

test "a run goes on if the session ends and the speaker signs in on the spot" {
  play(() => {
    run = rehearsing([2])
    _ = run.ann.post("/_calls/sign_out", "")
    wait(1m)
    sign_in_by_form(run.tab, "ann", "a-password")
    expect stopwatch_of(run.tab)[..2] == ["Section 2 of 4", "Braiding"]
  })
}
