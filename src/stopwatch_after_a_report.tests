// Scenes in which a listener's report fixes the outline before a run is saved.
import calls { Edit, Seen }
import test_tabs { css }
import server/scenarios { wait }
import ../share/outline { Section, sample_outline }
import ../share/report { Report }
import ../share/stretches { spans }
import ./account { joined }
import ./helpers/detours { Detour }
import ./helpers/rehearsing {
  Rehearsing, as_planned, as_timed, rehearsing, rehearsing_as, saved_talks, speak_for,
}
import ./main { play }
import ./reports { reporting, saved_report, sending }
import ./stages
import ./talks

with scenarios, test_tabs

test "a run outlasts a report and a reload, and its times are kept in a new draft" {
  play(() => {
    (ann, bo) = (joined("ann"), joined("bo"))
    id = ann.send(Server.talks.create(sample_outline()))
    tab = ann.open_tab("/talks/{id}/edit")
    tab.click("Time it as I speak")
    ann.send(Server.stages.open(id))
    wait(7m)
    tab.click("Next: Braiding")
    wait(9m)
    _ = bo.send(reporting(id, :outsider, [(5, 8)]))
    wait(1m)
    expect tab.is_visible("Section 2 of 4")
    tab.reload()
    expect tab.texts(css(".stopwatch h2")) == ["Braiding"]
    expect tab.texts(css("[role=timer]")) == ["10:00"]

    for (time, button) in [(1m, "Next: Results"), (5m, "Next: Outlook"), (3m, "Finish")] {
      wait(time)
      tab.click(button)
    }

    expect tab.has_text(css("form .alert"), "Listeners have marked this outline, so it's fixed.")
    tab.click("Keep as a new draft")
    expect tab.texts(css(".sections li")) == [
      "1 Motivation 0–7 min",
      "2 Braiding 7–18 min",
      "3 Results 18–23 min",
      "4 Outlook 23–26 min",
    ]

    [kept, reported] = ann.send(Server.talks.overview()).mine else panic("she should have two")
    expect tab.address() == "/talks/{kept.id}" and kept.outline.title == "Anyons"
    expect kept.stage is :draft and kept.my_part == :speaker(0)
    expect tab.is_visible("Rehearsal 2 of 2")
    expect reported.id == id and reported.outline == sample_outline()
    expect reported.stage is :open and reported.my_part == :speaker(1)
    expect saved_report(bo, id)?.stretches == spans([(5, 8)])
  })
}

test "a second tab shows the run's times, and keeps them as a new draft" {
  play(() => {
    run = rehearsing([2, 9, 7, 3])
    run.open_and_report()
    second = run.ann.open_tab("/talks/{run.id}")
    second.click("Back to your timed run")
    expect [1, 2, 3, 4].map(it => second.value("Minutes of section {it}")) == ["2", "9", "7", "3"]
    expect not second.has_text(css("main"), "another tab")
    second.click("Keep as a new draft")
    expect saved_talks(run.ann) == [as_planned, as_timed] and second.is_visible("Rehearsal 2 of 2")
    expect run.tab.texts(css("main"))
      == ["Listeners have marked this outline, so it can't be changed now. Go to the talks"]
  })
}

type ListenerAct = reports | reports_and_withdraws

// The last moment is after Finish, when the times are in the form and haven't been saved.
test "whatever a listener does, and whenever, the speaker can save the talk as it was timed" {
  set_time_limit(5m)
  (act, moment) = (each(ListenerAct.all), each(0..3))
  detour = each(Detour.stays, :reloads, :goes_back, :starts_in_a_new_tab)
  play(() => {
    (ann, bo) = (joined("ann"), joined("bo"))
    id = ann.send(Server.talks.create(sample_outline()))
    var tab = ann.open_tab("/talks/{id}")
    tab.click("Edit")

    // It's what she has on the screen that she times, and not what's saved.
    tab.type("Title", "Bosons")
    tab.click("Remove section 4")
    tab.click("Remove section 1")
    tab.click("Time it as I speak")
    ann.send(Server.stages.open(id))

    is_fixed = act is :reports
    saving = if is_fixed { "Keep as a new draft" } else { "Save" }
    for position, button in ["Next: Results", "Finish", saving] {
      if position == moment {
        report = bo.send(reporting(id, :outsider, [(5, 8)]))
        wait(2s)
        if not is_fixed { bo.send(Server.reports.withdraw(id, Seen.of(report))) }
        wait(2s)
        link = if is_fixed { "Back to your timed run" } else { "Edit" }
        tab = detour.take_in(ann, tab, link: link, new_tab_at: "/talks/{id}")
      }

      wait(1m + 2m * position)
      tab.click(button)
    }

    expect tab.texts(css("h1")) == ["Bosons"]
    expect tab.texts(css(".sections li")) == ["1 Braiding 0–1 min", "2 Results 1–4 min"]
    expect ann.send(Server.talks.overview()).mine.size == if is_fixed { 2 } else { 1 }
    expect (ann.send(Server.talks.get(id)).outline == sample_outline()) == is_fixed

    // The run is over, so it isn't offered again.
    _ = joined("cy").send(
      sending(
        id,
        Report { background: :outsider, stretches: [] },
        ann.send(Server.talks.get(id)).outline,
      )
    )
    tab.visit("/talks/{id}")
    expect tab.is_visible("Rehearse again") and not tab.is_visible("Back to your timed run")
  })
}

test "a run that's discarded after a report adds no draft, and doesn't come back" {
  is_finished = each(false, true)
  play(() => {
    run = rehearsing([])
    Rehearsing { ann, id, tab } = run
    run.open_and_report()
    wait(1m)
    if is_finished {
      speak_for(tab, [1, 1, 1, 1])
      tab.click("Discard these times")
      tab.visit("/talks/{id}/edit")
    } else {
      tab.click("Discard this run")
    }

    tab.reload()
    expect tab.is_visible("Listeners have marked this outline, so it can't be changed now.")
    expect tab.count(css("[role=timer]")) == 0 and tab.count(css("form")) == 0
    expect ann.send(Server.talks.overview()).mine.map(talk => talk.outline) == [sample_outline()]
  })
}

test "times whose Save is overtaken by a report are kept once, though that reply is lost" {
  play(() => {
    (run, bo) = (rehearsing([]), joined("bo"))
    Rehearsing { ann, id, tab } = run
    run.open_elsewhere()
    speak_for(tab, [3, 3, 3, 3])
    tab.set_network(:late_request(1s))
    tab.click("Save")
    _ = bo.send(reporting(id, :outsider, [(5, 8)]))
    wait(10s)

    tab.set_network(:lost_reply(1))
    tab.click("Keep as a new draft")
    wait(45s)
    expect saved_talks(ann)
      == [as_planned, "Anyons: Motivation 3, Braiding 3, Results 3, Outlook 3"]
    expect ann.send(Server.talks.get(id)).outline == sample_outline()
  })
}

test "times that can't be kept as they are stay until the speaker has put that right" {
  set_time_limit(2m)
  play(() => {
    ann = joined("ann")
    spares = List.filled_by(299, _ => ann.send(Server.talks.create(sample_outline())))
    run = rehearsing_as(ann, [])
    Rehearsing { id, tab, .. } = run
    run.open_and_report()
    speak_for(tab, [46, 46, 46, 46])
    expect tab.is_visible("The outline is fixed now, but you can keep these times as a new draft.")
    tab.click("Keep as a new draft")
    expect tab.is_visible("A talk can last up to 180 minutes.")

    tab.type("Minutes of section 4", "42")
    tab.click("Keep as a new draft")
    expect tab.has_text(css("form"), "Delete one to make room.")

    tab.visit("/talks/{spares[0]}")
    tab.click("Delete")
    tab.click("Delete the talk")
    tab.visit("/talks/{id}")
    tab.click("Back to your timed run")
    tab.click("Keep as a new draft")
    expect saved_talks(ann).last() == "Anyons: Motivation 46, Braiding 46, Results 46, Outlook 42"
  })
}

test "rehearsing again leaves the run with its talk, and it's then kept as the next rehearsal" {
  play(() => {
    run = rehearsing([2, 9, 7, 3])
    Rehearsing { ann, id, tab } = run
    run.open_and_report()
    tab.visit("/talks/{id}")
    tab.click("Rehearse again")
    tab.click("Save")
    expect saved_talks(ann) == [as_planned, as_planned]

    tab.visit("/talks/{id}")
    tab.click("Back to your timed run")
    tab.click("Keep as a new draft")
    expect tab.is_visible("Rehearsal 3 of 3")
    expect saved_talks(ann) == [as_planned, as_planned, as_timed]
  })
}
