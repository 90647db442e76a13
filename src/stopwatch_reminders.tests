// Scenes in which a talk's own screen reminds its speaker of a run that hasn't been saved.
import test_tabs { BrowserTab, css }
import server/scenarios { wait }
import ../share/outline { sample_outline }
import ./helpers/rehearsing { Rehearsing, as_planned, as_timed, rehearsing, saved_talks, speak_for }
import ./main { play }
import ./stages { closing }
import ./talks

with scenarios, test_tabs

fn mentions_a_run(tab: BrowserTab) -> Bool {
  is_linked = tab.is_visible("Back to your timed run")
  expect tab.has_text(css("main"), "unsaved times") == is_linked
  is_linked
}

test "a talk's screen points to unsaved times, and asks before opening, until they're dealt with" {
  is_saved = each(true, false)
  play(() => {
    Rehearsing { ann, id, tab } = rehearsing([2, 9, 7, 3])
    tab.back()
    expect mentions_a_run(tab)
    tab.click("Open for reports")
    tab.click("Cancel")
    expect ann.send(Server.talks.get(id)).stage is :draft

    tab.click("Back to your timed run")
    if not is_saved { tab.reload() }
    tab.click(if is_saved { "Save" } else { "Discard these times" })
    expect saved_talks(ann) == [if is_saved { as_timed } else { as_planned }]
    expect not mentions_a_run(tab)
    wait(1s)
    tab.click("Open for reports")
    expect ann.send(Server.talks.get(id)).stage is :open
  })
}

type Stand = draft | open | closed | open_with_a_report | closed_with_a_report

test "at any stage a run is mentioned until it's over, and opening asks if that could fix the times" {
  set_time_limit(5m)
  (stand, is_finished) = (each(Stand.all), each(false, true))
  play(() => {
    run = rehearsing(if is_finished { [1, 1, 1, 1] } else { [1] })
    if stand is :open | :closed { run.open_elsewhere() }
    if stand is :open_with_a_report | :closed_with_a_report { run.open_and_report() }
    if stand is :closed | :closed_with_a_report {
      run.ann.send(closing(run.id, has_enough_reports: false))
    }

    tab = run.ann.open_tab("/talks/{run.id}")
    expect mentions_a_run(tab)
    expect not mentions_a_run(run.ann.open_tab("/talks/{run.id}", browser: "phone"))
    if stand is :draft | :closed | :closed_with_a_report {
      tab.click(if stand is :draft { "Open for reports" } else { "Reopen for reports" })
      expect tab.is_visible("Open it anyway") == (stand is :draft | :closed)
      if stand is :draft | :closed { tab.click("Open it anyway") }
      expect run.ann.send(Server.talks.get(run.id)).stage is :open and mentions_a_run(tab)
    }

    run.tab.reload()
    run.tab.click(if is_finished { "Discard these times" } else { "Discard this run" })
    expect not mentions_a_run(tab)
    tab.reload()
    expect not mentions_a_run(tab)
  })
}

test "saving one talk's run leaves another's, which only that talk's screen mentions" {
  play(() => {
    Rehearsing { ann, id, tab } = rehearsing([2, 9, 7, 3])
    tab.visit("/talks/{ann.send(Server.talks.create(sample_outline("Bosons")))}/edit")
    tab.click("Time it as I speak")
    speak_for(tab, [1, 1, 1, 1])
    tab.click("Save")
    expect tab.texts(css("h1")) == ["Bosons"] and not mentions_a_run(tab)

    tab.visit("/talks/{id}")
    expect tab.is_visible("This talk has unsaved times, from a run on this device.")
    tab.click("Back to your timed run")
    tab.click("Save")
    expect saved_talks(ann) == [as_timed, "Bosons: Motivation 1, Braiding 1, Results 1, Outlook 1"]
  })
}
