// Scenes in which a run's save is cut short or repeated. It's offered until it's saved, just once.
import calls { Edit }
import test_tabs { BrowserTab }
import server/scenarios { TestClient, wait }
import ../share/outline { sample_outline }
import ./account { joined }
import ./helpers/rehearsing {
  as_planned, as_timed, rehearsing, saved_talks, speak_for, type_new_talk,
}
import ./main { play }
import ./talks

with scenarios, test_tabs

test "neither tab offers a run that was kept, though one was reloaded before the reply came" {
  play(() => {
    run = rehearsing([2, 9, 7, 3])
    run.open_and_report()
    second = run.ann.open_tab("/talks/{run.id}")
    second.click("Back to your timed run")
    second.set_network(:late_reply(20s))
    second.click("Keep as a new draft")
    second.reload()
    wait(2s)
    expect saved_talks(run.ann) == [as_planned, as_timed]
    for tab in [second, run.tab] {
      expect not tab.is_visible("Keep as a new draft")
      tab.visit("/talks/{run.id}")
      expect not tab.is_visible("Back to your timed run")
    }
  })
}

table Saving    | button: Str {
  as_new_talk   | "Save draft"
  over_the_talk | "Save"
  as_a_copy     | "Keep as a new draft"
}

fn ready_for(saving: Saving) -> (TestClient, BrowserTab) {
  if saving is :as_new_talk {
    ann = joined("ann")
    tab = type_new_talk(ann)
    tab.click("Time it as I speak")
    speak_for(tab, [2, 9, 7])
    return (ann, tab)
  }

  run = rehearsing([2, 9, 7, 3])
  if saving is :as_a_copy { run.open_and_report() }
  (run.ann, run.tab)
}

fn timed_talk_count(ann: TestClient) -> Int {
  saved_talks(ann).count(talk => talk.contains("Motivation 2, Braiding 9, Results 7"))
}

// If the times were saved, they're changed from another device, so nothing on the server looks like
// the run.
test "however a save is cut short, the run is offered again exactly if it wasn't saved" {
  set_time_limit(5m)
  (saving, does_arrive, is_closed) = (each(Saving.all), each(true, false), each(false, true))
  play(() => {
    var (ann, tab) = ready_for(saving)
    editor = tab.address()
    tab.set_network(if does_arrive { :late_reply(20s) } else { :lost_request(1) })
    tab.click(saving.button)
    if is_closed { tab.close() } else { tab.reload() }
    expect timed_talk_count(ann) == if does_arrive { 1 } else { 0 }
    if does_arrive {
      talk = ann.send(Server.talks.overview()).mine[0]
      _ = ann.send(Server.talks.update(talk.id, Edit.of(talk.outline, sample_outline())))
    }

    if is_closed { tab = ann.open_tab(editor) }
    wait(15s)
    is_offered = tab.count("Minutes of section 2") == 1 and tab.value("Minutes of section 2") == "9"
    expect is_offered == not does_arrive
    if is_offered {
      tab.click(saving.button)
      expect timed_talk_count(ann) == 1
    }
  })
}

test "two tabs that save one run at the same time make one talk of it" {
  saving = each(Saving.all)
  play(() => {
    (ann, first) = ready_for(saving)
    second = ann.open_tab(first.address())
    first.set_network(:late_request(1s))
    for tab in [first, second] { tab.click(saving.button) }
    wait(15s)
    expect timed_talk_count(ann) == 1
  })
}

test "the server takes a run as a new talk only once, and tells only its speaker that it has it" {
  play(() => {
    (ann, bo) = (joined("ann"), joined("bo"))
    id = ann.send(Server.talks.create(sample_outline(), run: 7))
    _ = ann.send(Server.talks.update(id, Edit.of(sample_outline(), sample_outline("Bosons"))))
    expect ann.send(Server.talks.is_run_saved(7)) and not ann.send(Server.talks.is_run_saved(8))
    expect ann.send(Server.talks.create(sample_outline(), run: 7)) fails e
      and e.message == "These times are already saved."
    expect ann.send(Server.talks.rehearse_again(id, sample_outline(), run: 7)) fails _

    expect not bo.send(Server.talks.is_run_saved(7))
    _ = bo.send(Server.talks.create(sample_outline(), run: 7))
  })
}
