// Scenes in which the speaker changes the sections under marks that haven't been sent.
import random
import test_tabs { BrowserTab, TabStorageArea, css }
import server/scenarios { wait }
import ../share/outline { Sections, sample_outline }
import ../share/stretches { spans }
import ./helpers/detours { Detour, lose }
import ./helpers/listening { Seminar, cell, listening, marked_minutes, seminar }
import ./helpers/revisions { Revision, revise_elsewhere, revised, save_elsewhere }
import ./main { play }
import ./reports { saved_report }
import ./talks

with scenarios, test_tabs

fn mark_braiding(anyons: Seminar) -> BrowserTab {
  tab = anyons.open_form()
  tab.click("No, I'm an outsider")
  wait(10s)
  tab.click("Lost for all of 2, Braiding")
  wait(3s)
  tab
}

fn expect_one_refusal(anyons: Seminar, tab: BrowserTab) {
  tab.click("Send report")
  expect anyons.ann.send(Server.talks.get(anyons.id)).my_part == :speaker(0)
  expect tab.has_text(css("aside"), "Check your marks, and send them again.")
  wait(2s)
  tab.click("Send report")
  expect saved_report(anyons.bo, anyons.id)?.stretches == spans([(4, 10)])
}

test "if the speaker shortens the talk meanwhile, the listener is told and can mend their marks" {
  play(() => {
    (Seminar { ann, bo, id }, tab) = listening()
    tab.click("No, I'm an outsider")
    for minute in [5, 19] { tab.click(cell(minute)) }
    revise_elsewhere(ann, id, [:removes(3)])

    tab.click("Send report")
    expect tab.has_text(css("aside"), "The speaker has changed the sections.")
    expect saved_report(bo, id) is none
    tab.click("Send report")
    expect tab.is_visible("You've marked minutes that are past the end of the talk.")
    tab.click("Unmark minutes 19 to 20")
    tab.click("Send report")
    expect saved_report(bo, id)?.stretches == spans([(5, 6)])
  })
}

test "marks that were left unsent aren't quietly moved to other sections" {
  play(() => {
    (Seminar { ann, bo, id }, tab) = listening()
    tab.click("No, I'm an outsider")
    tab.click("Lost for all of 2, Braiding")
    wait(2s)
    tab.click("Talks")
    revise_elsewhere(ann, id, [:removes(0)])

    tab.click("Anyons")
    tab.click("Send report")
    expect saved_report(bo, id) is none
    expect tab.has_text(css("aside"), "The speaker has changed the sections.")
  })
}

// Changes to the sample. All but the first two move Braiding's minutes.
const tried_revisions: List<Revision> = [
  :nothing, :new_date, :retimes(0, 6), :moves_to_front(1), :removes(0),
]

test "however a listener comes back, they're stopped once if the sections changed under their marks" {
  detour = each(Detour.stays, :follows_a_link, :reloads, :closes_the_tab)
  revision = each(tried_revisions)
  play(() => {
    var (Seminar { ann, bo, id }, tab) = listening()
    tab.click("No, I'm an outsider")
    tab.click("Lost for all of 2, Braiding")
    wait(2s)
    tab = detour.take_while(bo, tab, link: "Anyons", () => {
      revise_elsewhere(ann, id, [revision])
    })

    tab.click("Send report")
    if revision is not :nothing | :new_date {
      expect saved_report(bo, id) is none
      wait(2s)
      tab.click("Send report")
    }

    expect saved_report(bo, id)?.stretches == spans([(4, 10)])
  })
}

test "a mark in a second tab doesn't vouch for the first tab's" {
  play(() => {
    anyons = seminar()
    first = mark_braiding(anyons)
    revise_elsewhere(anyons.ann, anyons.id, [:removes(0)])
    anyons.open_form().press_in(cell(12), "space")
    expect_one_refusal(anyons, first)
  })
}

test "marks that are put back after the browser was killed are checked against the new sections" {
  play(() => {
    anyons = seminar()
    killed = mark_braiding(anyons)
    lose(killed, :local)
    killed.close()
    revise_elsewhere(anyons.ann, anyons.id, [:removes(0)])
    tab = anyons.open_form()
    expect marked_minutes(tab, talk_minutes: 16) == [4, 5, 6, 7, 8, 9]
    expect_one_refusal(anyons, tab)
  })
}

test "if the page can't tell which sections were marked, the listener is asked to check" {
  play(() => {
    anyons = seminar()
    tab = mark_braiding(anyons)
    for area in [TabStorageArea.local, :unsent] { lose(tab, area) }
    tab.reload()
    expect_one_refusal(anyons, tab)
  })
}

test "a double click doesn't get past the question" {
  play(() => {
    anyons = seminar()
    tab = mark_braiding(anyons)
    revise_elsewhere(anyons.ann, anyons.id, [:removes(0)])
    tab.double_click("Send report")
    expect saved_report(anyons.bo, anyons.id) is none
  })
}

test "nobody is asked to check marks that another tab had too, and has changed" {
  play(() => {
    anyons = seminar()
    first = mark_braiding(anyons)
    mark_braiding(anyons).press_in(cell(12), "space")
    first.reload()
    first.click("Send report")
    expect saved_report(anyons.bo, anyons.id)?.stretches == spans([(4, 10)])
  })
}

test "nor those that they added while their report was on its way" {
  play(() => {
    anyons = seminar()
    tab = mark_braiding(anyons)
    tab.set_network(:late_reply(1s))
    tab.click("Send report")
    tab.press_in(cell(12), "space")
    wait(5s)
    tab.click("Save changes")
    expect saved_report(anyons.bo, anyons.id)?.stretches == spans([(4, 10), (12, 13)])
  })
}

type Step =
  | mark(tab: Int)
  | revise(Revision)
  | leave(tab: Int, detour: Detour)
  | take_other_tabs_marks(tab: Int)
  | lose_storage(is_all: Bool)
  | send(tab: Int)

// A report fixes the outline, so both tabs send theirs at the end.
fn steps_from(seed: Int) -> List<Step> {
  var dice = random.new(u64(seed))
  steps = List.filled_by(8, _ => {
    tab = dice.below(2)
    match dice.below(12) {
      0..=3 => Step.mark(tab)
      4..=6 => :revise(tried_revisions[dice.below(tried_revisions.size)])
      7 => :leave(tab, :reloads)
      8 => :leave(tab, :closes_the_tab)
      9 | 10 => :take_other_tabs_marks(tab)
      else => :lose_storage(is_all: dice.below(2) == 0)
    }
  })

  steps + [:send(0), :send(1)]
}

// Presses until the report is saved, and returns how often the listener was asked to check.
fn send_from(anyons: Seminar, tab: BrowserTab) -> Int {
  var times_asked = 0
  if tab.is_visible("Keep mine") { tab.click("Keep mine") }
  tab.click("No, I'm an outsider")
  for _ in 0..4 {
    tab.click(css("form button.primary"))
    wait(2s)
    if tab.has_text(css("aside"), "Check your marks") { times_asked += 1 }
    if tab.is_visible("Sent") { return times_asked }
    if tab.is_visible("Keep mine") { tab.click("Keep mine") }
  }

  panic("the report should have been saved by now")
}

// Each step marks a minute of its own, so what a minute was marked on is known in whichever tab it
// turns up.
test "no mark is saved against other sections unless its listener is asked, and then only once" {
  set_time_limit(5m)
  steps = steps_from(each(0..40))
  play(() => {
    anyons = seminar()
    var tabs = [anyons.open_form(), anyons.open_form()]
    var outline = sample_outline(), marked_on = Map<Int, Sections>(), is_undisturbed = true
    for minute, step in steps {
      match step {
        :mark(tab) => {
          tabs[tab].press_in(cell(minute), "space")
          marked_on[minute] = outline.sections
        }
        :revise(revision) => if saved_report(anyons.bo, anyons.id) is none {
          outline = revised(sample_outline(), [revision])
          save_elsewhere(anyons.ann, anyons.id, outline)
          if outline.sections != sample_outline().sections { is_undisturbed = false }
        }
        :leave(tab, detour) => tabs[tab] = detour.take_in(anyons.bo, tabs[tab])
        :take_other_tabs_marks(tab) => {
          if tabs[tab].count("Continue here") == 1 { tabs[tab].click("Continue here") }
        }
        :lose_storage(is_all) => {
          lose(tabs[0], :local)
          if is_all { lose(tabs[0], :unsent) }
          for tab in tabs { tab.reload() }
          is_undisturbed = false
        }
        :send(tab) => {
          times_asked = send_from(anyons, tabs[tab])
          sent = marked_minutes(tabs[tab], talk_minutes: 16)
          if sent.any(it => marked_on[it] != outline.sections) { expect times_asked == 1 }
          expect times_asked <= if is_undisturbed { 0 } else { 1 }
          for it in sent { marked_on[it] = outline.sections }
        }
      }

      wait(2s)
    }
  })
}
