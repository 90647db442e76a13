// Scenes in which the speaker changes the sections under marks that haven't been sent.
import calls { Edit }
import test_tabs { BrowserTab, TabStorageArea, css }
import server/scenarios { TestClient, wait }
import ../share/outline { Outline, sample_outline }
import ../share/stretches { spans }
import ./account { joined }
import ./main { play }
import ./report_form { cell, marked_minutes, revised }
import ./reports { saved_report }
import ./stages { opened_talk }
import ./talks

with scenarios, test_tabs

data Seminar { ann: TestClient, bo: TestClient, id: Text }

fn seminar() -> Seminar {
  (ann, bo) = (joined("ann"), joined("bo"))
  Seminar { id: opened_talk(ann), ann, bo }
}

fn Seminar.open_form(self) -> BrowserTab { @bo.open_tab("/talks/{@id}") }

fn Seminar.mark_braiding(self) -> BrowserTab {
  tab = @open_form()
  tab.click("No, I'm an outsider")
  wait(10s)
  tab.click("Lost for all of 2, Braiding")
  wait(3s)
  tab
}

fn Seminar.change_to(self, outline: Outline) {
  saved = @ann.send(Server.talks.get(@id)).outline
  _ = @ann.send(Server.talks.update(@id, Edit.of(saved, outline)))
  wait(3s)
}

fn Seminar.expect_one_refusal(self, tab: BrowserTab) {
  tab.click("Send report")
  expect @ann.send(Server.talks.get(@id)).my_part == :speaker(0)
  expect tab.has_text(css("aside"), "Check your marks, and send them again.")
  wait(2s)
  tab.click("Send report")
  expect saved_report(@bo, @id)?.stretches == spans([(4, 10)])
}

// Erases what the page has stored, as a killed browser may, but leaves the form's own draft.
fn lose(tab: BrowserTab, area: TabStorageArea) {
  for key in tab.stored_keys(area) {
    if not key.starts_with("stet-") { tab.store(area, key, none) }
  }
}

test "a mark in a second tab doesn't vouch for the first tab's" {
  play(() => {
    anyons = seminar()
    first = anyons.mark_braiding()
    anyons.change_to(revised(:removed))
    anyons.open_form().press_in(cell(12), "space")
    anyons.expect_one_refusal(first)
  })
}

test "marks that are put back after the browser was killed are checked against the new sections" {
  play(() => {
    anyons = seminar()
    killed = anyons.mark_braiding()
    lose(killed, :local)
    killed.close()
    anyons.change_to(revised(:removed))
    tab = anyons.open_form()
    expect marked_minutes(tab, talk_minutes: 16) == [4, 5, 6, 7, 8, 9]
    anyons.expect_one_refusal(tab)
  })
}

test "if the page can't tell which sections were marked, the listener is asked to check" {
  play(() => {
    anyons = seminar()
    tab = anyons.mark_braiding()
    for area in [TabStorageArea.local, :unsent] { lose(tab, area) }
    tab.reload()
    anyons.expect_one_refusal(tab)
  })
}
