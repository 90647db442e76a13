import calls { Seen }
import test_tabs { css }
import time
import server/scenarios { TestClient, anonymous, becomes_true, kill, start }
import ../share/outline { outline_with_twins, sample_outline }
import ./account { joined, signed_in }
import ./main { play }
import ./people { id_of }
import ./reports { reporting }
import ./stages { closing, deleting, opened_talk }

with scenarios

test "a talk is added once, even if it's sent again after the server is killed" {
  play(() => {
    same_call = joined("ann").with_header("idempotency-key", "k1")
    id = same_call.send(Server.talks.create(sample_outline()))
    kill()
    start([])
    expect same_call.send(Server.talks.create(sample_outline())) == id
    expect signed_in("ann").send(Server.talks.overview()).mine.size == 1
  })
}

test "an outline is refused if the editor couldn't tell two of its sections apart" {
  play(() => {
    ann = joined("ann")
    expect ann.send(Server.talks.create(outline_with_twins())) fails e and e.kind is :invalid
    id = ann.send(Server.talks.create(sample_outline()))
    editing = Server.talks.update(id, Edit.of(sample_outline(), outline_with_twins()))
    expect ann.send(editing) fails e and e.kind is :invalid
  })
}

test "a visitor can't add a talk" {
  play(() => {
    expect anonymous().send(Server.talks.create(sample_outline())) fails e and e.kind is :signed_out
  })
}

test "a draft looks to everyone else like a talk that doesn't exist" {
  play(() => {
    id = joined("ann").send(Server.talks.create(sample_outline()))
    for other in [joined("bo"), signed_in("admin")] {
      expect other.send(Server.talks.get(id)) fails e and e.kind is :not_found
      expect other.send(Server.talks.overview())
        == Overview { mine: [], to_report_on: [], reported_on: [] }
    }
  })
}

// The titles in each of someone's three lists.
pub fn listed_for(person: TestClient) -> (Text, Text, Text) {
  Overview { mine, to_report_on, reported_on } = person.send(Server.talks.overview())
  (titles_of(mine), titles_of(to_report_on), titles_of(reported_on))
}

fn titles_of(listed: [Talk]) -> Text { listed.map(talk => Text(talk.outline.title)).join(" ") }

test "a closed talk is listed only for its speaker and those who reported, but its link works" {
  play(() => {
    (ann, bo, cy, di) = (joined("ann"), joined("bo"), joined("cy"), joined("di"))
    _ = ann.send(Server.talks.create(sample_outline("Draft")))
    (open, closed) = (opened_talk(ann, title: "Open"), opened_talk(ann, title: "Closed"))
    for id in [copy open, copy closed] {
      _ = bo.send(reporting(id, :outsider, []))
      cy.send(Server.reports.withdraw(id, Seen.of(cy.send(reporting(id, :outsider, [])))))
    }

    ann.send(closing(closed, has_enough_reports: false))
    expect listed_for(ann) == ("Closed Open Draft", "", "")
    expect listed_for(bo) == ("", "", "Closed Open")
    expect listed_for(cy) == ("", "Open", "") and listed_for(di) == ("", "Open", "")
    expect di.send(Server.talks.get(closed)).stage is :closed

    ann.send(Server.stages.open(closed))
    expect listed_for(di) == ("", "Closed Open", "")
  })
}

test "a listener is shown the speaker's name, and not their own" with test_tabs {
  play(() => {
    _ = opened_talk(joined("ann"))
    tab = joined("bo").open_tab("/")
    expect tab.is_visible("ann · Mar 1, 2027 · 20 min")
    tab.click("Anyons")
    expect tab.is_visible("ann · Mar 1, 2027 · 20 min")
  })
}

test "a speaker's talks are listed by date, and each shows when its sections run" with test_tabs {
  play(() => {
    ann = joined("ann")
    tab = ann.open_tab("/")
    expect tab.has_text(css("#mine"), "Giving a practice talk?")

    long_ago = time.Date.parse("1999-12-31") else never
    _ = ann.send(Server.talks.create(sample_outline("Anyons")))
    _ = ann.send(Server.talks.create(Outline { ..sample_outline("Bosons"), date: long_ago }))
    _ = ann.send(Server.talks.create(sample_outline("Quarks")))
    tab.reload()
    expect tab.texts(css("#mine h3")) == ["Quarks", "Anyons", "Bosons"]

    tab.click("Bosons")
    expect tab.is_visible("ann · Dec 31, 1999 · 20 min")
    expect tab.texts(css(".sections li")) == [
      "1 Motivation 0–4 min",
      "2 Braiding 4–10 min",
      "3 Results 10–18 min",
      "4 Outlook 18–20 min",
    ]
  })
}

test "while a speaker is disabled, their talk waits for nobody, and otherwise works as before"
    with test_tabs {
  play(() => {
    (bo, cy, admin) = (joined("bo"), joined("cy"), signed_in("admin"))
    id = opened_talk(joined("ann"))
    _ = bo.send(reporting(id, :outsider, [(5, 8)]))
    tab = cy.open_tab("/")
    expect tab.texts(css("#to-report-on h3")) == ["Anyons"]

    admin.send(Server.people.set_disabled(id_of(admin, "ann"), true))
    expect becomes_true(500ms, () => tab.is_visible("No talk is waiting for your report."))
    kill()
    start([])
    expect listed_for(cy) == ("", "", "") and listed_for(bo) == ("", "", "Anyons")
    expect cy.open_tab("/talks/{id}").is_visible("Where did you lose the thread?")
    cy.send(Server.reports.withdraw(id, Seen.of(cy.send(reporting(id, :outsider, [])))))

    expect admin.send(closing(id, has_enough_reports: false)) fails e and e.kind is :forbidden
    expect admin.send(deleting(id, :open)) fails e and e.kind is :forbidden

    admin.send(Server.people.set_disabled(id_of(admin, "ann"), false))
    expect listed_for(cy) == ("", "Anyons", "") and listed_for(bo) == ("", "", "Anyons")
  })
}
