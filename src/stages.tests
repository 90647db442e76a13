import test_tabs { css }
import server/scenarios { TestClient, becomes_true }
import ../share/outline { Title, sample_outline }
import ./account { joined, signed_in }
import ./main { play }
import ./talks

with scenarios

// Adds the sample talk, opens it, and returns its id.
pub fn opened_talk(speaker: TestClient, title: Title = "Anyons") -> Text {
  id = speaker.send(Server.talks.create(sample_outline(title)))
  speaker.send(Server.stages.open(id))
  id
}

test "listeners find a talk once it's opened, and its speaker can copy the link" with test_tabs {
  play(() => {
    (ann, bo) = (joined("ann"), joined("bo").open_tab("/"))
    id = ann.send(Server.talks.create(sample_outline()))
    speaker = ann.open_tab("/talks/{id}")
    expect bo.is_visible("No talk is waiting for your report.")

    speaker.click("Open for reports")
    expect becomes_true(15s, () => bo.texts(css("#to-report-on h3")) == ["Anyons"])
    expect ann.send(Server.talks.overview()).to_report_on.is_empty()

    speaker.click("Copy the link")
    expect speaker.copied() is some(link)
      and link.starts_with("http")
      and link.ends_with("/talks/{id}")
  })
}

test "a speaker is asked before their talk is deleted" with test_tabs {
  play(() => {
    ann = joined("ann")
    id = opened_talk(ann)
    tab = ann.open_tab("/talks/{id}")
    tab.click("Delete")
    tab.click("Cancel")
    expect ann.send(Server.talks.overview()).mine.size == 1

    tab.click("Delete")
    tab.click("Delete the talk")
    expect tab.address() == "/" and tab.count(css("#mine li")) == 0
    tab.visit("/talks/{id}")
    expect tab.has_text(css("h1"), "That talk isn't here.")
  })
}

test "a draft isn't deleted from an old screen if it has been opened since" {
  play(() => {
    ann = joined("ann")
    as_it_was = Standing { id: opened_talk(ann), stage: :draft }
    expect ann.send(Server.stages.delete(Seen.of(as_it_was))) fails e
      and e.code == "changed_elsewhere"
  })
}

test "neither a listener nor an admin can do what's for the speaker" {
  play(() => {
    id = opened_talk(joined("ann"))
    seen = Seen.of(Standing { id, stage: :open })
    renaming = calls.Edit.of(sample_outline(), sample_outline("Nonsense"))
    for other in [joined("bo"), signed_in("admin")] {
      expect other.send(Server.talks.outline_to_edit(id)) fails e and e.kind is :forbidden
      expect other.send(Server.talks.update(id, renaming)) fails e and e.kind is :forbidden
      expect other.send(Server.stages.open(id)) fails e and e.kind is :forbidden
      expect other.send(Server.stages.delete(seen)) fails e and e.kind is :forbidden
    }
  })
}
