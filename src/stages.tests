import calls { ExportCall }
import tasks
import test_tabs { css }
import server/scenarios { TestClient, becomes_true, wait }
import ../share/outline { Outline, Title, sample_outline }
import ../share/report { Report }
import ./account { joined, signed_in }
import ./main { play }
import ./reports { reporting, saved_report, sending }
import ./talks
import ./results

with scenarios

// Adds the sample talk, opens it, and returns its id.
pub fn opened_talk(speaker: TestClient, title: Title = "Anyons") -> Text {
  id = speaker.send(Server.talks.create(sample_outline(title)))
  speaker.send(Server.stages.open(id))
  id
}

// Has some new listeners report that they missed minutes 3 to 6.
pub fn audience_of(id: Str, size: Size, prefix: Str = "listener") -> List<TestClient> {
  listeners = List.filled_by(size, number => joined("{prefix}{number}"))
  for listener in listeners { _ = listener.send(reporting(id, :outsider, [(3, 6)])) }
  listeners
}

// What a speaker's screen showed of a talk.
fn seen_as(id: Str, stage: Stage, has_enough_reports: Bool = false) -> Seen<Standing> {
  Seen.of(Standing { id, stage, has_enough_reports })
}

// The call that closes a talk, from a screen that shows it as open.
pub fn closing(id: Str, has_enough_reports: Bool = true) -> ExportCall<()> {
  Server.stages.close(seen_as(id, :open, has_enough_reports: has_enough_reports))
}

// The call that deletes a talk, from a screen that shows it at this stage, with too few reports.
pub fn deleting(id: Str, stage: Stage) -> ExportCall<()> {
  Server.stages.delete(seen_as(id, stage))
}

// Some listeners, and the speaker whose talks they hear.
pub data Audience { speaker: TestClient, listeners: List<TestClient> }

pub fn new_audience(speaker: TestClient, size: Size) -> Audience {
  Audience { speaker, listeners: List.filled_by(size, number => joined("listener{number}")) }
}

// Opens a talk, and has a different listener send each of the reports.
pub fn Audience.hear(self, id: Str, reports: [Report]) {
  @speaker.send(Server.stages.open(id))
  outline = @speaker.send(Server.talks.get(id)).outline
  for number, report in reports {
    _ = @listeners[number].send(sending(id, report, outline: outline))
  }
}

pub fn Audience.hear_and_close(self, id: Str, reports: [Report]) {
  @hear(id, reports)
  @speaker.send(closing(id, has_enough_reports: reports.size >= 5))
}

// Adds a talk, closes it with these reports from new listeners, and returns its id.
pub fn finished_talk(
  speaker: TestClient,
  reports: [Report],
  outline: Outline = sample_outline(),
) -> Text {
  id = speaker.send(Server.talks.create(outline))
  new_audience(speaker, reports.size).hear_and_close(id, reports)
  id
}

test "listeners find a talk once it's opened, and its speaker can copy the link" with test_tabs {
  play(() => {
    (ann, bo) = (joined("ann"), joined("bo").open_tab("/"))
    id = ann.send(Server.talks.create(sample_outline()))
    speaker = ann.open_tab("/talks/{id}")
    expect bo.is_visible("No talk is waiting for your report.")

    speaker.click("Open for reports")
    expect becomes_true(15s, () => bo.texts(css("#to-report-on h3")) == ["Anyons"])
    expect ann.send(Server.talks.overview()).to_report_on.is_empty()

    speaker.click("Copy the link")
    expect speaker.copied() is some(link)
      and link.starts_with("http")
      and link.ends_with("/talks/{id}")
  })
}

test "a speaker is asked before their talk is deleted" with test_tabs {
  play(() => {
    ann = joined("ann")
    id = opened_talk(ann)
    tab = ann.open_tab("/talks/{id}")
    tab.click("Delete")
    tab.click("Cancel")
    expect ann.send(Server.talks.overview()).mine.size == 1

    tab.click("Delete")
    tab.click("Delete the talk")
    expect tab.address() == "/" and tab.count(css("#mine li")) == 0
    tab.visit("/talks/{id}")
    expect tab.has_text(css("h1"), "That talk isn't here.")
  })
}

test "a draft isn't deleted from an old screen if it has been opened since" {
  play(() => {
    ann = joined("ann")
    expect ann.send(deleting(opened_talk(ann), :draft)) fails e and e.code == "changed_elsewhere"
  })
}

test "neither a listener nor an admin can do what's for the speaker" {
  play(() => {
    id = opened_talk(joined("ann"))
    seen = seen_as(id, :open)
    renaming = calls.Edit.of(sample_outline(), sample_outline("Nonsense"))
    for other in [joined("bo"), signed_in("admin")] {
      expect other.send(Server.talks.outline_to_edit(id)) fails e and e.kind is :forbidden
      expect other.send(Server.talks.update(id, renaming)) fails e and e.kind is :forbidden
      expect other.send(Server.stages.open(id)) fails e and e.kind is :forbidden
      expect other.send(Server.stages.close(seen)) fails e and e.kind is :forbidden
      expect other.send(Server.stages.delete(seen)) fails e and e.kind is :forbidden
    }
  })
}

test "a speaker closes early, reopens, watches the fifth report come, and closes for good"
    with test_tabs {
  play(() => {
    ann = joined("ann")
    id = opened_talk(ann)
    _ = audience_of(id, 4)
    tab = ann.open_tab("/talks/{id}")
    expect tab.is_visible("4 reports") and tab.has_text(css("aside"), "You need 1 more")
    expect tab.count(css(".seats .taken")) == 4 and not tab.is_visible("Edit")

    tab.click("Close without curves")
    expect tab.is_visible("Closed, with too few reports")
    tab.click("Talks")
    expect tab.texts(css("#mine .status")) == ["Closed, with too few reports"]
    tab.click("Anyons")
    tab.click("Reopen for reports")
    _ = joined("bo").send(reporting(id, :outsider, []))
    expect becomes_true(15s, () => tab.is_visible("5 reports"))

    tab.click("Close and see the curves")
    tab.click("Close the talk")
    expect ann.send(Server.stages.open(id)) fails e and e.message.contains("can't be reopened")
    tab.click("Talks")
    expect tab.is_visible("Curves from 5 reports")
  })
}

test "closing is refused if the fifth report has come or gone since the speaker looked" {
  play(() => {
    ann = joined("ann")
    id = opened_talk(ann)
    fifth = copy audience_of(id, 5)[4]
    expect ann.send(closing(id, has_enough_reports: false)) fails e
      and e.code == "changed_elsewhere"
    fifth.send(Server.reports.withdraw(id, Seen.of(saved_report(fifth, id))))
    expect ann.send(closing(id)) fails e and e.code == "changed_elsewhere"
  })
}

test "a draft can't be closed, which would show it to others" {
  play(() => {
    ann = joined("ann")
    id = ann.send(Server.talks.create(sample_outline()))
    seen = seen_as(id, :draft)
    expect ann.send(Server.stages.close(seen)) fails e
      and e.message == "This talk hasn't been opened yet."
  })
}

test "a report that arrives after the close is refused, and an earlier one is kept" with test_tabs {
  play(() => {
    ann = joined("ann")
    id = opened_talk(ann)
    (early, late) = (copy audience_of(id, 5)[0], joined("bo").open_tab("/talks/{id}"))
    late.click("No, I'm an outsider")
    late.set_network(:late_request(2s))
    late.click("Send report")
    ann.send(closing(id))
    expect becomes_true(
      15s,
      () => late.has_text(css("body"), "so reports can't be sent or changed"),
    )
    expect late.is_visible("It isn't taking reports, and it has none from you.")

    withdrawing = Server.reports.withdraw(id, Seen.of(saved_report(early, id)))
    expect early.send(withdrawing) fails e and e.kind is :forbidden
    expect early.open_tab("/talks/{id}").texts(css(".stretches p"))
      == ["Lost 3 min into “Motivation”, and back 2 min into “Braiding”."]
  })
}

test "when reports race with the close, just those that were accepted are counted" {
  play(() => {
    ann = joined("ann")
    id = opened_talk(ann)
    _ = audience_of(id, 5)
    racers = ["bo", "cy", "di"].map(name => joined(name))
    simulate(only: [], () => {
      replies = tasks.map_index(4, i => {
        if i == 0 { return ann.post_call(closing(id)) }
        racers[i - 1].post_call(reporting(id, :outsider, []))
      })

      expect replies[0].status() == 200
      accepted = replies[1..].count(reply => reply.status() == 200)
      expect ann.send(Server.talks.get(id)).my_part == :speaker(5 + accepted)
    })
  })
}

test "when the fifth report is withdrawn as the talk closes, just one of the two succeeds" {
  play(() => {
    ann = joined("ann")
    id = opened_talk(ann)
    fifth = copy audience_of(id, 5)[4]
    withdrawing = Server.reports.withdraw(id, Seen.of(saved_report(fifth, id)))
    replies = simulate(only: [], () => {
      tasks.map_index(2, i => if i == 0 {
        ann.post_call(closing(id))
      } else {
        fifth.post_call(withdrawing)
      })
    })

    talk = ann.send(Server.talks.get(id))
    if replies[0].status() == 200 {
      expect replies[1].status() == 403
      expect talk.stage is :closed and ann.send(Server.results.get(id)).everyone.listeners == 5
    } else {
      expect replies[0].contains("changed_elsewhere") and replies[1].status() == 200
      expect talk.stage is :open and talk.my_part == :speaker(4)
    }
  })
}

test "rehearsing again starts a new draft from the outline, dated today" with test_tabs {
  play(() => {
    ann = joined("ann")
    id = opened_talk(ann)
    _ = audience_of(id, 1)
    wait(72h)
    tab = ann.open_tab("/talks/{id}")
    tab.click("Rehearse again")
    tab.type("Title of section 2", "Braiding, gently")
    tab.click("Save")
    expect tab.is_visible("ann · Mar 4, 2027 · 20 min") and tab.is_visible("Braiding, gently")

    tab.click("Talks")
    expect tab.texts(css("#mine .status")) == ["Draft", "Open, with 1 report"]
    expect ann.send(Server.talks.get(id)).outline == sample_outline()
  })
}
