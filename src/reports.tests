import calls { ExportCall }
import server/scenarios { TestClient, anonymous, kill, start }
import ../share/outline { Outline, sample_outline }
import ../share/report { Background }
import ../share/stretches { Minute, Stretch, spans }
import ./account { joined }
import ./main { play }
import ./stages { deleting, opened_talk }
import ./talks

with scenarios

// The call that sends someone's first report on a talk.
pub fn sending(
  id: Str,
  report: Report,
  outline: Outline = sample_outline(),
) -> ExportCall<Report?> {
  Server.reports.send(id, Seen.of(outline.sections), Edit<Report?>.of(none, report))
}

pub fn reporting(id: Str, background: Background, lost: [(Minute, Minute)]) -> ExportCall<Report?> {
  sending(id, Report { background, stretches: spans(lost) })
}

pub fn saved_report(listener: TestClient, id: Str) -> Report? {
  :listener(report) = listener.send(Server.talks.get(id)).my_part else panic("that's the speaker")
  report
}

test "the server joins stretches itself, and the speaker sees only a count" {
  play(() => {
    (ann, bo, cy) = (joined("ann"), joined("bo"), joined("cy"))
    id = opened_talk(ann)
    _ = bo.send(reporting(id, :outsider, [(6, 12), (15, 16), (3, 6), (11, 13)]))
    expect saved_report(bo, id)?.stretches == spans([(3, 13), (15, 16)])
    expect saved_report(cy, id) is none
    expect ann.send(Server.talks.get(id)).my_part == :speaker(1)
  })
}

// The claims stop at the mutation, so this takes each field through the request and the disk.
test "a changed report replaces the first, and outlasts a restart" {
  play(() => {
    (ann, bo) = (joined("ann"), joined("bo"))
    id = opened_talk(ann)
    first = bo.send(reporting(id, :outsider, [(3, 6)]))
    second: Report? = Report {
      background: :specialist,
      stretches: [Stretch { from: 0, to: 1, reason: :notation }, Stretch { from: 19, to: 20 }],
    }

    changing = Server.reports.send(id, Seen.of(sample_outline().sections), Edit.of(first, second))
    expect bo.send(changing) == second
    kill()
    start([])
    expect saved_report(bo, id) == second
    expect ann.send(Server.talks.get(id)).my_part == :speaker(1)
  })
}

test "a second report isn't counted, and doesn't silently replace the first" {
  play(() => {
    (ann, bo) = (joined("ann"), joined("bo"))
    id = opened_talk(ann)
    first = bo.send(reporting(id, :outsider, [(3, 6)]))
    expect bo.send(reporting(id, :specialist, [])) fails e and e.code == "changed_elsewhere"
    expect saved_report(bo, id) == first
    expect ann.send(Server.talks.get(id)).my_part == :speaker(1)
  })
}

test "a report is refused from the speaker or a visitor, on a draft, or past the end" {
  play(() => {
    (ann, bo) = (joined("ann"), joined("bo"))
    (id, draft) = (opened_talk(ann), ann.send(Server.talks.create(sample_outline())))
    expect ann.send(reporting(id, :specialist, [])) fails e
      and e.message == "You can't report on your own talk."
    expect anonymous().send(reporting(id, :outsider, [])) fails e and e.kind is :signed_out
    expect bo.send(reporting(draft, :outsider, [])) fails e and e.kind is :not_found
    expect bo.send(reporting(id, :outsider, [(19, 21)])) fails e
      and e.message.contains("past the end of the talk")
    _ = bo.send(reporting(id, :outsider, [(19, 20)]))
  })
}

test "whichever of an edit and a report comes second is refused" {
  play(() => {
    (ann, bo) = (joined("ann"), joined("bo"))
    var shorter = sample_outline()
    _ = shorter.sections.remove(0)
    shortening = Edit.of(sample_outline(), shorter)

    edited = opened_talk(ann)
    _ = ann.send(Server.talks.update(edited, shortening))
    expect bo.send(reporting(edited, :outsider, [(0, 4)])) fails e
      and e.message.contains("The speaker has changed the sections.")

    reported = opened_talk(ann)
    _ = bo.send(reporting(reported, :outsider, [(0, 4)]))
    expect ann.send(Server.talks.update(reported, shortening)) fails e
      and e.message.contains("Listeners have marked this outline")
  })
}

test "deleting a talk deletes its own reports, and no others" {
  play(() => {
    (ann, bo) = (joined("ann"), joined("bo"))
    (deleted, kept) = (opened_talk(ann), opened_talk(ann))
    for id in [copy deleted, copy kept] { _ = bo.send(reporting(id, :outsider, [(3, 6)])) }
    ann.send(deleting(deleted, :open))
    expect bo.send(Server.talks.overview()).reported_on.map(talk => talk.id) == [kept]
  })
}
