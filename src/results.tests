import calls { Edit, Seen }
import server/scenarios { TestClient, anonymous, kill, start }
import server/two_worlds
import ../share/findings { sample_reports }
import ../share/outline { sample_outline }
import ../share/report { Report }
import ./account { joined, signed_in }
import ./main { play }
import ./reports { reporting }
import ./stages { audience_of, closing, opened_talk }

with scenarios

// Has a new listener send each of the reports on a new talk, closes it, and returns its id.
pub fn finished_talk(speaker: TestClient, reports: [Report]) -> Text {
  id = opened_talk(speaker)
  for number, report in reports {
    change = Edit<Report?>.of(none, report)
    sending = Server.reports.send(id, Seen.of(sample_outline().sections), change)
    _ = joined("listener{number}").send(sending)
  }

  speaker.send(closing(id))
  id
}

test "the curves take both a close and five reports" {
  play(() => {
    ann = joined("ann")
    id = opened_talk(ann)
    _ = audience_of(id, 4)
    ann.send(closing(id, has_enough_reports: false))
    expect ann.send(Server.results.get(id)) fails e and e.message.contains("at least 5 reports")

    ann.send(Server.stages.open(id))
    _ = joined("bo").send(reporting(id, :outsider, []))
    expect ann.send(Server.results.get(id)) fails e and e.message.contains("once you've closed")

    ann.send(closing(id))
    expect ann.send(Server.results.get(id)).everyone.listeners == 5
  })
}

test "only the speaker gets the findings, which leave out other talks and outlast a restart" {
  play(() => {
    ann = joined("ann")
    _ = audience_of(opened_talk(ann), 1, prefix: "elsewhere")
    id = finished_talk(ann, sample_reports())
    kill()
    start([])
    expect ann.send(Server.results.get(id)).ranking.map(it => it.minutes_missed) == [17, 12, 1, 0]
    expect anonymous().send(Server.results.get(id)) fails e and e.kind is :signed_out
    for other in [signed_in("listener0"), signed_in("admin")] {
      expect other.send(Server.results.get(id)) fails e and e.kind is :forbidden
    }
  })
}

// Each of these plays its scene in two worlds, and fails if any route then sends an outsider
// something different.

test "until the talk is closed, its speaker can't tell what a report says" {
  set_time_limit(5m)
  two_worlds.run(play, except: ["POST /_calls/stages/close"], worlds => {
    (ann, bo) = (joined("ann"), joined("bo"))
    id = opened_talk(ann)
    _ = audience_of(id, 4)
    _ = worlds.secretly_either(
      owner: bo,
      outsiders: [ann],
      () => bo.post_call(reporting(id, :outsider, [(3, 6)])),
      () => bo.post_call(reporting(id, :specialist, [])),
    )
  })
}

test "after the close, nobody can tell which of two listeners sent which report" {
  set_time_limit(5m)
  two_worlds.run(play, worlds => {
    (ann, bo, cy, admin) = (joined("ann"), joined("bo"), joined("cy"), signed_in("admin"))
    id = opened_talk(ann)
    _ = audience_of(id, 3)
    (lost, followed) = (reporting(id, :specialist, [(1, 12)]), reporting(id, :specialist, []))
    _ = worlds.secretly_either(
      owner: bo,
      outsiders: [copy ann, admin],
      () => {
        _ = cy.send(followed)
        bo.post_call(lost)
      },
      () => {
        _ = cy.send(lost)
        bo.post_call(followed)
      },
    )

    ann.send(closing(id))
    _ = ann.send(Server.results.get(id))
  })
}
