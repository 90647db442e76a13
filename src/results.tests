import calls { Seen }
import server/scenarios { TestClient, anonymous, kill, start }
import server/two_worlds
import ../share/findings { sample_reports }
import ../share/report { Report }
import ../share/stretches { Stretch }
import ./account { joined, signed_in }
import ./main { play }
import ./reports { reporting, saved_report, sending }
import ./stages { audience_of, closing, deleting, finished_talk, opened_talk }
import ./state { Stage }
import ./talks

with scenarios

test "the curves take both a close and five reports" {
  play(() => {
    ann = joined("ann")
    id = opened_talk(ann)
    _ = audience_of(id, 4)
    ann.send(closing(id, has_enough_reports: false))
    expect ann.send(Server.results.get(id)) fails e and e.message.contains("at least 5 reports")

    ann.send(Server.stages.open(id))
    _ = joined("bo").send(reporting(id, :outsider, []))
    expect ann.send(Server.results.get(id)) fails e and e.message.contains("once you've closed")

    ann.send(closing(id))
    expect ann.send(Server.results.get(id)).everyone.listeners == 5
  })
}

test "only the speaker gets the findings, which leave out other talks and outlast a restart" {
  play(() => {
    ann = joined("ann")
    _ = audience_of(opened_talk(ann), 1, prefix: "elsewhere")
    id = finished_talk(ann, sample_reports())
    kill()
    start([])
    expect ann.send(Server.results.get(id)).ranking.map(it => it.minutes_missed) == [17, 12, 1, 0]
    expect anonymous().send(Server.results.get(id)) fails e and e.kind is :signed_out
    for other in [signed_in("listener0"), signed_in("admin")] {
      expect other.send(Server.results.get(id)) fails e and e.kind is :forbidden
    }
  })
}

// Each of these plays its scene in two worlds, and fails if any route then sends an outsider
// something different.

test "until the talk is closed, its speaker can't tell what a report says" {
  set_time_limit(5m)
  two_worlds.run(play, except: ["POST /_calls/stages/close"], worlds => {
    (ann, bo) = (joined("ann"), joined("bo"))
    id = opened_talk(ann)
    _ = audience_of(id, 4)
    _ = worlds.secretly_either(
      owner: bo,
      outsiders: [ann],
      () => bo.post_call(reporting(id, :outsider, [(3, 6)])),
      () => bo.post_call(reporting(id, :specialist, [])),
    )
  })
}

test "after the close, nobody can tell which of two listeners sent which report" {
  set_time_limit(5m)
  two_worlds.run(play, worlds => {
    (ann, bo, cy, admin) = (joined("ann"), joined("bo"), joined("cy"), signed_in("admin"))
    id = opened_talk(ann)
    _ = audience_of(id, 3)
    (lost, followed) = (reporting(id, :specialist, [(1, 12)]), reporting(id, :specialist, []))
    _ = worlds.secretly_either(
      owner: bo,
      outsiders: [copy ann, admin],
      () => {
        _ = cy.send(followed)
        bo.post_call(lost)
      },
      () => {
        _ = cy.send(lost)
        bo.post_call(followed)
      },
    )

    ann.send(closing(id))
    _ = ann.send(Server.results.get(id))
  })
}

// The count is the same in both worlds. Bo joins before the rest of the audience and Cy after them,
// and their report is unlike the others, so the order of the saved rows would tell them apart too.
test "nobody can tell who reported, before or after the close" {
  set_time_limit(5m)
  (stage, count) = each((Stage.open, 5), (Stage.closed, 4), (Stage.closed, 5))
  two_worlds.run(play, worlds => {
    (ann, bo, admin) = (joined("ann"), joined("bo"), signed_in("admin"))
    id = opened_talk(ann)
    neighbor = copy audience_of(id, count - 1)[0]
    cy = joined("cy")
    report = Report {
      background: :outsider,
      stretches: [Stretch { from: 4, to: 12, reason: :notation }],
    }

    _ = worlds.secretly_either(
      owner: bo,
      outsiders: [copy ann, neighbor, admin, anonymous()],
      () => bo.post_call(sending(id, report)),
      () => cy.post_call(sending(id, report)),
    )

    if stage is :closed { ann.send(closing(id, has_enough_reports: count >= 5)) }
    expect ann.send(Server.talks.get(id)).my_part == :speaker(count)
    expect (ann.post_call(Server.results.get(id)).status() == 200)
      == (stage is :closed and count >= 5)
  })
}

// In the scenes above, two_worlds can't make up the arguments for a deletion.
test "deleting a talk doesn't tell its speaker who had reported, or who had withdrawn" {
  set_time_limit(5m)
  two_worlds.run(play, worlds => {
    (ann, bo, cy) = (joined("ann"), joined("bo"), joined("cy"))
    id = opened_talk(ann)
    report = bo.send(reporting(id, :outsider, [(3, 6)]))
    _ = cy.send(reporting(id, :specialist, []))
    _ = worlds.secretly_either(
      owner: copy bo,
      outsiders: [copy ann],
      () => bo.post_call(Server.reports.withdraw(id, Seen.of(report))),
      () => cy.post_call(Server.reports.withdraw(id, Seen.of(saved_report(cy, id)))),
    )

    _ = saved_report(bo, id)
    expect ann.send(deleting(id, :closed)) fails e and e.code == "changed_elsewhere"
    ann.send(deleting(id, :open))
  })
}
