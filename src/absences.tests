import calls { Edit, ExportCall }
import tasks
import test_tabs
import server/scenarios { TestClient, anonymous, checkpoint, stored_rows }
import server/two_worlds
import ../share/outline { sample_outline }
import ./account { joined, signed_in }
import ./main { play }
import ./people { id_of }
import ./reports { reporting, saved_report, sending }
import ./results
import ./stages { audience_of, closing, deleting, opened_talk }
import ./talks { listed_for }

with scenarios

// The call that says "I wasn't there", from a screen that shows this report.
pub fn clearing(id: Str, report: Report? = none, is_open: Bool = true) -> ExportCall<()> {
  Server.absences.add(id, Seen.of(AtStake { report, is_open }))
}

// Ann has two open talks, which Bo hasn't reported on.
pub data TwoTalks { ann: TestClient, bo: TestClient, anyons: Text, magnons: Text }

pub fn two_talks() -> TwoTalks {
  (ann, bo) = (joined("ann"), joined("bo"))
  anyons = opened_talk(ann)
  magnons = opened_talk(ann, title: "Magnons")
  TwoTalks { ann, bo, anyons, magnons }
}

test "nothing that the speaker does brings a talk back, but her next rehearsal is waiting" {
  play(() => {
    TwoTalks { ann, bo, anyons, .. } = two_talks()
    bo.send(clearing(anyons))
    var renamed = sample_outline()
    renamed.sections[1].title = "Braiding, gently"
    _ = ann.send(Server.talks.update(anyons, Edit.of(sample_outline(), renamed)))
    ann.send(closing(anyons, has_enough_reports: false))
    ann.send(Server.stages.open(anyons))
    expect listed_for(bo) == ("", "Magnons", "")

    _ = joined("cy").send(sending(anyons, Report { background: :outsider }, outline: renamed))
    next = ann.send(Server.talks.rehearse_again(anyons, renamed))
    ann.send(Server.stages.open(next))
    expect listed_for(bo) == ("", "Anyons Magnons", "")
    expect bo.send(Server.talks.overview()).to_report_on[0].id == next
  })
}

test "saying it twice is the same as once, and it never counts as a report" {
  has_reported = each(false, true)
  play(() => {
    TwoTalks { ann, bo, anyons, .. } = two_talks()
    _ = audience_of(anyons, 4)
    if has_reported { _ = bo.send(reporting(anyons, :outsider, [])) }
    call = clearing(anyons, report: saved_report(bo, anyons))
    for _ in 0..2 { bo.send(call) }
    expect ann.send(Server.talks.get(anyons)).my_part == :speaker(4)
    expect listed_for(bo) == ("", "Magnons", "")

    bo.send(Server.absences.undo(anyons))
    expect listed_for(bo) == ("", "Magnons Anyons", "") and saved_report(bo, anyons) is none
  })
}

test "it's refused from the speaker or a visitor, or on a draft, and so is undoing it" {
  play(() => {
    TwoTalks { ann, bo, anyons, .. } = two_talks()
    draft = ann.send(Server.talks.create(sample_outline()))
    is_undoing = each(false, true)
    [on_anyons, on_draft] = [anyons, draft].map(id => if is_undoing {
      Server.absences.undo(id)
    } else {
      clearing(id)
    }) else never

    expect ann.send(on_anyons) fails e and e.kind is :forbidden
    expect anonymous().send(on_anyons) fails e and e.kind is :signed_out
    expect bo.send(on_draft) fails e and e.kind is :not_found
    expect stored_rows("absences").is_empty()
  })
}

test "deleting a talk deletes its own record of who wasn't there, and no other" with test_tabs {
  play(() => {
    TwoTalks { ann, bo, anyons, magnons } = two_talks()
    for id in [copy anyons, copy magnons] { bo.send(clearing(id)) }
    expect stored_rows("absences").size == 2

    ann.send(deleting(anyons, :open))
    bo_id = id_of(signed_in("admin"), "bo")
    rows = stored_rows().map(row => "{row.key} {row.value}")
    expect rows.count(row => row.contains(bo_id) and row.contains(anyons)) == 0
    expect rows.count(row => row.contains(bo_id) and row.contains(magnons)) == 1
    expect listed_for(bo) == ("", "", "")
    expect bo.open_tab("/talks/{anyons}").screen().contains("That talk isn't here.")
  })
}

test "the log, which outlasts a talk, doesn't say which one was cleared away" {
  play(() => {
    TwoTalks { bo, anyons, .. } = two_talks()
    since = checkpoint()
    bo.send(clearing(anyons))
    bo.send(Server.absences.undo(anyons))
    expect since.was_logged("/_calls/absences/add") and not since.was_logged(anyons)
  })
}

test "a closed talk is cleared away with its report left in, so its findings don't change" {
  play(() => {
    TwoTalks { ann, bo, magnons, .. } = two_talks()
    _ = audience_of(magnons, 4)
    report = bo.send(reporting(magnons, :specialist, [(0, 2)]))
    ann.send(closing(magnons))
    found = ann.send(Server.results.get(magnons))

    // He was told that it would be taken back, so he has to be asked again.
    expect bo.send(clearing(magnons, report: report)) fails e and e.code == "changed_elsewhere"
    expect listed_for(bo) == ("", "Anyons", "Magnons")
    bo.send(clearing(magnons, report: report, is_open: false))
    expect listed_for(bo) == ("", "Anyons", "")
    expect ann.send(Server.results.get(magnons)) == found

    bo.send(Server.absences.undo(magnons))
    expect listed_for(bo) == ("", "Anyons", "Magnons")
  })
}

test "a report that he was told would stay isn't taken back because the talk has reopened" {
  play(() => {
    TwoTalks { ann, bo, magnons, .. } = two_talks()
    report = bo.send(reporting(magnons, :outsider, []))
    ann.send(closing(magnons, has_enough_reports: false))
    call = clearing(magnons, report: report, is_open: false)
    bo.send(call)
    ann.send(Server.stages.open(magnons))
    expect bo.send(call) fails e and e.code == "changed_elsewhere"
    expect listed_for(bo) == ("", "Anyons", "") and saved_report(bo, magnons) == report

    bo.send(Server.reports.withdraw(magnons, Seen.of(report)))
    expect listed_for(bo) == ("", "Anyons", "") and saved_report(bo, magnons) is none
  })
}

test "when one of his devices reports as another clears the talk away, the report wins" {
  play(() => {
    TwoTalks { bo, anyons, .. } = two_talks()
    replies = simulate(only: [], () => {
      tasks.map_index(2, i => if i == 0 {
        bo.post_call(reporting(anyons, :outsider, []))
      } else {
        bo.post_call(clearing(anyons))
      })
    })

    expect replies[0].status() == 200
    expect replies[1].status() == 200 or replies[1].contains("changed_elsewhere")
    expect listed_for(bo) == ("", "Magnons", "Anyons")
  })
}

test "when the fifth listener clears a talk away as it closes, just one of the two succeeds" {
  play(() => {
    TwoTalks { ann, bo, anyons, .. } = two_talks()
    _ = audience_of(anyons, 4)
    call = clearing(anyons, report: bo.send(reporting(anyons, :outsider, [])))
    replies = simulate(only: [], () => {
      tasks.map_index(2, i => if i == 0 {
        ann.post_call(closing(anyons))
      } else {
        bo.post_call(call)
      })
    })

    talk = ann.send(Server.talks.get(anyons))
    if replies[0].status() == 200 {
      expect replies[1].contains("changed_elsewhere")
        and listed_for(bo) == ("", "Magnons", "Anyons")
      expect talk.stage is :closed and talk.my_part == :speaker(5)
    } else {
      expect replies[0].contains("changed_elsewhere") and listed_for(bo) == ("", "Magnons", "")
      expect talk.stage is :open and talk.my_part == :speaker(4)
    }
  })
}

// Each of these plays its scene in two worlds, and fails if any route then sends an outsider
// something different.

test "nobody else can tell that someone has cleared a talk away, open or closed" {
  set_time_limit(5m)
  is_open = each(true, false)
  two_worlds.run(play, worlds => {
    TwoTalks { ann, bo, anyons, .. } = two_talks()
    (cy, admin) = (joined("cy"), signed_in("admin"))
    if not is_open {
      _ = audience_of(anyons, 4)
      _ = bo.send(reporting(anyons, :outsider, [(3, 6)]))
      ann.send(closing(anyons))
    }

    call = clearing(anyons, report: saved_report(bo, anyons), is_open: is_open)
    _ = worlds.secretly(
      owner: copy bo,
      outsiders: [copy ann, copy cy, admin, anonymous()],
      () => bo.post_call(call),
    )

    cy.send(clearing(anyons))
    cy.send(Server.absences.undo(anyons))
  })
}

test "nor can they tell a report that was taken back from one that was withdrawn" {
  set_time_limit(5m)
  is_deleted = each(false, true)
  two_worlds.run(play, worlds => {
    TwoTalks { ann, bo, anyons, .. } = two_talks()
    report = bo.send(reporting(anyons, :outsider, [(3, 6)]))
    _ = worlds.secretly_either(
      owner: copy bo,
      outsiders: [copy ann, joined("cy"), signed_in("admin")],
      () => bo.post_call(clearing(anyons, report: report)),
      () => bo.post_call(Server.reports.withdraw(anyons, Seen.of(report))),
    )

    _ = listed_for(bo)  // He reads the secret now, since it goes with the talk.
    if is_deleted { ann.send(deleting(anyons, :open)) }
  })
}
