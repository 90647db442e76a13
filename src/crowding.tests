// Scenes in which some people take as much of the server as they can.
import calls { Edit }
import tasks
import test_tabs { css }
import server/scenarios { TestClient, wait }
import ../share/outline { Title, sample_outline }
import ./absences { clearing }
import ./account { joined, signed_in }
import ./main { play }
import ./people { id_of }
import ./stages { closing, deleting, opened_talk }
import ./talks

with scenarios

// Goes on whether or not a talk is refused.
fn try_to_open(speaker: TestClient, count: Int) {
  for _ in 0..count {
    id = speaker.send(Server.talks.create(sample_outline("Junk")))
    _ = speaker.post_call(Server.stages.open(id))
  }
}

fn waiting_for(listener: TestClient) -> List<Text> {
  listener.send(Server.talks.overview()).to_report_on.map(talk => Text(talk.outline.title))
}

test "one speaker can't bury a real talk on everyone's first screen" {
  play(() => {
    _ = opened_talk(joined("ann"))
    try_to_open(joined("eve"), 101)
    expect waiting_for(joined("bo")) == List.filled(20, Text("Junk")) + ["Anyons"]
  })
}

test "nor can several make that screen too large to load" with test_tabs {
  play(() => {
    (ann, bo) = (joined("ann"), joined("bo"))
    early = opened_talk(ann, title: "Bosons")
    for number in 0..6 { try_to_open(joined("eve{number}"), 20) }
    _ = opened_talk(ann)
    expect waiting_for(bo) == ["Anyons"] + List.filled(99, Text("Junk"))

    tab = bo.open_tab("/")
    expect tab.has_text(css("#to-report-on"), "ask its speaker for the link")
    tab.visit("/talks/{early}")
    expect tab.is_visible("Where did you lose the thread?")
  })
}

test "a disabled speaker's talks use none of the list's places" {
  play(() => {
    (bo, admin) = (joined("bo"), signed_in("admin"))
    _ = opened_talk(joined("ann"))
    try_to_open(joined("cy"), 19)
    for number in 0..5 { try_to_open(joined("eve{number}"), 20) }
    expect waiting_for(bo) == List.filled(100, Text("Junk"))

    admin.send(Server.people.set_disabled(id_of(admin, "eve4"), true))
    expect waiting_for(bo) == List.filled(99, Text("Junk")) + ["Anyons"]
  })
}

test "a talk that's cleared away uses none of that listener's places" {
  play(() => {
    (ann, bo, cy) = (joined("ann"), joined("bo"), joined("cy"))
    _ = opened_talk(ann)
    _ = opened_talk(ann, title: "Magnons")
    for number, count in [20, 20, 20, 20, 19] { try_to_open(joined("eve{number}"), count) }
    expect waiting_for(bo) == List.filled(99, Text("Junk")) + ["Magnons"]
    before = cy.send(Server.talks.overview())

    bo.send(clearing(before.to_report_on[40].id))
    expect waiting_for(bo) == List.filled(98, Text("Junk")) + ["Magnons", "Anyons"]
    expect cy.send(Server.talks.overview()) == before
  })
}

test "one speaker can't add talks without end, and makes room by deleting one" {
  play(() => {
    (eve, adding) = (joined("eve"), Server.talks.create(sample_outline()))
    ids = List.filled_by(300, _ => eve.send(adding))
    expect eve.send(adding) fails e and e.kind is :forbidden
    expect eve.send(Server.talks.rehearse_again(ids[0], sample_outline())) fails e
      and e.kind is :forbidden
    _ = joined("ann").send(adding)

    eve.send(deleting(ids[0], :draft))
    _ = eve.send(adding)
    expect eve.send(Server.talks.overview()).mine.size == 300
  })
}

test "of three talks that are opened at once, just one takes the place that a closed one left" {
  play(() => {
    ann = joined("ann")
    first = opened_talk(ann)
    try_to_open(ann, 19)
    drafts = List.filled_by(3, _ => ann.send(Server.talks.create(sample_outline())))
    expect ann.send(Server.stages.open(drafts[0])) fails e and e.message.contains("Close one first")

    ann.send(Server.stages.open(first))  // It's open already, so it needs no new place.
    ann.send(closing(first, has_enough_reports: false))
    replies = simulate(only: [], () => {
      tasks.map_index(3, i => ann.post_call(Server.stages.open(drafts[i])))
    })

    expect replies.map(reply => reply.status()).sorted() == [200, 403, 403]
  })
}

// The server keeps each save's reply for a day, in case it's asked again, and this one's is the
// whole outline.
test "nobody can fill the server by saving one talk over and over" {
  set_time_limit(2m)
  play(() => {
    eve = joined("eve")
    id = eve.send(Server.talks.create(sample_outline()))
    saving = Server.talks.update(id, Edit.of(sample_outline(), sample_outline()))

    // Adding the talk was the first of the day's saves.
    for number in 2..=2000 {
      _ = eve.with_header("idempotency-key", "k{number}").send(saving)
    }

    one_more = eve.with_header("idempotency-key", "more")
    expect one_more.post_call(saving).status() == 429

    adding = Server.talks.create(sample_outline())
    _ = joined("ann").with_header("idempotency-key", "first").send(adding)
    wait(25h)
    _ = one_more.send(saving)
  })
}
