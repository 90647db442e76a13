import server/scenarios { TestClient, anonymous }
import server/two_worlds
import ../share/findings { first_audience, second_audience }
import ../share/outline { reworked_outline, sample_outline }
import ../share/report { Report }
import ./account { joined, signed_in }
import ./main { play }
import ./reports { sending }
import ./stages { closing }
import ./talks

with scenarios

// Ann and her listeners, with the ids of her two rehearsals.
pub data Anyons { ann: TestClient, listeners: List<TestClient>, first: Text, second: Text }

pub fn two_drafts() -> Anyons {
  ann = joined("ann")
  first = ann.send(Server.talks.create(sample_outline()))
  second = ann.send(Server.talks.rehearse_again(first, reworked_outline()))
  Anyons { ann, listeners: List.filled_by(8, number => joined("listener{number}")), first, second }
}

// Opens a talk, and has a listener send each of the reports.
pub fn Anyons.hear(self, id: Str, reports: [Report]) {
  @ann.send(Server.stages.open(id))
  outline = @ann.send(Server.talks.get(id)).outline
  for number, report in reports {
    _ = @listeners[number].send(sending(id, report, outline: outline))
  }
}

pub fn Anyons.close_with(self, id: Str, reports: [Report]) {
  @hear(id, reports)
  @ann.send(closing(id, has_enough_reports: reports.size >= 5))
}

pub fn two_finished(later_reports: List<Report> = second_audience()) -> Anyons {
  anyons = two_drafts()
  anyons.close_with(anyons.first, first_audience())
  anyons.close_with(anyons.second, later_reports)
  anyons
}

test "a comparison has just the two rehearsals' findings, and only their speaker gets it" {
  play(() => {
    Anyons { ann, listeners, first, second } = two_finished()
    comparing = Server.comparisons.get(second, first)
    expect ann.send(comparing) == Comparison {
      earlier: Rehearsal {
        number: 1,
        outline: sample_outline(),
        found: ann.send(Server.results.get(first)),
      },
      later: Rehearsal {
        number: 2,
        outline: reworked_outline(),
        found: ann.send(Server.results.get(second)),
      },
    }

    expect anonymous().send(comparing) fails e and e.kind is :signed_out
    for other in [copy listeners[0], signed_in("admin")] {
      expect other.send(comparing) fails e and e.kind is :forbidden
      expect other.send(Server.comparisons.choices(second)) fails e and e.kind is :forbidden
    }
  })
}

test "it's refused if either rehearsal is open with five reports, or closed with four" {
  (unfinished, is_open) = (each(0, 1), each(false, true))
  play(() => {
    anyons = two_drafts()
    Anyons { ann, first, second, .. } = anyons
    ids = [copy first, copy second]
    anyons.close_with(ids[1 - unfinished], first_audience())
    if is_open {
      anyons.hear(ids[unfinished], first_audience()[..5])
    } else {
      anyons.close_with(ids[unfinished], first_audience()[..4])
    }

    expect ann.post_call(Server.comparisons.get(second, first)).status() == [404, 403][unfinished]
  })
}

test "a rehearsal isn't compared with itself, a later one, or a talk from another series" {
  play(() => {
    anyons = two_finished()
    Anyons { ann, first, second, .. } = anyons
    apart = ann.send(Server.talks.create(sample_outline()))
    anyons.close_with(apart, first_audience())
    for (id, earlier_id) in [
      (second[..], second[..]),
      (first, second),
      (apart, first),
      (second, "missing"),
    ] {
      expect ann.send(Server.comparisons.get(id, earlier_id)) fails e and e.kind is :not_found
    }
  })
}

test "a comparison doesn't tell the speaker whether a listener came both times" {
  set_time_limit(5m)
  two_worlds.run(play, worlds => {
    anyons = two_drafts()
    Anyons { ann, listeners, first, second } = anyons
    anyons.close_with(first, first_audience()[..5])
    anyons.hear(second, second_audience()[..4])
    report = sending(second, second_audience()[4], outline: reworked_outline())
    _ = worlds.secretly_either(
      owner: copy listeners[4],
      outsiders: [copy ann],
      () => listeners[4].post_call(report),
      () => listeners[5].post_call(report),
    )

    ann.send(closing(second))
    _ = ann.send(Server.comparisons.get(second, first))
  })
}
