import server/scenarios { TestClient, anonymous }
import server/two_worlds
import ../share/findings { first_audience, second_audience }
import ../share/outline { reworked_outline, sample_outline }
import ../share/report { Report }
import ./account { joined, signed_in }
import ./main { play }
import ./reports { sending }
import ./stages { Audience, closing, new_audience }
import ./talks

with scenarios

// Ann and her listeners, with the ids of her two rehearsals.
pub data Anyons { ann: TestClient, audience: Audience, first: Text, second: Text }

pub fn two_drafts() -> Anyons {
  ann = joined("ann")
  first = ann.send(Server.talks.create(sample_outline()))
  second = ann.send(Server.talks.rehearse_again(first, reworked_outline()))
  Anyons { ann, audience: new_audience(ann, 8), first, second }
}

pub fn two_finished(later_reports: List<Report> = second_audience()) -> Anyons {
  anyons = two_drafts()
  anyons.audience.hear_and_close(anyons.first, first_audience())
  anyons.audience.hear_and_close(anyons.second, later_reports)
  anyons
}

test "a comparison has just the two rehearsals' findings, and only their speaker gets it" {
  play(() => {
    Anyons { ann, audience, first, second } = two_finished()
    comparing = Server.comparisons.get(second, first)
    expect ann.send(comparing) == Comparison {
      earlier: Rehearsal {
        number: 1,
        outline: sample_outline(),
        found: ann.send(Server.results.get(first)),
      },
      later: Rehearsal {
        number: 2,
        outline: reworked_outline(),
        found: ann.send(Server.results.get(second)),
      },
    }

    expect anonymous().send(comparing) fails e and e.kind is :signed_out
    for other in [copy audience.listeners[0], signed_in("admin")] {
      expect other.send(comparing) fails e and e.kind is :forbidden
      expect other.send(Server.comparisons.choices(second)) fails e and e.kind is :forbidden
    }
  })
}

test "it's refused if either rehearsal is open with five reports, or closed with four" {
  (unfinished, is_open) = (each(0, 1), each(false, true))
  play(() => {
    Anyons { ann, audience, first, second } = two_drafts()
    ids = [copy first, copy second]
    audience.hear_and_close(ids[1 - unfinished], first_audience())
    if is_open {
      audience.hear(ids[unfinished], first_audience()[..5])
    } else {
      audience.hear_and_close(ids[unfinished], first_audience()[..4])
    }

    expect ann.post_call(Server.comparisons.get(second, first)).status() == [404, 403][unfinished]
  })
}

test "a rehearsal isn't compared with itself, a later one, or a talk from another series" {
  play(() => {
    Anyons { ann, audience, first, second } = two_finished()
    apart = ann.send(Server.talks.create(sample_outline()))
    audience.hear_and_close(apart, first_audience())
    for (id, earlier_id) in [
      (second[..], second[..]),
      (first, second),
      (apart, first),
      (second, "missing"),
    ] {
      expect ann.send(Server.comparisons.get(id, earlier_id)) fails e and e.kind is :not_found
    }
  })
}

test "a comparison doesn't tell the speaker whether a listener came both times" {
  set_time_limit(5m)
  two_worlds.run(play, worlds => {
    Anyons { ann, audience, first, second } = two_drafts()
    listeners = audience.listeners
    audience.hear_and_close(first, first_audience()[..5])
    audience.hear(second, second_audience()[..4])
    report = sending(second, second_audience()[4], outline: reworked_outline())
    _ = worlds.secretly_either(
      owner: copy listeners[4],
      outsiders: [copy ann],
      () => listeners[4].post_call(report),
      () => listeners[5].post_call(report),
    )

    ann.send(closing(second))
    _ = ann.send(Server.comparisons.get(second, first))
  })
}
