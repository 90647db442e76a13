import tasks
import test_tabs { css }
import time
import server/scenarios { TestClient, anonymous, kill, start }
import server/two_worlds
import ../share/outline { Outline, Section, Sections, sample_outline }
import ../share/report { Report }
import ./account { joined, signed_in }
import ./main { play }
import ./reports { reporting, sending }
import ./stages { audience_of, deleting, opened_talk }
import ./talks

with scenarios

fn again(speaker: TestClient, id: Str) -> Text {
  speaker.send(Server.talks.rehearse_again(id, sample_outline()))
}

fn numbers(speaker: TestClient, ids: [Str]) -> List<Text> {
  ids.map(id => match speaker.send(Server.talks.get(id)).place {
    some(place) => "{place.number} of {place.count}"
    none => "none"
  })
}

test "the speaker's screens number rehearsals as they were added, and a listener's don't"
    with test_tabs {
  play(() => {
    ann = joined("ann")
    (first, _) = (opened_talk(ann), opened_talk(ann, title: "Bosons"))
    _ = audience_of(first, 1)
    tab = ann.open_tab("/talks/{first}")
    expect tab.count(css(".rehearsal-number")) == 0
    tab.click("Rehearse again")
    expect tab.is_visible("Rehearsal 2 of 2")

    long_ago = Outline { ..sample_outline("Old"), date: time.Date.parse("1999-12-31") else never }
    ann.send(Server.stages.open(ann.send(Server.talks.rehearse_again(first, long_ago))))
    tab.click("Save")
    expect tab.is_visible("Rehearsal 2 of 3")
    tab.click("Talks")
    expect tab.texts(css("#mine h3, #mine .rehearsal-number")) == [
      "Anyons", "Rehearsal 2 of 3", "Bosons", "Anyons", "Rehearsal 1 of 3", "Old",
      "Rehearsal 3 of 3",
    ]

    for address in [Text("/"), "/talks/{first}"] {
      screen = signed_in("listener0").open_tab(address).screen()
      expect screen.contains("Anyons") and not screen.contains("Rehears")
    }
  })
}

test "whichever rehearsal is deleted, the rest are renumbered and stay linked" {
  deleted = each(0..3)
  play(() => {
    ann = joined("ann")
    var ids: List<Text> = [ann.send(Server.talks.create(sample_outline()))]
    for i in 0..2 { ids.push(again(ann, ids[i])) }
    ann.send(deleting(ids.remove(deleted), :draft))
    kill()
    start([])
    expect numbers(ann, [ids[0], ids[1]]) == ["1 of 2", "2 of 2"]

    ann.send(deleting(ids[0], :draft))
    expect numbers(ann, [ids[1]]) == ["none"]
    next = again(ann, ids[1])
    expect numbers(ann, [ids[1], next]) == ["1 of 2", "2 of 2"]
  })
}

test "rehearsals that are added at once each get a number of their own" {
  play(() => {
    ann = joined("ann")
    first = opened_talk(ann)
    ids = simulate(only: [], () => tasks.map_index(3, _ => again(ann, first)))
    expect numbers(ann, ids.map(id => id[..])).sorted() == ["2 of 4", "3 of 4", "4 of 4"]
  })
}

test "nobody else can add a talk to a speaker's series" {
  play(() => {
    ann = joined("ann")
    first = opened_talk(ann)
    draft = again(ann, first)
    for other in [joined("bo"), signed_in("admin")] {
      expect again(other, first) fails e and e.kind is :forbidden
      expect again(other, draft) fails e and e.kind is :not_found
      expect other.send(Server.talks.overview()).mine.is_empty()
    }

    expect numbers(ann, [first, draft]) == ["1 of 2", "2 of 2"]
  })
}

test "nothing that a listener is sent changes when a third rehearsal is added as a draft" {
  set_time_limit(5m)
  two_worlds.run(play, worlds => {
    (ann, bo, admin) = (joined("ann"), joined("bo"), signed_in("admin"))
    first = opened_talk(ann)
    second = again(ann, first)
    ann.send(Server.stages.open(second))
    for id in [copy first, copy second] { _ = bo.send(reporting(id, :outsider, [(3, 6)])) }
    _ = worlds.secretly(
      owner: ann,
      outsiders: [bo, admin, anonymous()],
      () => ann.post_call(Server.talks.rehearse_again(second, sample_outline())),
    )
  })
}

// The editor gives each added section a random id, so ids that two talks share would link them.
test "a listener can't tell a next rehearsal from a talk that was typed in again" {
  set_time_limit(5m)
  two_worlds.run(play, worlds => {
    (ann, bo) = (joined("ann"), joined("bo"))
    first = opened_talk(ann)
    sections = sample_outline().sections.map(section => Section { ..section, id: section.id + 70 })
    retyped = Outline { ..sample_outline(), sections: Sections(sections) }
    _ = worlds.secretly_either(
      owner: copy ann,
      outsiders: [copy bo],
      () => ann.post_call(Server.talks.rehearse_again(first, sample_outline())),
      () => ann.post_call(Server.talks.create(retyped)),
    )

    second = copy ann.send(Server.talks.overview()).mine[0].id
    ann.send(Server.stages.open(second))

    // Nor can he try out a guess at the ids.
    _ = bo.send(sending(second, Report { background: :outsider }, outline: retyped))
  })
}
