// Scenes in which some people add as many talks as they can.
import server/scenarios { TestClient }
import ../share/outline { Title, sample_outline }
import ./account { joined }
import ./main { play }
import ./stages { opened_talk }
import ./talks

with scenarios

// Goes on whether or not a talk is refused.
fn try_to_open(speaker: TestClient, count: Int) {
  for _ in 0..count {
    id = speaker.send(Server.talks.create(sample_outline("Junk")))
    _ = speaker.post_call(Server.stages.open(id))
  }
}

fn waiting_for(listener: TestClient) -> List<Text> {
  listener.send(Server.talks.overview()).to_report_on.map(talk => Text(talk.outline.title))
}

test "one speaker can't bury a real talk on everyone's first screen" {
  play(() => {
    _ = opened_talk(joined("ann"))
    try_to_open(joined("eve"), 101)
    expect waiting_for(joined("bo")) == List.filled(20, Text("Junk")) + ["Anyons"]
  })
}

test "nor can several make that screen too large to load" {
  play(() => {
    for number in 0..6 { try_to_open(joined("eve{number}"), 20) }
    _ = opened_talk(joined("ann"))
    expect waiting_for(joined("bo")) == ["Anyons"] + List.filled(99, Text("Junk"))
  })
}

test "one speaker can't add talks without end" {
  play(() => {
    eve = joined("eve")
    for _ in 0..300 { _ = eve.send(Server.talks.create(sample_outline())) }
    expect eve.send(Server.talks.create(sample_outline())) fails e and e.kind is :forbidden
  })
}
