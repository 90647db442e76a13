import server/scenarios { anonymous, kill, start }
import ../share/outline { sample_outline }
import ./account { joined }
import ./main { play }

with scenarios

test "a talk is added once, even if it's sent again after the server is killed" {
  play(() => {
    same_call = joined("ann").with_header("idempotency-key", "k1")
    id = same_call.send(Server.talks.create(sample_outline()))
    kill()
    start([])
    expect same_call.send(Server.talks.create(sample_outline())) == id
  })
}

test "a visitor can't add a talk" {
  play(() => {
    expect anonymous().send(Server.talks.create(sample_outline())) fails e and e.kind is :signed_out
  })
}
