import calls { Edit, Seen }
import server/access_test { Customer }
import server/scenarios { TestClient, anonymous }
import server/two_worlds
import ../share/outline { Title, sample_outline }
import ./absences { clearing }
import ./account { joined, signed_in }
import ./comparisons
import ./main { play }
import ./people { invited }
import ./reports { reporting }
import ./results
import ./stages { audience_of, closing, deleting, opened_talk }
import ./talks

// This fails if a user can see or change what's another's, or use what's only for staff. It finds
// each export by itself, and what the app is meant to share is listed here.
test "each route keeps users apart" with scenarios {
  set_time_limit(5m)
  access_test.run(play, set_up_users, [
    :shared("/_calls/account/join"),
    :shared("/_calls/reset/*"),
    :grants_access("/_calls/stages/open"),
    :shared_reply("/_calls/talks/overview"),         // It lists everyone's open talks.
    :shared("/_calls/talks/get"),                    // Anyone may read a talk that has been opened.
    :shared_input("/_calls/reports/*", "id"),        // Anyone may report on an open talk.
    :shared_input("/_calls/absences/*", "talk_id"),  // Or say that they weren't at it.
  ])
}

// The test above lets a `:shared` route send anything. This one plays a scene twice, changing only
// a secret, and fails if any route then sends an outsider something different.
test "only staff can tell what a member's email address is" with scenarios {
  set_time_limit(5m)
  two_worlds.run(play, worlds => {
    (admin, (bo, _)) = (signed_in("admin"), invited("bo"))
    _ = worlds.secretly_either(
      owner: admin,
      outsiders: [bo, anonymous()],
      () => admin.post_call(Server.people.invite("Ann", "ann@example.com", :member)),
      () => admin.post_call(Server.people.invite("Ann", "amy@example.com", :member)),
    )
  })
}

test "only its speaker can tell that a draft exists" with scenarios {
  set_time_limit(5m)
  two_worlds.run(play, worlds => {
    (ann, bo, admin) = (joined("ann"), joined("bo"), signed_in("admin"))
    _ = worlds.secretly(
      owner: ann,
      outsiders: [bo, admin, anonymous()],
      () => ann.post_call(Server.talks.create(sample_outline())),
    )
  })
}

test "no other listener can tell that someone has reported" with scenarios {
  set_time_limit(5m)
  two_worlds.run(play, worlds => {
    (ann, bo, cy, admin) = (joined("ann"), joined("bo"), joined("cy"), signed_in("admin"))
    id = opened_talk(ann)
    _ = worlds.secretly(
      owner: bo,
      outsiders: [copy cy, admin, anonymous()],
      () => bo.post_call(reporting(id, :outsider, [(3, 6)])),
    )

    report = cy.send(reporting(id, :specialist, []))
    cy.send(Server.reports.withdraw(id, Seen.of(report)))
  })
}

// List what a lower role may use after `except`, so that a route that's added later is refused too.
const only_for_admins = """
  /_calls/people/* except /_calls/people/list /_calls/people/invite /_calls/people/withdraw
  /_calls/people/set_disabled
  """

// This is called for each of two users, on one server. If the test can't make an export work, it
// prints a line to add here, and a release waits for that.
fn set_up_users(name: Str) -> Customer {
  (user, signed_out, admin) = (joined(name), joined("old-{name}"), signed_in("admin"))
  expect signed_out.post("/_calls/sign_out", "").status() == 204
  ((clerk, _), (leaver, leaver_id)) =
    (invited("clerk-{name}", :staff), invited("left-{name}", :staff))
  listener = joined("listener-{name}")
  use_talks(user, listener, name)
  Customer {
    people: [user, listener],
    staff: [copy admin, copy clerk],  // They may see every user's data.
    staff_only: ["/_calls/people/*"],
    refused: [(signed_out, "/_calls/account/my_name"), (clerk, only_for_admins)],
    leavers: [(leaver, admin.new_call(Server.people.set_disabled(leaver_id, true)))],
  }
}

// Makes each call whose arguments have to agree with what's saved, which the test can't guess.
fn use_talks(speaker: TestClient, listener: TestClient, name: Str) {
  title = Title.of("Talk by {name}") else never
  id = opened_talk(speaker, title)
  report = listener.send(reporting(id, :outsider, [(3, 6)]))
  listener.send(Server.reports.withdraw(id, Seen.of(report)))
  listener.send(clearing(id))
  listener.send(Server.absences.undo(id))
  audience = audience_of(id, 5, prefix: "{name}-")
  speaker.send(closing(id))
  _ = speaker.send(Server.results.get(id))

  next = speaker.send(Server.talks.rehearse_again(id, sample_outline(title)))
  speaker.send(Server.stages.open(next))
  for member in audience { _ = member.send(reporting(next, :outsider, [])) }
  speaker.send(closing(next))
  _ = speaker.send(Server.comparisons.get(next, id))
  _ = listener.send(reporting(opened_talk(speaker, title), :outsider, [(3, 6)]))

  spare = opened_talk(speaker, title)
  _ = speaker.send(
    Server.talks.update(spare, Edit.of(sample_outline(title), sample_outline(title)), run: 7)
  )
  speaker.send(closing(spare, has_enough_reports: false))
  speaker.send(deleting(spare, :closed))
}
