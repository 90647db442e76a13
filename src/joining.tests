// Scenes about who gets an account.
import tasks
import test_tabs { css, open_tab }
import server/scenarios {
  anonymous, checkpoint, consistently, last_as_reply, server_log, start, wait,
}
import ./account { joined, mailed_code, post_join, sign_in_by_form, signed_in }
import ./main { play, play_with, with_admin }
import ./people { id_of }
import ./reset
import ./stages { opened_talk }

with scenarios

fn can_sign_in(name: Str) -> Bool {
  _ = anonymous().send(Server.account.sign_in("{name}@example.com", "a-password")) catch e {
    expect e.message == "Those details don't match an account."
    return false
  }

  true
}

fn addresses() -> List<Text> {
  signed_in("admin").send(Server.people.list()).map(person => person.email).sorted()
}

fn is_refused_as_uninvited(name: Str, code: Text?) -> Bool {
  reply = post_join(name, code)
  reply.status() == 403 and reply.contains("You need an invitation to join.")
}

test "without the setting, people get in only by invitation, under the name that staff gave them"
    with test_tabs {
  play_with(with_admin, () => {
    (tab, since) = (open_tab("/"), checkpoint())
    expect tab.is_visible("New here? Ask the institute's staff for an invitation.")
    expect not tab.is_visible("Create an account")
    expect is_refused_as_uninvited("ann+1", none)
    expect consistently(20s, () => since.outgoing_calls("MAIL").is_empty())
    expect not can_sign_in("ann+1")

    admin = signed_in("admin")
    admin.send(Server.people.invite("Cy Rao", "cy@example.com", :member))
    tab.visit("/reset#{mailed_code("cy", since)}")
    tab.type("Password", "a-password")
    tab.click("Set password")
    tab.click("Sign in with it")
    sign_in_by_form(tab, "cy", "a-password")
    expect tab.is_visible("Sign out")
    _ = opened_talk(signed_in("cy"))
    expect admin.open_tab("/").texts(css("#to-report-on li p")) == ["Cy Rao · Mar 1, 2027 · 20 min"]
    expect since.outgoing_calls("MAIL").size == 1

    mail = last_as_reply(since.outgoing_calls("MAIL"))
    expect mail.header("subject") == "You're invited to “Where the Audience Got Lost”"
    expect mail.body.contains("Where the Audience Got Lost")
  })
}

test "once joining is turned off, its accounts still work, and its unused codes don't"
    with test_tabs {
  turning_off: Text = each("OPEN_JOINING=", "OPEN_JOINING=false")
  play(() => {
    (_, tab, since) = (joined("bo"), open_tab("/"), checkpoint())
    expect tab.is_visible("Create an account") and not tab.has_text(css("main"), "invitation")
    _ = post_join("di", none)
    code = mailed_code("di", since)

    start([copy turning_off])
    expect can_sign_in("bo")
    expect is_refused_as_uninvited("di", code)
    expect not can_sign_in("di") and addresses() == ["admin@example.com", "bo@example.com"]
  })
}

test "a value that isn't understood stops the server, which names the setting" {
  scenarios.run(main.main, autostart: false, () => {
    ended = scenarios.run_command("OPEN_JOINING=maybe")
    expect ended.exit_code == 2 and ended.stderr.contains("OPEN_JOINING")
  })
}

const warning = "nobody can be invited"

test "with no admin and no open joining, the server serves, and says how to let people in"
    with test_tabs {
  play_with([], () => {
    expect open_tab("/").is_visible("New here? Ask the institute's staff for an invitation.")
    [line] = server_log().filter(it => it.contains(warning)) else panic("it should say so once")
    expect line.contains(each("ADMIN_EMAIL", "ADMIN_PASSWORD", "OPEN_JOINING"))
  })
}

fn warns_at_start(settings: [Text]) -> Bool {
  since = checkpoint()
  start(settings)
  since.was_logged(warning)
}

test "that warning goes by who has an account, and not by the admin's settings" {
  play_with([], () => {
    expect not warns_at_start(["OPEN_JOINING=true"])
    _ = joined("bo")
    expect warns_at_start(["OPEN_JOINING="])

    // The role is never given to an account that's already there.
    expect warns_at_start(["ADMIN_EMAIL=bo@example.com", "ADMIN_PASSWORD=a-password"])
    expect not warns_at_start(with_admin)
    expect not warns_at_start(["ADMIN_EMAIL=", "ADMIN_PASSWORD="])
  })
}

// Returns the code in the mailed link.
fn invite(name: Str) -> Text {
  since = checkpoint()
  signed_in("admin").send(Server.people.invite(name, "{name}@example.com", :member))
  mailed_code(name, since)
}

fn sets_password(code: Str) -> Bool {
  _ = anonymous().send(Server.reset.set_password(code, "a-password")) catch e {
    expect e.kind is :invalid
    return false
  }

  true
}

test "a withdrawn invitation admits nobody, and a second one works by its own link alone"
    with test_tabs {
  play_with(with_admin, () => {
    first = invite("eve")
    office = signed_in("admin").open_tab("/people")
    office.click("Delete eve@example.com")
    expect not sets_password(first) and not can_sign_in("eve")
    expect not office.has_text(css(".list"), "eve") and addresses() == ["admin@example.com"]

    second = invite("eve")
    expect not sets_password(first) and not can_sign_in("eve")
    expect sets_password(second) and can_sign_in("eve")
  })
}

test "an invitation that's withdrawn or has expired can't be revived as a forgotten password" {
  is_withdrawn = each(true, false)
  play_with(with_admin, () => {
    (code, admin) = (invite("eve"), signed_in("admin"))
    if is_withdrawn { admin.send(Server.people.withdraw(id_of(admin, "eve"))) }
    wait(if is_withdrawn { 1h } else { 24h * 7 + 1h })
    since = checkpoint()
    anonymous().send(Server.reset.send_link("eve@example.com"))
    expect consistently(20s, () => since.outgoing_calls("MAIL").is_empty())
    expect not sets_password(code) and not can_sign_in("eve")
  })
}

test "when an invitation is used as it's withdrawn, just one of the two succeeds" {
  play_with(with_admin, () => {
    (code, admin) = (invite("eve"), signed_in("admin"))
    withdrawing = Server.people.withdraw(id_of(admin, "eve"))
    replies = simulate(only: [], () => {
      tasks.map_index(2, i => if i == 0 {
        admin.post_call(withdrawing)
      } else {
        anonymous().post_call(Server.reset.set_password(code, "a-password"))
      })
    })

    is_in = replies[1].status() == 200
    expect (replies[0].status() == 200) == not is_in and can_sign_in("eve") == is_in
  })
}
