// Scenes about who gets an account.
import test_tabs { css, open_tab }
import server/scenarios { anonymous, checkpoint, consistently, start }
import ./account { joined, mailed_code, post_join, sign_in_by_form, signed_in }
import ./main { play, play_with, with_admin }
import ./people
import ./stages { opened_talk }

with scenarios

fn can_sign_in(name: Str) -> Bool {
  _ = anonymous().send(Server.account.sign_in("{name}@example.com", "a-password")) catch e {
    expect e.message == "Those details don't match an account."
    return false
  }

  true
}

fn addresses() -> List<Text> {
  signed_in("admin").send(Server.people.list()).map(person => person.email).sorted()
}

fn is_refused_as_uninvited(name: Str, code: Text?) -> Bool {
  reply = post_join(name, code)
  reply.status() == 403 and reply.contains("You need an invitation to join.")
}

test "without the setting, people get in only by invitation, under the name that staff gave them"
    with test_tabs {
  play_with(with_admin, () => {
    (tab, since) = (open_tab("/"), checkpoint())
    expect tab.is_visible("New here? Ask the institute's staff for an invitation.")
    expect not tab.is_visible("Create an account")
    expect is_refused_as_uninvited("ann+1", none)
    expect consistently(20s, () => since.outgoing_calls("MAIL").is_empty())
    expect not can_sign_in("ann+1")

    admin = signed_in("admin")
    admin.send(Server.people.invite("Cy Rao", "cy@example.com", :member))
    tab.visit("/reset#{mailed_code("cy", since)}")
    tab.type("Password", "a-password")
    tab.click("Set password")
    tab.click("Sign in with it")
    sign_in_by_form(tab, "cy", "a-password")
    expect tab.is_visible("Sign out")
    _ = opened_talk(signed_in("cy"))
    expect admin.open_tab("/").texts(css("#to-report-on li p")) == ["Cy Rao · Mar 1, 2027 · 20 min"]
    expect since.outgoing_calls("MAIL").size == 1
  })
}

test "once joining is turned off, its accounts still work, and its unused codes don't"
    with test_tabs {
  turning_off: Text = each("OPEN_JOINING=", "OPEN_JOINING=false")
  play(() => {
    (_, tab, since) = (joined("bo"), open_tab("/"), checkpoint())
    expect tab.is_visible("Create an account") and not tab.has_text(css("main"), "invitation")
    _ = post_join("di", none)
    code = mailed_code("di", since)

    start([copy turning_off])
    expect can_sign_in("bo")
    expect is_refused_as_uninvited("di", code)
    expect not can_sign_in("di") and addresses() == ["admin@example.com", "bo@example.com"]
  })
}

test "a value that isn't understood stops the server, which names the setting" {
  scenarios.run(main.main, autostart: false, () => {
    ended = scenarios.run_command("OPEN_JOINING=maybe")
    expect ended.exit_code == 2 and ended.stderr.contains("OPEN_JOINING")
  })
}
