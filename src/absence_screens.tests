// Scenes in which a listener clears a talk away, from its card or from its screen.
import test_tabs { BrowserTab, css }
import server/scenarios { becomes_true, kill, start, wait }
import ../share/report { Report }
import ./absences { TwoTalks, two_talks }
import ./account { joined, signed_in }
import ./helpers/listening { cell, marked_minutes }
import ./main { play }
import ./reports { reporting, saved_report }
import ./stages { audience_of, closing }
import ./talks { listed_for }
import ./results

with scenarios, test_tabs

const notice = "You said that you weren't there"

fn card_button(id: Str) -> Text {
  css("[aria-describedby='title-{id}']", text: "I wasn't there")
}

// The titles that are waiting for a report, and those that have one.
fn cards(tab: BrowserTab) -> (Text, Text) {
  (tab.texts(css("#to-report-on h3")).join(" "), tab.texts(css("#reported-on h3")).join(" "))
}

test "a card's button clears its talk away on all his devices, and nobody else notices" {
  play(() => {
    TwoTalks { ann, bo, anyons, .. } = two_talks()
    others = [copy ann, joined("cy"), signed_in("admin")]
    asking = (Server.talks.overview(), Server.talks.get(anyons))
    before = others.map(other => (other.send(asking.0), other.send(asking.1)))
    (laptop, phone) = (bo.open_tab("/"), bo.open_tab("/", browser: "phone"))
    phone.resize(390, 800)
    phone.tap(card_button(anyons))
    expect phone.address() == "/" and phone.count(css("dialog[open]")) == 0
    expect cards(phone) == ("Magnons", "")
    expect becomes_true(15s, () => cards(laptop) == ("Magnons", ""))

    kill()
    start([])
    laptop.reload()
    expect cards(laptop) == ("Magnons", "") and listed_for(others[1]) == ("", "Magnons Anyons", "")
    expect others.map(other => (other.send(asking.0), other.send(asking.1))) == before
    expect ann.send(Server.talks.get(anyons)).my_part == :speaker(0)
  })
}

test "a double click clears just one talk, and the rest of a card still leads to its talk" {
  play(() => {
    TwoTalks { bo, anyons, magnons, .. } = two_talks()
    tab = bo.open_tab("/")
    tab.double_click(card_button(magnons))
    wait(2s)
    expect tab.address() == "/" and cards(tab) == ("Anyons", "")

    tab.point_at(css(".card"), 30.0, tab.bounding_box(css(".card")).height - 35.0)
    tab.pointer_down()
    tab.pointer_up()
    expect tab.address() == "/talks/{anyons}"
  })
}

test "the button fits in its card on a narrow phone" {
  play(() => {
    TwoTalks { bo, magnons, .. } = two_talks()
    _ = bo.send(reporting(magnons, :outsider, []))
    tab = bo.open_tab("/")
    tab.resize(320, 800)
    expect not tab.overflows_horizontally(css("html, .card, .card .row"))
  })
}

test "a cleared talk's screen says so, and he undoes that by a button or by reporting" {
  play(() => {
    TwoTalks { ann, bo, anyons, .. } = two_talks()
    tab = bo.open_tab("/")
    tab.click(card_button(anyons))
    tab.visit("/talks/{anyons}")
    expect tab.is_visible(notice) and not tab.is_visible("I wasn't there")
    tab.click("I was there")
    expect not tab.is_visible(notice) and listed_for(bo) == ("", "Magnons Anyons", "")

    wait(1s)
    tab.click("I wasn't there")
    expect tab.is_visible(notice) and listed_for(bo) == ("", "Magnons", "")
    tab.click("No, I'm an outsider")
    tab.click("Send report")
    expect not tab.is_visible(notice)
    tab.click("Talks")
    expect cards(tab) == ("Magnons", "Anyons")
    expect ann.open_tab("/talks/{anyons}").is_visible("1 report")
  })
}

test "he's asked before his report is taken back, and it stays gone" {
  play(() => {
    TwoTalks { ann, bo, magnons, .. } = two_talks()
    _ = audience_of(magnons, 4)
    _ = bo.send(reporting(magnons, :outsider, [(3, 6)]))
    (tab, speaker) = (bo.open_tab("/"), ann.open_tab("/talks/{magnons}"))
    tab.click(card_button(magnons))
    tab.click("Cancel")
    wait(15s)
    expect speaker.is_visible("5 reports") and cards(tab) == ("Anyons", "Magnons")

    tab.click(card_button(magnons))
    tab.click("Take it back")
    expect cards(tab) == ("Anyons", "")
    expect becomes_true(15s, () => speaker.is_visible("4 reports"))
    expect speaker.has_text(css("aside"), "You need 1 more")

    tab.visit("/talks/{magnons}")
    tab.click("I was there")
    expect tab.is_visible("Not sent yet") and marked_minutes(tab).is_empty()
    expect not tab.is_checked("No, I'm an outsider")
    tab.click("Talks")
    expect cards(tab) == ("Magnons Anyons", "")
  })
}

test "taking a report back clears its unsaved changes too, and the next report goes through" {
  (is_from_card, has_paused, is_reloaded) =
    (each(false, true), each(false, true), each(false, true))
  play(() => {
    TwoTalks { bo, magnons, .. } = two_talks()
    _ = bo.send(reporting(magnons, :outsider, [(3, 6)]))
    tab = bo.open_tab("/talks/{magnons}")
    tab.click(cell(7))
    if has_paused { wait(2s) }
    if is_from_card { tab.click("Talks") }
    tab.click(if is_from_card { card_button(magnons) } else { "I wasn't there" })
    tab.click("Take it back")
    wait(2s)
    if is_from_card { tab.visit("/talks/{magnons}") }
    tab.click("I was there")
    if is_reloaded { tab.reload() }
    expect marked_minutes(tab).is_empty() and not tab.is_checked("No, I'm an outsider")

    tab.click("Yes, I'm a specialist")
    tab.click("Send report")
    expect saved_report(bo, magnons) == Report { background: :specialist }
  })
}

test "with no report he isn't asked, so his unsent marks are kept" {
  play(() => {
    TwoTalks { bo, anyons, .. } = two_talks()
    tab = bo.open_tab("/talks/{anyons}")
    tab.click(cell(7))
    tab.click("I wasn't there")
    wait(2s)
    tab.reload()
    expect tab.is_visible(notice) and marked_minutes(tab) == [7]
  })
}

test "a report that's taken back from the talk's screen isn't in the findings" {
  play(() => {
    TwoTalks { ann, bo, magnons, .. } = two_talks()
    for number in 0..5 {
      _ = joined("listener{number}").send(reporting(magnons, :outsider, []))
    }

    _ = bo.send(reporting(magnons, :outsider, [(0, 2)]))
    tab = bo.open_tab("/talks/{magnons}")
    tab.click("I wasn't there")
    tab.click("Take it back")
    expect tab.is_visible(notice)

    ann.send(closing(magnons))
    everyone = ann.send(Server.results.get(magnons)).everyone
    expect everyone.listeners == 5 and everyone.following == List.filled(20, 5)
    expect ann.open_tab("/talks/{magnons}").has_text(css(".stats"), "100%")
  })
}

test "a screen that doesn't know of his report can't take it back until he's been asked" {
  play(() => {
    TwoTalks { bo, anyons, .. } = two_talks()
    laptop = bo.open_tab("/")
    report = bo.send(reporting(anyons, :outsider, [(3, 6)]))
    expect cards(laptop) == ("Magnons Anyons", "")
    laptop.click(card_button(anyons))
    expect laptop.has_text(css("body"), "your screen was out of date")
    expect cards(laptop) == ("Magnons", "Anyons") and saved_report(bo, anyons) == report

    wait(2s)
    laptop.click(card_button(anyons))
    expect saved_report(bo, anyons) == report
    laptop.click("Take it back")
    expect cards(laptop) == ("Magnons", "") and saved_report(bo, anyons) is none
  })
}

test "if the talk closes while he's asked, he's asked again, and told that his report stays" {
  play(() => {
    TwoTalks { ann, bo, magnons, .. } = two_talks()
    _ = audience_of(magnons, 4)
    report = bo.send(reporting(magnons, :outsider, [(3, 6)]))
    tab = bo.open_tab("/")
    tab.click(card_button(magnons))
    ann.send(closing(magnons))
    wait(15s)
    tab.click("Take it back")
    expect tab.has_text(css("body"), "your screen was out of date")
    expect cards(tab) == ("Anyons", "Magnons")

    wait(2s)
    tab.click(card_button(magnons))
    expect tab.has_text(css("dialog"), "your report can't be taken back, and still counts")
    tab.click("Clear it away")
    expect cards(tab) == ("Anyons", "") and saved_report(bo, magnons) == report
    tab.visit("/talks/{magnons}")
    expect tab.is_visible(notice) and tab.has_text(css("main"), "so your report still counts")
  })
}

test "a speaker has no such button on her own talk" {
  play(() => {
    TwoTalks { ann, anyons, .. } = two_talks()
    for address in [Text("/"), "/talks/{anyons}"] {
      screen = ann.open_tab(address).screen()
      expect screen.contains("Anyons") and not screen.contains("I wasn't there")
    }
  })
}
