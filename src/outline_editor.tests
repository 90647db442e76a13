// Scenes in which a speaker writes and edits an outline.
import test_tabs { css }
import server/scenarios { wait }
import ../share/outline { sample_outline }
import ./account { joined }
import ./main { play }
import ./talks

with scenarios, test_tabs

test "a speaker types an outline in one go, and saves it once though the reply is lost" {
  play(() => {
    ann = joined("ann")
    tab = ann.open_tab("/")
    tab.click("New talk")
    tab.type("Title", "Anyons")
    tab.type("Title of section 1", "Motivation")
    tab.press("enter")
    expect tab.is_focused("Title of section 2")
    tab.type("Title of section 2", "Braiding")
    tab.type("Minutes of section 2", "12")
    expect tab.is_visible("17 min in all")

    tab.set_network(:lost_reply(1))
    tab.click("Save draft")
    wait(45s)
    expect tab.is_visible("ann · Mar 1, 2027 · 17 min")
    expect tab.texts(css(".sections li")) == ["1 Motivation 0–5 min", "2 Braiding 5–17 min"]
    expect ann.send(Server.talks.overview()).mine.size == 1
  })
}

test "a speaker removes one section and moves another" {
  play(() => {
    ann = joined("ann")
    tab = ann.open_tab("/talks/{ann.send(Server.talks.create(sample_outline()))}")
    tab.click("Edit")
    tab.click("Remove section 2")
    tab.press_in("Move section 1", "space")
    tab.press("down")
    tab.press("space")
    tab.click("Save")
    expect tab.texts(css(".sections li"))
      == ["1 Results 0–8 min", "2 Motivation 8–12 min", "3 Outlook 12–14 min"]
  })
}

test "a section or a talk that's too long is explained, and what was typed stays" {
  play(() => {
    ann = joined("ann")
    tab = ann.open_tab("/talks/{ann.send(Server.talks.create(sample_outline()))}/edit")
    tab.type("Minutes of section 1", "61")
    tab.click("Save")
    expect tab.is_visible("Enter 1 to 60.")

    for number in 1..=3 { tab.type("Minutes of section {number}", "60") }
    tab.click("Save")
    expect tab.is_visible("A talk can last up to 180 minutes.")
    expect tab.is_visible("182 min in all")
  })
}

test "an edit doesn't silently overwrite one from another device" {
  play(() => {
    ann = joined("ann")
    id = ann.send(Server.talks.create(sample_outline()))
    laptop = ann.open_tab("/talks/{id}/edit")
    phone = ann.open_tab("/talks/{id}/edit", browser: "phone")
    laptop.type("Title", "Bosons")
    phone.type("Title", "Quarks")
    laptop.click("Save")
    phone.click("Save")
    expect phone.has_text(css("form"), "This changed to “Bosons” while you were editing")
    expect ann.send(Server.talks.get(id)).outline.title == "Bosons"
  })
}

test "an unsaved outline outlasts a reload, but not Cancel" {
  play(() => {
    tab = joined("ann").open_tab("/new")
    tab.type("Title of section 1", "Motivation")
    tab.click("Add a section")
    tab.type("Title of section 2", "Braiding")
    wait(2s)
    tab.reload()
    expect tab.value("Title of section 2") == "Braiding"

    tab.click("Cancel")
    tab.click("New talk")
    expect tab.value("Title of section 1") == "" and tab.is_visible("5 min in all")
  })
}
