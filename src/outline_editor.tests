// Scenes in which a speaker writes and edits an outline.
import test_tabs { css }
import server/scenarios { wait }
import ../share/outline { sample_outline }
import ./account { joined }
import ./helpers/detours { Detour }
import ./main { play }
import ./talks

with scenarios, test_tabs

test "a speaker types an outline in one go, and saves it once though the reply is lost" {
  play(() => {
    ann = joined("ann")
    tab = ann.open_tab("/")
    tab.click("New talk")
    tab.type("Title", "Anyons")
    tab.type("Title of section 1", "Motivation")
    tab.press("enter")
    expect tab.is_focused("Title of section 2")
    tab.type("Title of section 2", "Braiding")
    tab.type("Minutes of section 2", "12")
    expect tab.is_visible("17 min in all")

    tab.set_network(:lost_reply(1))
    tab.click("Save draft")
    wait(45s)
    expect tab.is_visible("ann · Mar 1, 2027 · 17 min")
    expect tab.texts(css(".sections li")) == ["1 Motivation 0–5 min", "2 Braiding 5–17 min"]
    expect ann.send(Server.talks.overview()).mine.size == 1
  })
}

test "a speaker removes one section and moves another" {
  play(() => {
    ann = joined("ann")
    tab = ann.open_tab("/talks/{ann.send(Server.talks.create(sample_outline()))}")
    tab.click("Edit")
    tab.click("Remove section 2")
    tab.press_in("Move section 1", "space")
    tab.press("down")
    tab.press("space")
    tab.click("Save")
    expect tab.texts(css(".sections li"))
      == ["1 Results 0–8 min", "2 Motivation 8–12 min", "3 Outlook 12–14 min"]
  })
}

test "a section or a talk that's too long is explained, and what was typed stays" {
  play(() => {
    ann = joined("ann")
    tab = ann.open_tab("/talks/{ann.send(Server.talks.create(sample_outline()))}/edit")
    tab.type("Minutes of section 1", "61")
    tab.click("Save")
    expect tab.is_visible("Enter 1 to 60.")

    for number in 1..=3 { tab.type("Minutes of section {number}", "60") }
    tab.click("Save")
    expect tab.is_visible("A talk can last up to 180 minutes.")
    expect tab.is_visible("182 min in all")
  })
}

test "an edit doesn't silently overwrite one from another device" {
  play(() => {
    ann = joined("ann")
    id = ann.send(Server.talks.create(sample_outline()))
    laptop = ann.open_tab("/talks/{id}/edit")
    phone = ann.open_tab("/talks/{id}/edit", browser: "phone")
    laptop.type("Title", "Bosons")
    phone.type("Title", "Quarks")
    laptop.click("Save")
    phone.click("Save")
    expect phone.has_text(css("form"), "This changed to “Bosons” while you were editing")
    expect ann.send(Server.talks.get(id)).outline.title == "Bosons"
  })
}

test "the stopwatch fills in how long each section took" {
  play(() => {
    ann = joined("ann")
    tab = ann.open_tab("/talks/{ann.send(Server.talks.create(sample_outline()))}/edit")
    tab.click("Time it as I speak")
    wait(65s)
    tab.click("Next: Braiding")
    tab.click("Back a section")
    wait(65s)
    tab.click("Next: Braiding")
    wait(185500ms)
    tab.press("escape")
    expect tab.texts(css("[role=timer]")) == ["3:05"] and tab.is_visible("5:15 since you began")

    tab.click("Next: Results")
    wait(20s)
    tab.click("Next: Outlook")
    wait(4m)
    tab.click("Finish")
    tab.click("Save")
    expect tab.texts(css(".sections li"))
      == ["1 Motivation 0–2 min", "2 Braiding 2–5 min", "3 Results 5–6 min", "4 Outlook 6–10 min"]
  })
}

test "the stopwatch is still running after a reload" {
  play(() => {
    ann = joined("ann")
    tab = ann.open_tab("/talks/{ann.send(Server.talks.create(sample_outline()))}/edit")
    tab.click("Time it as I speak")
    wait(10m)
    tab.click("Next: Braiding")
    wait(5m)
    tab.reload()
    expect tab.is_visible("Section 2 of 4") and tab.texts(css("[role=timer]")) == ["5:00"]
  })
}

test "whatever interrupts the stopwatch, and in whichever section, it gives the same times" {
  set_time_limit(2m)
  detour = each(Detour.reloads, :goes_back, :closes_the_tab)
  (interrupted, is_new) = (each(0..2), each(false, true))
  play(() => {
    ann = joined("ann")
    var tab = ann.open_tab("/")
    tab.click("New talk")
    tab.type("Title", "Anyons")
    tab.type("Title of section 1", "Motivation")
    tab.click("Add a section")
    tab.type("Title of section 2", "Braiding")
    if not is_new {
      tab.click("Save draft")
      tab.click("Edit")
    }

    address = tab.address()
    tab.click("Time it as I speak")
    for position, button in ["Next: Braiding", "Finish"] {
      wait(3m + 4m * position)
      if position == interrupted {
        tab = detour.take_in(ann, tab, link: if is_new { "New talk" } else { "Edit" })
      }

      tab.click(button)
    }

    tab.click(if is_new { "Save draft" } else { "Save" })
    expect tab.texts(css(".sections li")) == ["1 Motivation 0–3 min", "2 Braiding 3–10 min"]
    tab.visit(address)
    expect tab.count(css("[role=timer]")) == 0
  })
}

test "an unsaved outline outlasts a reload, but not Cancel" {
  play(() => {
    tab = joined("ann").open_tab("/new")
    tab.type("Title of section 1", "Motivation")
    tab.click("Add a section")
    tab.type("Title of section 2", "Braiding")
    wait(2s)
    tab.reload()
    expect tab.value("Title of section 2") == "Braiding"

    tab.click("Cancel")
    tab.click("New talk")
    expect tab.value("Title of section 1") == "" and tab.is_visible("5 min in all")
  })
}

test "a run that's discarded doesn't come back, and another talk's editor doesn't show one" {
  play(() => {
    ann = joined("ann")
    address: Text = "/talks/{ann.send(Server.talks.create(sample_outline()))}/edit"
    tab = ann.open_tab(address)
    tab.click("Time it as I speak")
    tab.visit("/new")
    expect tab.count(css("[role=timer]")) == 0

    tab.visit(address)
    tab.click("Discard this run")
    tab.reload()
    expect tab.count(css("[role=timer]")) == 0 and tab.is_visible("20 min in all")
  })
}

test "the keyboard is at the sections when the stopwatch closes" {
  button = each("Finish", "Discard this run")
  play(() => {
    tab = joined("ann").open_tab("/new")
    tab.click("Time it as I speak")
    tab.press_in(button, "enter")
    expect tab.is_focused(css("fieldset"))
  })
}
