// Plays README.md's "Try it with one talk", so change the two together.
import test_tabs { css, open_tab }
import server/scenarios
import ./account { join_by_form, sign_in_by_form }
import ./main { play_with }

with scenarios, test_tabs

const sections = [("Motivation", 4), ("Braiding", 6), ("Results", 8), ("Outlook", 2)]

const specialist = "Yes, I'm a specialist"
const outsider = "No, I'm an outsider"

test "a newcomer gets from an empty server to the curves, in one tab" {
  set_time_limit(2m)
  play_with(["OPEN_JOINING=true"], () => {
    tab = open_tab("/")
    join_by_form(tab, "ann")
    tab.click("New talk")
    tab.type("Title", "Anyons")
    for position, (title, minutes) in sections {
      if position > 0 { tab.click("Add a section") }
      tab.type("Title of section {position + 1}", title)
      tab.type("Minutes of section {position + 1}", "{minutes}")
    }

    for button in ["Save draft", "Open for reports", "Sign out"] { tab.click(button) }
    listeners: List<(Str, Str, List<Str>)> = [
      ("bo", specialist, []),
      ("cy", specialist, ["3, Results"]),
      ("di", outsider, []),
      ("ed", outsider, ["2, Braiding"]),
      ("flo", outsider, ["2, Braiding", "3, Results"]),
    ]

    for (name, background, missed) in listeners {
      join_by_form(tab, name)
      tab.click("Anyons")
      tab.click(background)
      for section in missed { tab.click("Lost for all of {section}") }
      for button in ["Send report", "Sign out"] { tab.click(button) }
    }

    sign_in_by_form(tab, "ann", "a-password")
    for button in ["Anyons", "Close and see the curves", "Close the talk"] { tab.click(button) }
    expect tab.texts(css(".legend li"))
      == ["Everyone (5) 72%", "Specialists (2) 80%", "Outsiders (3) 67%"]
    expect tab.texts(css(".ranking .section button, .ranking .cost b"))
      == ["Braiding", "20", "Results", "8"]
    expect tab.texts(css(".recoveries li"))[0] == "Outlook Section 4, 18–20 min 2 of 2 came back"
  })
}
