// Scenes in which a listener marks a talk. Its sections begin at minutes 0, 4, 10 and 18.
// Those in which the sections change under the marks are in unsent_marks.tests.
import test_tabs { BrowserTab, css }
import server/scenarios { wait }
import ../share/report { Report }
import ../share/stretches { Stretch, spans }
import ./helpers/listening { Seminar, cell, listening, marked_minutes, seminar }
import ./main { play }
import ./reports { saved_report }
import ./stages { closing }
import ./talks

with scenarios, test_tabs

test "a listener ticks a section, presses some minutes, and sends that as joined stretches" {
  play(() => {
    (Seminar { bo, id, .. }, tab) = listening()
    tab.click("Lost for all of 2, Braiding")
    for minute in [10, 3, 19, 6] { tab.click(cell(minute)) }
    expect marked_minutes(tab) == [3, 4, 5, 7, 8, 9, 10, 19]
    expect not tab.is_checked("Lost for all of 2, Braiding")

    tab.click("No, I'm an outsider")
    tab.set_network(each(:ok, :lost_reply(1)))
    tab.click("Send report")
    wait(45s)
    expect saved_report(bo, id)
      == Report { background: :outsider, stretches: spans([(3, 6), (7, 11), (19, 20)]) }

    tab.reload()
    expect marked_minutes(tab) == [3, 4, 5, 7, 8, 9, 10, 19]
    expect tab.is_checked("No, I'm an outsider")
  })
}

fn drag(tab: BrowserTab, from: Int, to: Int) {
  tab.hover(cell(from))
  tab.pointer_down()
  tab.point_at(cell(to), 10.0, 10.0)
  tab.pointer_up()
}

test "a drag marks across sections, and one that begins on a mark rubs out" {
  play(() => {
    (_, tab) = listening()
    drag(tab, 11, 2)
    expect marked_minutes(tab) == [2, 3, 4, 5, 6, 7, 8, 9, 10, 11]
    expect tab.is_checked("Lost for all of 2, Braiding")
    drag(tab, 5, 8)
    tab.click(cell(2))
    expect marked_minutes(tab) == [3, 4, 9, 10, 11]
  })
}

test "a finger marks by sliding along a section" {
  play(() => {
    (_, tab) = listening()
    tab.finger_down(cell(5), 10.0, 10.0)
    tab.finger_move(cell(8), 10.0, 10.0)
    tab.finger_up()
    tab.tap(cell(1))
    expect marked_minutes(tab) == [1, 5, 6, 7, 8]
  })
}

test "the keys reach every minute" {
  play(() => {
    (_, tab) = listening()
    tab.press_in(cell(4), "left")
    tab.press("space")
    tab.press_in(cell(18), "right")
    tab.press("right")
    tab.press("enter")
    expect marked_minutes(tab) == [3, 19]
  })
}

test "a listener has to say whether they work in the field, but needn't have been lost" {
  play(() => {
    (Seminar { bo, id, .. }, tab) = listening()
    tab.click("Send report")
    expect tab.is_visible("Say whether you work in this field.") and saved_report(bo, id) is none
    tab.click("Yes, I'm a specialist")
    tab.click("Send report")
    expect saved_report(bo, id) == Report { background: :specialist }
  })
}

test "a listener's stretches are read back in words, and each can have a reason" {
  play(() => {
    (Seminar { bo, id, .. }, tab) = listening()
    expect tab.has_text(css(".tally"), "you followed the whole talk")
    for minute in [0, 6, 7, 8, 9, 19] { tab.click(cell(minute)) }
    expect tab.texts(css(".stretches p")) == [
      "Lost at the start of “Motivation”, and back 1 min later.",
      "Lost 2 min into “Braiding”, and back at the start of “Results”.",
      "Lost 1 min into “Outlook”, until the end.",
    ]
    expect tab.is_visible("You missed 6 of 20 min.")

    tab.type("Reason for minutes 6 to 10", "Too fast")
    tab.click("Unmark minutes 0 to 1")
    tab.click("No, I'm an outsider")
    tab.click("Send report")
    expect saved_report(bo, id)?.stretches
      == [Stretch { from: 6, to: 10, reason: :too_fast }, Stretch { from: 19, to: 20 }]
  })
}

test "a listener changes their report and then withdraws it, and is told where it stands" {
  play(() => {
    (Seminar { bo, id, .. }, tab) = listening()
    tab.click("No, I'm an outsider")
    expect tab.is_visible("Not sent yet")
    tab.click("Send report")
    expect tab.is_visible("Sent")

    tab.click("Talks")
    expect tab.texts(css("#reported-on h3")) == ["Anyons"]
    expect tab.is_visible("No talk is waiting for your report.")
    tab.click("Anyons")
    tab.click(cell(7))
    expect tab.is_visible("Changes not saved")
    tab.click("Save changes")
    expect tab.is_visible("Sent") and saved_report(bo, id)?.stretches == spans([(7, 8)])

    tab.click("Withdraw")
    tab.click("Withdraw it")
    expect saved_report(bo, id) is none
    expect tab.is_visible("Not sent yet") and marked_minutes(tab).is_empty()
  })
}

test "withdrawing clears unsaved changes too, and the next report goes through" {
  play(() => {
    (Seminar { bo, id, .. }, tab) = listening()
    tab.click("No, I'm an outsider")
    tab.click("Send report")
    tab.click(cell(7))
    tab.click("Withdraw")
    tab.click("Withdraw it")
    wait(2s)

    tab.click("Yes, I'm a specialist")
    tab.click(cell(9))
    tab.click("Send report")
    expect saved_report(bo, id) == Report { background: :specialist, stretches: spans([(9, 10)]) }
  })
}

test "marks that haven't been sent outlast a reload, and a missing answer is pointed out" {
  play(() => {
    (Seminar { bo, id, .. }, tab) = listening()
    for minute in [5, 6] { tab.click(cell(minute)) }
    tab.click("Send report")
    expect saved_report(bo, id) is none and tab.is_focused("Yes, I'm a specialist")
    wait(2s)
    tab.reload()
    expect marked_minutes(tab) == [5, 6]
    tab.click("No, I'm an outsider")
    tab.click("Send report")
    expect saved_report(bo, id)?.stretches == spans([(5, 7)])
  })
}

test "marks from a phone don't silently replace those that were just sent from a laptop" {
  play(() => {
    (Seminar { bo, id, .. }, laptop) = listening()
    phone = bo.open_tab("/talks/{id}", browser: "phone")
    for tab in [laptop, phone] { tab.click("No, I'm an outsider") }
    laptop.click(cell(2))
    phone.click(cell(12))
    laptop.click("Send report")
    wait(15s)
    phone.click("Save changes")
    expect phone.has_text(css("aside"), "This changed while you were editing.")
    expect saved_report(bo, id)?.stretches == spans([(2, 3)])
    phone.click("Keep mine")
    phone.click("Save changes")
    expect saved_report(bo, id)?.stretches == spans([(12, 13)])
  })
}

test "a listener's card follows their report, which they can still read once the talk is closed" {
  play(() => {
    Seminar { ann, bo, id } = seminar()
    (tab, status) = (bo.open_tab("/"), css(".card .status"))
    expect tab.texts(status) == ["Say where you got lost"]
    tab.click("Anyons")
    for minute in 5..8 { tab.click(cell(minute)) }
    tab.type("Reason for minutes 5 to 8", "Too fast")
    tab.click("No, I'm an outsider")
    tab.click("Send report")
    tab.click("Talks")
    expect tab.texts(status) == ["Sent, and you can still change it"]

    tab.click("Anyons")
    tab.click("Withdraw")
    tab.click("Cancel")
    expect ann.send(Server.talks.get(id)).my_part == :speaker(1)

    ann.send(closing(id, has_enough_reports: false))
    tab.visit("/")
    expect tab.texts(status) == ["Closed"]
    tab.click("Anyons")
    expect tab.is_visible("You missed 3 of 20 min.")
    expect tab.texts(css(".stretches p"))
      == ["Lost 1 min into “Braiding”, and back 3 min later. Too fast"]
  })
}
