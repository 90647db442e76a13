// Scenes in which a listener marks a talk. Its sections begin at minutes 0, 4, 10 and 18.
import test_tabs { BrowserTab, css }
import server/scenarios { TestClient, wait }
import ../share/report { Report }
import ../share/stretches { spans }
import ./account { joined }
import ./main { play }
import ./reports { saved_report }
import ./stages { opened_talk }

with scenarios, test_tabs

fn cell(minute: Int) -> Text { "Lost from minute {minute} to {minute + 1}" }

fn marked_minutes(tab: BrowserTab) -> List<Int> {
  List
    .filled_by(20, minute => minute)
    .filter(minute => tab.attribute(cell(minute), "aria-pressed") == "true")
}

// Returns Bo, the id of Ann's talk, and the tab in which Bo has it open.
fn listening() -> (TestClient, Text, BrowserTab) {
  (id, bo) = (opened_talk(joined("ann")), joined("bo"))
  tab = bo.open_tab("/talks/{id}")
  (bo, id, tab)
}

test "a listener ticks a section, presses some minutes, and sends that as joined stretches" {
  play(() => {
    (bo, id, tab) = listening()
    tab.click("Lost for all of 2, Braiding")
    for minute in [10, 3, 19, 6] { tab.click(cell(minute)) }
    expect marked_minutes(tab) == [3, 4, 5, 7, 8, 9, 10, 19]
    expect not tab.is_checked("Lost for all of 2, Braiding")

    tab.click("No, I'm an outsider")
    tab.set_network(each(:ok, :lost_reply(1)))
    tab.click("Send report")
    wait(45s)
    expect saved_report(bo, id)
      == Report { background: :outsider, stretches: spans([(3, 6), (7, 11), (19, 20)]) }

    tab.reload()
    expect marked_minutes(tab) == [3, 4, 5, 7, 8, 9, 10, 19]
    expect tab.is_checked("No, I'm an outsider")
  })
}

fn drag(tab: BrowserTab, from: Int, to: Int) {
  tab.hover(cell(from))
  tab.pointer_down()
  tab.point_at(cell(to), 10.0, 10.0)
  tab.pointer_up()
}

test "a drag marks across sections, and one that begins on a mark rubs out" {
  play(() => {
    (_, _, tab) = listening()
    drag(tab, 11, 2)
    expect marked_minutes(tab) == [2, 3, 4, 5, 6, 7, 8, 9, 10, 11]
    expect tab.is_checked("Lost for all of 2, Braiding")
    drag(tab, 5, 8)
    tab.click(cell(2))
    expect marked_minutes(tab) == [3, 4, 9, 10, 11]
  })
}

test "a finger marks by sliding along a section" {
  play(() => {
    (_, _, tab) = listening()
    tab.finger_down(cell(5), 10.0, 10.0)
    tab.finger_move(cell(8), 10.0, 10.0)
    tab.finger_up()
    tab.tap(cell(1))
    expect marked_minutes(tab) == [1, 5, 6, 7, 8]
  })
}

test "the keys reach every minute" {
  play(() => {
    (_, _, tab) = listening()
    tab.press_in(cell(4), "left")
    tab.press("space")
    tab.press_in(cell(18), "right")
    tab.press("right")
    tab.press("enter")
    expect marked_minutes(tab) == [3, 19]
  })
}

test "a listener has to say whether they work in the field, but needn't have been lost" {
  play(() => {
    (bo, id, tab) = listening()
    tab.click("Send report")
    expect saved_report(bo, id) is none
    tab.click("Yes, I'm a specialist")
    tab.click("Send report")
    expect saved_report(bo, id) == Report { background: :specialist }
  })
}
