// What the scenes about a listener's form share.
import test_tabs { BrowserTab }
import server/scenarios { TestClient }
import ../account { joined }
import ../stages { opened_talk }

// Ann's open talk, which Bo has been to.
pub data Seminar { ann: TestClient, bo: TestClient, id: Text }

pub fn seminar() -> Seminar {
  (ann, bo) = (joined("ann"), joined("bo"))
  Seminar { id: opened_talk(ann), ann, bo }
}

pub fn Seminar.open_form(self) -> BrowserTab { @bo.open_tab("/talks/{@id}") }

// The seminar, and a tab in which Bo has its form open.
pub fn listening() -> (Seminar, BrowserTab) {
  anyons = seminar()
  tab = anyons.open_form()
  (anyons, tab)
}

pub fn cell(minute: Int) -> Text { "Lost from minute {minute} to {minute + 1}" }

pub fn marked_minutes(tab: BrowserTab, talk_minutes: Size = 20) -> List<Int> {
  List
    .filled_by(talk_minutes, minute => minute)
    .filter(minute => tab.attribute(cell(minute), "aria-pressed") == "true")
}
