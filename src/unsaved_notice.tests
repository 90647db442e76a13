// Scenes in which a second tab quotes what was typed in the first.
import test_tabs { BrowserTab }
import server/scenarios { TestClient, wait }
import ../share/outline { sample_outline }
import ./account { joined }
import ./main { play }
import ./stages { opened_talk }
import ./talks

with scenarios, test_tabs

// The lines of the notice that another tab at the same address shows.
fn quoted_from(tab: BrowserTab, person: TestClient) -> List<Text> {
  wait(2s)
  screen = person.open_tab(tab.address()).screen()
  rest = screen.cut_text("You typed this in another tab, and it hasn't been saved.\n").1
  (rest else panic("there should be a notice")).cut_text("[Continue here]").0
    .lines()
    .map(line => Text(line))
}

fn editing(ann: TestClient) -> BrowserTab {
  ann.open_tab("/talks/{ann.send(Server.talks.create(sample_outline()))}/edit")
}

test "the notice of unsaved minutes has just those, and the talk's length" {
  play(() => {
    ann = joined("ann")
    tab = editing(ann)
    tab.type("Minutes of section 2", "9")
    expect quoted_from(tab, ann) == ["Minutes of section 2", "9", "Length", "23 min in all"]
  })
}

type Change = title | date | section_title | adds | removes | marks | background

test "whatever was changed, in either form, the notice has only a few labels and their entries" {
  change = each(Change.all)
  play(() => {
    ann = joined("ann")
    person = if change is :marks | :background { joined("bo") } else { ann }
    tab = if change is :marks | :background {
      person.open_tab("/talks/{opened_talk(ann)}")
    } else {
      editing(ann)
    }

    match change {
      :title => tab.type("Title", "Bosons")
      :date => tab.type("Date", "2027-03-09")
      :section_title => tab.type("Title of section 2", "Fusion")
      :adds => tab.click("Add a section")
      :removes => tab.click("Remove section 1")
      :marks => tab.click("Lost for all of 2, Braiding")
      :background => tab.click("No, I'm an outsider")
    }

    lines = quoted_from(tab, person)
    expect lines.size <= 4 and lines.all(line => line.size <= 30)
  })
}
