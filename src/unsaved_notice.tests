// Scenes in which a second tab quotes what was typed in the first.
import test_tabs { BrowserTab }
import server/scenarios { TestClient, wait }
import ../share/outline { sample_outline }
import ./account { joined }
import ./main { play }
import ./talks

with scenarios, test_tabs

// The lines of the notice that another tab at the same address shows.
fn quoted_from(tab: BrowserTab, person: TestClient) -> List<Text> {
  wait(2s)
  screen = person.open_tab(tab.address()).screen()
  rest = screen.cut_text("You typed this in another tab, and it hasn't been saved.\n").1
  (rest else panic("there should be a notice")).cut_text("\n[Continue here]").0
    .lines()
    .map(line => Text(line))
}

fn editing(ann: TestClient) -> BrowserTab {
  ann.open_tab("/talks/{ann.send(Server.talks.create(sample_outline()))}/edit")
}

test "the notice of unsaved minutes has just those, and the talk's length" {
  play(() => {
    ann = joined("ann")
    tab = editing(ann)
    tab.type("Minutes of section 2", "9")
    expect quoted_from(tab, ann) == ["Minutes of section 2", "9", "Length", "23 min in all"]
  })
}
