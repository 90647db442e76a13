// Scenes in which a speaker reworks a talk, with hints from an earlier rehearsal.
import test_tabs { BrowserTab, css }
import server/scenarios { wait }
import ../share/findings { first_audience, second_audience }
import ../share/outline { sample_outline }
import ../share/report { Report }
import ../share/stretches { spans }
import ./account { joined, signed_in }
import ./comparisons { Anyons, two_drafts, two_finished }
import ./main { play }
import ./reports { reporting }
import ./stages { finished_talk, new_audience }
import ./talks

with scenarios, test_tabs

// Each row's number, and its hint if it has one.
fn hints(tab: BrowserTab) -> List<Text> { tab.texts(css(".section-number, .hint")) }

const motivation_hint: Text = "Lost nobody in rehearsal 1"
const braiding_hint: Text = "Rank 1 in rehearsal 1, costing 3.0 min a listener"
const results_hint: Text = "Rank 2 in rehearsal 1, costing 0.6 min a listener"
const outlook_hint: Text = "Rank 3 in rehearsal 1, costing 0.3 min a listener"

// Ann finishes her first rehearsal, and chooses "Rehearse again".
fn reworking() -> (Anyons, BrowserTab) {
  ann = joined("ann")
  (first, audience) = (ann.send(Server.talks.create(sample_outline())), new_audience(ann, 8))
  audience.hear_and_close(first, first_audience())
  tab = ann.open_tab("/talks/{first}")
  tab.click("Rehearse again")
  second = copy ann.send(Server.talks.overview()).mine[0].id
  (Anyons { ann, audience, first, second }, tab)
}

test "a section keeps its hint when it's renamed, retimed or moved, and an added one has none" {
  play(() => {
    (_, tab) = reworking()
    tab.type("Title of section 2", "Braiding in pictures")
    tab.type("Minutes of section 2", "7")
    tab.click("Remove section 4")
    tab.click("Add a section")
    tab.type("Title of section 4", "Toy model")
    expect hints(tab) == ["1", motivation_hint, "2", braiding_hint, "3", results_hint, "4"]

    tab.press_in("Move section 3", "space")
    for key in ["up", "up", "space"] { tab.press(key) }
    moved = hints(tab)
    expect moved == ["1", results_hint, "2", motivation_hint, "3", braiding_hint, "4"]
    tab.click("Save")
    tab.click("Edit")
    expect hints(tab) == moved
  })
}

test "a section that's added under a removed one's title is new" {
  play(() => {
    (anyons, tab) = reworking()
    tab.click("Remove section 3")
    tab.click("Add a section")
    tab.type("Title of section 4", "Results")
    expect hints(tab) == ["1", motivation_hint, "2", braiding_hint, "3", outlook_hint, "4"]

    tab.click("Save")
    anyons.audience.hear_and_close(anyons.second, List.filled(5, Report { background: :outsider }))
    tab.reload()
    tab.click("Compare with rehearsal 1")
    expect tab.texts(css(".comparison tbody tr"))[3..5]
      == ["Results New 0.0 (0 of 5)", "Results 0.6 (2 of 8) Cut"]
  })
}

test "there are no hints from a rehearsal that was closed with four reports, or from a later one" {
  is_first_edited = each(false, true)
  play(() => {
    anyons = two_drafts()
    if is_first_edited {
      anyons.audience.hear_and_close(anyons.second, second_audience())
    } else {
      anyons.audience.hear_and_close(anyons.first, first_audience()[..4])
    }

    id = if is_first_edited { anyons.first } else { anyons.second }
    expect anyons.ann.send(Server.comparisons.latest_before(id)) is none
    expect hints(anyons.ann.open_tab("/talks/{id}/edit")) == ["1", "2", "3", "4"]
  })
}

test "hints come from the latest finished rehearsal, whichever was copied, and only to its speaker" {
  play(() => {
    Anyons { ann, audience, first, second } = two_finished()
    third = ann.send(Server.talks.rehearse_again(first, sample_outline()))
    expect hints(ann.open_tab("/talks/{third}/edit")) == [
      "1",
      "Lost nobody in rehearsal 2",
      "2",
      "Rank 1 in rehearsal 2, costing 1.2 min a listener",
      "3",
      "Rank 2 in rehearsal 2, costing 0.8 min a listener",
      "4",
    ]

    for other in [copy audience.listeners[0], signed_in("admin")] {
      expect other.send(Server.comparisons.latest_before(second)) fails e and e.kind is :forbidden
    }
  })
}

test "a section whose cost rounds to nothing isn't said to have lost nobody" {
  play(() => {
    ann = joined("ann")
    lost = Report { background: :outsider, stretches: spans([(0, 1)]) }
    first = finished_talk(ann, List.filled(20, Report { background: :outsider }) + [lost])
    second = ann.send(Server.talks.rehearse_again(first, sample_outline()))
    expect hints(ann.open_tab("/talks/{second}/edit"))[1]
      == "Rank 1 in rehearsal 1, costing 0.0 min a listener"
  })
}

// The namesake is finished, and has the same title and sections, but isn't a rehearsal of this
// talk. So it mustn't be numbered with the others, or give the hints.
test "a timed run that's kept is the next rehearsal, and a talk of the same name stays apart" {
  play(() => {
    (anyons, tab) = reworking()
    namesake = anyons.ann.send(Server.talks.create(sample_outline()))
    anyons.audience.hear_and_close(namesake, first_audience()[..5])
    tab.click("Time it as I speak")
    anyons.ann.send(Server.stages.open(anyons.second))
    _ = joined("bo").send(reporting(anyons.second, :outsider, [(5, 8)]))
    for button in [
      "Next: Braiding",
      "Next: Results",
      "Next: Outlook",
      "Finish",
      "Keep as a new draft",
    ] {
      wait(5s)
      tab.click(button)
    }

    expect tab.is_visible("Rehearsal 3 of 3")
    tab.click("Edit")
    expect hints(tab)
      == ["1", motivation_hint, "2", braiding_hint, "3", results_hint, "4", outlook_hint]
    expect anyons.ann.send(Server.talks.get(namesake)).place is none
  })
}
