// Scenes that read back a comparison. The answers are worked out by hand, from `first_audience` and
// `second_audience`.
import calls { Edit }
import test_tabs { BrowserTab, css }
import server/scenarios { kill, start }
import ../share/findings { first_audience, second_audience }
import ../share/outline { Outline, Section, Sections, Title, sample_outline }
import ../share/report { Report }
import ../share/stretches { spans }
import ./account { joined }
import ./comparisons { Anyons, two_drafts, two_finished }
import ./main { play }
import ./stages { closing }
import ./talks

with scenarios, test_tabs

fn comparing(anyons: Anyons) -> BrowserTab {
  anyons.ann.open_tab("/talks/{anyons.second}/compare/{anyons.first}")
}

fn rows(tab: BrowserTab) -> List<Text> { tab.texts(css(".comparison tbody tr")) }

test "the second rehearsal is compared with the first, on a wide screen or a phone" {
  play(() => {
    anyons = two_finished()
    tab = anyons.ann.open_tab("/talks/{anyons.second}")
    tab.click("Compare with rehearsal 1")
    expect tab.address() == "/talks/{anyons.second}/compare/{anyons.first}"
    expect tab.texts(css("figure hgroup p")) == [
      "Mar 1, 2027 · 20 min · 8 listeners · 81% following",
      "Mar 8, 2027 · 22 min · 5 listeners · 89% following",
    ]

    expect tab.has_text(css("main"), "Small audiences differ by chance")
    for width in [1280, 320] {
      tab.resize(width, 800)
      expect rows(tab) == [
        "Motivation 0.0 (0 of 8) 0.0 (0 of 5) 0.0",
        "Toy model New 0.4 (1 of 5)",
        "Braiding in pictures 3.0 (4 of 8) 1.2 (1 of 5) −1.8",
        "Results 0.6 (2 of 8) 0.8 (2 of 5) +0.2",
        "Outlook 0.3 (1 of 8) Cut",
        "Whole talk 3.9 2.4 −1.5",
      ]

      expect not tab.overflows_horizontally(css("html, .comparison"))
      for part in [".plot", ".axis"] {
        [earlier, later] = tab.bounding_boxes(css(part)) else panic("there should be two charts")
        expect earlier.x == later.x and (earlier.width / 20.0 - later.width / 22.0).abs() < 0.01
      }
    }
  })
}

test "the way back to the talk has an icon, as the talk's other buttons do" {
  play(() => {
    anyons = two_finished()
    tab = comparing(anyons)
    expect tab.count(css("a[href='/talks/{anyons.second}'] > svg")) == 1
    tab.click("Back to the talk")
    expect tab.address() == "/talks/{anyons.second}"
  })
}

test "the table switches to each group, without the counts of who got lost" {
  play(() => {
    tab = comparing(two_finished())
    everyone = rows(tab)
    expect tab.count(css(".alert")) == 0
    tab.click("Outsiders")
    expect rows(tab) == [
      "Motivation 0.0 0.0 0.0",
      "Toy model New 0.7",
      "Braiding in pictures 4.8 2.0 −2.8",
      "Results 0.4 0.7 +0.3",
      "Outlook 0.0 Cut",
      "Whole talk 5.2 3.3 −1.9",
    ]

    tab.click("Specialists")
    expect rows(tab)[3..] == ["Results 1.0 1.0 0.0", "Outlook 0.7 Cut", "Whole talk 1.7 1.0 −0.7"]
    tab.click("Everyone")
    expect rows(tab) == everyone
  })
}

test "with a lone specialist in one rehearsal, neither group is offered, and the screen says why" {
  play(() => {
    var reports = second_audience()
    reports[1].background = :outsider
    tab = comparing(two_finished(later_reports: reports))
    expect tab.count(css(".segmented")) == 0 and rows(tab)[5] == "Whole talk 3.9 2.4 −1.5"
    expect tab.has_text(css(".alert"), "since rehearsal 2 had a single person in one of them")
  })
}

test "with no specialists in one rehearsal, only outsiders are offered" {
  play(() => {
    reports = second_audience().map(report => Report { ..report, background: :outsider })
    tab = comparing(two_finished(later_reports: reports))
    expect tab.texts(css(".segmented button")) == ["Everyone", "Outsiders"]
    expect tab.is_visible("Specialists can't be compared, since rehearsal 2 had none.")
    tab.click("Outsiders")
    expect rows(tab)[5] == "Whole talk 5.2 2.4 −2.8"
  })
}

// Where the chosen section is tinted in a chart, and where the shading of its cost begins.
fn shading(tab: BrowserTab, side: Str) -> Text {
  ["tint", "charged"]
    .map(part => {
      path = css("[aria-label='{side} rehearsal'] .{part}[d^=M]")
      if tab.count(path) == 0 { return Text("none") }
      Text((tab.attribute(path, "d") else panic("it has one")).cut(' ').0)
    })
    .join(" ")
}

test "choosing a section, in the table or in a chart, shades it in each chart that has it" {
  play(() => {
    tab = comparing(two_finished())
    for (button, earlier, later) in [
      ("Braiding in pictures", "M4 M4", "M7 M9"),
      ("Toy model", "none none", "M4 M5"),
      ("Shade the cost of 3, Results", "M10 M12", "M14 M16"),
      ("Outlook", "M18 M18", "none none"),
      ("Shade the cost of 4, Results", "M10 M12", "M14 M16"),
      ("Motivation", "M0 none", "M0 none"),
    ] {
      tab.click(button)
      expect shading(tab, "Earlier") == earlier and shading(tab, "Later") == later
    }
  })
}

test "no comparison is offered unless both are finished" {
  (earlier_count, later_count, is_open) = each((8, 5, true), (8, 4, false), (4, 5, false))
  play(() => {
    anyons = two_drafts()
    anyons.audience.hear_and_close(anyons.first, first_audience()[..earlier_count])
    anyons.audience.hear(anyons.second, second_audience()[..later_count])
    if not is_open {
      anyons.ann.send(closing(anyons.second, has_enough_reports: later_count == 5))
    }

    tab = anyons.ann.open_tab("/talks/{anyons.second}")
    expect tab.is_visible("Rehearsal 2 of 2") and not tab.screen().contains("Compare")
    expect comparing(anyons).count(css("figure, table")) == 0
  })
}

test "a group that was chosen isn't carried to a comparison that doesn't offer it" {
  play(() => {
    anyons = two_finished(later_reports: List.filled(5, Report { background: :specialist }))
    third = anyons.ann.send(Server.talks.rehearse_again(anyons.first, sample_outline()))
    anyons.audience.hear_and_close(third, first_audience())
    tab = anyons.ann.open_tab("/talks/{third}/compare/{anyons.first}")
    tab.click("Outsiders")
    tab.click("Outlook")
    tab.click("Compare with another")
    tab.click("Rehearsal 2, Mar 8, 2027")
    expect tab.is_visible("Outsiders can't be compared, since rehearsal 2 had none.")
    expect rows(tab)[5] == "Whole talk 0.0 3.9 +3.9" and tab.count(css(".tint")) == 0
  })
}

fn delete(tab: BrowserTab, id: Str) {
  tab.visit("/talks/{id}")
  tab.click("Delete")
  tab.click("Delete the talk")
}

test "a third, copied from the first, is compared with either, until they're deleted" {
  set_time_limit(2m)
  play(() => {
    anyons = two_finished()
    tab = anyons.ann.open_tab("/talks/{anyons.first}")
    expect not tab.screen().contains("Compare")
    tab.click("Rehearse again")
    tab.type("Date", "2027-02-01")
    tab.click("Save")
    third = Text(tab.address().strip_prefix("/talks/") else panic("that's its screen"))
    lost = Report { background: :outsider, stretches: spans([(4, 9)]) }
    anyons.audience.hear_and_close(third, List.filled(4, Report { background: :outsider }) + [lost])
    tab.reload()
    expect tab.is_visible("Rehearsal 3 of 3")
    tab.click("Compare with rehearsal 2")
    with_second = tab.address()
    expect rows(tab) == [
      "Motivation 0.0 (0 of 5) 0.0 (0 of 5) 0.0",
      "Braiding 1.2 (1 of 5) 1.0 (1 of 5) −0.2",
      "Results 0.8 (2 of 5) 0.0 (0 of 5) −0.8",
      "Outlook New 0.0 (0 of 5)",
      "Toy model 0.4 (1 of 5) Cut",
      "Whole talk 2.4 1.0 −1.4",
    ]

    tab.click("Compare with another")
    tab.click("Rehearsal 1, Mar 1, 2027")
    against_first = rows(tab)
    expect against_first == [
      "Motivation 0.0 (0 of 8) 0.0 (0 of 5) 0.0",
      "Braiding 3.0 (4 of 8) 1.0 (1 of 5) −2.0",
      "Results 0.6 (2 of 8) 0.0 (0 of 5) −0.6",
      "Outlook 0.3 (1 of 8) 0.0 (0 of 5) −0.3",
      "Whole talk 3.9 1.0 −2.9",
    ]

    delete(tab, anyons.second)
    kill()
    start([])
    tab.visit("/talks/{third}")
    expect tab.is_visible("Rehearsal 2 of 2")
    tab.click("Compare with rehearsal 1")
    with_first = tab.address()
    expect rows(tab) == against_first
    tab.visit(with_second)
    expect tab.has_text(css("h1"), "That comparison isn't here.")

    delete(tab, anyons.first)
    tab.visit(with_first)
    expect tab.has_text(css("h1"), "That comparison isn't here.")
    tab.visit("/talks/{third}")
    expect tab.count(css(".rehearsal-number")) == 0 and not tab.screen().contains("Compare")
    expect tab.has_text(css("figcaption"), "“Braiding” lost 1 of 5 listeners, who missed 5 min")
  })
}

test "a newcomer can see a comparison in the example" {
  play(() => {
    tab = joined("ann").open_tab("/example")
    tab.click("Compare with rehearsal 1")
    listed = rows(tab)
    expect listed.size == 10 and listed[8] == "The braid group 2.6 (2 of 8) Cut"
    expect listed[1] == "The quantum Hall effect New 0.2 (1 of 12)"
    expect listed[2] == "Chern–Simons action 9.8 (5 of 8) 5.2 (5 of 12) −4.6"
  })
}

test "each chart's caption says what the chosen section cost, or that it isn't in that rehearsal" {
  play(() => {
    tab = joined("ann").open_tab("/example/compare")
    expect tab.texts(css("figcaption")) == List.filled(2, Text("Choose a section to shade it."))
    tab.click("The braid group")
    [earlier, later] = tab.texts(css("figcaption")) else panic("there should be two charts")
    expect earlier.contains("“The braid group” lost 2 of 8 listeners, who missed 21 min in all.")
    expect later == "The section that you chose, “The braid group”, isn't in this rehearsal."
  })
}

test "the largest table fits a phone, and can be read to its last row" {
  set_time_limit(2m)
  play(() => {
    anyons = two_drafts()
    for number, id in [anyons.first[..], anyons.second[..]] {
      sections = List.filled_by(40, position => Section {
        id: 40 * number + position,
        title: Title("ψ".repeat(if position == 0 { 160 } else { 5 })),
        minutes: if number == 0 { 4 } else { 1 },
      })

      saved = anyons.ann.send(Server.talks.get(id)).outline
      _ = anyons.ann.send(Server.talks.update(id, Edit.of(saved, Outline {
        ..saved,
        sections: Sections(sections),
      })))

      anyons.audience.hear_and_close(id, first_audience())
    }

    tab = comparing(anyons)
    tab.resize(320, 800)
    expect not tab.overflows_horizontally(css("html, .comparison"))
    expect rows(tab).size == 81 and rows(tab)[80] == "Whole talk 3.9 3.9 0.0"
  })
}
