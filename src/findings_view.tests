// Scenes that read back what a speaker is shown. The answers are worked out by hand from
// `sample_reports`, in which these minutes are missed:
//
//     specialists   nothing;  5–7 and 19–20
//     outsiders     3–20;  6–12;  6–10
import test_tabs { BrowserTab, css, in_row, open_tab }
import server/scenarios
import ../share/findings { first_audience, sample_reports, second_audience }
import ../share/outline {
  Outline, Section, SectionMinutes, Sections, Title, reworked_outline, sample_outline,
}
import ../share/report { Report }
import ../share/stretches { Minute, spans }
import ./account { join_by_form, joined }
import ./main { play }
import ./stages { finished_talk, opened_talk }

with scenarios, test_tabs

fn speakers_tab(reports: [Report]) -> BrowserTab {
  ann = joined("ann")
  ann.open_tab("/talks/{finished_talk(ann, reports)}")
}

// A path's x is in minutes, and its y is the percentage that was lost.
fn path_of(tab: BrowserTab, selector: Str) -> Text? { tab.attribute(css(selector), "d") }

test "each curve steps where its listeners got lost and came back" {
  play(() => {
    tab = speakers_tab(sample_reports())
    expect path_of(tab, ".curve.specialists") == "M0 0H5V50H7V0H19V50H20"
    expect path_of(tab, ".curve.outsiders") == "M0 0H3V33H6V100H10V67H12V33H20"
    expect path_of(tab, ".curve.everyone") == "M0 0H3V20H5V40H6V80H7V60H10V40H12V20H19V40H20"
    expect tab.texts(css(".axis small")) == ["0", "4", "10", "18", "20"]
  })
}

test "each section's label and boundary line up with its minutes" {
  play(() => {
    tab = speakers_tab(sample_reports())
    plot = tab.bounding_box(css(".plot"))
    labels = tab.bounding_boxes(css(".axis > div"))
    expect labels.map(label => ((label.x - plot.x) / plot.width * 20.0).round())
      == [0.0, 4.0, 10.0, 18.0]
    expect tab.attribute(css(".plot svg"), "viewBox") == "0 0 20 100"
    expect path_of(tab, ".boundary[d^='M10 ']") == "M10 0V100"
  })
}

test "on a phone, a talk of 40 sections has numbers and minutes all along it, and none collide" {
  set_time_limit(2m)
  pattern: List<SectionMinutes> = each([4], [1, 1, 1, 15], [1, 7, 3, 2, 9])
  play(() => {
    sections =
      List.filled_by(40, id => Section { id, title: "Part", minutes: pattern[id % pattern.size] })
    outline = Outline { ..sample_outline(), sections: Sections(sections) }
    ann = joined("ann")
    tab = ann.open_tab("/talks/{finished_talk(ann, sample_reports(), outline: outline)}")
    for width in [320, 390, 844] {
      tab.resize(width, 800)
      for selector in [".axis b", ".axis small"] {
        labels = tab.bounding_boxes(css(selector))
        expect labels.size >= 5
        for i in 1..labels.size {
          expect 0.0 < labels[i].x - labels[i - 1].x - labels[i - 1].width < 80.0
        }
      }

      // Each number is over its own section.
      (buttons, numbers) = (tab.bounding_boxes(css(".axis > div")), tab.texts(css(".axis b")))
      for i, label in tab.bounding_boxes(css(".axis b")) {
        button = buttons[(numbers[i].to_int() else panic("that's a number")) - 1]
        expect button.x < label.x + label.width / 2.0 < button.x + button.width
      }
    }
  })
}

test "the legend gives averages, or the minute that the keys or the pointer are on" {
  play(() => {
    tab = speakers_tab(sample_reports())
    expect tab.texts(css(".legend li"))
      == ["Everyone (5) 70%", "Specialists (2) 93%", "Outsiders (3) 55%"]

    tab.type("Minute to read", "6")
    expect tab.is_visible("6–7 min, in “Braiding”")
    expect tab.texts(css(".legend b")) == ["20%", "50%", "0%"]

    tab.point_at(css(".plot svg"), 10.9, 50.0)
    expect tab.is_visible("10–11 min, in “Results”")
    expect tab.texts(css(".legend b")) == ["60%", "100%", "33%"]
  })
}

test "the most costly section is shaded first, and the speaker can choose another" {
  play(() => {
    tab = speakers_tab(sample_reports())
    expect tab.has_text(css("figcaption"), "“Motivation” lost 1 of 5 listeners, who missed 17 min")

    tab.click("Shade the cost of 4, Outlook")
    expect tab.has_text(css("figcaption"), "“Outlook” lost 1 of 5 listeners, who missed 1 min")
    expect path_of(tab, ".charged") == "M19 40V20h1V40Z"

    tab.click("Shade the cost of 2, Braiding")
    expect path_of(tab, ".charged") is some(area)
      and area.starts_with("M5 40V20h1V40ZM6 80V20h1V80Z")

    tab.click("Shade the cost of 3, Results")
    expect tab.is_visible("Nobody got lost in “Results”.")
  })
}

test "a lone specialist gets no curve, and the speaker is told why" {
  play(() => {
    var reports = sample_reports()
    reports[0].background = :outsider
    tab = speakers_tab(reports)
    expect tab.texts(css(".legend li")) == ["Everyone (5) 70%"] and tab.count(css(".curve")) == 1
    expect tab.has_text(css(".alert"), "one of those groups is a single person")
    expect tab.count(css(".track .outsiders, .track .specialists, .split")) == 0
  })
}

test "a talk that lost none of its five specialists says so" {
  play(() => {
    tab = speakers_tab(List.filled(5, Report { background: :specialist }))
    expect tab.is_visible("Everyone followed the whole talk.")
    expect tab.is_visible("No section lost anyone.")
      and tab.is_visible("Nobody needed bringing back.")
    expect tab.texts(css(".legend li")) == ["Everyone (5) 100%", "Specialists (5) 100%"]
  })
}

test "the summary gives the average, the low point, and who never got lost or never came back" {
  play(() => {
    tab = speakers_tab(sample_reports())
    expect tab.texts(css(".stats dd")) == ["70%", "20%", "1 of 5", "2 of 5"]
    expect tab.is_visible("Lowest point, at 6 min")
  })
}

test "the ranking has each section that cost anything, with its reasons and each group's share" {
  play(() => {
    tab = speakers_tab(sample_reports())
    expect tab.texts(css(".ranking tbody tr")) == [
      "1 Motivation Section 1, 0–4 min 1 17 0 by specialists, 17 by outsiders",
      "2 Braiding Section 2, 4–10 min Unfamiliar terms or notation (2) · Too fast (1) 3 12 2 by specialists, 10 by outsiders",
      "3 Outlook Section 4, 18–20 min Too fast (1) 1 1 1 by specialists, 0 by outsiders",
    ]

    specialists = in_row("Braiding", css(".specialists"))
    expect tab.name_of(specialists) == "2 min missed by specialists"
    expect tab.attribute(specialists, "style") is some(style) and style.contains("12%")
    expect tab.name_of(in_row("Braiding", css(".outsiders"))) == "10 min missed by outsiders"

    tab.click("Braiding")
    expect tab.has_text(css("figcaption"), "“Braiding” lost 3 of 5 listeners, who missed 12 min")
    tab.click("Listeners lost")
    expect tab.texts(css(".ranking .section button")) == ["Motivation", "Outlook", "Braiding"]
  })
}

test "each group's part of a section's cost can be read without a mouse" {
  play(() => {
    expect speakers_tab(sample_reports()).texts(css(".ranking .split")) == [
      "0 by specialists, 17 by outsiders",
      "2 by specialists, 10 by outsiders",
      "1 by specialists, 0 by outsiders",
    ]
  })
}

test "on every screen, whatever has a tooltip can take the focus" {
  play(() => {
    ann = joined("ann")
    (finished, open) = (finished_talk(ann, sample_reports()), opened_talk(ann))
    screens: List<Text> = [
      "/",
      "/example",
      "/new",
      "/talks/{finished}",
      "/talks/{open}",
      "/talks/{open}/edit",
    ]
    for tab in [ann.open_tab("/"), joined("bo").open_tab("/"), open_tab("/", browser: "visitor")] {
      for screen in screens {
        tab.visit(screen)
        expect tab.count(css("[data-tip]:not(button, a[href], input, [tabindex='0'])")) == 0
      }
    }
  })
}

// There are twelve sections of three minutes, so that "10" would come before "2" if they were
// sorted as text, and their titles run backward through the alphabet.
test "tied sections share a rank and keep the talk's order, however the ranking is sorted" {
  play(() => {
    titles = "L K J I H G F E D C B A".words().list()
    sections = List.filled_by(12, id => Section { id, title: Title(titles[id]), minutes: 3 })
    outline = Outline { ..sample_outline(), sections: Sections(sections) }

    // J, C and B each lose two minutes, E loses three, and L loses one.
    lost: List<List<(Minute, Minute)>> = [
      [(30, 32)],
      [(6, 7), (21, 24)],
      [(0, 1), (27, 29)],
      [(6, 7)],
      [],
    ]
    reports = lost.map(pairs => Report { background: :outsider, stretches: spans(pairs) })
    ann = joined("ann")
    tab = ann.open_tab("/talks/{finished_talk(ann, reports, outline: outline)}")
    listed = css(".ranking .section button")
    expect tab.texts(listed) == ["E", "J", "C", "B", "L"]
    expect tab.texts(css(".ranking .rank")) == ["1", "2", "2", "2", "5"]
    expect tab.texts(css(".recoveries li small")) == [
      "Section 3, 6–9 min",
      "Section 1, 0–3 min",
      "Section 9, 24–27 min",
      "Section 10, 27–30 min",
      "Section 11, 30–33 min",
    ]

    tab.click("Minutes missed")
    expect tab.texts(listed) == ["L", "J", "C", "B", "E"]
    tab.click("Minutes missed")
    expect tab.texts(listed) == ["E", "J", "C", "B", "L"]

    // Those that lost as many listeners stay in the ranking's order.
    tab.click("Listeners lost")
    expect tab.texts(listed) == ["E", "C", "B", "L", "J"]
    tab.click("Listeners lost")
    expect tab.texts(listed) == ["J", "E", "C", "B", "L"]
  })
}

test "of two sections that tie as the most costly, the earlier is shaded first" {
  play(() => {
    lost: List<List<(Minute, Minute)>> = [[(18, 20)], [(4, 6)], [], [], []]
    tab = speakers_tab(lost.map(pairs => Report { background: :outsider, stretches: spans(pairs) }))
    expect tab.has_text(css("figcaption"), "“Braiding” lost 1 of 5 listeners, who missed 2 min")
  })
}

test "the sections that brought people back are listed, with the most helpful first" {
  play(() => {
    expect speakers_tab(sample_reports()).texts(css(".recoveries li")) == [
      "Results Section 3, 10–18 min 2 of 3 came back",
      "Braiding Section 2, 4–10 min 1 of 4 came back",
    ]
  })
}

test "those who came back are counted out of those who were lost just before one of its minutes" {
  play(() => {
    expect speakers_tab(first_audience()).texts(css(".recoveries li")) == [
      "Results Section 3, 10–18 min 5 of 5 came back",
      "Outlook Section 4, 18–20 min 1 of 2 came back",
    ]
  })
}

test "that includes someone who got lost in the section, and didn't come back in it" {
  play(() => {
    ann = joined("ann")
    id = finished_talk(ann, second_audience(), outline: reworked_outline())
    expect ann.open_tab("/talks/{id}").texts(css(".recoveries li")) == [
      "Results Section 4, 14–22 min 2 of 3 came back",
      "Braiding in pictures Section 3, 7–14 min 1 of 2 came back",
    ]
  })
}

test "a visitor with a talk's link sees only a made-up chart, and signs in to reach the talk" {
  play(() => {
    id = opened_talk(joined("ann"))
    tab = open_tab("/talks/{id}")
    expect tab.has_text(css("figcaption"), "a made-up talk")
    expect not tab.received_text().contains("Braiding")
    join_by_form(tab, "bo")
    expect tab.is_visible("Where did you lose the thread?")
  })
}

test "someone who has no talks yet can look at an example" {
  play(() => {
    tab = joined("ann").open_tab("/")
    tab.click("See an example")
    expect tab.has_text(
      css("figcaption"),
      "“Chern–Simons action” lost 5 of 12 listeners, who missed 62 min",
    )
  })
}

fn downloaded_rows(tab: BrowserTab) -> List<Text> {
  tab.click("Download as CSV")
  tab.downloads()[0].text().lines().map(line => Text(line.trim()))
}

test "the curves can be downloaded, with a row for each minute" {
  play(() => {
    rows = downloaded_rows(speakers_tab(sample_reports()))
    expect rows.size == 21
    expect rows[0].ends_with(
      "minute,section,everyone_following,everyone_total,specialists_following,specialists_total,outsiders_following,outsiders_total"
    )
    expect rows[7] == "6,Braiding,1,5,1,2,0,3" and rows[20] == "19,Outlook,3,5,1,2,2,3"
  })
}

test "with a lone specialist and nobody who came back, the summary and the CSV are for everyone" {
  play(() => {
    var outline = sample_outline()
    outline.sections[1].title = "Braiding, gently"
    lost: List<List<(Minute, Minute)>> = [[], [], [(4, 20)], [(18, 20)]]
    reports = lost.map(pairs => Report { background: :outsider, stretches: spans(pairs) })
      + [Report { background: :specialist }]
    ann = joined("ann")
    tab = ann.open_tab("/talks/{finished_talk(ann, reports, outline: outline)}")
    expect tab.texts(css(".stats dd")) == ["82%", "60%", "3 of 5", "2 of 5"]
    expect tab.is_visible("Nobody who got lost came back.")

    rows = downloaded_rows(tab)
    expect rows.size == 21 and rows[0] == "minute,section,everyone_following,everyone_total"
    expect rows[5] == `4,"Braiding, gently",4,5` and rows[20] == "19,Outlook,3,5"
  })
}
