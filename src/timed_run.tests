// Scenes in which a speaker times a talk that listeners can report on.
import test_tabs { css }
import server/scenarios { wait }
import ../share/outline { sample_outline }
import ../share/stretches { spans }
import ./account { joined }
import ./main { play }
import ./reports { reporting, saved_report }
import ./stages
import ./talks

with scenarios, test_tabs

test "a run outlasts a report and a reload, and its times are kept in a new draft" {
  play(() => {
    (ann, bo) = (joined("ann"), joined("bo"))
    id = ann.send(Server.talks.create(sample_outline()))
    tab = ann.open_tab("/talks/{id}/edit")
    tab.click("Time it as I speak")
    ann.send(Server.stages.open(id))
    wait(7m)
    tab.click("Next: Braiding")
    wait(9m)
    _ = bo.send(reporting(id, :outsider, [(5, 8)]))
    wait(1m)
    expect tab.is_visible("Section 2 of 4")
    tab.reload()
    expect tab.texts(css(".stopwatch h2")) == ["Braiding"]
    expect tab.texts(css("[role=timer]")) == ["10:00"]

    for (time, button) in [(1m, "Next: Results"), (5m, "Next: Outlook"), (3m, "Finish")] {
      wait(time)
      tab.click(button)
    }

    expect tab.has_text(css("form .alert"), "Listeners have marked this outline, so it's fixed.")
    tab.click("Keep as a new draft")
    expect tab.texts(css(".sections li")) == [
      "1 Motivation 0–7 min",
      "2 Braiding 7–18 min",
      "3 Results 18–23 min",
      "4 Outlook 23–26 min",
    ]

    [kept, reported] = ann.send(Server.talks.overview()).mine else panic("she should have two")
    expect tab.address() == "/talks/{kept.id}" and kept.outline.title == "Anyons"
    expect kept.stage is :draft and kept.my_part == :speaker(0)
    expect reported.id == id and reported.outline == sample_outline()
    expect reported.stage is :open and reported.my_part == :speaker(1)
    expect saved_report(bo, id)?.stretches == spans([(5, 8)])
  })
}
