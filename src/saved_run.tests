// Scenes about when a timed run stops being offered.
import test_tabs { BrowserTab, css }
import server/scenarios { wait }
import ./kept_run { Rehearsing, as_planned, as_timed, rehearsing, saved_talks }
import ./main { play }

with scenarios, test_tabs

test "neither tab offers a run that was kept, though one was reloaded before the reply came" {
  play(() => {
    run = rehearsing([2, 9, 7, 3])
    run.open_and_report()
    second = run.ann.open_tab("/talks/{run.id}")
    second.click("Back to your timed run")
    second.set_network(:late_reply(20s))
    second.click("Keep as a new draft")
    second.reload()
    wait(2s)
    expect saved_talks(run.ann) == [as_planned, as_timed]
    for tab in [second, run.tab] {
      expect not tab.is_visible("Keep as a new draft")
      tab.visit("/talks/{run.id}")
      expect not tab.is_visible("Back to your timed run")
    }
  })
}
