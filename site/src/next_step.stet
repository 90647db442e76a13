// The card that tells a speaker where their talk stands, and what they can do next.
import browser
import calls
import icons { Icon }
import widgets/dialog
import widgets/toasts
import ../../share/report { min_reports }
import ../../src/stages { Standing }

pub view NextStep(standing: Standing, report_count: Int, has_unsaved_run: Bool) {
  // Once there's a report, the times are fixed already.
  live asks_first = has_unsaved_run and report_count == 0

  <aside class="card">
    match standing.stage {
      :draft => <WhileDraft id={standing.id} asks_first={@asks_first}/>
      :open => <WhileOpen standing={standing} report_count={report_count}/>
      :closed => <ClosedEarly
        id={standing.id}
        report_count={report_count}
        asks_first={@asks_first}
      />
    }
  </aside>
}

view WhileDraft(id: Str, asks_first: Bool) {
  <h2>"A draft that only you can see"</h2>
  <p>
    "Before you open it, make the times match how the talk went. They're fixed when the first report comes in, and Edit has a stopwatch to help."
  </p>
  <OpenButton id={id} asks_first={asks_first}>"Open for reports"</OpenButton>
}

view WhileOpen(standing: Standing, report_count: Int) {
  <h2>"Open for reports"</h2>
  <ReportCount count={report_count}/>
  if standing.has_enough_reports {
    <p>
      "That's enough for the curves. More reports will make them steadier, so close when you like."
    </p>
    <div class="row"><FinishButton standing={standing}/><CopyLinkButton id={standing.id}/></div>
  } else {
    <p>
      "You need {min_reports - report_count} more to see the curves. Your talk is on everyone's first screen, and you can send them its link."
    </p>
    <div class="row"><CopyLinkButton id={standing.id}/><CloseEarlyButton standing={standing}/></div>
  }
}

view ClosedEarly(id: Str, report_count: Int, asks_first: Bool) {
  <h2>"Closed, with too few reports"</h2>
  <ReportCount count={report_count}/>
  <p>"The curves take at least {min_reports} reports, so that no one listener stands out."</p>
  <OpenButton id={id} asks_first={asks_first}>"Reopen for reports"</OpenButton>
}

// A seat for each report, and an empty one for each that's still needed.
view ReportCount(count: Int) {
  <p class="count" role="status">{count.with_noun("report", "reports")}</p>
  <div class="seats" aria-hidden="true">
    for seat in 0..max(count, min_reports) {
      <span class.taken={seat < count}><Icon name={icons.user}/></span>
    }
  </div>
}

view OpenButton(id: Str, asks_first: Bool, children: view()) {
  <button
    class="primary"
    on.click={
      is_sure = not asks_first
        or await dialog.confirm(
          "Open it without saving your timed run?",
          detail: "The first report will fix the times that are saved now. After that, your run can only be kept as a new draft.",
          accept: "Open it anyway",
        )

      if is_sure { await Server.stages.open(id) }
    }
  >
    children()
  </button>
}

view FinishButton(standing: Standing) {
  live decision = calls.deciding_on(standing)

  <button
    class="primary"
    on.click={
      is_sure = await dialog.confirm(
        "Close this talk for good?",
        detail: "Nobody can add or change a report afterward. If they could, the curves would show what they'd said.",
        accept: "Close the talk",
      )

      if is_sure { await Server.stages.close(@decision.seen) }
    }
  >
    "Close and see the curves"
  </button>
}

view CloseEarlyButton(standing: Standing) {
  live decision = calls.deciding_on(standing)

  <button class="ghost" on.click={await Server.stages.close(@decision.seen)}>
    "Close without curves"
  </button>
}

view CopyLinkButton(id: Str) {
  <button
    on.click={
      if await Clipboard.write("{window.origin}/talks/{id}") {
        toasts.show("The link is copied.", kind: :success)
      } else {
        toasts.show("The link couldn't be copied. Use this page's address.", kind: :error)
      }
    }
  >
    <Icon name={icons.link}/>
    "Copy the link"
  </button>
}
