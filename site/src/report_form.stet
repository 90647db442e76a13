// The form in which a listener writes their report, or changes it.
import calls
import editing { Draft }
import widgets/toasts
import ../../share/outline { Outline }
import ../../share/report { Background, Report }
import ../../src/reports
import ./marker { Marker }

pub view ReportForm(id: Str, outline: Outline, saved: Report?) {
  var draft = Draft.of(saved)
  live marks = @draft.stretches.value() else []
  live sections = calls.deciding_on(outline.sections)

  <form
    class="with-aside"
    edits={edit @draft}
    key={id}
    on.submit={
      await Server.reports.send(id, @sections.seen, form)
      toasts.show("Thank you. Your report is saved.", kind: :success)
    }
  >
    <div class="stack">
      <hgroup>
        <h2>"Where did you lose the thread?"</h2>
        <p>
          "Each box is a minute. Press or drag across those that you couldn't follow. Roughly is fine."
        </p>
      </hgroup>
      <Marker sections={outline.sections} marks={@marks} on.mark={@draft.stretches.set(value)}/>
    </div>
    <aside class="card stack">
      <h2>"Your report"</h2>
      <fieldset>
        <legend>"Do you work in this field?"</legend>
        for choice in Background.all {
          <label>
            <input type="radio" value={choice} checked={edit @draft.background}/>
            if choice is :specialist { "Yes, I'm a specialist" } else { "No, I'm an outsider" }
          </label>
        }
      </fieldset>
      <button class="primary">
        if saved is none { "Send report" } else { "Save changes" }
      </button>
    </aside>
  </form>
}
