// The form in which a listener writes their report, or changes it.
import calls { Seen }
import drafts
import editing { Draft }
import widgets/dialog
import widgets/toasts
import ../../share/outline { Outline, Sections }
import ../../share/report { Background, Report }
import ../../share/stretches { Stretch }
import ../../src/reports
import ./marker { Marker }
import ./stretch_list { StretchList }
import ./unsent_marks { origin_of }

pub view ReportForm(id: Str, outline: Outline, saved: Report?) {
  var draft = Draft.of(saved)
  live marks = @draft.stretches.value() else []
  live origin = origin_of(id, @marks, saved?.stretches else [], outline.sections)

  fn set_marks(stretches: List<Stretch>) {
    @origin.carry_over_to(stretches)
    @draft.stretches.set(stretches)
  }

  fn sections_seen() -> Seen<Sections?> {
    // allow(unchecked-edit): `origin` covers a refresh, and with no new marks any outline will do.
    Seen.of(@origin.sections)
  }

  <div class="with-aside">
    <div class="stack">
      <hgroup>
        <h2>"Where did you lose the thread?"</h2>
        <p>
          "Each box is a minute. Press or drag across those that you couldn't follow. Roughly is fine."
        </p>
      </hgroup>
      <Marker sections={outline.sections} marks={@marks} on.mark={set_marks(value)}/>
    </div>
    <aside class="card stack">
      <header class="row">
        <h2>"Your report"</h2>
        <SaveStatus is_sent={saved is not none} is_changed={@draft.value() != saved}/>
      </header>
      <form
        edits={edit @draft}
        key={id}
        on.submit={
          await Server.reports.send(id, sections_seen(), form) catch error {
            // They're now shown the new sections and told, so their next press goes through.
            if error.code == "changed_elsewhere" { @origin.settle() }
            fail error
          }

          @origin.forget_sent()
          toasts.show("Thank you. Your report is saved.", kind: :success)
        }
      >
        <BackgroundField background={edit @draft.background}/>
        <StretchList sections={outline.sections} marks={@marks} on.mark={set_marks(value)}/>
        <drafts.Autosave name="report"/>
        <div class="row">
          <button class="primary">
            if saved is none { "Send report" } else { "Save changes" }
          </button>
          if saved is not none { <WithdrawButton id={id} saved={saved}/> }
        </div>
      </form>
      <small class="muted">
        "The speaker isn't told who reported. They get only curves and totals, after closing the talk with at least five reports. Until it's closed, you can change yours."
      </small>
    </aside>
  </div>
}

view BackgroundField(edit background: Draft<Background>) {
  <fieldset>
    <legend>"Do you work in this field?"</legend>
    for choice in Background.all {
      <label>
        <input type="radio" value={choice} checked={edit @background}/>
        if choice is :specialist { "Yes, I'm a specialist" } else { "No, I'm an outsider" }
      </label>
    }
  </fieldset>
}

view SaveStatus(is_sent: Bool, is_changed: Bool) {
  match (is_sent, is_changed) {
    (false, _) => <span class="badge">"Not sent yet"</span>
    (true, true) => <span class="badge warning">"Changes not saved"</span>
    (true, false) => <span class="badge success">"Sent"</span>
  }
}

view WithdrawButton(id: Str, saved: Report?) {
  live decision = calls.deciding_on(saved)

  <button
    type="button"
    class="ghost"
    on.click={
      if await dialog.confirm(
        "Withdraw your report?",
        accept: "Withdraw it",
        is_destructive: true,
      ) {
        await Server.reports.withdraw(id, @decision.seen)
        form.reset()
      }
    }
  >
    "Withdraw"
  </button>
}
