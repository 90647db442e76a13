// The screens where a speaker lists a talk's sections.
import drafts
import editing { Draft }
import locale
import router
import widgets/toasts
import ../../share/comparison { Rehearsal }
import ../../share/outline { Outline }
import ../../src/comparisons
import ../../src/talks { OutlineToEdit }
import ./layout { Shell }
import ./outline_fields { OutlineFields, add_section }
import ./run_notices { ChangesSinceRun, UnsavedTimesNotice }
import ./talk_parts { RehearsalNumber }
import ./timing { ForgetOnceSaved, RunningStopwatch, timing_of }
import ./typed_outline { Typed, fill }

view NewTalkScreen() at "/new" in Shell {
  live timing = timing_of(none)
  var today = locale.local_date(Clock.now())
  var draft = Draft<Outline>.blank().preset((edit new) => {
    if @timing.run is some(run) { return fill(edit new, run.typed) }
    if @today is some(date) { new.date.set(date) }
    add_section(edit new, 0)
  })

  fn leave() {
    @timing.set(none)
    router.push("/")
  }

  <title>"New talk"</title>
  <hgroup>
    <h1>"New talk"</h1>
    <p>"Only you will see it until you open it for reports."</p>
  </hgroup>
  <form
    class="outline-form"
    edits={edit @draft}
    key={"1{@timing.suffix}"}
    on.submit={
      run_id = @timing.run_id
      id = await Server.talks.create(form, run: run_id)
      @timing.forget(run_id)
      router.replace("/talks/{id}")
    }
  >
    <OutlineFields outline={edit @draft} timing={@timing}/>
    <drafts.Autosave name="outline{@timing.suffix}"/>
    if @timing.has_unsaved_times { <UnsavedTimesNotice on.discard={leave()}/> }
    <footer>
      <button class="primary">"Save draft"</button>
      <button
        type="button"
        on.click={
          form.reset()
          leave()
        }
      >
        "Cancel"
      </button>
    </footer>
  </form>
  if @timing.run_id is some(run_id) { <ForgetOnceSaved run_id={run_id} timing={@timing}/> }
  <RunningStopwatch outline={edit @draft} saved={Typed {}} timing={@timing}/>
}

view EditTalkScreen(id: Text) at "/talks/{id}/edit" in Shell {
  live saved = await Server.talks.outline_to_edit(id)
  live earlier = await Server.comparisons.latest_before(id)
  live timing = timing_of(id)

  <title>"Edit your talk"</title>
  if @timing.run_id is some(run_id) { <ForgetOnceSaved run_id={run_id} timing={@timing}/> }
  if @saved.is_fixed and not @timing.is_pending {
    <h1>"Listeners have marked this outline, so it can't be changed now."</h1>
    <a href="/">"Go to the talks"</a>
  } else {
    <hgroup><RehearsalNumber place={@saved.place}/><h1>"Edit your talk"</h1></hgroup>
    <EditForm id={id} saved={@saved} earlier={@earlier} timing={@timing}/>
  }
}

// If the outline is fixed while the talk is being timed, this stays, and saves a copy instead.
view EditForm(id: Str, saved: OutlineToEdit, earlier: Rehearsal?, timing: timing_of) {
  live as_saved = Typed.of(saved.outline)
  var draft = Draft.of(saved.outline).preset((edit new) => {
    if timing.run is some(run) { fill(edit new, run.over(@as_saved)) }
  })

  // A form that's been typed in would take new minutes from elsewhere in place of a time that
  // matched the plan. So at a clash it starts afresh from the run.
  live clashes = timing.run.map(run => run.would_replace(@as_saved).join("")) else ""

  fn leave_for(talk_id: Str, ended_run_id: Int?) {
    timing.forget(ended_run_id)
    router.push("/talks/{talk_id}")
  }

  <form
    class="outline-form"
    edits={edit @draft}
    key={"{id}{timing.suffix}{@clashes}"}
    on.submit={
      run_id = timing.run_id
      if saved.is_fixed {
        // allow(unchecked-edit): this adds a talk, so there's nothing to overwrite.
        leave_for(await Server.talks.rehearse_again(id, form, run: run_id), run_id)
        toasts.show("This is a new draft. The earlier talk keeps its reports.")
      } else {
        await Server.talks.update(id, form, run: run_id)
        leave_for(id, run_id)
      }
    }
  >
    <OutlineFields
      outline={edit @draft}
      timing={timing}
      saved={@as_saved}
      is_fixed={saved.is_fixed}
      is_open={saved.is_open}
      earlier={earlier}
    />
    <drafts.Autosave name="outline{timing.suffix}"/>
    if timing.run is some(run) {
      <ChangesSinceRun run={run} saved={@as_saved} is_fixed={saved.is_fixed}/>
    }
    if saved.is_fixed {
      <p class="alert warning" role="status">
        "Listeners have marked this outline, so it's fixed. You can keep this title and these sections, with the times that you took, as a new draft."
      </p>
    } else if timing.has_unsaved_times {
      <UnsavedTimesNotice on.discard={leave_for(id, timing.run_id)}/>
    }
    <footer>
      <button class="primary">
        if saved.is_fixed { "Keep as a new draft" } else { "Save" }
      </button>
      <button
        type="button"
        on.click={
          form.reset()
          leave_for(id, timing.run_id)
        }
      >
        if saved.is_fixed { "Discard these times" } else { "Cancel" }
      </button>
    </footer>
  </form>
  <RunningStopwatch
    outline={edit @draft}
    saved={@as_saved}
    timing={timing}
    is_fixed={saved.is_fixed}
  />
}
