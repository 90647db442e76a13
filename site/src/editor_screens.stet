// The screens where a speaker lists a talk's sections. Their forms share their parts, and differ in
// what they start from and where they're saved. Stet needs a form's draft and its Autosave in the
// form's own view. One draft of an optional could serve both, but it's stored differently, so it
// wouldn't put back a new talk that's already on a device.
import drafts
import editing { Draft }
import locale
import router
import widgets/toasts
import ../../share/comparison { Rehearsal }
import ../../share/outline { Outline }
import ../../src/comparisons
import ../../src/talks { OutlineToEdit }
import ./editor_footer { EditorFooter }
import ./layout { Shell }
import ./outline_fields { OutlineFields, add_section }
import ./purpose { Purpose }
import ./talk_parts { RehearsalNumber }
import ./timing { RunningStopwatch, WithTiming, timing_of }
import ./typed_outline { Typed, fill }

view NewTalkScreen() at "/new" in Shell {
  <title>"New talk"</title>
  <hgroup>
    <h1>"New talk"</h1>
    <p>"Only you will see it until you open it for reports."</p>
  </hgroup>
  <WithTiming talk_id={none}>
    view content(timing) { <NewTalkForm timing={timing}/> }
  </WithTiming>
}

view NewTalkForm(timing: timing_of) {
  var today = locale.local_date(Clock.now())
  var draft = Draft<Outline>.blank().preset((edit new) => {
    if timing.run is some(run) { return fill(edit new, run.typed) }
    if @today is some(date) { new.date.set(date) }
    add_section(edit new, 0)
  })

  <form
    class="outline-form"
    edits={edit @draft}
    key={timing.form_key}
    on.submit={
      run_id = timing.run_id
      id = await Server.talks.create(form, run: run_id)
      timing.forget(run_id)
      router.replace("/talks/{id}")
    }
  >
    <OutlineFields outline={edit @draft} timing={timing}/>
    <drafts.Autosave name={timing.draft_name}/>
    <EditorFooter timing={timing} on.leave={router.push("/")}/>
  </form>
  <RunningStopwatch outline={edit @draft} timing={timing}/>
}

view EditTalkScreen(id: Text) at "/talks/{id}/edit" in Shell {
  live saved = await Server.talks.outline_to_edit(id)
  live earlier = await Server.comparisons.latest_before(id)

  <title>"Edit your talk"</title>
  <WithTiming talk_id={id}>
    view content(timing) {
      if @saved.is_fixed and not timing.is_pending {
        <h1>"Listeners have marked this outline, so it can't be changed now."</h1>
        <a href="/">"Go to the talks"</a>
      } else {
        <hgroup><RehearsalNumber place={@saved.place}/><h1>"Edit your talk"</h1></hgroup>
        <SavedTalkForm id={id} saved={@saved} earlier={@earlier} timing={timing}/>
      }
    }
  </WithTiming>
}

// It stays one form when its purpose changes, so that the speaker keeps what they've typed.
view SavedTalkForm(id: Str, saved: OutlineToEdit, earlier: Rehearsal?, timing: timing_of) {
  live purpose: Purpose = if saved.is_fixed { :keep_a_copy } else { :update }
  live as_saved = Typed.of(saved.outline)
  var draft = Draft.of(saved.outline).preset((edit new) => {
    if timing.run is some(run) { fill(edit new, run.over(@as_saved)) }
  })

  // A form that's been typed in would take new minutes from elsewhere in place of a time that
  // matched the plan. So at a clash it starts afresh from the run.
  live clashes = timing.run.map(run => run.would_replace(@as_saved).join("")) else ""

  fn leave_for(talk_id: Str, saved_run_id: Int?) {
    timing.forget(saved_run_id)
    router.push("/talks/{talk_id}")
  }

  <form
    class="outline-form"
    edits={edit @draft}
    key={"{timing.form_key}{@clashes}"}
    on.submit={
      run_id = timing.run_id
      if @purpose is :keep_a_copy {
        // allow(unchecked-edit): this adds a talk, so there's nothing to overwrite.
        leave_for(await Server.talks.rehearse_again(id, form, run: run_id), run_id)
        toasts.show("This is a new draft. The earlier talk keeps its reports.")
      } else {
        await Server.talks.update(id, form, run: run_id)
        leave_for(id, run_id)
      }
    }
  >
    <OutlineFields
      outline={edit @draft}
      timing={timing}
      saved={@as_saved}
      purpose={@purpose}
      is_open={saved.is_open}
      earlier={earlier}
    />
    <drafts.Autosave name={timing.draft_name}/>
    <EditorFooter
      timing={timing}
      saved={@as_saved}
      purpose={@purpose}
      on.leave={router.push("/talks/{id}")}
    />
  </form>
  <RunningStopwatch outline={edit @draft} timing={timing} saved={@as_saved} purpose={@purpose}/>
}
