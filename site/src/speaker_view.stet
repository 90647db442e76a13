// A talk, as its speaker sees it at each stage.
import calls
import icons { Icon }
import locale
import router
import widgets/dialog
import widgets/toasts
import ../../share/outline { Outline }
import ../../share/report { min_reports }
import ../../src/results
import ../../src/stages { Standing }
import ../../src/talks { Talk }
import ./comparison_screen { CompareLink }
import ./findings_view { FindingsView }
import ./next_step { NextStep }
import ./run_notices { UnsavedRunNotice }
import ./talk_parts { SectionList, TalkHeader }
import ./timing { WithTiming }

pub view SpeakerView(talk: Talk, report_count: Int) {
  live standing = Standing {
    id: talk.id,
    stage: talk.stage,
    has_enough_reports: report_count >= min_reports,
  }

  live is_finished = talk.stage is :closed and @standing.has_enough_reports

  <TalkHeader talk={talk}>
    <div class="row">
      if @is_finished { <CompareLink id={talk.id}/> }
      if report_count == 0 {
        <a class="button ghost" href="/talks/{talk.id}/edit"><Icon name={icons.pencil}/>"Edit"</a>
      } else {
        <RehearseAgainButton id={talk.id} outline={talk.outline}/>
      }
      <DeleteButton standing={@standing}/>
    </div>
  </TalkHeader>
  <WithTiming talk_id={talk.id}>
    view content(timing) {
      if timing.is_pending { <UnsavedRunNotice talk_id={talk.id}/> }
      if @is_finished {
        <Results talk={talk}/>
      } else {
        <div class="with-aside">
          <NextStep
            standing={@standing}
            report_count={report_count}
            has_unsaved_run={timing.is_pending}
          />
          <div class="stack">
            <h2>"Sections"</h2>
            <SectionList sections={talk.outline.sections}/>
          </div>
        </div>
      }
    }
  </WithTiming>
}

view Results(talk: Talk) {
  live loaded = Server.results.get(talk.id)

  if @loaded is some(found) {
    <FindingsView sections={talk.outline.sections} found={found}/>
  } else {
    <div class="skeleton" style.height="28rem" aria-busy="true"></div>
  }
}

// An outline is fixed once it has reports, so the next attempt starts from a copy.
view RehearseAgainButton(id: Str, outline: Outline) {
  <button
    class="ghost"
    on.click={
      date = locale.local_date(Clock.now()) else outline.date
      next_id = await Server.talks.rehearse_again(id, Outline { ..outline, date })
      router.push("/talks/{next_id}/edit")
      toasts.show("This is a new draft. The earlier talk keeps its reports.")
    }
  >
    <Icon name={icons.repeat}/>
    "Rehearse again"
  </button>
}

view DeleteButton(standing: Standing) {
  live decision = calls.deciding_on(standing)

  <button
    class="ghost"
    on.click={
      is_sure = await dialog.confirm(
        "Delete this talk?",
        detail: "Any reports on it are deleted too. This can't be undone.",
        accept: "Delete the talk",
        is_destructive: true,
      )

      if not is_sure { return }
      await Server.stages.delete(@decision.seen)
      router.replace("/")
    }
  >
    <Icon name={icons.trash}/>
    "Delete"
  </button>
}
