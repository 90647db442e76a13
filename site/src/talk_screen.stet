// One talk. Its speaker and its listeners use the same link.
import ../../share/outline { Section }
import ../../share/report { Report }
import ../../src/talks
import ./absence { ClearAwayButton, ClearedAwayNotice }
import ./layout { Shell }
import ./report_form { ReportForm }
import ./speaker_view { SpeakerView }
import ./stretch_list { FinalStretchList }
import ./talk_parts { SectionList, TalkHeader }

view TalkScreen(id: Text) at "/talks/{id}" in Shell {
  live talk = await Server.talks.get(id)

  match @talk.my_part {
    :speaker(report_count) => <SpeakerView talk={@talk} report_count={report_count}/>
    :listener(report) => {
      <TalkHeader talk={@talk}>
        if not @talk.is_cleared_away {
          <ClearAwayButton talk={@talk} report={report}/>
        }
      </TalkHeader>
      if @talk.is_cleared_away {
        <ClearedAwayNotice id={id} has_report={report is not none}/>
      }
      if @talk.stage is :open {
        <ReportForm id={id} outline={@talk.outline} saved={report}/>
      } else {
        <ClosedToListeners sections={@talk.outline.sections} saved={report}/>
      }
    }
  }
}

view ClosedToListeners(sections: [Section], saved: Report?) {
  <div class="with-aside">
    <aside class="card stack">
      <h2>"The speaker has closed this talk"</h2>
      if saved is some(report) {
        <p>"This is the report that you sent. It can't be changed while the talk is closed."</p>
        <FinalStretchList sections={sections} marks={report.stretches}/>
      } else {
        <p>"It isn't taking reports, and it has none from you."</p>
      }
    </aside>
    <div class="stack">
      <h2>"Sections"</h2>
      <SectionList sections={sections}/>
    </div>
  </div>
}
