// One talk. Its speaker and its listeners use the same link.
import ../../src/talks
import ./layout { Shell }
import ./report_form { ReportForm }
import ./speaker_view { SpeakerView }
import ./talk_parts { TalkHeader }

view TalkScreen(id: Text) at "/talks/{id}" in Shell {
  live talk = await Server.talks.get(id)

  match @talk.my_part {
    :speaker(_) => <SpeakerView talk={@talk}/>
    :listener(report) => {
      <TalkHeader talk={@talk}/>
      <ReportForm id={id} outline={@talk.outline} saved={report}/>
    }
  }
}
