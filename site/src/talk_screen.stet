// One talk.
import ../../src/talks
import ./layout { Shell }
import ./talk_parts { SectionList, TalkHeader }

view TalkScreen(id: Text) at "/talks/{id}" in Shell {
  live talk = await Server.talks.get(id)

  <TalkHeader talk={@talk}>
    <a class="button" href="/talks/{id}/edit">"Edit"</a>
  </TalkHeader>
  <SectionList sections={@talk.outline.sections}/>
}
