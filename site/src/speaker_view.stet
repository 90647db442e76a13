// A talk, as its speaker sees it at each stage.
import browser
import calls
import icons { Icon }
import router
import widgets/dialog
import widgets/toasts
import ../../src/stages { Standing }
import ../../src/talks { Talk }
import ./talk_parts { SectionList, TalkHeader }

pub view SpeakerView(talk: Talk) {
  live standing = Standing { id: talk.id, stage: talk.stage }

  <TalkHeader talk={talk}>
    <div class="row">
      <a class="button ghost" href="/talks/{talk.id}/edit"><Icon name={icons.pencil}/>"Edit"</a>
      <DeleteButton standing={@standing}/>
    </div>
  </TalkHeader>
  <div class="with-aside">
    <aside class="card steps">
      if talk.stage is :draft { <DraftSteps talk={talk}/> } else { <OpenSteps talk={talk}/> }
    </aside>
    <div>
      <h2>"Sections"</h2>
      <SectionList sections={talk.outline.sections}/>
    </div>
  </div>
}

view DraftSteps(talk: Talk) {
  <h2>"A draft that only you can see"</h2>
  <p>
    "Once you've given the talk, check that the times match how it went. Then ask your audience where they got lost."
  </p>
  <button class="primary" on.click={await Server.stages.open(talk.id)}>"Open for reports"</button>
}

view OpenSteps(talk: Talk) {
  <h2>"Open for reports"</h2>
  <p>
    "Everyone who signs in will find your talk on their first screen. You can also send a link."
  </p>
  <CopyLinkButton id={talk.id}/>
}

view CopyLinkButton(id: Str) {
  <button
    on.click={
      if await Clipboard.write("{window.origin}/talks/{id}") {
        toasts.show("The link is copied.", kind: :success)
      } else {
        toasts.show("The link couldn't be copied. Use this page's address.", kind: :error)
      }
    }
  >
    <Icon name={icons.link}/>
    "Copy the link"
  </button>
}

view DeleteButton(standing: Standing) {
  live decision = calls.deciding_on(standing)

  <button
    class="ghost"
    on.click={
      is_sure = await dialog.confirm(
        "Delete this talk?",
        detail: "Any reports on it are deleted too. This can't be undone.",
        accept: "Delete the talk",
        is_destructive: true,
      )

      if not is_sure { return }
      await Server.stages.delete(@decision.seen)
      router.replace("/")
    }
  >
    <Icon name={icons.trash}/>
    "Delete"
  </button>
}
