// The screens where a speaker lists a talk's sections.
import drafts
import editing { Draft }
import locale
import router
import ../../share/outline { Outline }
import ../../src/talks
import ./layout { Shell }
import ./outline_fields { OutlineFields, add_section }

view NewTalkScreen() at "/new" in Shell {
  var today = locale.local_date(Clock.now())
  var draft = Draft<Outline>.blank().preset((edit new) => {
    if @today is some(date) { new.date.set(date) }
    add_section(edit new, 0)
  })

  <title>"New talk"</title>
  <hgroup>
    <h1>"New talk"</h1>
    <p>"Only you will see it until you open it for reports."</p>
  </hgroup>
  <form
    class="outline-form"
    edits={edit @draft}
    key={1}
    on.submit={
      id = await Server.talks.create(form)
      router.replace("/talks/{id}")
    }
  >
    <OutlineFields outline={edit @draft}/>
    <drafts.Autosave name="outline"/>
    <footer>
      <button class="primary">"Save draft"</button>
      <button
        type="button"
        on.click={
          form.reset()
          router.push("/")
        }
      >
        "Cancel"
      </button>
    </footer>
  </form>
}

view EditTalkScreen(id: Text) at "/talks/{id}/edit" in Shell {
  live outline = await Server.talks.outline_to_edit(id)
  var draft = Draft.of(@outline)

  <title>"Edit your talk"</title>
  <h1>"Edit your talk"</h1>
  <form
    class="outline-form"
    edits={edit @draft}
    key={id}
    on.submit={
      await Server.talks.update(id, form)
      router.push("/talks/{id}")
    }
  >
    <OutlineFields outline={edit @draft}/>
    <drafts.Autosave name="outline"/>
    <footer>
      <button class="primary">"Save"</button>
      <button
        type="button"
        on.click={
          form.reset()
          router.push("/talks/{id}")
        }
      >
        "Cancel"
      </button>
    </footer>
  </form>
}
