// What a speaker gets, shown with a made-up talk.
import ./example
import ./findings_view { FindingsView }
import ./layout { Shell }

view ExampleScreen() at "/example" in Shell {
  <title>"An example"</title>
  <header>
    <hgroup>
      <h1>{example.title}</h1>
      <p>"A made-up talk, as its speaker would see it after closing it."</p>
    </hgroup>
    <a class="button primary" href="/new">"List your own talk"</a>
  </header>
  <FindingsView sections={example.sections} found={example.found}/>
}
