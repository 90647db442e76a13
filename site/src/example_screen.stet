// What a speaker gets, shown with a made-up talk.
import icons { Icon }
import ./comparison_view { ComparisonView }
import ./example
import ./findings_view { FindingsView }
import ./layout { Shell }

view ExampleScreen() at "/example" in Shell {
  <title>"An example"</title>
  <header>
    <hgroup>
      <h1>{example.title}</h1>
      <p>"A made-up talk, as its speaker would see it after closing its second rehearsal."</p>
    </hgroup>
    <div class="row">
      <a class="button" href="/example/compare">
        <Icon name={icons.git_compare_arrows}/>"Compare with rehearsal 1"
      </a>
      <a class="button primary" href="/new">"List your own talk"</a>
    </div>
  </header>
  <FindingsView sections={example.sections} found={example.found}/>
}

view ExampleComparisonScreen() at "/example/compare" in Shell {
  <title>"An example of a comparison"</title>
  <header>
    <hgroup>
      <h1>{example.title}</h1>
      <p>"A made-up talk's second rehearsal, compared with its first."</p>
    </hgroup>
    <a class="button ghost" href="/example">"Back to the example"</a>
  </header>
  <ComparisonView compared={example.compared}/>
}
