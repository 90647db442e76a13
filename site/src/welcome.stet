// What a visitor sees. Signing in takes them on to the address that they came for.
import ./chart { Chart }
import ./example
import ./sign_in { SignInForm }

pub view Welcome() {
  var shaded = example.found.ranking[0].position

  <main>
    <hgroup>
      <h1>"Where the Audience Got Lost"</h1>
      <p>
        "After a practice talk, listeners mark where they lost the thread and where they found it again. The speaker sees which steps cost the most people, and never who said what."
      </p>
    </hgroup>
    <div class="way-in"><SignInForm/></div>
    <figure class="card">
      <Chart
        sections={example.sections}
        found={example.found}
        shaded={example.found.ranking.first_where(section => section.position == @shaded)}
        on.choose={@shaded = value}
      />
      <figcaption>
        "Fig. 1. The share still following a made-up talk. The shading is what “{example.sections[@shaded].title}” cost."
      </figcaption>
    </figure>
  </main>
}
