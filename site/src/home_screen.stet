// The first screen.
import ./layout { Shell }

view HomeScreen() at "/" in Shell {
  <title>"Talks"</title>
  <h1>"Talks"</h1>
}
