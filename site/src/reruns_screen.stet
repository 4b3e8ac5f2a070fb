// The first screen, which has the member's reruns.
import ./layout { Shell }

view RerunsScreen() at "/" in Shell {
  <title>"My reruns"</title>
  <h1>"My reruns"</h1>
}
