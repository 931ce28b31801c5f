// The first screen.
import ./layout { Shell }

view HomeScreen() at "/" in Shell {
  <h1>"Recalls"</h1>
  <p class="empty">"No batch is being recalled."</p>
}
