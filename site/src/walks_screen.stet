// The first screen.
import ./layout { Shell }

view WalksScreen() at "/" in Shell {
  <h1>"Walks"</h1>
  <p class="empty">"No walks are scheduled yet."</p>
}
