// The first screen.
import ../../src/matching
import ../../src/plots
import ./first_steps { FirstSteps }
import ./layout { Shell }

view WalksScreen() at "/" in Shell {
  live me = await Server.matching.me()
  live patches = await Server.plots.list()

  <h1>
    if @me.is_officer { "Walks" } else { "Your village's walks" }
  </h1>
  if @me.is_officer and @patches.is_empty() {
    <FirstSteps/>
  } else {
    <p class="empty">"No walks are scheduled yet."</p>
  }
}
