// The first screen.
import ../../src/matching
import ./layout { Shell }

view WalksScreen() at "/" in Shell {
  live me = await Server.matching.me()

  <h1>
    if @me.is_officer { "Walks" } else { "Your village's walks" }
  </h1>
  <p class="empty">"No walks are scheduled yet."</p>
}
