// The first screen has the walks to come, and another has those that are over.
import ../../src/matching
import ../../src/plots { Patch }
import ../../src/walks { Sheet }
import ./first_steps { FirstSteps }
import ./layout { Shell }
import ./walk_card { WalkCard }

view WalksScreen() at "/" in Shell {
  live me = await Server.matching.me()
  live village = await Server.plots.list()
  live diary = await Server.walks.upcoming()

  <header>
    <hgroup>
      <h1>"Walks to come"</h1>
      <p>"An edge turns green when the neighbor along it signs up."</p>
    </hgroup>
    <a class="button ghost" href="/past">"Past walks"</a>
  </header>
  if @me.is_officer and @village.is_empty() {
    <FirstSteps/>
  } else {
    <WalkCards sheets={@diary.sheets} village={@village} empty="No walks are scheduled."/>
  }
}

view PastWalksScreen(before: Text? = none) at "/past" in Shell {
  live village = await Server.plots.list()
  live history = await Server.walks.past(before)

  <title>"Past walks"</title>
  <header>
    <h1>"Past walks"</h1>
    <a class="button ghost" href="/">"Walks to come"</a>
  </header>
  <WalkCards sheets={@history.sheets} village={@village} empty="No walk is over yet."/>
  if @history.next is some(next) { <a href="/past?before={next}">"Earlier walks"</a> }
}

view WalkCards(sheets: List<Sheet>, village: List<Patch>, empty: Str) {
  if sheets.is_empty() { <p class="empty">{empty}</p> }
  <ul class="walk-cards">
    for sheet in sheets { <WalkCard sheet={sheet} village={village}/> }
  </ul>
}
