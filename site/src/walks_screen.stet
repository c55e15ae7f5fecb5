// The first screen has the walks to come, and another has those that are over.
import icons { Icon }
import locale
import widgets/tabs
import ../../src/matching
import ../../src/news
import ../../src/plots { Patch }
import ../../src/walks { Sheet }
import ./first_steps { FirstSteps }
import ./layout { Shell }
import ./message_list { MessageList }
import ./my_place { needs_me }
import ./newcomers { NewcomersAlert }
import ./plan_forms { NewWalkDialog }
import ./walk_card { WalkCard }

table Filter | label: Str  | if_empty: Str {
  every_walk | "All"       | "No walks are scheduled."
  mine       | "Mine"      | "No walk needs you, and you haven't signed up for any."
  not_ready  | "Not ready" | "No walk is waiting for anyone."
}

fn Filter.keeps(self, sheet: Sheet) -> Bool {
  match self {
    :every_walk => true
    :mine => needs_me(sheet) or sheet.mine?.role is not none
    :not_ready => not sheet.is_ready
  }
}

view WalksScreen(edit show: Filter = :every_walk) at "/" in Shell {
  live me = await Server.matching.me()
  live village = await Server.plots.list()
  live diary = await Server.walks.upcoming()
  live inbox = await Server.news.mine()
  var is_scheduling = false
  live filters = Filter.all.filter(filter => filter != :mine or @me.villager_id is not none)
  live waiting_for_me = @diary.sheets.filter(needs_me).map(sheet => Text(sheet.plot.name))

  <header>
    <hgroup>
      <h1>"Walks to come"</h1>
      <p>"An edge turns green when the neighbor along it signs up."</p>
    </hgroup>
    <div class="row">
      <a class="button" href="/past">"Past walks"</a>
      if @me.is_officer and not @village.is_empty() {
        <button class="primary" on.click={@is_scheduling = true}>
          <Icon name={icons.plus}/>"Schedule a walk"
        </button>
      }
    </div>
  </header>
  if @is_scheduling {
    <NewWalkDialog village={@village} today={@diary.today} on.close={@is_scheduling = false}/>
  }
  if @me.is_officer { <NewcomersAlert/> }
  if not @inbox.items.is_empty() or not @inbox.old_items.is_empty() {
    <MessageList inbox={@inbox}/>
  }
  if @me.is_officer and @village.is_empty() {
    <FirstSteps/>
  } else {
    if not @waiting_for_me.is_empty() {
      <p class="alert warning">"{locale.list(@waiting_for_me)} can't be walked without you."</p>
    }
    <tabs.Tabs
      id="walks"
      aria-label="Which walks"
      items={@filters}
      selected={@show}
      on.select={@show = value}
    >
      view label(filter) {
        "{filter.label} ({@diary.sheets.count(sheet => filter.keeps(sheet))})"
      }
    </tabs.Tabs>
    <tabs.Panel id="walks">
      <WalkCards
        sheets={@diary.sheets.filter(sheet => @show.keeps(sheet))}
        village={@village}
        empty={@show.if_empty}
      />
    </tabs.Panel>
  }
}

view PastWalksScreen(before: Text? = none) at "/past" in Shell {
  live village = await Server.plots.list()
  live history = await Server.walks.past(before)

  <title>"Past walks"</title>
  <header>
    <h1>"Past walks"</h1>
    <a class="button" href="/">"Walks to come"</a>
  </header>
  <WalkCards sheets={@history.sheets} village={@village} empty="No walk is over yet."/>
  if @history.next is some(next) { <a href="/past?before={next}">"Earlier walks"</a> }
}

view WalkCards(sheets: List<Sheet>, village: List<Patch>, empty: Str) {
  if sheets.is_empty() { <p class="empty">{empty}</p> }
  <ul class="cards">
    for sheet in sheets { <WalkCard sheet={sheet} village={village}/> }
  </ul>
}
