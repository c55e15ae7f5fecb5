// One walk: its map, and who is coming.
import icons { Icon }
import locale
import ../../src/matching
import ../../src/outcome { Verdict }
import ../../src/plots
import ../../src/walks { Sheet }
import ./findings { Findings }
import ./layout { Shell }
import ./my_place { MyPlace }
import ./outcome_desk { OutcomeDesk }
import ./plan_forms { ChangeWalkDialog }
import ./roster_list { ManagedRosterList, RosterList }
import ./vacancies { CandidateDialog, Vacancy }
import ./walk_card { Status }
import ./walk_map { WalkMap }
import ./wording

view WalkScreen(id: Text) at "/walks/{id}" in Shell {
  live me = await Server.matching.me()
  live village = await Server.plots.list()
  live sheet = await Server.walks.one(id)
  live may_manage = @me.is_officer and not @sheet.is_over
  var is_changing = false
  var filling: Vacancy? = none

  <title>"The walk of {@sheet.plot.name}"</title>
  <header>
    <hgroup>
      <div class="row"><h1>{@sheet.plot.name}</h1><Status sheet={@sheet}/></div>
      <p class="row facts">
        <span><Icon name={icons.calendar}/>{locale.date(@sheet.when.day, :full)}</span>
        <span><Icon name={icons.clock}/>{wording.hours(@sheet.when)}</span>
        <span><Icon name={icons.map_pin}/>{@sheet.meeting_place}</span>
      </p>
    </hgroup>
    if @may_manage {
      <button on.click={@is_changing = true}><Icon name={icons.pencil}/>"Change"</button>
    }
  </header>
  if @is_changing {
    <ChangeWalkDialog walk_id={id} on.close={@is_changing = false}/>
  }
  if @filling is some(vacancy) {
    <CandidateDialog vacancy={vacancy} sheets={[@sheet]} on.close={@filling = none}/>
  }
  <div class="walk">
    <div class="stack">
      <p role="status" class="alert" class.success={@sheet.is_ready and @sheet.outcome is none}>
        {wording.progress(@sheet)}
      </p>
      <WalkMap sheet={@sheet} village={@village}/>
      <Legend sheet={@sheet}/>
    </div>
    <div class="stack">
      if @sheet.mine is some(mine) and not @sheet.is_over {
        <div class="card"><MyPlace sheet={@sheet} mine={mine}/></div>
      }
      if @me.is_officer and @sheet.is_over {
        <OutcomeDesk sheet={@sheet}/>
      } else if @sheet.outcome is some(summary) {
        <div class="card stack outcome">
          <h2>"Outcome"</h2>
          <Findings sheet={@sheet} summary={summary}/>
        </div>
      }
      if @may_manage {
        <ManagedRosterList sheet={@sheet} on.fill={@filling = value}/>
      } else {
        <RosterList sheet={@sheet}/>
      }
    </div>
  </div>
}

view Legend(sheet: Sheet) {
  <p class="row muted legend">
    if sheet.outcome is none {
      <span class="signed_up">"Signed up"</span>
      <span class="awaited">"Not signed up"</span>
    } else {
      for verdict in Verdict.all {
        <span class={verdict.name}>{wording.verdict(verdict)}</span>
      }
    }
    if sheet.has_open_boundary { <span>"No plot recorded beyond, so nobody is needed"</span> }
  </p>
}
