// One plot: where each of its sides stands today, and which walk decided that.
import icons { Icon }
import ../../src/matching
import ../../src/plots { Patch }
import ../../src/standings { Boundary, Dossier }
import ./layout { Shell }
import ./plot_map { PlotLegend, PlotMap }
import ./standing_marks { RulingBadge, StatusBadge }
import ./wording

view StandingScreen(id: Text) at "/village/plots/{id}" in Shell {
  live me = await Server.matching.me()
  live village = await Server.plots.list()
  live dossier = await Server.standings.one(id)
  live tally = @dossier.tally

  <title>{@tally.patch.name}</title>
  <header>
    <hgroup>
      <div class="row"><h1>{@tally.patch.name}</h1><StatusBadge status={@tally.status}/></div>
      <p>"Held by {@tally.patch.holder}. {wording.sides_agreed(@tally.agreed, @tally.sides)}."</p>
    </hgroup>
    if @me.is_officer {
      <a class="button" href="/village/plots/{id}/edit"><Icon name={icons.pencil}/>"Edit"</a>
    }
  </header>
  if not @dossier.is_walked {
    <p class="alert">"Its present holder hasn't walked it, as it's now drawn, with a witness."</p>
  }
  <div class="walk">
    <div class="stack">
      <PlotMap dossier={@dossier} village={@village}/>
      <PlotLegend dossier={@dossier}/>
    </div>
    if @dossier.boundaries.is_empty() {
      <p class="empty">"No recorded plot borders it."</p>
    } else {
      <div class="stack">
        <ul class="list sides">
          for boundary in @dossier.boundaries key boundary.beyond.id {
            <BoundaryRow plot={@tally.patch} boundary={boundary}/>
          }
        </ul>
        <small class="muted">
          "The walk next door counts too, unless its witness bordered this plot that day."
        </small>
      </div>
    }
  </div>
}

view BoundaryRow(plot: Patch, boundary: Boundary) {
  <li>
    <div>
      <a class="side" href="/village/plots/{boundary.beyond.id}">
        {wording.side(boundary.edge, boundary.beyond)}
      </a>
      <small>{boundary.beyond.holder}</small>
      if boundary.ruling is :agreed(walk) | :disputed(walk) and boundary.decided_on is some(day) {
        walked = if walk.plot_id == plot.id { plot.name } else { boundary.beyond.name }
        <small class="decider">
          "Decided by "
          <a href="/walks/{walk.walk_id}">"the walk of {walked} on {wording.day(day)}"</a>
        </small>
      }
    </div>
    <RulingBadge ruling={boundary.ruling}/>
  </li>
}
