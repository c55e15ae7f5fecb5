// The officers' two lists on the Village page.
import ../../src/backlog { Backlog }
import ../../src/plots { Patch }
import ./plan_forms { NewWalkDialog }
import ./standing_marks
import ./wording

pub view BacklogLists() {
  live found = Server.backlog.list()

  if @found is some(lists) {
    <div class="columns backlog"><Unrecorded lists={lists}/><ToWalk lists={lists}/></div>
  }
}

view Unrecorded(lists: Backlog) {
  <section>
    <h2>"Awaiting an outcome"</h2>
    if lists.unrecorded.is_empty() { <p class="muted">"No walk is awaiting an outcome."</p> }
    <ul class="list unrecorded">
      for walk in lists.unrecorded {
        <li>
          <div>
            <a href="/walks/{walk.walk_id}">"The walk of {walk.plot_name}"</a>
            <small>{wording.start(walk.when)}</small>
          </div>
        </li>
      }
    </ul>
  </section>
}

view ToWalk(lists: Backlog) {
  var chosen: Patch? = none

  <section>
    <h2>"Needs a walk"</h2>
    if lists.to_walk.is_empty() { <p class="muted">"No plot needs another walk."</p> }
    <ul class="list to-walk" tabindex="-1">
      for tally in lists.to_walk key tally.patch.id {
        agreed = wording.sides_agreed(tally.agreed, tally.sides)
        <li>
          <div>
            <span class="name">{tally.patch.name}</span>
            <small>"{standing_marks.label(tally.status)} · {agreed}"</small>
          </div>
          <button
            class="small"
            aria-label="Schedule a walk of {tally.patch.name}"
            on.click={@chosen = tally.patch}
          >
            "Schedule a walk"
          </button>
        </li>
      }
    </ul>
    if @chosen is some(plot) {
      <NewWalkDialog chosen={plot} today={lists.today} on.close={@chosen = none}/>
    }
  </section>
}
