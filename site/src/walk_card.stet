// A walk as a list shows it.
import icons { Icon }
import ../../src/plots { Patch }
import ../../src/walks { Sheet }
import ./my_place { MyPlace, needs_me }
import ./walk_map { WalkMap }
import ./wording

pub view WalkCard(sheet: Sheet, village: List<Patch>) {
  <li class="card walk-card" class.needs-me={needs_me(sheet)}>
    <a href="/walks/{sheet.id}" tabindex="-1"><WalkMap sheet={sheet} village={village}/></a>
    <div class="stack">
      <div class="row">
        <h3><a href="/walks/{sheet.id}">{sheet.plot.name}</a></h3>
        <span class="end"><Status sheet={sheet}/></span>
      </div>
      <p class="muted">"{wording.day(sheet.when.day)} · {wording.hours(sheet.when)}"</p>
      <p class="muted meeting-place"><Icon name={icons.map_pin}/>{sheet.meeting_place}</p>
      <p class="progress">{wording.progress(sheet)}</p>
    </div>
    if sheet.mine is some(mine) and not sheet.is_over { <MyPlace sheet={sheet} mine={mine}/> }
  </li>
}

pub view Status(sheet: Sheet) {
  if sheet.is_over {
    <span class="badge">"Over"</span>
  } else if sheet.is_ready {
    <span class="badge success"><Icon name={icons.check}/>"Ready"</span>
  } else {
    <span class="badge warning">"Not ready"</span>
  }
}
