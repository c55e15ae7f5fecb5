// The officer's round, with one card for each door however many walks are waiting behind it.
import avatar { Avatar }
import calls
import widgets/toasts
import ../../src/doors { Door, Errand }
import ../../src/places
import ../../src/untold
import ../../src/walks { Sheet }
import ./contact_lines { ContactLines }
import ./layout { Shell }
import ./people_to_tell { PeopleToTell }
import ./vacancies { CandidateDialog, FillButton, Vacancy }
import ./wording

view DoorsScreen() at "/doors" in Shell {
  live to_tell = await Server.untold.list()
  live round = await Server.doors.list()
  live diary = await Server.walks.upcoming()
  live unwitnessed = @diary.sheets.filter(sheet => sheet.witness is none)
  var filling: Vacancy? = none

  <title>"Doors to knock on"</title>
  <header>
    <hgroup>
      <h1>"Doors to knock on"</h1>
      <p>"Those who are needed soonest come first. Sign them up once they've said yes."</p>
    </hgroup>
  </header>
  <PeopleToTell entries={@to_tell}/>
  <dl class="stats round-figures">
    <div>
      <dt>"Walks ready"</dt>
      <dd>"{@diary.sheets.count(sheet => sheet.is_ready)} of {@diary.sheets.size}"</dd>
    </div>
    <div><dt>"Doors"</dt><dd>"{@round.size}"</dd></div>
    <div><dt>"No witness"</dt><dd>"{@unwitnessed.size}"</dd></div>
  </dl>
  if @round.is_empty() {
    <p class="empty">"No walk is waiting for a holder or a neighbor."</p>
  }
  <ul class="cards" tabindex="-1">
    for door in @round { <DoorCard door={door}/> }
  </ul>
  if not @unwitnessed.is_empty() {
    <Unwitnessed sheets={@unwitnessed} on.fill={@filling = value}/>
  }
  if @filling is some(vacancy) {
    <CandidateDialog vacancy={vacancy} sheets={@diary.sheets} on.close={@filling = none}/>
  }
}

view DoorCard(door: Door) {
  <li class="card stack door">
    <div class="row"><Avatar name={door.name}/><h2>{door.name}</h2></div>
    <ContactLines home={door.home} phone={door.phone}/>
    <ul class="list">
      for errand in door.errands key errand.appointment.walk_id {
        <ErrandRow door={door} errand={errand}/>
      }
    </ul>
  </li>
}

view ErrandRow(door: Door, errand: Errand) {
  live decision = calls.deciding_on(errand.appointment)

  // The row goes once this is saved, so a toast says which it was.
  fn sign_up() {
    done = "{door.name} is coming to {errand.plot_name}."
    await Server.places.sign_up_for(@decision.seen, errand.role, door.villager_id)
    toasts.show(done, kind: :success)
  }

  <li>
    <div>
      <span class="errand">
        <a href="/walks/{errand.appointment.walk_id}">{errand.plot_name}</a>
        ", as {wording.role(errand.role)}"
      </span>
      <small>{wording.meeting(errand.when, errand.meeting_place)}</small>
    </div>
    <button
      class="small"
      aria-label="Sign up {door.name} for {errand.plot_name}"
      on.click={await sign_up()}
    >
      "Sign up"
    </button>
  </li>
}

view Unwitnessed(sheets: List<Sheet>, on.fill: Vacancy) {
  <section>
    <h2>"Walks with no witness"</h2>
    <ul class="list unwitnessed">
      for sheet in sheets {
        <li>
          <div>
            <a href="/walks/{sheet.id}">{sheet.plot.name}</a>
            <small>{wording.meeting(sheet.when, sheet.meeting_place)}</small>
          </div>
          <FillButton sheet={sheet} opening={:witness} on.fill={on.fill(value)}/>
        </li>
      }
    </ul>
  </section>
}
