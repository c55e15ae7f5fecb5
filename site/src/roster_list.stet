// A walk's places, in the order that the officer needs them. She can fill or empty each one.
import calls
import icons { Icon }
import widgets/dialog
import ../../src/misses
import ../../src/places
import ../../src/roster { Role }
import ../../src/villagers
import ../../src/walks { Sheet }
import ./holders
import ./vacancies { FillButton, Opening, Vacancy }
import ./wording

// One line of the roster. `is_coming` is false for a holder or a neighbor who hasn't signed up.
data Place { villager_id: Text, name: Text, role: Role, note: Text, is_coming: Bool = true }

// Only an officer may ask for the misses, which are by villager id.
pub view ManagedRosterList(sheet: Sheet, on.fill: Vacancy) {
  live counts = Server.misses.on_walk(sheet.id)

  <RosterList sheet={sheet} may_manage missed={@counts else Map()} on.fill={on.fill(value)}/>
}

pub view RosterList(
  sheet: Sheet,
  may_manage: Bool = false,
  missed: Map<Text, Int> = Map(),
  on.fill: Vacancy,
) {
  <h2>
    {if sheet.outcome is none { "Needed" } else { "Who had signed up" }}
  </h2>
  <ul class="list roster needed" tabindex="-1">
    for place in needed_places(sheet) key place.villager_id {
      <PlaceRow sheet={sheet} place={place} may_manage={may_manage} missed={missed}/>
    }
    if sheet.witness is none {
      <li>
        <span class="mark"><Icon name={icons.eye}/></span>
        <div>"No witness" <small>"Anyone whose land doesn't touch the plot"</small></div>
        if may_manage {
          <FillButton sheet={sheet} opening={:witness} on.fill={on.fill(value)}/>
        }
      </li>
    }
  </ul>

  <div class="row">
    <h2>"Onlookers"</h2>
    <span class="muted">
      "{sheet.onlookers.size} of {sheet.onlooker_limit.with_noun("place", "places")} taken"
    </span>
    if may_manage and Opening.onlooker.is_free_on(sheet) {
      <span class="end">
        <FillButton sheet={sheet} opening={:onlooker} on.fill={on.fill(value)}/>
      </span>
    }
  </div>
  <ul class="list roster onlookers" tabindex="-1">
    for onlooker in sheet.onlookers {
      place = Place { villager_id: onlooker.id, name: onlooker.name, role: :onlooker, note: "" }
      <PlaceRow sheet={sheet} place={place} may_manage={may_manage} missed={missed}/>
    }
  </ul>
}

// Someone who holds several of the sides has one line for them all.
fn needed_places(sheet: Sheet) -> List<Place> {
  missing = holders.missing(sheet)
  var found = holders.needed(sheet).map((villager_id, name) => {
    is_holder = villager_id == sheet.plot.holder_id
    var notes: List<Text> = if is_holder { ["Holder"] } else { [] }
    for side in sheet.sides {
      if side.beyond.holder_id == villager_id { notes.push(wording.side(side.edge, side.beyond)) }
    }

    role: Role = if is_holder { :holder } else { :neighbor }
    Place {
      villager_id,
      name,
      role,
      note: notes.join(" · "),
      is_coming: not missing.has(villager_id),
    }
  })

  if sheet.witness is some(it) {
    found.push(Place { villager_id: it.id, name: it.name, role: :witness, note: "Witness" })
  }

  found
}

view PlaceRow(sheet: Sheet, place: Place, may_manage: Bool, missed: Map<Text, Int>) {
  live decision = calls.deciding_on(sheet.appointment)

  fn take_off() {
    (villager_id, role) = (copy place.villager_id, place.role)
    if await dialog.confirm(
      "Take {place.name} off this walk?",
      accept: "Take off",
      is_destructive: true,
    ) {
      await Server.places.take_off(sheet.id, villager_id, role)
    }
  }

  <li tabindex="-1" class.covered={place.is_coming}>
    <span
      class="mark"
      role="img"
      aria-label={if place.is_coming { "Signed up" } else { "Not signed up" }}
    >
      <Icon name={if place.is_coming { icons.check } else { icons.door_closed }}/>
    </span>
    <div>
      <span class="who">
        <span class="name">{place.name}</span>
        if missed.get(place.villager_id) is some(count) and count > 0 {
          " " <span class="badge warning misses">"Missed {count.with_noun("walk", "walks")}"</span>
        }
      </span>
      if not place.note.is_empty() { <small class="note">{place.note}</small> }
      if may_manage and not place.is_coming { <Whereabouts villager_id={place.villager_id}/> }
    </div>
    if may_manage and place.is_coming {
      <button class="ghost small" aria-label="Take off {place.name}" on.click={await take_off()}>
        "Take off"
      </button>
    } else if may_manage {
      <button
        class="small"
        aria-label="Sign up {place.name}"
        on.click={await Server.places.sign_up_for(@decision.seen, place.role, place.villager_id)}
      >
        "Sign up"
      </button>
    }
  </li>
}

view Whereabouts(villager_id: Text) {
  live details = Server.villagers.details(villager_id)

  if @details is some(found) {
    <small class="whereabouts">
      {[Text(found.home), found.phone].filter(part => not part.is_blank()).join(" · ")}
    </small>
  }
}
