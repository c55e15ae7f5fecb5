// A plain model of the village, written from NOTES.md. It goes square by square, and shares none of
// the server's code. history.tests compares the two.
import ./outcome { Verdict }
import ./roster { Role }
import ./state { Event }

pub type Person = ann | bo | cy | di | ed | flo | gus
pub type Square = (Int, Int)

// Flo never accepts her invitation, and Gus has no account.
pub const phone_owners: List<Person> = [:ann, :bo, :cy, :di, :ed]

pub data Field { name: Text, holder: Person, squares: List<Square> }

// Times are in hours from the start of the scene's first day. `land` is the whole village, as it
// is now or as it was when the walk ended.
pub data Outing {
  id: Text,
  field_id: Text,
  starts: Int,
  ends: Int,
  onlooker_limit: Int,
  land: Map<Text, Field>,
  places: Map<Person, Role> = Map(),
  meeting_place: Text = "The gate",
  accounts: List<Account> = [],
}

// One version of an outcome. `verdicts` is by the id of the field beyond.
pub data Account {
  took_place: Bool = true,
  came: List<Person> = [],
  witness: Person? = none,
  verdicts: Map<Text, Verdict> = Map(),
  note: Text = "",
}

// An entry among the people to tell, with the start and the meeting place that they expect.
pub data ToTell { person: Person, outing_id: Text, starts: Int, ends: Int, meeting_place: Text }

// A message that hasn't been dismissed. `called_off` is its walk as that was when it was canceled.
pub data Letter { person: Person, outing_id: Text, event: Event, called_off: Outing? = none }

pub data Model {
  hour: Int = 9,
  land: Map<Text, Field> = Map(),
  outings: List<Outing> = [],
  letters: List<Letter> = [],
  to_tell: List<ToTell> = [],
  disabled: Set<Person> = Set(),
}

const directions: [(Str, Int, Int)] = [
  ("north", 0, -1), ("east", 1, 0), ("south", 0, 1), ("west", -1, 0),
]

// One square's width of the boundary. `beyond` is the id of the field on its far side, if any.
pub data Pace { direction: Text, inside: Square, beyond: Text? }

pub fn Outing.field(self) -> Field { @land.get(@field_id) else never }

pub fn Outing.boundary(self) -> List<Pace> {
  var paces = List<Pace>()
  for (x, y) in @field().squares {
    for (direction, dx, dy) in directions {
      beyond = @land.keys().first_where(id => @land[id].squares.has((x + dx, y + dy)))
      if beyond != @field_id { paces.push(Pace { direction, inside: (x, y), beyond }) }
    }
  }

  paces
}

pub fn Outing.needed_as(self, person: Person) -> Role? {
  if @field().holder == person { return :holder }
  if @boundary().any(pace => pace.beyond is some(id) and @land[id].holder == person) {
    :neighbor
  } else {
    none
  }
}

fn Outing.allows(self, person: Person, role: Role) -> Bool {
  if @needed_as(person) is some(needed) { return role == needed }
  theirs =
    @land.values().filter(field => field.holder == person).flat_map(field => copy field.squares)
  is_close =
    theirs.any(a => @field().squares.any(b => (a.0 - b.0).abs() <= 1 and (a.1 - b.1).abs() <= 1))
  role is :onlooker or (role is :witness and not is_close)
}

pub fn Outing.coming_as(self, role: Role) -> List<Person> {
  Person.all.filter(person => @places.get(person) == role)
}

pub fn Outing.has_room_for(self, person: Person, role: Role) -> Bool {
  others = @coming_as(role).count(other => other != person)
  @allows(person, role) and match role {
    :witness => others == 0
    :onlooker => others < @onlooker_limit
    else => true
  }
}

pub fn Outing.missing(self) -> List<Person> {
  Person.all.filter(person => @needed_as(person) is not none and not @places.has(person))
}

pub fn Outing.is_ready(self) -> Bool { @missing().is_empty() and @coming_as(:witness).size == 1 }

pub fn Model.is_open(self, outing: Outing) -> Bool { @hour < outing.ends }

pub fn Model.is_free(self, starts: Int, ends: Int, except_id: Str = "") -> Bool {
  @outings.all(other => other.id == except_id or other.ends <= starts or ends <= other.starts)
}

pub fn Model.is_unclaimed(self, squares: [Square], except_id: Str) -> Bool {
  @land.all((id, field) => id == except_id or not field.squares.any(square => squares.has(square)))
}

pub fn Model.tell_everyone_on(edit self, nth: Int, event: Event) {
  for person in @outings[nth].places.keys() { @tell(nth, person, event) }
}

// Call this before the walk's time or meeting place is changed.
fn Model.tell(edit self, nth: Int, person: Person, event: Event) {
  @write_to(person, copy @outings[nth].id, event)
  Outing { id, starts, ends, meeting_place, .. } = @outings[nth]
  is_listed = @to_tell.any(it => it.person == person and it.outing_id == id)
  if not is_listed and not @can_sign_in(person) {
    @to_tell.push(ToTell { person, outing_id: id, starts, ends, meeting_place })
  }
}

pub fn Model.write_to(edit self, person: Person, outing_id: Str, event: Event) {
  @throw_away(person, outing_id)
  @letters.push(Letter { person, outing_id, event })
}

pub fn Model.throw_away(edit self, person: Person, outing_id: Str) {
  @letters.retain(it => it.person != person or it.outing_id != outing_id)
}

pub fn Model.call_off(edit self, nth: Int) {
  @tell_everyone_on(nth, :canceled)
  outing = @outings.remove(nth)
  for edit letter in @letters {
    if letter.outing_id == outing.id { letter.called_off = outing }
  }
}

pub fn Model.walk_in(self, letter: Letter) -> Outing {
  letter.called_off else (@outings.first_where(it => it.id == letter.outing_id) else never)
}

// All that their message about this walk tells them, if they have one.
pub fn Model.reading(self, person: Person, outing_id: Str) -> Text? {
  letter = try @letters.first_where(it => it.person == person and it.outing_id == outing_id)
  walk = @walk_in(letter)
  place = walk.places.get(person)?.name else "no place"
  stage = if letter.called_off is not none { "canceled" } else { "{@is_open(walk)}" }
  "{walk.field().name}, {walk.starts}, {walk.meeting_place}, {place}, {stage}"
}

pub fn Model.strike_off(edit self, person: Person, outing_id: Str) {
  @to_tell.retain(it => it.person != person or it.outing_id != outing_id)
}

pub fn Model.let_pass(edit self, hours: Int) {
  hour = @hour + hours
  @hour = hour
  @to_tell.retain(it => hour < it.ends)
}

pub fn Model.start_afresh(edit self, person: Person) {
  @letters.retain(it => it.person != person)
  @take_off_open_walks(person)
}

pub fn Model.can_sign_in(self, person: Person) -> Bool {
  phone_owners.has(person) and not @disabled.has(person)
}

pub fn Model.disable(edit self, person: Person) {
  if @disabled.has(person) { return }
  @disabled.add(person)
  @take_off_open_walks(person)
}

fn Model.take_off_open_walks(edit self, person: Person) {
  for edit outing in @outings {
    if @hour < outing.ends { _ = outing.places.swap_remove(person) }
  }
}

// Call this after any change to the land.
pub fn Model.release_misfits(edit self) {
  for nth in 0..@outings.size {
    if @outings[nth].ends <= @hour { continue }
    @outings[nth].land = @land
    for person, role in copy @outings[nth].places {
      if @outings[nth].allows(person, role) { continue }
      _ = @outings[nth].places.swap_remove(person)
      @tell(nth, person, :released)
    }
  }
}

// ## Outcomes, and where things stand

pub fn Outing.neighbors(self) -> List<Text> {
  paces = @boundary()
  @land.keys().filter(id => paces.any(pace => pace.beyond == id))
}

pub fn Outing.accepts(self, account: Account) -> Bool {
  has_holder = account.came.has(@field().holder)
  (account.witness is none or @allows(account.witness else never, :witness))
    and account.verdicts.all((id, verdict) => {
      has_neighbor = account.came.has(@land[id].holder)
      match verdict {
        :agreed => has_holder and has_neighbor and account.witness is not none
        :disputed => (has_holder or has_neighbor) and account.note != ""
        :not_walked => true
      }
    })
}

// A field as a walk that was held today would have it.
pub fn Model.today(self, field_id: Str) -> Outing {
  Outing { id: "", field_id, starts: @hour, ends: @hour, onlooker_limit: 0, land: @land }
}

// The walks of either field that gave their side this verdict, with the latest last.
fn Model.giving(self, verdict: Verdict, one: Str, other: Str) -> List<Outing> {
  @outings.sorted_by(it => it.starts).filter(it => {
    verdicts = it.accounts.last()?.verdicts else Map()
    (it.field_id == one and verdicts.get(other) == verdict)
      or (it.field_id == other and verdicts.get(one) == verdict)
  })
}

// Such as "agreed" and then the id of the walk that decided it.
pub fn Model.ruling(self, field_id: Str, beyond: Str) -> Text {
  (agreeing, disputing) = (@giving(:agreed, field_id, beyond), @giving(:disputed, field_id, beyond))
  if disputing.last_where(it => agreeing.all(other => other.starts < it.starts)) is some(walk) {
    return "disputed {walk.id}"
  }

  // Whichever field was walked, it's judged as if it had been this one, on that day's land.
  stretch = @today(field_id).boundary().filter(pace => pace.beyond == beyond)
  holding = agreeing.last_where(it => {
    as_its_own = Outing { ..it, field_id }
    disputing.all(other => other.starts < it.starts)
      and [field_id, beyond].all(id => it.land[id].holder == @land[id].holder)
      and as_its_own.boundary().filter(pace => pace.beyond == beyond) == stretch
      and as_its_own.allows(it.accounts.last()?.witness else never, :witness)
  })

  if holding is some(walk) { "agreed {walk.id}" } else { "open" }
}

pub fn Model.status(self, field_id: Str) -> Text {
  rulings = @today(field_id).neighbors().map(beyond => @ruling(field_id, beyond))
  if rulings.any(it => it.starts_with("disputed")) { return "disputed" }
  Field { holder, squares, .. } = @land[field_id]
  is_walked = @outings.any(it => {
    it.field_id == field_id
      and (it.field().holder, it.field().squares) == (holder, squares)
      and it.accounts.last() is some(account)
      and account.came.has(holder)
      and account.witness is not none
  })

  if is_walked and rulings.all(it => it.starts_with("agreed")) { "settled" } else { "open" }
}

pub fn Model.needs_a_walk(self, field_id: Str) -> Bool {
  @status(field_id) != "settled"
    and not @outings.any(it => it.field_id == field_id and (@is_open(it) or it.accounts.is_empty()))
}

pub fn Model.misses(self, person: Person) -> Int {
  @outings.count(it => {
    it.places.has(person)
      and it.places.get(person) != Role.onlooker
      and it.accounts.last() is some(account)
      and account.took_place
      and not account.came.has(person)
      and account.witness != person
  })
}
