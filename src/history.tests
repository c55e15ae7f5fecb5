// Plays drawn histories of land, walks, places, accounts and outcomes on the real server and on
// model.tests. After each step they have to agree on whether it was accepted, and on the sheets,
// offers, doors, messages, people to tell and standings.
import calls { Edit, ExportCall, Seen }
import random
import server/scenarios { TestClient, kill, start, wait }
import ../share/land { Area }
import ./account { signed_in }
import ./helpers { add_villager, area, joined_as, plan_for, sell, sheet_of, waiting_id }
import ./main { play }
import ./matching
import ./model { Account, Field, Letter, Model, Outing, Person, phone_owners, Square }
import ./outcome { Report, SideReport, Verdict }
import ./outcomes { LatestVersion }
import ./people { id_of }
import ./places
import ./plots { Details }
import ./roster { Role }
import ./scheduling { Plan }
import ./village_time { When }
import ./walks { Sheet, Side, Summary }
import ./backlog
import ./doors
import ./misses
import ./news
import ./standings
import ./untold

// `ids` and `phones` are in the order of Person.
data Scene {
  officer: TestClient,
  ids: List<Text>,
  phones: List<TestClient>,
  model: Model = Model {},
}

test "the server agrees with a plain model through a drawn history" (seed: u32) with scenarios {
  set_time_limit(5m)
  play(() => {
    var rng = random.new(seed), scene = new_scene()
    for _ in 0..8 { scene.draw(edit rng, none) }
    for _ in 0..60 {
      scene.take_a_step(edit rng)
      scene.compare()
    }
  })
}

// Few walks end in a history like that, so this one is mostly of those that do.
test "they also agree through a history of many outcomes" (seed: u32) with scenarios {
  set_time_limit(5m)
  play(() => {
    var rng = random.new(seed), scene = new_scene()
    for _ in 0..6 { scene.draw(edit rng, none) }
    for _ in 0..40 {
      scene.take_a_step_toward_settling(edit rng)
      scene.compare_standings()
    }

    scene.compare()
  })
}

fn new_scene() -> Scene {
  officer = signed_in("admin")
  ids = Person.all.map(person => add_villager(officer, person.name))
  phones = phone_owners.map(person => joined_as(officer, person.name, ids[Int(person)]))
  officer.send(Server.people.invite("flo", "flo@example.com", :member))
  officer.send(Server.matching.recognize(waiting_id(officer, "flo"), ids[Int(Person.flo)]))
  Scene { officer, ids, phones }
}

// ## The steps

fn Scene.take_a_step(edit self, edit rng: random.Rng) {
  if @model.land.is_empty() { return @draw(edit rng, none) }
  field_id = copy @model.land.keys()[rng.below(@model.land.size)]
  if @model.outings.all(outing => not @model.is_open(outing)) {
    return @schedule(edit rng, field_id)
  }

  // The newest walks are the likeliest to be open.
  nth = @model.outings.size - 1 - rng.below(min(3, @model.outings.size))
  (person, role, by_officer) = (any_person(edit rng), Role.all[rng.below(4)], rng.below(2) == 0)
  spot = ["The gate", "The mill", "The ford"][rng.below(3)]
  match rng.below(36) {
    0 | 1 => @draw(edit rng, none)
    2 | 3 => @draw(edit rng, field_id)
    4..=6 => @sell(field_id, person)
    7 => @remove(field_id)
    8 => @schedule(edit rng, field_id)
    9 => @replan(nth, @model.hour + 1 + rng.below(4), rng.below(3), spot)
    10 | 11 => @replan(nth, @model.outings[nth].starts, rng.below(3), spot)
    12 => @cancel(nth)
    13 | 14 => @sign_up(nth, person, role, by_officer, @model.outings[nth].places.get(person))
    15 => @sign_up(nth, person, role, by_officer, Role.all.get(rng.below(6)))  // from an old screen
    16..=19 => @gather(nth, by_officer)
    20 | 21 => @leave(nth, person, @model.outings[nth].places.get(person) else role, by_officer)
    22 => @leave(nth, person, role, by_officer)
    23..=26 if person is :gus => {}
    23 => @rematch(person)
    24 | 25 => @disable(person)
    26 => @enable(Person.all.first_where(it => @model.disabled.has(it)) else person)
    27 | 28 => @mark_told(edit rng)
    29 => @let_pass(2)
    30 | 31 => @record(edit rng, rng.below(@model.outings.size))
    32..=34 => @dismiss_late(edit rng)
    else => {
      kill()
      start([])
    }
  }
}

fn Scene.take_a_step_toward_settling(edit self, edit rng: random.Rng) {
  field_id = copy @model.land.keys()[rng.below(@model.land.size)]
  match rng.below(12) {
    0 => @draw(edit rng, if rng.below(3) == 0 { none } else { field_id })
    1 => @sell(field_id, any_person(edit rng))
    2 if @model.land.size > 3 => @remove(field_id)
    3..=6 if not @model.outings.is_empty() => @record(edit rng, rng.below(@model.outings.size))
    else => {
      @schedule(edit rng, field_id)
      nth = @model.outings.find_last_where(it => @model.is_open(it)) else return
      if rng.below(2) == 0 { @gather(nth, true) }
      @let_pass(@model.outings[nth].ends - @model.hour)
      if rng.below(5) > 0 { @record(edit rng, nth) }
    }
  }
}

fn Scene.let_pass(edit self, hours: Int) {
  wait(1h * hours)
  @model.let_pass(hours)
}

fn any_person(edit rng: random.Rng) -> Person { Person.all[rng.below(Person.all.size)] }

// Makes the call, which has to be accepted exactly if the model says so.
fn attempt<T: Owned>(client: TestClient, call: ExportCall<T>, should_work: Bool) -> T? {
  answer = client.send(call) catch refusal {
    expect not should_work and refusal.kind is :invalid
    return none
  }

  expect should_work
  answer
}

// Records a new field, or redraws one. They're crowded into a corner, so that many of them meet.
fn Scene.draw(edit self, edit rng: random.Rng, redrawn_id: Text?) {
  (left, top) = (rng.below(4), rng.below(4))
  block = area(left, top, left + 1 + rng.below(2), top + 1 + rng.below(2))
  field = Field {
    name: "Field {rng.below(1 << 40)}",
    holder: any_person(edit rng),
    squares: squares_of(block),
  }

  details = Details { name: field.name, holder_id: @ids[Int(field.holder)], area: block }
  fits = @model.is_unclaimed(field.squares, redrawn_id else "")
  if redrawn_id is some(id) {
    change = Edit.of(@officer.send(Server.plots.details(id)), details)
    if attempt(@officer, Server.plots.update(id, change), fits) is not none {
      @model.land[id] = field
    }
  } else if attempt(@officer, Server.plots.record(details), fits) is some(id) {
    @model.land[id] = field
  }

  @model.release_misfits()
}

fn squares_of(block: Area) -> List<Square> {
  var squares = List<Square>()
  for x in block.left..block.right {
    for y in block.top..block.bottom { squares.push((x, y)) }
  }

  squares
}

fn Scene.sell(edit self, id: Text, buyer: Person) {
  sell(@officer, id, @ids[Int(buyer)])
  @model.land[id].holder = buyer
  @model.release_misfits()
}

fn Scene.remove(edit self, id: Text) {
  has_walk = @model.outings.any(outing => outing.field_id == id and @model.is_open(outing))
  seen = Seen.of((id, @officer.send(Server.plots.details(id))))
  if attempt(@officer, Server.plots.remove(seen), not has_walk) is none { return }
  _ = @model.land.swap_remove(id)
  @model.release_misfits()
}

// Every walk lasts two hours, so that some of them clash.
fn plan_at(starts: Int, onlooker_limit: Int, meeting_place: Str = "The gate") -> Plan {
  Plan {
    ..plan_for(1 + starts / 24, starts % 24, onlooker_limit: onlooker_limit),
    minutes: 120,
    meeting_place,
  }
}

fn Scene.schedule(edit self, edit rng: random.Rng, field_id: Text) {
  (starts, onlooker_limit) = (@model.hour + rng.below(7), rng.below(3))
  call = Server.scheduling.schedule(field_id, plan_at(starts, onlooker_limit))
  id = attempt(@officer, call, starts > @model.hour and @model.is_free(starts, starts + 2))
    else return
  @model.outings.push(Outing {
    id,
    field_id,
    starts,
    ends: starts + 2,
    onlooker_limit,
    land: @model.land,
  })
}

fn Scene.replan(edit self, nth: Int, starts: Int, onlooker_limit: Int, meeting_place: Str) {
  was = copy @model.outings[nth]
  is_moved = starts != was.starts
  fits = if is_moved {
    @model.is_free(starts, starts + 2, except_id: was.id)
  } else {
    was.coming_as(:onlooker).size <= onlooker_limit
  }

  change = Edit.of(
    plan_at(was.starts, was.onlooker_limit, was.meeting_place),
    plan_at(starts, onlooker_limit, meeting_place),
  )
  if attempt(@officer, Server.scheduling.update(was.id, change), @model.is_open(was) and fits)
      is none {
    return
  }

  if is_moved {
    @model.tell_everyone_on(nth, :moved)
    @model.outings[nth].places.clear()
  } else if meeting_place != was.meeting_place {
    @model.tell_everyone_on(nth, :new_meeting_place)
  }

  @model.outings[nth] = Outing {
    ..@model.outings[nth],
    starts,
    ends: starts + 2,
    onlooker_limit,
    meeting_place,
  }
}

fn Scene.cancel(edit self, nth: Int) {
  outing = copy @model.outings[nth]
  seen = Seen.of((outing.id, plan_at(outing.starts, outing.onlooker_limit, outing.meeting_place)))
  if attempt(@officer, Server.scheduling.cancel(seen), @model.is_open(outing)) is none { return }
  @model.call_off(nth)
}

// `shown` is the role that their own screen says they have.
fn Scene.sign_up(edit self, nth: Int, person: Person, role: Role, by_officer: Bool, shown: Role?) {
  outing = copy @model.outings[nth]
  held = outing.places.get(person)
  fits = @model.is_open(outing) and outing.has_room_for(person, role)
  seen = Seen.of(sheet_of(@officer, outing.id).appointment)
  if by_officer or not @model.can_sign_in(person) {
    is_demotion = held == Role.witness and role is :onlooker
    call = Server.places.sign_up_for(seen, role, @ids[Int(person)])
    if attempt(@officer, call, fits and not is_demotion) is none { return }
    if held != role { @model.write_to(person, outing.id, :signed_up(role)) }
  } else {
    is_unaware = held is not none and held != role and held != shown
    call = Server.places.sign_up(seen, role, shown)
    if attempt(@phones[Int(person)], call, fits and not is_unaware) is none { return }
  }

  @model.outings[nth].places[person] = role
  if held is none { @model.strike_off(person, outing.id) }
}

// Everyone asks for the most useful place that's left, since single steps seldom fill a walk.
fn Scene.gather(edit self, nth: Int, by_officer: Bool) {
  for person in Person.all {
    if Role.all.first_where(role => @model.outings[nth].has_room_for(person, role)) is some(role) {
      @sign_up(nth, person, role, by_officer, @model.outings[nth].places.get(person))
    }
  }
}

fn Scene.leave(edit self, nth: Int, person: Person, role: Role, by_officer: Bool) {
  outing = copy @model.outings[nth]
  held = outing.places.get(person)
  fits = @model.is_open(outing) and (held is none or held == role)
  is_taken_off = by_officer or not @model.can_sign_in(person)
  outcome = if is_taken_off {
    attempt(@officer, Server.places.take_off(outing.id, @ids[Int(person)], role), fits)
  } else {
    attempt(@phones[Int(person)], Server.places.withdraw(outing.id, role), fits)
  }

  if outcome is none or held is none { return }
  _ = @model.outings[nth].places.swap_remove(person)
  if is_taken_off { @model.write_to(person, outing.id, :taken_off) }
}

// The officer undoes their match, and then makes it again so that their phone can go on.
fn Scene.rematch(edit self, person: Person) {
  id = copy @ids[Int(person)]
  @enable(person)
  @officer.send(Server.matching.unmatch(id, "{person.name}@example.com"))
  @officer.send(Server.matching.recognize(waiting_id(@officer, person.name), id))
  @model.start_afresh(person)
}

fn Scene.disable(edit self, person: Person) {
  @officer.send(Server.people.set_disabled(id_of(@officer, person.name), true))
  @model.disable(person)
}

fn Scene.enable(edit self, person: Person) {
  @officer.send(Server.people.set_disabled(id_of(@officer, person.name), false))
  if @model.disabled.swap_remove(person) and phone_owners.has(person) {
    @phones[Int(person)] = signed_in(person.name)
  }
}

fn Scene.mark_told(edit self, edit rng: random.Rng) {
  entries = @officer.send(Server.untold.list())
  if entries.is_empty() { return }
  entry = entries[rng.below(entries.size)]
  @officer.send(Server.untold.mark_told(Seen.of(entry.edition)))
  @model.strike_off(Person.from_name(entry.name) else never, entry.edition.walk_id)
}

// Someone reads a message, and their Got it arrives after the next step.
fn Scene.dismiss_late(edit self, edit rng: random.Rng) {
  readable = @model.letters.filter(it => @model.can_sign_in(it.person))
  if readable.is_empty() { return }
  Letter { person, outing_id, .. } = readable[rng.below(readable.size)]
  items = @phones[Int(person)].send(Server.news.mine()).items
  seen = Seen.of(items.first_where(it => it.walk_id == outing_id) else never)
  was = @model.reading(person, outing_id)
  @take_a_step(edit rng)
  if not @model.can_sign_in(person) { return }
  is_read = [none, was].has(@model.reading(person, outing_id))
  if attempt(@phones[Int(person)], Server.news.dismiss(seen), is_read) is not none {
    @model.throw_away(person, outing_id)
  }
}

// Most who were needed came, and most sides are agreed, or else few plots would ever be settled.
fn any_account(edit rng: random.Rng, outing: Outing) -> Account {
  if rng.below(10) == 0 { return Account { took_place: false } }
  var account = Account { note: if rng.below(8) == 0 { "" } else { "The fence" } }
  for person in Person.all {
    if outing.needed_as(person) is not none and rng.below(10) > 0 { account.came.push(person) }
  }

  account.witness = match rng.below(10) {
    0 => none
    1 => any_person(edit rng)
    else => Person.all.last_where(it => outing.accepts(Account { witness: it }))
  }

  for id in outing.neighbors() {
    account.verdicts[id] = Verdict.all.get(rng.below(6)) else :agreed
  }

  account
}

fn Scene.record(edit self, edit rng: random.Rng, nth: Int) {
  outing = copy @model.outings[nth]
  account = any_account(edit rng, outing)
  report = Report {
    came: account.came.map(person => copy @ids[Int(person)]),
    witness_id: account.witness.map(person => copy @ids[Int(person)]),
    sides: account.verdicts.map((plot_id, verdict) => {
      SideReport { plot_id, verdict, note: account.note }
    }),
  }

  seen = Seen.of(LatestVersion { walk_id: outing.id, number: outing.accounts.size })
  call = Server.outcomes.record(seen, if account.took_place { report } else { none })
  if attempt(@officer, call, not @model.is_open(outing) and outing.accepts(account)) is none {
    return
  }

  @model.outings[nth].accounts.push(account)
  versions = @officer.send(Server.outcomes.versions(outing.id)).reversed()
  expect versions.map(it => @account_in(it.summary))
    == @model.outings[nth].accounts.map(it => Account { ..it, note: "" })
  expect sheet_of(@officer, outing.id).outcome == versions.last()?.summary
}

fn Scene.account_in(self, summary: Summary) -> Account {
  Account {
    took_place: summary.took_place,
    came: Person.all.filter(person => summary.came.has(@ids[Int(person)])),
    witness: Person.all.first_where(person => summary.witness?.name == person.name),
    verdicts: summary.verdicts,
  }
}

// ## What's compared

fn Scene.compare(self) {
  in_order = @model.outings.sorted_by(outing => outing.starts)
  open = in_order.filter(outing => @model.is_open(outing))
  over = in_order.filter(outing => not @model.is_open(outing)).reversed()
  compare_sheets(@officer.send(Server.walks.upcoming()).sheets, open)
  compare_sheets(@officer.send(Server.walks.past(none)).sheets, over)
  @compare_people_to_tell()
  @compare_standings()

  round = @officer.send(Server.doors.list())
  expect round.size == Person.all.count(person => open.any(outing => outing.missing().has(person)))
  for person in Person.all {
    errands = round.filter(door => door.name == person.name).flat_map(door => copy door.errands)
    waiting = open.filter(outing => outing.missing().has(person))
    expect errands.map(errand => (copy errand.appointment.walk_id, some(errand.role)))
      == waiting.map(outing => (copy outing.id, outing.needed_as(person)))
    if @model.can_sign_in(person) { @compare_phone(person, open) }
  }
}

fn Scene.compare_standings(self) {
  by_name = @model.land.keys().sorted_by(id => @model.land[id].name[..])
  tallies = @officer.send(Server.standings.list())
  expect tallies.map(it => "{it.patch.id} {it.status.name}")
    == by_name.map(id => "{id} {@model.status(id)}")
  for tally in tallies {
    id = tally.patch.id
    rulings = Map.of(@model.today(id).neighbors(), it => (copy it, @model.ruling(id, it)))
    expect (tally.agreed, tally.sides)
      == (rulings.count((_, it) => it.starts_with("agreed")), rulings.size)
    boundaries = @officer.send(Server.standings.one(id)).boundaries
    expect rulings == Map.of(
      boundaries,
      it => (
        copy it.beyond.id,
        match it.ruling {
          :open => Text("open")
          :agreed(walk) => "agreed {walk.walk_id}"
          :disputed(walk) => "disputed {walk.walk_id}"
        },
      ),
    )
  }

  lists = @officer.send(Server.backlog.list())
  unrecorded = @model.outings.filter(it => not @model.is_open(it) and it.accounts.is_empty())
  expect lists.unrecorded.map(it => copy it.walk_id)
    == unrecorded.sorted_by(it => it.starts).map(it => copy it.id)
  expect lists.to_walk.map(it => copy it.patch.id) == by_name.filter(id => @model.needs_a_walk(id))

  newest = @model.outings.last() else return
  counts = @officer.send(Server.misses.on_walk(newest.id))
  for person in Person.all {
    if newest.needed_as(person) is none and not newest.places.has(person) { continue }
    expect counts.get(@ids[Int(person)]) == @model.misses(person)
  }
}

fn Scene.compare_people_to_tell(self) {
  entries = @officer.send(Server.untold.list())
  in_order = @model.to_tell.sorted_by(it => (it.starts, it.person.name))
  expect entries.map(it => copy it.name) == in_order.map(it => Text(it.person.name))
  expect @officer.send(Server.untold.count()) == in_order.size
  for i, entry in entries {
    id = entry.edition.walk_id
    wanted = in_order.first_where(it => it.person.name == entry.name and it.outing_id == id)
      else panic("the model has no such entry")
    expect wanted.starts == in_order[i].starts and entry.home == "{entry.name}'s house"
    expect start_and_place(entry.expected) == (wanted.starts, wanted.meeting_place)

    outing = @model.outings.first_where(it => it.id == id)
    expect entry.actual.map(it => start_and_place(it))
      == outing.map(it => (it.starts, copy it.meeting_place))
    expect entry.edition.has_place == (outing?.places.has(wanted.person) == true)
  }
}

fn start_and_place(shown: untold.ShownMeeting) -> (Int, Text) {
  (start_of(shown.when), shown.meeting_place)
}

fn start_of(when: When) -> Int { (Int(when.day.day) - 1) * 24 + Int(when.from.hour) }

fn Scene.compare_phone(self, person: Person, open: [Outing]) {
  phone = @phones[Int(person)]
  sheets = phone.send(Server.walks.upcoming()).sheets
  compare_sheets(sheets, open)
  for i, outing in open {
    held = outing.places.get(person)
    offers = Role.all.filter(role => role != held and outing.has_room_for(person, role))
    expect sheets[i].mine is some(mine) and mine.role == held and mine.offers == offers
  }

  @compare_messages(person)
}

fn Scene.compare_messages(self, person: Person) {
  items = @phones[Int(person)].send(Server.news.mine()).items.reversed()
  letters = @model.letters.filter(it => it.person == person)
  expect items.map(it => it.event) == letters.map(it => it.event)
  for i, item in items {
    outing = @model.walk_in(letters[i])
    is_canceled = letters[i].called_off is not none
    expect item.walk_id == outing.id and (item.stage is :canceled) == is_canceled
    expect (item.stage is :to_come) == (not is_canceled and @model.is_open(outing))
    expect item.role == if is_canceled { none } else { outing.places.get(person) }
    expect (start_of(item.when), item.meeting_place) == (outing.starts, outing.meeting_place)
  }
}

fn compare_sheets(sheets: [Sheet], outings: [Outing]) {
  expect sheets.map(sheet => copy sheet.id) == outings.map(outing => copy outing.id)
  for i, outing in outings {
    sheet = sheets[i]
    expect sheet.is_ready == outing.is_ready() and sheet.onlooker_limit == outing.onlooker_limit
    expect sheet.plot.holder == outing.field().holder.name
    expect sheet.is_holder_coming == outing.places.has(outing.field().holder)
    expect sheet.witness?.name == outing.coming_as(:witness).first().map(it => Text(it.name))
    expect sheet.onlookers.map(it => copy it.name)
      == outing.coming_as(:onlooker).map(it => Text(it.name))
    expect sheet.has_open_boundary == outing.boundary().any(pace => pace.beyond is none)
    expect sheet.sides.flat_map(side => paces_of(side)).sorted() == bounded_paces(outing).sorted()
  }
}

// A direction, the square that's inside, who is beyond it, and whether it's green.
type Stretch = (Text, Square, Text, Bool)

fn bounded_paces(outing: Outing) -> List<Stretch> {
  outing.boundary().filter_map(pace => {
    holder = outing.land[try pace.beyond].holder
    (copy pace.direction, pace.inside, Text(holder.name), outing.places.has(holder))
  })
}

fn paces_of(side: Side) -> List<Stretch> {
  (from, to) = (side.edge.from, side.edge.to)
  inside = match side.edge.direction {
    :north => area(from.x, from.y, to.x, to.y + 1)
    :east => area(from.x - 1, from.y, to.x, to.y)
    :south => area(from.x, from.y - 1, to.x, to.y)
    :west => area(from.x, from.y, to.x + 1, to.y)
  }

  squares_of(inside).map(
    square => (Text(side.edge.direction.name), square, copy side.beyond.holder, side.is_covered)
  )
}
