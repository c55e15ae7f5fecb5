// These tests break each rule in state_rules.stet on purpose, under the same headings. The
// mutations never do, so nothing else would notice if a rule were weakened or removed.

import ./helpers { area }
import ./outcome { Report }
import ./roster { Roster }

const well = Plot {
  id: "well",
  name: "Well",
  holder_id: "amina",
  crop: :maize,
  area: area(0, 0, 2, 2),
}

// Amina holds Well, and is coming to its walk, which starts in an hour. Bo and Cy hold nothing. The
// account "bo" is matched to Bo, and "ann" to nobody.
fn sample_state() -> State {
  var sample = State {}
  for id in ["amina", "bo", "cy"] { sample.villagers.insert(id, Villager { name: id }) }
  sample.matches.insert("bo", Match { villager_id: "bo" })
  sample.plots.insert("well", well)
  sample.walks.insert("soon", walk_at(1h))
  sample.walks.insert("past", walk_at(-1h))
  for id in ["bo", "cy"] {
    sample.messages.insert((id, "soon"), message_for(id))
    sample.old_messages.insert((id, "1"), old_message_for(id))
    sample.people_to_tell.insert(("soon", id), entry_expecting(walk_at(3h)))
  }

  // Di witnessed an earlier walk by the first version of its outcome, and Ed by the second.
  for id in ["di", "ed"] { sample.villagers.insert(id, Villager { name: id }) }
  sample.walks.insert("done", walk_at(-3h))
  sample.corrected.insert(("done", 1), version_of(walk_at(-3h), 1, "di"))
  sample.outcomes.insert("done", version_of(walk_at(-3h), 2, "ed"))
  sample.keep_outskirts(Moment.epoch())
  sample
}

fn version_of(walk: Walk, number: Int, witness_id: Text? = none) -> Version {
  report = Report { came: [], witness_id, sides: [] }
  paperwork = Paperwork { notes: Map(), officer_name: "", officer_email: "", saved_at: walk.ends }
  Version {
    number,
    outcome: Outcome(walk.roster.survey, walk.starts, report) catch _ { never },
    paperwork: Private("", paperwork),
  }
}

fn message_for(villager_id: Str) -> Private<Message> {
  Private(villager_id, Message { event: :moved, revision: "1" })
}

fn old_message_for(villager_id: Str) -> Private<OldMessage> {
  Walk { starts, ends, meeting_place, .. } = walk_at(1h)
  Private(villager_id, OldMessage { event: :moved, plot_name: "Well", starts, ends, meeting_place })
}

fn entry_expecting(walk: Walk) -> PersonToTell {
  PersonToTell { expected: walk.meeting(), plot_name: "Well", revision: "1" }
}

fn walk_at(from_now: Duration) -> Walk {
  starts = Moment.epoch() + from_now
  roster = Roster(Survey.of(well, []), 1).with_place("amina", :holder) catch _ { never }
  Walk { starts, ends: starts + 1h, meeting_place: "Gate", roster }
}

fn add_witness(edit db: State, walk_id: Str, villager_id: Str) {
  _ = db.walks.update(walk_id, walk => {
    walk.roster = walk.roster.with_place(villager_id, :witness) catch _ { never }
  })
}

fn take_off(edit db: State, villager_id: Str) {
  _ = db.walks.update("soon", walk => { walk.roster = walk.roster.without(villager_id) })
}

// Returns the name of the rule that this edit breaks, if any. Only "officer" is an officer.
fn broken_by(account_id: Str, make_edit: fn(edit State)) -> Text? {
  role = if account_id == "officer" { AccountRole.staff } else { AccountRole.member }
  before = sample_state()
  var after = copy before, tx = saved_state.fake_tx(account_id, Moment.epoch(), role.rank())
  make_edit(edit after)
  saved_state.run_rules(before, after, edit tx)
  tx.broken_rule.map(rule => "{rule.text()}")
}

// ## People: accounts, the register and names

test "only an officer can set someone else's name" {
  expect broken_by(each("ann", "officer"), db => db.names.put("ann", "Ann")) is none
  expect broken_by("bo", db => db.names.put("ann", "Ann"))
    == "only an officer can set someone else's name"
}

test "only an officer can change the register" {
  rule = "only an officer can change the register"
  expect broken_by("officer", db => db.villagers.put("new", Villager { name: "New" })) is none
  expect broken_by("ann", db => db.villagers.put("new", Villager { name: "New" })) == rule
  expect broken_by("ann", db => db.villagers.remove("amina")) == rule
  contact = Private("amina", Contact { home: "Far away", phone: "" })
  expect broken_by("ann", db => db.contacts.put("amina", contact)) == rule
}

test "only an officer can say who an account belongs to" {
  as_amina = Match { villager_id: "amina" }
  expect broken_by("officer", db => db.matches.put("ann", as_amina)) is none
  expect broken_by("ann", db => db.matches.put("ann", as_amina))
    == "only an officer can say who an account belongs to"
}

test "an account that loses its match leaves no places behind" {
  expect broken_by("officer", db => db.matches.remove("bo")) is none
  is_rematched = each(false, true)
  broken = broken_by("officer", db => {
    db.names.put("bo", "Bo")
    add_witness(edit db, "soon", "bo")
    if is_rematched {
      db.matches.put("bo", Match { villager_id: "cy" })
    } else {
      db.matches.remove("bo")
    }
  })

  expect broken == "an account that loses its match leaves no places behind"
}

test "no two villagers have the same name, and nor do two plots" {
  rule = "no two villagers have the same name, and nor do two plots"
  twin = Villager { name: "Amina\u{200b}" }
  expect broken_by("officer", db => db.villagers.put("amina", twin)) is none
  expect broken_by("officer", db => db.villagers.put(each("bo", "new"), twin)) == rule
  second_well = Plot { ..well, id: "hill", name: "WELL", area: area(5, 5, 6, 6) }
  expect broken_by("officer", db => db.plots.put("hill", second_well)) == rule
}

// ## Walks

test "only an officer can change a walk, or someone else's place on it" {
  rule = "only an officer can change a walk, or someone else's place on it"
  expect broken_by(each("bo", "officer"), db => add_witness(edit db, "soon", "bo")) is none
  expect broken_by("officer", db => take_off(edit db, "amina")) is none
  expect broken_by("bo", db => take_off(edit db, "amina")) == rule
  expect broken_by("bo", db => add_witness(edit db, "soon", "cy")) == rule
  expect broken_by("ann", db => add_witness(edit db, "soon", "bo")) == rule
  expect broken_by("bo", db => db.walks.remove("soon")) == rule
  expect broken_by("bo", db => db.walks.put(each("soon", "new"), walk_at(5h))) == rule
}

type Tampering = earlier | longer | elsewhere | more_onlookers | other_land

test "a villager can't change anything else about a walk along with their own place" {
  tampering = each(Tampering.all)
  broken = broken_by("bo", db => {
    add_witness(edit db, "soon", "bo")
    _ = db.walks.update("soon", walk => {
      match tampering {
        :earlier => walk.starts -= 1m
        :longer => walk.ends += 1m
        :elsewhere => walk.meeting_place = "Mill"
        :more_onlookers => walk.roster = walk.roster.with_limit(2) else never
        :other_land =>
          walk.roster = walk.roster.resurveyed(Survey.of(Plot { ..well, crop: :beans }, []))
      }
    })
  })

  expect broken == "only an officer can change a walk, or someone else's place on it"
}

test "a walk that's over never changes" {
  rule = "a walk that's over never changes"
  expect broken_by(each("bo", "officer"), db => add_witness(edit db, "past", "bo")) == rule
  expect broken_by("officer", db => db.walks.remove("past")) == rule
}

test "everyone on a walk is in the register" {
  rule = "everyone on a walk is in the register"
  expect broken_by("officer", db => add_witness(edit db, "soon", "nobody")) == rule
}

test "no two walks overlap" {
  expect broken_by("officer", db => db.walks.put("new", walk_at(each(0h, 2h)))) is none
  expect broken_by("officer", db => db.walks.put("new", walk_at(each(1m, 1h, 119m))))
    == "no two walks overlap"
}

// ## Outcomes

test "only an officer can record an outcome" {
  rule = "only an officer can record an outcome"
  first = version_of(walk_at(-1h), 1)
  expect broken_by("officer", db => db.outcomes.put("past", first)) is none
  expect broken_by("bo", db => db.outcomes.put("past", first)) == rule
  expect broken_by("bo", db => db.corrected.put(("past", 1), first)) == rule
}

test "an outcome never changes a walk" {
  expect broken_by("officer", db => {
    db.outcomes.put("past", version_of(walk_at(-1h), 1))
    add_witness(edit db, "soon", "bo")
  }) == "an outcome never changes a walk"
}

test "no version of an outcome is altered or lost" {
  rule = "no version of an outcome is altered or lost"
  (second, third) = (version_of(walk_at(-3h), 2, "ed"), version_of(walk_at(-3h), 3))
  ending = each("corrected", "same number", "removed")
  expect broken_by("officer", db => {
    db.corrected.put(("done", 2), second)
    match ending {
      "corrected" => db.outcomes.put("done", third)
      "same number" => db.outcomes.put("done", Version { ..third, number: 2 })
      else => db.outcomes.remove("done")
    }
  }) == if ending == "corrected" { none } else { some(Text(rule)) }

  expect broken_by("officer", db => db.outcomes.put("done", third)) == rule
  expect broken_by("officer", db => db.corrected.remove(("done", 1))) == rule
  expect broken_by("officer", db => db.corrected.put(("done", 1), second)) == rule
}

test "an outcome has the land and time of a walk that's over" {
  sold = Walk { ..walk_at(-1h), roster: Roster(Survey.of(Plot { ..well, holder_id: "bo" }, []), 1) }
  (id, walk) = each(("soon", walk_at(1h)), ("gone", sold), ("past", walk_at(-2h)), ("past", sold))
  expect broken_by("officer", db => db.outcomes.put(id, version_of(walk, 1)))
    == "an outcome has the land and time of a walk that's over"
}

test "a walk that has an outcome keeps its land and its time, even if the clock is set back" {
  before = sample_state()
  var after = copy before
  var tx = saved_state.fake_tx("officer", Moment.epoch() - 4h, AccountRole.staff.rank())
  if each(true, false) { after.walks.remove("done") } else { after.walks.put("done", walk_at(9h)) }
  saved_state.run_rules(before, after, edit tx)
  expect tx.broken_rule.map(rule => "{rule.text()}")
    == "That would change a walk that has an outcome. Check the server's clock."
}

test "everyone whom an outcome has named is in the register" {
  rule = "everyone whom an outcome has named is in the register"
  by_nobody = version_of(walk_at(-1h), 1, "nobody")
  expect broken_by("officer", db => db.villagers.remove(each("di", "ed"))) == rule
  expect broken_by("officer", db => db.outcomes.put("past", by_nobody)) == rule
  expect broken_by("officer", db => db.corrected.put(("past", 1), by_nobody)) == rule
}

// ## Telling people: messages, the people to tell and canceled walks

test "a villager can only dismiss their own messages" {
  rule = "a villager can only dismiss their own messages"
  expect broken_by("bo", db => db.messages.remove(("bo", "soon"))) is none
  expect broken_by("bo", db => db.messages.remove(("cy", "soon"))) == rule
  expect broken_by("bo", db => db.messages.put(("bo", "past"), message_for("bo"))) == rule
  expect broken_by("bo", db => db.old_messages.remove(("bo", "1"))) is none
  expect broken_by("bo", db => db.old_messages.remove(("cy", "1"))) == rule
  expect broken_by("bo", db => db.old_messages.put(("bo", "2"), old_message_for("bo"))) == rule
}

test "only an officer can change who is to be told" {
  rule = "only an officer can change who is to be told"
  expect broken_by(each("bo", "officer"), db => db.people_to_tell.remove(("soon", "bo"))) is none
  expect broken_by("bo", db => db.people_to_tell.remove(("soon", "cy"))) == rule
  expect broken_by("bo", db => db.people_to_tell.put(("soon", "bo"), entry_expecting(walk_at(5h))))
    == rule
}

test "nobody on a walk is left unaware of a change to it" {
  rule = "nobody on a walk is left unaware of a change to it"
  changed = each(walk_at(5h), Walk { ..walk_at(1h), meeting_place: "Mill" })
  expect broken_by("officer", db => db.walks.put("soon", changed)) == rule
  expect broken_by("officer", db => db.walks.remove("soon")) == rule
  expect broken_by("officer", db => {
    db.walks.put("soon", changed)
    db.people_to_tell.put(("soon", "amina"), entry_expecting(walk_at(1h)))
  }) is none

  // She has no account to read the message with, and her entry has run out.
  expect broken_by("officer", db => {
    db.walks.put("soon", changed)
    db.messages.put(("amina", "soon"), message_for("amina"))
    db.people_to_tell.put(("soon", "amina"), entry_expecting(walk_at(-1h)))
  }) == rule

  sold = Plot { ..well, holder_id: "bo" }
  expect broken_by("officer", db => {
    db.plots.put("well", sold)
    db.walks.put("soon", Walk { ..walk_at(1h), roster: Roster(Survey.of(sold, []), 1) })
  }) == rule
}

test "a canceled walk is kept as it last was" {
  rule = "a canceled walk is kept as it last was"
  kept = each(some(walk_at(1h)), some(walk_at(5h)), none)
  expect broken_by("officer", db => {
    db.walks.remove("soon")
    db.people_to_tell.put(("soon", "amina"), entry_expecting(walk_at(1h)))
    if kept is some(walk) { db.canceled.put("soon", walk.named_meeting()) }
  }) == if kept == walk_at(1h) { none } else { some(Text(rule)) }

  expect broken_by("bo", db => db.canceled.put(each("soon", "new"), walk_at(1h).named_meeting()))
    == rule
}

test "everyone to be told is in the register" {
  rule = "everyone to be told is in the register"
  expect broken_by("officer", db => db.villagers.remove("cy")) == rule
  expect broken_by(
    "officer",
    db => db.people_to_tell.put(("soon", "x"), entry_expecting(walk_at(1h))),
  ) == rule
}

// ## Land

test "only an officer can record land" {
  hill = Plot { ..well, id: "hill", name: "Hill", area: area(5, 5, 6, 6) }
  expect broken_by("officer", db => db.plots.put("hill", hill)) is none
  expect broken_by("ann", db => db.plots.put("hill", hill)) == "only an officer can record land"
}

test "a past walk keeps the land near it as it was that day" {
  rule = "a past walk keeps the land near it as it was that day"
  hill = Plot { ..well, id: "hill", name: "Hill", area: area(5, 5, 6, 6) }
  (is_land_changed, tampering) = (each(false, true), each("lost", "altered", "early"))
  expect broken_by("officer", db => {
    if is_land_changed { db.plots.put("hill", hill) }
    match tampering {
      "lost" => db.outskirts.remove("past")
      "altered" => db.outskirts.put("past", Outskirts { plots: [hill] })
      else => db.outskirts.put("soon", Outskirts { plots: [] })
    }
  }) == rule
}

test "outskirts are kept once, and let go if the clock reopens a walk that has no outcome" {
  row = List.filled_by(4, x => Plot { ..well, id: "{x}", area: area(x, 5, x + 1, 6) })
  var db = sample_state()
  for plot in row { db.plots.put(plot.id, plot) }
  db.walks.put("row", Walk { ..walk_at(-5h), roster: Roster(db.survey_of(row[0]), 1) })
  db.keep_outskirts(Moment.epoch())
  db.plots.remove("2")
  db.keep_outskirts(Moment.epoch())
  expect db.outskirts.get("row")?.plots == row[..3]
  expect db.outskirts.all().keys() == ["done", "past", "row"]
  db.keep_outskirts(Moment.epoch() - 6h)
  expect db.outskirts.all().keys() == ["done"]
}

test "a walk goes by the land as it's recorded now" {
  rule = "a walk goes by the land as it's recorded now"
  next_door = Plot { ..well, id: "hill", name: "Hill", holder_id: "bo", area: area(2, 0, 4, 2) }
  expect broken_by("officer", db => db.plots.put("hill", next_door)) == rule
  expect broken_by("officer", db => db.plots.remove("well")) == rule
  made_up = Roster(Survey.of(well, [next_door]), 1)
  expect broken_by("officer", db => db.walks.put("new", Walk { ..walk_at(5h), roster: made_up }))
    == rule
}

test "a plot is saved under its own id" {
  hill = Plot { ..well, id: "hill", name: "Hill", area: area(5, 5, 6, 6) }
  expect broken_by("officer", db => db.plots.put("ridge", hill))
    == "a plot is saved under its own id"
}

test "no two plots overlap" {
  beside = Plot { ..well, id: "hill", name: "Hill", area: area(0, 8, 2, 9) }
  expect broken_by("officer", db => db.plots.put("hill", beside)) is none
  expect broken_by("officer", db => {
    db.plots.put("hill", beside)
    db.plots.put("across", Plot { ..beside, id: "across", name: "Across", area: area(1, 7, 3, 9) })
  }) == "no two plots overlap"
}

test "a plot's holder is in the register" {
  rule = "a plot's holder is in the register"
  expect broken_by("officer", db => db.plots.put("x", Plot {
    ..well,
    id: "x",
    name: "X",
    holder_id: "x",
    area: area(5, 5, 6, 6),
  })) == rule

  expect broken_by("officer", db => db.villagers.remove("amina")) == rule
}
