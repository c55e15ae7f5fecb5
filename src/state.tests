// These tests break each rule in `State.rules` on purpose. The mutations never do, so nothing else
// would notice if a rule were weakened or removed.

import ./plots { area }

const well = Plot {
  id: "well",
  name: "Well",
  holder_id: "amina",
  crop: :maize,
  area: area(0, 0, 2, 2),
}

fn sample_state() -> State {
  var sample = State {}
  sample.villagers.insert("amina", Villager { name: "Amina" })
  sample.plots.insert("well", well)
  sample
}

// Returns the name of the rule that this edit breaks, if any. Only "officer" is an officer.
fn broken_by(account_id: Str, make_edit: fn(edit State)) -> Text? {
  role = if account_id == "officer" { Role.staff } else { Role.member }
  before = sample_state()
  var after = copy before, tx = saved_state.fake_tx(account_id, Moment.epoch(), role.rank())
  make_edit(edit after)
  saved_state.run_rules(before, after, edit tx)
  tx.broken_rule.map(rule => "{rule.text()}")
}

test "only an officer can set someone else's name" {
  expect broken_by(each("ann", "officer"), db => db.names.put("ann", "Ann")) is none
  expect broken_by("bo", db => db.names.put("ann", "Ann"))
    == "only an officer can set someone else's name"
}

test "only an officer can change the register" {
  rule = "only an officer can change the register"
  expect broken_by("officer", db => db.villagers.put("new", Villager { name: "New" })) is none
  expect broken_by("ann", db => db.villagers.put("new", Villager { name: "New" })) == rule
  expect broken_by("ann", db => db.villagers.remove("amina")) == rule
  contact = Private("amina", Contact { home: "Far away", phone: "" })
  expect broken_by("ann", db => db.contacts.put("amina", contact)) == rule
}

test "only an officer can say who an account belongs to" {
  as_amina = Match { villager_id: "amina" }
  expect broken_by("officer", db => db.matches.put("ann", as_amina)) is none
  expect broken_by("ann", db => db.matches.put("ann", as_amina))
    == "only an officer can say who an account belongs to"
}

test "only an officer can record land" {
  larger = Plot { ..well, area: area(0, 0, 3, 3) }
  expect broken_by("officer", db => db.plots.put("well", larger)) is none
  expect broken_by("ann", db => db.plots.put("well", larger)) == "only an officer can record land"
}

test "no two plots overlap" {
  beside = Plot { ..well, id: "hill", area: area(0, 8, 2, 9) }
  expect broken_by("officer", db => db.plots.put("hill", beside)) is none
  across = Plot { ..beside, area: area(1, 1, 3, 3) }
  expect broken_by("officer", db => db.plots.put("hill", across)) == "no two plots overlap"
}

test "a plot's holder is in the register" {
  rule = "a plot's holder is in the register"
  expect broken_by("officer", db => db.plots.put("well", Plot { ..well, holder_id: "x" })) == rule
  expect broken_by("officer", db => db.villagers.remove("amina")) == rule
}
