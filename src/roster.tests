import ../share/land { Area }

fn plot(id: Str, holder_id: Str, left: Int, top: Int) -> Plot {
  area = Area { left, top, right: left + 2, bottom: top + 2 }
  Plot { id, name: "Plot", holder_id, crop: :maize, area }
}

// Hal holds the middle plot and the one south of it. Ned is on the north and west sides, and Eve on
// the east. Cora meets it at a corner, Fay's land is far away, and Wes and Oli have none.
const village = [
  plot("middle", "hal", 2, 2),
  plot("west", "ned", 0, 2),
  plot("south", "hal", 2, 4),
  plot("east", "eve", 4, 2),
  plot("north", "ned", 2, 0),
  plot("corner", "cora", 4, 4),
  plot("far", "fay", 9, 9),
]

fn roster_of(places: [(Str, Role)], onlooker_limit: OnlookerLimit = 2) -> Roster {
  var roster = Roster { survey: Survey.of(village[0], village), onlooker_limit }
  for (id, role) in places { roster = roster.with_place(id, role) }
  roster
}

const everyone_needed: [(Str, Role)] = [
  ("hal", :holder), ("ned", :neighbor), ("eve", :neighbor), ("wes", :witness),
]

test "each person can take only the roles that fit their land" {
  empty = roster_of([])
  offers = ["hal", "ned", "eve", "cora", "fay", "wes"].map(id => {
    Role.all.filter(role => empty.refusal(id, role) is none).map(role => Text(role.name)).join(" ")
  })

  expect offers
    == ["holder", "neighbor", "neighbor", "onlooker", "witness onlooker", "witness onlooker"]
}

test "the sides are the plots that share an edge, clockwise" {
  expect roster_of([]).survey.sides().map(side => side.beyond.id)
    == ["north", "east", "south", "west"]
}

test "a walk is ready with everyone that it needs, and reopens without any one of them" {
  ready = roster_of(everyone_needed).with_place("cora", :onlooker)
  expect ready.is_ready() and ready.without("cora").is_ready()
  expect not ready.without(each("hal", "ned", "eve", "wes")).is_ready()
}

test "a plot with no neighbors needs just its holder and a witness" {
  alone = Roster { survey: Survey.of(village[6], village), onlooker_limit: 0 }
  expect not alone.is_ready()
  expect alone.with_place("fay", :holder).with_place("hal", :witness).is_ready()
}

test "the last place goes to one person, who can ask for it again" {
  full = roster_of([("wes", :witness), ("oli", :onlooker)], onlooker_limit: 1)
  expect full.with_place("fay", :witness) fails Refusal.witness_taken
  expect full.with_place(each("fay", "wes"), :onlooker) fails Refusal.onlookers_full
  expect full.with_place("wes", :witness).with_place("oli", :onlooker) == full
}

test "an onlooker who becomes the witness frees their place" {
  roster = roster_of([("oli", :onlooker), ("oli", :witness)])
  expect roster.count(:onlooker) == 0 and roster.count(:witness) == 1
}

test "a witness who buys the plot next door loses their place, and so does its seller" {
  var sold: List<Plot> = copy village
  sold[3].holder_id = "wes"
  roster = roster_of(everyone_needed).resurveyed(Survey.of(sold[0], sold))
  expect roster.places.keys() == ["hal", "ned"]
}

test "each person who's awaited is listed once, in the role that fits them" {
  awaited = roster_of([("eve", :neighbor)]).awaited()
  expect awaited.map((id, role) => "{id} {role.name}") == ["hal holder", "ned neighbor"]
}
