// A walk's map and a plot's, as the page draws them. site/src/name_tags.tests tries the tags'
// layout on drawn land.
import test_tabs { BrowserTab, css }
import server/scenarios { TestClient, becomes_true, wait }
import ./account { signed_in }
import ./helpers {
  add_plot, add_villager, area, book, dispute_the_fence, enter, rename_villager, resident,
  sample_officer, schedule_on, settle_reed_bed,
}
import ./main { play }
import ./outcome { Verdict }
import ./places
import ./standings

with scenarios, test_tabs

// ## A walk's sides

// The titles of the edges that match `selector`, on the map of the list's nth walk.
fn edges(tab: BrowserTab, nth: Int, selector: Str) -> List<Text> {
  matching = ".walk-card:nth-child({nth}) {selector}"
  var found = List<Text>()
  for position in 1..=20 {
    edge = css("{matching}:nth-of-type({position})")
    if tab.count(edge) == 1 { found.push(tab.name_of(edge)) }
  }

  found
}

test "an edge turns green on the officer's screen when its neighbor signs up" {
  play(() => {
    officer = sample_officer()
    tab = officer.open_tab("/")
    expect edges(tab, 1, ".edge:not(.signed_up)") == ["East: Grace Achieng", "South: Daudi Kimaro"]
    expect edges(tab, 1, ".edge.signed_up") == [
      "North: Baraka Otieno",
      "North: Baraka Otieno",
      "South: Halima Said",
      "West: Chausiku Mrema",
    ]
    expect tab.texts(css(".walk-card:nth-child(4) .tag:not(.ticked)"))
      == ["Baraka", "Faraji", "Grace"]
    expect tab.texts(css(".walk-card:nth-child(5) .tag:not(.ticked)")) == ["No witness"]
    expect tab.count(css(".tag")) == tab.count(css(".edge")) + 6 * 2  // with holders and witnesses

    book(officer, "old_well", "daudi", :neighbor)
    expect becomes_true(
      10s,
      () => edges(tab, 1, ".edge:not(.signed_up)") == ["East: Grace Achieng"],
    )
    book(officer, "old_well", "grace", :neighbor)
    expect becomes_true(10s, () => tab.texts(css(".walk-card .badge"))[0] == "Ready")
  })
}

test "a missing neighbor's edge and name are drawn on their side of the plot" {
  play(() => {
    tab = sample_officer().open_tab("/walks/old_well")
    plot = tab.bounding_box(css(".boundary"))
    (right, bottom) = (plot.x + plot.width, plot.y + plot.height)
    [east, south] = tab.bounding_boxes(css(".edge:not(.signed_up)")) else panic("two are missing")

    // Grace has all of the east side, and Daudi the west quarter of the south side.
    expect (east.x + east.width - right).abs() < 20.0 and east.width < plot.width / 5.0
    expect (east.height - plot.height).abs() < plot.height / 5.0
    expect (south.y + south.height - bottom).abs() < 20.0 and south.height < plot.height / 5.0
    expect south.x + south.width < plot.x + plot.width / 2.0

    (grace, daudi) =
      (tab.bounding_box(css(".tag", text: "Grace")), tab.bounding_box(css(".tag", text: "Daudi")))
    expect grace.x > east.x and plot.y < grace.y < bottom
    expect daudi.y > south.y and daudi.x < south.x + south.width
  })
}

// ## A plot's sides

test "a plot's map draws each side as it stands today, and not by color alone" {
  set_time_limit(120s)
  play(() => {
    officer = sample_officer()
    settle_reed_bed(officer)
    tab = resident(officer, "kesi").open_tab("/village/plots/goat_path")
    expect tab.name_of(css("main .map")) == "Map of Goat Path. 1 of 3 sides agreed."
    expect tab.name_of(css(".edge.agreed")) == "South: Reed Bed. Agreed"
    south = tab.attribute(css(".edge.agreed"), "points")
    expect tab.count(css(".edge.open")) == 2 and tab.count(css(".edge")) == 3
    expect tab.texts(css(".tag")) == ["Eshe", "Chausiku", "Kesi", "Jabari"]
    expect tab.texts(css(".legend span"))
      == ["Agreed", "Disputed", "Open", "No plot recorded beyond"]
    expect tab.texts(css(".decider a")) == ["the walk of Reed Bed on Thu, Feb 25, 2027"]
    expect tab.attribute(css(".decider a"), "href") == "/walks/reed_bed"

    dispute_the_fence(officer)
    expect becomes_true(10s, () => tab.count(css(".edge.disputed")) == 1)
    lines = [css(".edge.agreed"), css(".edge.disputed"), css(".edge.open")]
    expect lines.map(it => tab.name_of(it))
      == ["East: Mango Grove. Agreed", "South: Reed Bed. Disputed", "North: Acacia Top. Open"]
    expect Set.of(lines.map(it => tab.attribute(it, "stroke-dasharray"))).size == 3

    for address in ["/village/plots/reed_bed", "/walks/goat_path"] {
      tab.visit(address)
      expect tab.attribute(css(".edge.disputed"), "points") == south
    }

    tab.visit("/village/plots/old_well")
    expect tab.texts(css(".legend span")) == ["Agreed", "Disputed", "Open"]
  })
}

test "a plot with no sides has a map too" {
  play(() => {
    officer = signed_in("admin")
    well = add_plot(officer, "Well", add_villager(officer, "Amina Juma"), area(0, 0, 2, 2))
    tab = officer.open_tab("/village/plots/{well}")
    expect tab.count(css(".boundary")) == 1 and tab.count(css(".edge")) == 0
    expect tab.texts(css(".tag")) == ["Amina"] and tab.is_visible("No recorded plot borders it.")
  })
}

// ## What the tags read

// Schedules a walk of Mama Amina's plot, which has four narrow plots along its north.
fn crowded_walk(officer: TestClient) -> Text {
  commons = add_plot(officer, "Commons", add_villager(officer, "Mama Amina"), area(4, 5, 12, 7))
  for i, (name, land) in [
    ("Mama Grace", area(4, 3, 5, 5)),
    ("Mama Neema", area(5, 3, 6, 5)),
    ("Bartholomew Ochieng", area(6, 3, 7, 5)),
    ("Bartholomea Wanjiru", area(7, 3, 8, 5)),
    ("Александра Петрова", area(8, 3, 12, 5)),
    ("John Otieno", area(4, 7, 8, 9)),
    ("John Mwangi", area(8, 7, 12, 9)),
    ("Kesi Ndege", area(12, 5, 14, 7)),
  ] {
    _ = add_plot(officer, "Plot {i}", add_villager(officer, name), land)
  }

  schedule_on(officer, commons, 20)
}

test "people who share a first name have tags that tell them apart, and others keep theirs short" {
  play(() => {
    officer = signed_in("admin")
    expect officer.open_tab("/walks/{crowded_walk(officer)}").texts(css(".tag")) == [
      "Mama Grace", "Mama Neema", "Bartholomew", "Bartholomea", "Александ…", "Kesi", "John Mwangi",
      "John Otieno", "Mama Amina", "No witness",
    ]
  })
}

test "someone with two sides isn't their own namesake, but the witness can be a neighbor's" {
  play(() => {
    officer = sample_officer()
    officer.send(Server.places.take_off("old_well", "simon", :witness))
    book(officer, "old_well", add_villager(officer, "Grace Moraa"), :witness)
    expect officer.open_tab("/walks/old_well").texts(css(".tag")) == [
      "Baraka",
      "Baraka",
      "Grace Achieng",
      "Halima",
      "Daudi",
      "Chausiku",
      "Amina",
      "Witness: Grace Moraa",
    ]
  })
}

test "namesakes are numbered from the sides on a walk's map, and from the holder on a plot's" {
  play(() => {
    officer = sample_officer()
    for id in ["amina", "halima", "lulu", "simon"] {
      rename_villager(officer, id, "Rakoto Andrianampoinimerina-{id}")
    }

    // Amina holds Old Well, with Halima along a side and Simon as the witness.
    tab = officer.open_tab("/walks/old_well")
    namesakes = css(".tag", showing: "Rakoto")
    expect tab.texts(namesakes) == ["Rakoto (1)", "Rakoto (2)", "Witness: Rakoto (3)"]

    // Halima holds Three Stones, and also the side that comes between Amina's and Lulu's.
    tab.visit("/walks/three_stones")
    expect tab.texts(namesakes) == ["Rakoto (1)", "Rakoto (2)", "Rakoto (3)", "Rakoto (2)"]
    tab.visit("/village/plots/three_stones")
    expect tab.texts(namesakes) == ["Rakoto (2)", "Rakoto (1)", "Rakoto (3)", "Rakoto (1)"]
  })
}

// ## Where the tags go

test "everyone on the sample's maps has a tag" {
  set_time_limit(120s)
  play(() => {
    officer = sample_officer()
    tab = officer.open_tab("/")
    expect tab.count(css(".tag")) == tab.count(css(".edge")) + 6 * 2
    tab.visit("/past")
    expect tab.count(css(".tag")) == tab.count(css(".edge")) + 2 * 2
    for tally in officer.send(Server.standings.list()) {
      tab.visit("/village/plots/{tally.patch.id}")
      expect tab.count(css(".tag")) == tally.sides + 1
    }
  })
}

test "on a plot with many short sides, no tag hides the one neighbor who is missing" {
  play(() => {
    officer = signed_in("admin")
    commons = add_plot(officer, "Commons", add_villager(officer, "Mzee"), area(4, 3, 12, 9))
    names = ["Chausiku", "Mwanaisha", "Baraka", "Tumaini", "Zawadi", "Muhammad", "Rehema", "Kesi"]
    ids = names.map(name => add_villager(officer, name))
    for i, id in ids {
      _ = add_plot(officer, "Strip {i}", id, area(4 + i, 1, 5 + i, 3))
    }

    walk_id = schedule_on(officer, commons, 20)
    for i, id in ids {
      if names[i] != "Tumaini" { book(officer, walk_id, id, :neighbor) }
    }

    tab = officer.open_tab("/walks/{walk_id}")
    missing = tab.bounding_box(css(".tag", text: "Tumaini"))
    for other in tab.bounding_boxes(css(".tag.ticked")) {
      expect other.x + other.width <= missing.x
        or missing.x + missing.width <= other.x
        or other.y + other.height <= missing.y
        or missing.y + missing.height <= other.y
    }
  })
}

test "each of four narrow sides has a line from it to its own tag" {
  play(() => {
    officer = signed_in("admin")
    tab = officer.open_tab("/walks/{crowded_walk(officer)}")
    (sides, tags) = (tab.bounding_boxes(css(".edge")), tab.bounding_boxes(css(".tag")))
    for i in 0..4 {
      (side, tag) = (sides[i], tags[i])
      expect tab.bounding_boxes(css(".pointer")).any(line => {
        (x, bottom) = (line.x + line.width / 2.0, line.y + line.height)
        (x - side.x - side.width / 2.0).abs() < side.width / 4.0
          and (bottom - side.y - side.height / 2.0).abs() < tag.height / 2.0
          and tag.x < x < tag.x + tag.width
          and (line.y - tag.y - tag.height).abs() < tag.height / 4.0
      })
    }
  })
}

test "a long name's tag doesn't hide a disputed side" {
  set_time_limit(120s)
  play(() => {
    officer = sample_officer()
    rename_villager(officer, "halima", "Mwanaisha Said")
    rename_villager(officer, "lulu", "Mwanaisha Hassan")
    wait(74h)
    verdicts: List<Verdict> = [:agreed, :agreed, :disputed, :agreed]
    enter(officer, "lower_terrace", "pendo kesi daudi halima lulu", "simon", verdicts, "The stone")
    tab = officer.open_tab(each("/village/plots/lower_terrace", "/walks/lower_terrace"))
    for width in [1280, 390] {
      tab.resize(width, 800)
      side = tab.bounding_box(css(".edge.disputed"))
      over_it = tab.bounding_boxes(css(".tag")).filter(tag => tag.overlaps(side))
      hidden =
        over_it.sum(tag => min(tag.y + tag.height, side.y + side.height) - max(tag.y, side.y))
      expect hidden <= side.height / 2.0
      expect tab.texts(css(".tag"))[2..4] == ["Mwanaisha Said", "Mwanaisha Hassan"]
    }
  })
}
