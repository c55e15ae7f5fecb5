import calls { Edit }
import test_tabs { css }
import server/scenarios { TestClient, becomes_true, kill, start, wait }
import ./account { joined, signed_in }
import ./helpers {
  add_plot, add_villager, area, change_plot, dispute_the_fence, enter, goat_path_with_eshe,
  goat_path_without_eshe, recording, redraw, remove_plot, remove_villager, resident, sample_officer,
  schedule_on, sell, settle_reed_bed, sheet_of, standing, to_walk, walk_today,
}
import ./main { play }
import ./outcome { Verdict }
import ./places
import ./plots { Details }

with scenarios

test "no plot is settled at first, and a walk settles only its own, through a restart" {
  play(() => {
    officer = sample_officer()
    at_first = officer.send(Server.standings.list())
    expect at_first.size == 18 and at_first.all(it => it.status is :open and it.agreed == 0)
    settle_reed_bed(officer)
    kill()
    start([])
    expect standing(resident(officer, "kesi"), "reed_bed") == "settled 4/4"
    others = officer.send(Server.standings.list()).filter(it => it.status is :open)
    expect others.size == 17
    expect others.filter(it => it.agreed > 0).map(it => "{it.patch.name} {it.agreed}/{it.sides}")
      == ["Goat Path 1/3", "Lower Terrace 1/4", "Mango Grove 1/6", "Mill Yard 1/5"]
    expect joined("mal").send(Server.standings.list()) fails e and e.code == "newcomer"
  })
}

test "only the latest version counts" {
  play(() => {
    officer = sample_officer()
    goat_path_without_eshe(officer)
    expect standing(officer, "goat_path") == "open 2/3"
    goat_path_with_eshe(officer, "rehema")
    expect standing(officer, "goat_path") == "settled 3/3"
    officer.send(recording(officer, "goat_path", none))
    expect standing(officer, "goat_path") == "open 0/3"
  })
}

test "a side that was agreed with someone who has since sold is open" {
  play(() => {
    officer = sample_officer()
    sell(officer, "acacia_top", "omari")
    goat_path_with_eshe(officer, "omari")
    expect standing(officer, "goat_path") == "open 2/3"
  })
}

test "a dispute is both plots', whenever it was saved, until a later walk agrees the side" {
  play(() => {
    (officer, is_saved_first) = (sample_officer(), each(true, false))
    if is_saved_first { dispute_the_fence(officer) }
    settle_reed_bed(officer)
    if not is_saved_first { dispute_the_fence(officer) }
    expect standing(officer, "reed_bed") == "disputed 3/4"
    expect standing(officer, "goat_path") == "disputed 1/3"

    sell(officer, "goat_path", "tumaini")
    expect standing(officer, "reed_bed") == "disputed 3/4"
    expect standing(officer, "goat_path") == "disputed 0/3"

    verdicts: List<Verdict> = [:agreed, :not_walked, :not_walked, :not_walked]
    enter(officer, walk_today(officer, "reed_bed"), "kesi tumaini", "simon", verdicts)
    expect standing(officer, "reed_bed") == "settled 4/4"
    expect standing(officer, "goat_path") == "open 1/3"
  })
}

test "a later walk of either plot ends a dispute, and agrees the side for both" {
  play(() => {
    officer = sample_officer()
    settle_reed_bed(officer)
    dispute_the_fence(officer)
    (plot_id, verdicts): (Str, List<Verdict>) = each(
      ("reed_bed", [:agreed, :not_walked, :not_walked, :not_walked]),
      ("goat_path", [:not_walked, :not_walked, :agreed]),
    )
    enter(officer, walk_today(officer, plot_id), "jabari kesi", "simon", verdicts)
    expect standing(officer, "reed_bed") == "settled 4/4"
    expect standing(officer, "goat_path") == "open 2/3"
  })
}

// Pendo's land borders Reed Bed, and not Goat Path.
test "a walk that doesn't count for a plot ends its dispute, but brings back no older agreement" {
  play(() => {
    officer = sample_officer()
    settle_reed_bed(officer)
    dispute_the_fence(officer)
    verdicts: List<Verdict> = [:not_walked, :not_walked, :agreed]
    enter(officer, walk_today(officer, "goat_path"), "jabari kesi", "pendo", verdicts)
    expect standing(officer, "reed_bed") == "open 3/4"
    expect standing(officer, "goat_path") == "open 2/3"
  })
}

test "a dispute outlasts a redrawing, but only counts while the two plots share a side" {
  play(() => {
    officer = sample_officer()
    settle_reed_bed(officer)
    dispute_the_fence(officer)
    redraw(officer, "goat_path", area(1, 4, 4, 6))
    expect standing(officer, "reed_bed") == "settled 3/3"
    redraw(officer, "goat_path", area(2, 4, 4, 7))
    expect standing(officer, "reed_bed") == "disputed 3/4"
  })
}

test "a plot stays settled just while its holders, its sides and its shape are as they were" {
  play(() => {
    officer = sample_officer()
    settle_reed_bed(officer)
    change_plot(officer, "reed_bed", was => Details { ..was, name: "Rush Bed", crop: :beans })
    expect standing(officer, "reed_bed") == "settled 4/4"
    sell(officer, "mill_yard", "omari")
    expect standing(officer, "reed_bed") == "open 3/4"
    sell(officer, "mill_yard", "daudi")
    expect standing(officer, "reed_bed") == "settled 4/4"

    redraw(officer, "reed_bed", area(0, 7, 4, 10))
    expect standing(officer, "reed_bed") == "open 4/4"
    redraw(officer, "reed_bed", area(1, 7, 4, 10))
    _ = add_plot(officer, "West Strip", "zawadi", area(0, 7, 1, 10))
    expect standing(officer, "reed_bed") == "open 4/5"
    redraw(officer, "goat_path", area(2, 4, 4, 7))
    expect standing(officer, "reed_bed") == "open 3/5"
  })
}

test "a plot with no sides is settled once its holder has walked it with a witness" {
  play(() => {
    officer = signed_in("admin")
    [amina, simon, rehema] =
      ["Amina", "Simon", "Rehema"].map(name => add_villager(officer, name)) else never
    well = add_plot(officer, "Well", amina, area(0, 0, 2, 2))
    expect standing(officer, well) == "open 0/0"
    walk_id = walk_today(officer, well)
    enter(officer, walk_id, amina, none, [])
    expect standing(officer, well) == "open 0/0"
    for witness in [simon, rehema] {
      enter(officer, walk_id, amina, witness, [])
      expect standing(officer, well) == "settled 0/0"
    }

    expect remove_villager(officer, simon) fails e and e.message.contains("has to stay")
    enter(officer, walk_id, "", rehema, [])
    expect standing(officer, well) == "open 0/0"
  })
}

// ## The walk next door

// Acacia Top's sides are with Baraka, Chausiku and Jabari.
fn agree_with_goat_path(officer: TestClient, walk_id: Str, witness_id: Text) {
  enter(officer, walk_id, "eshe jabari", witness_id, [:not_walked, :not_walked, :agreed])
}

test "a side that's agreed next door can settle a plot, and leaves its own walk as it was" {
  play(() => {
    officer = sample_officer()
    goat_path_without_eshe(officer)
    own_walk = sheet_of(officer, "goat_path")
    expect standing(officer, "goat_path") == "open 2/3" and to_walk(officer).has("Goat Path")
    agree_with_goat_path(officer, walk_today(officer, "acacia_top"), "zawadi")
    for _ in 0..2 {
      expect standing(officer, "goat_path") == "settled 3/3"
      expect not to_walk(officer).has("Goat Path")
      expect sheet_of(officer, "goat_path") == own_walk
      expect own_walk.outcome?.verdicts.get("acacia_top") == Verdict.not_walked
      expect standing(officer, "acacia_top") == "open 1/3"
      kill()
      start([])
    }
  })
}

test "it lasts while the holders, the stretch and the outcome are as they were" {
  play(() => {
    officer = sample_officer()
    goat_path_without_eshe(officer)
    next_door = walk_today(officer, "acacia_top")
    agree_with_goat_path(officer, next_door, "zawadi")
    sell(officer, "acacia_top", "omari")
    expect standing(officer, "goat_path") == "open 2/3"
    sell(officer, "acacia_top", "eshe")
    expect standing(officer, "goat_path") == "settled 3/3"
    redraw(officer, "acacia_top", area(2, 1, 7, 4))
    expect standing(officer, "goat_path") == "open 2/3"
    redraw(officer, "acacia_top", area(3, 1, 7, 4))
    expect standing(officer, "goat_path") == "settled 3/3"
    officer.send(recording(officer, next_door, none))
    expect standing(officer, "goat_path") == "open 2/3" and to_walk(officer).has("Goat Path")
  })
}

test "no plot is settled by its neighbors' walks alone, and its own walk still needs everyone"
    with test_tabs {
  set_time_limit(120s)
  play(() => {
    officer = sample_officer()
    for (hour, plot_id) in [(10, "baobab_corner"), (12, "windy_hill")] {
      id = walk_today(officer, plot_id, hour: hour)
      sheet = sheet_of(officer, id)
      everyone = Set.of([sheet.plot.holder_id] + sheet.sides.map(it => copy it.beyond.holder_id))
      enter(officer, id, everyone.keys().join(" "), "tumaini", sheet.sides.map(_ => Verdict.agreed))
    }

    expect standing(officer, "stony_ridge") == "open 2/2" and to_walk(officer).has("Stony Ridge")
    own_walk = schedule_on(officer, "stony_ridge", 1, hour: 14)
    expect officer.open_tab("/walks/{own_walk}")
      .is_visible("Waiting for Musa Kiptoo, Faraji Moshi, Baraka Otieno, and a witness.")
    wait(2h)
    enter(officer, own_walk, "musa", "simon", [:not_walked, :not_walked])
    expect standing(officer, "stony_ridge") == "settled 2/2"
  })
}

test "a walk still needs a neighbor who has agreed the side next door" {
  play(() => {
    officer = sample_officer()
    settle_reed_bed(officer)
    expect sheet_of(officer, "mango_grove").is_ready
    resident(officer, "kesi").send(Server.places.withdraw("mango_grove", :neighbor))
    expect not sheet_of(officer, "mango_grove").is_ready
  })
}

// Kesi's Reed Bed borders Goat Path, and not Acacia Top.
test "a witness who bordered a plot that day never counts for it, whatever they hold now" {
  play(() => {
    officer = sample_officer()
    goat_path_without_eshe(officer)
    agree_with_goat_path(officer, walk_today(officer, "acacia_top"), "kesi")
    expect standing(officer, "acacia_top") == "open 1/3"
    expect standing(officer, "goat_path") == "open 2/3" and to_walk(officer).has("Goat Path")

    match each("sold", "redrawn", "removed") {
      "sold" => sell(officer, "reed_bed", "omari")
      "redrawn" => redraw(officer, "reed_bed", area(1, 8, 4, 10))
      else => remove_plot(officer, "reed_bed")
    }

    kill()
    start([])
    north = officer.send(Server.standings.one("goat_path")).boundaries[0]
    expect north.beyond.id == "acacia_top" and north.ruling is :open
  })
}

test "nor does one whose land met it only at a corner" {
  play(() => {
    officer = sample_officer()
    _ = add_plot(officer, "Nook", "zawadi", area(0, 3, 1, 4))
    agree_with_goat_path(officer, walk_today(officer, "acacia_top"), "zawadi")
    expect standing(officer, "goat_path") == "open 0/3"
  })
}

test "a witness who only borders it later still counts, even if the outcome is saved after that" {
  play(() => {
    officer = sample_officer()
    next_door = walk_today(officer, "acacia_top")
    if each(true, false) {
      sell(officer, "reed_bed", "zawadi")
    } else {
      _ = add_plot(officer, "Nook", "zawadi", area(0, 3, 1, 4))
    }

    agree_with_goat_path(officer, next_door, "zawadi")
    expect standing(officer, "goat_path") == "open 1/3"
    agree_with_goat_path(officer, walk_today(officer, "acacia_top", hour: 12), "zawadi")
    officer.send(recording(officer, next_door, none))
    expect standing(officer, "goat_path") == "open 0/3"
  })
}

test "a plot can be saved with nothing changed, after a walk has ended" {
  play(() => {
    officer = sample_officer()
    settle_reed_bed(officer)
    sell(officer, "reed_bed", "kesi")
    expect standing(officer, "goat_path") == "open 1/3"
  })
}

// ## The screens

const thursday = "the walk of Reed Bed on Thu, Feb 25, 2027"
const saturday = "the walk of Goat Path on Sat, Feb 27, 2027"

test "the village's page counts the settled plots, and marks each on its map and in its table"
    with test_tabs {
  play(() => {
    officer = sample_officer()
    tab = resident(officer, "kesi").open_tab("/village")
    expect tab.is_visible("0 of 18 plots settled.") and tab.count(css(".map .sign.open")) == 18
    settle_reed_bed(officer)
    expect becomes_true(10s, () => tab.is_visible("1 of 18 plots settled."))
    expect tab.count(css(".map .sign.settled")) == 1
    expect tab.attribute(css(".wash.settled"), "points") == tab.attribute(css(".mine"), "points")

    dispute_the_fence(officer)
    expect becomes_true(10s, () => tab.is_visible("0 of 18 plots settled."))
    expect Status.all.map(it => tab.count(css(".map .sign.{it.name}"))) == [16, 0, 2]
    tab.type(css("[type=search]"), "disputed")
    wait(1s)
    expect tab.texts(css("tbody td")).filter(it => it != "") == [
      "Goat Path", "Jabari Mwangi", "Disputed 1 of 3 sides agreed",
      "Reed Bed", "Kesi Ndege", "Disputed 3 of 4 sides agreed",
    ]
  })
}

test "a villager opens a plot, and sees each side's neighbor and the walk that decided it"
    with test_tabs {
  play(() => {
    officer = sample_officer()
    settle_reed_bed(officer)
    dispute_the_fence(officer)
    sell(officer, "mill_yard", "omari")
    tab = resident(officer, "kesi").open_tab("/village/plots/reed_bed")
    expect tab.is_visible("Held by Kesi Ndege. 2 of 4 sides agreed.") and not tab.is_visible("Edit")
    expect tab.texts(css(".side"))
      == ["North: Goat Path", "East: Mango Grove", "East: Mill Yard", "South: Lower Terrace"]
    expect tab.texts(css(".side + small"))
      == ["Jabari Mwangi", "Chausiku Mrema", "Omari Bakari", "Pendo Massawe"]
    expect tab.texts(css("main .badge")) == ["Disputed", "Disputed", "Agreed", "Open", "Agreed"]
    expect tab.texts(css(".decider a")) == [saturday, thursday, thursday]
    expect tab.count(css(".alert")) == 0

    tab.click(saturday)
    expect tab.address() == "/walks/goat_path" and not tab.received_text().contains("fence")
    tab.visit("/village")
    tab.click("Acacia Top")
    expect tab.is_visible("Its present holder hasn't walked it, as it's now drawn, with a witness.")
  })
}

test "both plots' pages name the latest walk whose agreement counts, whichever was walked"
    with test_tabs {
  play(() => {
    officer = sample_officer()
    goat_path_without_eshe(officer)
    settle_reed_bed(officer)
    tab = officer.open_tab("/village/plots/goat_path")
    expect tab.texts(css(".decider a")) == [saturday, saturday]
    tab.visit("/village/plots/reed_bed")
    expect tab.texts(css(".decider a")) == [saturday, thursday, thursday, thursday]

    verdicts: List<Verdict> = [:not_walked, :agreed, :not_walked]
    enter(officer, "goat_path", "jabari chausiku kesi", "rehema", verdicts)
    tab.reload()
    expect tab.texts(css(".decider a")) == [thursday, thursday, thursday, thursday]
    tab.visit("/village/plots/goat_path")
    expect tab.texts(css(".decider a")) == [saturday, thursday]
    expect tab.is_visible("Held by Jabari Mwangi. 2 of 3 sides agreed.")

    change_plot(officer, "reed_bed", was => Details { ..was, name: "Rush Bed" })
    tab.reload()
    tab.click("the walk of Rush Bed on Thu, Feb 25, 2027")
    expect tab.address() == "/walks/reed_bed"
  })
}
