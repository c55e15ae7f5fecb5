import test_tabs { BrowserTab, css }
import server/scenarios
import ./account { joined, signed_in }
import ./helpers { add_plot, add_villager, area, joined_as, remove_villager }
import ./main { play }

test "a villager sees every plot and which are theirs, and a newcomer sees none" with scenarios {
  play(() => {
    officer = signed_in("admin")
    (ann, bo) = (add_villager(officer, "Ann"), add_villager(officer, "Bo"))
    _ = add_plot(officer, "Well", ann, area(0, 0, 2, 2))
    _ = add_plot(officer, "Hill", bo, area(2, 0, 4, 2))
    seen = joined_as(officer, "ann", ann).send(Server.plots.list())
    expect seen.map(it => "{it.name} {it.holder} {it.is_mine}")
      == ["Hill Bo false", "Well Ann true"]
    expect joined("mal").send(Server.plots.list()) fails e and e.code == "newcomer"
  })
}

test "a plot needs land, a name and a holder of its own" with scenarios {
  play(() => {
    officer = signed_in("admin")
    ann = add_villager(officer, "Ann")
    well = add_plot(officer, "Well", ann, area(0, 0, 2, 2))
    expect add_plot(officer, "Hill", ann, area(1, 1, 3, 3)) fails e
      and e.message == "That land is part of Well."
    for name in ["well ", "Well\u{200b}", "\u{ad}"] {
      expect add_plot(officer, name, ann, area(5, 5, 6, 6)) fails e and e.field == "name"
    }

    expect add_plot(officer, "Hill", "nobody", area(5, 5, 6, 6)) fails e and e.kind is :not_found

    // A plot isn't in its own way.
    was = Details { name: "Well", holder_id: ann, area: area(0, 0, 2, 2) }
    _ = officer.send(Server.plots.update(well, Edit.of(was, Details {
      ..was,
      area: area(0, 0, 3, 3),
    })))

    expect officer.send(Server.plots.remove(Seen.of((well, was)))) fails e
      and e.code == "changed_elsewhere"
  })
}

test "a villager who holds land stays in the register" with scenarios {
  play(() => {
    officer = signed_in("admin")
    ann = add_villager(officer, "Ann")
    _ = add_plot(officer, "Well", ann, area(0, 0, 2, 2))
    expect remove_villager(officer, ann) fails e
      and e.message == "Ann holds Well, so has to stay in the register."
  })
}

test "the village's map and table show each plot, and mark the viewer's own"
    with scenarios, test_tabs {
  play(() => {
    officer = signed_in("admin")
    (ann, bo) = (add_villager(officer, "Ann"), add_villager(officer, "Bo"))
    _ = add_plot(officer, "Well", ann, area(0, 0, 2, 2))
    _ = add_plot(officer, "Hill", bo, area(2, 0, 4, 2))
    tab = joined_as(officer, "ann", ann).open_tab("/village")
    expect tab.texts(css("tbody td")).filter(it => it != "")
      == ["Hill", "Bo", "Open 0 of 1 side agreed", "Well", "Ann", "Open 0 of 1 side agreed"]
    expect tab.is_visible("2 plots recorded. You hold Well, outlined in blue.")
    expect tab.attribute(css(".mine"), "points")
      == tab.attribute(css(".land:nth-of-type(2)"), "points")
  })
}

test "an officer records a plot by tapping two corners, passes it on and removes it"
    with scenarios, test_tabs {
  play(() => {
    officer = signed_in("admin")
    (ann, _) = (add_villager(officer, "Ann"), add_villager(officer, "Bo"))
    _ = add_plot(officer, "Well", ann, area(0, 0, 2, 2))
    tab = officer.open_tab("/village")
    tab.click("Record a plot")
    tap_square(tab, 1, 1)
    expect tab.is_visible("That land is part of Well.")
    for (x, y) in [(1, 1), (5, 1), (2, 3)] { tap_square(tab, x, y) }
    tab.type("Name", "Hill")
    tab.type("Holder", "Ann")
    tab.click("Save")
    expect officer.send(Server.plots.list())[0].area == area(2, 1, 6, 4)

    tab.click("Hill")
    tab.click("Edit")
    expect tab.value("Holder") == "Ann"
    tab.type("Holder", "Bo")
    tab.type("East", "1")
    tab.click("Save")
    expect tab.has_text(css("form"), "West has to be less than east")
    tab.type("East", "7")
    tab.click("Save")
    hill = copy officer.send(Server.plots.list())[0]
    expect hill.holder == "Bo" and hill.area.right == 7

    tab.click("Hill")
    tab.click("Edit")
    tab.click("Remove this plot")
    tab.click("Remove")
    expect tab.address() == "/village" and tab.is_visible("1 plot recorded.")
  })
}

// The squares follow the one polygon that shows the chosen land, once there is any.
fn tap_square(tab: BrowserTab, x: Int, y: Int) {
  tab.click(css(".square:nth-of-type({tab.count(css(".chosen")) + y * 20 + x + 1})"))
}
