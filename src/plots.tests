import test_tabs { css }
import server/scenarios { TestClient }
import ./account { joined, signed_in }
import ./main { play }
import ./matching { joined_as }
import ./villagers

pub fn area(left: Int, top: Int, right: Int, bottom: Int) -> Area {
  Area { left, top, right, bottom }
}

pub fn add_villager(officer: TestClient, name: Str) -> Text {
  officer.send(Server.villagers.add(villagers.Details { name, home: "{name}'s house" }))
}

pub fn add_plot(officer: TestClient, name: Str, holder_id: Str, area: Area) -> Text {
  officer.send(Server.plots.record(Details { name, holder_id, area }))
}

test "a villager sees every plot and which are theirs, and a newcomer sees none" with scenarios {
  play(() => {
    officer = signed_in("admin")
    (ann, bo) = (add_villager(officer, "Ann"), add_villager(officer, "Bo"))
    _ = add_plot(officer, "Well", ann, area(0, 0, 2, 2))
    _ = add_plot(officer, "Hill", bo, area(2, 0, 4, 2))
    seen = joined_as(officer, "ann", ann).send(Server.plots.list())
    expect seen.map(it => "{it.name} {it.holder} {it.is_mine}")
      == ["Hill Bo false", "Well Ann true"]
    expect joined("mal").send(Server.plots.list()) fails e and e.code == "newcomer"
  })
}

test "a plot needs land, a name and a holder of its own" with scenarios {
  play(() => {
    officer = signed_in("admin")
    ann = add_villager(officer, "Ann")
    well = add_plot(officer, "Well", ann, area(0, 0, 2, 2))
    expect add_plot(officer, "Hill", ann, area(1, 1, 3, 3)) fails e
      and e.message == "That land is part of Well."
    expect add_plot(officer, "well ", ann, area(5, 5, 6, 6)) fails e and e.field == "name"
    expect add_plot(officer, "Hill", "nobody", area(5, 5, 6, 6)) fails e and e.kind is :not_found

    // A plot isn't in its own way.
    was = Details { name: "Well", holder_id: ann, area: area(0, 0, 2, 2) }
    _ = officer.send(Server.plots.update(well, Edit.of(was, Details {
      ..was,
      area: area(0, 0, 3, 3),
    })))

    expect officer.send(Server.plots.remove(Seen.of((well, was)))) fails e
      and e.code == "changed_elsewhere"
  })
}

test "a villager who holds land stays in the register" with scenarios {
  play(() => {
    officer = signed_in("admin")
    ann = add_villager(officer, "Ann")
    _ = add_plot(officer, "Well", ann, area(0, 0, 2, 2))
    seen = Seen.of((ann, officer.send(Server.villagers.list())[0].details))
    expect officer.send(Server.villagers.remove(seen)) fails e
      and e.message == "Ann holds Well, so has to stay in the register."
  })
}

test "the village's map and table show each plot, and mark the viewer's own"
    with scenarios, test_tabs {
  play(() => {
    officer = signed_in("admin")
    (ann, bo) = (add_villager(officer, "Ann"), add_villager(officer, "Bo"))
    _ = add_plot(officer, "Well", ann, area(0, 0, 2, 2))
    _ = add_plot(officer, "Hill", bo, area(2, 0, 4, 2))
    tab = joined_as(officer, "ann", ann).open_tab("/village")
    expect tab.texts(css("tbody td")).filter(it => it != "") == ["Hill", "Bo", "Well", "Ann"]
    expect tab.is_visible("2 plots recorded. You hold Well, outlined in blue.")
    expect tab.attribute(css(".mine"), "points")
      == tab.attribute(css(".land:nth-of-type(2)"), "points")
  })
}
