import test_tabs { css }
import server/scenarios { TestClient, kill, start, wait }
import ./helpers {
  dispute_the_fence, goat_path_without_eshe, recording, resident, sample_officer, sell,
  settle_reed_bed, to_walk,
}
import ./main { play }

with scenarios

fn awaiting(officer: TestClient) -> List<Text> {
  officer.send(Server.backlog.list()).unrecorded.map(it => copy it.plot_name)
}

const never_scheduled: List<Text> = [
  "Acacia Top", "Baobab Corner", "Beehive Strip", "Far Field", "Guava Bank", "Market Garden",
  "Mill Yard", "Stony Ridge", "Sunrise Field", "Weaver's Rest",
]

test "two walks await an outcome at first, and ten plots need a walk" {
  play(() => {
    officer = sample_officer()
    expect awaiting(officer) == ["Reed Bed", "Goat Path"] and to_walk(officer) == never_scheduled
    settle_reed_bed(officer)
    kill()
    start([])
    expect awaiting(officer) == ["Goat Path"] and to_walk(officer) == never_scheduled
    wait(25h)
    expect awaiting(officer) == ["Goat Path", "Old Well"] and to_walk(officer) == never_scheduled
  })
}

test "a settled plot needs a walk again after a sale, a dispute or a correction" {
  play(() => {
    officer = sample_officer()
    settle_reed_bed(officer)
    match each("sale", "dispute", "correction") {
      "sale" => sell(officer, "mill_yard", "omari")
      "dispute" => dispute_the_fence(officer)
      else => officer.send(recording(officer, "reed_bed", none))
    }

    expect to_walk(officer).has("Reed Bed") and not awaiting(officer).has("Reed Bed")
  })
}

test "an officer schedules a plot from the list, and the new walk needs everyone again"
    with test_tabs {
  play(() => {
    officer = sample_officer()
    goat_path_without_eshe(officer)
    tab = officer.open_tab("/village")
    expect tab.texts(css(".unrecorded a")) == ["The walk of Reed Bed"]
    expect tab.texts(css(".to-walk .name")) == (never_scheduled + ["Goat Path"]).sorted()
    expect tab.texts(css(".to-walk small"))[4] == "Open · 2 of 3 sides agreed"

    tab.click("Schedule a walk of Goat Path")
    tab.type("Day", "2027-03-20")
    tab.type("Where to meet", "The pen")
    tab.click("Schedule")
    expect tab.is_visible(
      "Waiting for Jabari Mwangi, Eshe Wanjiru, Chausiku Mrema, Kesi Ndege, and a witness."
    )
    expect to_walk(officer) == never_scheduled
    expect resident(officer, "kesi").open_tab("/village").count(css(".backlog")) == 0
  })
}
