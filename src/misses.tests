import test_tabs { BrowserTab, css }
import server/scenarios { TestClient, wait }
import ./helpers {
  enter, goat_path_with_eshe, goat_path_without_eshe, recording, resident, sample_officer, sell,
  standing, to_walk,
}
import ./main { play }
import ./outcome { Verdict }
import ./walks

with scenarios

// Each count on the rosters of the walks to come, such as "old_well daudi 1".
fn all_misses(officer: TestClient) -> List<Text> {
  officer.send(Server.walks.upcoming()).sheets.flat_map(sheet => {
    counts = officer.send(Server.misses.on_walk(sheet.id))
    counts.keys().filter(id => counts[id] > 0).map(id => "{sheet.id} {id} {counts[id]}")
  })
}

fn reed_bed_without_daudi(officer: TestClient) {
  verdicts: List<Verdict> = [:agreed, :agreed, :not_walked, :agreed]
  enter(officer, "reed_bed", "kesi jabari chausiku pendo", "simon", verdicts)
}

test "a miss takes a place on a walk that took place" {
  play(() => {
    officer = sample_officer()
    his = ["old_well", "mango_grove", "three_stones", "lower_terrace"].map(id => "{id} daudi 1")
    reed_bed_without_daudi(officer)
    expect all_misses(officer) == his
    goat_path_without_eshe(officer)
    expect all_misses(officer) == his
    officer.send(recording(officer, "reed_bed", none))
    expect all_misses(officer).is_empty() and standing(officer, "reed_bed") == "open 1/4"
    expect to_walk(officer).has("Reed Bed")
  })
}

test "a witness whose place someone else took has a miss" {
  play(() => {
    officer = sample_officer()
    sell(officer, "acacia_top", "omari")
    goat_path_with_eshe(officer, "omari")
    expect all_misses(officer) == ["mango_grove rehema 1"]
  })
}

fn beside_names(tab: BrowserTab) -> List<Text> { tab.texts(css(".roster .who:has(.misses)")) }

test "officers see the count beside a name, an onlooker's too, and villagers see none"
    with test_tabs {
  set_time_limit(120s)
  play(() => {
    officer = sample_officer()
    reed_bed_without_daudi(officer)
    enter(officer, "goat_path", "jabari", "rehema", [Verdict.not_walked; 3])
    tab = officer.open_tab("/walks/old_well")
    expect beside_names(tab)
      == ["Daudi Kimaro Missed 1 walk", "Chausiku Mrema Missed 1 walk", "Kesi Ndege Missed 1 walk"]
    expect beside_names(resident(officer, "amina").open_tab("/walks/old_well")).is_empty()

    // Kesi was only to look on at Old Well.
    wait(24h + 30m)
    enter(officer, "old_well", "amina baraka halima", "simon", [Verdict.not_walked; 6])
    tab.visit("/walks/mango_grove")
    expect beside_names(tab)
      == ["Chausiku Mrema Missed 2 walks", "Daudi Kimaro Missed 1 walk", "Kesi Ndege Missed 1 walk"]
    tab.visit("/walks/old_well")
    expect beside_names(tab).is_empty()
  })
}
