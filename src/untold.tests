import calls { Edit, Seen }
import test_tabs { BrowserTab, css }
import server/scenarios { TestClient, kill, start, wait }
import ./main { play }
import ./places { book, resident, sell }
import ./sample { sample_officer }
import ./scheduling { Plan }
import ./villagers
import ./news

with scenarios

pub fn cancel(officer: TestClient, walk_id: Str) {
  seen = Seen.of((Text(walk_id), officer.send(Server.scheduling.plan(walk_id))))
  officer.send(Server.scheduling.cancel(seen))
}

fn replan(officer: TestClient, walk_id: Str, change: fn(Plan) -> Plan) {
  was = officer.send(Server.scheduling.plan(walk_id))
  _ = officer.send(Server.scheduling.update(walk_id, Edit.of(was, change(was))))
}

// The villagers on the list, by id.
pub fn to_tell(officer: TestClient) -> Text {
  officer.send(Server.untold.list()).map(it => it.edition.villager_id).join(" ")
}

fn shown(tab: BrowserTab, selector: Str) -> List<Text> {
  tab.texts(css(".to-tell {selector}")).map(it => it.replace("\u{202f}", " "))
}

test "after a walk is canceled, the Doors page says who was on it" with test_tabs {
  play(() => {
    tab = sample_officer().open_tab("/walks/old_well")
    tab.click("Change")
    tab.click("Cancel the walk")
    tab.click("Cancel it")
    tab.visit("/doors")
    for name in ["Amina", "Baraka", "Chausiku", "Halima", "Kesi", "Simon", "Zawadi"] {
      expect tab.has_text(css("main"), name)
    }
  })
}

test "a canceled walk lists those on it who can't read a message" with test_tabs {
  play(() => {
    officer = sample_officer()
    amina = resident(officer, "amina")
    cancel(officer, "old_well")
    expect amina.send(Server.news.mine()).map(it => it.event) == [:canceled]
    entries = officer.send(Server.untold.list())
    kill()
    start([])
    expect officer.send(Server.untold.list()) == entries
    expect amina.send(Server.untold.list()) fails e and e.kind is :forbidden

    tab = officer.open_tab("/doors")
    expect shown(tab, "h3") == [
      "Baraka Otieno", "Chausiku Mrema", "Halima Said", "Kesi Ndege", "Simon Kariuki",
      "Zawadi Temba",
    ]
    expect shown(tab, "li:first-child .facts span")
      == ["Last house before the baobab", "0700 555 102"]
    expect shown(tab, "strong") == List.filled(6, "Old Well")
    expect shown(tab, ".expected")
      == List.filled(6, "Expects Tue, Mar 2, 2027, 8:00 AM – 9:30 AM, at The well.")
    expect shown(tab, ".actual") == List.filled(6, "It's canceled.")
  })
}

test "a change to the land lists those who lose a place, and other changes list nobody"
    with test_tabs {
  play(() => {
    officer = sample_officer()
    expect officer.open_tab("/doors").is_visible("There's nobody to tell.")
    sell(officer, "mill_yard", "simon")
    entries = officer.send(Server.untold.list())
    officer.send(Server.places.take_off("old_well", "zawadi", :onlooker))
    replan(officer, "old_well", plan => Plan { ..plan, onlooker_limit: 5 })
    expect officer.send(Server.untold.list()) == entries

    tab = officer.open_tab("/doors")
    expect to_tell(officer) == "simon daudi daudi daudi"
    expect shown(tab, "strong") == ["Old Well", "Mango Grove", "Three Stones", "Lower Terrace"]
    expect shown(tab, ".actual")
      == List.filled(4, "The land records changed, so their place was released.")
  })
}

test "someone who leaves the register leaves the list" {
  play(() => {
    officer = sample_officer()
    for id in ["old_well", "long_acre"] { cancel(officer, id) }
    others = officer.send(Server.untold.list()).filter(it => it.name != "Zawadi Temba")
    expect to_tell(officer).contains("zawadi")
    seen = Seen.of((Text("zawadi"), officer.send(Server.villagers.details("zawadi"))))
    officer.send(Server.villagers.remove(seen))
    expect officer.send(Server.untold.list()) == others
  })
}
