// An officer is choosing someone for a place that others can take too.
import test_tabs { BrowserTab, css }
import server/scenarios { wait }
import ./helpers { book, cancel_walk, replan, resident, sample_officer, sheet_of, signing_up }
import ./main { play }
import ./places
import ./roster { Role }
import ./scheduling { Plan }

with scenarios, test_tabs

fn is_told_of_loss(tab: BrowserTab, plot_name: Str) -> Bool {
  tab.texts(css("[role=alert]")).any(text => {
    text.contains("on {plot_name} has gone") and text.contains("You signed nobody up.")
  })
}

test "an officer is told if someone becomes the witness while she's choosing" {
  play(() => {
    officer = sample_officer()
    zawadi = resident(officer, "zawadi")
    tab = officer.open_tab(each("/doors", "/walks/three_stones"))
    tab.click("Find a witness: Three Stones")
    tab.type("Who is coming?", "Simon Kariuki")
    zawadi.send(signing_up(zawadi, "three_stones", :witness))
    wait(1m)
    expect is_told_of_loss(tab, "Three Stones")
    expect sheet_of(officer, "three_stones").witness?.id == "zawadi"
    expect sheet_of(officer, "old_well").witness?.id == "simon"

    tab.click("Close")
    expect not tab.screen().contains("has gone")
  })
}

test "she's told if the last place for an onlooker goes" {
  play(() => {
    officer = sample_officer()
    omari = resident(officer, "omari")
    tab = officer.open_tab("/walks/old_well")
    tab.click("Add an onlooker: Old Well")
    tab.type("Who is coming?", "Musa Kiptoo")
    omari.send(signing_up(omari, "old_well", :onlooker))
    wait(1m)
    expect is_told_of_loss(tab, "Old Well")
    expect sheet_of(officer, "old_well").onlookers.map(it => it.id) == ["kesi", "omari", "zawadi"]
    expect sheet_of(officer, "long_acre").onlookers.any(it => it.id == "musa")
  })
}

test "she's told of no loss if it's she who fills the place" {
  play(() => {
    officer = sample_officer()
    tab = officer.open_tab(each("/doors", "/walks/three_stones"))
    tab.click("Find a witness: Three Stones")
    tab.type("Who is coming?", "Simon Kariuki")
    tab.click("Sign them up")
    wait(1m)
    expect sheet_of(officer, "three_stones").witness?.id == "simon"
    expect tab.count(css("dialog[open]")) == 0 and not tab.screen().contains("has gone")
  })
}

type Progress = opened | chosen | pressed
type Upset = taken | taken_and_given_back | walk_ends | canceled | places_cut

// The dialog for each place, on each screen that has one.
const openings: [(Str, Str, Role)] = [
  ("/doors", "Find a witness", :witness),
  ("/walks/old_well", "Find a witness", :witness),
  ("/walks/old_well", "Add an onlooker", :onlooker),
]

test "however and whenever the place goes, she's told until she closes that or leaves" {
  set_time_limit(5m)
  ((address, button, role), progress, upset) = (each(openings), each(Progress.all), each(Upset.all))

  // A canceled walk has no page of its own, and only onlookers' places can be cut.
  if (upset is :canceled and address != "/doors") or (upset is :places_cut and role is :witness) {
    return
  }

  play(() => {
    officer = sample_officer()
    officer.send(Server.places.take_off("old_well", "simon", :witness))
    wait(24h + 29m)  // Old Well's walk now has under a minute to go.
    tab = officer.open_tab("/")
    tab.visit(address)
    tab.click("{button}: Old Well")
    if progress is not :opened { tab.type("Who is coming?", "Musa Kiptoo") }
    if upset is :walk_ends { wait(50s) }
    if progress is :pressed {
      // A request that's only late is sent again after two seconds, before the walk has ended.
      tab.set_network(if upset is :walk_ends { :offline } else { :late_request(1s) })
      tab.click("Sign them up")
    }

    match upset {
      :taken | :taken_and_given_back => book(officer, "old_well", "omari", role)
      :walk_ends => wait(15s)
      :canceled => cancel_walk(officer, "old_well")
      :places_cut => replan(officer, "old_well", plan => Plan { ..plan, onlooker_limit: 2 })
    }

    if upset is :walk_ends { tab.set_network(:ok) }
    wait(5s)
    if upset is :taken_and_given_back {
      officer.send(Server.places.take_off("old_well", "omari", role))
    }

    wait(5s)
    expect is_told_of_loss(tab, "Old Well")
    tab.back()
    expect tab.address() == "/" and not tab.screen().contains("has gone. You signed")
  })
}

test "she's never told that she signed nobody up when she did, whatever the network does" {
  play(() => {
    officer = sample_officer()
    tab = officer.open_tab("/doors")
    tab.click("Find a witness: Three Stones")
    tab.type("Who is coming?", "Simon Kariuki")
    tab.set_network(each(:lost_request(1), :lost_reply(1), :lost_reply(3), :repeat(5s)))
    tab.click("Sign them up")
    for _ in 0..45 {
      expect not is_told_of_loss(tab, "Three Stones")
      wait(1s)
    }

    expect sheet_of(officer, "three_stones").witness?.id == "simon"
    expect tab.count(css("dialog[open]")) == 0
  })
}
