// An officer is choosing someone for a place that others can take too.
import test_tabs { BrowserTab, css }
import server/scenarios { wait }
import ./main { play }
import ./places { resident, sheet_of, signing_up }
import ./sample { sample_officer }

with scenarios, test_tabs

fn is_told_of_loss(tab: BrowserTab, plot_name: Str) -> Bool {
  tab.texts(css("[role=alert]")).any(text => {
    text.contains("on {plot_name} has gone") and text.contains("You signed nobody up.")
  })
}

test "an officer is told if someone becomes the witness while she's choosing" {
  play(() => {
    officer = sample_officer()
    zawadi = resident(officer, "zawadi")
    tab = officer.open_tab(each("/doors", "/walks/three_stones"))
    tab.click("Find a witness: Three Stones")
    tab.type("Who is coming?", "Simon Kariuki")
    zawadi.send(signing_up(zawadi, "three_stones", :witness))
    wait(1m)
    expect is_told_of_loss(tab, "Three Stones")
    expect sheet_of(officer, "three_stones").witness?.id == "zawadi"
    expect sheet_of(officer, "old_well").witness?.id == "simon"

    tab.click("Close")
    expect not tab.screen().contains("has gone")
  })
}

test "she's told if the last place for an onlooker goes" {
  play(() => {
    officer = sample_officer()
    omari = resident(officer, "omari")
    tab = officer.open_tab("/walks/old_well")
    tab.click("Add an onlooker: Old Well")
    tab.type("Who is coming?", "Musa Kiptoo")
    omari.send(signing_up(omari, "old_well", :onlooker))
    wait(1m)
    expect is_told_of_loss(tab, "Old Well")
    expect sheet_of(officer, "old_well").onlookers.map(it => it.id) == ["kesi", "omari", "zawadi"]
    expect sheet_of(officer, "long_acre").onlookers.any(it => it.id == "musa")
  })
}

test "she's told of no loss if it's she who fills the place" {
  play(() => {
    officer = sample_officer()
    tab = officer.open_tab(each("/doors", "/walks/three_stones"))
    tab.click("Find a witness: Three Stones")
    tab.type("Who is coming?", "Simon Kariuki")
    tab.click("Sign them up")
    wait(1m)
    expect sheet_of(officer, "three_stones").witness?.id == "simon"
    expect tab.count(css("dialog[open]")) == 0 and not tab.screen().contains("has gone")
  })
}
