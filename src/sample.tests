import test_tabs { css, open_tab }
import server/scenarios { becomes_true }
import ./account { join_by_form, signed_in }
import ./main { play }
import ./plots
import ./walks

test "the officer loads the sample from the first screen, and only once" with scenarios, test_tabs {
  play(() => {
    officer = signed_in("admin")
    tab = officer.open_tab("/")
    tab.click("Load the sample village")
    expect not tab.is_visible("Load the sample village")
    expect officer.send(Server.plots.list()).size == 18
    expect officer.send(Server.villagers.list()).size == 20
    expect officer.send(Server.walks.upcoming()).sheets.map(it => "{it.id} {it.is_ready}") == [
      "old_well false",
      "mango_grove true",
      "three_stones false",
      "long_acre false",
      "lower_terrace false",
      "windy_hill false",
    ]
    expect officer.send(Server.walks.past(none)).sheets.map(it => it.id)
      == ["goat_path", "reed_bed"]
    expect officer.send(Server.sample.load()) fails e and e.message.contains("register is empty")
  })
}

test "README.md's example ends with a ready walk" with scenarios, test_tabs {
  play(() => {
    desk = signed_in("admin").open_tab("/")
    desk.click("Load the sample village")
    old_well = css(".walk-card:first-child :is(h3, .badge, .progress)")
    expect desk.texts(old_well)
      == ["Old Well", "Not ready", "Waiting for Grace Achieng and Daudi Kimaro."]

    phone = open_tab("/", browser: "phone")
    join_by_form(phone, "Grace")
    desk.click("Villagers")
    desk.type("Who is Grace?", "Grace Achieng")
    desk.click("Match Grace@example.com")
    expect becomes_true(15s, () => phone.is_visible("Walks to come"))
    phone.click("Come as a neighbor: Old Well")

    desk.click("Doors")
    desk.click("Sign up Daudi Kimaro for Old Well")
    desk.click("Walks")
    expect desk.texts(old_well) == ["Old Well", "Ready", "Everyone needed is coming."]
  })
}
