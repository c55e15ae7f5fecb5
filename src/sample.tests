import test_tabs
import server/scenarios
import ./account { signed_in }
import ./main { play }
import ./plots
import ./walks

test "the officer loads the sample from the first screen, and only once" with scenarios, test_tabs {
  play(() => {
    officer = signed_in("admin")
    tab = officer.open_tab("/")
    tab.click("Load the sample village")
    expect not tab.is_visible("Load the sample village")
    expect officer.send(Server.plots.list()).size == 18
    expect officer.send(Server.villagers.list()).size == 20
    expect officer.send(Server.walks.upcoming()).sheets.map(it => "{it.id} {it.is_ready}") == [
      "old_well false",
      "mango_grove true",
      "three_stones false",
      "long_acre false",
      "lower_terrace false",
      "windy_hill false",
    ]
    expect officer.send(Server.walks.past(none)).sheets.map(it => it.id)
      == ["goat_path", "reed_bed"]
    expect officer.send(Server.sample.load()) fails e and e.message.contains("register is empty")
  })
}
