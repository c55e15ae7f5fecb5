import test_tabs { css }
import server/scenarios
import ./main { play }
import ./sample { sample_officer }

with scenarios

test "after a walk is canceled, the Doors page says who was on it" with test_tabs {
  play(() => {
    tab = sample_officer().open_tab("/walks/old_well")
    tab.click("Change")
    tab.click("Cancel the walk")
    tab.click("Cancel it")
    tab.visit("/doors")
    for name in ["Amina", "Baraka", "Chausiku", "Halima", "Kesi", "Simon", "Zawadi"] {
      expect tab.has_text(css("main"), name)
    }
  })
}
