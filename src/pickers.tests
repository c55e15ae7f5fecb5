// Finding a villager or a plot by typing some of its name.
import test_tabs { BrowserTab, css }
import server/scenarios
import ./main { play }
import ./plots { add_villager }
import ./sample { sample_officer }

with scenarios, test_tabs

const picker = "input[role=combobox]"

fn listed_for(tab: BrowserTab, typed: Str) -> List<Text> {
  tab.type(css(picker), typed)
  tab.texts(css("[role=option]"))
}

test "a name is found with the space that a phone puts after it" {
  play(() => {
    officer = sample_officer()
    _ = add_villager(officer, "Asha  Njeri")
    tab = officer.open_tab("/doors")
    tab.click("Find a witness: Three Stones")
    for typed in ["Temba ", "Zawadi Temba ", "zawadi  temba"] {
      expect listed_for(tab, typed) == ["Zawadi Temba"]
    }

    expect listed_for(tab, "Halima ").is_empty()
    expect listed_for(tab, "Asha Njeri") == ["Asha Njeri"]

    tab.visit("/")
    tab.click("Schedule a walk")
    expect listed_for(tab, "Old Well ") == ["Old Well"]

    tab.visit("/village/new")
    expect listed_for(tab, "Kariuki ") == ["Simon Kariuki"]

    tab.visit("/walks/reed_bed")
    tab.click("Record the outcome")
    expect listed_for(tab, "Kariuki ") == ["Simon Kariuki"]
  })
}
