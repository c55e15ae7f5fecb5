// Finding a villager or a plot by typing some of its name.
import random
import test_tabs { BrowserTab, css }
import server/scenarios
import ../share/spelling { is_same_name }
import ./account { joined }
import ./helpers { add_plot, add_villager, area, sample_officer, sheet_of }
import ./main { play }

with scenarios, test_tabs

const picker = "input[role=combobox]"

fn listed_for(tab: BrowserTab, typed: Str) -> List<Text> {
  tab.type(css(picker), typed)
  tab.texts(css("[role=option]"))
}

test "a name is found with the space that a phone puts after it" {
  play(() => {
    officer = sample_officer()
    _ = add_villager(officer, "Asha  Njeri")
    tab = officer.open_tab("/doors")
    tab.click("Find a witness: Three Stones")
    for typed in ["Temba ", "Zawadi Temba ", "zawadi  temba"] {
      expect listed_for(tab, typed) == ["Zawadi Temba"]
    }

    expect listed_for(tab, "Halima ").is_empty()
    expect listed_for(tab, "Asha Njeri") == ["Asha Njeri"]
    tab.click(css("[role=option]"))
    tab.click("Sign them up")
    expect sheet_of(officer, "three_stones").witness?.name == "Asha  Njeri"

    tab.visit("/")
    tab.click("Schedule a walk")
    expect listed_for(tab, "Old Well ") == ["Old Well"]

    tab.visit("/village/new")
    expect listed_for(tab, "Kariuki ") == ["Simon Kariuki"]

    tab.visit("/walks/reed_bed")
    tab.click("Record the outcome")
    expect listed_for(tab, "Kariuki ") == ["Simon Kariuki"]
  })
}

fn one_of(edit rng: random.Rng, ways: [Str]) -> Text { ways[rng.below(ways.size)] }

// The same name, as another keyboard or a paste might give it.
fn respelled(edit rng: random.Rng, name: Str) -> Text {
  var spelled = one_of(edit rng, ["", " ", "\u{200b}"])
  for letter in name.replace("fi", one_of(edit rng, ["fi", "\u{fb01}"])).chars {
    spelled.add(match letter {
      ' ' => one_of(edit rng, [" ", "  ", "\u{a0}", " \u{200b} "])
      '\'' => one_of(edit rng, ["'", "\u{2019}", "`", "\u{2bc}"])
      '-' => one_of(edit rng, ["-", "\u{2011}", "\u{2014}"])
      else => one_of(edit rng, ["{letter}", "{letter}".upper_ascii(), "{letter}\u{ad}"])
    })
  }

  spelled + one_of(edit rng, ["", " ", "\u{a0}"])
}

// Where each picker is, and the button that brings it up, if any.
const pickers: [(Str, Str?)] = [
  ("/doors", "Find a witness: Three Stones"),
  ("/walks/old_well", "Add an onlooker: Old Well"),
  ("/", "Schedule a walk"),
  ("/village/new", none),
  ("/walks/reed_bed", "Record the outcome"),
  ("/villagers", none),
]

// Each run takes seconds in a browser, and draws twenty spellings.
test "every picker finds a name, however it's typed and however it was saved" {
  set_time_limit(120s)
  seed = each(0..8)
  play(() => {
    var rng = random.new(seed)
    name = "Safia Mary-Ann Ng'ang'a"
    (officer, _) = (sample_officer(), joined("newcomer"))
    holder_id = add_villager(officer, respelled(edit rng, name))
    _ = add_plot(officer, respelled(edit rng, name), holder_id, area(19, 0, 20, 1))
    tab = officer.open_tab("/")
    for (address, button) in pickers {
      tab.visit(address)
      if button is some(label) { tab.click(label) }
      for part in [name, "fia Mary-A", "Ng'ang'a"] {
        expect listed_for(tab, respelled(edit rng, part)) is [found] and is_same_name(found, name)
      }
    }
  })
}
