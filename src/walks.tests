import test_tabs { BrowserTab, css }
import server/scenarios { becomes_true }
import ./main { play }
import ./places { book }
import ./sample { sample_officer }

with scenarios, test_tabs

// The titles of the edges that match `selector`, on the map of the list's nth walk.
fn edges(tab: BrowserTab, nth: Int, selector: Str) -> List<Text> {
  matching = ".walk-card:nth-child({nth}) {selector}"
  var found = List<Text>()
  for position in 1..=20 {
    edge = css("{matching}:nth-of-type({position})")
    if tab.count(edge) == 1 { found.push(tab.name_of(edge)) }
  }

  found
}

test "the list says which walks are ready, and who the others are waiting for" {
  play(() => {
    tab = sample_officer().open_tab("/")
    expect tab.texts(css(".walk-card h3"))
      == ["Old Well", "Mango Grove", "Three Stones", "Long Acre", "Lower Terrace", "Windy Hill"]
    expect tab.texts(css(".walk-card .badge"))
      == ["Not ready", "Ready", "Not ready", "Not ready", "Not ready", "Not ready"]
    expect tab.texts(css(".progress")) == [
      "Waiting for Grace Achieng and Daudi Kimaro.",
      "Everyone needed is coming.",
      "Waiting for Lulu Hassan and a witness.",
      "Waiting for Grace Achieng, Baraka Otieno, and Faraji Moshi.",
      "Waiting for a witness.",
      "Waiting for Musa Kiptoo, Imani Lyimo, Grace Achieng, and a witness.",
    ]

    tab.click("Past walks")
    expect tab.texts(css(".progress"))
      == ["It was missing Eshe Wanjiru.", "Everyone needed had signed up."]
  })
}

test "an edge turns green on the officer's screen when its neighbor signs up" {
  play(() => {
    officer = sample_officer()
    tab = officer.open_tab("/")
    expect edges(tab, 1, ".edge:not(.covered)") == ["East: Grace Achieng", "South: Daudi Kimaro"]
    expect edges(tab, 1, ".edge.covered") == [
      "North: Baraka Otieno",
      "North: Baraka Otieno",
      "South: Halima Said",
      "West: Chausiku Mrema",
    ]
    expect tab.texts(css(".walk-card:nth-child(4) .tag:not(.covered)"))
      == ["Baraka", "Faraji", "Grace"]
    expect tab.texts(css(".walk-card:nth-child(5) .tag:not(.covered)")) == ["No witness"]

    book(officer, "old_well", "daudi", :neighbor)
    expect becomes_true(10s, () => edges(tab, 1, ".edge:not(.covered)") == ["East: Grace Achieng"])
    book(officer, "old_well", "grace", :neighbor)
    expect becomes_true(10s, () => tab.texts(css(".walk-card .badge"))[0] == "Ready")
  })
}
