import test_tabs { css }
import server/scenarios { wait }
import ./helpers { sample_officer }
import ./main { play }

with scenarios, test_tabs

test "the round has each missing person once, with the soonest first" {
  play(() => {
    tab = sample_officer().open_tab("/doors")
    expect tab.texts(css(".stats dd")) == ["1 of 6", "7", "3"]
    expect tab.texts(css(".door h2")) == [
      "Grace Achieng", "Daudi Kimaro", "Lulu Hassan", "Baraka Otieno", "Faraji Moshi",
      "Musa Kiptoo", "Imani Lyimo",
    ]
    expect tab.texts(css(".door:first-child .facts span")) == ["Next to the chapel", "0700 555 107"]
    expect tab.texts(css(".door:first-child .errand"))
      == ["Old Well, as a neighbor", "Long Acre, as the holder", "Windy Hill, as a neighbor"]
    expect tab.texts(css(".unwitnessed a")) == ["Three Stones", "Lower Terrace", "Windy Hill"]

    tab.click("Sign up Grace Achieng for Old Well")
    tab.click("Sign up Daudi Kimaro for Old Well")
    expect tab.is_visible("Daudi Kimaro is coming to Old Well.")
    expect tab.texts(css(".stats dd")) == ["2 of 6", "6", "3"]
    expect tab.texts(css(".door h2"))[..2] == ["Lulu Hassan", "Grace Achieng"]
  })
}

test "a walk that's over sends the officer to nobody's door" {
  play(() => {
    officer = sample_officer()
    wait(144h)
    tab = officer.open_tab("/doors")
    expect tab.texts(css(".stats dd")) == ["0 of 0", "0", "0"]
    expect tab.is_visible("No walk is waiting for a holder or a neighbor.")
  })
}
