import test_tabs { css }
import server/scenarios { becomes_true, wait }
import ./helpers { book, plain_texts, resident, sample_officer, sheet_of }
import ./main { play }

with scenarios, test_tabs

test "the list says which walks are ready, and who the others are waiting for" {
  play(() => {
    tab = sample_officer().open_tab("/")
    expect tab.texts(css(".walk-card h3"))
      == ["Old Well", "Mango Grove", "Three Stones", "Long Acre", "Lower Terrace", "Windy Hill"]
    expect tab.texts(css(".walk-card .badge"))
      == ["Not ready", "Ready", "Not ready", "Not ready", "Not ready", "Not ready"]
    expect plain_texts(tab, ".walk-card .muted")[4..8] == [
      "Tue, Mar 2, 2027 · 3:00 PM – 4:30 PM",
      "The middle stone",
      "Wed, Mar 3, 2027 · 8:00 AM – 9:30 AM",
      "The chapel steps",
    ]
    expect tab.texts(css(".progress")) == [
      "Waiting for Grace Achieng and Daudi Kimaro.",
      "Everyone needed is coming.",
      "Waiting for Lulu Hassan and a witness.",
      "Waiting for Grace Achieng, Baraka Otieno, and Faraji Moshi.",
      "Waiting for a witness.",
      "Waiting for Musa Kiptoo, Imani Lyimo, Grace Achieng, and a witness.",
    ]

    tab.click("Past walks")
    expect tab.texts(css(".progress"))
      == ["It was missing Eshe Wanjiru.", "Everyone needed had signed up."]
  })
}

test "a villager is offered what fits their land, signs up and withdraws" {
  play(() => {
    tab = resident(sample_officer(), "musa").open_tab("/")
    expect tab.is_visible("Windy Hill can't be walked without you.")
    expect tab.texts(css("[role=tab]")) == ["All (6)", "Mine (2)", "Not ready (5)"]
    expect tab.texts(css(".my-place button")) == [
      "Look on", "Look on", "Be the witness", "Look on", "Withdraw", "Be the witness", "Look on",
      "Come as a neighbor",
    ]

    tab.click("Mine (2)")
    tab.click("Come as a neighbor: Windy Hill")
    expect tab.texts(css(".going"))
      == ["You're coming as an onlooker.", "You're coming as a neighbor."]
    expect tab.count(css(".alert")) == 0

    tab.click("Withdraw: Windy Hill")
    tab.click("Keep it")
    expect tab.count(css(".going")) == 2
    tab.click("Withdraw: Windy Hill")
    tab.click("Give it up")
    tab.click("Withdraw: Long Acre")
    expect tab.texts(css(".walk-card h3")) == ["Windy Hill"] and tab.count(css(".going")) == 0
  })
}

test "someone at a corner is offered only looking on, and is told when there's no room" {
  play(() => {
    officer = sample_officer()
    tab = resident(officer, "musa").open_tab("/walks/long_acre")
    tab.click("Withdraw: Long Acre")
    why = "Your land meets it at a corner, so you can't witness."
    expect tab.texts(css(".my-place p")) == [why]
    expect tab.texts(css(".my-place button")) == ["Look on"]

    book(officer, "long_acre", "kesi", :onlooker)
    expect becomes_true(10s, () => tab.count(css(".my-place button")) == 0)
    expect tab.texts(css(".my-place p")) == ["{why} There's no room to look on."]
  })
}

test "of two people who both see the last place, the slower is told and keeps their bookings" {
  play(() => {
    officer = sample_officer()
    (omari, musa) =
      (resident(officer, "omari").open_tab("/"), resident(officer, "musa").open_tab("/"))

    // Omari's page would hide the button once Musa had the place. So he clicks first, on a slow
    // connection, and Musa's request overtakes his.
    omari.set_network(:late_request(2s))
    omari.click("Look on: Old Well")
    musa.click("Look on: Old Well")
    told = "The last place for an onlooker has gone. No other booking has changed."
    expect becomes_true(10s, () => omari.is_visible(told))
    expect becomes_true(10s, () => omari.is_visible("Every place that you could take is filled."))
    expect omari.is_enabled("Withdraw: Long Acre") and musa.is_enabled("Withdraw: Old Well")
    expect omari.count(css(".going")) == 1
  })
}

test "a late request to look on doesn't cost a walk the witness that it has since found" {
  play(() => {
    officer = sample_officer()
    tab = resident(officer, "zawadi").open_tab("/walks/lower_terrace")
    tab.set_network(:late_request(2s))
    tab.click("Look on: Lower Terrace")
    book(officer, "lower_terrace", "zawadi", :witness)
    wait(10s)
    expect sheet_of(officer, "lower_terrace").is_ready
    expect tab.is_visible("That place has just changed to witness, so it was kept.")
  })
}

test "a witness who chooses to look on instead is asked first, and can change back" {
  play(() => {
    tab = resident(sample_officer(), "rehema").open_tab("/walks/mango_grove")
    tab.click("Look on instead: Mango Grove")
    tab.click("Give it up")
    expect tab.is_visible("You're coming as an onlooker.") and tab.is_visible("Not ready")
    tab.click("Witness instead: Mango Grove")
    expect tab.is_visible("You're coming as the witness.") and tab.is_visible("Ready")
  })
}

test "a sign-up is saved once, whatever the network does" {
  play(() => {
    officer = sample_officer()
    tab = resident(officer, "kesi").open_tab("/")
    tab.set_network(each(:lost_request(1), :lost_reply(1), :repeat(5s)))
    tab.click("Be the witness: Windy Hill")
    wait(45s)
    expect tab.is_visible("You're coming as the witness.")
    expect sheet_of(officer, "windy_hill").witness?.name == "Kesi Ndege"
  })
}

test "a walk's screen lists each person once, with every side that they hold" {
  play(() => {
    tab = resident(sample_officer(), "kesi").open_tab("/walks/three_stones")
    expect tab.texts(css(".needed .name")) == [
      "Halima Said", "Amina Juma", "Grace Achieng", "Lulu Hassan", "Pendo Massawe", "Daudi Kimaro",
    ]
    expect tab.texts(css(".needed .note")) == [
      "Holder · East: Weaver's Rest",
      "North: Old Well",
      "East: Long Acre",
      "South: Market Garden",
      "West: Lower Terrace",
      "West: Mill Yard",
    ]
    expect tab.texts(css(".needed li:not(.covered) .name")) == ["Lulu Hassan"]
    expect plain_texts(tab, ".facts span")
      == ["Tuesday, March 2, 2027", "3:00 PM – 4:30 PM", "The middle stone"]
    expect tab.is_visible("0 of 3 places taken") and tab.count(css(".legend span")) == 2

    // A villager gets none of the officer's buttons, and isn't told where anyone lives.
    expect tab.count(css(".roster button")) == 0 and not tab.received_text().contains("Her stall")
    tab.visit("/walks/lower_terrace")
    expect tab.is_visible("No plot recorded beyond, so nobody is needed")
  })
}

test "the officer fills a walk's places at the door, and takes someone off" {
  play(() => {
    tab = sample_officer().open_tab("/walks/three_stones")
    expect tab.is_visible("Her stall at the market · 0700 555 112")
    tab.click("Sign up Lulu Hassan")
    tab.click("Find a witness: Three Stones")
    tab.type("Who is coming?", "Simon Kariuki")
    tab.click("Sign them up")
    expect tab.is_visible("Ready") and tab.is_visible("Everyone needed is coming.")

    tab.click("Add an onlooker: Three Stones")
    tab.type("Who is coming?", "Kesi Ndege")
    tab.click("Sign them up")
    expect tab.texts(css(".onlookers .name")) == ["Kesi Ndege"]
      and tab.is_visible("1 of 3 places taken")

    tab.click("Take off Halima Said")
    tab.click("Take off")
    expect tab.is_visible("Not ready") and tab.is_visible("Waiting for Halima Said.")
    expect tab.count(css(".edge:not(.signed_up)")) == 1

    tab.visit("/walks/goat_path")
    expect tab.is_visible("Over") and tab.texts(css("main button")) == ["Record the outcome"]
  })
}
