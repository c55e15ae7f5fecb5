import calls
import tasks
import test_tabs { css }
import server/scenarios { becomes_true, kill, start, wait }
import ./helpers {
  add_villager, dispute_the_fence, enter, goat_path_with_eshe, goat_path_without_eshe, plain_texts,
  recording, remove_villager, resident, sample_officer, sell, sheet_of,
}
import ./main { play }
import ./outcome { Verdict }
import ./people { invited }
import ./walks { Sheet }

with scenarios

test "only an officer records an outcome, and only once the walk is over" {
  play(() => {
    officer = sample_officer()
    expect resident(officer, "kesi").send(recording(officer, "reed_bed", none)) fails e
      and e.kind is :forbidden
    wait(24h)  // Old Well is now under way.
    expect officer.send(recording(officer, "old_well", none)) fails e
      and e.message == "That walk isn't over yet."
    expect ["reed_bed", "old_well"].all(id => sheet_of(officer, id).outcome is none)
    wait(30m)
    officer.send(recording(officer, "old_well", none))
    expect sheet_of(officer, "old_well").outcome?.took_place == false
  })
}

test "a correction keeps the first version and the roster, and an old screen can't make one" {
  play(() => {
    (officer, (clerk, _)) = (sample_officer(), invited("clerk", :staff))
    before = sheet_of(officer, "goat_path")
    expect enter(
      officer,
      "goat_path",
      "jabari chausiku kesi",
      "rehema",
      [Verdict.agreed; 3],
    ) fails e and e.message == "The side with Acacia Top can't be agreed unless Eshe Wanjiru came."
    goat_path_without_eshe(officer)
    from_an_old_screen = recording(officer, "goat_path", none)
    wait(1h)
    goat_path_with_eshe(clerk, "rehema")
    expect officer.send(from_an_old_screen) fails e and e.code == "changed_elsewhere"

    kill()
    start([])
    sheet = sheet_of(officer, "goat_path")
    versions = officer.send(Server.outcomes.versions("goat_path"))
    expect Sheet { ..sheet, outcome: none } == before and sheet.outcome == versions[0].summary
    expect versions.map(it => "{it.number} {it.officer_name} {it.saved_at.time.hour}")
      == ["2 clerk 10", "1 Field officer 9"]
    expect versions.map(it => it.summary.came.has("eshe")) == [true, false]
    expect versions.map(it => it.summary.verdicts["acacia_top"]) == [:agreed, :not_walked]
  })
}

test "the witness goes by the land as it was that day, and has to be in the register" {
  play(() => {
    officer = sample_officer()
    sell(officer, "acacia_top", "omari")
    for nth in 0..3 {
      var verdicts = [Verdict.not_walked; 3]
      verdicts[nth] = :agreed
      expect enter(officer, "goat_path", "jabari eshe chausiku kesi", none, verdicts) fails e
        and e.message.ends_with("can't be agreed without a witness.")
    }

    for id in ["eshe", "kesi"] {
      expect goat_path_with_eshe(officer, id) fails e
        and e.message == "Nobody can witness for a plot that they held or bordered that day."
    }

    expect goat_path_with_eshe(officer, "nobody") fails e and e.kind is :not_found
    offered = officer.send(Server.outcomes.witnesses("goat_path"))
    expect offered.size == 16 and offered.any(it => it.id == "omari")
    goat_path_with_eshe(officer, "omari")
  })
}

test "a side can't be disputed if nobody came, and the refusal names each of its holders once" {
  play(() => {
    officer = sample_officer()
    wait(32h)
    (nth, refusal) = each(
      (0, "The side with Old Well can't be disputed unless Halima Said or Amina Juma came."),
      (2, "The side with Weaver's Rest can't be disputed unless Halima Said came."),
    )
    var verdicts = [Verdict.not_walked; 6]
    verdicts[nth] = :disputed
    expect enter(officer, "three_stones", "", none, verdicts, "The stone was moved") fails e
      and e.message == refusal
  })
}

test "a witness whom only an earlier version names stays in the register" {
  play(() => {
    officer = sample_officer()
    juma = add_villager(officer, "Juma")
    goat_path_with_eshe(officer, juma)
    if each(false, true) { goat_path_with_eshe(officer, "rehema") }
    expect remove_villager(officer, juma) fails e
      and e.message == "An outcome of Goat Path names Juma, who has to stay in the register."
  })
}

test "of two officers who save at once, one is refused, and the other's version is kept" {
  play(() => {
    officers = [sample_officer(), invited("clerk", :staff).0]
    both = officers.map(officer => officer.new_call(recording(officer, "reed_bed", none)))
    simulate(only: [], () => {
      statuses = tasks.map_index(2, i => both[i].send().status())
      expect statuses.count(it => it == 200) == 1
      expect officers[0].send(Server.outcomes.versions("reed_bed")).map(it => copy it.officer_name)
        == [if statuses[0] == 200 { "Field officer" } else { "clerk" }]
    })
  })
}

// ## The walk's page

test "a villager sees who came and each side's result, and is never sent a note" with test_tabs {
  play(() => {
    officer = sample_officer()
    verdicts: List<Verdict> = [:agreed, :not_walked, :disputed]
    enter(officer, "goat_path", "jabari eshe kesi", "omari", verdicts, "The fence was moved")
    tab = resident(officer, "kesi").open_tab("/walks/goat_path")
    expect tab.is_visible("1 of 3 sides agreed that day, and 1 disputed.")
    expect tab.texts(css(".side")) == ["North: Acacia Top", "East: Mango Grove", "South: Reed Bed"]
    expect tab.texts(css(".sides .badge")) == ["Agreed", "Not walked", "Disputed"]
    expect tab.texts(css(".attendance dd"))
      == ["Jabari Mwangi, Eshe Wanjiru, and Kesi Ndege", "Chausiku Mrema", "Omari Bakari"]

    expect Verdict.all.map(it => tab.name_of(css(".edge.{it.name}"))) == [
      "North: Eshe Wanjiru. Agreed",
      "South: Kesi Ndege. Disputed",
      "East: Chausiku Mrema. Not walked",
    ]
    expect tab.texts(css(".tag.ticked")) == ["Eshe", "Kesi", "Jabari", "Witness: Omari"]
    expect tab.texts(css(".tag:not(.ticked)")) == ["Chausiku"]
    expect tab.texts(css(".needed li:not(.covered) .name")) == ["Eshe Wanjiru"]
    expect tab.count(css("main button")) == 0

    officer.send(recording(officer, "reed_bed", none))
    tab.visit("/past")
    expect tab.texts(css(".progress"))
      == ["1 of 3 sides agreed that day, and 1 disputed.", "It didn't take place."]
    expect tab.count(css(".walk-card:nth-child(2) .edge.not_walked")) == 4
    expect not tab.received_text().contains("fence")
  })
}

test "an officer records an outcome on a phone, corrects it, and sees each version" with test_tabs {
  set_time_limit(120s)
  play(() => {
    officer = sample_officer()
    tab = officer.open_tab("/walks/goat_path")
    tab.resize(390, 800)
    tab.click("Record the outcome")
    for name in ["Jabari Mwangi", "Chausiku Mrema", "Kesi Ndege"] {
      tab.click(css("label", text: name))
    }

    tab.type(css("[role=combobox]"), "Rehema Ali")
    for choice in ["Agreed: Acacia Top", "Agreed: Mango Grove", "Disputed: Reed Bed"] {
      tab.click(choice)
    }

    tab.click("Save")
    expect tab.is_visible("The side with Acacia Top can't be agreed unless Eshe Wanjiru came.")
    tab.click("Not walked: Acacia Top")
    tab.click("Save")
    expect tab.is_visible("The side with Reed Bed needs a note that says what's disputed.")
    tab.type(css("textarea"), "The fence was moved")
    tab.click("Save")
    expect tab.is_visible("The outcome is saved.")
    expect tab.texts(css(".sides .badge")) == ["Not walked", "Agreed", "Disputed"]
    expect tab.texts(css(".side-note")) == ["The fence was moved"] and tab.count(css("form")) == 0

    // A correction starts from the latest version, and can say that nobody witnessed.
    wait(2h)
    tab.click("Correct the outcome")
    expect tab.value(css("[role=combobox]")) == "Rehema Ali"
    tab.type(css("[role=combobox]"), "")
    tab.click("Not walked: Mango Grove")
    tab.click("Save")
    expect tab.texts(css(".outcome > .attendance dd"))
      == ["Jabari Mwangi, Chausiku Mrema, and Kesi Ndege", "Eshe Wanjiru", "Nobody"]

    tab.click("Correct the outcome")
    tab.click("It didn't take place")
    tab.click("Record it")
    expect tab.is_visible("The walk didn't take place.")
    by = "saved by Field officer (admin@example.com) on Mon, Mar 1, 2027 at"
    expect plain_texts(tab, ".saved-by")
      == ["Version 3, {by} 11:00 AM", "Version 2, {by} 11:00 AM", "Version 1, {by} 9:00 AM"]
    tab.click(css(".earlier:last-of-type summary"))
    expect tab.texts(css(".earlier[open] .badge")) == ["Not walked", "Agreed", "Disputed"]
    expect tab.texts(css(".earlier[open] .side-note")) == ["The fence was moved"]
  })
}

test "an officer whose form is open when another saves is stopped, and shown that" with test_tabs {
  play(() => {
    officer = sample_officer()
    tab = officer.open_tab("/walks/goat_path")
    tab.click("Record the outcome")
    tab.click(css("label", text: "Jabari Mwangi"))
    if each(true, false) {
      dispute_the_fence(officer)
      expect becomes_true(10s, () => tab.count(css(".side-note")) == 1)
      tab.click("Save")
    } else {
      tab.set_network(:late_request(2s))
      tab.click("Save")
      dispute_the_fence(officer)
    }

    wait(10s)
    expect officer.send(Server.outcomes.versions("goat_path")).size == 1
    expect tab.texts(css(".side-note")) == ["The fence was moved"] and tab.count(css("form")) == 1
  })
}

test "an outcome is saved once, whatever the network does" with test_tabs {
  set_time_limit(120s)
  play(() => {
    officer = sample_officer()
    tab = officer.open_tab("/walks/goat_path")
    tab.click("Record the outcome")
    tab.set_network(each(:lost_request(1), :lost_reply(1), :repeat(5s)))
    tab.click("Save")
    wait(45s)
    expect tab.count(css(".saved-by")) == 1 and tab.is_visible("Correct the outcome")
  })
}
