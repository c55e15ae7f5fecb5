import calls
import tasks
import test_tabs { BrowserTab, css }
import server/scenarios { becomes_true, kill, start, wait }
import ./account { signed_in }
import ./helpers {
  add_plot, add_villager, area, book, cancel_walk, meet_at, move_to_hour, plain_texts,
  remove_villager, replan, resident, sample_officer, schedule_on, sell, sheet_of, signing_up,
  telling, to_tell,
}
import ./main { play }
import ./people { invited }
import ./places
import ./scheduling { Plan }
import ./news

with scenarios

fn shown(tab: BrowserTab, selector: Str) -> List<Text> { plain_texts(tab, ".to-tell {selector}") }

test "after a walk is canceled, the Doors page says who was on it" with test_tabs {
  play(() => {
    tab = sample_officer().open_tab("/walks/old_well")
    tab.click("Change")
    tab.click("Cancel the walk")
    tab.click("Cancel it")
    tab.visit("/doors")
    for name in ["Amina", "Baraka", "Chausiku", "Halima", "Kesi", "Simon", "Zawadi"] {
      expect tab.has_text(css("main"), name)
    }
  })
}

test "a canceled walk lists those on it who can't read a message" with test_tabs {
  play(() => {
    officer = sample_officer()
    amina = resident(officer, "amina")
    cancel_walk(officer, "old_well")
    expect amina.send(Server.news.mine()).items.map(it => it.event) == [:canceled]
    entries = officer.send(Server.untold.list())
    kill()
    start([])
    expect officer.send(Server.untold.list()) == entries
    expect amina.send(Server.untold.list()) fails e and e.kind is :forbidden
    expect amina.send(Server.untold.count()) fails e and e.kind is :forbidden
    expect amina.send(telling(officer, "kesi")) fails e and e.kind is :forbidden

    tab = officer.open_tab("/doors")
    expect shown(tab, "h3") == [
      "Baraka Otieno", "Chausiku Mrema", "Halima Said", "Kesi Ndege", "Simon Kariuki",
      "Zawadi Temba",
    ]
    expect shown(tab, "li:first-child .facts span")
      == ["Last house before the baobab", "0700 555 102"]
    expect shown(tab, "strong") == List.filled(6, "Old Well")
    expect shown(tab, ".expected")
      == List.filled(6, "Expects Tue, Mar 2, 2027, 8:00 AM – 9:30 AM, at The well.")
    expect shown(tab, ".actual") == List.filled(6, "It's canceled.")
  })
}

test "a change to the land lists those who lose a place, and other changes list nobody"
    with test_tabs {
  play(() => {
    officer = sample_officer()
    expect officer.open_tab("/doors").is_visible("There's nobody to tell.")
    sell(officer, "mill_yard", "simon")
    entries = officer.send(Server.untold.list())
    officer.send(Server.places.take_off("old_well", "zawadi", :onlooker))
    replan(officer, "old_well", plan => Plan { ..plan, onlooker_limit: 5 })
    expect officer.send(Server.untold.list()) == entries

    tab = officer.open_tab("/doors")
    expect to_tell(officer) == "simon daudi daudi daudi"
    expect shown(tab, "strong") == ["Old Well", "Mango Grove", "Three Stones", "Lower Terrace"]
    expect shown(tab, ".actual")
      == List.filled(4, "The land records changed, so their place was released.")
  })
}

test "someone who leaves the register leaves the list" {
  play(() => {
    officer = sample_officer()
    for id in ["old_well", "long_acre"] { cancel_walk(officer, id) }
    others = officer.send(Server.untold.list()).filter(it => it.name != "Zawadi Temba")
    expect to_tell(officer).contains("zawadi")
    remove_villager(officer, "zawadi")
    expect officer.send(Server.untold.list()) == others
  })
}

test "an entry keeps what its person expects, until they're told or sign up again" with test_tabs {
  play(() => {
    officer = sample_officer()
    tab = officer.open_tab("/")
    expect tab.count(css("nav .badge")) == 0
    move_to_hour(officer, "three_stones", 16)
    expect to_tell(officer) == "amina daudi grace halima pendo"
    expect becomes_true(10s, () => tab.texts(css("nav .badge")) == ["5 to tell"])

    tab.visit("/doors")
    expect shown(tab, ".actual")[0]
      == "It's been moved to Tue, Mar 2, 2027, 4:00 PM – 5:30 PM. They're no longer signed up."
    tab.click("Sign up Halima Said for Three Stones")
    tab.click("Told Amina Juma about Three Stones")
    expect to_tell(officer) == "daudi grace pendo" and tab.texts(css("nav .badge")) == ["3 to tell"]
    expect tab.is_enabled("Sign up Amina Juma for Three Stones")

    cancel_walk(officer, "three_stones")
    tab.reload()
    expect shown(tab, "h3") == ["Daudi Kimaro", "Grace Achieng", "Pendo Massawe", "Halima Said"]
    expect shown(tab, ".expected")
      == List<Text>.filled(3, "Expects Tue, Mar 2, 2027, 3:00 PM – 4:30 PM, at The middle stone.")
        + ["Expects Tue, Mar 2, 2027, 4:00 PM – 5:30 PM, at The middle stone."]
    expect shown(tab, ".actual") == List.filled(4, "It's canceled.")
  })
}

test "Told is refused from a screen that missed a change, and entries go as their time ends"
    with test_tabs {
  play(() => {
    (officer, (clerk, _)) = (sample_officer(), invited("clerk", :staff))
    meet_at(officer, "lower_terrace", "The mill")
    sheet = sheet_of(officer, "lower_terrace")
    expect sheet.is_holder_coming and sheet.sides.all(side => side.is_covered)

    tab = officer.open_tab("/doors")
    tab.set_network(:late_request(2s))
    tab.click("Told Pendo Massawe about Lower Terrace")
    meet_at(clerk, "lower_terrace", "The school")
    wait(10s)
    expect tab.is_visible("That walk has changed again. Tell them what's true now.")
    expect shown(tab, "li:last-child .what p") == [
      "Expects Thu, Mar 4, 2027, 9:00 AM – 10:30 AM, at The top of the terrace path.",
      "The meeting place is now The school. They keep their place.",
    ]

    tab.close()
    wait(sheet.appointment.ends - Clock.now() - 1s)
    expect to_tell(officer) == "daudi halima kesi lulu pendo"
    wait(1s)
    expect to_tell(officer) == "" and officer.send(Server.untold.count()) == 0
  })
}

test "Told is refused after a change that was undone, a lost place, or another Told"
    with test_tabs {
  play(() => {
    officer = sample_officer()
    meet_at(officer, "old_well", "The mill")
    stale = telling(officer, "amina")
    meet_at(officer, "old_well", "The well")
    expect shown(officer.open_tab("/doors"), ".actual")[0]
      == "It was changed, and then changed back. They keep their place."
    meet_at(officer, "old_well", "The mill")
    expect officer.send(stale) fails e and e.code == "changed_elsewhere"

    with_her_place = telling(officer, "amina")
    officer.send(Server.places.take_off("old_well", "amina", :holder))
    expect officer.send(with_her_place) fails e and e.code == "changed_elsewhere"
    officer.send(telling(officer, "amina"))
    expect officer.send(stale) fails e and e.kind is :not_found
  })
}

test "an entry outlasts a walk that was brought forward" with test_tabs {
  play(() => {
    officer = sample_officer()
    move_to_hour(officer, "three_stones", 12)
    wait(29h)
    expect shown(officer.open_tab("/doors"), ".actual")[0]
      .starts_with("It's been moved to Tue, Mar 2, 2027, 12:00 PM – 1:30 PM. It's already over.")
    officer.send(telling(officer, "amina"))
    expect to_tell(officer) == "daudi grace halima pendo"
  })
}

test "getting an account or changing roles keeps an entry, and a new sign-up clears it" {
  play(() => {
    officer = sample_officer()
    book(officer, "windy_hill", "simon", :onlooker)
    meet_at(officer, "windy_hill", "The mill")
    simon = resident(officer, "simon")
    simon.send(signing_up(simon, "windy_hill", :onlooker))
    book(officer, "windy_hill", "simon", :witness)
    simon.send(Server.places.withdraw("windy_hill", :witness))
    expect to_tell(officer) == "faraji neema simon"
    simon.send(signing_up(simon, "windy_hill", :onlooker))
    expect to_tell(officer) == "faraji neema"
  })
}

test "whether Told or another officer's Cancel comes first, the person is left to be told" {
  play(() => {
    (officer, (clerk, _)) = (signed_in("admin"), invited("clerk", :staff))
    ann = add_villager(officer, "Ann")
    walk_id = schedule_on(officer, add_plot(officer, "Well", ann, area(0, 0, 1, 1)), 20)
    book(officer, walk_id, ann, :holder)
    meet_at(officer, walk_id, "The mill")
    seen = Seen.of((walk_id, officer.send(Server.scheduling.plan(walk_id))))
    both = [officer.new_call(telling(officer, ann)), clerk.new_call(Server.scheduling.cancel(seen))]
    simulate(only: [], () => {
      replies = tasks.map_index(2, i => both[i].send())
      expects = if replies[0].status() == 200 { "The mill" } else { "The gate" }
      expect officer.send(Server.untold.list()) is [left]
        and left.actual is none
        and left.expected.meeting_place == expects
    })
  })
}
