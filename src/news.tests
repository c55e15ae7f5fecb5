import calls { Seen }
import random
import test_tabs { BrowserTab, css }
import server/private_rows { Private }
import server/saved_state
import server/scenarios { TestClient, becomes_true, kill, start, wait }
import ./helpers {
  book, cancel_walk, change_plot, meet_at, move_to_day, plain_texts, plan_for, ready_walk, replan,
  resident, sample_officer, sell, signing_up, waiting_id,
}
import ./main { play }
import ./matching
import ./messages
import ./people
import ./places
import ./plots
import ./scheduling { Plan }
import ./state { Match, OldMessage }
import ./walks { Sheet }

with scenarios

fn events(client: TestClient) -> List<Event> {
  client.send(Server.news.mine()).items.map(item => item.event)
}

test "a villager is told of what the officer does to their place, in plain words" with test_tabs {
  play(() => {
    officer = sample_officer()
    simon = resident(officer, "simon")
    id = ready_walk(officer)
    tab = simon.open_tab("/")
    expect shown(tab) == [
      "The officer signed you up as the witness for Long Acre on Sat, Mar 20, 2027 at 8:00 AM, meeting at The gate.",
    ]

    meet_at(officer, id, "The well")
    tab.reload()
    expect shown(tab) == [
      "There's a new meeting place for Long Acre on Sat, Mar 20, 2027 at 8:00 AM: The well. You're signed up as the witness.",
    ]

    replan(officer, id, _ => plan_for(21, 9))
    tab.reload()
    expect shown(tab) == [
      "Long Acre is now on Sun, Mar 21, 2027, 9:00 AM – 10:00 AM, meeting at The gate. Sign up again if you can come.",
    ]

    simon.send(signing_up(simon, id, :witness))
    cancel_walk(officer, id)
    sell(officer, "mill_yard", "simon")
    officer.send(Server.places.take_off("old_well", "simon", :witness))  // He's already off.
    tab.reload()
    expect shown(tab) == [
      "The land records changed, so you no longer have your place at Old Well on Tue, Mar 2, 2027 at 8:00 AM, meeting at The well.",
      "The walk of Long Acre on Sun, Mar 21, 2027 at 9:00 AM is canceled.",
    ]

    tab.click(css(".messages li:first-child button"))
    expect shown(tab).size == 1 and shown(tab)[0].contains("canceled")
  })
}

fn shown(tab: BrowserTab) -> List<Text> { plain_texts(tab, ".messages p") }

test "only the person concerned is told, and nobody else can dismiss it" {
  play(() => {
    officer = sample_officer()
    (amina, kesi) = (resident(officer, "amina"), resident(officer, "kesi"))
    book(officer, "old_well", "kesi", :onlooker)  // She already is one.
    officer.send(Server.places.take_off("old_well", "kesi", :onlooker))
    sell(officer, "mill_yard", "simon")
    expect events(kesi) == [:taken_off] and events(amina).is_empty() and events(officer).is_empty()

    amina.send(Server.news.dismiss(Seen.of(kesi.send(Server.news.mine()).items[0])))
    expect events(kesi) == [:taken_off]
  })
}

test "someone who joins later finds no old messages" {
  play(() => {
    officer = sample_officer()
    book(officer, "old_well", "grace", :neighbor)
    expect events(resident(officer, "grace")).is_empty()
  })
}

// No mutation can make one, so this has no scene.
test "a message from an earlier release stays until it's dismissed, or the match is undone" {
  (starts, ends) = (Moment.epoch(), Moment.epoch() + 1h)
  message = OldMessage { event: :moved, plot_name: "Well", starts, ends, meeting_place: "Gate" }
  var db = State {}, tx = saved_state.fake_tx("account", starts)
  db.matches.insert("account", Match { villager_id: "bo" })
  for (owner, id) in [("bo", "1"), ("bo", "2"), ("cy", "1")] {
    db.old_messages.insert((owner, id), Private(owner, message))
  }

  dismiss_old(edit db, edit tx, "1")
  expect db.old_messages.all().keys() == [("bo", "2"), ("cy", "1")]
  messages.forget(edit db, "bo")
  expect db.old_messages.all().keys() == [("cy", "1")]
}

// ## A message keeps up with its walk

fn moved_to(day: Str) -> Text {
  "Old Well is now on {day}, 2027, 8:00 AM – 9:30 AM, meeting at The well."
}

const sign_up_again = "Sign up again if you can come."

test "a walk that's moved back, or moved and canceled, has one message, which is true"
    with test_tabs {
  play(() => {
    officer = sample_officer()
    amina = resident(officer, "amina")
    move_to_day(officer, "old_well", 9)
    move_to_day(officer, "old_well", 2)
    move_to_day(officer, "mango_grove", 10)
    cancel_walk(officer, "mango_grove")
    canceled = "The walk of Mango Grove on Wed, Mar 10, 2027 at 10:00 AM is canceled."
    tab = amina.open_tab("/")
    expect shown(tab) == [canceled, "{moved_to("Tue, Mar 2")} {sign_up_again}"]

    kill()
    start([])
    tab.reload()
    expect shown(tab) == [canceled, "{moved_to("Tue, Mar 2")} {sign_up_again}"]

    tab.close()
    wait(25h)
    expect shown(amina.open_tab("/")) == [canceled, "{moved_to("Tue, Mar 2")} It's over."]
  })
}

test "once she has signed up again, nothing asks her to" with test_tabs {
  play(() => {
    officer = sample_officer()
    amina = resident(officer, "amina")
    move_to_day(officer, "old_well", 9)
    tab = amina.open_tab("/")
    tab.click("Come as the holder: Old Well")
    expect shown(tab) == ["{moved_to("Tue, Mar 9")} You're signed up as the holder."]
  })
}

test "Got it clears what was shown, and nothing that came after it" with test_tabs {
  play(() => {
    officer = sample_officer()
    (amina, zawadi) = (resident(officer, "amina"), resident(officer, "zawadi"))
    move_to_day(officer, "old_well", 9)
    (quick, slow) = (amina.open_tab("/"), zawadi.open_tab("/"))
    quick.click(css(".messages button"))
    slow.set_network(:late_request(2s))
    slow.click(css(".messages button"))
    move_to_day(officer, "old_well", 11)
    wait(10s)
    expect shown(quick).is_empty()
    expect shown(slow) == ["{moved_to("Thu, Mar 11")} {sign_up_again}"]

    slow.click(css(".messages button"))
    expect shown(slow).is_empty()
  })
}

test "a message says that she's signed up only while she is" with test_tabs {
  play(() => {
    officer = sample_officer()
    tab = resident(officer, "grace").open_tab("/")
    book(officer, "old_well", "grace", :neighbor)
    meet_at(officer, "old_well", "The mill")
    tab.reload()
    expect shown(tab) == [
      "There's a new meeting place for Old Well on Tue, Mar 2, 2027 at 8:00 AM: The mill. You're signed up as a neighbor.",
    ]

    walk = "Old Well on Tue, Mar 2, 2027 at 8:00 AM, meeting at The mill"
    officer.send(Server.places.take_off("old_well", "grace", :neighbor))
    tab.reload()
    expect shown(tab) == ["The officer took you off {walk}."]

    book(officer, "old_well", "grace", :neighbor)
    tab.reload()
    tab.click("Withdraw: Old Well")
    tab.click("Give it up")
    expect shown(tab) == ["You no longer have a place at {walk}."]
  })
}

test "an onlooker whom the officer signed up is told of the role that he has now" with test_tabs {
  play(() => {
    officer = sample_officer()
    simon = resident(officer, "simon")
    book(officer, "three_stones", "simon", :onlooker)
    tab = simon.open_tab("/")
    tab.click("Witness instead: Three Stones")
    expect shown(tab) == [
      "You're signed up as the witness for Three Stones on Tue, Mar 2, 2027 at 3:00 PM, meeting at The middle stone.",
    ]
  })
}

test "someone who withdraws after a new meeting place is told that she has no place"
    with test_tabs {
  play(() => {
    officer = sample_officer()
    zawadi = resident(officer, "zawadi")
    meet_at(officer, "old_well", "The mill")
    tab = zawadi.open_tab("/")
    tab.click("Withdraw: Old Well")
    expect shown(tab) == [
      "There's a new meeting place for Old Well on Tue, Mar 2, 2027 at 8:00 AM: The mill. You no longer have a place on it.",
    ]
  })
}

test "a message that outlasts a deleted invitation is still true" with test_tabs {
  play(() => {
    officer = sample_officer()
    officer.send(Server.people.invite("dawdi", "dawdi@example.com", :member))
    account_id = waiting_id(officer, "dawdi")
    officer.send(Server.matching.recognize(account_id, "daudi"))
    book(officer, "old_well", "daudi", :neighbor)
    officer.send(Server.people.withdraw(account_id))
    officer.send(Server.places.take_off("old_well", "daudi", :neighbor))
    expect shown(resident(officer, "daudi").open_tab("/")) == [
      "You no longer have a place at Old Well on Tue, Mar 2, 2027 at 8:00 AM, meeting at The well.",
    ]
  })
}

test "a canceled walk has the name that it last had, in a message and for the people to tell"
    with test_tabs {
  play(() => {
    officer = sample_officer()
    amina = resident(officer, "amina")
    meet_at(officer, "old_well", "The mill")
    change_plot(officer, "old_well", was => plots.Details { ..was, name: "New Well" })
    cancel_walk(officer, "old_well")
    change_plot(officer, "old_well", was => plots.Details { ..was, name: "Deep Well" })
    expect shown(amina.open_tab("/"))
      == ["The walk of New Well on Tue, Mar 2, 2027 at 8:00 AM is canceled."]

    desk = officer.open_tab("/doors")
    expect plain_texts(desk, ".to-tell strong") == List.filled(6, "New Well")
    expect plain_texts(desk, ".to-tell .actual") == List.filled(6, "It's canceled.")
  })
}

test "news of a walk that's changed on her screen stops her first press, and not her second"
    with test_tabs {
  play(() => {
    officer = sample_officer()
    tab = resident(officer, "amina").open_tab("/")
    move_to_day(officer, "old_well", 9)
    expect becomes_true(10s, () => shown(tab).size == 1)
    move_to_day(officer, "old_well", 11)
    wait(10s)
    tab.click(css(".messages button"))
    expect shown(tab) == ["{moved_to("Thu, Mar 11")} {sign_up_again}"]
    wait(1s)
    tab.click(css(".messages button"))
    expect shown(tab).is_empty()
  })
}

test "a Got it doesn't clear a newer message that reads the same" {
  play(() => {
    officer = sample_officer()
    grace = resident(officer, "grace")
    book(officer, "old_well", "grace", :neighbor)
    late = Server.news.dismiss(Seen.of(grace.send(Server.news.mine()).items[0]))
    officer.send(Server.places.take_off("old_well", "grace", :neighbor))
    book(officer, "old_well", "grace", :neighbor)
    expect grace.send(late) fails e and e.message.starts_with("That message has just changed")
    expect events(grace) == [:signed_up(:neighbor)]
  })
}

// ## The time and the meeting place

test "a walk that's moved and meets elsewhere gives both, wherever people look" with test_tabs {
  play(() => {
    officer = sample_officer()
    (amina, grace) = (resident(officer, "amina"), resident(officer, "grace"))
    replan(officer, "old_well", plan => {
      Plan { ..plan, day: plan_for(9, 8).day, meeting_place: "The school" }
    })

    tab = amina.open_tab("/")
    expect shown(tab) == [
      "Old Well is now on Tue, Mar 9, 2027, 8:00 AM – 9:30 AM, meeting at The school. Sign up again if you can come.",
    ]
    expect plain_texts(tab, ".walk-card:last-child :is(h3, .muted)")
      == ["Old Well", "Tue, Mar 9, 2027 · 8:00 AM – 9:30 AM", "The school"]
    expect events(grace).is_empty()

    desk = officer.open_tab("/doors")
    expect plain_texts(
      desk,
      `.door li:has([aria-label="Sign up Baraka Otieno for Old Well"]) small`,
    ) == ["Tue, Mar 9, 2027 at 8:00 AM, meeting at The school"]
  })
}

test "a sign-up is accepted from a screen that had the old meeting place" with test_tabs {
  play(() => {
    officer = sample_officer()
    tab = resident(officer, "grace").open_tab("/")
    card = ".walk-card:first-child :is(h3, .meeting-place, .going)"
    tab.set_network(:late_request(2s))
    tab.click("Come as a neighbor: Old Well")
    expect plain_texts(tab, card) == ["Old Well", "The well"]
    meet_at(officer, "old_well", "The mill")
    wait(10s)
    expect plain_texts(tab, card) == ["Old Well", "The mill", "You're coming as a neighbor."]
    expect shown(tab).is_empty()
  })
}

// Each of these elements that names a walk's plot has to give its day, its time and where it meets.
fn check_told_where(tab: BrowserTab, selector: Str, sheets: [Sheet]) {
  found = plain_texts(tab, selector)
  expect found.any(text => sheets.any(sheet => text.contains(sheet.plot.name)))
  for text in found {
    for sheet in sheets {
      if not text.contains(sheet.plot.name) { continue }
      When { day, from, .. } = sheet.when
      expect text.contains(" {day.day}, 2027") and text.contains("{(from.hour + 11) % 12 + 1}:00 ")
      expect text.contains(sheet.meeting_place)
    }
  }
}

// It looks for buttons, and not for today's lists, so that it covers one that's added later.
test "whatever has changed, nobody acts on a walk without being shown where and when it is"
    with test_tabs {
  set_time_limit(120s)
  seed = each(0..8)  // Each run takes seconds in a browser, and draws a change for six walks.
  play(() => {
    var rng = random.new(seed)
    officer = sample_officer()
    halima = resident(officer, "halima")
    book(officer, "windy_hill", "halima", :onlooker)
    officer.send(Server.places.take_off("long_acre", "halima", :neighbor))
    for i, sheet in officer.send(Server.walks.upcoming()).sheets {
      (is_moved, is_elsewhere) = (rng.below(2) == 0, rng.below(2) == 0)
      replan(officer, sheet.id, plan => Plan {
        ..plan,
        day: if is_moved { plan_for(10 + i, 8).day } else { plan.day },
        meeting_place: if is_elsewhere { "Stone {i}" } else { plan.meeting_place },
      })
    }

    sheets = officer.send(Server.walks.upcoming()).sheets
    (phone, desk) = (halima.open_tab("/"), officer.open_tab("/doors"))
    for tab in [phone, desk] {
      check_told_where(tab, "li:has(button):not(:has(li))", sheets)
    }

    sheet = sheets.first_where(it => it.witness is none) else never
    for address in ["/doors", "/walks/{sheet.id}"] {
      desk.visit(address)
      desk.click("Find a witness: {sheet.plot.name}")
      check_told_where(desk, "dialog", [sheet])
    }

    phone.visit("/walks/{sheet.id}")
    check_told_where(phone, "main > header", [sheet])
  })
}
