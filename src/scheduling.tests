import test_tabs { css }
import server/scenarios { wait }
import ./helpers {
  cancel_walk, plan_for, remove_plot, replan, resident, sample_officer, schedule_on,
}
import ./main { play }
import ./walks
import ./plots

test "a walk is scheduled for a time that's still to come, and is free" with scenarios {
  play(() => {
    officer = sample_officer()
    expect schedule_on(officer, "old_well", 1, hour: 9) fails e
      and e.message == "That time has already passed."
    id = schedule_on(officer, "old_well", 20)
    expect officer.send(Server.scheduling.plan(id)) == plan_for(20, 8)

    long = Plan { ..plan_for(20, 7), minutes: 61 }
    expect officer.send(Server.scheduling.schedule("reed_bed", long)) fails e
      and e.message == "Old Well is being walked from 08:00 to 09:00."
    for hour in [7, 9] { _ = schedule_on(officer, "reed_bed", 20, hour: hour) }
    replan(officer, id, plan => Plan { ..plan, minutes: 30 })
  })
}

test "a walk moves to the past when it ends, and then can't be changed or canceled" with scenarios {
  play(() => {
    officer = sample_officer()
    (id, plan) = (schedule_on(officer, "old_well", 1, hour: 10), plan_for(1, 10))
    wait(90m)
    expect officer.send(Server.walks.upcoming()).sheets[0].id == id
    wait(30m)
    expect officer.send(Server.walks.upcoming()).sheets.all(sheet => sheet.id != id)
    expect officer.send(Server.walks.past(none)).sheets[0].id == id
    over = "That walk is over, so it can't be changed."
    expect officer.send(Server.scheduling.update(id, Edit.of(plan, plan_for(20, 8)))) fails e
      and e.message == over
    expect officer.send(Server.scheduling.cancel(Seen.of((id, plan)))) fails e and e.message == over
  })
}

test "a plot can't be removed until its walk is canceled" with scenarios {
  play(() => {
    officer = sample_officer()
    id = schedule_on(officer, "far_field", 20)
    expect remove_plot(officer, "far_field") fails e
      and e.message == "Far Field has a walk to come. Cancel that first."
    cancel_walk(officer, id)
    remove_plot(officer, "far_field")
    expect officer.send(Server.walks.one(id)) fails e
      and e.message == "That walk has been canceled."
  })
}

test "the officer schedules a walk, is told of a clash, and cancels it" with scenarios, test_tabs {
  play(() => {
    officer = sample_officer()
    tab = officer.open_tab("/")
    tab.click("Schedule a walk")
    tab.type("Plot", "Far Field")
    tab.type("Where to meet", "The shed")
    tab.click("Schedule")
    expect tab.is_visible("Old Well is being walked from 08:00 to 09:30.")
    tab.type("Day", "2027-03-20")
    tab.click("Schedule")
    expect tab.texts(css("h1")) == ["Far Field"] and tab.is_visible("Saturday, March 20, 2027")
    expect tab.is_visible(
      "Waiting for Omari Bakari, Halima Said, Neema Shayo, Lulu Hassan, and a witness."
    )

    tab.click("Change")
    tab.click("Cancel the walk")
    tab.click("Cancel it")
    expect tab.address() == "/" and tab.is_visible("All (6)")
  })
}

test "the officer is warned before a new time clears the roster" with scenarios, test_tabs {
  play(() => {
    tab = sample_officer().open_tab("/walks/mango_grove")
    warning = "A new time clears the roster, and everyone has to sign up again."
    tab.click("Change")
    tab.type("Onlookers", "5")
    expect not tab.is_visible(warning)
    tab.click("Save")
    expect tab.is_visible("Ready") and tab.is_visible("1 of 5 places taken")

    tab.click("Change")
    tab.type("Starts at", "12:00")
    expect tab.is_visible(warning)
    tab.click("Save")
    expect tab.is_visible("Not ready") and tab.count(css(".roster .covered")) == 0
  })
}

test "a villager isn't offered the officer's tools, and is refused them" with scenarios, test_tabs {
  play(() => {
    officer = sample_officer()
    (amina, id, plan) =
      (resident(officer, "amina"), schedule_on(officer, "old_well", 20), plan_for(20, 8))
    tab = amina.open_tab("/")
    expect tab.texts(css("nav a")) == ["Walks", "Village"] and not tab.is_visible("Schedule a walk")
    tab.visit("/walks/{id}")
    expect not tab.is_visible("Change")
    tab.visit(each("/doors", "/villagers", "/village/new"))
    expect tab.is_visible("Go to the walks")

    plot = officer.send(Server.plots.details("old_well"))
    replies = [
      amina.post_call(Server.scheduling.schedule("old_well", plan_for(21, 8))),
      amina.post_call(Server.scheduling.update(id, Edit.of(plan, plan))),
      amina.post_call(Server.scheduling.cancel(Seen.of((id, plan)))),
      amina.post_call(Server.plots.record(plot)),
      amina.post_call(Server.plots.update("old_well", Edit.of(plot, plot))),
    ]

    expect replies.all(reply => reply.status() == 403)
  })
}

test "a mistyped year is refused" with scenarios {
  play(() => {
    officer = sample_officer()
    last_day = time.Date.of(each(2029, 9999), 12, 31) else never
    plan = Plan { ..plan_for(20, 23), day: last_day, minutes: 480 }
    expect officer.send(Server.scheduling.schedule("old_well", plan)) fails e
      and e.message.ends_with("Check the year.")
    expect officer.send(Server.walks.upcoming()).sheets.size == 6
  })
}

test "a walk next year doesn't look as if it were tomorrow" with scenarios, test_tabs {
  play(() => {
    officer = sample_officer()
    plan = Plan { ..plan_for(2, 8), day: time.Date.of(2028, 3, 2) else never }
    _ = officer.send(Server.scheduling.schedule("far_field", plan))
    tab = officer.open_tab("/")
    expect tab.has_text(css(".walk-card:last-child .muted"), "Mar 2, 2028")
    tab.visit("/doors")
    expect tab.has_text(css(".door:last-child small"), "Mar 2, 2028")
    expect tab.has_text(css(".unwitnessed li:last-child small"), "Mar 2, 2028")
  })
}

test "the second page of past walks starts where the first one ends" with scenarios {
  play(() => {
    officer = sample_officer()
    ids = List.filled_by(20, hour => schedule_on(officer, "old_well", 10, hour: hour))
    wait(240h)
    first = officer.send(Server.walks.past(none))
    expect first.sheets.size == 24 and first.sheets[0].id == ids[19]
    second = officer.send(Server.walks.past(first.next))
    expect second.sheets.map(it => it.id) == ["mango_grove", "old_well", "goat_path", "reed_bed"]
      and second.next is none
  })
}
