import calls
import tasks
import server/scenarios { anonymous, kill, start, wait }
import ./account { joined, signed_in }
import ./helpers {
  add_plot, add_villager, area, book, joined_as, meet_at, plan_for, ready_walk, remove_villager,
  replan, resident, sample_officer, schedule_on, sell, sheet_of, signing_up,
}
import ./main { play }
import ./scheduling { Plan }

with scenarios

test "the server accepts just the roles that it offers, which go by the land that's held" {
  play(() => {
    officer = sample_officer()
    id = schedule_on(officer, "long_acre", 20)
    expected: [(Str, List<Role>)] = [
      ("grace", [:holder]),
      ("halima", [:neighbor]),
      ("musa", [:onlooker]),
      ("kesi", [:witness, :onlooker]),
      ("simon", [:witness, :onlooker]),
    ]

    for (name, roles) in expected {
      client = resident(officer, name)
      expect sheet_of(client, id).mine?.offers == roles
      for role in Role.all {
        expect (client.send(signing_up(client, id, role)) fails _) != roles.has(role)
        client.send(Server.places.withdraw(id, role))
      }
    }
  })
}

test "not even the officer can make a holder or a neighbor the witness" {
  play(() => {
    officer = sample_officer()
    id = schedule_on(officer, "long_acre", 20)
    for name in ["grace", "halima", "musa"] {
      expect book(officer, id, name, :witness) fails e
        and e.message == "Nobody can witness for a plot that they hold or border."
    }

    expect officer.send(Server.places.candidates(id, :witness)).map(it => it.id).join(" ")
      == "chausiku daudi eshe imani jabari kesi lulu omari pendo rehema simon tumaini zawadi"
  })
}

test "a withdrawal reopens a ready walk, and that outlasts a restart" {
  play(() => {
    officer = sample_officer()
    (id, halima) = (ready_walk(officer), resident(officer, "halima"))
    expect sheet_of(officer, id).is_ready
    halima.send(Server.places.withdraw(id, :neighbor))
    kill()
    start([])
    sheet = sheet_of(officer, id)
    expect not sheet.is_ready
    expect sheet.sides.filter(side => not side.is_covered).map(side => side.beyond.id)
      == ["weavers_rest", "three_stones"]
    halima.send(signing_up(halima, id, :neighbor))
    expect sheet_of(officer, id).is_ready
  })
}

test "four people race for the last place, one gets it, and all keep their other bookings" {
  play(() => {
    officer = sample_officer()
    (wanted, other) = (
      schedule_on(officer, "long_acre", 20),
      officer.send(Server.scheduling.schedule("long_acre", plan_for(21, 8, onlooker_limit: 4))),
    )
    book(officer, wanted, "musa", :onlooker)
    racers = ["rehema", "simon", "tumaini", "zawadi"].map(name => resident(officer, name))
    for racer in racers { racer.send(signing_up(racer, other, :onlooker)) }
    call = signing_up(officer, wanted, each(Role.witness, Role.onlooker))
    simulate(only: [], () => {
      replies = tasks.map_index(racers.size, i => racers[i].post_call(call))
      expect replies.count(reply => reply.status() == 200) == 1
      expect replies.count(reply => reply.contains("No other booking has changed.")) == 3
      for i, racer in racers {
        expect (sheet_of(racer, wanted).mine?.role is not none) == (replies[i].status() == 200)
        expect sheet_of(racer, other).mine?.role == Role.onlooker
      }
    })
  })
}

// It's short, so that many more orders are tried than in the race above.
test "of two people who go for the last place at once, exactly one gets it" {
  play(() => {
    officer = signed_in("admin")
    plot_id = add_plot(officer, "Well", add_villager(officer, "Ann"), area(0, 0, 1, 1))
    id = officer.send(Server.scheduling.schedule(plot_id, plan_for(20, 8, onlooker_limit: 1)))
    (bo, cy) = (joined_as(officer, "bo", add_villager(officer, "Bo")), add_villager(officer, "Cy"))
    (seen, role) = (Seen.of(sheet_of(bo, id).appointment), each(Role.witness, Role.onlooker))
    both = [
      bo.new_call(Server.places.sign_up(seen, role, none)),
      officer.new_call(Server.places.sign_up_for(seen, role, cy)),
    ]
    simulate(only: [], () => {
      replies = tasks.map_index(2, i => both[i].send())
      expect replies.count(reply => reply.status() == 200) == 1
      expect replies.count(reply => reply.contains("No other booking has changed.")) == 1
    })
  })
}

test "an onlooker who is too late to witness is still an onlooker" {
  play(() => {
    officer = sample_officer()
    (id, kesi) = (ready_walk(officer), resident(officer, "kesi"))
    kesi.send(signing_up(kesi, id, :onlooker))
    expect kesi.send(signing_up(kesi, id, :witness)) fails e
      and e.message.starts_with("Someone else has just")
    expect sheet_of(kesi, id).mine?.role == Role.onlooker
  })
}

test "only the officer can remove or sign up someone else" {
  play(() => {
    officer = sample_officer()
    id = ready_walk(officer)
    seen = Seen.of(sheet_of(officer, id).appointment)
    removal = Server.places.take_off(id, "simon", :witness)
    for other in [resident(officer, "grace"), joined("mal")] {
      expect other.send(removal) fails e and e.kind is :forbidden
      expect other.send(Server.places.sign_up_for(seen, :onlooker, "kesi")) fails e
        and e.kind is :forbidden
    }

    expect anonymous().send(removal) fails e and e.kind is :signed_out
    expect joined("new").send(Server.places.sign_up(seen, :onlooker, none)) fails e
      and e.code == "newcomer"
    expect officer.send(Server.places.sign_up(seen, :onlooker, none)) fails e
      and e.kind is :forbidden
    officer.send(removal)
    expect sheet_of(officer, id).witness is none
  })
}

test "a screen that's out of date can't take away a newer place" {
  play(() => {
    officer = sample_officer()
    id = ready_walk(officer)
    expect officer.send(Server.places.take_off(id, "simon", :onlooker)) fails e
      and e.message == "That place has just changed to witness, so it was kept."
    expect book(officer, id, "simon", :onlooker) fails e and e.message.contains("is the witness")
    expect sheet_of(officer, id).is_ready
  })
}

test "moving a walk clears its roster, and nobody signs up for the old time" {
  play(() => {
    officer = sample_officer()
    (id, grace) = (ready_walk(officer), resident(officer, "grace"))
    for_old_time = signing_up(grace, id, :holder)
    meet_at(officer, id, "The well")
    expect sheet_of(grace, id).is_ready

    longer = Plan { ..plan_for(20, 8), meeting_place: "The well", minutes: 90 }
    new_plan = each(plan_for(21, 8), plan_for(20, 9), longer)
    replan(officer, id, _ => new_plan)
    expect grace.send(for_old_time) fails e and e.message.starts_with("That walk has been moved.")
    sheet = sheet_of(grace, id)
    expect not sheet.is_holder_coming and sheet.witness is none and not sheet.is_ready
  })
}

test "the places for onlookers can't be cut below those that are taken" {
  play(() => {
    officer = sample_officer()
    id = schedule_on(officer, "long_acre", 20)
    book(officer, id, "kesi", :onlooker)
    expect replan(officer, id, plan => Plan { ..plan, onlooker_limit: 0 }) fails e
      and e.field == "onlooker_limit"
    replan(officer, id, plan => Plan { ..plan, onlooker_limit: 1 })
    expect book(officer, id, "simon", :onlooker) fails e and e.message.starts_with("The last place")
  })
}

test "once a walk is over, nobody joins or leaves it, and it keeps the land as it was" {
  play(() => {
    officer = sample_officer()
    (id, grace) = (schedule_on(officer, "long_acre", 1, hour: 10), resident(officer, "grace"))
    book(officer, id, "simon", :witness)
    wait(2h)
    expect sheet_of(grace, id).mine?.offers.is_empty() == true
    for call in [signing_up(grace, id, :holder), Server.places.withdraw(id, :holder)] {
      expect grace.send(call) fails e and e.message == "That walk is over, so it can't be changed."
    }

    expect officer.send(Server.places.take_off(id, "simon", :witness)) fails e
      and e.kind is :invalid
    sell(officer, "long_acre", "simon")
    expect sheet_of(grace, id).plot.holder == "Grace Achieng"
  })
}

test "a witness who comes to hold land next door is released, and the walk reopens" {
  play(() => {
    officer = sample_officer()
    id = ready_walk(officer)
    sell(officer, "far_field", "simon")
    expect sheet_of(officer, id).is_ready
    sell(officer, each("windy_hill", "stony_ridge", "long_acre"), "simon")
    expect sheet_of(officer, id).witness is none and not sheet_of(officer, id).is_ready
  })
}

test "someone who holds no land stays in the register while a walk names them" {
  play(() => {
    officer = sample_officer()
    expect remove_villager(officer, "zawadi") fails e
      and e.message.ends_with("names Zawadi Temba, who has to stay in the register.")
    for id in ["old_well", "long_acre"] {
      officer.send(Server.places.take_off(id, "zawadi", :onlooker))
    }

    remove_villager(officer, "zawadi")
  })
}

test "a plot that's recorded next door gives a ready walk another side" {
  play(() => {
    officer = sample_officer()
    id = schedule_on(officer, "beehive_strip", 20)
    for (name, role) in [
      ("imani", Role.holder),
      ("faraji", :neighbor),
      ("neema", :neighbor),
      ("simon", :witness),
    ] {
      book(officer, id, name, role)
    }

    expect sheet_of(officer, id).is_ready and sheet_of(officer, id).has_open_boundary
    _ = add_plot(officer, "New Ground", "zawadi", area(19, 7, 20, 10))
    expect sheet_of(officer, id).sides.size == 3 and not sheet_of(officer, id).is_ready
  })
}

test "a sign-up that's sent again after a crash or a failing disk takes one place" {
  play(() => {
    officer = sample_officer()
    (id, kesi) = (schedule_on(officer, "long_acre", 20), resident(officer, "kesi"))
    (same_call, call) =
      (kesi.with_header("idempotency-key", "once"), signing_up(kesi, id, :onlooker))
    _ = simulate(() => same_call.post_call(call))
    same_call.send(call)
    expect sheet_of(officer, id).onlookers.map(it => it.id) == ["kesi"]
  })
}

test "the officer is offered an onlooker as the witness, but nobody on the walk as an onlooker" {
  play(() => {
    officer = sample_officer()
    id = schedule_on(officer, "long_acre", 20)
    book(officer, id, "kesi", :onlooker)
    expect officer.send(Server.places.candidates(id, :witness)).any(it => it.id == "kesi")
    book(officer, id, "simon", :witness)
    expect officer.send(Server.places.candidates(id, :onlooker)).map(it => it.id).join(" ")
      == "chausiku daudi eshe imani jabari lulu musa omari pendo rehema tumaini zawadi"
  })
}
