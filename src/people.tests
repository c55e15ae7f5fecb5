import tasks
import test_tabs { css }
import server/scenarios { TestClient, anonymous, checkpoint }
import ./account { mailed_code, signed_in }
import ./helpers {
  add_plot, add_villager, area, book, cancel_walk, joined_as, resident, sample_officer, schedule_on,
  sheet_of, signing_up, to_tell,
}
import ./main { play }
import ./doors
import ./people
import ./reset
import ./roles { AccountRole }

// Returns someone whom the admin has invited, and their account's id.
pub fn invited(name: Str, role: AccountRole = :member) -> (TestClient, Text) {
  (admin, since) = (signed_in("admin"), checkpoint())
  admin.send(Server.people.invite(name, "{name}@example.com", role))
  anonymous().send(Server.reset.set_password(mailed_code(name, since), "a-password"))
  (signed_in(name), id_of(admin, name))
}

pub fn id_of(staff: TestClient, name: Str) -> Text {
  everyone = staff.send(Server.people.list())
  copy (everyone.first_where(it => it.email == "{name}@example.com") else panic("not listed")).id
}

test "an admin invites someone as staff, demotes them, and disables them"
    with scenarios, test_tabs {
  play(() => {
    (office, since) = (signed_in("admin").open_tab("/account"), checkpoint())
    office.click("All accounts")
    office.type("Their name", "ann")
    office.type("Their email", "ann@example.com")
    office.type("Their role", "staff")
    office.click("Invite")
    anonymous().send(Server.reset.set_password(mailed_code("ann", since), "a-password"))

    ann = signed_in("ann")
    expect ann.send(Server.people.list()).size == 2
    office.click("Make ann@example.com villager")
    expect ann.send(Server.people.list()) fails e and e.kind is :forbidden
    office.click("Disable ann@example.com")
    expect ann.send(Server.people.list()) fails e and e.kind is :signed_out
  })
}

test "staff can't give a role, or change their equals or an admin" with scenarios {
  play(() => {
    ((ann, _), _) = (invited("ann", :staff), invited("bo", :staff))
    inviting = Server.people.invite("cy", "cy@example.com", :staff)
    expect ann.send(inviting) fails e and e.kind is :forbidden
    for person in ann.send(Server.people.list()) {
      expect ann.send(Server.people.set_disabled(person.id, true)) fails e and e.kind is :forbidden
    }
  })
}

test "an admin can disable another, even the first, but not themselves" with scenarios {
  play(() => {
    ((ann, ann_id), first) = (invited("ann", :admin), signed_in("admin"))
    ann.send(Server.people.set_disabled(id_of(ann, "admin"), true))
    expect first.send(Server.people.list()) fails e and e.kind is :signed_out
    expect ann.send(Server.people.set_disabled(ann_id, true)) fails e and e.kind is :forbidden
  })
}

test "disabling an account reopens its walks, and enabling it gives no place back" with scenarios {
  play(() => {
    officer = sample_officer()
    (grace, daudi) = (resident(officer, "grace"), resident(officer, "daudi"))
    grace.send(signing_up(grace, "old_well", :neighbor))
    daudi.send(signing_up(daudi, "old_well", :neighbor))
    expect ["old_well", "mango_grove"].all(id => sheet_of(officer, id).is_ready)
    reed_bed = sheet_of(officer, "reed_bed")

    officer.send(Server.people.set_disabled(id_of(officer, "daudi"), true))
    expect ["old_well", "mango_grove"].all(id => not sheet_of(officer, id).is_ready)
    his_walks: List<Text> = ["old_well", "mango_grove", "three_stones", "lower_terrace"]
    door = officer.send(Server.doors.list()).first_where(it => it.villager_id == "daudi")
    expect door?.errands.map(it => it.appointment.walk_id) == his_walks
    expect sheet_of(officer, "reed_bed") == reed_bed and to_tell(officer) == ""

    officer.send(Server.people.set_disabled(id_of(officer, "daudi"), false))
    returned = signed_in("daudi")
    expect sheet_of(returned, "reed_bed").mine?.role is some(:neighbor)
    for id in his_walks {
      expect sheet_of(returned, id).mine is some(mine)
        and mine.role is none
        and mine.offers == [:neighbor]
    }
  })
}

test "the officer is asked before a Disable takes someone off their walks"
    with scenarios, test_tabs {
  play(() => {
    officer = sample_officer()
    (_, tab) = (resident(officer, "daudi"), officer.open_tab("/people"))
    tab.click("Disable daudi@example.com")
    expect tab.has_text(css("dialog"), "Daudi Kimaro will be taken off every walk that isn't over.")
    tab.click("Cancel")
    expect sheet_of(officer, "mango_grove").is_ready

    tab.click("Disable daudi@example.com")
    tab.click("Disable the account")
    expect not sheet_of(officer, "mango_grove").is_ready
    tab.click("Enable daudi@example.com")
    expect signed_in("daudi").send(Server.account.my_name()) == "Daudi Kimaro"
  })
}

test "a second Disable keeps a place that the officer has given since the first" with scenarios {
  play(() => {
    officer = sample_officer()
    _ = resident(officer, "daudi")
    disabling = Server.people.set_disabled(id_of(officer, "daudi"), true)
    officer.send(disabling)
    book(officer, "mango_grove", "daudi", :neighbor)
    expect sheet_of(officer, "mango_grove").is_ready
    officer.send(disabling)
    expect sheet_of(officer, "mango_grove").is_ready

    cancel_walk(officer, "mango_grove")
    expect to_tell(officer) == "amina baraka chausiku daudi eshe jabari kesi rehema tumaini"
  })
}

test "someone who signs up just as their account is disabled is left with no place" with scenarios {
  play(() => {
    officer = signed_in("admin")
    ann_id = add_villager(officer, "Ann")
    walk_id = schedule_on(officer, add_plot(officer, "Well", ann_id, area(0, 0, 1, 1)), 20)
    ann = joined_as(officer, "ann", ann_id)
    both = [
      ann.new_call(signing_up(ann, walk_id, :holder)),
      officer.new_call(Server.people.set_disabled(id_of(officer, "ann"), true)),
    ]
    simulate(only: [], () => {
      replies = tasks.map_index(2, i => both[i].send())
      expect replies[0].status() is 200 | 401 and replies[1].status() == 200
    })

    expect not sheet_of(officer, walk_id).is_holder_coming
  })
}
