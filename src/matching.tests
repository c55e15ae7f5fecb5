import test_tabs { css }
import server/scenarios { becomes_true }
import ./account { joined, signed_in }
import ./helpers {
  add_villager, joined_as, ready_walk, sample_officer, sheet_of, signing_up, waiting_id,
}
import ./main { play }
import ./people { invited }
import ./places
import ./roster

test "a newcomer waits until the officer finds them in the register" with scenarios, test_tabs {
  play(() => {
    officer = signed_in("admin")
    _ = add_villager(officer, "Amina Juma")
    phone = joined("mina").open_tab("/")
    expect phone.is_visible("Nearly there")

    desk = officer.open_tab("/")
    desk.click("1 new account is waiting to be matched")
    desk.type("Who is mina?", "Amina Juma")
    desk.click("Match mina@example.com")
    expect becomes_true(15s, () => phone.is_visible("Amina Juma"))
    expect not desk.is_visible("Waiting to be matched")
    expect desk.has_text(css("tbody"), "mina@example.com")

    desk.click("Edit Amina Juma")
    desk.click("That isn't them")
    desk.click("Undo the match")
    expect becomes_true(15s, () => phone.is_visible("Nearly there"))
  })
}

test "a newcomer who isn't in the register can be added to it" with scenarios, test_tabs {
  play(() => {
    bo = joined("bo")
    desk = signed_in("admin").open_tab("/villagers")
    desk.click("Add bo@example.com as new")
    expect desk.texts(css("tbody td")) == ["bo", "", "", "bo@example.com", "Edit"]
    expect bo.send(Server.matching.me()).villager_id is not none
  })
}

test "nobody matches themselves, and a villager has one account" with scenarios {
  play(() => {
    (officer, mal) = (signed_in("admin"), joined("mal"))
    amina = add_villager(officer, "Amina")
    as_amina = Server.matching.recognize(waiting_id(officer, "mal"), amina)
    expect mal.send(as_amina) fails e and e.kind is :forbidden

    _ = joined_as(officer, "amina", amina)
    expect officer.send(as_amina) fails e and e.message == "Amina already has an account."
    expect officer.send(Server.matching.unmatch(amina, "mal@example.com")) fails e
      and e.message == "They've just been matched to another account."
    expect mal.send(Server.matching.me()) fails e and e.code == "newcomer"
  })
}

test "a holder who was matched to the wrong name doesn't stay her own walk's witness"
    with scenarios {
  play(() => {
    officer = sample_officer()
    id = ready_walk(officer)
    officer.send(Server.places.take_off(id, "simon", :witness))
    grace = joined_as(officer, "grace", "simon")
    grace.send(signing_up(grace, id, :witness))

    officer.send(Server.matching.unmatch("simon", "grace@example.com"))
    officer.send(Server.matching.recognize(waiting_id(officer, "grace"), "grace"))
    sheet = sheet_of(grace, id)
    expect sheet.mine?.role == roster.Role.holder and sheet.witness is none and not sheet.is_ready
  })
}

test "deleting an invitation keeps the places that the officer gave its villager" with scenarios {
  play(() => {
    officer = sample_officer()
    officer.send(Server.people.invite("simon", "simon@example.com", :member))
    account_id = waiting_id(officer, "simon")
    officer.send(Server.matching.recognize(account_id, "simon"))
    officer.send(Server.people.withdraw(account_id))
    expect sheet_of(officer, "old_well").witness?.id == "simon"
  })
}

test "officers and disabled accounts aren't listed as waiting" with scenarios {
  play(() => {
    (officer, _, (_, left_id), _) =
      (signed_in("admin"), invited("clerk", :staff), invited("left"), joined("bo"))
    officer.send(Server.people.set_disabled(left_id, true))
    expect officer.send(Server.matching.newcomers()).map(it => it.name) == ["bo"]
  })
}

test "an old screen can't match a disabled account to someone who has places" with scenarios {
  play(() => {
    (officer, (_, account_id)) = (sample_officer(), invited("daudi"))
    officer.send(Server.people.set_disabled(account_id, true))
    expect officer.send(Server.matching.recognize(account_id, "daudi")) fails e
      and e.message == "That account has been disabled."
  })
}
