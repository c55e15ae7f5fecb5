import test_tabs { css }
import server/scenarios { anonymous }
import ../share/spelling { having }
import ./account { joined, signed_in }
import ./helpers { add_villager, area }
import ./main { play }
import ./plots
import ./people

test "a new server's register is empty, and only an officer can read it" with scenarios {
  play(() => {
    expect signed_in("admin").send(Server.villagers.list()).is_empty()
    expect joined("ann").send(Server.villagers.list()) fails e and e.kind is :forbidden
    expect anonymous().send(Server.villagers.list()) fails e and e.kind is :signed_out
  })
}

test "an officer adds, edits and removes a villager" with scenarios, test_tabs {
  play(() => {
    tab = signed_in("admin").open_tab("/villagers")
    expect tab.is_visible("Nobody is in the register yet.")
    tab.click("Add a villager")
    tab.type("Name", "Amina")
    tab.type("Where to find them", "By the mill")
    tab.click("Add")

    tab.click("Edit Amina")
    tab.type("Phone", "0712")
    tab.click("Save")
    expect tab.texts(css("tbody td")) == ["Amina", "By the mill", "0712", "None", "Edit"]

    tab.click("Edit Amina")
    tab.click("Remove…")
    tab.click("Remove")
    expect tab.is_visible("Nobody is in the register yet.")
  })
}

test "no two villagers have the same name, however it's typed" with scenarios {
  play(() => {
    officer = signed_in("admin")
    _ = add_villager(officer, "Amina Juma")
    bo = Details { name: "Bo" }
    bo_id = officer.send(Server.villagers.add(bo))
    twin = Details { name: each(" amina  JUMA", "Amina\u{a0}Juma", "Amina Juma\u{200b}") }
    expect officer.send(Server.villagers.add(twin)) fails e
      and e.message.starts_with("Amina Juma is already")
    expect officer.send(Server.villagers.update(bo_id, Edit.of(bo, twin))) fails e
      and e.field == "name"
  })
}

test "a name that would show as nothing is refused" with scenarios {
  play(() => {
    nameless = Details { name: each("\u{2800}", "\u{202a}\u{202c}") }
    expect signed_in("admin").send(Server.villagers.add(nameless)) fails e and e.field == "name"
  })
}

test "a name that's spelled backwards and turned round by a hidden mark is refused" with scenarios {
  play(() => {
    officer = signed_in("admin")
    _ = add_villager(officer, "Amina Juma")
    twin = Details { name: "\u{202e}amuJ animA" }  // A page shows this as Amina Juma.
    expect officer.send(Server.villagers.add(twin)) fails e and e.field == "name"
  })
}

test "wherever a name is entered, it can't have a mark that changes its order" with scenarios {
  play(() => {
    (officer, marks) = (signed_in("admin"), having("Bidi_Control"))
    ann = add_villager(officer, "Ann")
    expect marks.size == 12
    turned = ['\u{202b}', '\u{202d}', '\u{202e}', '\u{2067}'].map(mark => "{mark}Bo Cy")
    for name in turned + marks.map(mark => "Bo{mark} Cy") {
      replies = [
        officer.post_call(Server.villagers.add(Details { name })),
        officer.post_call(Server.plots.record(plots.Details {
          name,
          holder_id: ann,
          area: area(0, 0, 1, 1),
        })),
        officer.post_call(Server.people.invite(name, "bo@example.com", :member)),
        anonymous().post_call(Server.account.join(name, "bo@example.com", "a-password", none)),
      ]

      expect replies.all(reply => reply.status() == 400 and reply.text_at("field") == "name")
    }

    // Phones put these around a name that's copied, and they change nothing.
    for name in ["\u{202a}Di\u{202c}", "\u{2068}Ed\u{2069}", "\u{200e}Flo", "أمينة جمعة"] {
      expect add_villager(officer, name) succeeds
    }
  })
}
