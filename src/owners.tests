import calls
import test_tabs { css }
import server/scenarios
import ./helpers {
  answer, close_as, edit_card, five_owners, grazing, holding_of, invited, lease_among, signed_in,
  take_off,
}
import ./lease { Terms }
import ./main { play }

with scenarios

test "an officer adds owners, who are listed by name, but not the same name twice" with test_tabs {
  play(() => {
    tab = signed_in("admin").open_tab("/owners")
    expect tab.has_text(css("main"), "The contact book is empty.")
    for name in ["Ben", "Ada", " ada"] {
      tab.click("Add an owner")
      tab.type("Name", name)
      tab.type("Phone", "555-0101")
      tab.click("Add owner")
    }

    expect tab.has_text(css("dialog"), "is already in the contact book")
    tab.click("Cancel")
    expect tab.texts(css(".owner-name")) == ["Ada", "Ben"]
  })
}

test "outreach staff can't add an owner" with test_tabs {
  play(() => {
    (ray, _) = invited("ray")
    expect not ray.open_tab("/owners").is_visible("Add an owner")
    expect ray.send(Server.owners.add(Card { name: "Ada" })) fails e
      and e.message == "Only a land officer can add an owner."
  })
}

test "an owner's card has their shares and their answers on every tract" with test_tabs {
  play(() => {
    creek = lease_among(five_owners)
    hay = Terms { ..grazing(), title: "Hay" }
    butte = lease_among([("Ada", "1/5"), ("Ben", "1/2")], tract: "Butte", terms: hay)
    answer(butte, "Ada", :declines)
    for name in ["Ada", "Ben"] { answer(creek, name, :agrees) }

    tab = creek.officer.open_tab("/owners")
    tab.click("Ada")
    expect tab.texts(css(".interests a")) == ["Butte", "Hay", "Creek", "Grazing"]
    expect tab.texts(css(".interests .share b")) == ["1/5", "1/3"]
    expect tab.texts(css(".stance")) == ["Declined", "Awaiting signature"]
    expect tab.texts(css(".timeline b")) == ["Grazing: Agreed", "Hay: Declined"]
  })
}

test "outreach staff correct contact details, but not a name" with test_tabs {
  play(() => {
    (id, (ray, _)) =
      (signed_in("admin").send(Server.owners.add(Card { name: "Ada" })), invited("ray"))
    expect edit_card(ray, id, card => { card.name = "Ray" }) fails e and e.kind is :forbidden
    tab = ray.open_tab("/owners/{id}")
    tab.click("Edit card")
    tab.type("Phone", "555-0199")
    tab.click("Save")
    expect tab.texts(css(".facts dd")) == ["555-0199", "Not known", "Not known"]
  })
}

test "the form says what renaming is for, and a renamed card can still be deleted" with test_tabs {
  play(() => {
    officer = signed_in("admin")
    tab = officer.open_tab("/owners/{officer.send(Server.owners.add(Card { name: "Aad" }))}")
    tab.click("Edit card")
    expect tab.has_text(css("dialog"), "Renaming is for the same person")
      and tab.has_text(css("dialog"), "An heir needs “Pass to heirs”")
    tab.type("Name", "Ada")
    tab.click("Save")
    expect tab.texts(css(".timeline b")) == ["Aad was renamed Ada"]
    tab.click("Delete card")
    tab.click("Delete")
    expect officer.send(Server.owners.list()).is_empty()
  })
}

test "a card stays while a tract, a history or a closed lease has its owner" {
  play(() => {
    lease = lease_among(five_owners)
    officer = lease.officer
    answer(lease, "Ada", :spoke)
    for name in ["Ada", "Ben", "Cal", "Dee"] {
      holding = holding_of(officer, lease.tract_id, name)
      if name == "Cal" { close_as(lease, :dropped) }
      expect officer.send(Server.owners.remove(holding.owner_id)) fails e
        and e.message.contains("has to stay")
      take_off(lease, name)
      expect (officer.send(Server.owners.remove(holding.owner_id)) fails _) == (name != "Ben")
    }
  })
}
