import calls { Seen }
import test_tabs { css }
import server/scenarios
import ../share/fraction { fraction }
import ./account { signed_in }
import ./closing { close_as }
import ./lease { Terms }
import ./leases { day, grazing, Proposal, propose_grazing }
import ./main { play }
import ./pasting
import ./people { invited }
import ./shares
import ./standings { answer }
import ./tracts { add_tract, holding_of }

with scenarios

test "an officer adds owners, who are listed by name, but not the same name twice" with test_tabs {
  play(() => {
    tab = signed_in("admin").open_tab("/owners")
    expect tab.has_text(css("main"), "The contact book is empty.")
    for name in ["Ben", "Ada", " ada"] {
      tab.click("Add an owner")
      tab.type("Name", name)
      tab.type("Phone", "555-0101")
      tab.click("Add owner")
    }

    expect tab.has_text(css("dialog"), "is already in the contact book")
    tab.click("Cancel")
    expect tab.texts(css(".owner-name")) == ["Ada", "Ben"]
  })
}

test "outreach staff can't add an owner" with test_tabs {
  play(() => {
    (ray, _) = invited("ray")
    expect not ray.open_tab("/owners").is_visible("Add an owner")
    expect ray.send(Server.owners.add(Card { name: "Ada" })) fails e
      and e.message == "Only a land officer can add an owner."
  })
}

test "an owner's card has their shares and their answers on every tract" with test_tabs {
  play(() => {
    creek = propose_grazing()
    officer = creek.officer
    tract_id = add_tract(officer, "Butte", [("Ada", "1/5"), ("Ben", "1/2")])
    id = officer.send(
      Server.leases.propose(tract_id, Terms { ..grazing(), title: "Hay" }, day("02-01"))
    )
    answer(Proposal { officer, tract_id, id }, :declines, ["Ada"])
    answer(creek, :agrees, ["Ada", "Ben"])

    tab = officer.open_tab("/owners")
    tab.click("Ada")
    expect tab.texts(css(".interests a")) == ["Butte", "Hay", "Creek", "Grazing"]
    expect tab.texts(css(".interests .share b")) == ["1/5", "1/3"]
    expect tab.texts(css(".stance")) == ["Declined", "Awaiting signature"]
    expect tab.texts(css(".timeline b")) == ["Grazing: Agreed", "Hay: Declined"]
  })
}

test "outreach staff correct contact details, but not a name" with test_tabs {
  play(() => {
    (id, (ray, _)) =
      (signed_in("admin").send(Server.owners.add(Card { name: "Ada" })), invited("ray"))
    expect ray.send(
      Server.owners.update(id, Edit.of(Card { name: "Ada" }, Card { name: "Ray" }))
    ) fails e and e.kind is :forbidden
    tab = ray.open_tab("/owners/{id}")
    tab.click("Edit card")
    tab.type("Phone", "555-0199")
    tab.click("Save")
    expect tab.texts(css(".facts dd")) == ["555-0199", "Not known", "Not known"]
  })
}

test "the form says what renaming is for, and a renamed card can still be deleted" with test_tabs {
  play(() => {
    officer = signed_in("admin")
    tab = officer.open_tab("/owners/{officer.send(Server.owners.add(Card { name: "Aad" }))}")
    tab.click("Edit card")
    expect tab.has_text(css("dialog"), "Renaming is for the same person")
      and tab.has_text(css("dialog"), "An heir needs “Pass to heirs”")
    tab.type("Name", "Ada")
    tab.click("Save")
    expect tab.texts(css(".timeline b")) == ["Aad was renamed Ada"]
    tab.click("Delete card")
    tab.click("Delete")
    expect officer.send(Server.owners.list()).is_empty()
  })
}

test "a card stays while a tract, a history or a closed lease has its owner" {
  play(() => {
    lease = propose_grazing()
    officer = lease.officer
    answer(lease, :spoke, ["Ada"])
    for name in ["Ada", "Ben", "Cal", "Dee"] {
      holding = holding_of(officer, lease.tract_id, name)
      if name == "Cal" { close_as(lease, :dropped) }
      expect officer.send(Server.owners.remove(holding.owner_id)) fails e
        and e.message.contains("has to stay")
      officer.send(Server.shares.remove(lease.tract_id, Seen.of(holding)))
      expect (officer.send(Server.owners.remove(holding.owner_id)) fails _) == (name != "Ben")
    }
  })
}

test "a stray space doesn't put an owner on a tract twice" {
  play(() => {
    officer = signed_in("admin")
    creek = add_tract(officer, "Creek", [("Ada Elk", "1/3")])
    expect officer.send(Server.shares.add(creek, "Ada  Elk", fraction("1/3"))) fails e
      and e.message.contains("already holds 1/3")
  })
}

test "names that look alike mean one owner or one tract, wherever they're entered" {
  set_time_limit(2m)
  spellings: List<Name> = [
    "Ada O'Neil",
    "ada  o'neil",
    "Ada\u{a0}O'Neil",
    "Ada O’Neil",
    "Ada OʼNeil",
    "Ada O'Ne\u{200b}il",
  ]
  first = each(spellings)
  play(() => {
    officer = signed_in("admin")
    _ = add_tract(officer, first, [(first, "1/2")])
    for i, again in spellings {
      other = add_tract(officer, "Tract {i}", [(again, "1/4"), ("Ada ONeil", "1/4")])
      cousin = holding_of(officer, other, "Ada ONeil")
      renaming = Edit.of(Card { name: "Ada ONeil" }, Card { name: again })
      expect officer.send(Server.owners.add(Card { name: again })) fails _
      expect officer.send(Server.owners.update(cousin.owner_id, renaming)) fails _
      expect officer.send(Server.pasting.add_all(other, "{again}, 1/4")) fails _
      expect officer.send(Server.tracts.add(state.Parcel { name: again })) fails _
      officer.send(Server.shares.pass_on(other, Seen.of(cousin), [again]))
      expect tracts.roster(officer, other) == ["{first} 1/2"]
    }
  })
}
