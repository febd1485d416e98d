import calls { Seen }
import test_tabs { css }
import server/scenarios
import ../share/fraction { fraction }
import ../share/spelling { Strokes, written }
import ./helpers {
  add_tract, answer, close_as, edit_card, five_owners, grazing, holding_of, invited, lease_among,
  open_lease, propose_on, represent, roster, ruth, signed_in, take_off,
}
import ./lease { Terms }
import ./main { play }
import ./pasting
import ./shares
import ./tracts

with scenarios

test "an officer adds owners, who are listed by name, but not the same name twice" with test_tabs {
  play(() => {
    tab = signed_in("admin").open_tab("/owners")
    expect tab.has_text(css("main"), "The contact book is empty.")
    for name in ["Ben", "Ada", " ada"] {
      tab.click("Add an owner")
      tab.type("Name", name)
      tab.type("Phone", "555-0101")
      tab.click("Add owner")
    }

    expect tab.has_text(css("dialog"), "is already in the contact book")
    tab.click("Cancel")
    expect tab.texts(css(".owner-name")) == ["Ada", "Ben"]
  })
}

test "outreach staff can't add an owner" with test_tabs {
  play(() => {
    (ray, _) = invited("ray")
    expect not ray.open_tab("/owners").is_visible("Add an owner")
    expect ray.send(Server.owners.add(Card { name: "Ada" })) fails e
      and e.message == "Only a land officer can add an owner."
  })
}

test "an owner's card has their shares and their answers on every tract" with test_tabs {
  play(() => {
    creek = lease_among(five_owners)
    hay = Terms { ..grazing(), title: "Hay" }
    butte = lease_among([("Ada", "1/5"), ("Ben", "1/2")], tract: "Butte", terms: hay)
    answer(butte, "Ada", :declines)
    for name in ["Ada", "Ben"] { answer(creek, name, :agrees) }

    tab = creek.officer.open_tab("/owners")
    tab.click("Ada")
    expect tab.texts(css(".interests a")) == ["Butte", "Hay", "Creek", "Grazing"]
    expect tab.texts(css(".interests .share b")) == ["1/5", "1/3"]
    expect tab.texts(css(".stance")) == ["Declined", "Awaiting signature"]
    expect tab.texts(css(".timeline b")) == ["Grazing: Agreed", "Hay: Declined"]
  })
}

test "outreach staff correct contact details, but not a name" with test_tabs {
  play(() => {
    (id, (ray, _)) =
      (signed_in("admin").send(Server.owners.add(Card { name: "Ada" })), invited("ray"))
    expect edit_card(ray, id, card => { card.name = "Ray" }) fails e and e.kind is :forbidden
    tab = ray.open_tab("/owners/{id}")
    tab.click("Edit card")
    tab.type("Phone", "555-0199")
    tab.click("Save")
    expect tab.texts(css(".facts dd")) == ["555-0199", "Not known", "Not known"]
  })
}

test "the form says what renaming is for, and a renamed card can still be deleted" with test_tabs {
  play(() => {
    officer = signed_in("admin")
    tab = officer.open_tab("/owners/{officer.send(Server.owners.add(Card { name: "Aad" }))}")
    tab.click("Edit card")
    expect tab.has_text(css("dialog"), "Renaming is for the same person")
      and tab.has_text(css("dialog"), "An heir needs “Pass to heirs”")
    tab.type("Name", "Ada")
    tab.click("Save")
    expect tab.texts(css(".timeline b")) == ["Aad was renamed Ada"]
    tab.click("Delete card")
    tab.click("Delete")
    expect officer.send(Server.owners.list()).is_empty()
  })
}

test "a card stays while a tract, a history or a closed lease has its owner" {
  play(() => {
    lease = lease_among(five_owners)
    officer = lease.officer
    answer(lease, "Ada", :spoke)
    for name in ["Ada", "Ben", "Cal", "Dee"] {
      holding = holding_of(officer, lease.tract_id, name)
      if name == "Cal" { close_as(lease, :dropped) }
      expect officer.send(Server.owners.remove(holding.owner_id)) fails e
        and e.message.contains("has to stay")
      take_off(lease, name)
      expect (officer.send(Server.owners.remove(holding.owner_id)) fails _) == (name != "Ben")
    }
  })
}

test "a stray space doesn't put an owner on a tract twice" {
  play(() => {
    officer = signed_in("admin")
    creek = add_tract(officer, "Creek", [("Ada Elk", "1/3")])
    expect officer.send(Server.shares.add(creek, "Ada  Elk", fraction("1/3"))) fails e
      and e.message.contains("already holds 1/3")
  })
}

test "names that look alike mean one owner or one tract, wherever they're entered" {
  set_time_limit(2m)
  spellings: List<Name> = [
    "Ada O'Neil",
    "ada  o'neil",
    "Ada\u{a0}O'Neil",
    "Ada O’Neil",
    "Ada OʼNeil",
    "Ada O'Ne\u{200b}il",
  ]
  first = each(spellings)
  play(() => {
    officer = signed_in("admin")
    _ = add_tract(officer, first, [(first, "1/2")])
    for i, again in spellings {
      other = add_tract(officer, "Tract {i}", [(again, "1/4"), ("Ada ONeil", "1/4")])
      cousin = holding_of(officer, other, "Ada ONeil")
      expect officer.send(Server.owners.add(Card { name: again })) fails _
      expect edit_card(officer, cousin.owner_id, card => { card.name = again }) fails _
      expect officer.send(Server.pasting.add_all(other, "{again}, 1/4")) fails _
      expect officer.send(Server.tracts.add(state.Parcel { name: again })) fails _
      officer.send(Server.shares.pass_on(other, Seen.of(cousin), [again]))
      expect roster(officer, other) == ["{first} 1/2"]
    }
  })
}

test "an owner who is pasted with another apostrophe or spacing keeps their card and guardian"
    with test_tabs {
  play(() => {
    first = lease_among([("Pat O'Neil", "1/2"), ("J. R. Elk", "1/2")])
    represent(first, "Pat O'Neil", ruth(), "2026-11-01")
    officer = first.officer
    butte = add_tract(officer, "Butte", [])
    tab = officer.open_tab("/tracts/{butte}")
    tab.click("Paste a list")
    tab.type("Rows", "Pat O´Neil, 2/3\nJ.R. Elk, 1/3")
    scenarios.wait(1s)
    expect tab.count(
      css(".preview small", text: "Already in the contact book, and keeps that card")
    ) == 2
    tab.click("Add these owners")
    expect officer.send(Server.owners.list()).map(it => Text(it.card.name))
      == ["Pat O'Neil", "J. R. Elk"]

    lease = propose_on(officer, butte)
    tab.visit("/leases/{lease.id}/forms")
    expect tab.texts(css(".addressee")) == ["Ruth Elk", "J. R. Elk"]
    form = open_lease(lease)
    form.click("Record for Pat O'Neil")
    form.click("Agrees")
    expect form.is_visible("Yes, signed by Ruth Elk, guardian")
    tab.visit("/tracts/{butte}")
    tab.click("Add an owner")
    tab.type("Name", "Pat ONeil")
    expect not tab.is_visible("This owner is already in the contact book.")
    tab.type("Name", "PatOꞌNeil")
    expect tab.is_visible("This owner is already in the contact book.")

    again: [Name] = ["Pat OꞌNeil", "Pat O′Neil"]
    for name in again {
      expect officer.send(Server.shares.add(butte, name, fraction("1/8"))) fails e
        and e.message == "{name} already holds 2/3 of this tract."
    }
  })
}

test "a missing space is the same name, unless it's between digits, but a missing comma isn't" {
  play(() => {
    officer = signed_in("admin")
    accepted: [Name] = [
      "Sam Elk, Jr.", "Sam Elk Jr", "Ann La Pointe", "Ma'iingan", "Lot 1 12", "Lot 11 2",
    ]
    refused: [Name] = ["Sam Elk,Jr.", "Ann LaPointe", "Maꞌiingan", "Lot1  12"]
    for name in accepted {
      _ = officer.send(Server.owners.add(Card { name }))
      _ = add_tract(officer, name, [])
    }

    for name in refused {
      expect officer.send(Server.owners.add(Card { name })) fails e
        and e.message.starts_with("{name} is already in the contact book.")
      expect add_tract(officer, name, []) fails e and e.message == "Another tract has that name."
    }
  })
}

test "no other way of writing a name makes a second card or tract" (strokes: Strokes) {
  set_time_limit(2m)
  first: Name = written(strokes.map(it => (it.mark, it.first)))
  again: Name = written(strokes.map(it => (it.mark, it.second)))
  play(() => {
    officer = signed_in("admin")
    _ = add_tract(officer, first, [(first, "1/2")])
    expect add_tract(officer, again, []) fails _
    expect officer.send(Server.owners.add(Card { name: again })) fails _

    (added, pasted, inherited) = (
      add_tract(officer, "Added", [(again, "1/2")]),
      add_tract(officer, "Pasted", []),
      add_tract(officer, "Inherited", [("Ada", "1/2")]),
    )
    officer.send(Server.pasting.add_all(pasted, "{again}\t1/2"))
    ada = holding_of(officer, inherited, "Ada")
    officer.send(Server.shares.pass_on(inherited, Seen.of(ada), [again]))
    for id in [added, pasted, inherited] { expect roster(officer, id) == ["{first} 1/2"] }

    expect edit_card(officer, ada.owner_id, card => { card.name = again }) fails _
    expect officer.send(Server.owners.list()).size == 2
  })
}
