// Which names mean the same owner or tract, wherever they're entered.
import calls { Seen }
import test_tabs { css }
import server/scenarios
import ../share/fraction { fraction }
import ../share/spelling { Strokes, written }
import ./helpers {
  add_tract, edit_card, holding_of, lease_among, open_lease, propose_on, represent, roster, ruth,
  signed_in,
}
import ./main { play }
import ./owners { Card }
import ./pasting
import ./shares
import ./state { Parcel }
import ./texts { Name }
import ./tracts

with scenarios

test "a stray space doesn't put an owner on a tract twice" {
  play(() => {
    officer = signed_in("admin")
    creek = add_tract(officer, "Creek", [("Ada Elk", "1/3")])
    expect officer.send(Server.shares.add(creek, "Ada  Elk", fraction("1/3"))) fails e
      and e.message.contains("already holds 1/3")
  })
}

test "names that look alike mean one owner or one tract, wherever they're entered" {
  set_time_limit(2m)
  spellings: List<Name> = [
    "Ada O'Neil",
    "ada  o'neil",
    "Ada\u{a0}O'Neil",
    "Ada O’Neil",
    "Ada OʼNeil",
    "Ada O'Ne\u{200b}il",
  ]
  first = each(spellings)
  play(() => {
    officer = signed_in("admin")
    _ = add_tract(officer, first, [(first, "1/2")])
    for i, again in spellings {
      other = add_tract(officer, "Tract {i}", [(again, "1/4"), ("Ada ONeil", "1/4")])
      cousin = holding_of(officer, other, "Ada ONeil")
      expect officer.send(Server.owners.add(Card { name: again })) fails _
      expect edit_card(officer, cousin.owner_id, card => { card.name = again }) fails _
      expect officer.send(Server.pasting.add_all(other, "{again}, 1/4")) fails _
      expect officer.send(Server.tracts.add(Parcel { name: again })) fails _
      officer.send(Server.shares.pass_on(other, Seen.of(cousin), [again]))
      expect roster(officer, other) == ["{first} 1/2"]
    }
  })
}

test "an owner who is pasted with another apostrophe or spacing keeps their card and guardian"
    with test_tabs {
  play(() => {
    first = lease_among([("Pat O'Neil", "1/2"), ("J. R. Elk", "1/2")])
    represent(first, "Pat O'Neil", ruth(), "2026-11-01")
    officer = first.officer
    butte = add_tract(officer, "Butte", [])
    tab = officer.open_tab("/tracts/{butte}")
    tab.click("Paste a list")
    tab.type("Rows", "Pat O´Neil, 2/3\nJ.R. Elk, 1/3")
    scenarios.wait(1s)
    expect tab.count(
      css(".preview small", text: "Already in the contact book, and keeps that card")
    ) == 2
    tab.click("Add these owners")
    expect officer.send(Server.owners.list()).map(it => Text(it.card.name))
      == ["Pat O'Neil", "J. R. Elk"]

    lease = propose_on(officer, butte)
    tab.visit("/leases/{lease.id}/forms")
    expect tab.texts(css(".addressee")) == ["Ruth Elk", "J. R. Elk"]
    form = open_lease(lease)
    form.click("Record for Pat O'Neil")
    form.click("Agrees")
    expect form.is_visible("Yes, signed by Ruth Elk, guardian")
    tab.visit("/tracts/{butte}")
    tab.click("Add an owner")
    tab.type("Name", "Pat ONeil")
    expect not tab.is_visible("This owner is already in the contact book.")
    tab.type("Name", "PatOꞌNeil")
    expect tab.is_visible("This owner is already in the contact book.")

    again: [Name] = ["Pat OꞌNeil", "Pat O′Neil"]
    for name in again {
      expect officer.send(Server.shares.add(butte, name, fraction("1/8"))) fails e
        and e.message == "{name} already holds 2/3 of this tract."
    }
  })
}

test "a missing space is the same name, unless it's between digits, but a missing comma isn't" {
  play(() => {
    officer = signed_in("admin")
    accepted: [Name] = [
      "Sam Elk, Jr.", "Sam Elk Jr", "Ann La Pointe", "Ma'iingan", "Lot 1 12", "Lot 11 2",
    ]
    refused: [Name] = ["Sam Elk,Jr.", "Ann LaPointe", "Maꞌiingan", "Lot1  12"]
    for name in accepted {
      _ = officer.send(Server.owners.add(Card { name }))
      _ = add_tract(officer, name, [])
    }

    for name in refused {
      expect officer.send(Server.owners.add(Card { name })) fails e
        and e.message.starts_with("{name} is already in the contact book.")
      expect add_tract(officer, name, []) fails e and e.message == "Another tract has that name."
    }
  })
}

test "no other way of writing a name makes a second card or tract" (strokes: Strokes) {
  set_time_limit(2m)
  first: Name = written(strokes.map(it => (it.mark, it.first)))
  again: Name = written(strokes.map(it => (it.mark, it.second)))
  play(() => {
    officer = signed_in("admin")
    _ = add_tract(officer, first, [(first, "1/2")])
    expect add_tract(officer, again, []) fails _
    expect officer.send(Server.owners.add(Card { name: again })) fails _

    (added, pasted, inherited) = (
      add_tract(officer, "Added", [(again, "1/2")]),
      add_tract(officer, "Pasted", []),
      add_tract(officer, "Inherited", [("Ada", "1/2")]),
    )
    officer.send(Server.pasting.add_all(pasted, "{again}\t1/2"))
    ada = holding_of(officer, inherited, "Ada")
    officer.send(Server.shares.pass_on(inherited, Seen.of(ada), [again]))
    for id in [added, pasted, inherited] { expect roster(officer, id) == ["{first} 1/2"] }

    expect edit_card(officer, ada.owner_id, card => { card.name = again }) fails _
    expect officer.send(Server.owners.list()).size == 2
  })
}
