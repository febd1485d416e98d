// These tests start on data folders that earlier releases wrote.
import calls { Seen }
import test_tabs { css }
import server/scenarios { anonymous, checkpoint }
import ../share/fraction { fraction }
import ./helpers {
  add_tract, authors, become, close_as, edit_card, edit_tract, holding_of, mailed_code, open_lease,
  progress, Proposal, reopen, roster, sign, signed_in,
}
import ./main { play_on }
import ./owners { Card }
import ./pasting
import ./shares
import ./standings
import ./reset
import ./tracts
import ./texts { Name }

// The last release without signatures wrote this. Dee holds 2/3 of its one tract and Ben 1/3. She
// agreed by mail to two leases, and the first was approved.
const before_signatures = embed "../test/before_signatures/"

test "earlier consents are unsigned, and an earlier approval stands but has no record"
    with scenarios, test_tabs {
  play_on(before_signatures, () => {
    officer = signed_in("admin")
    [second, first] = officer.send(Server.standings.list(none))
        .map(it => Proposal { officer, tract_id: it.tract_id, id: it.id })
      else panic("there are two leases")
    tab = open_lease(first)
    expect tab.texts(css(".verdict")) == ["Closed as approved"]
    expect tab.has_text(css(".outlook"), "approved before signatures were recorded here")
    tab.click("Reopen")
    expect tab.has_text(css("dialog"), "will be a draft") and not tab.screen().contains("discarded")
    tab.click("Cancel")
    tab.click("Paperwork")
    tab.click("Print the record of consent")
    expect tab.has_text(css("main"), "so it has no record of consent") and tab.is_disabled("Print")
    expect progress(second) == "0 signed, 2/3 awaiting_signatures Dee"
    expect open_lease(second).texts(css(".verdict")) == ["Awaiting signatures"]

    reopen(first)
    expect progress(first) == "0 signed, 2/3 awaiting_signatures Dee"
    expect close_as(first, :approved) fails e and e.message.contains("isn't met")
    sign(first, "Dee", on: "2026-12-01")
    close_as(first, :approved)
    tab.reload()
    expect tab.has_text(css(".record"), "Approved by Land officer")
    expect not open_lease(first).has_text(css(".outlook"), "no record of consent")

    // Those entries are by the folder's own officer, whose password the test doesn't know.
    since = checkpoint()
    anonymous().send(Server.reset.send_link("former@example.com"))
    anonymous().send(Server.reset.set_password(mailed_code("former", since), "a-password"))
    become(signed_in("former"), "Mary Elk")
    tab.visit("/leases/{second.id}?tab=history")
    expect authors(tab) == ["Land officer (now Mary Elk)", "Land officer (now Mary Elk)"]
  })
}

// The last release in which a missing space made another name wrote this. On Creek, "J. R. Elk"
// holds 2/3 and has agreed to its lease, and "J.R. Elk" holds 1/3 and has declined. It also has
// cards for "Ann La  Pointe" and "Ann LaPointe", and tracts called "Ma'iingan" and "Maꞌiingan".
const before_spacing = embed "../test/before_spacing/"

test "saved names that now match keep their shares and answers, and can be edited" with scenarios {
  play_on(before_spacing, () => {
    officer = signed_in("admin")
    [lease] = officer.send(Server.standings.list(none)) else panic("there's one lease")
    standings = officer.send(Server.standings.one(lease.id)).owners
    expect standings.map(it => "{it.holding.name} {it.holding.share} {it.stance.name}")
      == ["J. R. Elk 2/3 awaiting_signature", "J.R. Elk 1/3 declines"]

    for owner in officer.send(Server.owners.list()) {
      edit_card(officer, owner.id, card => { card.contact.phone = "555-0101" })
    }

    for tract in officer.send(Server.tracts.list()) {
      edit_tract(officer, tract.id, parcel => { parcel.location = "Sec. 14" })
    }

    // A third spelling isn't free for either of them to take, but a different name is.
    for owner in standings {
      expect edit_card(officer, owner.holding.owner_id, card => { card.name = "J.R.Elk" }) fails e
        and e.message.contains("already in the contact book")
    }

    for tract in officer.send(Server.tracts.list()) {
      expect edit_tract(officer, tract.id, parcel => { parcel.name = "Ma`iingan" }) fails e
        and e.message == "Another tract has that name."
    }

    edit_card(officer, standings[1].holding.owner_id, card => { card.name = "J.R. Elk, Jr." })
    expect roster(officer, add_tract(officer, "Butte", [("J.R.Elk", "1/2")])) == ["J. R. Elk 1/2"]
  })
}

type Entering = added | pasted | inherited

// Gives this name half of a new tract, and returns the tract's id.
fn give_half(officer: scenarios.TestClient, tract_name: Str, name: Name, way: Entering) -> Text {
  id = add_tract(officer, tract_name, if way is :inherited { [("Ada", "1/2")] } else { [] })
  officer.send(match way {
    :added => Server.shares.add(id, name, fraction("1/2"))
    :pasted => Server.pasting.add_all(id, "{name}, 1/2")
    :inherited => Server.shares.pass_on(id, Seen.of(holding_of(officer, id, "Ada")), [name])
  })

  id
}

test "of two saved names that match, each means its own card, and a third spelling is refused"
    with scenarios {
  way = each(Entering.all)
  play_on(before_spacing, () => {
    officer = signed_in("admin")
    for i, owner in officer.send(Server.owners.list()) {
      name = owner.card.name
      expect roster(officer, give_half(officer, "Tract {i}", name, way)) == ["{name} 1/2"]
    }

    book = officer.send(Server.owners.list())
    others: [Name] = ["J.R.Elk", "j.r. elk"]
    for i, name in others {
      reason = "{name} could be “J. R. Elk” or “J.R. Elk”. Spell it as it is on their card."
      expect give_half(officer, "Lot {i}", name, way) fails e
        and e.message == if way is :pasted { "Row 1: {reason}" } else { reason }
      expect officer.send(Server.owners.add(Card { name })) fails e
        and e.message.contains("already in the contact book")
    }

    expect officer.send(Server.owners.list()) == book
  })
}

test "two saved names that match can be in one pasted list, or be heirs of one share"
    with scenarios {
  play_on(before_spacing, () => {
    officer = signed_in("admin")
    butte = add_tract(officer, "Butte", [])
    ridge = add_tract(officer, "Ridge", [("Ada", "1/2")])
    book = officer.send(Server.owners.list())

    rows = "J. R. Elk, 1/2\nJ.R. Elk, 1/4"
    expect officer.send(Server.pasting.preview(butte, rows)) is :ready(shown, _)
      and shown.map(it => it.is_known) == [true, true]
    officer.send(Server.pasting.add_all(butte, rows))
    expect roster(officer, butte) == ["J. R. Elk 1/2", "J.R. Elk 1/4"]

    ada = holding_of(officer, ridge, "Ada")
    officer.send(Server.shares.pass_on(ridge, Seen.of(ada), ["J. R. Elk", "J.R. Elk"]))
    expect roster(officer, ridge) == ["J. R. Elk 1/4", "J.R. Elk 1/4"]
    expect officer.send(Server.owners.list()) == book
  })
}
