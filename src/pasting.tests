import test_tabs { css }
import server/scenarios { wait }
import ./helpers { add_tract, roster, signed_in }
import ./main { play }
import ./owners { Card }
import ./pasted_list { digit_after_share }
import ./state { Contact }

with scenarios

test "pasted rows are previewed and added, and a known owner keeps their card" with test_tabs {
  play(() => {
    officer = signed_in("admin")
    ada = Card { name: "Ada", contact: Contact { phone: "555-0101" } }
    _ = officer.send(Server.owners.add(ada))
    creek = add_tract(officer, "Creek", [])
    tab = officer.open_tab("/tracts/{creek}")
    tab.click("Paste a list")
    tab.type(
      "Rows",
      "Name\tShare\nADA\t1/4\t555-0000\n\t\nBen \"Sonny\" Elk\t2/6\t555-0102\tb@example.com\tBox 4, Kyle\n",
    )
    wait(1s)
    expect tab.texts(css(".preview b")) == ["1/4", "1/3"] and tab.count(css(".preview small")) == 1
    expect tab.is_visible("This adds 2 owners, and leaves 5/12 of the tract with no owner listed.")

    tab.click("Add these owners")
    expect roster(officer, creek) == [`Ben "Sonny" Elk 1/3`, "Ada 1/4"]
    bens = Contact { phone: "555-0102", email: "b@example.com", address: "Box 4, Kyle" }
    expect officer.send(Server.owners.list()).map(it => it.card.contact) == [ada.contact, bens]
  })
}

test "one bad row is named, and stops the whole list" {
  play(() => {
    officer = signed_in("admin")
    creek = add_tract(officer, "Creek", [("Ada", "1/2")])
    mistakes: [(Str, Str)] = [
      ("Cal, 0.25", "Row 2: “0.25” isn't a share."),
      ("Cal, 0", "Row 2: “0” isn't a share."),
      (", 1/8", "Row 2: Begin with a name"),
      ("Cal, 1/3", "What's left for this row is 1/4."),
      ("Ada, 1/8", "Row 2: Ada already has a share"),
      ("ben, 1/8", "Row 2: ben already has a share"),
      ("Cal, 1/8, , , Box 4, Kyle", "Row 2: It has over five columns."),
    ]
    for (row, reason) in mistakes {
      pasted = "Ben, 1/4\n{row}"
      expect officer.send(Server.pasting.preview(creek, pasted)) is :refused(why)
        and why.contains(reason)
      expect officer.send(Server.pasting.add_all(creek, pasted)) fails e
        and e.message.contains(reason)
    }

    expect roster(officer, creek) == ["Ada 1/2"] and officer.send(Server.owners.list()).size == 1
  })
}

test "a column or a common denominator that's too long is refused, and nothing is saved" {
  (pasted, reason) = each(
    ("Fay, 1/2, , , {"x".repeat(201)}", "Row 1: Keep each column to 200 characters."),
    (
      "Fay, 1/1{"0".repeat(60)}\nGus, 1/{"9".repeat(60)}",
      "These shares need a common denominator of over 100 digits. Check them for a typing mistake.",
    ),
  )
  play(() => {
    officer = signed_in("admin")
    creek = add_tract(officer, "Creek", [])
    expect officer.send(Server.pasting.add_all(creek, pasted)) fails e and e.message == reason
    expect officer.send(Server.pasting.preview(creek, pasted)) == :refused(reason)
    expect roster(officer, creek).is_empty() and officer.send(Server.owners.list()).is_empty()

    address = "x".repeat(200)
    officer.send(Server.pasting.add_all(creek, "Fay, 1/2, , , {address}"))
    expect officer.send(Server.owners.list()) is [fay] and fay.card.contact.address == address
  })
}

test "a share that's written with a comma isn't cut short at it" {
  play(() => {
    officer = signed_in("admin")
    creek = add_tract(officer, "Creek", [])
    expect officer.send(Server.pasting.add_all(creek, "Ada, 1/2,592")) fails e
      and e.message.starts_with("Row 1: Write the share without commas")
    expect roster(officer, creek).is_empty()
  })
}

test "a row is refused if a digit comes straight after the comma that follows its share" {
  row = each("Ada, 1/2,592nd", "Ada, 1/2,592.", "Ada, 1/2,592 555-0101", "Ada,1/2,555-0101")
  play(() => {
    officer = signed_in("admin")
    creek = add_tract(officer, "Creek", [])
    (pasted, reason) = ("Ben, 1/4\n{row}", "Row 2: {digit_after_share}")
    expect officer.send(Server.pasting.add_all(creek, pasted)) fails e and e.message == reason
    expect officer.send(Server.pasting.preview(creek, pasted)) == :refused(reason)
    expect roster(officer, creek).is_empty() and officer.send(Server.owners.list()).is_empty()
  })
}
