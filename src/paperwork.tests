// The consent forms and the spreadsheet of answers. How a form breaks into sheets is tested in
// test/printed_forms.py, and the record of consent in records.tests.
import test_tabs { css }
import server/scenarios
import ./helpers {
  answer, close_as, dee_and_ben, edit_card, five_owners, grazing, lease_among, open_lease,
  represent, ruth, sign, standing,
}
import ./main { play }
import ./pasting

with scenarios, test_tabs

test "the spreadsheet has every owner, and the paper forms only those who may yet sign" {
  play(() => {
    lease = lease_among(five_owners)
    answer(lease, "Ben", :agrees)
    lease.revise(grazing("$20"))
    answer(lease, "Ada", :agrees)
    sign(lease, "Eve")
    answer(lease, "Cal", :declines)
    answer(lease, "Dee", :spoke)
    tab = open_lease(lease)
    tab.click("Paperwork")
    tab.click("Download the answers")
    file = tab.downloads()[0]
    expect file.name == "Creek - Grazing - version 2.csv"
    expect file.text().lines()[1..] == [
      "Ada,1 in 3,Awaiting signature,2027-03-01,By phone,,,,,,",
      "Dee,1 in 4,Still deciding,,,,,,,,",
      "Ben,1 in 6,Not reached,,,,,,,,",
      "Cal,1 in 12,Declined,2027-03-01,By phone,,,,,,",
      "Eve,1 in 12,Signed,2027-03-01,By mail,,,,2027-03-01,Eve,Drawer 4",
    ]

    tab.click("Paperwork")
    tab.click("Print consent forms")
    expect tab.texts(css(".addressee")) == ["Ada", "Dee", "Ben"]
      and tab.texts(css(".share")) == ["1/3", "1/4", "1/6"]
    expect tab.texts(css("article"))
      .all(sheet => sheet.contains("I agree to version 2") and sheet.contains("$20"))
  })
}

test "the spreadsheet has the mark by which Excel reads accented names" {
  play(() => {
    lease = lease_among(five_owners)
    lease.officer.send(Server.pasting.add_all(lease.tract_id, "Tȟašúŋke, 1/24"))
    tab = open_lease(lease)
    tab.click("Paperwork")
    tab.click("Download the answers")
    sheet = tab.downloads()[0].body
    expect sheet.starts_with("\u{feff}Owner,") and sheet.contains("Tȟašúŋke,1 in 24")
  })
}

test "a form is addressed to the signer, and the spreadsheet has who signed" {
  play(() => {
    lease = lease_among([("Cal Elk", "2/3"), ("Ben", "1/3")])
    id = standing(lease, "Cal Elk").holding.owner_id
    edit_card(lease.officer, id, card => { card.contact.address = "12 Creek Road, Kyle" })
    represent(lease, "Cal Elk", ruth(), "2026-12-01")
    tab = lease.officer.open_tab("/leases/{lease.id}/forms")
    expect tab.texts(css("address div"))
      == ["Ruth Elk", "as guardian for Cal Elk", "12 Creek Road, Kyle", "Ben"]
    expect tab.is_visible("Signature of Ruth Elk, guardian") and tab.is_visible("Signature of Ben")
    expect tab.texts(css(".answer > p:first-child")) == ["Cal Elk", "Ben"].map(
      name => "This is the answer for {name}, an owner of Creek, to the lease Grazing, terms version 1, issued Nov 1, 2026."
    )

    sign(lease, "Cal Elk", on: "2026-12-03")
    answer(lease, "Cal Elk", :agrees, on: "2026-12-10")
    represent(lease, "Cal Elk", none, "2026-12-15")
    tab.visit("/leases/{lease.id}")
    tab.click("Paperwork")
    tab.click("Download the answers")
    rows = tab.downloads()[0].text().lines()
    expect rows[0].ends_with(",Address,Signed on,Signed by,Filed in")
    expect rows[1]
      == `Cal Elk,2 in 3,Signed,2026-12-10,By phone,,,"12 Creek Road, Kyle",2026-12-03,"Ruth Elk, guardian",Drawer 4`
  })
}

test "a form says what its owner's yes or silence counts for, and a dropped lease has none" {
  play(() => {
    lease = lease_among(dee_and_ben)
    answer(lease, "Dee", :agrees)
    tab = lease.officer.open_tab("/leases/{lease.id}/forms")
    expect tab.texts(css(".addressee")) == ["Dee", "Ben"] and not tab.is_disabled("Print")
    expect tab.texts(css(".answer .muted")) is [dees, bens]
      and dees.starts_with(
        "We have a yes on record, but it won't count toward approval until this is signed."
      )
      and bens.starts_with("If you don't answer, you won't be counted as agreeing.")

    close_as(lease, :dropped)
    tab.reload()
    expect tab.count(css("article")) == 0 and tab.is_disabled("Print")
  })
}
