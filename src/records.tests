import calls
import test_tabs { BrowserTab, css }
import server/scenarios { anonymous, kill, start, wait }
import ./helpers {
  answer, close_as, edit_card, edit_tract, holding_of, invited, lease_among, pass_to_heirs,
  progress, Proposal, reopen, represent, ruth, sign, standing,
}
import ./lease { Ending }
import ./main { play }
import ./state { Contact }

with scenarios, test_tabs

fn open_record(lease: Proposal) -> BrowserTab {
  lease.officer.open_tab("/leases/{lease.id}/record")
}

// Each line of one of the record's lists: a name, the notes under it, and a share.
fn lines(tab: BrowserTab, list: Str) -> List<Text> {
  tab.texts(css(".{list} li")).map(line => line.words().list().join(" "))
}

test "a signature follows its owner's share, and the record says what they held before" {
  play(() => {
    lease = lease_among([("Ada", "2/3"), ("Eve", "1/4"), ("Ben", "1/12")])
    answer(lease, "Ada", :declines, on: "2026-12-01")
    sign(lease, "Ben", on: "2026-12-02", filed_in: "Drawer 2")
    sign(lease, "Eve", on: "2026-12-01")
    expect progress(lease) == "1/3 signed, 1/3 out_of_reach"
    tab = invited("ray").0.open_tab("/leases/{lease.id}")
    tab.click("Paperwork")
    tab.click("Print the record of consent")
    expect lines(tab, "signed-owners") == [
      "Eve Signed on Dec 1, 2026 by Eve · Filed in Drawer 4 1/4",
      "Ben Signed on Dec 2, 2026 by Ben · Filed in Drawer 2 1/12",
      "Total signed 1/3",
    ]
    expect lines(tab, "other-owners") == ["Ada Declined 2/3"]

    pass_to_heirs(lease, "Ada", ["Ben"])
    pass_to_heirs(lease, "Eve", ["Fay", "Gus"])
    expect progress(lease) == "3/4 signed, 3/4 met"
    tab.reload()
    expect lines(tab, "signed-owners") == [
      "Ben Signed on Dec 2, 2026 by Ben · Filed in Drawer 2 Held 1/12 when the signature was recorded 3/4",
      "Total signed 3/4",
    ]
    expect lines(tab, "other-owners") == ["Fay Not reached 1/8", "Gus Not reached 1/8"]
    expect tab.is_visible("Draft") and not tab.screen().contains("Eve")
  })
}

test "an approved record reads the same whatever else changes, until the lease is reopened" {
  play(() => {
    lease = lease_among([("Ada Elk", "2/3"), ("Ben", "1/4")])
    (officer, (pat, _)) = (lease.officer, invited("pat", :officer))
    ada = holding_of(officer, lease.tract_id, "Ada Elk").owner_id
    contact = Contact {
      phone: "555-0101",
      email: "a@example.com",
      address: "1 Elk Road",
      notes: "Ask Jo.",
    }

    edit_card(officer, ada, card => { card.contact = contact })
    edit_tract(officer, lease.tract_id, parcel => { parcel.location = "NE 1/4 Sec 14" })
    sign(lease, "Ada Elk", on: "2026-12-01")
    answer(lease, "Ben", :agrees, on: "2026-12-01", note: "A note")
    tab = open_record(lease)
    expect tab.texts(css(".record dd")) == [
      "Creek · NE 1/4 Sec 14",
      "Version 1, issued Nov 1, 2026",
      "Bar K Ranch",
      "$18 an acre",
      "more than 50% of the whole tract",
    ]
    expect tab.is_visible("Record of consent: Grazing") and tab.is_visible("Up to 40 head.")
    expect lines(tab, "signed-owners")
      == ["Ada Elk Signed on Dec 1, 2026 by Ada Elk · Filed in Drawer 4 2/3", "Total signed 2/3"]
    expect lines(tab, "other-owners") == ["Ben Awaiting signature 1/4", "No owner listed 1/12"]
    (draft, mark) = (tab.texts(css(".record"))[0], tab.texts(css(".approval"))[0])
    expect mark.starts_with("Draft")

    wait(1h)
    close_as(Proposal { ..lease, officer: pat }, :approved)
    tab.reload()
    (approved, approval) = (tab.texts(css(".record"))[0], tab.texts(css(".approval"))[0])
    expect approval.starts_with("Approved by pat on Mar 1, 2027, 10:00")
      and approval.ends_with("UTC")
    expect approved == draft.replace(mark, approval)
    sent = officer.post_call(Server.records.of_lease(lease.id))
    expect ["555-0101", "a@example.com", "Elk Road", "Ask Jo", "A note"].all(
      it => not sent.contains(it)
    )

    edit_card(officer, ada, card => { card.name = "Ada Martin" })
    represent(lease, "Ada Martin", ruth(:executor), "2026-12-20")
    edit_tract(officer, lease.tract_id, parcel => { parcel.location = "NW 1/4 Sec 14" })
    pass_to_heirs(lease, "Ada Martin", ["Cal"])
    edit_card(officer, holding_of(officer, lease.tract_id, "Ben").owner_id, card => {
      card.name = "Benny"
    })

    kill()
    start([])
    expect open_record(lease).texts(css(".record")) == [approved]
    expect anonymous().send(Server.records.of_lease(lease.id)) fails e and e.kind is :signed_out

    reopen(lease)
    reopened = open_record(lease)
    expect reopened.is_visible("Draft") and reopened.is_visible("Creek · NW 1/4 Sec 14")
    expect lines(reopened, "signed-owners") == ["Total signed 0"]
    expect lines(reopened, "other-owners")
      == ["Cal Not reached 2/3", "Benny Awaiting signature 1/4", "No owner listed 1/12"]
  })
}

test "the record names a guardian who has since stepped down, and a dropped lease's is a draft" {
  play(() => {
    lease = lease_among([("Cal Elk", "2/3"), ("Ben", "1/3")])
    represent(lease, "Cal Elk", ruth(), "2026-12-01")
    sign(lease, "Cal Elk", on: "2026-12-03")
    represent(lease, "Cal Elk", none, "2026-12-15")
    ending = each(Ending.approved, Ending.dropped)
    close_as(lease, ending)
    tab = open_record(lease)
    expect lines(tab, "signed-owners")[0]
      == "Cal Elk Signed on Dec 3, 2026 by Ruth Elk, guardian · Filed in Drawer 4 2/3"
    tab.set_printing(true)
    expect tab.is_visible("Draft") == (ending is :dropped)
    expect tab.is_visible("Total signed") and not tab.is_visible("Print")
  })
}

test "the record has an owner's name at the approval, and their signer's at the signing" {
  play(() => {
    lease = lease_among([("Ada Elk", "2/3")])
    sign(lease, "Ada Elk", on: "2026-12-01")
    ada = standing(lease, "Ada Elk").holding.owner_id
    edit_card(lease.officer, ada, card => { card.name = "Ada Martin" })
    close_as(lease, :approved)
    expect lines(open_record(lease), "signed-owners")
      == ["Ada Martin Signed on Dec 1, 2026 by Ada Elk · Filed in Drawer 4 2/3", "Total signed 2/3"]
  })
}
