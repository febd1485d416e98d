import calls
import tasks
import test_tabs { css }
import server/scenarios { becomes_true, kill, start }
import ./helpers {
  day, edit_card, holding_of, invited, lease_among, open_lease, progress, Proposal, propose_on,
  report, represent, representation_of, ruth, sign, standing,
}
import ./main { play }
import ./outreach { SignedForm }
import ./signing { Signer }

with scenarios

const cal_and_ben: [(Str, Str)] = [("Cal Elk", "2/3"), ("Ben", "1/3")]

test "an officer names, replaces and ends a representative, and the card keeps each change"
    with test_tabs {
  play(() => {
    (lease, (pat, _)) = (lease_among(cal_and_ben), invited("pat", :officer))
    id = holding_of(pat, lease.tract_id, "Cal Elk").owner_id
    tab = pat.open_tab("/owners/{id}")
    expect tab.is_visible("They have none, so only Cal Elk can sign.")
    changes = [
      ("Name a representative", "Ruth Elk", "guardian", "2026-12-01"),
      ("Replace the representative", "Sam Elk", "executor", "2026-12-10"),
    ]
    for (button, name, capacity, from) in changes {
      tab.click(button)
      tab.type("Their name", name)
      tab.type("They are", capacity)
      tab.type("From", from)
      tab.click("Save")
      expect tab.is_visible("Only {name}, as {capacity}, can sign for Cal Elk.")
    }

    tab.click("End the representation")
    tab.type("From", "2026-12-15")
    tab.click("Save")
    expect tab.is_visible("They have none, so only Cal Elk can sign.")

    edit_card(pat, id, card => {
      card.name = "Cal Martin"
      card.contact.phone = "555-0199"
    })

    kill()
    start([])
    card = invited("ray").0.open_tab("/owners/{id}")
    expect card.texts(css(".appointments li > div")) == [
      "The representation was ended from Dec 15, 2026",
      "Sam Elk was named executor from Dec 10, 2026",
      "Ruth Elk was named guardian from Dec 1, 2026",
    ]
    expect card.texts(css(".appointments .byline")).count(it => it.starts_with("pat · Mar 1, 2027"))
      == 3
    expect card.count(css(".representative button")) == 0
  })
}

test "outreach staff can't name or end a representative" {
  play(() => {
    lease = lease_among(cal_and_ben)
    represent(lease, "Cal Elk", ruth(), "2026-12-01")
    as_ray = Proposal { ..lease, officer: invited("ray").0 }
    expect represent(as_ray, "Cal Elk", each(some(ruth(:executor)), none), "2026-12-02") fails e
      and e.message == "Only a land officer can change an owner's representative."
  })
}

test "a change can't be dated ahead, end nothing, or come from an old screen" {
  play(() => {
    lease = lease_among(cal_and_ben)
    (officer, seen) = (lease.officer, representation_of(lease, "Cal Elk"))
    expect officer.send(Server.representatives.appoint(seen, ruth(), day("2027-03-02"))) fails e
      and e.message == "That day hasn't come yet."
    expect represent(lease, "Cal Elk", none, "2026-12-01") fails e
      and e.message == "This owner has no representative."

    represent(lease, "Cal Elk", ruth(), "2026-12-01")
    expect officer.send(Server.representatives.end(seen, day("2027-03-01"))) fails e
      and e.code == "changed_elsewhere"
    represent(lease, "Cal Elk", none, "2026-12-15")
    expect represent(lease, "Cal Elk", none, "2026-12-16") fails e
      and e.message == "This owner has no representative."
  })
}

test "only a guardian signs while there is one, and that signature outlasts the guardianship"
    with test_tabs {
  play(() => {
    first = lease_among(cal_and_ben)
    second = propose_on(first.officer, first.tract_id)
    represent(first, "Cal Elk", ruth(), "2026-12-01")
    tab = invited("ray").0.open_tab("/leases/{first.id}")
    tab.click("Record for Cal Elk")
    expect tab.is_visible("Signer since Dec 1, 2026: Ruth Elk, guardian")
    tab.click("Agrees")
    tab.click("Yes, signed by Ruth Elk, guardian")
    tab.type("Filed in", "Drawer 4")
    tab.type("Signed on", "2026-11-20")
    tab.click("Save")
    expect tab.has_text(css("dialog"), "Ruth Elk has been the one to sign since 2026-12-01")
    tab.type("Signed on", "2026-12-03")
    tab.click("Save")
    expect progress(first) == "2/3 signed, 2/3 met"

    represent(first, "Cal Elk", none, "2026-12-15")
    expect progress(first) == "2/3 signed, 2/3 met"
    tab.click("History")
    expect tab.texts(css(".signature"))
      == ["Signed on Dec 3, 2026 by Ruth Elk, guardian · Filed in Drawer 4"]

    expect sign(second, "Cal Elk", on: "2026-12-10") fails e
      and e.message.contains("since 2026-12-15")
    sign(second, "Cal Elk", on: "2026-12-15")
    expect standing(second, "Cal Elk").signed?.signature?.signer == Signer { name: "Cal Elk" }
  })
}

test "a form that was opened before the signer changed takes anything but a signature"
    with test_tabs {
  is_changed_back = each(false, true)
  play(() => {
    lease = lease_among(cal_and_ben)
    tab = open_lease(lease)
    tab.click("Record for Cal Elk")
    represent(lease, "Cal Elk", ruth(), "2026-12-01")
    if is_changed_back { represent(lease, "Cal Elk", none, "2026-12-02") }
    expect becomes_true(15s, () => tab.has_text(css("dialog"), "changed while this was open"))
    tab.click("Agrees")
    tab.click("Yes, signed by Cal Elk")
    tab.type("Filed in", "Drawer 4")
    tab.type("Signed on", "2026-12-03")
    for _ in 0..2 {
      tab.click("Save")
      expect tab.has_text(css("dialog"), "Who signs for this owner has changed.")
    }

    tab.click("No, not signed")
    tab.click("Save")
    expect progress(lease) == "0 signed, 2/3 awaiting_signatures Cal Elk"
  })
}

test "a signature that races with a new guardian is the owner's own, or is refused" {
  play(() => {
    (lease, (ray, _)) = (lease_among(cal_and_ben), invited("ray"))
    form = SignedForm { filed_in: "Drawer 4", signer_changes: 0 }
    asked = Seen.of(standing(lease, "Cal Elk").question)
    signing = Server.outreach.record(asked, report(:agrees, "2026-12-03"), :signed(form))
    naming =
      Server.representatives.appoint(representation_of(lease, "Cal Elk"), ruth(), day("2026-12-01"))
    replies = simulate(only: [], () => {
      tasks.map_index(2, i => if i == 0 {
        ray.post_call(signing)
      } else {
        lease.officer.post_call(naming)
      })
    })

    signer = standing(lease, "Cal Elk").signed?.signature?.signer
    expect replies[1].status() == 200
    expect signer
      == if replies[0].status() == 200 { some(Signer { name: "Cal Elk" }) } else { none }
  })
}
