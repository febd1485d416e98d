import calls { Edit }
import tasks
import test_tabs { css }
import server/scenarios { becomes_true }
import ../share/fraction { fraction }
import ./helpers {
  add_tract, answer, close_as, five_owners, grazing, holding_of, invited, lease_among, open_lease,
  outlook, page_of, Proposal, propose_on, reopen, report, sign, take_off,
}
import ./main { play }
import ./outreach
import ./pasting
import ./shares

with scenarios

test "a closed lease keeps its figures and takes no changes, until it's reopened" with test_tabs {
  play(() => {
    proposal = lease_among(five_owners)
    for name in ["Ada", "Dee"] { sign(proposal, name) }
    tab = open_lease(proposal)
    tab.click("Close as approved")
    tab.click("Close it")
    expect tab.texts(css(".verdict")) == ["Closed as approved"]
      and not tab.is_visible("Record for Ada")
    expect answer(proposal, "Ada", :withdraws) fails e and e.message.contains("has been closed")
    expect proposal.revise(grazing("$1")) fails e and e.message.contains("has been closed")

    take_off(proposal, "Ada")
    expect outlook(proposal) == "7/12 met"
    tab.click("Reopen")
    tab.click("Reopen it")
    expect outlook(proposal) == "1/4 within_reach Ben Cal Eve"
  })
}

test "a withdrawal that overtakes the officer's approval stops it" with test_tabs {
  play(() => {
    proposal = lease_among(five_owners)
    for name in ["Ada", "Dee"] { sign(proposal, name) }
    tab = open_lease(proposal)
    tab.click("Close as approved")
    tab.set_network(:late_request(2s))
    tab.click("Close it")
    answer(proposal, "Dee", :withdraws)
    expect becomes_true(15s, () => tab.has_text(css("body"), "The threshold isn't met"))
    expect page_of(proposal).summary.ending is none
  })
}

test "a withdrawal that races with a reopening is saved, whichever comes first" {
  play(() => {
    (proposal, (ray, _)) = (lease_among([("Ada", "2/3")]), invited("ray"))
    sign(proposal, "Ada")
    close_as(proposal, :dropped)
    page = page_of(proposal)
    withdrawing = Server.outreach.record(Seen.of(page.owners[0].question), report(:withdraws))
    reopening = Server.closing.reopen(Seen.of(page.revision))
    replies = simulate(only: [], () => {
      tasks.map_index(2, i => if i == 0 {
        ray.post_call(withdrawing)
      } else {
        proposal.officer.post_call(reopening)
      })
    })

    expect replies[0].status() == 200 and outlook(proposal) == "0 out_of_reach"
    expect (page_of(proposal).summary.ending is none) == (replies[1].status() == 200)
  })
}

test "a lease isn't dropped from a screen that hasn't shown the latest answer" {
  play(() => {
    proposal = lease_among(five_owners)
    dropping = Server.closing.close(Seen.of(page_of(proposal).revision), :dropped)
    answer(proposal, "Ada", :agrees)
    expect proposal.officer.send(dropping) fails e and e.code == "changed_elsewhere"
  })
}

fn correct_share(proposal: Proposal, name: Str, share: Str) {
  held = holding_of(proposal.officer, proposal.tract_id, name)
  _ = proposal.officer.send(
    Server.shares.change(proposal.tract_id, held.owner_id, Edit.of(held.share, fraction(share)))
  )
}

test "a lease isn't closed from a screen that shows old shares" {
  play(() => {
    proposal = lease_among([("Ada", "2/3")])
    sign(proposal, "Ada")
    Proposal { officer, tract_id, .. } = proposal
    (seen, ending) = (Seen.of(page_of(proposal).revision), each(Ending.approved, Ending.dropped))
    match each(0..3) {
      0 => correct_share(proposal, "Ada", "3/5")
      1 => officer.send(Server.shares.add(tract_id, "Ben", fraction("1/3")))
      else => officer.send(Server.pasting.add_all(tract_id, "Ben,1/3"))
    }

    expect officer.send(Server.closing.close(seen, ending)) fails e
      and e.code == "changed_elsewhere"
    close_as(proposal, ending)
    expect page_of(proposal).summary.ending == ending
  })
}

test "an approval that races with a correction is saved only with the shares that it saw" {
  play(() => {
    proposal = lease_among([("Ada", "2/3")])
    sign(proposal, "Ada")
    Proposal { officer, tract_id, .. } = proposal
    page = page_of(proposal)
    ada = page.owners[0].holding
    approving = Server.closing.close(Seen.of(page.revision), :approved)
    correcting = Server.shares.change(tract_id, ada.owner_id, Edit.of(ada.share, fraction("3/5")))
    replies = simulate(only: [], () => {
      tasks.map_index(2, i => if i == 0 {
        officer.post_call(approving)
      } else {
        officer.post_call(correcting)
      })
    })

    is_approved = replies[0].status() == 200
    expect replies[1].status() == 200
    expect (page_of(proposal).summary.ending == :approved) == is_approved
    expect outlook(proposal) == if is_approved { "2/3 met" } else { "3/5 met" }
  })
}

test "a share that's corrected while the officer confirms has to be seen first" with test_tabs {
  play(() => {
    proposal = lease_among([("Ada", "2/3")])
    sign(proposal, "Ada")
    tab = open_lease(proposal)
    tab.click("Close as approved")
    correct_share(proposal, "Ada", "3/5")
    expect becomes_true(15s, () => tab.has_text(css(".outlook"), "Owners holding 3/5"))
    tab.click("Close it")
    expect page_of(proposal).summary.ending is none
    tab.click("Close as approved")
    tab.click("Close it")
    expect page_of(proposal).summary.ending == :approved
  })
}

test "a change that leaves a lease's figures alone doesn't stop a decision" {
  play(() => {
    proposal = lease_among([("Ada", "2/3")])
    sign(proposal, "Ada")
    approving = Server.closing.close(Seen.of(page_of(proposal).revision), :approved)
    correct_share(proposal, "Ada", "4/6")
    _ = add_tract(proposal.officer, "Butte", [("Ada", "1/2")])
    proposal.officer.send(approving)

    reopening = Server.closing.reopen(Seen.of(page_of(proposal).revision))
    correct_share(proposal, "Ada", "3/5")
    proposal.officer.send(reopening)
    expect outlook(proposal) == "3/5 met"
  })
}

test "outreach staff can't close or reopen a lease" {
  play(() => {
    (proposal, (ray, _)) = (lease_among(five_owners), invited("ray"))
    as_ray = Proposal { ..proposal, officer: ray }
    expect close_as(as_ray, :dropped) fails e and e.kind is :forbidden
    close_as(proposal, :dropped)
    expect reopen(as_ray) fails e and e.kind is :forbidden
  })
}

test "reopening warns that an approved record will be discarded, but only if there is one"
    with test_tabs {
  play(() => {
    approved = lease_among([("Ada", "2/3")])
    sign(approved, "Ada")
    dropped = propose_on(approved.officer, approved.tract_id)
    sign(dropped, "Ada")
    close_as(approved, :approved)
    close_as(dropped, :dropped)
    record = approved.officer.send(Server.records.of_lease(approved.id))

    tab = open_lease(approved)
    tab.click("Reopen")
    expect tab.has_text(
      css("dialog"),
      "approved record of consent will be discarded, so print it first",
    )
    tab.click("Cancel")
    expect record?.approver is not none
    expect approved.officer.send(Server.records.of_lease(approved.id)) == record

    tab.visit("/leases/{dropped.id}")
    tab.click("Reopen")
    expect tab.has_text(css("dialog"), "will be a draft") and not tab.screen().contains("discarded")
  })
}
