import test_tabs { css }
import server/scenarios { becomes_true }
import ./leases { grazing, Proposal, propose_grazing }
import ./main { play }
import ./people { invited }
import ./shares
import ./standings { answer, open_lease, outlook, page_of }
import ./tracts { holding_of }

with scenarios

pub fn close_as(proposal: Proposal, ending: Ending) {
  proposal.officer.send(Server.closing.close(Seen.of(page_of(proposal).revision), ending))
}

test "a closed lease keeps its figures and takes no changes, until it's reopened" with test_tabs {
  play(() => {
    proposal = propose_grazing()
    answer(proposal, :agrees, ["Ada", "Dee"])
    tab = open_lease(proposal)
    tab.click("Close as approved")
    tab.click("Close it")
    expect tab.texts(css(".verdict")) == ["Closed as approved"]
      and not tab.is_visible("Record for Ada")
    expect answer(proposal, :withdraws, ["Ada"]) fails e and e.message.contains("has been closed")
    expect proposal.revise(grazing("$1")) fails e and e.message.contains("has been closed")

    ada = holding_of(proposal.officer, proposal.tract_id, "Ada")
    proposal.officer.send(Server.shares.remove(proposal.tract_id, Seen.of(ada)))
    expect outlook(proposal) == "7/12 met"
    tab.click("Reopen")
    tab.click("Reopen it")
    expect outlook(proposal) == "1/4 within_reach Ben Cal Eve"
  })
}

test "a withdrawal that overtakes the officer's approval stops it" with test_tabs {
  play(() => {
    proposal = propose_grazing()
    answer(proposal, :agrees, ["Ada", "Dee"])
    tab = open_lease(proposal)
    tab.click("Close as approved")
    tab.set_network(:late_request(2s))
    tab.click("Close it")
    answer(proposal, :withdraws, ["Dee"])
    expect becomes_true(15s, () => tab.has_text(css("body"), "The threshold isn't met"))
    expect page_of(proposal).summary.ending is none
  })
}

test "a lease isn't dropped from a screen that hasn't shown the latest answer" {
  play(() => {
    proposal = propose_grazing()
    dropping = Server.closing.close(Seen.of(page_of(proposal).revision), :dropped)
    answer(proposal, :agrees, ["Ada"])
    expect proposal.officer.send(dropping) fails e and e.code == "changed_elsewhere"
  })
}

test "outreach staff can't close or reopen a lease" {
  play(() => {
    (proposal, (ray, _)) = (propose_grazing(), invited("ray"))
    expect close_as(Proposal { ..proposal, officer: ray }, :dropped) fails e
      and e.kind is :forbidden
    close_as(proposal, :dropped)
    expect ray.send(Server.closing.reopen(Seen.of(page_of(proposal).revision))) fails e
      and e.kind is :forbidden
  })
}
