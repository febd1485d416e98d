import test_tabs { css }
import server/scenarios { wait }
import ./helpers {
  add_tract, answer, day, five_owners, grazing, invited, lease_among, open_lease, outlook, Proposal,
  sign, signed_in,
}
import ./main { play }
import ./tracts

with scenarios

fn rents(lease: Proposal) -> List<Text> {
  lease.officer.send(Server.leases.versions(lease.id))
    .map(it => "{it.terms.rent} from {it.issued_on}")
}

test "each change of terms is a new version, but saving them unchanged isn't" {
  play(() => {
    proposal = lease_among(five_owners, issued_on: "2027-02-01")
    proposal.revise(grazing())
    wait(48h)
    proposal.revise(grazing("$20"))
    expect rents(proposal) == ["$18 an acre from 2027-02-01", "$20 from 2027-03-03"]
  })
}

test "only an officer proposes a lease or changes its terms" {
  play(() => {
    (proposal, (ray, _)) = (lease_among(five_owners), invited("ray"))
    revising =
      Server.leases.revise(proposal.id, day("2027-03-01"), Edit.of(grazing(), grazing("$1")))
    expect ray.send(revising) fails e
      and e.message == "Only a land officer can change a lease's terms."
    expect ray.send(Server.leases.propose(proposal.tract_id, grazing(), day("2027-03-01"))) fails e
      and e.kind is :forbidden
  })
}

test "terms can't be dated ahead, and a change can't be backdated or overwrite another" {
  play(() => {
    Proposal { officer, tract_id, id } = lease_among(five_owners)
    expect officer.send(Server.leases.propose(tract_id, grazing(), day("2027-03-02"))) fails e
      and e.message == "That day hasn't come yet."
    raise = Edit.of(grazing(), grazing("$20"))
    expect officer.send(Server.leases.revise(id, day("2027-02-27"), raise)) fails e
      and e.message.contains("wrong date")
    _ = officer.send(
      Server.leases.revise(id, day("2027-03-01"), Edit.of(grazing(), grazing("$19")))
    )
    expect officer.send(Server.leases.revise(id, day("2027-03-01"), raise)) fails e
      and e.code == "changed_elsewhere"
  })
}

test "a tract with a lease can't be deleted" {
  play(() => {
    lease = lease_among([], issued_on: "2027-03-01")
    expect lease.officer.send(Server.tracts.remove(lease.tract_id)) fails e
      and e.message.contains("has a lease")
  })
}

test "an officer proposes a lease, but not one that could never pass" with test_tabs {
  play(() => {
    officer = signed_in("admin")
    tab = officer.open_tab("/")
    expect tab.is_visible("No lease is waiting for consent")
    tab.visit("/tracts/{add_tract(officer, "Creek", [("Ada", "1/2"), ("Ben", "1/2")])}")
    tab.click("Propose a lease")
    tab.type("Title", "Hay")
    tab.type("Lessee", "Bar K Ranch")
    tab.type("Wording", "Two cuttings a year.")
    tab.type("Share of the whole tract", "100%")
    tab.click("Propose this lease")
    expect tab.has_text(css("form"), "No lease can get more than the whole.")

    tab.type("Consent must be", "at least")
    tab.type("Share of the whole tract", "2/3")
    tab.click("Propose this lease")
    expect tab.has_text(css(".outlook"), "Needs at least 2/3 of the whole tract")
    expect tab.has_text(css(".outlook"), "It needs 2/3 more of the tract.")
    expect tab.texts(css(".verdict")) == ["Within reach"]
  })
}

test "an officer is warned before changing the terms, and everyone sees what changed"
    with test_tabs {
  play(() => {
    proposal = lease_among(five_owners)
    for name in ["Ada", "Dee"] { sign(proposal, name) }
    answer(proposal, "Ben", :spoke)
    tab = open_lease(proposal)
    tab.click("Change the terms")
    expect tab.has_text(css(".alert"), "So far 2 owners have answered.")
    tab.type("Wording", "Up to 55 head.")
    tab.press_in("Rent", "enter")
    expect tab.is_visible("Set aside 2 answers?")
    tab.click("Keep editing")
    expect outlook(proposal) == "7/12 met"
    tab.click("Issue the new terms")
    tab.click("Set aside")
    expect tab.texts(css(".wording")) == ["Up to 55 head."]
    expect tab.texts(css("del")) == ["40"] and tab.texts(css("ins")) == ["55"]

    tab.click("Answers")
    expect tab.texts(css(".set-aside"))
      == ["Agreed in writing under earlier terms", "Agreed in writing under earlier terms"]
    expect outlook(proposal) == "0 within_reach Ada Dee"
  })
}

test "outreach staff read the terms, but get no form for them" with test_tabs {
  play(() => {
    proposal = lease_among(five_owners)
    tab = invited("ray").0.open_tab("/leases/{proposal.id}?tab=terms")
    expect tab.texts(css(".facts dd"))
      == ["Bar K Ranch", "$18 an acre", "more than 50% of the whole tract"]
    expect not tab.is_visible("Change the terms")
    tab.visit("/leases/{proposal.id}/revise")
    expect tab.is_visible("Only a land officer can change a lease's terms.")
  })
}
