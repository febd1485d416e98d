import calls { Edit, Seen }
import test_tabs
import server/access_test { Customer }
import server/scenarios { anonymous, becomes_true, checkpoint, TestClient }
import server/two_worlds
import ../share/fraction { fraction, Share }
import ./closing { Revision }
import ./helpers {
  add_tract, close_as, day, grazing, holding_of, invited, lease_among, mailed_code, Proposal,
  propose_on, reopen, report, sign, signed_in, standing,
}
import ./history { Outcome, Report }
import ./leases
import ./main { play }
import ./outreach { Paper, SignedForm }
import ./owners { Card }
import ./pasting
import ./people
import ./reset
import ./shares

// This finds each export by itself. The whole office works on the same records, so it only keeps
// apart officers, outreach staff and those who have signed out or left.
test "each route refuses those who may not use it" with scenarios {
  set_time_limit(5m)
  access_test.run(play, set_up_users, [:shared("/*")])
}

test "a screen that was open when its account was disabled shows no later answer"
    with scenarios, test_tabs {
  play(() => {
    (proposal, (lee, lee_id)) = (lease_among(only_ada), invited("lee", :officer))
    tab = lee.open_tab("/leases/{proposal.id}")
    expect tab.is_visible("Within reach")
    proposal.officer.send(Server.people.set_disabled(lee_id, true))
    sign(proposal, "Ada")
    expect not becomes_true(2m, () => tab.is_visible("Threshold met"))
  })
}

// These play a scene twice, changing only the secret, and fail if any route then sends an outsider
// something different.
test "nobody outside the office can tell what an owner's contact details are" with scenarios {
  set_time_limit(5m)
  two_worlds.run(play, worlds => {
    (officer, outsiders) = (signed_in("admin"), [anonymous(), former_officer("lee")])
    _ = worlds.secretly_either(
      owner: officer,
      outsiders: outsiders,
      () => officer.post_call(Server.owners.add(card_for_ada(1))),
      () => officer.post_call(Server.owners.add(card_for_ada(2))),
    )
    proposal = lease_among(only_ada)
    for outsider in outsiders { try_officers_calls(outsider, proposal, refused_with: 401) }
    expect outsiders.all(outsider => try_recording(outsider, proposal) == 401)
    accept_an_invitation(officer)
  })
}

test "nobody outside the office can tell how an owner answered, or whether they did"
    with scenarios {
  set_time_limit(5m)
  is_silence_the_other = each(false, true)
  two_worlds.run(play, worlds => {
    (officer, outsiders) = (signed_in("admin"), [anonymous(), former_officer("lee")])
    proposal = lease_among(only_ada)
    asked = Seen.of(standing(proposal, "Ada").question)
    consent = Report {
      ..report(:agrees, "2027-02-20"),
      note: "Form on file",
      follow_up: day("2027-03-09"),
    }

    agreeing = Server.outreach.record(asked, consent, :signed(SignedForm {
      filed_in: "Drawer 4",
      signer_changes: 0,
    }))

    declining = Server.outreach.record(asked, report(:declines))
    _ = if is_silence_the_other {
      worlds.secretly(owner: officer, outsiders: outsiders, () => officer.post_call(agreeing))
    } else {
      worlds.secretly_either(
        owner: officer,
        outsiders: outsiders,
        () => officer.post_call(agreeing),
        () => officer.post_call(declining),
      )
    }

    for outsider in outsiders { try_officers_calls(outsider, proposal, refused_with: 401) }
    accept_an_invitation(officer)
  })
}

test "only officers can tell what a colleague's email address is" with scenarios {
  set_time_limit(5m)
  two_worlds.run(play, worlds => {
    (officer, (bo, _)) = (signed_in("admin"), invited("bo"))
    proposal = lease_among(only_ada)
    _ = worlds.secretly_either(
      owner: officer,
      outsiders: [bo, anonymous()],
      () => officer.post_call(Server.people.invite("Ann", "ann@example.com", :outreach)),
      () => officer.post_call(Server.people.invite("Ann", "amy@example.com", :outreach)),
    )
    try_officers_calls(bo, proposal, refused_with: 403)
    expect try_recording(bo, proposal) == 200
  })
}

fn card_for_ada(number: Int) -> Card {
  contact = Contact {
    phone: "555-010{number}",
    email: "ada{number}@example.com",
    address: "{number} Creek Road",
    notes: "Call after {number}.",
  }

  Card { name: "Ada", contact }
}

// They still have the cookie from before their account was disabled.
fn former_officer(name: Str) -> TestClient {
  (client, id) = invited(name, :officer)
  signed_in("admin").send(Server.people.set_disabled(id, true))
  client
}

// Her answer alone decides whether the threshold is met.
const only_ada: [(Str, Str)] = [("Ada", "2/3")]

// This and the next two send the calls whose arguments two_worlds can't make up.
fn accept_an_invitation(officer: TestClient) {
  since = checkpoint()
  officer.send(Server.people.invite("Cy", "cy@example.com", :outreach))
  anonymous().send(Server.reset.set_password(mailed_code("cy", since), "a-password"))
}

fn try_recording(client: TestClient, proposal: Proposal) -> Int {
  asked = Seen.of(standing(proposal, "Ada").question)
  paper = Paper.signed(SignedForm { filed_in: "Drawer 4", signer_changes: 0 })
  client.post_call(Server.outreach.record(asked, report(:agrees), paper)).status()
}

fn try_officers_calls(outsider: TestClient, proposal: Proposal, refused_with: Int) {
  Proposal { officer, tract_id, id } = proposal
  ada = holding_of(officer, tract_id, "Ada")
  unanswered = Revision { lease_id: id, entry_count: 1, share_changes: 1 }
  replies = [
    outsider.post_call(Server.closing.close(Seen.of(unanswered), :approved)),
    outsider.post_call(Server.leases.propose(tract_id, grazing(), day("2027-02-01"))),
    outsider.post_call(
      Server.leases.revise(id, day("2027-03-01"), Edit.of(grazing(), grazing("$20")))
    ),
    outsider.post_call(Server.pasting.add_all(tract_id, "Ben,1/4")),
    outsider.post_call(
      Server.shares.change(tract_id, ada.owner_id, Edit.of(ada.share, fraction("1/2")))
    ),
  ]
  expect replies.all(reply => reply.status() == refused_with)
}

const only_for_the_office =
  "/_calls/* except /_calls/account/sign_in /_calls/reset/* /_calls/session /_calls/sign_out"

// What outreach staff may use follows `except`, so that a route that's added later is refused too.
const only_for_officers = """
  /_calls/* except /_calls/account/* /_calls/reset/* /_calls/session /_calls/sign_out
  /_calls/owners/list /_calls/owners/one /_calls/owners/update /_calls/interests/*
  /_calls/tracts/list /_calls/tracts/one /_calls/leases/versions /_calls/follow_ups/list
  /_calls/outreach/record /_calls/standings/* /_calls/timeline/* /_calls/pasting/preview
  /_calls/records/of_lease
  """

// This is called for each of two users, on one server. Someone who has left is listed as `refused`,
// since `leavers` may go on using whatever is shared.
fn set_up_users(name: Str) -> Customer {
  ((caller, _), (signed_out, _), officer) =
    (invited(name), invited("old-{name}"), signed_in("admin"))
  expect signed_out.post("/_calls/sign_out", "").status() == 204
  work_on_a_lease(officer, caller, name)
  Customer {
    people: [copy caller],
    staff: [copy officer],
    staff_only: ["/_calls/people/*"],
    refused: [
      (signed_out, only_for_the_office),
      (former_officer("left-{name}"), only_for_the_office),
      (anonymous(), only_for_the_office),
      (caller, only_for_officers),
    ],
  }
}

// These are the test's examples of the calls whose arguments it can't make up.
fn work_on_a_lease(officer: TestClient, caller: TestClient, name: Str) {
  proposal = propose_on(officer, add_tract(officer, name, [(name, "2/3")]))
  var easier = grazing("$20")
  easier.threshold.comparison = :at_least
  for terms in [easier, grazing("$22")] { proposal.revise(terms) }
  holding = holding_of(officer, proposal.tract_id, name)
  correction: Edit<Share> = Edit.of(holding.share, fraction("1/2"))
  _ = officer.send(Server.shares.change(proposal.tract_id, holding.owner_id, correction))
  for outcome in [Outcome.spoke, :agrees, :withdraws, :mistake] {
    asked = Seen.of(standing(proposal, name).question)
    caller.send(Server.outreach.record(asked, Report { ..report(outcome), note: name }, :unsigned))
  }

  close_as(proposal, :dropped)
  reopen(proposal)
}
