import calls { Seen }
import server/access_test { Customer }
import server/scenarios { anonymous, TestClient }
import server/two_worlds
import ./account { signed_in }
import ./closing { close_as }
import ./history { report }
import ./leases { day, grazing, Proposal }
import ./main { play }
import ./outreach { Question }
import ./owners { Card }
import ./people { invited }
import ./standings { page_of }
import ./tracts { add_tract, holding_of }

// This finds each export by itself. The whole office works on the same records, so it only keeps
// apart officers, outreach staff and those who have signed out or left.
test "each route refuses those who may not use it" with scenarios {
  set_time_limit(5m)
  access_test.run(play, set_up_users, [:shared("/*")])
}

// This plays a scene twice, changing only the secret, and fails if any route then sends an outsider
// something different.
test "a visitor can't tell what an owner's phone number is" with scenarios {
  set_time_limit(5m)
  two_worlds.run(play, worlds => {
    officer = signed_in("admin")
    _ = worlds.secretly_either(
      owner: officer,
      outsiders: [anonymous()],
      () => officer.post_call(Server.owners.add(Card {
        name: "Ada",
        contact: Contact { phone: "555-0101" },
      })),
      () => officer.post_call(Server.owners.add(Card {
        name: "Ada",
        contact: Contact { phone: "555-0102" },
      })),
    )
  })
}

test "only officers can tell what a colleague's email address is" with scenarios {
  set_time_limit(5m)
  two_worlds.run(play, worlds => {
    (officer, (bo, _)) = (signed_in("admin"), invited("bo"))
    _ = worlds.secretly_either(
      owner: officer,
      outsiders: [bo, anonymous()],
      () => officer.post_call(Server.people.invite("Ann", "ann@example.com", :outreach)),
      () => officer.post_call(Server.people.invite("Ann", "amy@example.com", :outreach)),
    )
  })
}

// What outreach staff may use follows `except`, so that a route that's added later is refused too.
const only_for_officers = """
  /_calls/* except /_calls/account/* /_calls/reset/* /_calls/session /_calls/sign_out
  /_calls/owners/list /_calls/owners/one /_calls/owners/update /_calls/interests/*
  /_calls/tracts/list /_calls/tracts/one /_calls/leases/versions /_calls/follow_ups/list
  /_calls/outreach/record /_calls/standings/* /_calls/timeline/* /_calls/pasting/preview
  """

// This is called for each of two users, on one server.
fn set_up_users(name: Str) -> Customer {
  ((caller, _), (signed_out, _), officer) =
    (invited(name), invited("old-{name}"), signed_in("admin"))
  expect signed_out.post("/_calls/sign_out", "").status() == 204
  (leaver, leaver_id) = invited("left-{name}", :officer)
  work_on_a_lease(officer, caller, name)
  Customer {
    people: [copy caller],
    staff: [copy officer],
    staff_only: ["/_calls/people/*"],
    refused: [(signed_out, "/_calls/account/me"), (caller, only_for_officers)],
    leavers: [(leaver, officer.new_call(Server.people.set_disabled(leaver_id, true)))],
  }
}

// These are the test's examples of the calls whose arguments it can't make up.
fn work_on_a_lease(officer: TestClient, caller: TestClient, name: Str) {
  tract_id = add_tract(officer, name, [(name, "1/2")])
  id = officer.send(Server.leases.propose(tract_id, grazing(), day("02-01")))
  proposal = Proposal { officer, tract_id, id }
  proposal.revise(grazing("$20"))
  holding = holding_of(officer, tract_id, name)
  question = Question(id, 2, holding.owner_id, [])
  caller.send(Server.outreach.record(Seen.of(question), report(:spoke)))
  close_as(proposal, :dropped)
  officer.send(Server.closing.reopen(Seen.of(page_of(proposal).revision)))
}
