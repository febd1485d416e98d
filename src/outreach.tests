import server/scenarios { anonymous }
import ./history { Outcome, report }
import ./leases { grazing, Proposal, propose_grazing }
import ./main { play }
import ./shares
import ./tracts { holding_of }

with scenarios

// The question as a screen would have it after this many answers to this version.
fn asked(proposal: Proposal, name: Str, answer_count: Int = 0, version: Int = 1) -> Seen<Question> {
  owner_id = holding_of(proposal.officer, proposal.tract_id, name).owner_id
  Seen.of(Question { lease_id: proposal.id, version, owner_id, answer_count })
}

// Returns "saved", or else the refusal.
fn attempt(proposal: Proposal, question: Seen<Question>, made: Report) -> Text {
  proposal.officer.send(Server.outreach.record(question, made)) catch e { return e.message }
  "saved"
}

test "nothing is recorded against old wording, even once that wording is put back" {
  play(() => {
    lease = propose_grazing()
    lease.revise(grazing("$20"))
    lease.revise(grazing())
    for outcome in Outcome.all {
      expect attempt(lease, asked(lease, "Ada"), report(outcome))
        .starts_with("The terms have changed")
    }

    current = asked(lease, "Ada", version: 3)
    expect attempt(lease, current, report(:agrees, "02-28")).contains("was about other wording")
    expect attempt(lease, current, report(:agrees)) == "saved"
  })
}

test "only a consent can be withdrawn, and a void needs a reason" {
  play(() => {
    lease = propose_grazing()
    (first, second) = (asked(lease, "Ada"), asked(lease, "Ada", 1))
    expect attempt(lease, first, report(:withdraws)) == "They have no consent to withdraw."
    expect attempt(lease, first, report(:mistake)).contains("nothing recorded")
    expect attempt(lease, first, report(:agrees)) == "saved"
    expect attempt(lease, second, report(:declines)).contains("record that they withdraw")
    expect attempt(lease, second, report(:mistake)) == "Say what the mistake was."
  })
}

test "a consent that arrives late, by mail or from a stale screen, doesn't undo a withdrawal" {
  play(() => {
    lease = propose_grazing()
    expect attempt(lease, asked(lease, "Ada"), report(:agrees, "02-10")) == "saved"
    expect attempt(lease, asked(lease, "Ada", 1), report(:withdraws, "02-20")) == "saved"
    expect attempt(lease, asked(lease, "Ada", 2), report(:agrees, "02-19"))
      == "They gave a later answer on 2027-02-20, which stands."
    expect attempt(lease, asked(lease, "Ada"), report(:agrees)).starts_with("A colleague has just")
  })
}

test "a contact can't be in the future, or come after its follow-up" {
  play(() => {
    lease = propose_grazing()
    backward = Report { ..report(:spoke), follow_up: leases.day("02-28") }
    expect attempt(lease, asked(lease, "Ada"), report(:agrees, "03-02"))
      == "That day hasn't come yet."
    expect attempt(lease, asked(lease, "Ada"), backward).starts_with("A follow-up can't")
  })
}

test "nothing is recorded by a visitor, or for someone who is off the tract" {
  play(() => {
    lease = propose_grazing()
    question = asked(lease, "Ada")
    expect anonymous().send(Server.outreach.record(question, report(:agrees))) fails e
      and e.kind is :signed_out
    ada = holding_of(lease.officer, lease.tract_id, "Ada")
    lease.officer.send(Server.shares.remove(lease.tract_id, Seen.of(ada)))
    expect attempt(lease, question, report(:agrees)) == "That owner has no share of this tract now."
  })
}
