import server/scenarios { anonymous }
import ../share/fraction { fraction }
import ./helpers {
  answer, close_as, day, dee_and_ben, figures, five_owners, grazing, holding_of, invited,
  lease_among, outlook, page_of, Proposal, reopen, report, sign, standing, take_off,
}
import ./history { Outcome }
import ./main { play }
import ./shares

with scenarios

// The question as a screen would have it after this many answers to this version.
fn question(lease: Proposal, name: Str, answer_count: Int = 0, version: Int = 1) -> Question {
  owner_id = holding_of(lease.officer, lease.tract_id, name).owner_id
  Question { lease_id: lease.id, version, owner_id, answer_count }
}

test "nothing is recorded against old wording, even once that wording is put back" {
  play(() => {
    lease = lease_among(five_owners)
    first = question(lease, "Ada")
    lease.revise(grazing("$20"))
    lease.revise(grazing())
    for outcome in Outcome.all {
      expect answer(lease, "Ada", outcome, asked: first) fails e
        and e.message.starts_with("The terms have changed")
    }

    expect answer(lease, "Ada", :agrees, on: "2027-02-28") fails e
      and e.message.contains("was about other wording")
    answer(lease, "Ada", :agrees, asked: question(lease, "Ada", version: 3))
  })
}

test "only a consent can be withdrawn, and a void needs a reason" {
  play(() => {
    lease = lease_among(five_owners)
    expect answer(lease, "Ada", :withdraws) fails e
      and e.message == "They have no consent to withdraw."
    expect answer(lease, "Ada", :mistake) fails e and e.message.contains("nothing recorded")
    answer(lease, "Ada", :agrees, asked: question(lease, "Ada"))
    expect answer(lease, "Ada", :declines, asked: question(lease, "Ada", 1)) fails e
      and e.message.contains("record that they withdraw")
    expect answer(lease, "Ada", :mistake) fails e and e.message == "Say what the mistake was."
  })
}

test "a consent that arrives late, by mail or from a stale screen, doesn't undo a withdrawal" {
  play(() => {
    lease = lease_among(five_owners)
    answer(lease, "Ada", :agrees, on: "2027-02-10")
    answer(lease, "Ada", :withdraws, on: "2027-02-20")
    expect answer(lease, "Ada", :agrees, on: "2027-02-19", asked: question(lease, "Ada", 2)) fails e
      and e.message == "They gave a later answer on 2027-02-20, which stands."
    expect answer(lease, "Ada", :agrees, asked: question(lease, "Ada")) fails e
      and e.message.starts_with("A colleague has just")
  })
}

test "a consent that arrives late doesn't undo a withdrawal, even after a void" {
  play(() => {
    lease = lease_among(five_owners, issued_on: "2027-02-01")
    answer(lease, "Dee", :agrees)
    answer(lease, "Ada", :agrees, on: "2027-02-01")
    withdrawal = (Outcome.withdraws, "2027-02-10")
    call = (Outcome.spoke, "2027-02-11")
    for (outcome, on) in each([withdrawal, call], [call, withdrawal]) {
      answer(lease, "Ada", outcome, on: on)
    }

    answer(lease, "Ada", :mistake, on: "2027-02-11", note: "That was someone else.")
    expect answer(lease, "Ada", :agrees, on: "2027-02-02") fails e
      and e.message.starts_with("They're on record as saying no on 2027-02-10")
    expect outlook(lease) == "1/4 within_reach Ada"
    answer(lease, "Ada", :agrees, on: "2027-02-12", asked: question(lease, "Ada", 3))
    expect outlook(lease) == "7/12 awaiting_signatures Ada Dee"
  })
}

test "the wrong answer can be voided, and the right one entered in its place" {
  play(() => {
    lease = lease_among(five_owners)
    answer(lease, "Ada", :declines, on: "2027-02-10")
    answer(lease, "Ada", :mistake, on: "2027-02-20", note: "That was Dee.")
    answer(lease, "Ada", :agrees, on: "2027-02-10")

    answer(lease, "Dee", :agrees, on: "2027-02-10")
    answer(lease, "Dee", :mistake, on: "2027-02-20", note: "That was Ada.")
    answer(lease, "Dee", :declines, on: "2027-02-05")
    expect outlook(lease) == "1/3 within_reach Ben Cal"
  })
}

test "a contact can't be in the future, or come after its follow-up" {
  play(() => {
    lease = lease_among(five_owners)
    expect answer(lease, "Ada", :agrees, on: "2027-03-02") fails e
      and e.message == "That day hasn't come yet."
    expect answer(lease, "Ada", :spoke, follow_up: day("2027-02-28")) fails e
      and e.message.starts_with("A follow-up can't")
  })
}

test "nothing is recorded by a visitor, or for someone who is off the tract" {
  play(() => {
    lease = lease_among(five_owners)
    asked = question(lease, "Ada")
    expect anonymous().send(Server.outreach.record(Seen.of(asked), report(:agrees))) fails e
      and e.kind is :signed_out
    take_off(lease, "Ada")
    expect answer(lease, "Ada", :agrees, asked: asked) fails e
      and e.message == "That owner has no share of this tract now."
  })
}

// ## Withdrawing when nothing else can be recorded

test "a dropped lease takes a withdrawal and nothing else, and reopening doesn't undo it" {
  play(() => {
    lease = lease_among(dee_and_ben)
    sign(lease, "Dee", on: "2026-12-01")
    close_as(lease, :dropped)
    as_ray = Proposal { ..lease, officer: invited("ray").0 }
    expect answer(as_ray, "Ben", :agrees, on: "2026-12-10") fails e and e.message.contains("closed")
    expect answer(as_ray, "Dee", :mistake, on: "2026-12-10", note: "That was Ben.") fails e
      and e.message.contains("closed")
    expect answer(as_ray, "Dee", :withdraws, on: "2026-11-20") fails e
      and e.message == "They gave a later answer on 2026-12-01, which stands."
    answer(as_ray, "Dee", :withdraws, on: "2026-12-10")
    expect page_of(lease).summary.ending == :dropped and figures(lease) == "0 1/3 2/3 0"

    reopen(lease)
    expect outlook(lease) == "0 out_of_reach"
    expect close_as(lease, :approved) fails e and e.message.contains("threshold isn't met")
  })
}

test "someone who is off the tract can withdraw, and putting them back doesn't undo it" {
  play(() => {
    lease = lease_among(dee_and_ben)
    sign(lease, "Dee", on: "2026-12-01")
    (agreed, withdrew) = (question(lease, "Dee", 1), question(lease, "Dee", 2))
    take_off(lease, "Dee")
    answer(lease, "Dee", :withdraws, on: "2026-12-10", asked: agreed)
    expect figures(lease) == "0 1/3 0 2/3"
    expect answer(lease, "Dee", :agrees, on: "2026-12-12", asked: withdrew) fails e
      and e.message.contains("has no share")

    lease.officer.send(Server.shares.add(lease.tract_id, "Dee", fraction("2/3")))
    expect standing(lease, "Dee").stance is :withdrew and outlook(lease) == "0 out_of_reach"
    expect answer(lease, "Dee", :agrees, on: "2026-12-05") fails e
      and e.message.contains("a later answer")
    answer(lease, "Dee", :agrees, on: "2026-12-12", asked: withdrew)
    expect outlook(lease) == "2/3 awaiting_signatures Dee"
  })
}

test "there's no withdrawing from an approved lease, or of a consent that was set aside" {
  play(() => {
    approved = lease_among(dee_and_ben)
    sign(approved, "Dee", on: "2026-12-01")
    close_as(approved, :approved)
    expect answer(approved, "Dee", :withdraws) fails e and e.message.contains("closed")
    expect outlook(approved) == "2/3 met"

    revised = lease_among(dee_and_ben, tract: "Butte")
    sign(revised, "Dee", on: "2026-12-01")
    revised.revise(grazing("$20"))
    close_as(revised, :dropped)
    expect answer(revised, "Dee", :withdraws, asked: question(revised, "Dee", 1)) fails e
      and e.message.starts_with("The terms have changed")
    expect answer(revised, "Dee", :withdraws, asked: question(revised, "Dee", version: 2)) fails e
      and e.message == "They have no consent to withdraw."
  })
}
