#!/usr/bin/env python3
"""Takes a tract of 1,000 owners through the built server, and checks its figures against Python's
own fractions. The owners come in the longest lists allowed, and the wording is the longest too."""
import random
from fractions import Fraction

from server import DAY, LONGEST_TERMS, call, running

THRESHOLD = Fraction(LONGEST_TERMS["threshold"]["share"])


def draw_shares():
    """Returns shares whose common denominator has over 60 digits."""
    draw = random.Random(1)
    return {f"Heir {i}": Fraction(draw.randint(1, 9), 48 * draw.randint(100, 170)) for i in range(1000)}


def propose(shares):
    tract_id = call("tracts/add", parcel={"name": "Large"})
    rows = [f"{name}\t{share}\t555-0100\their@example.com\t{'Road ' * 40}" for name, share in shares.items()]
    for start in range(0, len(rows), 500):
        call("pasting/add_all", tract_id=tract_id, pasted="\n".join(rows[start : start + 500]))
    return call("leases/propose", tract_id=tract_id, terms=LONGEST_TERMS, issued_on=DAY)


def record_answers(lease_id):
    """Has every fifth owner agree and the next one decline, and returns the answers by name."""
    answers = {}
    for i, owner in enumerate(call("standings/one", id=lease_id)["owners"]):
        if i % 5 < 2:
            outcome = answers[owner["holding"]["name"]] = ["agrees", "declines"][i % 5]
            report = {"outcome": outcome, "method": "mail", "day": DAY}
            call("outreach/record", asked=owner["question"], report=report, paper="unsigned")
    return answers


def check_figures(page, shares, answers):
    def held(answer):
        return [share for name, share in shares.items() if answers.get(name) == answer]

    tally = page["summary"]["tally"]
    consenting = sum(held("agrees"))
    assert Fraction(tally["consenting"]) == consenting
    assert Fraction(tally["opposed"]) == sum(held("declines"))
    assert Fraction(tally["undecided"]) == sum(held(None))
    assert Fraction(tally["unlisted"]) == 1 - sum(shares.values())
    assert Fraction(tally["shortfall"]) == THRESHOLD - consenting
    assert sum(shares.values()).denominator > 10**60

    needed = [shares[owner["holding"]["name"]] for owner in page["owners"] if owner["is_needed"]]
    best_of_fewer = sorted(held(None), reverse=True)[: len(needed) - 1]
    assert tally["verdict"] == "within_reach" and tally["owners_needed"] == len(needed)
    assert consenting + sum(best_of_fewer) <= THRESHOLD < consenting + sum(needed)


def check_signing_and_approval(lease_id, shares):
    """Everyone says yes, and then just the fewest sign, each by a guardian with the longest name."""
    for owner in call("standings/one", id=lease_id)["owners"]:
        report = {"outcome": "agrees", "method": "phone", "day": DAY}
        call("outreach/record", asked=owner["question"], report=report, paper="unsigned")

    page = call("standings/one", id=lease_id)
    needed = [owner for owner in page["owners"] if owner["is_needed"]]
    signed = [shares[owner["holding"]["name"]] for owner in needed]
    assert page["summary"]["tally"]["verdict"] == "awaiting_signatures"
    assert signed == sorted(shares.values(), reverse=True)[: len(needed)]
    assert sum(signed[:-1]) <= THRESHOLD < sum(signed)

    guardian = {"name": "G" * 100, "capacity": "guardian"}
    for owner in needed:
        seen = {"owner_id": owner["holding"]["owner_id"], "change_count": 0}
        call("representatives/appoint", seen=seen, representative=guardian, day=DAY)
        report = {"outcome": "agrees", "method": "mail", "day": DAY}
        paper = {"signed": {"filed_in": "f" * 200, "signer_changes": 1}}
        call("outreach/record", asked=owner["question"], report=report, paper=paper)

    draft = call("records/of_lease", id=lease_id)["record"]
    assert Fraction(draft["signed_total"]) == sum(signed)
    assert {owner["name"]: Fraction(owner["share"]) for owner in draft["owners"]} == shares
    signers = [owner["signed"]["signature"]["signer"] for owner in draft["owners"] if owner.get("signed")]
    assert signers == [guardian] * len(needed)
    call("closing/close", seen=call("standings/one", id=lease_id)["revision"], ending="approved")
    assert call("records/of_lease", id=lease_id)["record"] == draft


with running():
    shares = draw_shares()
    lease_id = propose(shares)
    answers = record_answers(lease_id)
    check_figures(call("standings/one", id=lease_id), shares, answers)
    check_signing_and_approval(lease_id, shares)
