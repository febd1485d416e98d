#!/usr/bin/env python3
"""Takes a tract of 1,000 owners through the built server, and checks its figures against Python's
own fractions. The owners come in the longest lists allowed, and the wording is the longest too."""
import json
import os
import random
import subprocess
import tempfile
import time
import urllib.error
import urllib.request
from fractions import Fraction

URL = os.environ["URL"].rstrip("/")
LOGIN = {"email": "officer@example.com", "password": "a-long-password"}
DAY = "2020-01-01"
THRESHOLD = Fraction(1, 2)
browser = urllib.request.build_opener(
    urllib.request.ProxyHandler({}), urllib.request.HTTPCookieProcessor()
)


def call(export, **arguments):
    body = json.dumps(arguments).encode()
    headers = {"content-type": "application/json", "origin": URL}
    try:
        reply = browser.open(urllib.request.Request(f"{URL}/_calls/{export}", body, headers), timeout=60)
    except urllib.error.HTTPError as refusal:
        raise SystemExit(f"{export}: {refusal.code} {refusal.read().decode()}")
    return json.loads(reply.read() or "null")


def wait_for_server():
    for _ in range(300):
        try:
            return browser.open(f"{URL}/healthz")
        except OSError:
            time.sleep(0.1)
    raise SystemExit("The server didn't start.")


def draw_shares():
    """Returns shares whose common denominator has over 60 digits."""
    draw = random.Random(1)
    return {f"Heir {i}": Fraction(draw.randint(1, 9), 48 * draw.randint(100, 170)) for i in range(1000)}


def propose(shares):
    tract_id = call("tracts/add", parcel={"name": "Large"})
    rows = [f"{name}\t{share}\t555-0100\their@example.com\t{'Road ' * 40}" for name, share in shares.items()]
    for start in range(0, len(rows), 500):
        call("pasting/add_all", tract_id=tract_id, pasted="\n".join(rows[start : start + 500]))
    threshold = {"comparison": "more_than", "share": str(THRESHOLD)}
    terms = {"title": "Hay", "lessee": "Ranch", "wording": "word " * 10_000, "threshold": threshold}
    return call("leases/propose", tract_id=tract_id, terms=terms, issued_on=DAY)


def record_answers(lease_id):
    """Has every fifth owner agree and the next one decline, and returns the answers by name."""
    answers = {}
    for i, owner in enumerate(call("standings/one", id=lease_id)["owners"]):
        if i % 5 < 2:
            outcome = answers[owner["holding"]["name"]] = ["agrees", "declines"][i % 5]
            report = {"outcome": outcome, "method": "mail", "day": DAY}
            call("outreach/record", asked=owner["question"], report=report, paper="unsigned")
    return answers


def check_figures(page, shares, answers):
    def held(answer):
        return [share for name, share in shares.items() if answers.get(name) == answer]

    tally = page["summary"]["tally"]
    consenting = sum(held("agrees"))
    assert Fraction(tally["consenting"]) == consenting
    assert Fraction(tally["opposed"]) == sum(held("declines"))
    assert Fraction(tally["undecided"]) == sum(held(None))
    assert Fraction(tally["unlisted"]) == 1 - sum(shares.values())
    assert Fraction(tally["shortfall"]) == THRESHOLD - consenting
    assert sum(shares.values()).denominator > 10**60

    needed = [shares[owner["holding"]["name"]] for owner in page["owners"] if owner["is_needed"]]
    best_of_fewer = sorted(held(None), reverse=True)[: len(needed) - 1]
    assert tally["verdict"] == "within_reach" and tally["owners_needed"] == len(needed)
    assert consenting + sum(best_of_fewer) <= THRESHOLD < consenting + sum(needed)


def check_signing_and_approval(lease_id, shares):
    """Everyone says yes, and then just the fewest sign, each by a guardian with the longest name."""
    for owner in call("standings/one", id=lease_id)["owners"]:
        report = {"outcome": "agrees", "method": "phone", "day": DAY}
        call("outreach/record", asked=owner["question"], report=report, paper="unsigned")

    page = call("standings/one", id=lease_id)
    needed = [owner for owner in page["owners"] if owner["is_needed"]]
    signed = [shares[owner["holding"]["name"]] for owner in needed]
    assert page["summary"]["tally"]["verdict"] == "awaiting_signatures"
    assert signed == sorted(shares.values(), reverse=True)[: len(needed)]
    assert sum(signed[:-1]) <= THRESHOLD < sum(signed)

    guardian = {"name": "G" * 100, "capacity": "guardian"}
    for owner in needed:
        seen = {"owner_id": owner["holding"]["owner_id"], "change_count": 0}
        call("representatives/appoint", seen=seen, representative=guardian, day=DAY)
        report = {"outcome": "agrees", "method": "mail", "day": DAY}
        paper = {"signed": {"filed_in": "f" * 200, "signer_changes": 1}}
        call("outreach/record", asked=owner["question"], report=report, paper=paper)

    draft = call("records/of_lease", id=lease_id)["record"]
    assert Fraction(draft["signed_total"]) == sum(signed)
    assert {owner["name"]: Fraction(owner["share"]) for owner in draft["owners"]} == shares
    signers = [owner["signed"]["signature"]["signer"] for owner in draft["owners"] if owner.get("signed")]
    assert signers == [guardian] * len(needed)
    call("closing/close", seen=call("standings/one", id=lease_id)["revision"], ending="approved")
    assert call("records/of_lease", id=lease_id)["record"] == draft


def check_longest_list_of_heirs():
    """Every other save waits for this one, so it has to be read well within the CPU limit."""
    tract_id = call("tracts/add", parcel={"name": "Estate"})
    call("shares/add", tract_id=tract_id, name="Elder", share="1/2")
    [elder] = call("tracts/one", id=tract_id)["holdings"]
    heirs = [f"h{i}" for i in range(180_000)] + ["h0"]
    try:
        call("shares/pass_on", tract_id=tract_id, seen=elder, heirs=heirs)
    except SystemExit as refusal:
        assert "h0 is named twice" in str(refusal), refusal
    else:
        raise SystemExit("An heir was accepted twice.")


def check_changes_behind_many_leases(count=500):
    """A rename and a change to the tract each add an entry to every one of these leases."""
    parcel = {"name": "Busy", "location": "a" * 200}
    tract_id = call("tracts/add", parcel=parcel)
    call("shares/add", tract_id=tract_id, name="Dee", share="2/3")
    [dee] = call("tracts/one", id=tract_id)["holdings"]
    threshold = {"comparison": "more_than", "share": str(THRESHOLD)}
    terms = {"title": "Hay", "lessee": "Ranch", "wording": "word " * 10_000, "threshold": threshold}
    for _ in range(count):
        lease_id = call("leases/propose", tract_id=tract_id, terms=terms, issued_on=DAY)
        asked = {"lease_id": lease_id, "version": 1, "owner_id": dee["owner_id"], "answer_count": 0}
        report = {"outcome": "agrees", "method": "mail", "day": DAY}
        call("outreach/record", asked=asked, report=report, paper="unsigned")

    card = call("owners/one", id=dee["owner_id"])
    call("owners/update", id=dee["owner_id"], change={"was": card, "now": card | {"name": "D" * 100}})
    call("tracts/update", id=tract_id, change={"was": parcel, "now": parcel | {"location": "b" * 200}})
    consents = call("interests/consents_of", id=dee["owner_id"])
    reports = call("timeline/of_owner", id=dee["owner_id"])
    assert len(consents) == count and [report["owner_name"] for report in reports] == ["Dee"] * count
    assert all(len(call("timeline/of_lease", id=consent["lease_id"])) == 4 for consent in consents)


def check_changes_of_own_name(lease_id, count=1000):
    """The officer goes through this many of the longest names, and every entry keeps the first."""
    record = call("records/of_lease", id=lease_id)
    name = "Land officer"
    for i in range(count):
        name = call("account/change_name", change={"was": name, "now": str(i).rjust(100, "𐓏")})
    assert call("account/me")["name"] == name and name.endswith(str(count - 1))
    authors = {item["author"] for item in call("timeline/of_lease", id=lease_id)}
    assert authors == {f"Land officer (now {name})"}
    assert call("records/of_lease", id=lease_id) == record


with tempfile.TemporaryDirectory() as folder:
    settings = {"DATA": f"{folder}/data", "ADMIN_EMAIL": LOGIN["email"], "ADMIN_PASSWORD": LOGIN["password"]}
    server = subprocess.Popen([os.environ["PROGRAM"]], env=os.environ | settings)
    try:
        wait_for_server()
        call("account/sign_in", **LOGIN)
        shares = draw_shares()
        lease_id = propose(shares)
        answers = record_answers(lease_id)
        check_figures(call("standings/one", id=lease_id), shares, answers)
        check_signing_and_approval(lease_id, shares)
        check_longest_list_of_heirs()
        check_changes_behind_many_leases()
        check_changes_of_own_name(lease_id)
    finally:
        server.terminate()
        server.wait()
