#!/usr/bin/env python3
"""Renames an owner and changes their tract, which each add an entry to every one of its leases."""
from server import DAY, LONGEST_TERMS, call, running

COUNT = 500

with running():
    parcel = {"name": "Busy", "location": "a" * 200}
    tract_id = call("tracts/add", parcel=parcel)
    call("shares/add", tract_id=tract_id, name="Dee", share="2/3")
    [dee] = call("tracts/one", id=tract_id)["holdings"]
    for _ in range(COUNT):
        lease_id = call("leases/propose", tract_id=tract_id, terms=LONGEST_TERMS, issued_on=DAY)
        asked = {"lease_id": lease_id, "version": 1, "owner_id": dee["owner_id"], "answer_count": 0}
        report = {"outcome": "agrees", "method": "mail", "day": DAY}
        call("outreach/record", asked=asked, report=report, paper="unsigned")

    card = call("owners/one", id=dee["owner_id"])
    call("owners/update", id=dee["owner_id"], change={"was": card, "now": card | {"name": "D" * 100}})
    call("tracts/update", id=tract_id, change={"was": parcel, "now": parcel | {"location": "b" * 200}})
    consents = call("interests/consents_of", id=dee["owner_id"])
    reports = call("timeline/of_owner", id=dee["owner_id"])
    assert len(consents) == COUNT and [report["owner"]["then"] for report in reports] == ["Dee"] * COUNT
    assert all(len(call("timeline/of_lease", id=consent["lease_id"])) == 4 for consent in consents)
