#!/usr/bin/env python3
"""An officer goes through many of the longest names, and every entry and record keeps the first."""
from server import DAY, LONGEST_TERMS, call, running

COUNT = 1000


def approve_large_lease():
    """Each of its 1,000 owners says yes and then signs, so its history is long."""
    tract_id = call("tracts/add", parcel={"name": "Large"})
    for start in [0, 500]:
        rows = [f"Heir {start + i}\t1/1000" for i in range(500)]
        call("pasting/add_all", tract_id=tract_id, pasted="\n".join(rows))
    lease_id = call("leases/propose", tract_id=tract_id, terms=LONGEST_TERMS, issued_on=DAY)
    report = {"outcome": "agrees", "method": "mail", "day": DAY}
    for paper in ["unsigned", {"signed": {"filed_in": "Drawer 4", "signer_changes": 0}}]:
        for owner in call("standings/one", id=lease_id)["owners"]:
            call("outreach/record", asked=owner["question"], report=report, paper=paper)
    call("closing/close", seen=call("standings/one", id=lease_id)["revision"], ending="approved")
    return lease_id


with running():
    lease_id = approve_large_lease()
    record = call("records/of_lease", id=lease_id)
    name = "Land officer"
    for i in range(COUNT):
        name = call("account/change_name", change={"was": name, "now": str(i).rjust(100, "𐓏")})
    assert call("account/me")["name"] == name and name.endswith(str(COUNT - 1))
    authors = {item["author"] for item in call("timeline/of_lease", id=lease_id)}
    assert authors == {f"Land officer (now {name})"}
    assert call("records/of_lease", id=lease_id) == record
