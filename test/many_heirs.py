#!/usr/bin/env python3
"""Sends the longest list of heirs. Every other save waits for this one, so it has to be read well
within the CPU limit."""
from server import call, running

with running():
    tract_id = call("tracts/add", parcel={"name": "Estate"})
    call("shares/add", tract_id=tract_id, name="Elder", share="1/2")
    [elder] = call("tracts/one", id=tract_id)["holdings"]
    heirs = [f"h{i}" for i in range(180_000)] + ["h0"]
    try:
        call("shares/pass_on", tract_id=tract_id, seen=elder, heirs=heirs)
    except SystemExit as refusal:
        assert "h0 is named twice" in str(refusal), refusal
    else:
        raise SystemExit("An heir was accepted twice.")
