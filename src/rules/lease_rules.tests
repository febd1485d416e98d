import ../lease { Closing }
import ../ownership { owned_by }
import ./breaking {
  breaks, close, consent, dropped_lease, is_allowed, is_only_for_officers, lease_at, log, record,
  revise, sample_state, set_share, signed_by, tract_of,
}

test "only an officer changes a lease" {
  expect is_only_for_officers(db => {
    revise(edit db)
    log(edit db, :terms_issued, 3)
  })
}

test "new terms get a new number, and the old are kept" {
  expect breaks("new number", db => db.leases.put("grazing", lease_at(["$1", "$3"])))
  expect breaks("new number", db => db.leases.put("grazing", lease_at(["$1"])))
  expect breaks("new number", db => db.leases.put("grazing", lease_at(["$9", "$2", "$3"])))
  expect breaks("new number", db => db.leases.remove("grazing"))
}

test "a closed lease can only be reopened" {
  closed = dropped_lease()
  altered = each(
    Lease {
      ..closed,
      closing: Closing { ending: :approved, ownership: owned_by([("hal", "1/4")]) },
    },
    Lease {
      ..closed,
      closing: Closing { ending: :dropped, ownership: owned_by([("ada", "1/2")]) },
    },
  )
  expect breaks("only be reopened", db => db.leases.put("hay", altered))
  expect is_allowed(:officer, db => {
    db.leases.put("hay", lease_at(["$1"]))
    log(edit db, :reopened, 1, "hay")
  })
}

test "a lease closes with its tract's shares" {
  expect breaks("closes with", db => close(edit db, :dropped, share: "2/3"))
}

test "a lease is approved only if signatures meet its threshold" {
  expect is_allowed(:officer, db => {
    close(edit db, :dropped)
    log(edit db, :closed(:dropped), 2)
  })

  expect breaks("threshold", db => close(edit db, :approved))
}

test "consent is judged by signatures, and the tract's real shares" {
  var db = sample_state()
  record(edit db, signed_by("Ada"))
  close(edit db, :approved, share: "2/3")
  approved = db.leases.get("grazing") else panic("it was just closed")
  expect not has_enough_signatures(db, "grazing", approved)
  db.tracts.put("creek", tract_of([("ada", "2/3")]))
  expect has_enough_signatures(db, "grazing", approved)
  record(edit db, consent("ada", 2))  // This takes the signed entry's place.
  expect not has_enough_signatures(db, "grazing", approved)
}

test "a lease is approved with a record of consent" {
  var before = sample_state(), tx = saved_state.fake_tx("ann", Moment.epoch(), Role.officer.rank())
  set_share(edit before, "2/3", share_changes: 1)
  record(edit before, signed_by("Ada"))
  var after = copy before
  close(edit after, :approved, share: "2/3")
  log(edit after, :closed(:approved), 2)
  saved_state.run_rules(before, after, edit tx)
  expect tx.broken_rule is some(rule) and "{rule}".contains("record of consent")
}
