import ../history { Entry }
import ../state { Parcel, Tract }
import ./breaking {
  breaks, broken_rule, close, consent, is_allowed, lease_at, log, record, rename, revise, tract_of,
}

test "the history is never edited or erased" {
  expect breaks("never edited", db => db.entries.remove(("grazing", "1")))
  expect breaks("never edited", db => db.entries.put(("grazing", "1"), consent("ada", 2)))
}

test "an entry names who recorded it" {
  expect breaks("who recorded", db => record(edit db, consent("ada", 2, author_id: "bo")))
  expect breaks("who recorded", db => record(edit db, Entry {
    ..consent("ada", 2),
    author_renames: 1,
  }))
}

test "each change to a lease is added to its history" {
  rule = "added to its history"
  expect breaks(rule, db => revise(edit db))
  expect breaks(rule, db => close(edit db, :dropped))
  expect breaks(rule, db => db.leases.put("hay", lease_at(["$1"])))
  expect breaks(rule, db => db.leases.put("timber", lease_at(["$1"])))
  expect breaks(rule, db => {
    close(edit db, :dropped)
    log(edit db, :closed(:approved), 2)
  })
}

test "each lease with a report about an owner tells of their rename, even a closed one" {
  expect breaks("their rename", db => rename(edit db, "ada", "Ada", "Cal"))
  expect breaks("their rename", db => {
    rename(edit db, "ivy", "Ivy", "Cal")
    log(edit db, :renamed("ivy", "Ivy", "Cal"), 2)
  })

  expect is_allowed(:officer, db => {
    rename(edit db, "ivy", "Ivy", "Cal")
    log(edit db, :renamed("ivy", "Ivy", "Cal"), 1, "hay")
  })
}

test "each lease on a tract tells of a change to its details, even a closed one" {
  was = Parcel { name: "Creek" }
  now = each(
    Parcel { name: "Butte" },
    Parcel { ..was, location: "Sec 22" },
    Parcel { ..was, acres: 40 },
  )
  (is_told_if_open, is_told_if_closed) = (each(false, true), each(false, true))
  broken = broken_rule(:officer, db => {
    db.tracts.put("creek", Tract { ..tract_of([("ada", "1/2")]), parcel: now })
    if is_told_if_open { log(edit db, :tract_changed(was, now), 2) }
    if is_told_if_closed { log(edit db, :tract_changed(was, now), 1, "hay") }
  })

  if is_told_if_open and is_told_if_closed {
    expect broken is none
  } else {
    expect broken?.contains("its details") == true
  }
}

test "the history tells of no change that wasn't made" {
  event = each(
    Event.terms_issued,
    Event.closed(:approved),
    Event.reopened,
    Event.renamed("ada", "Ada", "Cal"),
    Event.renamed("ada", "Cal", "Ada"),
    Event.renamed("ada", "Ada", "Ada"),
    Event.tract_changed(Parcel { name: "Creek" }, Parcel { name: "Butte" }),
    Event.tract_changed(Parcel { name: "Butte" }, Parcel { name: "Creek" }),
    Event.tract_changed(Parcel { name: "Creek" }, Parcel { name: "Creek" }),
  )
  expect breaks("wasn't made", db => log(edit db, event, 2))
  expect breaks("wasn't made", db => {
    revise(edit db)
    log(edit db, :terms_issued, 2)
  })
}

test "nothing that a record refers to is deleted" {
  expect breaks("is deleted", db => db.owners.remove(each("ada", "hal", "ivy")))
  expect breaks("is deleted", db => db.tracts.remove("creek"))
}
