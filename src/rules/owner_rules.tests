import ../signing { Appointment }
import ../state { Contact, Owner }
import ./breaking { appoint, breaks, guardianship, is_allowed, is_only_for_officers, rename }

test "only an officer adds, renames or removes an owner" {
  expect is_allowed(:outreach, db => db.owners.put("ada", Owner("Ada", Contact { phone: "1" })))
  expect is_only_for_officers(db => db.owners.put("ben", Owner("Ben", Contact {})))
  expect is_only_for_officers(db => rename(edit db, "zoe", "Zoe", "Ben"))
  expect is_only_for_officers(db => db.owners.remove("zoe"))
}

test "a card keeps each of its renames, and no others" {
  rule = "each of its renames"
  expect breaks(rule, db => db.owners.put("zoe", Owner("Cal", Contact {})))
  expect breaks(rule, db => rename(edit db, "zoe", "Zoe", "Cal", author_id: "bo"))
  expect breaks(rule, db => rename(edit db, "zoe", "Zoe", "Cal", author_renames: 1))
  expect breaks(rule, db => rename(edit db, "zoe", "Zed", "Cal"))
  expect breaks(rule, db => rename(edit db, "zoe", "Cal", "Zoe"))
  expect breaks(rule, db => rename(edit db, "ben", "Cal", "Ben"))
}

test "only an officer changes a representative, and the card keeps each change" {
  (rule, ending) =
    ("changes a representative", Appointment { ..guardianship(), representative: none })
  expect is_only_for_officers(db => appoint(edit db, "ada", [guardianship()]))
  expect is_only_for_officers(db => appoint(edit db, "hal", [guardianship(), ending]))
  expect breaks(rule, db => db.owners.put("hal", Owner("Hal", Contact {})))
  expect breaks(rule, db => appoint(edit db, "hal", [ending]))
  expect breaks(rule, db => appoint(edit db, "ada", [guardianship("1970-01-02")]))
  expect breaks(rule, db => appoint(edit db, "ada", [Appointment { ..ending, author_id: "bo" }]))
  expect breaks(rule, db => appoint(edit db, "ada", [Appointment { ..ending, author_renames: 1 }]))
  expect breaks(rule, db => appoint(edit db, "ada", [Appointment { ..ending, at: ending.at + 1s }]))
}
