import ../helpers { day, grazing, report }
import ../history { Entry, Outcome }
import ../signing { Appointment }
import ../state { Contact }
import ./breaking {
  breaks, close, consent, from_ada, guardianship, is_allowed, record, sample_state, signed_by,
}

test "only an owner answers, and only to an open lease's current terms" {
  expect is_allowed(:outreach, db => record(edit db, consent("ada", 2)))
  expect breaks("only an owner", db => record(edit db, consent("ada", each(1, 3))))
  expect breaks("only an owner", db => record(edit db, consent("ben", 2)))
  expect breaks("only an owner", db => {
    close(edit db, :dropped)
    record(edit db, consent("ada", 2))
  })
}

test "a dropped lease, or someone with no share, gets only the withdrawal of a standing consent" {
  from_ivy = Entry { ..consent("ivy", 1), event: :reported("ivy", report(each(Outcome.all))) }
  is_withdrawal = from_ivy.event == :reported("ivy", report(:withdraws))
  expect is_allowed(:outreach, db => db.entries.put(("hay", "2"), from_ivy)) == is_withdrawal

  from_hal = Entry { ..from_ivy, event: :reported("hal", report(:withdraws)) }
  expect breaks("only an owner", db => db.entries.put(("hay", "2"), from_hal))
  expect breaks("only an owner", db => record(edit db, Entry { ..from_ivy, version: 2 }))
}

test "a consent can't be withdrawn once its lease is approved, or its terms have changed" {
  var db = sample_state()
  expect not db.may_withdraw("grazing", 1, "ada")
  record(edit db, consent("ada", 2))
  expect db.may_withdraw("grazing", 2, "ada") and not db.may_withdraw("grazing", 1, "ada")
  close(edit db, :approved)
  expect not db.may_withdraw("grazing", 2, "ada")
}

test "a consent that arrives late doesn't undo a no" {
  expect breaks("arrives late", db => record(edit db, from_ada(:agrees, "2027-02-09")))
  expect is_allowed(:outreach, db => record(edit db, from_ada(:agrees, "2027-02-10")))
  expect is_allowed(:outreach, db => record(edit db, from_ada(:spoke, "2027-02-09")))
}

test "only the person entitled to sign a consent does" {
  expect is_allowed(:outreach, db => record(edit db, signed_by("Ada")))
  wrong = each(
    signed_by("Ruth"),
    signed_by("Ada", capacity: :guardian),
    signed_by("Ada", outcome: :declines),
  )
  expect breaks("entitled", db => record(edit db, wrong))

  (ada, ruth) = (Signer { name: "Ada" }, Signer { name: "Ruth", capacity: :guardian })
  var owner = Owner { ..Owner("Ada", Contact {}), appointments: [guardianship("2027-02-10")] }
  expect may_sign(ruth, owner, day("2027-02-10")) and not may_sign(ruth, owner, day("2027-02-09"))
  expect not may_sign(each(ada, Signer { ..ruth, capacity: :executor }), owner, day("2027-02-10"))
  owner.appointments.push(Appointment { ..guardianship("2027-02-20"), representative: none })
  expect may_sign(ada, owner, day("2027-02-20")) and not may_sign(ada, owner, day("2027-02-19"))
  expect not may_sign(ruth, owner, day("2027-02-20"))
}
