// These tests break each rule in `State.rules` on purpose. The mutations never do, so nothing else
// would notice if a rule were weakened or removed.
import system
import ../share/fraction { fraction }
import ./helpers { day, grazing, report }
import ./history { Outcome }
import ./lease { Closing, Version }
import ./ownership { owned_by }
import ./signing { Capacity, Representative, Signature }

fn tract_of(shares: [(Str, Str)]) -> Tract {
  Tract { parcel: Parcel { name: "Creek" }, ownership: owned_by(shares) }
}

// A lease that has had a version for each of these rents.
fn lease_at(rents: [Str]) -> Lease {
  var earlier = rents.map(rent => Version { terms: grazing(rent), issued_on: day("2027-02-01") })
  current = earlier.pop() else panic("there's a rent")
  Lease { tract_id: "creek", current, earlier }
}

fn consent(owner_id: Str, version: Int, author_id: Str = "ann") -> Entry {
  Entry { version, author_id, at: Moment.epoch(), event: :reported(owner_id, report(:agrees)) }
}

fn from_ada(outcome: Outcome, date: Str) -> Entry {
  Entry { ..consent("ada", 2), event: :reported("ada", report(outcome, date)) }
}

fn signed_by(name: Name, capacity: Capacity? = none, outcome: Outcome = :agrees) -> Entry {
  signature = Signature {
    signer: Signer { name, capacity },
    filed_in: "Drawer 4",
    share: fraction("1/2"),
  }

  Entry { ..consent("ada", 2), event: :reported("ada", Report { ..report(outcome), signature }) }
}

fn record(edit db: State, entry: Entry) { db.entries.put(("grazing", "4"), entry) }

fn log(edit db: State, event: Event, version: Int, lease_id: Str = "grazing") {
  db.entries.put((lease_id, "5"), Entry { version, author_id: "ann", at: Moment.epoch(), event })
}

fn revise(edit db: State) { db.leases.put("grazing", lease_at(["$1", "$2", "$3"])) }

fn close(edit db: State, ending: lease.Ending, share: Str = "1/2") {
  closing = Closing { ending, ownership: owned_by([("ada", share)]) }
  db.leases.put("grazing", Lease { ..lease_at(["$1", "$2"]), closing })
}

fn dropped_lease() -> Lease {
  Lease {
    ..lease_at(["$1"]),
    closing: Closing { ending: :dropped, ownership: owned_by([("hal", "1/4")]) },
  }
}

fn set_share(edit db: State, share: Str, share_changes: Int) {
  db.tracts.put("creek", Tract { ..tract_of([("ada", share)]), share_changes })
}

fn rename(
  edit db: State,
  id: Str,
  was: Name,
  now: Name,
  author_id: Str = "ann",
  author_renames: Int = 0,
) {
  renames: List<Rename> = [Rename { was, now, author_id, author_renames, at: Moment.epoch() }]
  db.owners.put(id, Owner { ..Owner(now, Contact {}), renames })
}

fn guardianship(from: Str = "1969-12-01") -> Appointment {
  Appointment {
    representative: Representative { name: "Ruth", capacity: :guardian },
    day: Date.parse(from) else panic("that's a date"),
    author_id: "ann",
    at: Moment.epoch(),
  }
}

fn appoint(edit db: State, id: Str, appointments: List<Appointment>) {
  _ = db.owners.update(id, owner => { owner.appointments = appointments })
}

fn sample_state() -> State {
  var sample = State {}
  sample.owners.insert("ada", Owner("Ada", Contact {}))
  sample.owners.insert("zoe", Owner("Zoe", Contact {}))
  sample.owners.insert("hal", Owner("Hal", Contact {}))  // He's only in the closed lease.
  sample.owners.insert("ivy", Owner("Ivy", Contact {}))  // She's only in a history.
  appoint(edit sample, "hal", [guardianship()])
  sample.tracts.insert("creek", tract_of([("ada", "1/2")]))
  sample.leases.insert("grazing", lease_at(["$1", "$2"]))
  sample.leases.insert("hay", dropped_lease())
  sample.entries.insert(("grazing", "1"), consent("ada", 1))
  sample.entries.insert(("grazing", "2"), from_ada(:declines, "2027-02-10"))
  sample.entries.insert(("grazing", "3"), from_ada(:mistake, "2027-02-11"))
  sample.entries.insert(("hay", "1"), consent("ivy", 1))
  sample
}

// The first rule that Ann would break by making this edit, if she has this role.
fn broken_rule(role: Role, make_edit: fn(edit State)) -> Text? {
  before = sample_state()
  var after = copy before, tx = saved_state.fake_tx("ann", Moment.epoch(), role.rank())
  make_edit(edit after)
  saved_state.run_rules(before, after, edit tx)
  "{try tx.broken_rule}"
}

fn is_allowed(role: Role, make_edit: fn(edit State)) -> Bool {
  broken_rule(role, make_edit) is none
}

// This takes some words of the rule's name, so that another rule's refusal doesn't pass for it.
fn breaks(rule: Str, make_edit: fn(edit State)) -> Bool {
  broken_rule(:officer, make_edit)?.contains(rule) == true
}

fn is_only_for_officers(make_edit: fn(edit State)) -> Bool {
  is_allowed(:officer, make_edit) and not is_allowed(:outreach, make_edit)
}

test "only an officer can set someone else's name" {
  expect is_allowed(:outreach, db => db.names.put("ann", "Ann"))
  expect is_only_for_officers(db => db.names.put("bo", "Bo"))
}

// Adding an account takes an open store, though nothing is saved in it.
test "once someone has joined, only they change their name"
    with Fs, Disk, FileInfo, FileControl = system.FakeDisk.new() {
  (is_member, is_erased) = (each(false, true), each(false, true))
  with saved_state.Store = database.open_in("data", store_options) {
    var tx = saved_state.fake_tx("ann", Moment.epoch(), Role.officer.rank())
    password = if is_member {
      members.hash_password("a-password", database)
    } else {
      members.no_password()
    }

    bo = members.add_account(edit tx, "bo@example.com", password, database)
    var before = sample_state()
    before.names.put(bo.id, "Bo")
    var after = copy before
    if is_erased { after.names.remove(bo.id) } else { after.names.put(bo.id, "Beau") }
    saved_state.run_rules(before, after, edit tx)
    expect (tx.broken_rule is some(rule) and "{rule}".contains("has joined")) == is_member
  }
}

test "each former name is kept, and no others" {
  var before = sample_state(), tx = saved_state.fake_tx("ann", Moment.epoch(), 0)
  before.names.put("ann", "Anne")
  before.former_names.put("ann", ["An"])
  name: Name = each("Anne", "Ann")
  former: List<Name> = each(["An"], ["An", "Anne"], ["Anne"], ["Bo", "Anne"], ["An", "Ann"])
  var after = copy before
  after.names.put("ann", name)
  if former != ["An"] { after.former_names.put("ann", former) }
  saved_state.run_rules(before, after, edit tx)
  is_true = former == if name == "Anne" { ["An"] } else { ["An", "Anne"] }
  expect (tx.broken_rule is some(rule) and "{rule}".contains("former name")) == not is_true
  expect breaks("former name", db => db.former_names.put("bo", ["Beau"]))
}

test "an invitation belongs to the officer who sent it" {
  expect is_only_for_officers(db => db.inviters.put("cy", "ann"))
  expect breaks("who sent it", db => db.inviters.put("cy", "bo"))
}

test "nobody joins on a former officer's invitation" {
  var before = sample_state(), tx = saved_state.fake_tx("ann", Moment.epoch(), 0)
  before.inviters.put("ann", "bo")
  var after = copy before
  after.inviters.remove("ann")
  saved_state.run_rules(before, after, edit tx)
  expect tx.broken_rule is some(rule) and "{rule}".contains("former officer")

  bo = members.Member { id: "bo", name: "bo@example.com", role: Role.officer.rank() }
  expect is_active_officer(bo) and not is_active_officer(members.Member { ..bo, disabled: true })
  expect not is_active_officer(members.Member { ..bo, role: Role.outreach.rank() })
}

test "only an officer adds, renames or removes an owner" {
  expect is_allowed(:outreach, db => db.owners.put("ada", Owner("Ada", Contact { phone: "1" })))
  expect is_only_for_officers(db => db.owners.put("ben", Owner("Ben", Contact {})))
  expect is_only_for_officers(db => rename(edit db, "zoe", "Zoe", "Ben"))
  expect is_only_for_officers(db => db.owners.remove("zoe"))
}

test "only an officer changes a tract or its shares" {
  expect is_only_for_officers(db => set_share(edit db, "2/3", share_changes: 1))
}

test "each change of a tract's shares is counted" {
  expect breaks("is counted", db => set_share(edit db, "2/3", share_changes: 0))
  expect breaks("is counted", db => set_share(edit db, "1/2", share_changes: -1))
}

test "only an officer changes a lease" {
  expect is_only_for_officers(db => {
    revise(edit db)
    log(edit db, :terms_issued, 3)
  })
}

test "new terms get a new number, and the old are kept" {
  expect breaks("new number", db => db.leases.put("grazing", lease_at(["$1", "$3"])))
  expect breaks("new number", db => db.leases.put("grazing", lease_at(["$1"])))
  expect breaks("new number", db => db.leases.put("grazing", lease_at(["$9", "$2", "$3"])))
  expect breaks("new number", db => db.leases.remove("grazing"))
}

test "a closed lease can only be reopened" {
  closed = dropped_lease()
  altered = each(
    Lease {
      ..closed,
      closing: Closing { ending: :approved, ownership: owned_by([("hal", "1/4")]) },
    },
    Lease {
      ..closed,
      closing: Closing { ending: :dropped, ownership: owned_by([("ada", "1/2")]) },
    },
  )
  expect breaks("only be reopened", db => db.leases.put("hay", altered))
  expect is_allowed(:officer, db => {
    db.leases.put("hay", lease_at(["$1"]))
    log(edit db, :reopened, 1, "hay")
  })
}

test "a lease closes with its tract's shares" {
  expect breaks("closes with", db => close(edit db, :dropped, share: "2/3"))
}

test "the history is never edited or erased" {
  expect breaks("never edited", db => db.entries.remove(("grazing", "1")))
  expect breaks("never edited", db => db.entries.put(("grazing", "1"), consent("ada", 2)))
}

test "an entry names who recorded it" {
  expect breaks("who recorded", db => record(edit db, consent("ada", 2, author_id: "bo")))
  expect breaks("who recorded", db => record(edit db, Entry {
    ..consent("ada", 2),
    author_renames: 1,
  }))
}

test "only an owner answers, and only to an open lease's current terms" {
  expect is_allowed(:outreach, db => record(edit db, consent("ada", 2)))
  expect breaks("only an owner", db => record(edit db, consent("ada", each(1, 3))))
  expect breaks("only an owner", db => record(edit db, consent("ben", 2)))
  expect breaks("only an owner", db => {
    close(edit db, :dropped)
    record(edit db, consent("ada", 2))
  })
}

test "a dropped lease, or someone with no share, gets only the withdrawal of a standing consent" {
  from_ivy = Entry { ..consent("ivy", 1), event: :reported("ivy", report(each(Outcome.all))) }
  is_withdrawal = from_ivy.event == :reported("ivy", report(:withdraws))
  expect is_allowed(:outreach, db => db.entries.put(("hay", "2"), from_ivy)) == is_withdrawal

  from_hal = Entry { ..from_ivy, event: :reported("hal", report(:withdraws)) }
  expect breaks("only an owner", db => db.entries.put(("hay", "2"), from_hal))
  expect breaks("only an owner", db => record(edit db, Entry { ..from_ivy, version: 2 }))
}

test "a consent can't be withdrawn once its lease is approved, or its terms have changed" {
  var db = sample_state()
  expect not db.may_withdraw("grazing", 1, "ada")
  record(edit db, consent("ada", 2))
  expect db.may_withdraw("grazing", 2, "ada") and not db.may_withdraw("grazing", 1, "ada")
  close(edit db, :approved)
  expect not db.may_withdraw("grazing", 2, "ada")
}

test "a consent that arrives late doesn't undo a no" {
  expect breaks("arrives late", db => record(edit db, from_ada(:agrees, "2027-02-09")))
  expect is_allowed(:outreach, db => record(edit db, from_ada(:agrees, "2027-02-10")))
  expect is_allowed(:outreach, db => record(edit db, from_ada(:spoke, "2027-02-09")))
}

test "only the person entitled to sign a consent does" {
  expect is_allowed(:outreach, db => record(edit db, signed_by("Ada")))
  wrong = each(
    signed_by("Ruth"),
    signed_by("Ada", capacity: :guardian),
    signed_by("Ada", outcome: :declines),
  )
  expect breaks("entitled", db => record(edit db, wrong))

  (ada, ruth) = (Signer { name: "Ada" }, Signer { name: "Ruth", capacity: :guardian })
  var owner = Owner { ..Owner("Ada", Contact {}), appointments: [guardianship("2027-02-10")] }
  expect may_sign(ruth, owner, day("2027-02-10")) and not may_sign(ruth, owner, day("2027-02-09"))
  expect not may_sign(each(ada, Signer { ..ruth, capacity: :executor }), owner, day("2027-02-10"))
  owner.appointments.push(Appointment { ..guardianship("2027-02-20"), representative: none })
  expect may_sign(ada, owner, day("2027-02-20")) and not may_sign(ada, owner, day("2027-02-19"))
  expect not may_sign(ruth, owner, day("2027-02-20"))
}

test "a lease is approved only if signatures meet its threshold" {
  expect is_allowed(:officer, db => {
    close(edit db, :dropped)
    log(edit db, :closed(:dropped), 2)
  })

  expect breaks("threshold", db => close(edit db, :approved))
}

test "consent is judged by signatures, and the tract's real shares" {
  var db = sample_state()
  record(edit db, signed_by("Ada"))
  close(edit db, :approved, share: "2/3")
  approved = db.leases.get("grazing") else panic("it was just closed")
  expect not db.has_consent("grazing", approved)
  db.tracts.put("creek", tract_of([("ada", "2/3")]))
  expect db.has_consent("grazing", approved)
  record(edit db, consent("ada", 2))  // This takes the signed entry's place.
  expect not db.has_consent("grazing", approved)
}

test "a lease is approved with a record of consent" {
  var before = sample_state(), tx = saved_state.fake_tx("ann", Moment.epoch(), Role.officer.rank())
  set_share(edit before, "2/3", share_changes: 1)
  record(edit before, signed_by("Ada"))
  var after = copy before
  close(edit after, :approved, share: "2/3")
  log(edit after, :closed(:approved), 2)
  saved_state.run_rules(before, after, edit tx)
  expect tx.broken_rule is some(rule) and "{rule}".contains("record of consent")
}

test "each change to a lease is added to its history" {
  rule = "added to its history"
  expect breaks(rule, db => revise(edit db))
  expect breaks(rule, db => close(edit db, :dropped))
  expect breaks(rule, db => db.leases.put("hay", lease_at(["$1"])))
  expect breaks(rule, db => db.leases.put("timber", lease_at(["$1"])))
  expect breaks(rule, db => {
    close(edit db, :dropped)
    log(edit db, :closed(:approved), 2)
  })
}

test "each lease with a report about an owner tells of their rename, even a closed one" {
  expect breaks("their rename", db => rename(edit db, "ada", "Ada", "Cal"))
  expect breaks("their rename", db => {
    rename(edit db, "ivy", "Ivy", "Cal")
    log(edit db, :renamed("ivy", "Ivy", "Cal"), 2)
  })

  expect is_allowed(:officer, db => {
    rename(edit db, "ivy", "Ivy", "Cal")
    log(edit db, :renamed("ivy", "Ivy", "Cal"), 1, "hay")
  })
}

test "a card keeps each of its renames, and no others" {
  rule = "each of its renames"
  expect breaks(rule, db => db.owners.put("zoe", Owner("Cal", Contact {})))
  expect breaks(rule, db => rename(edit db, "zoe", "Zoe", "Cal", author_id: "bo"))
  expect breaks(rule, db => rename(edit db, "zoe", "Zoe", "Cal", author_renames: 1))
  expect breaks(rule, db => rename(edit db, "zoe", "Zed", "Cal"))
  expect breaks(rule, db => rename(edit db, "zoe", "Cal", "Zoe"))
  expect breaks(rule, db => rename(edit db, "ben", "Cal", "Ben"))
}

test "only an officer changes a representative, and the card keeps each change" {
  (rule, ending) =
    ("changes a representative", Appointment { ..guardianship(), representative: none })
  expect is_only_for_officers(db => appoint(edit db, "ada", [guardianship()]))
  expect is_only_for_officers(db => appoint(edit db, "hal", [guardianship(), ending]))
  expect breaks(rule, db => db.owners.put("hal", Owner("Hal", Contact {})))
  expect breaks(rule, db => appoint(edit db, "hal", [ending]))
  expect breaks(rule, db => appoint(edit db, "ada", [guardianship("1970-01-02")]))
  expect breaks(rule, db => appoint(edit db, "ada", [Appointment { ..ending, author_id: "bo" }]))
  expect breaks(rule, db => appoint(edit db, "ada", [Appointment { ..ending, author_renames: 1 }]))
  expect breaks(rule, db => appoint(edit db, "ada", [Appointment { ..ending, at: ending.at + 1s }]))
}

test "each lease on a tract tells of a change to its details, even a closed one" {
  was = Parcel { name: "Creek" }
  now = each(
    Parcel { name: "Butte" },
    Parcel { ..was, location: "Sec 22" },
    Parcel { ..was, acres: 40 },
  )
  (is_told_if_open, is_told_if_closed) = (each(false, true), each(false, true))
  broken = broken_rule(:officer, db => {
    db.tracts.put("creek", Tract { ..tract_of([("ada", "1/2")]), parcel: now })
    if is_told_if_open { log(edit db, :tract_changed(was, now), 2) }
    if is_told_if_closed { log(edit db, :tract_changed(was, now), 1, "hay") }
  })

  if is_told_if_open and is_told_if_closed {
    expect broken is none
  } else {
    expect broken?.contains("its details") == true
  }
}

test "the history tells of no change that wasn't made" {
  event = each(
    Event.terms_issued,
    Event.closed(:approved),
    Event.reopened,
    Event.renamed("ada", "Ada", "Cal"),
    Event.renamed("ada", "Cal", "Ada"),
    Event.renamed("ada", "Ada", "Ada"),
    Event.tract_changed(Parcel { name: "Creek" }, Parcel { name: "Butte" }),
    Event.tract_changed(Parcel { name: "Butte" }, Parcel { name: "Creek" }),
    Event.tract_changed(Parcel { name: "Creek" }, Parcel { name: "Creek" }),
  )
  expect breaks("wasn't made", db => log(edit db, event, 2))
  expect breaks("wasn't made", db => {
    revise(edit db)
    log(edit db, :terms_issued, 2)
  })
}

test "nothing that a record refers to is deleted" {
  expect breaks("is deleted", db => db.owners.remove(each("ada", "hal", "ivy")))
  expect breaks("is deleted", db => db.tracts.remove("creek"))
}
