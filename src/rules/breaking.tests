// The tests in this folder break each rule on purpose, with these helpers. The mutations never do,
// so nothing else would notice if a rule were weakened or removed.
import time { Date }
import server/saved_state
import ../../share/fraction { fraction }
import ../helpers { day, grazing, report }
import ../history { Entry, Event, Outcome, Report }
import ../lease { Closing, Ending, Lease, Version }
import ../ownership { owned_by }
import ../roles { Role }
import ../signing { Appointment, Capacity, Representative, Signature, Signer }
import ../state { Contact, Owner, Parcel, Rename, State, Tract }
import ../texts { Name }

pub fn tract_of(shares: [(Str, Str)]) -> Tract {
  Tract { parcel: Parcel { name: "Creek" }, ownership: owned_by(shares) }
}

// A lease that has had a version for each of these rents.
pub fn lease_at(rents: [Str]) -> Lease {
  var earlier = rents.map(rent => Version { terms: grazing(rent), issued_on: day("2027-02-01") })
  current = earlier.pop() else panic("there's a rent")
  Lease { tract_id: "creek", current, earlier }
}

pub fn consent(owner_id: Str, version: Int, author_id: Str = "ann") -> Entry {
  Entry { version, author_id, at: Moment.epoch(), event: :reported(owner_id, report(:agrees)) }
}

pub fn from_ada(outcome: Outcome, date: Str) -> Entry {
  Entry { ..consent("ada", 2), event: :reported("ada", report(outcome, date)) }
}

pub fn signed_by(name: Name, capacity: Capacity? = none, outcome: Outcome = :agrees) -> Entry {
  signature = Signature {
    signer: Signer { name, capacity },
    filed_in: "Drawer 4",
    share: fraction("1/2"),
  }

  Entry { ..consent("ada", 2), event: :reported("ada", Report { ..report(outcome), signature }) }
}

pub fn record(edit db: State, entry: Entry) { db.entries.put(("grazing", "4"), entry) }

pub fn log(edit db: State, event: Event, version: Int, lease_id: Str = "grazing") {
  db.entries.put((lease_id, "5"), Entry { version, author_id: "ann", at: Moment.epoch(), event })
}

pub fn revise(edit db: State) { db.leases.put("grazing", lease_at(["$1", "$2", "$3"])) }

pub fn close(edit db: State, ending: Ending, share: Str = "1/2") {
  closing = Closing { ending, ownership: owned_by([("ada", share)]) }
  db.leases.put("grazing", Lease { ..lease_at(["$1", "$2"]), closing })
}

pub fn dropped_lease() -> Lease {
  Lease {
    ..lease_at(["$1"]),
    closing: Closing { ending: :dropped, ownership: owned_by([("hal", "1/4")]) },
  }
}

pub fn set_share(edit db: State, share: Str, share_changes: Int) {
  db.tracts.put("creek", Tract { ..tract_of([("ada", share)]), share_changes })
}

pub fn rename(
  edit db: State,
  id: Str,
  was: Name,
  now: Name,
  author_id: Str = "ann",
  author_renames: Int = 0,
) {
  renames: List<Rename> = [Rename { was, now, author_id, author_renames, at: Moment.epoch() }]
  db.owners.put(id, Owner { ..Owner(now, Contact {}), renames })
}

pub fn guardianship(from: Str = "1969-12-01") -> Appointment {
  Appointment {
    representative: Representative { name: "Ruth", capacity: :guardian },
    day: Date.parse(from) else panic("that's a date"),
    author_id: "ann",
    at: Moment.epoch(),
  }
}

pub fn appoint(edit db: State, id: Str, appointments: List<Appointment>) {
  _ = db.owners.update(id, owner => { owner.appointments = appointments })
}

pub fn sample_state() -> State {
  var sample = State {}
  sample.owners.insert("ada", Owner("Ada", Contact {}))
  sample.owners.insert("zoe", Owner("Zoe", Contact {}))
  sample.owners.insert("hal", Owner("Hal", Contact {}))  // He's only in the closed lease.
  sample.owners.insert("ivy", Owner("Ivy", Contact {}))  // She's only in a history.
  appoint(edit sample, "hal", [guardianship()])
  sample.tracts.insert("creek", tract_of([("ada", "1/2")]))
  sample.leases.insert("grazing", lease_at(["$1", "$2"]))
  sample.leases.insert("hay", dropped_lease())
  sample.entries.insert(("grazing", "1"), consent("ada", 1))
  sample.entries.insert(("grazing", "2"), from_ada(:declines, "2027-02-10"))
  sample.entries.insert(("grazing", "3"), from_ada(:mistake, "2027-02-11"))
  sample.entries.insert(("hay", "1"), consent("ivy", 1))
  sample
}

// The first rule that Ann would break by making this edit, if she has this role.
pub fn broken_rule(role: Role, make_edit: fn(edit State)) -> Text? {
  before = sample_state()
  var after = copy before, tx = saved_state.fake_tx("ann", Moment.epoch(), role.rank())
  make_edit(edit after)
  saved_state.run_rules(before, after, edit tx)
  "{try tx.broken_rule}"
}

pub fn is_allowed(role: Role, make_edit: fn(edit State)) -> Bool {
  broken_rule(role, make_edit) is none
}

// This takes some words of the rule's name, so that another rule's refusal doesn't pass for it.
pub fn breaks(rule: Str, make_edit: fn(edit State)) -> Bool {
  broken_rule(:officer, make_edit)?.contains(rule) == true
}

pub fn is_only_for_officers(make_edit: fn(edit State)) -> Bool {
  is_allowed(:officer, make_edit) and not is_allowed(:outreach, make_edit)
}
