import system
import ../state { database, store_options }
import ../texts { Name }
import ./breaking { breaks, is_allowed, is_only_for_officers, sample_state }

test "only an officer can set someone else's name" {
  expect is_allowed(:outreach, db => db.names.put("ann", "Ann"))
  expect is_only_for_officers(db => db.names.put("bo", "Bo"))
}

// Adding an account takes an open store, though nothing is saved in it.
test "once someone has joined, only they change their name"
    with Fs, Disk, FileInfo, FileControl = system.FakeDisk.new() {
  (is_member, is_erased) = (each(false, true), each(false, true))
  with saved_state.Store = database.open_in("data", store_options) {
    var tx = saved_state.fake_tx("ann", Moment.epoch(), Role.officer.rank())
    password = if is_member {
      members.hash_password("a-password", database)
    } else {
      members.no_password()
    }

    bo = members.add_account(edit tx, "bo@example.com", password, database)
    var before = sample_state()
    before.names.put(bo.id, "Bo")
    var after = copy before
    if is_erased { after.names.remove(bo.id) } else { after.names.put(bo.id, "Beau") }
    saved_state.run_rules(before, after, edit tx)
    expect (tx.broken_rule is some(rule) and "{rule}".contains("has joined")) == is_member
  }
}

test "each former name is kept, and no others" {
  var before = sample_state(), tx = saved_state.fake_tx("ann", Moment.epoch(), 0)
  before.names.put("ann", "Anne")
  before.former_names.put("ann", ["An"])
  name: Name = each("Anne", "Ann")
  former: List<Name> = each(["An"], ["An", "Anne"], ["Anne"], ["Bo", "Anne"], ["An", "Ann"])
  var after = copy before
  after.names.put("ann", name)
  if former != ["An"] { after.former_names.put("ann", former) }
  saved_state.run_rules(before, after, edit tx)
  is_true = former == if name == "Anne" { ["An"] } else { ["An", "Anne"] }
  expect (tx.broken_rule is some(rule) and "{rule}".contains("former name")) == not is_true
  expect breaks("former name", db => db.former_names.put("bo", ["Beau"]))
}

test "an invitation belongs to the officer who sent it" {
  expect is_only_for_officers(db => db.inviters.put("cy", "ann"))
  expect breaks("who sent it", db => db.inviters.put("cy", "bo"))
}

test "nobody joins on a former officer's invitation" {
  var before = sample_state(), tx = saved_state.fake_tx("ann", Moment.epoch(), 0)
  before.inviters.put("ann", "bo")
  var after = copy before
  after.inviters.remove("ann")
  saved_state.run_rules(before, after, edit tx)
  expect tx.broken_rule is some(rule) and "{rule}".contains("former officer")

  bo = members.Member { id: "bo", name: "bo@example.com", role: Role.officer.rank() }
  expect is_active_officer(bo) and not is_active_officer(members.Member { ..bo, disabled: true })
  expect not is_active_officer(members.Member { ..bo, role: Role.outreach.rank() })
}
