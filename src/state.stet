// What the server saves, and the rules that it follows. Rows are held in memory, and each change is
// synced to a log on disk before the reply is sent.
import unicode
import server/members
import server/private_rows { Private }
import server/saved_state
import server/store
import ../share/spelling { look_of }
import ./consent
import ./history { Entry, Event, Report }
import ./lease { Lease }
import ./ownership { Ownership }
import ./poll { Poll, Stake }
import ./roles { Role }
import ./rules/history_rules
import ./rules/lease_rules
import ./rules/owner_rules
import ./rules/report_rules
import ./rules/staff_rules
import ./rules/tract_rules
import ./signing { Appointment }
import ./texts { Line, Name, Note }

pub data Contact { phone: Line = "", email: Line = "", address: Line = "", notes: Note = "" }

pub data Rename { was: Name, now: Name, author_id: Text, author_renames: Int = 0, at: Moment }

// One person in the contact book, who may have shares in several tracts. Their oldest rename comes
// first, and so does their oldest change of representative.
pub data Owner {
  name: Name,
  contact: Private<Contact>,
  renames: List<Rename> = [],
  appointments: List<Appointment> = [],
}

// Contact details belong to the whole office, and not to whoever entered them.
pub const office = "office"

pub fn Owner.new(name: Name, contact: Contact) -> Owner {
  Owner { name, contact: Private(office, contact) }
}

pub data OwnerIndexes { name: store.Index<Text>, look: store.Index<Text> }

// Names are unique, so that nobody records an answer for the wrong one of two namesakes. A new
// name has to have a look of its own too, but an earlier release may have saved two that share one.
pub OwnerIndexes is store.Indexes<Text, Owner> {
  fn add_keys(edit self, _id: Text, owner: Owner) {
    @name.add_unique(unicode.name_key(owner.name))
    @look.add(look_of(owner.name))
  }
}

pub type Acres = Decimal(3) where it > 0, "Enter more than 0 acres."

pub data Parcel { name: Name, location: Line = "", acres: Acres? = none }

// `share_changes` counts the changes to `ownership`, and so shows whether a screen has old shares.
pub data Tract { parcel: Parcel, ownership: Ownership, share_changes: Int = 0 }

pub data TractIndexes { name: store.Index<Text>, look: store.Index<Text>, owner: store.Index<Text> }

pub TractIndexes is store.Indexes<Text, Tract> {
  fn add_keys(edit self, _id: Text, tract: Tract) {
    @name.add_unique(unicode.name_key(tract.parcel.name))
    @look.add(look_of(tract.parcel.name))
    for owner_id, _ in tract.ownership.parts { @owner.add(owner_id) }
  }
}

pub data LeaseIndexes { tract: store.Index<Text> }

pub LeaseIndexes is store.Indexes<Text, Lease> {
  fn add_keys(edit self, _id: Text, saved: Lease) { @tract.add(saved.tract_id) }
}

// An entry's key is its lease's id and then its own, so a lease's entries are in order of time.
pub type EntryKey = (Text, Text)

pub data EntryIndexes { owner: store.Index<Text>, lease_and_owner: store.Index<(Text, Text)> }

pub EntryIndexes is store.Indexes<EntryKey, Entry> {
  fn add_keys(edit self, key: EntryKey, entry: Entry) {
    if entry.event is :renamed(renamed_id, _, _) { @owner.add(renamed_id) }
    :reported(owner_id, _) = entry.event else return
    @owner.add(owner_id)
    @lease_and_owner.add((key.0, owner_id))
  }
}

pub data InviterIndexes { officer: store.Index<Text> }

pub InviterIndexes is store.Indexes<Text, Text> {
  fn add_keys(edit self, _invitee_id: Text, officer_id: Text) { @officer.add(officer_id) }
}

pub type State {
  pub names: store.Table<Text, Name> = store.Table(),  // the staff's, by user id
  pub owners: store.Table<Text, Owner, store.InMemory, OwnerIndexes> = store.Table(),
  pub tracts: store.Table<Text, Tract, store.InMemory, TractIndexes> = store.Table(),
  pub leases: store.Table<Text, Lease, store.InMemory, LeaseIndexes> = store.Table(),
  pub entries: store.Table<EntryKey, Entry, store.InMemory, EntryIndexes> = store.Table(),

  // Who last sent each unaccepted invitation, by the invitee's id. An earlier release didn't say.
  pub inviters: store.Table<Text, Text, store.InMemory, InviterIndexes> = store.Table(),

  // The names that staff have given up, by user id. The oldest comes first.
  pub former_names: store.Table<Text, List<Name>> = store.Table(),
}

pub State is store.Tables

pub const database = saved_state.Database<State>.new()

// Users sign in with an email address that they've shown is theirs. Their session is in a cookie.
pub const store_options: saved_state.Options = saved_state.Options {
  members: members.Options {
    token_transport: :cookie,
    names: :confirmed_emails,
    top_role: Role.officer.rank(),  // so that an officer who leaves can be removed by another
  },
}

pub State is saved_state.Stored {
  keeps_members = true
  keeps_jobs = true
  staff_role = Role.officer.rank()  // An export that takes `Staff` is only for officers.

  // This runs after every change, and nothing is saved if a rule is broken. Each `keeps_rule` in
  // these files is also proved for every mutation.
  fn rules(before: State, after: State, edit tx: saved_state.Tx) {
    // A new table won't compile until it's listed here, so that it isn't left without rules.
    State { names: _, owners: _, tracts: _, leases: _, entries: _, inviters: _, former_names: _ } =
      after

    staff_rules.check(before, after, edit tx)
    owner_rules.check(before, after, edit tx)
    tract_rules.check(before, after, edit tx)
    lease_rules.check(before, after, edit tx)
    report_rules.check(before, after, edit tx)
    history_rules.check(before, after, edit tx)

    // A change of terms sets aside every earlier answer, which follows from the invariants. This
    // line has to stay here. Only a function with a `proved require` of its own leaves those in
    // the files above to each mutation, and otherwise they'd have to hold of any change at all.
    if not tx.skips_proof {
      proved require if consent.has_only_issued_versions(before) {
        consent.new_terms_start_afresh(before, after)
      }
    }
  }

  // These run after every change too, and a start runs them on rows that another release saved.
  fn invariants(before: State, after: State, edit checks: saved_state.Checks) {
    is_issued = after.entries.all_changes(before.entries, (key, _, now) => {
      entry = now else return true
      after.leases.get(key.0) is some(saved) and entry.version <= saved.version()
    })

    stays_issued = after.leases.all_changes(before.leases, (_, was, now) => {
      earlier = was else return true
      now is some(later) and later.version() >= earlier.version()
    })

    checks.guard_rule("each entry is about terms that have been issued", is_issued and stays_issued)

    // This step is for a start, when every entry is new.
    proved require every key: EntryKey {
      if checks.have_passed()
          and before.entries.row(key) is none
          and after.entries.row(key) is some(entry) {
        after.leases.row(key.0) is some(saved) and entry.version <= saved.version()
      }
    }

    proved require if consent.has_only_issued_versions(before) and checks.have_passed() {
      consent.has_only_issued_versions(after)
    }
  }
}

pub fn State.may_withdraw(self, lease_id: Str, version: Int, owner_id: Str) -> Bool {
  saved = @leases.get(lease_id) else return false
  saved.closing?.ending != :approved
    and saved.version() == version
    and history.stance(@current_reports(lease_id, saved, owner_id)).is_consenting()
}

pub fn State.is_on_record(self, owner_id: Str) -> Bool {
  @tracts.count_by(it => it.owner, owner_id) > 0
    or @entries.count_by(it => it.owner, owner_id) > 0
    or @leases.all().values().any(saved => saved.closing?.ownership.parts.has(owner_id) == true)
}

pub fn State.former_names_of(self, user_id: Str) -> List<Name> {
  @former_names.get(user_id) else []
}

// How often someone on the staff has changed their own name.
pub fn State.rename_count(self, user_id: Str) -> Int {
  @former_names.read(user_id, names => names.size) else 0
}

pub fn State.owner_name(self, id: Str) -> Text {
  @owners.get(id)?.name else panic("an owner who is on record isn't deleted")
}

pub fn State.has_share(self, tract_id: Str, owner_id: Str) -> Bool {
  // Both `record` and the rule that judges it call this, so a slip here would get past the rule.
  claim result == (@tracts.row(tract_id)?.ownership.parts.has(owner_id) == true)

  @tracts.get(tract_id) is some(tract) and tract.ownership.parts.has(owner_id)
}

// The ids of a tract's leases, open or closed.
pub fn State.leases_on(self, tract_id: Str) -> List<Text> {
  claim every id: Text { result.has(id) == (@leases.row(id)?.tract_id == tract_id) }

  @leases.all_with_key(it => it.tract, tract_id).keys()
}

// The ids of the leases that have a report about this owner, oldest first.
pub fn State.leases_about(self, owner_id: Str) -> List<Text> {
  // Both a rename and the rule that judges it call this, so a slip here would get past the rule.
  claim every lease_id: Text {
    result.has(lease_id) == any key: EntryKey {
      key.0 == lease_id
        and @entries.row(key)?.event is some(:reported(about, _) | :renamed(about, _, _))
        and about == owner_id
    }
  }

  var found = List<Text>()
  for (lease_id, _) in @entries.all_with_key(it => it.owner, owner_id).keys() {
    if found.last() != lease_id { found.push(lease_id) }
  }

  found
}

// The oldest comes first.
pub fn State.entries_about(self, lease_id: Str, owner_id: Str) -> List<Entry> {
  claim every entry in result {
    any key: EntryKey { key.0 == lease_id and @entries.row(key) == entry }
  }

  claim every key: EntryKey {
    if key.0 == lease_id
        and @entries.row(key) is some(entry)
        and entry.event is :reported(about, _)
        and about == owner_id {
      result.has(entry)
    }
  }

  claim every version: Int {
    history.shows_consent(result, owner_id, version)
      == consent.is_given(self, lease_id, version, owner_id)
  }

  claim every version: Int {
    history.shows_signature(result, owner_id, version)
      == consent.is_signed(self, lease_id, version, owner_id)
  }

  rows = @entries.all_with_key(it => it.lease_and_owner, (lease_id, owner_id)).to_list()
  prove every j in 0..rows.size {
    every i in 0..j { rows[i].0.1 < rows[j].0.1 }
  }

  prove every row in rows { row.0.0 == lease_id and @entries.row(row.0) == row.1 }
  prove every key: EntryKey {
    if key.0 == lease_id
        and @entries.row(key) is some(entry)
        and entry.event is :reported(about, _)
        and about == owner_id {
      any row in rows { row.0 == key }
    }
  }

  prove every version: Int {
    history.shows_signature(rows.map(row => row.1), owner_id, version)
      == consent.is_signed(self, lease_id, version, owner_id)
  } by {
    consent.rows_show_signature(self, rows, lease_id, version, owner_id)
  }

  rows.map(row => row.1)
}

// Only these count toward where an owner stands.
pub fn State.current_reports(self, lease_id: Str, saved: Lease, owner_id: Str) -> List<Report> {
  claim history.ends_in_consent(result)
    == consent.is_given(self, lease_id, saved.version(), owner_id)
  claim history.ends_in_signature(result)
    == consent.is_signed(self, lease_id, saved.version(), owner_id)
  claim every report: Report {
    result.has(report) == any key: EntryKey {
      key.0 == lease_id and consent.report_at(self, key, saved.version(), owner_id) == report
    }
  }

  entries = @entries_about(lease_id, owner_id)
  proof history.picking_keeps_consent(entries, owner_id, saved.version())
  proof history.picking_keeps_signature(entries, owner_id, saved.version())
  history.reports_under(entries, owner_id, saved.version())
}

pub fn State.add_entry(
  edit self,
  edit tx: saved_state.Tx,
  lease_id: Str,
  version: Int,
  event: Event,
) {
  @entries.insert((lease_id, tx.new_id()), Entry {
    version,
    author_id: tx.user_id,
    author_renames: @rename_count(tx.user_id),
    at: tx.now,
    event,
  })
}

// For a change that's made elsewhere, but alters what these leases show, whether open or closed.
pub fn State.add_to_histories(edit self, edit tx: saved_state.Tx, lease_ids: [Text], event: Event) {
  claim identical(self, State { ..old self, entries: @entries })
  claim tx.user_id == (old tx).user_id and tx.role == (old tx).role and tx.now == (old tx).now
  claim @adds_only(old self, event, tx.user_id)
  claim every lease_id in lease_ids { @has_new_entry(old self, lease_id) }

  for done, lease_id in lease_ids {
    invariant @adds_only(old self, event, tx.user_id)
    invariant every i in 0..done { @has_new_entry(old self, lease_ids[i]) }

    version = @leases.get(lease_id)?.version() else panic("a lease is never deleted")
    @add_entry(edit tx, lease_id, version, event)
  }
}

// The earlier entries are as they were, and each new one tells of this event.
spec fn State.adds_only(self, before: State, event: Event, author_id: Str) -> Bool {
  every key: EntryKey {
    if before.entries.row(key) is some(earlier) {
      @entries.row(key) is some(entry) and identical(entry, earlier)
    } else if @entries.row(key) is some(entry) {
      entry.event == event
        and entry.author_id == author_id
        and entry.author_renames == before.rename_count(author_id)
        and @leases.row(key.0) is some(saved)
        and entry.version == saved.version()
    }
  }
}

spec fn State.has_new_entry(self, before: State, lease_id: Str) -> Bool {
  any key: EntryKey {
    key.0 == lease_id and before.entries.row(key) is none and @entries.row(key) is not none
  }
}

pub fn State.ownership_under(self, saved: Lease) -> Ownership {
  if saved.closing is some(closing) { return closing.ownership }
  @tracts.get(saved.tract_id)?.ownership else panic("a tract with a lease isn't deleted")
}

// Each owner's stake in a lease, and where they stand on its current terms.
pub fn State.poll_of(self, lease_id: Str, saved: Lease) -> Poll {
  claim every stake in result.stakes {
    (stake.stance is :awaiting_signature | :signed)
      == consent.is_given(self, lease_id, saved.version(), stake.owner_id)
  }

  claim every stake in result.stakes {
    (stake.stance is :signed) == consent.is_signed(self, lease_id, saved.version(), stake.owner_id)
  }

  // Every owner is counted once, for just what they hold.
  claim consent.shares_under(self, saved) is some(shares)
    and result.whole == shares.whole
    and result.stakes.size == shares.parts.size
    and every i, held in shares.parts.entry_list() {
      result.stakes[i].owner_id == held.key and result.stakes[i].parts == held.value
    }

  claim consent.shares_under(self, saved) is some(shares)
    and result.agreed() == consent.parts_given(self, lease_id, saved.version(), shares)
  claim consent.shares_under(self, saved) is some(shares)
    and result.in_writing() == consent.parts_signed(self, lease_id, saved.version(), shares)
  claim result.threshold == saved.current.terms.threshold
  claim result.meets(result.agreed()) == consent.has_enough_consent(self, lease_id, saved)
  claim result.meets(result.in_writing()) == consent.meets_threshold(self, lease_id, saved)

  owned = @ownership_under(saved)
  stakes = owned.parts.map((owner_id, parts) => {
    reports = @current_reports(lease_id, saved, owner_id)
    Stake { owner_id, parts, stance: history.stance(reports) }
  })

  Poll { threshold: saved.current.terms.threshold, whole: owned.whole, stakes }
}
