// What the server saves, and the rules that it follows. Rows are held in memory, and each change is
// synced to a log on disk before the reply is sent.
import time { Date }
import unicode
import server/members
import server/private_rows { Private }
import server/saved_state
import server/store
import ../share/spelling { look_of }
import ./consent
import ./history { Entry, Event, Report }
import ./lease { Lease }
import ./ownership { Ownership }
import ./poll { Poll, Stake }
import ./roles { Role }
import ./signing { Appointment, Signer }
import ./texts { Line, Name, Note }

pub data Contact { phone: Line = "", email: Line = "", address: Line = "", notes: Note = "" }

pub data Rename { was: Name, now: Name, author_id: Text, author_renames: Int = 0, at: Moment }

// One person in the contact book, who may have shares in several tracts. Their oldest rename comes
// first, and so does their oldest change of representative.
pub data Owner {
  name: Name,
  contact: Private<Contact>,
  renames: List<Rename> = [],
  appointments: List<Appointment> = [],
}

// Contact details belong to the whole office, and not to whoever entered them.
pub const office = "office"

pub fn Owner.new(name: Name, contact: Contact) -> Owner {
  Owner { name, contact: Private(office, contact) }
}

pub data OwnerIndexes { name: store.Index<Text>, look: store.Index<Text> }

// Names are unique, so that nobody records an answer for the wrong one of two namesakes. A new
// name has to have a look of its own too, but an earlier release may have saved two that share one.
pub OwnerIndexes is store.Indexes<Text, Owner> {
  fn add_keys(edit self, _id: Text, owner: Owner) {
    @name.add_unique(unicode.name_key(owner.name))
    @look.add(look_of(owner.name))
  }
}

pub type Acres = Decimal(3) where it > 0, "Enter more than 0 acres."

pub data Parcel { name: Name, location: Line = "", acres: Acres? = none }

// `share_changes` counts the changes to `ownership`, and so shows whether a screen has old shares.
pub data Tract { parcel: Parcel, ownership: Ownership, share_changes: Int = 0 }

pub data TractIndexes { name: store.Index<Text>, look: store.Index<Text>, owner: store.Index<Text> }

pub TractIndexes is store.Indexes<Text, Tract> {
  fn add_keys(edit self, _id: Text, tract: Tract) {
    @name.add_unique(unicode.name_key(tract.parcel.name))
    @look.add(look_of(tract.parcel.name))
    for owner_id, _ in tract.ownership.parts { @owner.add(owner_id) }
  }
}

pub data LeaseIndexes { tract: store.Index<Text> }

pub LeaseIndexes is store.Indexes<Text, Lease> {
  fn add_keys(edit self, _id: Text, saved: Lease) { @tract.add(saved.tract_id) }
}

// An entry's key is its lease's id and then its own, so a lease's entries are in order of time.
pub type EntryKey = (Text, Text)

pub data EntryIndexes { owner: store.Index<Text>, lease_and_owner: store.Index<(Text, Text)> }

pub EntryIndexes is store.Indexes<EntryKey, Entry> {
  fn add_keys(edit self, key: EntryKey, entry: Entry) {
    if entry.event is :renamed(renamed_id, _, _) { @owner.add(renamed_id) }
    :reported(owner_id, _) = entry.event else return
    @owner.add(owner_id)
    @lease_and_owner.add((key.0, owner_id))
  }
}

pub data InviterIndexes { officer: store.Index<Text> }

pub InviterIndexes is store.Indexes<Text, Text> {
  fn add_keys(edit self, _invitee_id: Text, officer_id: Text) { @officer.add(officer_id) }
}

pub type State {
  pub names: store.Table<Text, Name> = store.Table(),  // the staff's, by user id
  pub owners: store.Table<Text, Owner, store.InMemory, OwnerIndexes> = store.Table(),
  pub tracts: store.Table<Text, Tract, store.InMemory, TractIndexes> = store.Table(),
  pub leases: store.Table<Text, Lease, store.InMemory, LeaseIndexes> = store.Table(),
  pub entries: store.Table<EntryKey, Entry, store.InMemory, EntryIndexes> = store.Table(),

  // Who last sent each unaccepted invitation, by the invitee's id. An earlier release didn't say.
  pub inviters: store.Table<Text, Text, store.InMemory, InviterIndexes> = store.Table(),

  // The names that staff have given up, by user id. The oldest comes first.
  pub former_names: store.Table<Text, List<Name>> = store.Table(),
}

pub State is store.Tables

pub const database = saved_state.Database<State>.new()

// Users sign in with an email address that they've shown is theirs. Their session is in a cookie.
pub const store_options: saved_state.Options = saved_state.Options {
  members: members.Options {
    token_transport: :cookie,
    names: :confirmed_emails,
    top_role: Role.officer.rank(),  // so that an officer who leaves can be removed by another
  },
}

pub State is saved_state.Stored {
  keeps_members = true
  keeps_jobs = true
  staff_role = Role.officer.rank()  // An export that takes `Staff` is only for officers.

  // This runs after every change, and nothing is saved if a rule is broken. Each `keeps_rule` is
  // also proved for every mutation.
  fn rules(before: State, after: State, edit tx: saved_state.Tx) {
    State { names, owners, tracts, leases, entries, inviters, former_names } = after
    is_officer = tx.role >= Role.officer.rank()
    author_renames = before.rename_count(tx.user_id)

    only_own_name = names.all_changes(before.names, (member_id, _, _) => member_id == tx.user_id)
    tx.guard_rule("only an officer can set someone else's name", only_own_name or is_officer)

    is_own_or_invitees = names.all_changes(before.names, (member_id, _, _) => {
      member_id == tx.user_id or not has_joined(tx.members.get(member_id))
    })

    tx.guard_rule("once someone has joined, only they change their name", is_own_or_invitees)

    var own_names = before.former_names_of(tx.user_id)
    if before.names.get(tx.user_id) is some(name) and names.get(tx.user_id) != name {
      own_names.push(name)
    }

    are_names_kept = after.former_names_of(tx.user_id) == own_names
      and former_names.all_changes(before.former_names, (id, _, _) => id == tx.user_id)
    tx.guard_rule("each former name is kept, and no others", are_names_kept)

    is_own_invitation = inviters.all_new_values(
      before.inviters,
      officer_id => officer_id,
      officer_id => is_officer and officer_id == tx.user_id,
    )
    tx.guard_rule("an invitation belongs to the officer who sent it", is_own_invitation)

    // An invitee's first change is the one in which they accept.
    is_vouched_for = match before.inviters.get(tx.user_id) {
      some(officer_id) => is_active_officer(tx.members.get(officer_id))
      none => true
    }

    tx.guard_rule("nobody joins on a former officer's invitation", is_vouched_for)

    same_owners = owners.all_changes(before.owners, (_, was, now) => was?.name == now?.name)
    kept_owners =
      tx.keeps_rule("only an officer adds, renames or removes an owner", is_officer or same_owners)
    proved require kept_owners

    same_tracts = tracts.all_changes(before.tracts, (_, _, _) => false)
    kept_tracts =
      tx.keeps_rule("only an officer changes a tract or its shares", is_officer or same_tracts)
    proved require kept_tracts

    is_counted = tracts.all_changes(before.tracts, (_, was, now) => {
      (some(earlier), some(later)) = (was, now) else return true
      later.share_changes > earlier.share_changes
        or (later.share_changes == earlier.share_changes and later.ownership == earlier.ownership)
    })

    kept_count = tx.keeps_rule("each change of a tract's shares is counted", is_counted)
    proved require kept_count

    same_leases = leases.all_changes(before.leases, (_, _, _) => false)
    kept_leases = tx.keeps_rule("only an officer changes a lease", is_officer or same_leases)
    proved require kept_leases

    is_versioned = leases.all_changes(before.leases, (_, was, now) => {
      earlier = was else return true
      now is some(later) and earlier.may_become(later)
    })

    kept_versions = tx.keeps_rule("new terms get a new number, and the old are kept", is_versioned)
    proved require kept_versions

    stays_closed = leases.all_changes(before.leases, (_, was, now) => {
      earlier = was else return true
      earlier.closing is none or now == Lease { ..earlier, closing: none }
    })

    kept_closed = tx.keeps_rule("a closed lease can only be reopened", stays_closed)
    proved require kept_closed

    has_real_shares = leases.all_changes(before.leases, (_, _, now) => {
      saved = now else return true
      closing = saved.closing else return true
      tracts.get(saved.tract_id)?.ownership == closing.ownership
    })

    kept_shares = tx.keeps_rule("a lease closes with its tract's shares", has_real_shares)
    proved require kept_shares

    only_added = entries.all_old_rows(before.entries, _ => false)
    kept_history = tx.keeps_rule("the history is never edited or erased", only_added)
    proved require kept_history

    is_signed = entries.all_new_values(before.entries, it => it.author_id, id => id == tx.user_id)
      and entries.all_new_values(
        before.entries,
        it => it.author_renames,
        count => count == author_renames,
      )
    kept_authors = tx.keeps_rule("an entry names who recorded it", is_signed)
    proved require kept_authors

    is_current = entries.all_changes(before.entries, (key, _, now) => {
      entry = now else return true
      :reported(owner_id, report) = entry.event else return true
      after.is_asking(key.0, entry.version, owner_id)
        or (report.outcome is :withdraws and before.may_withdraw(key.0, entry.version, owner_id))
    })

    kept_current = tx.keeps_rule(
      "only an owner answers, and only to an open lease's current terms, unless it's to withdraw",
      is_current,
    )
    proved require kept_current

    is_timely = entries.all_changes(before.entries, (key, _, now) => {
      entry = now else return true
      :reported(owner_id, report) = entry.event else return true
      report.outcome is not :agrees
        or not before.has_refusal_after(key.0, entry.version, owner_id, report.day)
    })

    kept_refusals = tx.keeps_rule("a consent that arrives late doesn't undo a no", is_timely)
    proved require kept_refusals

    is_entitled = entries.all_changes(before.entries, (_, _, now) => {
      entry = now else return true
      :reported(owner_id, report) = entry.event else return true
      signature = report.signature else return true
      report.outcome is :agrees
        and owners.get(owner_id) is some(owner)
        and may_sign(signature.signer, owner, report.day)
    })

    kept_signers = tx.keeps_rule("only the person entitled to sign a consent does", is_entitled)
    proved require kept_signers

    is_earned = leases.all_changes(before.leases, (id, _, now) => {
      saved = now else return true
      saved.closing?.ending != :approved or after.has_consent(id, saved)
    })

    kept_earned =
      tx.keeps_rule("a lease is approved only if signatures meet its threshold", is_earned)
    proved require kept_earned

    is_recorded = leases.all_changes(before.leases, (_, _, now) => {
      closing = now?.closing else return true
      (closing.approval is not none) == (closing.ending is :approved)
    })

    kept_record = tx.keeps_rule("a lease is approved with a record of consent", is_recorded)
    proved require kept_record

    is_told = leases.all_changes(before.leases, (id, was, now) => {
      saved = now else return true
      entries.count_under(id) > before.entries.count_under(id)
        and history.events_between(was, saved).all(event => after.has_added(before, id, event))
    })

    kept_told = tx.keeps_rule("each change to a lease is added to its history", is_told)
    proved require kept_told

    is_rename_told = owners.all_changes(before.owners, (id, was, now) => {
      (some(earlier), some(later)) = (was, now) else return true
      event = Event.renamed(id, earlier.name, later.name)
      later.name == earlier.name
        or before.leases_about(id).all(lease_id => after.has_added(before, lease_id, event))
    })

    kept_names =
      tx.keeps_rule("each lease with a report about an owner tells of their rename", is_rename_told)
    proved require kept_names

    is_on_card = owners.all_changes(before.owners, (_, was, now) => {
      later = now else return true
      earlier = was else return later.renames.is_empty()
      if later.name == earlier.name { return later.renames == earlier.renames }
      made = Rename {
        was: earlier.name,
        now: later.name,
        author_id: tx.user_id,
        author_renames,
        at: tx.now,
      }

      later.renames == earlier.renames + [made]
    })

    kept_renames = tx.keeps_rule("a card keeps each of its renames, and no others", is_on_card)
    proved require kept_renames

    is_appointed = owners.all_changes(before.owners, (_, was, now) => {
      later = now else return true
      earlier = was else return later.appointments.is_empty()
      if later.appointments == earlier.appointments { return true }
      made = later.appointments.last() else return false
      is_officer
        and later.appointments == earlier.appointments + [made]
        and made.author_id == tx.user_id
        and made.author_renames == author_renames
        and made.at == tx.now
        and made.day <= time.date(tx.now + 14h)
    })

    kept_appointments = tx.keeps_rule(
      "only an officer changes a representative, and the card keeps each change",
      is_appointed,
    )
    proved require kept_appointments

    is_parcel_told = tracts.all_changes(before.tracts, (id, was, now) => {
      (some(earlier), some(later)) = (was, now) else return true
      if later.parcel == earlier.parcel { return true }
      event = Event.tract_changed(earlier.parcel, later.parcel)
      before.leases_on(id).all(lease_id => after.has_added(before, lease_id, event))
    })

    kept_parcels =
      tx.keeps_rule("each lease on a tract tells of a change to its details", is_parcel_told)
    proved require kept_parcels

    has_happened = entries.all_changes(before.entries, (key, _, now) => {
      entry = now else return true
      if entry.event is :reported(_, _) { return true }
      leases.get(key.0) is some(saved)
        and entry.version == saved.version()
        and after.has_changed(before, key.0, saved, entry.event)
    })

    kept_truth = tx.keeps_rule("the history tells of no change that wasn't made", has_happened)
    proved require kept_truth

    owners_stay = owners.all_changes(
      before.owners,
      (id, _, now) => now is not none or not after.is_on_record(id),
    )
    tracts_stay = tracts.all_changes(
      before.tracts,
      (id, _, now) => now is not none or leases.count_by(it => it.tract, id) == 0,
    )
    tx.guard_rule("nothing that a record refers to is deleted", owners_stay and tracts_stay)

    // A change of terms sets aside every earlier answer. This follows from the invariants.
    if not tx.skips_proof {
      proved require if consent.has_only_issued_versions(before) {
        consent.new_terms_start_afresh(before, after)
      }
    }
  }

  // These run after every change too, and a start runs them on rows that another release saved.
  fn invariants(before: State, after: State, edit checks: saved_state.Checks) {
    is_issued = after.entries.all_changes(before.entries, (key, _, now) => {
      entry = now else return true
      after.leases.get(key.0) is some(saved) and entry.version <= saved.version()
    })

    stays_issued = after.leases.all_changes(before.leases, (_, was, now) => {
      earlier = was else return true
      now is some(later) and later.version() >= earlier.version()
    })

    checks.guard_rule("each entry is about terms that have been issued", is_issued and stays_issued)

    // This step is for a start, when every entry is new.
    proved require every key: EntryKey {
      if checks.have_passed()
          and before.entries.row(key) is none
          and after.entries.row(key) is some(entry) {
        after.leases.row(key.0) is some(saved) and entry.version <= saved.version()
      }
    }

    proved require if consent.has_only_issued_versions(before) and checks.have_passed() {
      consent.has_only_issued_versions(after)
    }
  }
}

fn has_joined(member: members.Member?) -> Bool { member is some(found) and not found.invited }

fn is_active_officer(member: members.Member?) -> Bool {
  member is some(found) and not found.disabled and found.role >= Role.officer.rank()
}

// This judges what `Entitlement` works out, so it mustn't use that.
fn may_sign(signer: Signer, owner: Owner, day: Date) -> Bool {
  last = owner.appointments.last()
  if last is some(change) and day < change.day { return false }
  named = last?.representative else return signer.name == owner.name and signer.capacity is none
  signer.name == named.name and signer.capacity == named.capacity
}

fn State.is_asking(self, lease_id: Str, version: Int, owner_id: Str) -> Bool {
  saved = @leases.get(lease_id) else return false
  saved.closing is none and saved.version() == version and @has_share(saved.tract_id, owner_id)
}

pub fn State.may_withdraw(self, lease_id: Str, version: Int, owner_id: Str) -> Bool {
  saved = @leases.get(lease_id) else return false
  saved.closing?.ending != :approved
    and saved.version() == version
    and history.stance(@current_reports(lease_id, saved, owner_id)).is_consenting()
}

fn State.has_refusal_after(self, lease_id: Str, version: Int, owner_id: Str, day: Date) -> Bool {
  claim result == consent.is_refused_after(self, lease_id, version, owner_id, day)

  reports = history.reports_under(@entries_about(lease_id, owner_id), owner_id, version)
  reports.any(report => report.outcome is :declines | :withdraws and report.day > day)
}

// Whether this lease has an entry for the event that's new since `before`.
fn State.has_added(self, before: State, lease_id: Str, event: Event) -> Bool {
  claim result == any key: EntryKey {
    key.0 == lease_id and before.entries.row(key) is none and @entries.row(key)?.event == event
  }

  @entries.keys_in(:under(lease_id))
    .any(key => not before.entries.has(key) and @entries.get(key)?.event == event)
}

// Whether what this event tells of a lease has happened since `before`.
fn State.has_changed(self, before: State, lease_id: Str, saved: Lease, event: Event) -> Bool {
  match event {
    :renamed(id, was, now) =>
      was != now and before.owners.get(id)?.name == was and @owners.get(id)?.name == now
    :tract_changed(was, now) => was != now
      and before.tracts.get(saved.tract_id)?.parcel == was
      and @tracts.get(saved.tract_id)?.parcel == now
    else => history.events_between(before.leases.get(lease_id), saved).has(event)
  }
}

fn State.has_consent(self, lease_id: Str, saved: Lease) -> Bool {
  claim result
    == (@tracts.row(saved.tract_id)?.ownership == consent.shares_under(self, saved)
      and consent.meets_threshold(self, lease_id, saved))

  @tracts.get(saved.tract_id)?.ownership == @ownership_under(saved)
    and @poll_of(lease_id, saved).verdict() is :met
}

pub fn State.is_on_record(self, owner_id: Str) -> Bool {
  @tracts.count_by(it => it.owner, owner_id) > 0
    or @entries.count_by(it => it.owner, owner_id) > 0
    or @leases.all().values().any(saved => saved.closing?.ownership.parts.has(owner_id) == true)
}

pub fn State.former_names_of(self, user_id: Str) -> List<Name> {
  @former_names.get(user_id) else []
}

// How often someone on the staff has changed their own name.
pub fn State.rename_count(self, user_id: Str) -> Int {
  @former_names.read(user_id, names => names.size) else 0
}

pub fn State.owner_name(self, id: Str) -> Text {
  @owners.get(id)?.name else panic("an owner who is on record isn't deleted")
}

pub fn State.has_share(self, tract_id: Str, owner_id: Str) -> Bool {
  // Both `record` and the rule that judges it call this, so a slip here would get past the rule.
  claim result == (@tracts.row(tract_id)?.ownership.parts.has(owner_id) == true)

  @tracts.get(tract_id) is some(tract) and tract.ownership.parts.has(owner_id)
}

// The ids of a tract's leases, open or closed.
pub fn State.leases_on(self, tract_id: Str) -> List<Text> {
  claim every id: Text { result.has(id) == (@leases.row(id)?.tract_id == tract_id) }

  @leases.all_with_key(it => it.tract, tract_id).keys()
}

// The ids of the leases that have a report about this owner, oldest first.
pub fn State.leases_about(self, owner_id: Str) -> List<Text> {
  // Both a rename and the rule that judges it call this, so a slip here would get past the rule.
  claim every lease_id: Text {
    result.has(lease_id) == any key: EntryKey {
      key.0 == lease_id
        and @entries.row(key)?.event is some(:reported(about, _) | :renamed(about, _, _))
        and about == owner_id
    }
  }

  var found = List<Text>()
  for (lease_id, _) in @entries.all_with_key(it => it.owner, owner_id).keys() {
    if found.last() != lease_id { found.push(lease_id) }
  }

  found
}

// The oldest comes first.
pub fn State.entries_about(self, lease_id: Str, owner_id: Str) -> List<Entry> {
  claim every entry in result {
    any key: EntryKey { key.0 == lease_id and @entries.row(key) == entry }
  }

  claim every key: EntryKey {
    if key.0 == lease_id
        and @entries.row(key) is some(entry)
        and entry.event is :reported(about, _)
        and about == owner_id {
      result.has(entry)
    }
  }

  claim every version: Int {
    history.shows_consent(result, owner_id, version)
      == consent.is_given(self, lease_id, version, owner_id)
  }

  claim every version: Int {
    history.shows_signature(result, owner_id, version)
      == consent.is_signed(self, lease_id, version, owner_id)
  }

  rows = @entries.all_with_key(it => it.lease_and_owner, (lease_id, owner_id)).to_list()
  prove every j in 0..rows.size {
    every i in 0..j { rows[i].0.1 < rows[j].0.1 }
  }

  prove every row in rows { row.0.0 == lease_id and @entries.row(row.0) == row.1 }
  prove every key: EntryKey {
    if key.0 == lease_id
        and @entries.row(key) is some(entry)
        and entry.event is :reported(about, _)
        and about == owner_id {
      any row in rows { row.0 == key }
    }
  }

  prove every version: Int {
    history.shows_signature(rows.map(row => row.1), owner_id, version)
      == consent.is_signed(self, lease_id, version, owner_id)
  } by {
    consent.rows_show_signature(self, rows, lease_id, version, owner_id)
  }

  rows.map(row => row.1)
}

// Only these count toward where an owner stands.
pub fn State.current_reports(self, lease_id: Str, saved: Lease, owner_id: Str) -> List<Report> {
  claim history.ends_in_consent(result)
    == consent.is_given(self, lease_id, saved.version(), owner_id)
  claim history.ends_in_signature(result)
    == consent.is_signed(self, lease_id, saved.version(), owner_id)
  claim every report: Report {
    result.has(report) == any key: EntryKey {
      key.0 == lease_id and consent.report_at(self, key, saved.version(), owner_id) == report
    }
  }

  entries = @entries_about(lease_id, owner_id)
  proof history.picking_keeps_consent(entries, owner_id, saved.version())
  proof history.picking_keeps_signature(entries, owner_id, saved.version())
  history.reports_under(entries, owner_id, saved.version())
}

pub fn State.add_entry(
  edit self,
  edit tx: saved_state.Tx,
  lease_id: Str,
  version: Int,
  event: Event,
) {
  @entries.insert((lease_id, tx.new_id()), Entry {
    version,
    author_id: tx.user_id,
    author_renames: @rename_count(tx.user_id),
    at: tx.now,
    event,
  })
}

// For a change that's made elsewhere, but alters what these leases show, whether open or closed.
pub fn State.add_to_histories(edit self, edit tx: saved_state.Tx, lease_ids: [Text], event: Event) {
  claim identical(self, State { ..old self, entries: @entries })
  claim tx.user_id == (old tx).user_id and tx.role == (old tx).role and tx.now == (old tx).now
  claim @adds_only(old self, event, tx.user_id)
  claim every lease_id in lease_ids { @has_new_entry(old self, lease_id) }

  for done, lease_id in lease_ids {
    invariant @adds_only(old self, event, tx.user_id)
    invariant every i in 0..done { @has_new_entry(old self, lease_ids[i]) }

    version = @leases.get(lease_id)?.version() else panic("a lease is never deleted")
    @add_entry(edit tx, lease_id, version, event)
  }
}

// The earlier entries are as they were, and each new one tells of this event.
spec fn State.adds_only(self, before: State, event: Event, author_id: Str) -> Bool {
  every key: EntryKey {
    if before.entries.row(key) is some(earlier) {
      @entries.row(key) is some(entry) and identical(entry, earlier)
    } else if @entries.row(key) is some(entry) {
      entry.event == event
        and entry.author_id == author_id
        and entry.author_renames == before.rename_count(author_id)
        and @leases.row(key.0) is some(saved)
        and entry.version == saved.version()
    }
  }
}

spec fn State.has_new_entry(self, before: State, lease_id: Str) -> Bool {
  any key: EntryKey {
    key.0 == lease_id and before.entries.row(key) is none and @entries.row(key) is not none
  }
}

pub fn State.ownership_under(self, saved: Lease) -> Ownership {
  if saved.closing is some(closing) { return closing.ownership }
  @tracts.get(saved.tract_id)?.ownership else panic("a tract with a lease isn't deleted")
}

// Each owner's stake in a lease, and where they stand on its current terms.
pub fn State.poll_of(self, lease_id: Str, saved: Lease) -> Poll {
  claim every stake in result.stakes {
    (stake.stance is :awaiting_signature | :signed)
      == consent.is_given(self, lease_id, saved.version(), stake.owner_id)
  }

  claim every stake in result.stakes {
    (stake.stance is :signed) == consent.is_signed(self, lease_id, saved.version(), stake.owner_id)
  }

  // Every owner is counted once, for just what they hold.
  claim consent.shares_under(self, saved) is some(shares)
    and result.whole == shares.whole
    and result.stakes.size == shares.parts.size
    and every i, held in shares.parts.entry_list() {
      result.stakes[i].owner_id == held.key and result.stakes[i].parts == held.value
    }

  claim consent.shares_under(self, saved) is some(shares)
    and result.agreed() == consent.parts_given(self, lease_id, saved.version(), shares)
  claim consent.shares_under(self, saved) is some(shares)
    and result.in_writing() == consent.parts_signed(self, lease_id, saved.version(), shares)
  claim result.threshold == saved.current.terms.threshold
  claim result.meets(result.agreed()) == consent.has_enough_consent(self, lease_id, saved)
  claim result.meets(result.in_writing()) == consent.meets_threshold(self, lease_id, saved)

  owned = @ownership_under(saved)
  stakes = owned.parts.map((owner_id, parts) => {
    reports = @current_reports(lease_id, saved, owner_id)
    Stake { owner_id, parts, stance: history.stance(reports) }
  })

  Poll { threshold: saved.current.terms.threshold, whole: owned.whole, stakes }
}
