// What the server saves, and the rules that it follows. Rows are held in memory, and each change is
// synced to a log on disk before the reply is sent.
import unicode
import server/members
import server/private_rows { Private }
import server/saved_state
import server/store
import ./lease { Lease }
import ./ownership { Ownership }
import ./roles { Role }
import ./texts { Line, Name, Note }

pub data Contact { phone: Line = "", email: Line = "", address: Line = "", notes: Note = "" }

// One person in the contact book, who may have shares in several tracts.
pub data Owner { name: Name, contact: Private<Contact> }

// Contact details belong to the whole office, and not to whoever entered them.
pub const office = "office"

pub fn Owner.new(name: Name, contact: Contact) -> Owner {
  Owner { name, contact: Private(office, contact) }
}

pub data OwnerIndexes { name: store.Index<Text> }

// Names are unique, so that nobody records an answer for the wrong one of two namesakes.
pub OwnerIndexes is store.Indexes<Text, Owner> {
  fn add_keys(edit self, _id: Text, owner: Owner) { @name.add_unique(unicode.name_key(owner.name)) }
}

pub type Acres = Decimal(3) where it > 0, "Enter more than 0 acres."

pub data Parcel { name: Name, location: Line = "", acres: Acres? = none }
pub data Tract { parcel: Parcel, ownership: Ownership }

pub data TractIndexes { name: store.Index<Text>, owner: store.Index<Text> }

pub TractIndexes is store.Indexes<Text, Tract> {
  fn add_keys(edit self, _id: Text, tract: Tract) {
    @name.add_unique(unicode.name_key(tract.parcel.name))
    for owner_id, _ in tract.ownership.parts { @owner.add(owner_id) }
  }
}

pub data LeaseIndexes { tract: store.Index<Text> }

pub LeaseIndexes is store.Indexes<Text, Lease> {
  fn add_keys(edit self, _id: Text, saved: Lease) { @tract.add(saved.tract_id) }
}

pub type State {
  pub names: store.Table<Text, Name> = store.Table(),  // the staff's, by user id
  pub owners: store.Table<Text, Owner, store.InMemory, OwnerIndexes> = store.Table(),
  pub tracts: store.Table<Text, Tract, store.InMemory, TractIndexes> = store.Table(),
  pub leases: store.Table<Text, Lease, store.InMemory, LeaseIndexes> = store.Table(),
}

pub State is store.Tables

pub const database = saved_state.Database<State>.new()

// Users sign in with an email address that they've shown is theirs. Their session is in a cookie.
pub const store_options: saved_state.Options = saved_state.Options {
  members: members.Options {
    token_transport: :cookie,
    names: :confirmed_emails,
    top_role: Role.officer.rank(),  // so that an officer who leaves can be removed by another
  },
}

pub State is saved_state.Stored {
  keeps_members = true
  keeps_jobs = true
  staff_role = Role.officer.rank()  // An export that takes `Staff` is only for officers.

  // This runs after every change, and is proved for every mutation.
  fn rules(before: State, after: State, edit tx: saved_state.Tx) {
    State { names, owners, tracts, leases } = after
    is_officer = tx.role >= Role.officer.rank()

    only_own_name = names.all_changes(before.names, (member_id, _, _) => member_id == tx.user_id)
    tx.guard_rule("only an officer can set someone else's name", only_own_name or is_officer)

    same_owners = owners.all_changes(before.owners, (_, was, now) => was?.name == now?.name)
    kept_owners =
      tx.keeps_rule("only an officer adds, renames or removes an owner", is_officer or same_owners)
    proved require kept_owners

    same_tracts = tracts.all_changes(before.tracts, (_, _, _) => false)
    kept_tracts =
      tx.keeps_rule("only an officer changes a tract or its shares", is_officer or same_tracts)
    proved require kept_tracts

    same_leases = leases.all_changes(before.leases, (_, _, _) => false)
    kept_leases = tx.keeps_rule("only an officer changes a lease", is_officer or same_leases)
    proved require kept_leases

    is_versioned = leases.all_changes(before.leases, (_, was, now) => {
      earlier = was else return true
      now is some(later) and earlier.may_become(later)
    })

    kept_versions = tx.keeps_rule("new terms get a new number, and the old are kept", is_versioned)
    proved require kept_versions
  }
}
