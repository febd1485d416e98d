// Who may see and do what. Everyone with an account works in the office, and may read all of its
// records, so each function that finds a row takes the User as evidence of that.
import calls
import server/backend { Tx, User }
import server/private_rows
import ./history { Entry }
import ./lease { Lease }
import ./ownership { Ownership }
import ./roles { Role }
import ./state { Contact, EntryKey, Owner, State, Tract }

pub fn is_officer(user: User) -> Bool { user.role >= Role.officer.rank() }

// `deed` finishes the sentence that anyone else is shown.
pub fn check_officer(tx: Tx, deed: Str) {
  if tx.role < Role.officer.rank() { fail calls.forbidden("Only a land officer can {deed}.") }
}

pub fn owners(db: State, _user: User) -> List<(Text, Owner)> { db.owners.all().to_list() }

pub fn owner(db: State, _user: User, id: Str) -> Owner {
  db.owners.get(id) else fail calls.not_found("That owner isn't in the contact book.")
}

pub fn contact(_user: User, saved: Owner) -> Contact {
  saved.contact.read(private_rows.read_as(state.office)) else panic("every contact is the office's")
}

pub fn tracts(db: State, _user: User) -> List<(Text, Tract)> { db.tracts.all().to_list() }

pub fn tracts_of(db: State, _user: User, owner_id: Str) -> List<(Text, Tract)> {
  db.tracts.all_with_key(it => it.owner, owner_id).to_list()
}

pub fn tract(db: State, _user: User, id: Str) -> Tract {
  db.tracts.get(id) else fail calls.not_found("There's no such tract. It may have been deleted.")
}

pub fn ownership_to_change(db: State, user: User, tx: Tx, tract_id: Str) -> Ownership {
  check_officer(tx, "change who owns a tract")
  tract(db, user, tract_id).ownership
}

// Those on one tract, or else all of them.
pub fn leases(db: State, _user: User, tract_id: Text?) -> List<(Text, Lease)> {
  wanted = tract_id else return db.leases.all().to_list()
  db.leases.all_with_key(it => it.tract, wanted).to_list()
}

pub fn lease(db: State, _user: User, id: Str) -> Lease {
  db.leases.get(id) else fail calls.not_found("There's no such lease.")
}

pub fn open_lease(db: State, user: User, id: Str) -> Lease {
  saved = lease(db, user, id)
  if saved.closing is not none {
    fail calls.invalid("This lease has been closed. A land officer can reopen it.")
  }

  saved
}

// One that's open or dropped. A dropped lease may be reopened, so it still takes withdrawals.
pub fn unapproved_lease(db: State, user: User, id: Str) -> Lease {
  saved = lease(db, user, id)
  if saved.closing?.ending == :approved {
    fail calls.invalid("This lease has been closed as approved. A land officer can reopen it.")
  }

  saved
}

// The newest comes first.
pub fn lease_history(db: State, _user: User, id: Str) -> List<(EntryKey, Entry)> {
  db.entries.all().under(id).reversed().to_list()
}

// Their reports and renames. The newest comes first, whichever lease it's in.
pub fn owner_history(db: State, _user: User, id: Str) -> List<(EntryKey, Entry)> {
  db.entries.all_with_key(it => it.owner, id).to_list().sorted_by(((key, _)) => key.1).reversed()
}
