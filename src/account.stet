// Signing in, and a user's own account. Nobody joins by themselves: see people.stet.
import calls { Edit }
import server/backend { Password, Session, Tx, User }
import ./access
import ./state { database, State }
import ./texts { Name }

pub data Me { name: Text, is_officer: Bool }

pub fn name_of(db: State, user_id: Str) -> Text { db.names.get(user_id) else "" }

// What they were called when they had changed their name this many times.
pub fn name_after(db: State, user_id: Str, renames: Int) -> Text {
  if renames == db.rename_count(user_id) { return name_of(db, user_id) }
  db.former_names.read(user_id, names => Text(names[renames])) else panic("former names are kept")
}

export query me(user: User, db: State) -> Me {
  Me { name: name_of(db, user.id), is_officer: access.is_officer(user) }
}

export mutation change_name(edit db: State, edit tx: Tx, change: Edit<Name>) -> Name {
  // Everyone's email address, password, role and sessions are in `tx.members`.
  claim identical(tx.members, (old tx).members)

  // It changes nothing but the caller's name, and not even that if it's refused or is the same.
  claim identical(db, State { ..old db, names: db.names, former_names: db.former_names })
  claim db.names.differs_only_at((old db).names, tx.user_id)
  claim if succeeds { db.names.row(tx.user_id) == result }
  claim if fails or (old db).names.row(tx.user_id) == db.names.row(tx.user_id) {
    identical(db, old db)
  }

  // Whatever anyone has recorded keeps the name that it was recorded under.
  claim every id: Text {
    every renames in 0..=(old db).rename_count(id) {
      name_after(db, id, renames) == name_after(old db, id, renames)
    }
  }

  was = db.names.get(tx.user_id) else panic("everyone on the staff has a name")
  name = change.over(was)
  if name == was { return name }

  db.former_names.put(tx.user_id, db.former_names_of(tx.user_id) + [was])
  db.names.put(tx.user_id, name)
  name
}

export mutation sign_in(edit session: Session, email: Text, password: Password) by anyone {
  safe to repeat

  backend.sign_in(edit session, email, password, database)
}

export mutation change_password(
  edit session: Session,
  user: User,
  old_password: Password,
  new_password: Password,
) {
  backend.change_password(edit session, user, old_password, new_password, database, (_, _) => {})
}
