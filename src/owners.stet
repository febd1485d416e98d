// The contact book.
import calls
import unicode
import server/backend { Tx, User }
import ./access
import ./state { Contact, Owner, State }
import ./texts { Name }

pub data Card { name: Name, contact: Contact = Contact {} }
pub data ListedOwner { key id: Text, card: Card }

fn card_of(user: User, owner: Owner) -> Card {
  Card { name: owner.name, contact: access.contact(user, owner) }
}

export query list(user: User, db: State) -> List<ListedOwner> {
  access.owners(db, user).map(((id, owner)) => ListedOwner { id, card: card_of(user, owner) })
}

export mutation add(edit db: State, edit tx: Tx, card: Card) -> Text {
  access.check_officer(tx, "add an owner")
  id = tx.new_id()
  save(edit db, id, card)
  id
}

pub fn id_of(db: State, name: Str) -> Text? {
  (id, _) = try db.owners.find(it => it.name, unicode.name_key(name))
  id
}

// An owner who is already in the book keeps the card that they have.
pub fn find_or_add(edit db: State, edit tx: Tx, card: Card) -> Text {
  if id_of(db, card.name) is some(known_id) { return known_id }
  id = tx.new_id()
  save(edit db, id, card)
  id
}

fn save(edit db: State, id: Str, card: Card) {
  if id_of(db, card.name) is some(other_id) and other_id != id {
    fail calls.invalid(
      "{card.name} is already in the contact book. If this is someone else, add a middle name or a year of birth.",
      field: "name",
    )
  }

  db.owners.put(id, Owner(card.name, card.contact))
}
