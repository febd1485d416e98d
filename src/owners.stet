// The contact book.
import calls { Edit }
import server/backend { Tx, User }
import ../share/spelling { is_spelled_as, look_of }
import ./access
import ./stamp { Stamp }
import ./state { Contact, Owner, State }
import ./texts { Name }

pub data Card { name: Name, contact: Contact = Contact {} }
pub data ListedOwner { key id: Text, card: Card }

fn card_of(user: User, owner: Owner) -> Card {
  Card { name: owner.name, contact: access.contact(user, owner) }
}

export query list(user: User, db: State) -> List<ListedOwner> {
  access.owners(db, user).map(((id, owner)) => ListedOwner { id, card: card_of(user, owner) })
}

export query one(user: User, db: State, id: Text) -> Card {
  card_of(user, access.owner(db, user, id))
}

export mutation add(edit db: State, edit tx: Tx, card: Card) -> Text {
  access.check_officer(tx, "add an owner")
  add_card(edit db, edit tx, card)
}

export mutation update(
  user: User,
  edit db: State,
  edit tx: Tx,
  id: Text,
  change: Edit<Card>,
) -> Card {
  saved = access.owner(db, user, id)
  card = change.over(card_of(user, saved))
  var renames = copy saved.renames
  if card.name != saved.name {
    access.check_officer(tx, "change an owner's name")
    check_name_is_free(db, id, card.name)
    renames.push(Stamp(db, tx).rename(saved.name, card.name))
    db.add_to_histories(edit tx, db.leases_about(id), :renamed(id, saved.name, card.name))
  }

  db.owners.put(id, Owner {
    ..Owner(card.name, card.contact),
    renames,
    appointments: saved.appointments,
  })

  card
}

export mutation remove(edit db: State, edit tx: Tx, id: Text) {
  access.check_officer(tx, "delete an owner's card")
  if db.is_on_record(id) {
    fail calls.invalid(
      "This owner has a share or is in a lease's record, so their card has to stay."
    )
  }

  db.owners.remove(id)
}

// The owner whose name looks like this one. If an earlier release saved several, only a card's own
// spelling means it, and any other is refused.
pub fn id_of(db: State, name: Str) -> Text? {
  ids = ids_like(db, name)
  if ids.size <= 1 { return ids.first() }
  if ids.first_where(id => is_spelled_as(name, db.owner_name(id))) is some(id) { return id }
  cards = ids.map(id => "“{db.owner_name(id)}”").join(" or ")
  fail calls.invalid("{name} could be {cards}. Spell it as it is on their card.")
}

fn ids_like(db: State, name: Str) -> List<Text> {
  db.owners.all_with_key(it => it.look, look_of(name)).keys()
}

// An owner who is already in the book under this spelling keeps the card that they have.
pub fn find_or_add(edit db: State, edit tx: Tx, spelling: Str, new_card: Card) -> Text {
  id_of(db, spelling) else add_card(edit db, edit tx, new_card)
}

// A loop that calls `find_or_add` says this, so that the rules about a changed card can be proved.
pub spec fn keeps_every_card(before: State, after: State) -> Bool {
  every id: Text {
    if before.owners.row(id) is some(card) {
      after.owners.row(id) is some(kept) and identical(kept, card)
    }
  }
}

fn add_card(edit db: State, edit tx: Tx, card: Card) -> Text {
  id = tx.new_id()
  check_name_is_free(db, id, card.name)
  db.owners.insert(id, Owner(card.name, card.contact))
  id
}

fn check_name_is_free(db: State, id: Str, name: Str) {
  if ids_like(db, name).any(other_id => other_id != id) {
    fail calls.invalid(
      "{name} is already in the contact book. If this is someone else, add a middle name or a year of birth.",
      field: "name",
    )
  }
}
