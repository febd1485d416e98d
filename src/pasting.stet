// Adds many owners to a tract at once, from a list that pasted_list.stet reads.
import server/backend { Tx, User }
import ../share/fraction { Fraction }
import ../share/spelling { look_of }
import ./access
import ./owners
import ./ownership { Ownership }
import ./pasted_list { problem, read_rows, Row }
import ./shares
import ./state { State }

pub data PreviewRow { name: Text, share: Fraction, is_known: Bool }
pub type Preview = ready(rows: List<PreviewRow>, unlisted: Fraction) | refused(reason: Text)

// Says what `add_all` would do.
export query preview(user: User, db: State, tract_id: Text, pasted: Text) -> Preview {
  owned = access.tract(db, user, tract_id).ownership
  try_out(db, owned, pasted) catch refusal { :refused(refusal.message) }
}

fn try_out(db: State, take owned: Ownership, pasted: Str) -> Preview {
  var shown = List<PreviewRow>()
  for row in read_rows(pasted) {
    known_id = owners.id_of(db, row.spelling) catch e { fail problem(row.number, e.message) }

    // Someone who is new has no id yet, so their name stands in for one.
    owned = with_row(owned, known_id else look_of(row.card.name), row)
    shown.push(PreviewRow { name: row.card.name, share: row.share, is_known: known_id is not none })
  }

  :ready(shown, owned.unlisted())
}

// If any row is refused, none is saved.
export mutation add_all(user: User, edit db: State, edit tx: Tx, tract_id: Text, pasted: Text) {
  var owned = access.ownership_to_change(db, user, tx, tract_id)
  for row in read_rows(pasted) {
    invariant owners.keeps_every_card(old db, db)

    owner_id = owners.find_or_add(edit db, edit tx, row.spelling, row.card) catch e {
      fail problem(row.number, e.message)
    }

    owned = with_row(owned, owner_id, row)
  }

  shares.save(edit db, tract_id, owned)
}

fn with_row(owned: Ownership, owner_id: Str, row: Row) -> Ownership {
  if owned.parts.has(owner_id) {
    fail problem(row.number, "{row.card.name} already has a share of this tract.")
  }

  grown = owned.with_share(owner_id, row.share) else fail problem(
    row.number,
    "The shares would total more than the whole. What's left for this row is {owned.unlisted()}.",
  )
  shares.check_denominator(grown)
  grown
}
