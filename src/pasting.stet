// Adds many owners to a tract at once, from rows that were copied out of a spreadsheet. The columns
// are name, share, phone, email and address, of which the last three may be left out.
import calls
import csv
import unicode
import server/backend { Tx, User }
import ../share/fraction { Fraction, Share }
import ../share/spelling { look_of }
import ./access
import ./owners { Card }
import ./ownership { Ownership }
import ./shares
import ./state { Contact, State }
import ./texts { Line, Name }

const max_rows = 500

// `spelling` is the name as it was pasted, before its spaces were tidied for the card.
data Row { number: Int, spelling: Text, card: Card, share: Share }

pub data PreviewRow { name: Text, share: Fraction, is_known: Bool }
pub type Preview = ready(rows: List<PreviewRow>, unlisted: Fraction) | refused(reason: Text)

// Says what `add_all` would do.
export query preview(user: User, db: State, tract_id: Text, pasted: Text) -> Preview {
  owned = access.tract(db, user, tract_id).ownership
  try_out(db, owned, pasted) catch refusal { :refused(refusal.message) }
}

fn try_out(db: State, take owned: Ownership, pasted: Str) -> Preview {
  var shown = List<PreviewRow>()
  for row in read_rows(pasted) {
    known_id = owner_of(db, row)

    // Someone who is new has no id yet, so their name stands in for one.
    owned = with_row(owned, known_id else look_of(row.card.name), row)
    shown.push(PreviewRow { name: row.card.name, share: row.share, is_known: known_id is not none })
  }

  :ready(shown, owned.unlisted())
}

// If any row is refused, none is saved.
export mutation add_all(user: User, edit db: State, edit tx: Tx, tract_id: Text, pasted: Text) {
  var owned = access.ownership_to_change(db, user, tx, tract_id)
  for row in read_rows(pasted) {
    // Pasting a name leaves its card as it was.
    invariant every id: Text {
      if (old db).owners.row(id) is some(card) {
        db.owners.row(id) is some(kept) and identical(kept, card)
      }
    }

    owner_id = owner_of(db, row) else owners.add_card(edit db, edit tx, row.card)
    owned = with_row(owned, owner_id, row)
  }

  shares.save(edit db, tract_id, owned)
}

fn owner_of(db: State, row: Row) -> Text? {
  owners.id_of(db, row.spelling) catch refusal { fail problem(row.number, refusal.message) }
}

fn with_row(owned: Ownership, owner_id: Str, row: Row) -> Ownership {
  if owned.parts.has(owner_id) {
    fail problem(row.number, "{row.card.name} already has a share of this tract.")
  }

  grown = owned.with_share(owner_id, row.share) else fail problem(
    row.number,
    "The shares would total more than the whole. What's left for this row is {owned.unlisted()}.",
  )
  shares.check_denominator(grown)
  grown
}

fn read_rows(pasted: Str) -> List<Row> {
  separator: csv.Separator = if pasted.has('\t') { '\t' } else { ',' }
  lines = read_cells(pasted, separator)

  // A cell doesn't say whether it was quoted, as in `1/2, "555-0101"`. In this second reading, a
  // cell gains a space in front just if its first digit came straight after a comma.
  spaced = if separator == ',' { read_cells(with_digits_spaced(pasted), separator) } else { [] }

  var rows = List<Row>()
  for i, cells in lines {
    is_heading = i == 0 and cell(cells, 1).equals_no_case_ascii("share")
    if is_heading or cells.all(it => it.is_blank()) { continue }
    if rows.size == max_rows { fail calls.invalid("Paste up to {max_rows} rows at a time.") }
    if cells.any(it => holds_a_row(it, separator)) {
      fail problem(i + 1, "Check its quotation marks.")
    }

    if separator == ',' and has_digit_after_share(cells, spaced[i]) {
      fail problem(
        i + 1,
        "Write the share without commas, as in 1/2592, or put a space before the phone number.",
      )
    }

    if separator == ',' and is_rest_of_number(cell(cells, 2)) {
      fail problem(
        i + 1,
        "Write the share without commas, as in 1/2592. Put quotation marks around a name that has one.",
      )
    }

    rows.push(read_row(i + 1, cells))
  }

  rows
}

fn read_cells(pasted: Str, separator: csv.Separator) -> List<List<Text>> {
  // A name may have a nickname in quotation marks.
  leniency = csv.Leniency { quotes: :allow_stray, trim_around_quotes: true }
  repaired = csv.repair(pasted, separator, leniency)
  var reader = csv.reader_with_blank_lines(repaired, separator)
  reader.read_all() catch e { fail problem(e.line, "Check its quotation marks.") }
}

// Puts a space between each comma and a digit that follows it.
fn with_digits_spaced(pasted: Str) -> Text {
  var spaced = ""
  for letter in pasted.chars {
    if spaced.ends_with(",") and unicode.is_digit(letter) { spaced.push(' ') }
    spaced.push_char(letter)
  }

  spaced
}

fn read_row(number: Int, cells: [Text]) -> Row {
  name =
    Name.of(cell(cells, 0)) else fail problem(number, "Begin with a name of up to 100 characters.")
  share = read_share(cell(cells, 1))
    else fail problem(number, "“{cell(cells, 1)}” isn't a share. Write a fraction such as 3/16.")
  if cells.size > 5 and not cells[5..].all(it => it.is_blank()) {
    fail problem(
      number,
      "It has over five columns. Put quotation marks around an address that has commas.",
    )
  }

  contact = read_contact(cells) else fail problem(number, "Keep each column to 200 characters.")
  Row { number, spelling: unicode.trim(cells[0]), card: Card { name, contact }, share }
}

fn read_share(text: Str) -> Share? { Share.of(try Fraction.read(text)) }

// The digit may be more of the share, as in 1/2,592nd, and no rule can tell that from a phone
// number.
fn has_digit_after_share(cells: [Text], spaced: [Text]) -> Bool {
  Fraction.read(cell(cells, 1)) is not none
    and cells.size > 2
    and spaced[2].starts_with(" ")
    and not cells[2].starts_with(" ")
}

// Even after a space, as in "1/2, 592", a short number isn't a phone number. Nor is a fraction,
// which lands there after a name that has a comma.
fn is_rest_of_number(text: Str) -> Bool {
  Fraction.read(text) is not none and (text.size <= 3 or text.has('/') or text.has('%'))
}

// Two stray quotation marks, such as ditto marks, make one cell of the rows between them.
fn holds_a_row(text: Str, separator: csv.Separator) -> Bool {
  later_lines = text.cut('\n').1 else return false
  later_lines.lines()
    .any(line => read_share(line.split(separator).list().get(1) else "") is not none)
}

fn read_contact(cells: [Text]) -> Contact? {
  Contact {
    phone: try Line.of(cell(cells, 2)),
    email: try Line.of(cell(cells, 3)),
    address: try Line.of(cell(cells, 4)),
  }
}

// It's put on one line, as a card's fields are.
fn cell(cells: [Text], column: Size) -> Text {
  unicode.words(unicode.trim(cells.get(column) else "")).join(" ")
}

fn problem(row_number: Int, reason: Str) -> calls.CallError {
  calls.invalid("Row {row_number}: {reason}")
}
