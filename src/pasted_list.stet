// Reads a pasted list of owners. The columns are name, share, phone, email and address, of which
// the last three may be left out. They're separated by tabs, or by commas if there's no tab.
import calls { CallError }
import csv
import unicode
import ../share/fraction { Fraction, Share }
import ./owners { Card }
import ./state { Contact }
import ./texts { Line, Name }

const max_rows = 500

// `spelling` is the name as it was pasted, before its spaces were tidied for the card.
pub data Row { number: Int, spelling: Text, card: Card, share: Share }

pub fn read_rows(pasted: Str) -> List<Row> {
  separator: csv.Separator = if pasted.has('\t') { '\t' } else { ',' }
  lines = read_cells(pasted, separator)
  digits = if separator == ',' { digits_after_shares(pasted, lines) } else { [] }
  var rows = List<Row>()
  for i, cells in lines {
    has_digit_after_share = separator == ',' and digits[i]
    raw = RawRow { number: i + 1, separator, cells, has_digit_after_share }
    if raw.is_heading() or cells.all(it => it.is_blank()) { continue }
    if rows.size == max_rows { fail calls.invalid("Paste up to {max_rows} rows at a time.") }
    rows.push(read_row(raw))
  }

  rows
}

pub fn problem(row_number: Int, reason: Str) -> CallError {
  calls.invalid("Row {row_number}: {reason}")
}

// ## What makes a row acceptable

// The first three checks are that the row was split where its writer meant it to be. The rest are
// about what's in each column.
fn read_row(raw: RawRow) -> Row {
  number = raw.number
  if raw.has_swallowed_a_row() { fail problem(number, "Check its quotation marks.") }

  // The digit may be more of the share, as in 1/2,592nd. No rule can tell that from a phone number.
  if raw.has_digit_after_share and Fraction.read(raw.cell(1)) is not none {
    fail problem(
      number,
      "Write the share without commas, as in 1/2592, or put a space before the phone number.",
    )
  }

  // This is the end of a share, as in "1/2, 592", or all of one after a name such as "Elk, Ada".
  if raw.separator == ',' and is_number_but_no_phone(raw.cell(2)) {
    fail problem(
      number,
      "Write the share without commas, as in 1/2592. Put quotation marks around a name that has one.",
    )
  }

  name =
    Name.of(raw.cell(0)) else fail problem(number, "Begin with a name of up to 100 characters.")
  share = read_share(raw.cell(1))
    else fail problem(number, "“{raw.cell(1)}” isn't a share. Write a fraction such as 3/16.")
  if raw.cells.size > 5 and not raw.cells[5..].all(it => it.is_blank()) {
    fail problem(
      number,
      "It has over five columns. Put quotation marks around an address that has commas.",
    )
  }

  contact = read_contact(raw) else fail problem(number, "Keep each column to 200 characters.")
  Row { number, spelling: unicode.trim(raw.cells[0]), card: Card { name, contact }, share }
}

// Two stray quotation marks, such as ditto marks, make one cell of the rows between them.
fn RawRow.has_swallowed_a_row(self) -> Bool {
  @cells.any(text => {
    later_lines = text.cut('\n').1 else return false
    later_lines.lines()
      .any(line => read_share(line.split(@separator).list().get(1) else "") is not none)
  })
}

fn is_number_but_no_phone(text: Str) -> Bool {
  Fraction.read(text) is not none and (text.size <= 3 or text.has('/') or text.has('%'))
}

fn read_share(text: Str) -> Share? { Share.of(try Fraction.read(text)) }

fn read_contact(raw: RawRow) -> Contact? {
  Contact {
    phone: try Line.of(raw.cell(2)),
    email: try Line.of(raw.cell(3)),
    address: try Line.of(raw.cell(4)),
  }
}

// ## Splitting the text into cells

data RawRow {
  number: Int,
  separator: csv.Separator,
  cells: [Text],
  has_digit_after_share: Bool,  // straight after its comma, with no space or quotation mark
}

fn RawRow.is_heading(self) -> Bool { @number == 1 and @cell(1).equals_no_case_ascii("share") }

// It's put on one line, as a card's fields are.
fn RawRow.cell(self, column: Size) -> Text {
  unicode.words(unicode.trim(@cells.get(column) else "")).join(" ")
}

fn read_cells(pasted: Str, separator: csv.Separator) -> List<List<Text>> {
  // A name may have a nickname in quotation marks.
  leniency = csv.Leniency { quotes: :allow_stray, trim_around_quotes: true }
  repaired = csv.repair(pasted, separator, leniency)
  var reader = csv.reader_with_blank_lines(repaired, separator)
  reader.read_all() catch e { fail problem(e.line, "Check its quotation marks.") }
}

// Whether each line has a digit straight after the comma that ends its second cell. A cell loses
// its quotation marks, so it can't show that. It never loses a comma, so counting those finds the
// place in the pasted text.
fn digits_after_shares(pasted: Str, lines: [List<Text>]) -> List<Bool> {
  pieces = pasted.split(',').list()
  var found = List<Bool>(), commas_before = 0
  for cells in lines {
    found.push(
      cells.size > 2 and starts_with_digit(pieces[commas_before + commas_among(cells[..2]) + 1])
    )
    commas_before += commas_among(cells)
  }

  found
}

// Those inside these cells, and those between them.
fn commas_among(cells: [Text]) -> Int {
  cells.sum(text => text.bytes.count(it => it == ',')) + cells.size - 1
}

fn starts_with_digit(text: Str) -> Bool {
  text.chars.first() is some(first) and unicode.is_digit(first)
}
