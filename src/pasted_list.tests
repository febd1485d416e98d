import ../share/fraction { fraction }

pub const digit_after_share =
  "Write the share without commas, as in 1/2592, or put a space before the phone number."

test "a space or a tab before the phone number is enough, and there needn't be one" {
  expect read_rows(each("Ada, 1/2592, 555-0101", "Ada\t1/2592\t555-0101")) is [row]
    and row.share == fraction("1/2592")
    and row.card.contact.phone == "555-0101"
  expect read_rows("Ada,1/2") is [row] and row.share == fraction("1/2")
}

type Count = Int where 1 <= it <= 10_000_000

test "a pasted share is read as it's written, or else refused" (above: Count, rest: Count) {
  below = above + rest
  written = each(
    "{above}/{below}",
    "{above}/{below.with_commas()}",
    "{above.with_commas()}/{below.with_commas()}",
    "1,{rest}%",
  )
  (gap, phone) = (each(",", ", ", "\t"), each("", "6055550101", "605 555 0101", "605/555-0101"))
  pasted = "Ada{gap}{written}{gap}{phone}"
  if written.has(',') or (gap == "," and not phone.is_empty()) {
    expect read_rows(pasted) fails _
  } else {
    expect read_rows(pasted) is [row]
      and row.share == fraction(written)
      and row.card.contact.phone == phone
  }
}

test "no share is cut short at a comma, whatever follows it" (
  above: Count,
  rest: Count,
  after: Text,
) {
  // A tab would make this a list whose columns aren't separated by commas.
  ending = each("", "nd", ".", " 555-0101", after.replace("\t", " "))
  (gap, below) = (each(",", ", "), (above + rest + 1000).with_commas())
  expect read_rows("Ada{gap}{each("{above}", above.with_commas())}/{below}{ending}") fails e
    and (e.message.starts_with("Row 1: ") or ending.has('\n'))  // A later row may be wrong too.
}

expect read_rows("Ada,1/1,002\n\ra") fails e and e.message == "Row 2: Check its quotation marks."

// Commas and digits elsewhere in the list, or quotation marks, make no difference.
test "only a digit straight after the share's comma is taken for more of the share" {
  first_row = each("", "Name,Share,2nd phone\n", "Ben,1/4,,,\"Box 4\nKyle,57752\"\n")
  name = each("Ada", `"Ada,2nd"`, `Ada "Jo" Elk`)
  share = each("1/2", " 1/2 ", `"1/2"`, "50%")
  phone = each("555-0101", "٥٥٥-0101", "(605) 555-0101", "+1 605 555 0101", "")
  written = each(phone, " {phone}", "\"{phone}\"", " \"{phone}\"")
  pasted = "{first_row}{name},{share},{written},,12 Main St"
  if written.starts_with("5") or written.starts_with("٥") {
    expect read_rows(pasted) fails e
      and e.message == "Row {if first_row.is_empty() { 1 } else { 2 }}: {digit_after_share}"
  } else {
    expect read_rows(pasted).last() is some(row)
      and row.share == fraction("1/2")
      and row.card.contact == Contact { phone, address: "12 Main St" }
  }
}

test "a space after the comma doesn't let in the rest of a share, or a name with a comma" {
  expect read_rows(each("Ada, 1/2, 592", "Ada, 1, 000/2592", "Ada, 1, 5%", "Elk,Ada,1/2")) fails e
    and e.message.ends_with("Put quotation marks around a name that has one.")
}

test "ditto marks don't swallow the owner between them" {
  expect read_rows("Ada\t1/4\t555-0101\nBen\t1/4\t\"\nCal\t1/4\t\"\nDee\t1/8") fails e
    and e.message == "Row 2: Check its quotation marks."
}

test "a heading and blank lines don't count toward the 500 rows" {
  rows = List.filled_by(501, i => "Heir {i}, 1/1000")
  expect read_rows("Name, Share\n{rows[..500].join("\n")}\n\n").size == 500
  expect read_rows(rows.join("\n")) fails e and e.message == "Paste up to 500 rows at a time."
}

// A card's fields have one line, and a browser would show this as "Box 412 Main St".
test "the lines of a pasted address don't run together" {
  expect read_rows("Ada\t1/4\t\t\t\"Box 4\n12 Main St\"")[0].card.contact.address
    == "Box 4 12 Main St"
}

type Address = blank | plain | two_lines | ditto

test "a list that's accepted has every owner who was pasted" (addresses: List<Address>) {
  gap = each(",", ", ", "\t")
  var pasted = each("", "Name{gap}Share\n")
  for i, address in addresses {
    written = match address {
      :blank => ""
      :plain => "Box 4"
      :two_lines => "\"Box 4\nKyle, SD, 57752\""
      :ditto => "\""
    }

    pasted.add("Heir {i}{gap}1/1000{gap}{gap}{gap}{written}\n")
  }

  rows = read_rows(pasted) catch _ {
    expect addresses.has(:ditto) or addresses.size > 500
    return
  }

  expect rows.map(it => Text(it.card.name)) == List.filled_by(addresses.size, i => "Heir {i}")
  expect not rows.any(it => it.card.contact.address.has('\n'))
}
