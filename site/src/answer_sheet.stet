// A lease's owners and their answers, as a spreadsheet for the office's files.
import browser
import csv
import ../../src/standings { LeasePage }
import ./words

pub fn download(page: LeasePage) {
  summary = page.summary
  Files.download(
    File(
      [sheet_text(page)],
      "{summary.parcel.name} - {summary.title} - version {summary.version}.csv",
    )
  )
}

// A share is written as "1 in 4", since a spreadsheet would turn 1/4 into a date.
fn sheet_text(page: LeasePage) -> Text {
  var sheet = csv.Writer.for_people(',')
  sheet.write_row([
    "Owner", "Share", "Answer", "Answered on", "How", "Phone", "Email", "Address", "Signed on",
    "Signed by", "Filed in",
  ])
  for owner in page.owners {
    (share, contact) = (owner.holding.share, owner.contact)
    sheet.write_row([
      owner.holding.name,
      "{share.numerator} in {share.denominator}",
      words.stance(owner.stance),
      owner.answer.map(report => "{report.day}") else "",
      owner.answer.map(report => Text(words.method(report.method))) else "",
      contact.phone,
      contact.email,
      contact.address,
      owner.signed.map(report => "{report.day}") else "",
      owner.signed?.signature.map(it => words.signer(it.signer)) else "",
      owner.signed?.signature?.filed_in else "",
    ])
  }

  "\u{feff}{sheet.take_text()}"  // Without this mark, Excel garbles accented letters.
}
