# Reviews

## 2027-01-08, of 443f284

I read the server and the page, and ran the built program through its API and in Chromium.

- **Answers.** I sent 3,750 random reports about 150 leases, with thresholds that a group of owners meets exactly. The signed, consenting, undecided and opposed shares, the verdicts, the number of owners needed and the approvals all matched Python's fractions and a search of every group.
- **Staff names.** I tried changing one twice and back, from two screens, eight times at once, with odd text, and across restarts with other first-officer settings.
- **Screens.** I changed the terms, approved and reopened while a colleague made a change, signed out with typing unsaved, entered the years 1 and 9999, named heirs, printed a record, downloaded the answers and pasted about 30 awkward lists.
- **The server.** It refused a visitor, and lost no confirmed answer when it was killed among eight callers. With 4,000 leases of 60 owners, the first screen took 5 seconds. A tract of 4,000 owners opened in under 1 second, and its consent forms in 14.

I found three bugs, none of them in counting consent.

### Bugs, worst first

**1. Ditto marks in a pasted list can drop an owner, with no warning.** On an empty tract, choose "Paste a list" and paste this, with a tab for each →:

    Ada→1/2→555-0101
    Bo→1/8→"
    Cal→"→555-0103
    Eve→1/4

- *Right answer:* the list is refused, since Cal's share isn't a fraction. NOTES.md says "If one is wrong, none is saved."
- *What it did:* it said "This adds 3 owners", and saved Ada, Bo and Eve. Cal has no share and no card, so nobody will ask him about a lease. Bo's card has "Cal" for a phone number, and Cal's number for an email address.
- The same happens if Bo and Cal both have a ditto mark for an address, and Cal's share is blank, `0.25` or `1/2,592`. With the last, Bo's address was saved as "Cal 1/2,592".

**2. A pasted share with a comma is cut short if anything follows its digits.** Paste `Ada, 1/2,592nd`, or `Ada, 1/2,592.` with a period, or `Ada, 1/2,592 555-0101`.

- *Right answer:* it's refused, as `Ada, 1/2,592, 555-0101` is. NOTES.md says that commas are refused, "as in 1/2,592".
- *What it did:* it gave Ada 1/2 of the tract, which is 1,296 times her share, and took the rest, such as "592nd", for her phone number. The preview showed 1/2, with no warning.

**3. A name that shows nothing is accepted.** On "Your account", replace the name with a zero-width space (U+200B), and save it. Then approve a lease. The server also takes U+3164 and U+2800. This takes a paste or some intent, so it's unlikely by accident.

- *Right answer:* it's refused. The ticket and NOTES.md say that a name can't be blank, and the ticket that "a paper for the files has to name a person".
- *What it did:* it said "Your name has been changed", and the record of consent read "Approved by  on Jan 8, 2027, 4:51 PM UTC".

### For the owner to decide

README.md or NOTES.md allows each of these. I tried them, and each could hurt someone.

1. **Should staff be able to take a colleague's name?** Ann, an officer, renamed herself "Mary Elk", approved a lease and changed back. Its record says "Approved by Mary Elk" for good, and only the history says "Mary Elk (now Ann)". Ray, on the outreach staff, took the same name and recorded a signed form. For as long as he kept the name, his entry looked just like Mary's own.
2. **Should a withdrawal that arrives late end a signature?** Dee signs on December 1, and says yes by phone on the 10th. Then her withdrawal of the 5th arrives. It's refused under its true date, so her signature stands and the lease can be approved. Had the same three been recorded in order, she'd have had to sign again (rule 17).
3. **Should an owner's signature count if it's dated after their executor took over?** A form in Dee's name, dated December 15, is recorded. The officer then names her executor from December 1. The lease is approved on that form, with no warning and no executor on its record. Had the executor been named first, only he could have signed.
4. **Should a signature cover a share that's inherited later?** A has 3/5 and declines, and B has 1/10 and signs. Once A's share passes to B, the lease can be approved with no new answer. The record says what B held before, but neither it nor the history says that shares changed hands, or who changed them.
5. **Should a record say that the tract's details changed after a signature?** After Dee signed, the officer changed its legal description and acreage, and approved the lease. The record puts her signature under the new ones. Only the history tells of the change.
6. **Should "the fewest signatures" include undecided owners?** Twelve owners of 1/20 agree, three of them in writing, and an owner of 2/5 is undecided. A lease that needs more than 1/2 gives 8 as the fewest, though that one owner's signature would meet it.

A form that's signed on the day of a withdrawal, and reopening an approved lease, work as the owner has already decided.

## 2027-01-08, of 2a3a7cb

The code is the same as at the review above, so its bugs and questions stand. I looked where it didn't, on the built program, through its API and in Chromium.

- **Forms.** I changed my mind partway through "Record", and had a colleague answer, change the terms or take the owner off while a form was open. I entered heirs by mouse, keyboard, touch and paste, tried odd acreages and names that look alike, and used Back, reload and a phone's screen.
- **Paper.** I printed consent forms, a record of 500 owners and a history of 400 reports to PDF, and read the pages. I tried two distant time zones, four browser languages, and formulas in the spreadsheet.
- **Accounts.** Two officers demoted each other at once, 40 times, while one sent an invitation. I disabled an invitee and someone with a screen open, went Back after signing out, and restarted with the first officer disabled, demoted or set to someone else's address. All of that was handled correctly.
- **The server.** A withdrawal that was sent while it was down was saved once when it came back. It refused to start on a journal that was cut short or in use. With 1,000 leases, 20,000 owners and 120,000 reports, the first screen took under 2 seconds, and opening the list of names in a form about 2.5. It took 120 versions of the longest wording.

I didn't try a release, a backup or a real mail relay. I found six bugs, none of them in the arithmetic or in who may do what.

### Bugs, worst first

**1. Some apostrophes, or a missing space, give one owner a second card, which has no guardian.** Pat O'Neil and J. R. Elk have cards, and each has a guardian. On another tract, paste this list, in which Pat's apostrophe is U+00B4:

    Pat O´Neil, 2/3
    J.R. Elk, 1/3

- *Right answer:* both are the people already in the book. NOTES.md says that no two owners have the same name, "whatever its capitals, spacing or style of apostrophe".
- *What it did:* it made two new cards, with no warning. Pat's consent form was addressed to Pat and not to the guardian, Pat's own signature was accepted, and the lease was approved on it.
- A backtick, a prime (U+2032) and a saltillo (ꞌ, U+A78C) also make a new card, as does "Sam Elk,Jr." beside "Sam Elk, Jr.". "Add an owner" put Pat on one tract four times. Two tracts can be "Ma'iingan" and "Maꞌiingan".

**2. "Record" replaces a date that was entered with today's.** On January 8, open "Record" for Dee, choose "Agrees" and set "When" to December 1. Choose "Yes, signed by Dee", correct that to "No, not signed", and save.

- *Right answer:* her yes is dated December 1, or the form asks for the date again. The date decides which answer stands, and the history can't be edited.
- *What it did:* the field went back to today with no notice, and her yes was saved as January 8. Her withdrawal of December 5 was then refused: "They gave a later answer on 2027-01-08, which stands."
- The same happens if staff enter a "Signed on" date, see that the form says no, and choose "Declines". That was saved as by phone on January 8, though the form had shown by mail on December 1.

**3. Of two heirs with the same name, one is dropped with no warning.** Ada holds 1/2. Choose "Pass to heirs", paste these three lines, where the two Johns are cousins, and divide it:

    John Bird
    Mary Bird
    John Bird

- *Right answer:* it's refused, so that the officer can tell them apart. That's what happens if the last line is `john bird`: "john bird is named twice."
- *What it did:* the form showed two heirs, and saved 1/4 for each in place of 1/6 for three. The second John has no share and no card. Typing the names does the same, and in a long list it would be easy to miss.

**4. A quoted heir with a nickname keeps the quotation marks, and becomes someone else.** Ada holds 1/2, and Robert "Bud" Elk 1/4. Pass Ada's share to these, which is how a CSV file has them:

    "Robert ""Bud"" Elk"
    "Sam Elk, Jr."

- *Right answer:* Robert holds 1/2. NOTES.md says that quotation marks around the whole of an heir's name are dropped, and "Paste a list" reads that same text as Robert's name.
- *What it did:* Sam's were dropped, but Robert stayed at 1/4, and a new owner called `"Robert ""Bud"" Elk"` got the other 1/4.

**5. A mistaken "Tried, no reply" can't be voided.** Record one for Dee, who has no other report, with a note and a follow-up that were meant for Ben. Open "Record" for her again.

- *Right answer:* it can be voided. NOTES.md says "Anyone on the staff can void a mistaken record", and README.md that a void cancels a mistaken contact or answer.
- *What it did:* the form didn't offer a void, and the server refused one with "There's nothing recorded for them to void." The follow-up stays on the first screen until something else is recorded for her.

**6. A first screen that's left open overnight calls yesterday "Today".** Plan follow-ups for March 1 and March 2, open "Leases" on the 1st, and look at it on the 2nd. I saw this one in a scene, with its simulated clock.

- *Right answer:* "Overdue since Mar 1, 2027" and "Today", as a new tab shows.
- *What it did:* it showed "Today" and "Mar 2, 2027". It went on adding new follow-ups, so it looked up to date.

### For the owner to decide

Nothing rules these out. I tried them, and each could hurt someone.

1. **Should the sheet that an owner signs say what it's for?** With 14 short lines of wording, a consent form prints on two letter-size pages. The second has only "Signature of Dee Elk" and "Date": no lease, tract, version, or box for yes or no. It read the same for versions 1 and 2, so the signed sheet doesn't show which wording was signed, or whether she agreed.
2. **Should a dropped lease take a no from someone whose consent hasn't arrived?** Dee mails a signed form on December 1, the lease is dropped, and she phones on the 5th to take it back. Both a withdrawal and a decline are refused (rule 6). Once the lease was reopened, her form was recorded and the lease was approved on it.
3. **Should "Pass to heirs" say that a name is already in the contact book?** The other two forms for shares do. Ada, with 1/2, declines, and her heir has the same name as John Crow, who holds 1/8 and has signed. Entering that name gave the other John 5/8, and the lease was met.
4. **Should a tab end an heir's name?** Three heirs were pasted from a spreadsheet with the column beside them, which had 1/3 for each. That made a fourth heir called "1/3", and each got a quarter of the estate. The form showed all four, with no warning.
5. **Should a slip by staff cost an owner their signature?** Dee signs on December 1. Ben's withdrawal of the 5th is recorded for her by mistake, and voided. Her form is then refused, so she has to sign again.
