# Reviews

## 2027-01-08, of 443f284

I read the server and the page, and ran the built program through its API and in Chromium.

- **Answers.** I sent 3,750 random reports about 150 leases, with thresholds that a group of owners meets exactly. The signed, consenting, undecided and opposed shares, the verdicts, the number of owners needed and the approvals all matched Python's fractions and a search of every group.
- **Staff names.** I tried changing one twice and back, from two screens, eight times at once, with odd text, and across restarts with other first-officer settings.
- **Screens.** I changed the terms, approved and reopened while a colleague made a change, signed out with typing unsaved, entered the years 1 and 9999, named heirs, printed a record, downloaded the answers and pasted about 30 awkward lists.
- **The server.** It refused a visitor, and lost no confirmed answer when it was killed among eight callers. With 4,000 leases of 60 owners, the first screen took 5 seconds. A tract of 4,000 owners opened in under 1 second, and its consent forms in 14.

I found three bugs, none of them in counting consent.

### Bugs, worst first

**1. Ditto marks in a pasted list can drop an owner, with no warning.** On an empty tract, choose "Paste a list" and paste this, with a tab for each →:

    Ada→1/2→555-0101
    Bo→1/8→"
    Cal→"→555-0103
    Eve→1/4

- *Right answer:* the list is refused, since Cal's share isn't a fraction. NOTES.md says "If one is wrong, none is saved."
- *What it did:* it said "This adds 3 owners", and saved Ada, Bo and Eve. Cal has no share and no card, so nobody will ask him about a lease. Bo's card has "Cal" for a phone number, and Cal's number for an email address.
- The same happens if Bo and Cal both have a ditto mark for an address, and Cal's share is blank, `0.25` or `1/2,592`. With the last, Bo's address was saved as "Cal 1/2,592".

**2. A pasted share with a comma is cut short if anything follows its digits.** Paste `Ada, 1/2,592nd`, or `Ada, 1/2,592.` with a period, or `Ada, 1/2,592 555-0101`.

- *Right answer:* it's refused, as `Ada, 1/2,592, 555-0101` is. NOTES.md says that commas are refused, "as in 1/2,592".
- *What it did:* it gave Ada 1/2 of the tract, which is 1,296 times her share, and took the rest, such as "592nd", for her phone number. The preview showed 1/2, with no warning.

**3. A name that shows nothing is accepted.** On "Your account", replace the name with a zero-width space (U+200B), and save it. Then approve a lease. The server also takes U+3164 and U+2800. This takes a paste or some intent, so it's unlikely by accident.

- *Right answer:* it's refused. The ticket and NOTES.md say that a name can't be blank, and the ticket that "a paper for the files has to name a person".
- *What it did:* it said "Your name has been changed", and the record of consent read "Approved by  on Jan 8, 2027, 4:51 PM UTC".

### For the owner to decide

README.md or NOTES.md allows each of these. I tried them, and each could hurt someone.

1. **Should staff be able to take a colleague's name?** Ann, an officer, renamed herself "Mary Elk", approved a lease and changed back. Its record says "Approved by Mary Elk" for good, and only the history says "Mary Elk (now Ann)". Ray, on the outreach staff, took the same name and recorded a signed form. For as long as he kept the name, his entry looked just like Mary's own.
2. **Should a withdrawal that arrives late end a signature?** Dee signs on December 1, and says yes by phone on the 10th. Then her withdrawal of the 5th arrives. It's refused under its true date, so her signature stands and the lease can be approved. Had the same three been recorded in order, she'd have had to sign again (rule 17).
3. **Should an owner's signature count if it's dated after their executor took over?** A form in Dee's name, dated December 15, is recorded. The officer then names her executor from December 1. The lease is approved on that form, with no warning and no executor on its record. Had the executor been named first, only he could have signed.
4. **Should a signature cover a share that's inherited later?** A has 3/5 and declines, and B has 1/10 and signs. Once A's share passes to B, the lease can be approved with no new answer. The record says what B held before, but neither it nor the history says that shares changed hands, or who changed them.
5. **Should a record say that the tract's details changed after a signature?** After Dee signed, the officer changed its legal description and acreage, and approved the lease. The record puts her signature under the new ones. Only the history tells of the change.
6. **Should "the fewest signatures" include undecided owners?** Twelve owners of 1/20 agree, three of them in writing, and an owner of 2/5 is undecided. A lease that needs more than 1/2 gives 8 as the fewest, though that one owner's signature would meet it.

A form that's signed on the day of a withdrawal, and reopening an approved lease, work as the owner has already decided.
