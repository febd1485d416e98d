# Notes

## Open questions
None.

## Who may do what
- **A visitor** sees only the sign-in form. Nobody joins without an officer's invitation, and owners have no accounts.
- **Outreach staff** see every tract, owner and lease. They record contacts, answers and signatures, print a record of consent, correct an owner's contact details, and change their own name.
- **A land officer** can do all that. Only an officer enters owners, tracts and shares, names or ends a representative, proposes a lease, changes its terms, closes or reopens it, and manages accounts. There can be several officers, and any of them can change any lease.

## Rules that always hold
1. Shares are added as exact fractions. No decision rests on a rounded number.
2. A tract's shares never total more than the whole.
3. Silence never counts as consent. An owner consents only if their latest answer to the current terms is that they agree.
4. Only an officer can change a lease or who owns what.
5. Changing any of the terms, including the threshold, sets aside all earlier answers, even if the old wording is later put back.
6. Nothing is recorded against old wording, or on a lease that's closed as approved. On a dropped lease, or for someone with no share in the tract, only the withdrawal of a standing consent is recorded.
7. Earlier wording and a lease's history are never edited or erased, and each entry names who recorded it.
8. No lease becomes approved unless owners whose signatures stand, on its current terms, hold enough to meet its threshold.
9. Nobody outside the office sees an owner's contact details or answers.
10. A consent that arrives late never undoes a later day's "no". It's refused if the owner has since declined or withdrawn under the same terms, even if their record has been voided.
11. A lease isn't closed from a screen that lacks part of its history, or that shows old shares.
12. A lease closes with its tract's shares. Those, its terms and its ending are fixed until it's reopened.
13. Each change to a lease adds an entry to its history that says what happened, and no entry tells of a change that wasn't made.
14. An owner whose consent stands can withdraw it, unless the lease is closed as approved, and reopening it or putting them back never undoes that.
15. No owner's name or tract's description changes behind a recorded answer without that lease's history saying so.
16. Nobody joins on the invitation of someone who is no longer an active officer, apart from invitations that an earlier release sent.
17. A signature is recorded only for the person entitled to sign, and never outlives its owner's withdrawal.
18. An approved lease's record of consent reads the same until it's reopened, whatever else changes.
19. Once someone has joined the staff, only they can change their name.
20. Changing a name never changes anyone's email address, password or role.
21. Spacing or a style of apostrophe never gives an owner a second card.
22. A date that staff entered in "Record" is the date that's saved.
23. Passing on a share gives an equal part to every heir who was named, or changes nothing.

## Other rules that a user would notice
- A share is typed as a fraction or a whole percentage. Decimals are refused, since 0.333 is usually a rounded 1/3. So are commas, as in 1/2,592.
- A share's denominator, and a tract's common one, can have up to 100 digits.
- Percentages are rounded down to two places, so those on a screen may not add up to 100.
- No two owners, and no two tracts, have the same name. Names are the same if they differ only in capitals, spaces, characters that don't show, or which of these marks is their apostrophe: ' ‘ ’ ʻ ʼ ´ \` ′ ꞌ Ꞌ. A space between two digits still counts. A name that's already in the contact book means that person, and pasting it doesn't change their card.
- Two matching names that an earlier release saved both stay, and can be edited. Each one's own spelling means that one, so both can be on one tract or be heirs of one share. Any other spelling that matches both is refused, even if it differs from one of them only in capitals.
- Renaming an owner is for the same person, so their answers stand. Each report keeps the name that it was recorded under, and shows today's beside it if they differ. One that an earlier release saved keeps the name that it showed at the upgrade.
- Each rename shows on the card, with both names, who made it and when. It's also in the history of every lease, open or closed, that has a report about that owner at the time. One from before a lease's first report about them stays on the card alone. Deleting a card deletes its renames, and its changes of representative.
- A pasted list has up to 500 owners. If one is wrong, none is saved.
- Where commas separate a pasted list's columns, a row is refused if a digit comes straight after the comma that follows its share, even if it begins a phone number. The refusal names the row.
- Passing a share to heirs divides it equally. For unequal parts, correct the shares afterward.
- Every heir's name that's typed, pasted or picked shows in the form, and can be corrected or removed by itself. While two mean the same person, dividing is refused, and the refusal says who is named twice.
- A comma is part of an heir's name, typed or pasted. Enter, a line break, a tab, a semicolon or leaving the field ends the name, and quotation marks around the whole of it are dropped.
- If shares change while a lease is open, answers and signatures stand, and weigh what each owner holds now. Consent isn't inherited, but an heir's own earlier answer covers what they inherit. So a lease can meet its threshold with no new answer, even through the share of someone who had declined.
- An owner who is taken off a tract stops counting. If they're put back, so is their answer, with its signature.
- A withdrawal counts at once, in a dropped lease's figures too, and the rules for dates apply to it.
- Only the current shares are kept, and not a record of who changed them. A signature keeps the share that its owner held when it was recorded.
- Answers stand when a tract's name, description or acreage is changed. Each change shows in the history of all the leases that it has then, open or closed, with the old and new values, who made it and when. If the land itself is different, the officer has to change the terms.
- A tract can be deleted only while it has no owners or leases, and a card only while its owner has no share and is in no lease's record.
- The officer enters each lease's threshold, as "at least" or "more than" a part of the whole tract. The app doesn't know which the law requires. A share with no listed owner never counts as consent.
- A lease that its listed owners can't carry, but the unlisted share could, says "Needs unlisted owners" and not "Out of reach".
- Every yes counts as consenting, but only the signed share makes a lease "met". If the consenting share is enough and the signed share isn't, it reads "Awaiting signatures".
- The fewest owners are those with the largest undecided shares or, on a lease that's awaiting signatures, the largest that are awaiting signature. A tie goes by name. A long list shows its first five, and says how many more there are.
- "Tried, no reply" doesn't make an owner reached. After a change of terms, everyone is "Not reached" again.
- On "Agrees", staff have to choose whether they hold a signed form. A signed consent has the day it was signed, its signer, and where it's filed, which is a line that can't be blank. Any other yes is "Awaiting signature". A no needs no paper.
- A date that staff have entered in "Record" stays, whatever else they choose there. Until they enter one, "When" is today and "Signed on" is blank.
- A later spoken yes leaves a signature standing, and of two signatures the last recorded stands. A withdrawal, a void or new terms end it, and a spoken yes doesn't revive it.
- An owner has at most one representative, a guardian or an executor, who alone can sign for them. Each change has a date that isn't in the future, though it may be before an earlier change's. It stays on the card, with who made it and when.
- A signature is refused if it's dated before the date of the last change of representative that was made, or if one was made after staff opened "Record". Signatures already recorded stand, and keep their signer's name.
- A record of consent has no contact details or notes, and is a draft unless the lease is approved. It gives the time of approval in UTC, so that it reads the same on any device.
- Reopening an approved lease discards its record of consent, and the next approval makes a new one. The officer is warned to print it first.
- Consents that an earlier release saved are unsigned. A lease that it approved stays approved, but has no record of consent unless it's reopened.
- Only a consent can be withdrawn, and an owner who has agreed withdraws and doesn't decline.
- Someone who withdraws counts with those who decline, and isn't among the fewest who could meet the threshold. Either may agree later.
- Anyone on the staff can void a mistaken record, with a reason. The owner goes back to "Not reached", and no earlier consent returns.
- A report can't be dated before the current terms or in the future, which the server takes to mean a day that hasn't begun anywhere.
- The server has no time zone, so for part of each day it accepts tomorrow's date, though the form doesn't offer it. A consent with that date has to be voided before a no can be recorded today, or else the no waits a day.
- An answer can't be dated before the one that stands, except that a signed form may be dated before a yes. The yes with the latest date still stands, so a withdrawal can't be dated before that. A yes that has been voided doesn't count.
- A consent can't be dated before a "no" that has been voided, since a void doesn't say which record was the mistake. Staff ask the owner again.
- Of a consent and a "no" with the same date, the one recorded last stands. So a form that's signed on the day of a withdrawal counts, if it's recorded afterward and staff confirm that it came after.
- A lease's first terms may be dated in the past. Later ones take the day that they're issued.
- Once the terms have changed, the form has staff confirm which version an owner agreed to or declined.
- If an owner has ever said no to the current terms, the form has staff confirm that a consent came after that, or that the no was recorded by mistake. The server takes their word.
- A follow-up ends when anything newer is recorded for that owner and lease, or the terms change, and isn't listed while the lease is closed. A contact with an earlier date doesn't end it, or become the last contact, unless it's an answer or a void, or plans a follow-up of its own.
- Consent forms are printed for owners who are undecided or awaiting signature. Each is addressed to the signer, at the address on the owner's card.
- However long the wording, a consent form's two boxes and signature line print on one page, with the lease's title, the tract's name, the owner's name, and the version with its date.
- The spreadsheet has the signature that stands, and the history has them all. The spreadsheet writes 1/4 as "1 in 4", so that it isn't taken for a date.
- Disabling or demoting an officer deletes their unaccepted invitations, for good. An invitation belongs to whoever sent it last. Accepted ones stay, and so do those that an earlier release sent, unless they've been sent again.
- The first officer's name is "Land officer" until they change it.
- Staff change their name on "Your account", with no password. It can't be blank or longer than 100 characters, and is kept just as typed. It may be the same as an owner's or a colleague's.
- A lease's history and an owner's card keep the name that a member of staff had when they recorded something, and show today's beside it if they differ. An approved record of consent has only the name at the approval, so to put a new one on it, an officer reopens the lease and approves it again.
