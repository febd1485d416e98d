# Notes

## Open questions
None.

## Rules that always hold
**Shares and owners**

1. Shares are added as exact fractions, and a tract's never total more than the whole. No decision rests on a rounded number.
2. Passing on a share gives an equal part to every heir who was named, or changes nothing.
3. Spacing or a style of apostrophe never gives an owner a second card.

**Consent**

4. Silence never counts as consent. An owner consents only if their latest answer to the current terms is that they agree.
5. Changing any of the terms, including the threshold, sets aside all earlier answers, even if the old wording is later put back. Nothing is recorded against old wording.
6. Nothing is recorded on a lease that's closed as approved. On any other, an owner whose consent stands can withdraw it, and that's all that is recorded on a dropped lease or for someone with no share. Reopening the lease or putting them back never undoes it.
7. A consent that arrives late never undoes a later day's "no" to the same terms, even if that has been voided.
8. A signature is recorded only for the person entitled to sign, and never outlives its owner's withdrawal.
9. A date that staff entered in "Record" is the date that's saved.

**Closing a lease**

10. No lease becomes approved unless owners whose signatures stand, on its current terms, hold enough to meet its threshold.
11. A lease isn't closed from a screen that lacks part of its history, or that shows old shares.
12. A lease closes with its tract's shares. Those, its terms, its ending and an approved lease's record of consent stay the same until it's reopened, whatever else changes.

**The history**

13. Earlier wording and a lease's history are never edited or erased, and each entry names who recorded it.
14. Each change to a lease adds an entry to its history that says what happened, and no entry tells of a change that wasn't made.
15. No owner's name or tract's description changes behind a recorded answer without that lease's history saying so.

**Staff**

16. Only an officer can change a lease or who owns what.
17. Nobody outside the office sees an owner's contact details or answers.
18. Nobody joins on the invitation of someone who is no longer an active officer, apart from invitations that an earlier release sent.
19. Once someone has joined the staff, only they can change their name. That never changes anyone's email address, password or role.

## Other rules that a user would notice

### Staff
- A visitor sees only the sign-in form. Nobody joins without an officer's invitation, and owners have no accounts.
- All staff see every tract, owner and lease, and can correct an owner's contact details. Only an officer adds, renames or deletes an owner, changes a tract or a representative, or manages accounts. Any officer can change any lease.
- An invitation belongs to whoever sent it last. Disabling or demoting an officer deletes their unaccepted ones, for good.
- Staff change their own name with no password. It can't be blank or longer than 100 characters, and is kept just as typed. It may be the same as an owner's or a colleague's.

### Names
- No two owners, and no two tracts, have the same name. Names are the same if they differ only in capitals, spaces, characters that don't show, or which of these marks is their apostrophe: ' ‘ ’ ʻ ʼ ´ \` ′ ꞌ Ꞌ. A space between two digits still counts. A name that's already in the contact book means that person, and pasting it doesn't change their card.
- Renaming an owner is for the same person, so their answers stand. The rename shows on their card, with both names, who made it and when, and in the history of every lease, open or closed, that has a report about them at the time.
- A history or a card keeps the name that an owner or a member of staff had when something was recorded, and shows today's beside it if they differ.

### Tracts and shares
- A share is typed as a fraction or a whole percentage. Decimals are refused, since 0.333 is usually a rounded 1/3. So are commas, as in 1/2,592.
- A share's denominator, and a tract's common one, can have up to 100 digits.
- Percentages are rounded down to two places, so those on a screen may not add up to 100.
- A pasted list has up to 500 owners. If a row is wrong, the refusal names it, and none is saved.
- Only the current shares are kept, and not a record of who changed them.
- If shares change while a lease is open, answers and signatures stand, and weigh what each owner holds now. Someone who is taken off the tract stops counting, and their answer and signature return if they're put back.
- Answers stand when a tract's name, description or acreage is changed. Each change shows in the history of all the leases that it has then, open or closed, with the old and new values, who made it and when. If the land itself is different, the officer has to change the terms.
- A tract can be deleted only while it has no owners or leases, and a card only while its owner has no share and is in no lease's record. A card's renames and changes of representative go with it.

### Heirs
- Heirs get equal parts. For unequal ones, correct the shares afterward.
- Consent isn't inherited, but an heir's own earlier answer covers what they inherit. So a lease can meet its threshold with no new answer, even through the share of someone who had declined.
- Enter, a line break, a tab, a semicolon or leaving the field ends an heir's name. A comma is part of it, and quotation marks around the whole of it are dropped.
- Every name that's typed, pasted or picked shows in the form, and can be corrected or removed by itself. While two mean the same person, dividing is refused, and the refusal says who is named twice.

### A lease's figures
- The officer enters each lease's threshold, as "at least" or "more than" a part of the whole tract. The app doesn't know which the law requires.
- A share with no listed owner never counts as consent. A lease that its listed owners can't carry, but that share could, says "Needs unlisted owners" and not "Out of reach".
- The fewest owners are those with the largest undecided shares or, on a lease that's awaiting signatures, the largest that are awaiting signature. A tie goes by name. A long list shows its first five, and says how many more there are.

### Answers
- "Tried, no reply" doesn't make an owner reached. After a change of terms, everyone is "Not reached" again.
- Only a consent can be withdrawn, and an owner who has agreed withdraws and doesn't decline. From then on they count with those who decline, in a dropped lease's figures too. Either may agree later.
- Anyone on the staff can void a mistaken record, with a reason. The owner goes back to "Not reached", and no earlier consent returns.
- Once the terms have changed, the form has staff confirm which version an owner agreed to or declined.
- If an owner has ever said no to the current terms, the form has staff confirm that a consent came after that, or that the no was recorded by mistake.
- A follow-up ends when anything newer is recorded for that owner and lease, or the terms change. It isn't listed while the lease is closed or the owner is off the tract. A contact with an earlier date doesn't end it, or become the last contact, unless it's an answer or a void, or plans a follow-up of its own.

### Dates
- A lease's first terms may be dated in the past. Later ones take the day that they're issued.
- A report is dated between the day of the current terms and today. An answer, even a withdrawal from an owner's card, also can't be dated before the one that stands, and of two on one day the last recorded stands. A signed form may be dated before a yes, but the yes with the latest date still stands. A voided yes limits nothing. A voided "no" still rules out an earlier consent, since a void doesn't say which record was the mistake, so staff ask the owner again.
- The server has no time zone, so to it "today" is any day that has begun somewhere, though the form doesn't offer tomorrow. A consent with tomorrow's date has to be voided before a no can be recorded today, or else the no waits a day.
- In "Record", "When" is today and "Signed on" is blank until staff enter a date. That date then stays, whatever else they choose.

### Signatures
- On "Agrees", staff have to choose whether they hold a signed form. A signature keeps its day, its signer's name, the share that its owner held when it was recorded, and where it's filed, which is a line that can't be blank. A no needs no paper.
- A later spoken yes leaves a signature standing, and of two signatures the last recorded stands. A withdrawal, a void or new terms end it, and a spoken yes doesn't revive it.
- An owner has at most one representative, a guardian or an executor, who alone can sign for them. Each change has a date that isn't in the future, though it may be before an earlier change's. It stays on the card, with who made it and when.
- A signature is refused if it's dated before the date of the last change of representative that was made, or if one was made after staff opened "Record". Signatures already recorded stand.

### Paperwork
- An open lease has a consent form for each owner who is undecided or awaiting signature. It's addressed to the signer, at the address on the owner's card. However long the wording, its two boxes and signature line print on one page, with the lease's title, the tract's name, the owner's name, and the version with its date.
- A record of consent has no contact details or notes, and is a draft unless the lease is approved. An approved one has the officer's name as it was then, and the time in UTC, so that it reads the same on any device.
- Reopening an approved lease discards its record of consent, and the next approval makes a new one. The officer is warned to print it first.
- The spreadsheet has the signature that stands, and the history has them all. The spreadsheet writes 1/4 as "1 in 4", so that it isn't taken for a date.

### What an earlier release saved
It all stays, but it may lack what's kept today.
- Its consents are unsigned, and its reports keep the name that they showed at the upgrade. A lease that it approved has no record of consent, unless it's reopened and approved again.
- Its invitations belong to no officer, unless they're sent again.
- Two of its names may now match. Both can be edited, and each one's own spelling means that one, so both can be on one tract or be heirs of one share. Any other spelling that matches both is refused, even if it differs from one of them only in capitals.
