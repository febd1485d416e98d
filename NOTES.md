# Notes

## Open questions
The brief doesn't settle these. Each says what the app does today.

- **Is the threshold a part of the whole tract, or of the shares that have been entered?** Of the whole tract. A share with no listed owner never counts as consent.
- **Is someone who withdraws undecided again?** No. They count with those who decline, and aren't among the fewest who could meet the threshold. Either may agree later.
- **Does landing exactly on the threshold meet it?** The officer chooses "at least" or "more than" for each lease. The app doesn't know which threshold the law requires.
- **What if shares change while a lease is open?** Answers stand, and weigh what each owner holds now. Consent isn't inherited, but an heir who had already answered as a co-owner keeps that answer for their larger share.
- **Can there be several officers?** Yes, and any of them can change any lease.

## Who may do what
- **A visitor** sees only the sign-in form. Nobody joins without an officer's invitation, and owners have no accounts.
- **Outreach staff** see every tract, owner and lease. They record contacts and answers, and correct an owner's contact details.
- **A land officer** can do all that. Only an officer enters owners, tracts and shares, proposes a lease, changes its terms, closes or reopens it, and manages accounts.

## Rules that always hold
1. Shares are added as exact fractions. No decision rests on a rounded number.
2. A tract's shares never total more than the whole.
3. Silence never counts as consent. An owner consents only if their latest answer to the current terms is that they agree.
4. Only an officer can change a lease or who owns what.
5. Changing any of the terms, including the threshold, sets aside all earlier answers, even if the old wording is later put back.
6. Nothing is recorded against old wording, on a closed lease, or for someone with no share in the tract.
7. Earlier wording and a lease's history are never edited or erased, and each entry names who recorded it.
8. A lease is closed as approved only if its threshold is met.
9. Nobody outside the office sees an owner's contact details or answers.
