# Consent by Shares

A tribal land office's contact book. It follows a tract's co-owners toward consent for a lease, and weighs each answer by the share owned.

- **A land officer** enters tracts, owners and exact shares, by hand or pasted from a spreadsheet, and passes shares on to heirs. They name a guardian or an executor to sign for an owner. They propose a lease, change its terms and close it, as approved only once enough owners have signed.
- **Outreach staff** record each call, visit and letter, and who agrees, declines or withdraws. With each yes they say whether they hold a signed form, and where it's filed. A consent can be withdrawn from its owner's card until the lease is approved, even if the lease was dropped or they're off the tract. Staff also plan follow-ups, print consent forms and a lease's record of consent, and download the answers.
- **Anyone on the staff** can change their own name, on "Your account". It goes on whatever they record or approve from then on.
- **Each lease** shows the shares consenting and signed, whether its threshold is still reachable, and the fewest owners who could meet it by agreeing or, once enough agree, by signing.

**If a withdrawal arrives after a later yes,** it's refused under its true date. In "Record", void the owner's record. Then enter a decline under the withdrawal's date, and the yes under its own. A form that they signed before the withdrawal then no longer counts.

NOTES.md has the rules.

## Starting it

    ADMIN_EMAIL=you@example.com ADMIN_PASSWORD=a-long-password stet run --watch

Open http://127.0.0.1:8081 and sign in with those, as the first land officer. Put your own name in place of "Land officer" on "Your account", before you approve anything. Add a tract, and invite colleagues on the Staff screen. With no mail settings, the server prints each invitation's link. It also starts with no settings at all, but then nobody can sign in. `--watch` and the tests need Node 22.15 or later, and the tests also use Chromium and Python 3.

    stet prove --thorough
    stet test --thorough --scripts

## What's proved, and what's tested

The rules under the next seven headings are proved of the server. Where a part of the job has just tests, *Only tested* names it. A *report* is a contact or an answer that staff record, and a *void* cancels a mistaken one. A consent *stands* until a no or a void is recorded after it, or the terms change, and so does a signature.

These limits apply throughout:
- **The page is only tested.** That includes what it shows, and that a form tells the server which terms, shares and signer were on the screen.
- **Staff are taken at their word** on who signed a paper, and on every date. If an owner has said no, the form has staff confirm that a consent came afterward. So a form that's signed on the very day of a withdrawal counts, if it's recorded afterward and staff confirm that. The server can't tell it from the form that was withdrawn.
- **A name doesn't prove who acted.** Staff choose their own names, and may take a colleague's. The history keeps the account behind each entry, but shows only names. A record of consent has just the name.
- **The proofs trust Stet's store,** including that it keeps entries in order. They don't cover a request that crashes, or vouch for what an earlier release saved.

### Who may change what
- Only an officer can change a lease, a tract, a share, an owner's name or a representative. *Only tested:* signing in, and giving out roles.
- Changing your own name changes nobody's email address, password or role, and nobody else's name. Earlier entries keep the name that they had. If the name is refused or is the same, nothing changes. *Only tested:* which names are accepted, that the one typed is saved, and finding the right name for each entry.

### Shares
- A tract's shares never total more than the whole. This rests on a check that runs whenever shares are changed or read from the disk.
- Setting a share gives exactly that fraction, and changes nobody else's. The arithmetic refuses it only if it wouldn't fit. *Only tested:* reading a typed share or a pasted list, finding the owner by name, and saving the result.
- Passing a share to heirs takes its owner off the tract, and keeps the total. The arithmetic gives each heir an equal part, and changes nobody else's. *Only tested:* finding the heirs by name, and that those parts are what's saved.

### Counting consent
- A lease lists an owner as consenting exactly when their consent stands, and as signed exactly when their signature does. *Only tested:* that it lists every owner, and the answers on an owner's card.
- An owner has declined or withdrawn exactly when that's the last answer in their reports, and it hasn't been voided. *Only tested:* that the right reports are read for this, and telling “Not reached” from “Still deciding”.
- The consenting and signed shares are exactly what those owners hold. *Only tested:* the other figures, and passing the figures on to the page.
- A lease's threshold is met exactly when the signed share is enough, so neither silence nor a spoken yes meets it. The other verdicts, such as “Out of reach”, are right for the owners' answers. *Only tested:* passing those other verdicts on to the page.
- If the undecided owners could bring enough consent, the fewest who could are found, and no smaller group of them would do. The same goes for the fewest signatures, counting only owners who are awaiting signature. *Only tested:* which of the two lists is used, ties, and passing it on to the page.

### Changing the terms
- Changed terms get the next version number, and the old ones are kept. No earlier report counts toward the new ones, and a report about an old version is refused.
- A proposal saves the terms that were sent. A change of terms saves those that the server confirms. *Only tested:* that those are the ones that were typed.

### Recording answers
- A report is saved as it was sent, and has a signature exactly when staff say that they hold a form. A spoken yes never makes an owner signed. *Only tested:* the share that a signature keeps, and that a request sent twice is saved once.
- No report is saved on an approved lease. On a dropped lease, or for someone with no share, only the withdrawal of a standing consent is.
- A consent is refused if the owner is on record as saying no to those terms on a later day, even if that was voided. *Only tested:* the other rules about dates.
- A signature is saved only for the owner's representative, or for the owner if there's none. It's refused if it's dated before the last change of representative, or comes from a screen that missed that change. This is judged when it's recorded, so it stands even if a representative is later named from an earlier date.

The next three reports are always accepted, if they come from an up-to-date screen, plan no follow-up, and are dated between the day of the terms and today. *Only tested:* which others are.
- A spoken yes or no, if it's the first report about one of an open lease's owners under those terms.
- A signed form from one of an open lease's owners, unless a rule above refuses it.
- The withdrawal of a standing consent, unless the lease is approved or the withdrawal is dated before one of that owner's yeses to those terms. *Only tested:* that it outlasts a reopening or a new share.

### Closing a lease
- A lease is approved only if owners whose signatures stand hold enough to meet its threshold. That goes by their shares at the approval, which may be more than they held when they signed. *Only tested:* that such a lease can be approved.
- A lease can't be closed from a screen that has missed an entry in its history, or a change of shares. *Only tested:* the same for reopening.
- A lease closes with its tract's shares. Those, its terms, and whether it was approved or dropped are then fixed until it's reopened. *Only tested:* that it can be reopened.
- An approval keeps a record of consent, with the time and the officer's name. That record stays the same until the lease is reopened. Anywhere else, the tract's details and the owners' names can still change.
- A record, draft or approved, is made with the tract's details and the exact signed total. It shows an owner as signed exactly when their signature stands. *Only tested:* the rest of it, including that every owner is there with the right name, share and signer, and that it has no contact details or notes.

### The history
- The history is never edited or erased, and each entry is saved under the account that made it.
- Proposing, changing the terms, closing and reopening each add an entry that says so. No entry tells of a change that wasn't made. Changes of shares aren't in the history.
- A change to a tract's name, description or acreage goes in the history of each of its leases, with the old and new values.
- An owner's rename is kept on their card, with both names, who made it and when. It also goes in the history of every lease that has a report about them. *Only tested:* that no other lease gets it, and finding the name that each report was recorded under.
- A change of representative is kept on the card, with who made it and when, and isn't dated in the future. *Only tested:* that it's the change that was asked for, and refusing one from an old screen.

### Other checks
**Checked on every change, and not proved:**
- Only an officer sets a colleague's name, and nobody does once that colleague has joined.
- Each name that someone gives up is kept.
- An invitation belongs to the officer who sent it, and nobody joins on it once that officer is demoted or disabled.
- No owner or tract that's on record is deleted.

Reducing a fraction also checks, on every call, that nothing was left over. At each start, the server checks that entries from another release are about terms that were issued.

**Checked by the compiler.** The server never calls the two functions that round a share, and reads contact details only through one that takes a signed-in user.

**Tests.** Keeping records from outsiders is only tested. Visitors and former staff have to be refused by every route but those for signing in, and to get the same replies whatever an owner's contact details and answer are. src/model.tests compares the server with a plain model of a lease, and src/people.tests does the same for which invitations are deleted. Other tests cover stale screens, simultaneous saves, lost replies and crashes, data that two earlier releases wrote (test/before_signatures and test/before_spacing), and on the built server a tract of 1,000 owners, one of 500 leases, and 1,000 changes of an officer's name. Which names are the same, that "Record" keeps a date, and that the form sends every heir are only tested too. So is what's on the sheet that an owner signs, which test/printed_forms.py prints in Chromium, and in no other browser.

## Known limits
- **Punctuation makes a different name,** apart from the style of an apostrophe. "Sam Elk Jr" gets a card of its own beside "Sam Elk, Jr.", and so does "Pat ONeil" beside "Pat O'Neil". The new card has no guardian. "Add an owner" and "Paste a list" say when a name is already in the contact book, so look for that. The same limit goes for tracts' names.
- **In a list with commas between its columns, a phone number needs a space before it,** or quotation marks around it. `Ada,1/2,555-0101` is refused, since it can't be told from a share such as `1/2,592nd`. A space is taken to end the share, so `Ada, 1/2, 592nd` gives her 1/2. Rows that are copied from a spreadsheet have tabs, and need nothing.

These five bugs are known, and REVIEWS.md has the details:
- Ditto marks (") in two rows of a pasted list can drop the second row's owner, if that row has no valid share. Check the preview's count.
- A member of staff can take a name that shows nothing, such as a zero-width space.
- An heir who is pasted in CSV's quotation marks with a nickname, as in `"Robert ""Bud"" Elk"`, keeps the marks and becomes a new owner.
- A mistaken "Tried, no reply" can't be voided while the owner hasn't been reached.
- The first screen, left open overnight, labels yesterday's follow-ups "Today" until it's reloaded.

## Reading the code
Start at src/state.stet, which has the tables and their rules, and src/access.stet. The arithmetic is in share/fraction.stet and in src/ownership, history, poll and fewest.stet, none of which touches the store. src/signing.stet says who may sign, and src/records.stet makes a record of consent. src/consent.stet says what the claims mean by consent and by a signature. src/routes.stet lists the files that the page calls, and the page starts in site/src/app.stet.

The page uses Stet's look, data tables, prose diff, dialogs, tabs, menus, toasts, tooltips and comboboxes. The share bar is written by hand, since there's no part for charts. These parts that might fit were left out:
- The record of consent has plain lists and no data table, since it has to print whole and in one order, with no search, sorting or hidden columns.
- MultiSelect ends a typed name at a comma, and can't be told not to, so the heirs are entered in a plain combobox.
- The data table's grid saves edits to existing rows, where a pasted list adds rows and has to be accepted whole.
- Uploads aren't used, since signed forms stay in the office's files and a list is pasted as text.
- Shortcuts aren't used, since a screen has only a few commands.

## Putting it online
Stet's pages are experimental, and `stet doc KNOWN.pages` lists their known bugs.

For a hosting service, run `stet release --verify --target x86_64-linux-gnu` and then `stet deploy docker`, which adds a Dockerfile and out/backup. Ship everything in out/, and give it these settings. `stet doc DEPLOY BACKUPS` has the rest.
- HOST=0.0.0.0 serves other machines, and PORT is 8080 by default. HOSTS lists the names that people call it by, separated by commas, such as notes.example.com or a router's nas.lan or nas.fritz.box. The server refuses any other, apart from an address or a local name such as localhost.
- STET_BEHIND_PROXY=https says that a proxy in front of it handles TLS. With no proxy, as on a local network, set it to `none`. Passwords and cookies then travel unencrypted.
- DATA is the folder that it saves in, which has to be on a disk that lasts. After the first start, set DATA_THERE=1, so that it won't start empty if that disk is missing. Back it up with `out/backup --from FOLDER --to NEW_FOLDER`, and never with cp. Do that before an upgrade too, since an earlier release may refuse what a later one has saved.
- ADMIN_EMAIL and ADMIN_PASSWORD add a land officer. Use an address that's yours, since its mail can reset the password. If no officer can sign in, a new address adds another. Any officer can demote or disable the others, which deletes their unaccepted invitations.
- SMTP is the mail relay's HOST:PORT, and SMTP_LOGIN is user:password@HOST if it needs a login. MAIL_FROM is the sender's address, and SITE_URL is where a mail's links lead.
