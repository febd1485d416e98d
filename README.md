# Consent by Shares

A tribal land office's contact book. It follows a tract's co-owners toward consent for a lease, and weighs each answer by the share owned.

- **A land officer** enters tracts, owners and exact shares, by hand or pasted from a spreadsheet, and passes shares on to heirs. They name a guardian or an executor to sign for an owner. They propose a lease, change its terms and close it, as approved only once enough owners have signed.
- **Outreach staff** record each call, visit and letter, and who agrees, declines or withdraws. With each yes they say whether they hold a signed form, and where it's filed. A consent can be withdrawn from its owner's card until the lease is approved, even if the lease was dropped or they're off the tract. Staff also plan follow-ups, print consent forms and a lease's record of consent, and download the answers.
- **Anyone on the staff** can change their own name, on "Your account". It goes on whatever they record or approve from then on.
- **Each lease** shows the shares consenting and signed, whether its threshold is still reachable, and the fewest owners who could meet it by agreeing or, once enough agree, by signing.

NOTES.md has the rules, and the questions that the brief left open.

## Starting it

    ADMIN_EMAIL=you@example.com ADMIN_PASSWORD=a-long-password stet run --watch

Open http://127.0.0.1:8081 and sign in with those, as the first land officer. Put your own name in place of "Land officer" on "Your account", before you approve anything. Add a tract, and invite colleagues on the Staff screen. With no mail settings, the server prints each invitation's link. It also starts with no settings at all, but then nobody can sign in. `--watch` and the tests need Node 22.15 or later, and the tests also use Chromium and Python 3.

    stet prove --thorough
    stet test --thorough --scripts

## What's proved, and what's tested

| Proved | Where that stops, and is only tested |
|-|-|
| No mutation lets anyone but an officer change a lease, a tract, a share or an owner's name. | Signing in, and giving out roles. |
| A lease's page is told that an owner consents just when the saved history has them agreeing to the current terms, and nothing later takes that back. It's told that they've signed just when the history has their signature on those terms, with no withdrawal, refusal or void after it. Given an owner's reports, the same goes for declining and withdrawing. | That a refusal is read from the right reports, telling “Not reached” from “Still deciding”, that the page lists every owner, and the stances on an owner's card. |
| The consenting and signed shares are exactly what those owners hold. The page is told that the threshold is met just when the signed share is enough, so neither silence nor a spoken yes meets it. The verdict is “Awaiting signatures” just when only the consenting share is enough. | The undecided, opposed, unlisted and unsigned shares, the shortfall, and that the lease's page is sent these shares and that last verdict as they were worked out. The other three verdicts are proved only given each owner's stance. |
| Given each owner's share and stance, the fewest owners are undecided, would bring enough consent, and are found whenever the undecided could. No smaller group would do. The same goes for the fewest signatures, among those awaiting signature. | Choosing which of the two lists to show, settling ties by name, and marking those owners on the page. |
| In every mutation, changed terms get the next version number, the old ones are kept, and no earlier report counts toward the new ones. A proposal saves the terms that were sent, and a revision saves those that it replies with. | That a revision's reply has the terms that were typed. |
| A report that's sent for an old version is refused. No mutation saves one under an old version or on an approved lease. On a dropped lease, or for someone with no share, it can save only the withdrawal of a standing consent. | That the page's form sends the version that it was opened on. |
| A report is saved just as it was sent, with a signature just when staff say that they hold a form. An owner's first spoken yes or no is accepted, if nothing else is recorded for them under those terms, its date is in range and it plans no follow-up. So is a signed form from an up-to-date screen, whatever yeses came before it, unless it's dated before a no or the last change of representative. | Which other reports are accepted, the share that a signature keeps, and that a request which is sent twice is saved once. |
| Unless the lease is approved, the withdrawal of a standing consent is accepted, whatever has become of the lease or the share. That's if its date is in range and not before any consent of theirs to those terms, it comes from an up-to-date screen, and it plans no follow-up. | That the card offers it, and that it then counts and outlasts a reopening or a new share. |
| No mutation saves a consent if the owner is already on record as declining or withdrawing on a later day, under the same terms. A void doesn't change that. | The other rules about dates, including that a withdrawal isn't dated before the latest yes. The date is whatever staff enter, so the form also has them confirm that a consent came after a no. A form that's signed on the very day of a withdrawal counts if it's recorded afterward and staff confirm that it came after. The server takes their word, and can't tell it from the form that was withdrawn. |
| No mutation saves a signature for anyone but the owner's representative, or the owner if there's none, or one that's dated before the last change of representative. It's refused unless the request has the current count of those changes. Recording a spoken yes never makes an owner signed. | That the form sends the count that it was opened on. Staff vouch for who signed the paper, and when. |
| In every mutation, only an officer changes a representative. Each change is kept on the card, with who made it and when, and isn't dated ahead. | That it's the change that was asked for, and refusing one from an old screen. |
| No mutation approves a lease unless owners whose signatures stand on its current terms hold enough to meet its threshold. | That one which meets it can be approved. |
| No mutation approves a lease without keeping a record of consent, and the server then sends just that copy until the lease is reopened. A draft, and the copy when it's made, have the tract's details and the exact signed total, and show an owner as signed just when their signature stands. The copy says who approved it and when. | That a record lists every owner, in order, with the right name, share, answer and details of the signature. Also the unlisted share, and that it has no contact details or notes. |
| In every mutation, a lease closes with its tract's shares, and then those, its terms and its ending don't change until it's reopened. | That it can be reopened. Outside its record of consent, its tract's description and its owners' names aren't fixed, and a dropped lease still takes withdrawals. |
| Every change of shares is counted. Closing a lease is refused unless the request has the current count of those, and of the lease's history. | That the page sends the counts for what it showed, and the same check on reopening. |
| No mutation edits or erases the history, or signs an entry as someone else. Each change to a lease adds an entry that says what happened, and no entry tells of a change that wasn't made. | How the history is shown. |
| Changing one's name changes nobody's email address, password or role, and nothing in the office's records but that person's own name and the list of their former ones. If it's refused, or the name is the same, nothing changes. Whatever anyone recorded earlier keeps the name that they had then. | Which names are accepted, that the name saved is the one that was typed, and that histories and cards show the name that was kept. |
| In every mutation, a change to an owner's name is kept on their card, with both names, who made it and when, and is added to the history of every lease that has a report about them. | Working out from those entries which name each report was recorded under, and that no other lease gains one. |
| In every mutation, a change to a tract's name, description or acreage is added to the history of each of its leases, with the old and new values. | That the page shows each value that changed. |
| No set of shares totals more than the whole. Setting a share gives exactly that fraction and changes nobody else's, and the arithmetic refuses it just when it wouldn't fit. | Reading a typed or pasted fraction, giving it to the owner who was named, and saving the result. |
| Passing on a share takes its owner off the tract, and leaves the shares' total as it was. The arithmetic gives each heir an equal part, and changes nobody else's. | Finding the heirs by their names, and saving just what the arithmetic gave. |

The proofs cover calls that don't panic. They take Stet's store at its word, including that a later entry gets a later id. Those about mutations say nothing of what an earlier release saved.

**Checked at run time.** Six rules are checked on every change, and aren't proved: only an officer sets a colleague's name, not even an officer does once that colleague has joined, each name that someone gives up is kept, an invitation isn't put down to anyone but the officer who sent it, nobody joins if that sender is no longer an active officer, and no owner or tract that's on record is deleted. Shares are checked against the whole wherever they're built or read from the disk, which is what that proof rests on. A start checks that no entry from another release is about terms that haven't been issued. Reducing a fraction checks, on every call, that nothing was left over.

**Checked by the compiler.** The server never calls the two functions that round a share, and reads contact details only through one that takes a signed-in user.

**Only tested.** That goes for everything on the page, and for keeping records from outsiders. Visitors and former staff have to be refused by every route but those for signing in, and to get the same replies whatever an owner's contact details and answer are. src/model.tests compares the server with a plain model of a lease, and src/people.tests does the same for which invitations are deleted. Other tests cover stale screens, simultaneous saves, lost replies and crashes, data that the release before signatures wrote (test/before_signatures), and on the built server a tract of 1,000 owners, one of 500 leases, and 1,000 changes of an officer's name.

## Reading the code
Start at src/state.stet, which has the tables and their rules, and src/access.stet. The arithmetic is in share/fraction.stet and in src/ownership, history, poll and fewest.stet, none of which touches the store. src/signing.stet says who may sign, and src/records.stet makes a record of consent. src/consent.stet says what the claims mean by consent and by a signature. src/routes.stet lists the files that the page calls, and the page starts in site/src/app.stet.

The page uses Stet's look, data tables, prose diff, dialogs, tabs, menus, toasts, tooltips and comboboxes. The share bar is written by hand, since there's no part for charts. These parts that might fit were left out:
- The record of consent has plain lists and no data table, since it has to print whole and in one order, with no search, sorting or hidden columns.
- MultiSelect ends a typed name at a comma, and can't be told not to, so the heirs are entered in a plain combobox.
- The data table's grid saves edits to existing rows, where a pasted list adds rows and has to be accepted whole.
- Uploads aren't used, since signed forms stay in the office's files and a list is pasted as text.
- Shortcuts aren't used, since a screen has only a few commands.

## Putting it online
Stet's pages are experimental, and `stet doc KNOWN.pages` lists their known bugs.

For a hosting service, run `stet release --verify --target x86_64-linux-gnu` and then `stet deploy docker`, which adds a Dockerfile and out/backup. Ship everything in out/, and give it these settings. `stet doc DEPLOY BACKUPS` has the rest.
- HOST=0.0.0.0 serves other machines, and PORT is 8080 by default. HOSTS lists the names that people call it by, separated by commas, such as notes.example.com or a router's nas.lan or nas.fritz.box. The server refuses any other, apart from an address or a local name such as localhost.
- STET_BEHIND_PROXY=https says that a proxy in front of it handles TLS. With no proxy, as on a local network, set it to `none`. Passwords and cookies then travel unencrypted.
- DATA is the folder that it saves in, which has to be on a disk that lasts. After the first start, set DATA_THERE=1, so that it won't start empty if that disk is missing. Back it up with `out/backup --from FOLDER --to NEW_FOLDER`, and never with cp. Do that before an upgrade too, since an earlier release may refuse what a later one has saved.
- ADMIN_EMAIL and ADMIN_PASSWORD add a land officer. Use an address that's yours, since its mail can reset the password. If no officer can sign in, a new address adds another. Any officer can demote or disable the others, which deletes their unaccepted invitations.
- SMTP is the mail relay's HOST:PORT, and SMTP_LOGIN is user:password@HOST if it needs a login. MAIL_FROM is the sender's address, and SITE_URL is where a mail's links lead.
