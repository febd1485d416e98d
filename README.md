# Consent by Shares

Inherited land can have dozens of owners, each with a different fraction, and a lease needs the consent of enough of them. This web app lets a tribal land office follow those owners toward consent, weighing each answer by the share owned.

A **land officer** enters tracts, owners and shares, passes shares on to heirs, and names a guardian or an executor to sign for an owner. They also propose a lease, change its terms and close it. **Outreach staff** record contacts, answers and signed forms, plan follow-ups, print the paperwork and download the answers. Every yes counts as consenting, but only signatures meet a lease's threshold. NOTES.md has the rest of the rules.

## One lease, from start to end

1. Start the server from this folder. The first build takes a minute or so, and the data is saved in data/.

       ADMIN_EMAIL=you@example.com ADMIN_PASSWORD=a-long-password stet run

2. Open http://127.0.0.1:8080 and sign in with that address and password. Click "Land officer" at the top, which opens "Your account", and change your name to Mary Elk. That name goes on whatever you record or approve.
3. On "Tracts", choose "Add a tract", and name it Creek. Then choose "Paste a list", and add these owners. The preview says "This adds 4 owners, and leaves 1/6 of the tract with no owner listed."

       Ada Elk, 1/3, 555-0101
       Dee Fox, 1/4
       Ben Crow, 1/6
       Cal Bird, 1/12

4. Choose "Propose a lease". Enter the title Grazing, the lessee Bar K Ranch, the wording "Up to 40 head.", and a share of more than 1/2. The lease says "It needs over 1/2 more of the tract. As few as 2 undecided owners could meet it.", and lists Ada and Dee.
5. Choose "Record" beside an owner for each of these answers. For a signed form, enter Drawer 4 under "Filed in", and today's date under "Signed on".

   | Owner | What you choose | Consenting | Signed | The lease reads | The fewest it needs |
   |-|-|-|-|-|-|
   | Dee | "Declines" | 0% | 0% | Within reach | Ada, Ben, Cal |
   | Ada | "Agrees", not signed | 33.33% | 0% | Within reach | Ben, Cal |
   | Ben | "Agrees", signed | 50% | 16.66% | Within reach | Cal |
   | Cal | "Agrees", signed | 58.33% | 25% | Awaiting signatures | Ada |
   | Ada | "Agrees", signed | 58.33% | 58.33% | Threshold met | |

6. Choose "Close as approved", and then "Close it". Under "Paperwork", "Print the record of consent" now says "Approved by Mary Elk", with a signed total of 7/12.

You can invite colleagues on "Staff". With no mail settings, the server prints each invitation's link.

An owner can withdraw until the lease is approved. If it was dropped, or they're off the tract, record that from their card. **If a withdrawal arrives after a later yes,** it's refused under its true date. In "Record", void the owner's record. Then enter a decline under the withdrawal's date, and the yes under its own. A form that they signed before the withdrawal then no longer counts.

## What's proved, and what's only tested

The proofs are about the server. A *report* is a contact or an answer that staff record. A consent or a signature *stands* until a no or a void is recorded after it, or the terms change.

- **Who may change what.** Only an officer can change a lease, a tract, a share, an owner's name or a representative. Changing your own name changes no other name, address, password or role. Signing in, giving out roles and keeping records from outsiders are only tested.
- **Shares.** A tract's shares never total more than the whole, which is checked whenever they're changed or read from the disk. The arithmetic of setting a share, or of dividing one among heirs, is exact and changes nobody else's. Passing a share on takes its owner off the tract, and keeps the total. Reading what's typed or pasted, matching names, and saving the result for the right people are only tested.
- **Counting.** An owner is listed as consenting or signed exactly when that stands, and those two totals are exact. The threshold is met exactly when the signed share is enough, so neither silence nor a spoken yes meets it. The other verdicts, and the fewest owners needed, are worked out correctly from the answers. Finding each owner's other answers, and passing all of this on to the page, are only tested. So are ties, whether the fewest are asked to agree or to sign, the other figures, the answers on a card, and that every owner is listed.
- **Terms.** Changed terms get the next number, and the old ones are kept. No earlier report counts toward them, and a report about old terms is refused.
- **Recording.** A report is saved as it was sent, with a signature exactly when staff hold a form. None is saved on an approved lease. On a dropped one, or for someone with no share, only the withdrawal of a standing consent is. A consent is refused if the owner said no to those terms on a later day. A signature is saved only for whoever is entitled to sign when it's recorded, and not if it's dated before the last change of representative. The other rules about dates are only tested, as is saving a repeated request just once.
- **Accepting.** An open lease accepts an owner's signed form, and a spoken yes or no that's the first report about them. Any unapproved lease accepts the withdrawal of a standing consent. That's proved if no rule above refuses the report, and it comes from an up-to-date screen, plans no follow-up, and is dated from the day of the terms up to today. A withdrawal also mustn't be dated before a yes. Which other reports are accepted is only tested.
- **Closing.** A lease is approved only if the owners whose signatures stand hold enough, by their shares at the approval. It can't be closed from a screen that has missed an entry or a change of shares. Its shares, terms and record of consent are then fixed until it's reopened. The record has the right tract, signed total, officer and time, and shows an owner as signed exactly when they are. The rest of the record is only tested, as is that a lease can be approved or reopened at all.
- **The history.** It's never edited or erased, and each entry is saved under the account that made it. It tells of every change to a lease, to its tract's details, or to the name of an owner whom it has a report about, and of none that wasn't made. Changes of shares aren't in it. A card keeps each rename and change of representative. Showing the right name for each entry is only tested.

Other rules are checked on every change, and not proved. They say who may set a colleague's name, that former names are kept, that nobody joins on a former officer's invitation, and that no owner or tract on record is deleted. Reducing a fraction checks its own answer on every call.

The proofs have these limits:
- **The page is only tested.** That includes what it shows and prints, and that a form sends what was typed and which terms, shares and signer were on the screen.
- **Staff are taken at their word** on who signed a paper, and on every date. So a form that's signed on the very day of a withdrawal counts, if it's recorded afterward and staff confirm that it came after.
- **A name doesn't prove who acted.** Staff choose their own names, and may take a colleague's. The history keeps the account behind each entry, but shows only names, and a record of consent has just the name.
- **They trust Stet's store,** including that it keeps entries in order. They don't cover a request that crashes, or vouch for what an earlier release saved.

The tests follow the example above, and compare the server with a plain model of a lease. They also cover simultaneous saves, lost replies, crashes, two earlier releases' data, and a tract of 1,000 owners. They need Node 22.15 or later, Chromium and Python 3, and print forms in no other browser.

    stet prove --thorough
    stet test --thorough --scripts

## Known limits
- **Punctuation makes a different name,** for an owner or a tract, apart from the style of an apostrophe. "Sam Elk Jr" gets a card of its own beside "Sam Elk, Jr.", and so does "Pat ONeil" beside "Pat O'Neil". The new card has no guardian. "Add an owner" and "Paste a list" say when a name is already in the contact book, so look for that.
- **In a list with commas between its columns, a phone number needs a space before it,** or quotation marks around it. `Ada,1/2,555-0101` is refused, since a digit straight after that comma may be more of the share, as in `1/2,592nd`. A space is taken to end the share, so `Ada, 1/2, 592nd` gives her 1/2. Rows that are copied from a spreadsheet have tabs, and need nothing.
- **A blank sheet can follow the last consent form,** if that form just fills its page.

These five bugs are known:
- Ditto marks (") in two rows of a pasted list can drop the second row's owner with no warning, if that row has no valid share. Its text ends up on the first owner's card. Check the preview's count against your list.
- A member of staff can take a name that shows nothing, such as a zero-width space. A record of consent that they approve then names nobody.
- In "Pass to heirs", a name that's pasted in CSV's quotation marks with a nickname, as in `"Robert ""Bud"" Elk"`, keeps the marks and becomes a new owner. Enter `Robert "Bud" Elk` instead.
- A mistaken "Tried, no reply" can't be voided while the owner hasn't been reached. Its follow-up stays until something newer is recorded for them.
- If the first screen is left open overnight, it labels yesterday's follow-ups "Today" until it's reloaded.

## Putting it online
Stet's web pages are still experimental. Run `stet release`, adding `--target x86_64-linux-gnu` if you're building on another kind of machine. Copy everything in out/ to the server, and run out/main there with these environment variables.
- HOST=0.0.0.0 serves other machines, and PORT is 8080 by default. HOSTS lists the names that people call it by, such as land.example.com, separated by commas. The server refuses any other, apart from an address or a local name such as localhost.
- STET_BEHIND_PROXY=https says that a proxy in front of it handles TLS. With no proxy, as on a local network, set it to `none`. Passwords and cookies then travel unencrypted.
- DATA is the folder that it saves in, which has to be on a disk that lasts. After the first start, set DATA_THERE=1, so that it won't start empty if that disk is missing.
- ADMIN_EMAIL and ADMIN_PASSWORD add the first land officer, and without one nobody can sign in. Use an address that's yours, since its mail can reset the password. If no officer can sign in, a new address adds another.
- SMTP is the mail relay's HOST:PORT, and SMTP_LOGIN is user:password@HOST if it needs a login. MAIL_FROM is the sender's address, and SITE_URL is where a mail's links lead. Without these, nobody can be invited or reset a password.

To back it up, stop the server, copy the whole DATA folder to another machine, and start it again. Never copy the folder while the server is running. To restore it, set DATA to the copy. Take a backup before each upgrade, since an earlier release may refuse what a later one has saved.

## Reading the code
The server is in src/, the page is in site/, and both use share/. Start at src/state.stet, which has the tables, and src/rules/, which has what guards them. AGENTS.md says where the rest is.

The page uses Stet's look, data tables, prose diff, dialogs, tabs, menus, toasts, tooltips and comboboxes. The share bar is written by hand, since there's no part for charts. These parts that might fit were left out:
- The record of consent has plain lists and no data table, since it has to print whole and in one order, with no search, sorting or hidden columns.
- MultiSelect ends a typed name at a comma, and can't be told not to, so the heirs are entered in a plain combobox.
- The data table's grid saves edits to existing rows, where a pasted list adds rows and has to be accepted whole.
- Uploads aren't used, since signed forms stay in the office's files and a list is pasted as text.
- Shortcuts aren't used, since a screen has only a few commands.
