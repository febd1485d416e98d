# Consent by Shares

A tribal land office's contact book. It follows a tract's co-owners toward consent for a lease, and weighs each answer by the share owned.

- **A land officer** enters tracts, owners and exact shares, by hand or pasted from a spreadsheet, and passes shares on to heirs. They propose a lease, change its terms and close it.
- **Outreach staff** record each call, visit and letter, and who agrees, declines or withdraws. They plan follow-ups, print consent forms and download the answers.
- **Each lease** shows the share consenting, whether its threshold is still reachable, and the fewest undecided owners who could meet it.

NOTES.md has the rules, and the questions that the brief left open.

## Starting it

    ADMIN_EMAIL=you@example.com ADMIN_PASSWORD=a-long-password stet run --watch

Open http://127.0.0.1:8081 and sign in with those, as the first land officer. Add a tract, and invite colleagues on the Staff screen. With no mail settings, the server prints each invitation's link. It also starts with no settings at all, but then nobody can sign in. `--watch` and the tests need Node 22.15 or later, and the tests also use Chromium and Python 3.

    stet prove --thorough
    stet test --thorough --scripts

## What's proved, and what's tested

| Proved | Only tested |
|-|-|
| No mutation lets anyone but an officer change a lease, a tract, a share or an owner's name. | Signing in, and giving out roles. |
| In every mutation, changed terms get the next version number and the old ones are kept. | That the page's form sends the version that it was opened on. |
| No mutation saves a report under an old version, on a closed lease, or for someone with no share. | That a report sent for an old version is refused, and not saved under the new one. The rules about dates. |
| No mutation edits or erases the history, or signs an entry as someone else. | That it saves what was typed. |
| Setting a share gives exactly that fraction and changes nobody else's. The arithmetic refuses it just when the total would pass the whole. | Reading a typed or pasted fraction, and saving the result. |
| Passing a share to heirs leaves the tract's total as it was. | That the heirs get equal parts. |
| Given an owner's reports, they consent just when they've agreed and no later report takes that back. Picking one version's reports never lets in another's. | That the current version is the one picked, with all of its reports in order. |
| Given each owner's share and stance, the consenting total and the verdict are exact, and silence alone never meets a threshold. | Gathering those from the saved rows, and the other figures. |
| The fewest owners are undecided, would meet the threshold, and are found whenever the undecided could meet it. No smaller group would do. | Settling ties by name. |

Three rules are checked on every change, and aren't proved: a saved tract's shares total no more than the whole, a lease is approved only if its threshold is met, and no owner or tract that's on record is deleted. Reducing a fraction also checks, on every call, that nothing was left over.

Everything on the page is only tested, and so is keeping records from visitors. The tests include stale screens, simultaneous saves, lost replies and crashes, and a tract of 1,000 owners on the built server.

## Reading the code
Start at src/state.stet, which has the tables and their rules, and src/access.stet. The arithmetic is in share/fraction.stet and in src/ownership, history, poll and fewest.stet, none of which touches the store. src/routes.stet lists the files that the page calls, and the page starts in site/src/app.stet.

The page uses Stet's look, data tables, prose diff, dialogs, tabs, menus, toasts, tooltips and comboboxes. The share bar is written by hand, since there's no part for charts. Three parts that might fit were left out:
- The data table's grid saves edits to existing rows, where a pasted list adds rows and has to be accepted whole.
- Uploads aren't used, since signed forms stay in the office's files and a list is pasted as text.
- Shortcuts aren't used, since a screen has only a few commands.

## Putting it online
Stet's pages are experimental, and `stet doc KNOWN.pages` lists their known bugs.

For a hosting service, run `stet release --verify --target x86_64-linux-gnu` and then `stet deploy docker`, which adds a Dockerfile and out/backup. Ship everything in out/, and give it these settings. `stet doc DEPLOY BACKUPS` has the rest.
- HOST=0.0.0.0 serves other machines, and PORT is 8080 by default. HOSTS lists the names that people call it by, separated by commas, such as notes.example.com or a router's nas.lan or nas.fritz.box. The server refuses any other, apart from an address or a local name such as localhost.
- STET_BEHIND_PROXY=https says that a proxy in front of it handles TLS. With no proxy, as on a local network, set it to `none`. Passwords and cookies then travel unencrypted.
- DATA is the folder that it saves in, which has to be on a disk that lasts. After the first start, set DATA_THERE=1, so that it won't start empty if that disk is missing. Back it up with `out/backup --from FOLDER --to NEW_FOLDER`, and never with cp.
- ADMIN_EMAIL and ADMIN_PASSWORD add a land officer. Use an address that's yours, since its mail can reset the password. If no officer can sign in, a new address adds another. Any officer can demote or disable the others.
- SMTP is the mail relay's HOST:PORT, and SMTP_LOGIN is user:password@HOST if it needs a login. MAIL_FROM is the sender's address, and SITE_URL is where a mail's links lead.
