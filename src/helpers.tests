// What the scenes share. A helper that only one file needs stays in that file.
import calls { Edit, Seen }
import test_tabs { BrowserTab, css }
import time { Date }
import server/scenarios {
  Checkpoint, TestClient, anonymous, as_user, becomes_true, checkpoint, last_as_reply,
}
import ../share/fraction { fraction }
import ./account
import ./closing
import ./history { Outcome, Report }
import ./lease { Ending, Terms }
import ./leases
import ./outreach { Question, SignedForm }
import ./owners { Card }
import ./people
import ./poll { Threshold }
import ./representatives { Representation }
import ./reset
import ./roles { Role }
import ./shares
import ./signing { Capacity, Representative }
import ./standings { LeasePage, Standing }
import ./state { Parcel }
import ./texts { Name, Note, Place }
import ./timeline
import ./tracts { Holding }

// ## Staff

// The settings in `play` add an officer, who is `signed_in("admin")`.
pub fn signed_in(name: Str) -> TestClient {
  signing_in = Server.account.sign_in("{name}@example.com", "a-password")
  as_user(name).with_login(anonymous().post_call(signing_in))
}

// Returns someone whom the officer has invited, and their account's id.
pub fn invited(name: Str, role: Role = :outreach) -> (TestClient, Text) {
  (admin, since) = (signed_in("admin"), checkpoint())
  admin.send(Server.people.invite(name, "{name}@example.com", role))
  anonymous().send(Server.reset.set_password(mailed_code(name, since), "a-password"))
  (signed_in(name), id_of(admin, name))
}

// Returns the code in the newest mail to them, which starts with that or with a link that ends in
// it.
pub fn mailed_code(name: Str, since: Checkpoint) -> Text {
  to_them: Text = "MAIL {name.lower_ascii()}@example.com"
  expect becomes_true(20s, () => not since.outgoing_calls(to_them).is_empty())
  line = copy last_as_reply(since.outgoing_calls(to_them)).body.lines()[0]
  Text(line.cut('#').1 else line)
}

pub fn sign_in_by_form(tab: BrowserTab, name: Str, password: Str) {
  tab.type("Email", "{name}@example.com")
  tab.type("Password", password)
  tab.click("Sign in")
}

pub fn become(client: TestClient, name: Name) {
  _ = client.send(Server.account.change_name(Edit.of(own_name(client), name)))
}

pub fn own_name(client: TestClient) -> Text { client.send(Server.account.me()).name }

pub fn id_of(staff: TestClient, name: Str) -> Text {
  everyone = staff.send(Server.people.list())
  copy (everyone.first_where(it => it.email == "{name}@example.com") else panic("not listed")).id
}

// ## Tracts and owners

// Takes pairs of an owner's name and their share, and returns the tract's id.
pub fn add_tract(officer: TestClient, name: Str, held: [(Str, Str)]) -> Text {
  id = officer.send(Server.tracts.add(Parcel { name }))
  for (owner, share) in held { officer.send(Server.shares.add(id, owner, fraction(share))) }
  id
}

pub fn holding_of(client: TestClient, tract_id: Str, name: Str) -> Holding {
  client.send(Server.tracts.one(tract_id)).holdings.first_where(it => it.name == name)
    else panic("they have a share")
}

pub fn roster(client: TestClient, tract_id: Str) -> List<Text> {
  client.send(Server.tracts.one(tract_id)).holdings.map(it => "{it.name} {it.share}")
}

pub fn edit_tract(client: TestClient, id: Str, make_edit: fn(edit Parcel)) {
  was = client.send(Server.tracts.one(id)).parcel
  var now = copy was
  make_edit(edit now)
  saved = client.send(Server.tracts.update(id, Edit.of(was, now)))
  expect saved == now
}

pub fn edit_card(client: TestClient, id: Str, make_edit: fn(edit Card)) {
  was = client.send(Server.owners.one(id))
  var now = copy was
  make_edit(edit now)
  saved = client.send(Server.owners.update(id, Edit.of(was, now)))
  expect saved == now
}

// ## Proposing a lease

// Every scene starts on this day.
pub const today = "2027-03-01"

pub fn day(date: Str) -> Date { Date.parse(date) else panic("that's a date") }

pub fn grazing(rent: Str = "$18 an acre") -> Terms {
  threshold = Threshold { comparison: :more_than, share: fraction("1/2") }
  Terms { title: "Grazing", lessee: "Bar K Ranch", rent, wording: "Up to 40 head.", threshold }
}

pub data Proposal { officer: TestClient, tract_id: Text, id: Text }

// In 24ths, Ada has 8, Dee 6, Ben 4, Cal and Eve 2 each, and 2 have no listed owner. Grazing needs
// more than 12.
pub const five_owners: [(Str, Str)] = [
  ("Eve", "1/12"), ("Ben", "1/6"), ("Ada", "1/3"), ("Cal", "1/12"), ("Dee", "1/4"),
]

// Dee's answer alone decides a lease.
pub const dee_and_ben: [(Str, Str)] = [("Dee", "2/3"), ("Ben", "1/3")]

// Proposes a lease on a new tract that has these owners.
pub fn lease_among(
  held: [(Str, Str)],
  tract: Str = "Creek",
  terms: Terms = grazing(),
  issued_on: Str = "2026-11-01",
) -> Proposal {
  officer = signed_in("admin")
  propose_on(officer, add_tract(officer, tract, held), terms: terms, issued_on: issued_on)
}

pub fn propose_on(
  officer: TestClient,
  tract_id: Str,
  terms: Terms = grazing(),
  issued_on: Str = "2026-11-01",
) -> Proposal {
  id = officer.send(Server.leases.propose(tract_id, terms, day(issued_on)))
  Proposal { officer, tract_id, id }
}

// ## Recording answers

pub fn report(outcome: Outcome, on: Str = today) -> Report {
  Report { outcome, method: :phone, day: day(on) }
}

// Records what an owner said by phone. It's sent from an up-to-date screen, unless it's `asked`.
pub fn answer(
  lease: Proposal,
  name: Str,
  outcome: Outcome,
  on: Str = today,
  note: Note = "",
  follow_up: Date? = none,
  asked: Question? = none,
) {
  question = asked else standing(lease, name).question
  made = Report { ..report(outcome, on), note, follow_up }
  lease.officer.send(Server.outreach.record(Seen.of(question), made, :unsigned))
}

// Records a signed form that came by mail.
pub fn sign(lease: Proposal, name: Str, on: Str = today, filed_in: Place = "Drawer 4") {
  owner = standing(lease, name)
  made = Report { ..report(:agrees, on), method: :mail }
  form = SignedForm { filed_in, signer_changes: owner.entitled.change_count }
  lease.officer.send(Server.outreach.record(Seen.of(owner.question), made, :signed(form)))
}

// ## Changing a lease or its owners

pub fn Proposal.revise(self, terms: Terms) {
  current = @officer.send(Server.leases.versions(@id)).last() else panic("it has a version")
  _ = @officer.send(
    Server.leases.revise(@id, time.date(Clock.now()), Edit.of(current.terms, terms))
  )
}

pub fn close_as(proposal: Proposal, ending: Ending) {
  proposal.officer.send(Server.closing.close(Seen.of(page_of(proposal).revision), ending))
}

pub fn reopen(lease: Proposal) {
  lease.officer.send(Server.closing.reopen(Seen.of(page_of(lease).revision)))
}

pub fn take_off(lease: Proposal, name: Str) {
  held = holding_of(lease.officer, lease.tract_id, name)
  lease.officer.send(Server.shares.remove(lease.tract_id, Seen.of(held)))
}

pub fn pass_to_heirs(lease: Proposal, name: Str, heirs: List<Name>) {
  held = holding_of(lease.officer, lease.tract_id, name)
  lease.officer.send(Server.shares.pass_on(lease.tract_id, Seen.of(held), heirs))
}

pub fn ruth(capacity: Capacity = :guardian) -> Representative {
  Representative { name: "Ruth Elk", capacity }
}

// As a card that's drawn now has it.
pub fn representation_of(lease: Proposal, name: Str) -> Seen<Representation> {
  owner_id = holding_of(lease.officer, lease.tract_id, name).owner_id
  change_count = lease.officer.send(Server.timeline.appointments_of(owner_id)).size
  Seen.of(Representation { owner_id, change_count })
}

pub fn represent(lease: Proposal, name: Str, by: Representative?, date: Str) {
  (seen, from) = (representation_of(lease, name), day(date))
  lease.officer.send(match by {
    some(named) => Server.representatives.appoint(seen, named, from)
    none => Server.representatives.end(seen, from)
  })
}

// ## Reading what's shown

pub fn page_of(proposal: Proposal) -> LeasePage {
  proposal.officer.send(Server.standings.one(proposal.id))
}

pub fn standing(proposal: Proposal, name: Str) -> Standing {
  page_of(proposal).owners.first_where(it => it.holding.name == name) else panic("they're an owner")
}

// Gives the consenting share, the verdict and the fewest owners needed.
pub fn outlook(proposal: Proposal) -> Text {
  page = page_of(proposal)
  needed = page.owners.filter(it => it.is_needed).map(it => it.holding.name)
  "{page.summary.tally.consenting} {page.summary.tally.verdict.name} {needed.join(" ")}".trim()
}

// Gives the signed share, and then the outlook.
pub fn progress(lease: Proposal) -> Text {
  "{page_of(lease).summary.tally.signed} signed, {outlook(lease)}"
}

// The shares that consent, are undecided, have said no, and have no listed owner.
pub fn figures(lease: Proposal) -> Text {
  tally = page_of(lease).summary.tally
  "{tally.consenting} {tally.undecided} {tally.opposed} {tally.unlisted}"
}

pub fn open_lease(proposal: Proposal) -> BrowserTab {
  proposal.officer.open_tab("/leases/{proposal.id}")
}

// What each piece of the screen's one bar stands for, from left to right.
pub fn bar_pieces(tab: BrowserTab) -> List<Text> {
  List.filled_by(
    tab.count(css(".piece")),
    i => tab.attribute(css(".piece:nth-child({i + 1})"), "data-tip") else "",
  )
}

// The names in the bylines on a screen, which go on to give a time.
pub fn authors(tab: BrowserTab) -> List<Text> {
  tab.texts(css(".byline")).map(byline => Text(byline.cut_text(" · ").0))
}
