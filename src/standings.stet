// How each lease stands, and where each of its owners does.
import time { Date }
import extra/text_order
import server/backend { User }
import ../share/fraction { Fraction }
import ./access
import ./closing { Revision }
import ./consent
import ./fewest { fewest_needed, Goal }
import ./history { Entry, Report }
import ./lease { Ending, Lease, Terms }
import ./outreach { Question }
import ./poll { Poll, Stake, Stance, Threshold, Verdict }
import ./signing { Entitlement }
import ./state { Contact, Parcel, State }
import ./tracts { Holding }

// The first four shares add up to the whole tract, and the next two to the consenting share.
pub data Tally {
  consenting: Fraction,
  undecided: Fraction,
  opposed: Fraction,
  unlisted: Fraction,
  signed: Fraction,
  awaiting_signature: Fraction,
  shortfall: Fraction,
  verdict: Verdict,
  owners_needed: Int,
}

pub data Summary {
  key id: Text,
  title: Text,
  lessee: Text,
  tract_id: Text,
  parcel: Parcel,
  version: Int,
  issued_on: Date,
  threshold: Threshold,
  ending: Ending?,
  tally: Tally,
}

// `set_aside` is an answer to earlier terms, and the rest is about the current ones.
pub data Standing {
  holding: Holding,
  contact: Contact,
  entitled: Entitlement,
  question: Question,
  stance: Stance,
  answer: Report?,
  signed: Report?,  // the consent whose signature stands
  latest: Report?,
  set_aside: Report?,
  refused_on: Date?,                // the day of their last no, even if it has been voided
  outcomes: List<history.Outcome>,  // those that can be recorded next
  is_needed: Bool = false,          // whether they're among the fewest who could meet the threshold
}

// The largest share comes first. A lease `lacks_record` if an earlier release approved it.
pub data LeasePage {
  summary: Summary,
  terms: Terms,
  owners: List<Standing>,
  revision: Revision,
  lacks_record: Bool,
}

// The newest comes first.
export query list(user: User, db: State, tract_id: Text?) -> List<Summary> {
  access.leases(db, user, tract_id).reversed().map(((id, saved)) => summary_of(db, user, id, saved))
}

export query one(user: User, db: State, id: Text) -> LeasePage {
  // The page is told of a consent, a signature or that the threshold is met, just when the history
  // says so.
  claim if succeeds {
    db.leases.row(id) is some(shown)
      and (result.summary.tally.verdict is :met) == consent.meets_threshold(db, id, shown)
      and every owner in result.owners {
        (owner.stance is :awaiting_signature | :signed)
            == consent.is_given(db, id, shown.version(), owner.holding.owner_id)
          and (owner.stance is :signed)
            == consent.is_signed(db, id, shown.version(), owner.holding.owner_id)
      }
  }

  saved = access.lease(db, user, id)
  holdings = tracts.holdings(db, db.ownership_under(saved))
  var owners = holdings.map(holding => standing_of(db, user, id, saved, holding))
  needed = needed_ids(db, id, saved)
  for edit owner in owners { owner.is_needed = needed.has(owner.holding.owner_id) }
  LeasePage {
    summary: summary_of(db, user, id, saved),
    terms: saved.current.terms,
    owners,
    revision: Revision(db, id, saved),
    lacks_record: saved.closing?.ending == :approved and saved.closing?.approval is none,
  }
}

// A tie between equal shares is settled by name, which is the order that people see them in.
fn needed_ids(db: State, id: Str, saved: Lease) -> Set<Text> {
  if saved.closing is not none { return Set() }
  var votes = db.poll_of(id, saved)
  text_order.sort_by(edit votes.stakes, stake => db.owner_name(stake.owner_id))
  Set.of(fewest_to_ask(votes).map(stake => stake.owner_id))
}

fn fewest_to_ask(votes: Poll) -> List<Stake> {
  goal: Goal = if votes.verdict() is :awaiting_signatures { :signatures } else { :consent }
  fewest_needed(votes, goal) else []
}

fn summary_of(db: State, user: User, id: Str, saved: Lease) -> Summary {
  terms = saved.current.terms
  Summary {
    id,
    title: terms.title,
    lessee: terms.lessee,
    tract_id: saved.tract_id,
    parcel: access.tract(db, user, saved.tract_id).parcel,
    version: saved.version(),
    issued_on: saved.current.issued_on,
    threshold: terms.threshold,
    ending: saved.closing?.ending,
    tally: tally_of(db, id, saved),
  }
}

fn tally_of(db: State, id: Str, saved: Lease) -> Tally {
  claim (result.verdict is :met) == consent.meets_threshold(db, id, saved)
  claim (result.verdict is :met | :awaiting_signatures) == consent.has_enough_consent(db, id, saved)
  claim consent.shares_under(db, saved) is some(owned)
    and result.signed.numerator.value() * owned.whole.value()
      == consent.parts_signed(db, id, saved.version(), owned) * result.signed.denominator.value()
  claim consent.shares_under(db, saved) is some(owned)
    and result.consenting.numerator.value() * owned.whole.value()
      == consent.parts_given(db, id, saved.version(), owned) * result.consenting.denominator.value()

  votes = db.poll_of(id, saved)
  Tally {
    consenting: Fraction(votes.consenting(), votes.whole),
    undecided: Fraction(votes.undecided(), votes.whole),
    opposed: Fraction(votes.opposed(), votes.whole),
    unlisted: db.ownership_under(saved).unlisted(),
    signed: Fraction(votes.signed(), votes.whole),
    awaiting_signature: Fraction(votes.awaiting_signature(), votes.whole),
    shortfall: votes.shortfall(),
    verdict: votes.verdict(),
    owners_needed: if saved.closing is none { fewest_to_ask(votes).size } else { 0 },
  }
}

fn standing_of(db: State, user: User, id: Str, saved: Lease, holding: Holding) -> Standing {
  claim if succeeds {
    result.holding == holding
      and (result.stance is :awaiting_signature | :signed)
        == consent.is_given(db, id, saved.version(), holding.owner_id)
      and (result.stance is :signed) == consent.is_signed(db, id, saved.version(), holding.owner_id)
  }

  (owner_id, version) = (holding.owner_id, saved.version())
  entries = db.entries_about(id, owner_id)
  reports = history.reports_under(entries, owner_id, version)
  proof history.picking_keeps_consent(entries, owner_id, version)
  proof history.picking_keeps_signature(entries, owner_id, version)
  stance = history.stance(reports)
  owner = access.owner(db, user, owner_id)
  Standing {
    holding,
    contact: access.contact(user, owner),
    entitled: Entitlement(owner.name, owner.appointments),
    question: Question(id, version, owner_id, reports),
    stance,
    answer: history.standing_answer(reports),
    signed: history.signed_consent(reports),
    latest: history.latest(reports),
    set_aside: answer_before(entries, owner_id, version),
    refused_on: history.last_refusal(reports),
    outcomes: history.Outcome.all.filter(outcome => history.objection(stance, outcome) is none),
  }
}

fn answer_before(entries: [Entry], owner_id: Str, version: Int) -> Report? {
  for earlier in reverse 1..version {
    answer = history.standing_answer(history.reports_under(entries, owner_id, earlier))
    if answer is not none { return answer }
  }

  none
}
