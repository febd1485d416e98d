// How the page words what the server sends.
import locale
import time { Date }
import ../../src/history { Method, Outcome, Report }
import ../../src/poll { Stance, Threshold }
import ../../src/signing { Signature, Signer }
import ../../src/standings { Tally }
import ../../src/state { Parcel }

pub const no_record = "This lease was approved before signatures were recorded here, so it has no record of consent. If it's reopened, it will need signatures to be approved again."

// Joins whichever of these aren't blank.
pub fn dotted(facts: [Text]) -> Text { facts.filter(fact => not fact.is_blank()).join(" · ") }

pub fn whereabouts(parcel: Parcel) -> Text { dotted([parcel.location, acreage(parcel)]) }

pub fn acreage(parcel: Parcel) -> Text {
  parcel.acres.map(acres => "{locale.number(acres)} acres") else ""
}

// A threshold such as two thirds is given as a fraction, since no percentage is exactly that.
pub fn threshold(needed: Threshold) -> Text {
  percent = needed.share.percent()
  amount = if percent.has('.') { "{needed.share}" } else { percent }
  match needed.comparison {
    :more_than => "more than {amount}"
    :at_least => "at least {amount}"
  }
}

// What a lease's bar shows, for someone who can't see it.
pub fn bar_label(tally: Tally) -> Text {
  "{tally.consenting} of the tract consents, and {tally.signed} has signed."
}

pub fn signer(who: Signer) -> Text {
  who.capacity.map(capacity => "{who.name}, {capacity.name}") else who.name
}

pub fn signature(day: Date, made: Signature) -> Text {
  "Signed on {locale.date(day)} by {signer(made.signer)} · Filed in {made.filed_in}"
}

pub table stance(current: Stance) -> Str {
  :not_reached        => "Not reached"
  :reached            => "Still deciding"
  :awaiting_signature => "Awaiting signature"
  :signed             => "Signed"
  :declines           => "Declined"
  :withdrew           => "Withdrew"
}

pub fn report(made: Report) -> Str {
  if made.signature is none { outcome(made.outcome) } else { "Agreed in writing" }
}

table outcome(what: Outcome) -> Str {
  :no_reply  => "No reply"
  :spoke     => "Reached, no new answer"
  :agrees    => "Agreed"
  :declines  => "Declined"
  :withdraws => "Withdrew consent"
  :mistake   => "Voided as a mistake"
}

pub table method(how: Method) -> Str {
  :phone  => "By phone"
  :visit  => "On a visit"
  :office => "At the office"
  :mail   => "By mail"
  :email  => "By email"
}
