// How the page words what the server sends.
import locale
import ../../src/poll { Threshold }
import ../../src/state { Parcel }

// Joins whichever of these aren't blank.
pub fn dotted(facts: [Text]) -> Text { facts.filter(fact => not fact.is_blank()).join(" · ") }

pub fn whereabouts(parcel: Parcel) -> Text {
  dotted([parcel.location, parcel.acres.map(acres => "{locale.number(acres)} acres") else ""])
}

// A threshold such as two thirds is given as a fraction, since no percentage is exactly that.
pub fn threshold(needed: Threshold) -> Text {
  percent = needed.share.percent()
  amount = if percent.has('.') { "{needed.share}" } else { percent }
  match needed.comparison {
    :more_than => "more than {amount}"
    :at_least => "at least {amount}"
  }
}
