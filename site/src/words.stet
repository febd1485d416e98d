// How the page words what the server sends.
import locale
import ../../src/state { Parcel }

// Joins whichever of these aren't blank.
pub fn dotted(facts: [Text]) -> Text { facts.filter(fact => not fact.is_blank()).join(" · ") }

pub fn whereabouts(parcel: Parcel) -> Text {
  dotted([parcel.location, parcel.acres.map(acres => "{locale.number(acres)} acres") else ""])
}
