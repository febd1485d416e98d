// Who owns how much of one tract. As on a title report, the shares are kept over their least common
// denominator, so adding them up is adding whole numbers.
import big { Nat }
import ../share/fraction { divide_exactly, Fraction, Positive, Share }

// Each owner, by id, holds `parts` out of `whole`. No value of this type is over the whole.
pub data Ownership { whole: Positive, parts: Map<Text, Nat> } where total(parts).compare(whole) <= 0

// This fails if that `where` is ever dropped or loosened.
pub proof fn never_over_the_whole(owned: Ownership) {
  claim sum_of(owned.parts) <= owned.whole.value()
}

pub fn nobody() -> Ownership { Ownership { whole: Nat.from_u64(1), parts: Map() } }

fn total(parts: Map<Text, Nat>) -> Nat {
  claim result.value() == sum_of(parts)

  var sum = Nat.zero()
  for _, held in parts { sum = sum.add(held) }
  sum
}

pub fn Ownership.share_of(self, owner_id: Str) -> Fraction? {
  Fraction(try @parts.get(owner_id), @whole)
}

pub fn Ownership.listed(self) -> Fraction { Fraction(total(@parts), @whole) }

// What belongs to owners who haven't been entered.
pub fn Ownership.unlisted(self) -> Fraction {
  Fraction(@whole.checked_sub(total(@parts)) else never, @whole)
}

// Gives an owner this share in place of any that they had, or returns none if it doesn't fit.
pub fn Ownership.with_share(self, owner_id: Str, share: Share) -> Ownership? {
  // It's refused just when it and the others' shares would total more than the whole.
  spec others = sum_of(@parts) - (@parts.get(owner_id)?.value() else 0)
  spec above = share.numerator.value()
  spec below = share.denominator.value()
  claim (result is none) == (others * below + above * @whole.value() > @whole.value() * below)

  // They get exactly what was asked for, and nobody else's share changes.
  claim if result is some(after) {
    after.parts.get(owner_id) is some(given)
      and given.value() * share.denominator.value() == share.numerator.value() * after.whole.value()
  }

  claim if result is some(after) {
    every id: Text { id == owner_id or holds_the_same(self, after, id) }
  }

  finer = @split_parts(share.denominator)
  var parts = copy finer.parts
  parts[owner_id] = share.numerator.mul(@whole)
  if total(parts).compare(finer.whole) > 0 { return none }
  Ownership { whole: finer.whole, parts }.in_lowest_terms()
}

pub fn Ownership.without(self, owner_id: Str) -> Ownership {
  claim not result.parts.has(owner_id)
  claim every id: Text { id == owner_id or holds_the_same(self, result, id) }

  var parts = copy @parts
  _ = parts.swap_remove(owner_id)
  Ownership { whole: @whole, parts }.in_lowest_terms()
}

// Divides an owner's share equally among these heirs, adding to whatever they hold already.
pub fn Ownership.passed_on(self, owner_id: Str, heir_ids: [Text]) -> Ownership {
  require @parts.has(owner_id) and heir_ids.size > 0

  // None of the tract is lost or made up.
  claim sum_of(result.parts) * @whole.value() == sum_of(@parts) * result.whole.value()

  // The owner comes off the tract, unless they're named as an heir, and only the heirs come on.
  claim every id: Text {
    result.parts.has(id) == (heir_ids.has(id) or (id != owner_id and @parts.has(id)))
  }

  // Each heir gains an equal portion, and everyone but the owner keeps what they had.
  claim every id: Text {
    parts_of(result.parts, id) * @whole.value() * heir_ids.size
      == inherited(self, owner_id, heir_ids, id) * result.whole.value()
  }

  portion = @parts.get(owner_id) else never
  finer = @split_parts(Nat.from_u64(u64(heir_ids.size)))
  var parts = copy finer.parts
  _ = parts.swap_remove(owner_id)
  for done, id in heir_ids {
    invariant sum_of(parts) == sum_of(finer.parts) - (heir_ids.size - done) * portion.value()
    invariant every other: Text {
      parts.has(other) == (heir_ids[..done].has(other) or (other != owner_id and @parts.has(other)))
    }

    invariant every other: Text {
      kept = if other == owner_id { 0 } else { parts_of(@parts, other) }
      parts_of(parts, other)
        == kept * heir_ids.size + heir_ids[..done].count(it => it == other) * portion.value()
    }

    parts[id] = (parts.get(id) else Nat.zero()).add(portion)
  }

  Ownership { whole: finer.whole, parts }.in_lowest_terms()
}

// The same shares, with each part cut into this many pieces.
fn Ownership.split_parts(self, pieces: Positive) -> Ownership {
  claim result.whole.value() == @whole.value() * pieces.value()
  claim sum_of(result.parts) == sum_of(@parts) * pieces.value()
  claim every id: Text { is_multiple(result.parts.get(id), @parts.get(id), pieces) }

  var parts = Map<Text, Nat>()
  for id, held in @parts {
    invariant sum_of(parts) == (sum_of(@parts) - sum_left(_rest)) * pieces.value()
    invariant every other: Text {
      if _rest.has(other) {
        not parts.has(other)
      } else {
        is_multiple(parts.get(other), @parts.get(other), pieces)
      }
    }

    parts[id] = held.mul(pieces)
  }

  Ownership { whole: @whole.mul(pieces), parts }
}

fn Ownership.in_lowest_terms(self) -> Ownership {
  claim every id: Text { holds_the_same(self, result, id) }
  claim sum_of(result.parts) * @whole.value() == sum_of(@parts) * result.whole.value()

  var common: Nat = @whole
  for _, held in @parts { common = common.gcd(held) }
  @join_parts(common)
}

fn Ownership.join_parts(self, pieces: Nat) -> Ownership {
  claim @whole.value() == result.whole.value() * pieces.value()
  claim sum_of(@parts) == sum_of(result.parts) * pieces.value()
  claim every id: Text { is_multiple(@parts.get(id), result.parts.get(id), pieces) }

  var parts = Map<Text, Nat>()
  for id, held in @parts {
    invariant sum_of(parts) * pieces.value() == sum_of(@parts) - sum_left(_rest)
    invariant every other: Text {
      if _rest.has(other) {
        not parts.has(other)
      } else {
        is_multiple(@parts.get(other), parts.get(other), pieces)
      }
    }

    parts[id] = divide_exactly(held, pieces)
  }

  Ownership { whole: divide_exactly(@whole, pieces), parts }
}

pub spec fn sum_of(parts: Map<Text, Nat>) -> Int { parts.values().sum(held => held.value()) }

spec fn parts_of(parts: Map<Text, Nat>, id: Str) -> Int { parts.get(id)?.value() else 0 }

// What someone should hold once a share has passed on, with each part cut into a piece per heir.
spec fn inherited(before: Ownership, owner_id: Str, heir_ids: [Text], id: Str) -> Int {
  kept = if id == owner_id { 0 } else { parts_of(before.parts, id) }
  kept * heir_ids.size + heir_ids.count(it => it == id) * parts_of(before.parts, owner_id)
}

spec fn sum_left(parts: SpecMap<Text, Nat>) -> Int {
  parts.entry_list().sum(entry => entry.value.value())
}

spec fn holds_the_same(before: Ownership, after: Ownership, id: Str) -> Bool {
  match (before.parts.get(id), after.parts.get(id)) {
    (some(was), some(now)) =>
      was.value() * after.whole.value() == now.value() * before.whole.value()
    (none, none) => true
    else => false
  }
}

spec fn is_multiple(product: Nat?, number: Nat?, factor: Nat) -> Bool {
  match (product, number) {
    (some(larger), some(smaller)) => larger.value() == smaller.value() * factor.value()
    (none, none) => true
    else => false
  }
}
