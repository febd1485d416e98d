import ../share/fraction { fraction }

// Takes pairs of an owner's id and their share.
pub fn owned_by(shares: [(Str, Str)]) -> Ownership {
  var owned = nobody()
  for (id, share) in shares {
    owned = owned.with_share(id, fraction(share)) else panic("it fits")
  }

  owned
}

test "three thirds make the whole, and leave room for nothing at all" {
  owned = owned_by([("ada", "1/3"), ("ben", "1/3"), ("cal", "1/3")])
  expect owned.listed() == fraction("1") and owned.unlisted().is_zero()
  expect owned.with_share("dee", fraction("1/1000000000000000000000000000000")) is none
}

test "a new share takes the place of the owner's old one" {
  owned = owned_by([("ada", "1/2"), ("ben", "1/3"), ("ada", "2/3")])
  expect owned.share_of("ada") == fraction("2/3") and owned.whole == Nat.from_u64(3)
  expect owned.without("ada").unlisted() == fraction("2/3")
}

test "the common denominator may outgrow a machine integer" {
  owned = owned_by([("ada", "1/1000000007"), ("ben", "1/1000000009"), ("cal", "1/1000000021")])
  expect "{owned.listed()}" == "3000000074000000399/1000000037000000399000001323"
}

test "heirs get equal parts, on top of what they had" {
  owned = owned_by([("ada", "1/2"), ("ben", "1/4")]).passed_on("ada", ["ben", "cal", "dee"])
  expect owned == owned_by([("ben", "5/12"), ("cal", "1/6"), ("dee", "1/6")])
}

type Slot = Int where 0 <= it < 5
type Small = Int where 1 <= it <= 12

// 27,720 is divisible by every number up to 12.
test "it matches counting in 27,720ths" (steps: List<(Slot, Small, Small, Bool)>) {
  var owned = nobody(), model = [0; 5]
  for (slot, a, b, is_removal) in steps {
    (above, below) = (min(a, b), max(a, b))
    wanted = if is_removal { 0 } else { 27_720 * above / below }
    next = if is_removal {
      some(owned.without("{slot}"))
    } else {
      owned.with_share("{slot}", fraction("{above}/{below}"))
    }

    expect (next is not none) == (model.sum() - model[slot] + wanted <= 27_720)
    owned = next else continue
    model[slot] = wanted
    expect owned.unlisted() == fraction("{27_720 - model.sum()}/27720")
    for i, held in model {
      expect (owned.share_of("{i}") else fraction("0")) == fraction("{held}/27720")
    }
  }
}
