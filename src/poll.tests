import ../share/fraction { fraction }

// The stakes are in twelfths unless `whole` says otherwise, and each owner's id is their position.
pub fn poll_of(comparison: Comparison, share: Str, held: [(u64, Stance)], whole: u64 = 12) -> Poll {
  var stakes = List<Stake>()
  for i, (parts, stance) in held {
    stakes.push(Stake { owner_id: "{i}", parts: Nat.from_u64(parts), stance })
  }

  Poll {
    threshold: Threshold { comparison, share: fraction(share) },
    whole: Nat.from_u64(whole),
    stakes,
  }
}

test "exactly half is at least half, but isn't a majority" {
  held: List<(u64, Stance)> = [(4, :signed), (2, :signed), (6, :declines)]
  expect poll_of(:at_least, "1/2", held).verdict() is :met
  expect poll_of(:more_than, "1/2", held).verdict() is :out_of_reach
}

test "a spoken yes counts as consenting, but only signatures meet the threshold" {
  held: List<(u64, Stance)> = [(6, :signed), (1, :awaiting_signature), (5, :not_reached)]
  expect poll_of(:at_least, "1/2", held).verdict() is :met
  expect poll_of(:more_than, "1/2", held).verdict() is :awaiting_signatures
  expect poll_of(:more_than, "7/12", held).verdict() is :within_reach
}

test "an owner who hasn't answered doesn't consent, but still could" {
  poll = poll_of(:at_least, "60%", [(3, :signed), (9, each(Stance.not_reached, Stance.reached))])
  expect poll.verdict() is :within_reach and poll.shortfall() == fraction("7/20")
}

test "an owner who withdrew counts with those who decline" {
  expect poll_of(:at_least, "2/3", [(7, :signed), (5, :withdrew)]).verdict() is :out_of_reach
}

test "the threshold is a part of the whole tract, and not of the listed shares" {
  expect poll_of(:more_than, "1/2", [(5, :signed)]).verdict() is :needs_unlisted
  expect poll_of(:at_least, "1/100", []).verdict() is :needs_unlisted
}
