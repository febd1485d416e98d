// Finds the fewest undecided owners whose consent would meet a threshold.
import ./poll { Poll, Stake, weight }

// Returns them with the largest share first, or none if all of them together wouldn't be enough.
// Of two equal shares, the one that comes first in the poll is chosen.
pub fn fewest_needed(votes: Poll) -> List<Stake>? {
  claim (result is not none) == votes.meets(votes.agreed() + weight(votes.open_stakes()))
  claim if result is some(needed) {
    votes.meets(votes.agreed() + weight(needed))
      and needed.size <= largest_first(votes).size
      and needed == largest_first(votes)[..needed.size]
  }

  // No smaller group of undecided owners would do.
  claim if result is some(needed) {
    every ids: Set<Text> {
      group = among(votes.open_stakes(), ids)
      group.size >= needed.size or not votes.meets(votes.agreed() + weight(group))
    }
  }

  undecided = largest_first(votes)
  count = try count_needed(votes, undecided)
  prove every ids: Set<Text> {
    group = among(votes.open_stakes(), ids)
    group.size >= count or not votes.meets(votes.agreed() + weight(group))
  } by {
    no_smaller_group(votes, undecided, count, ids)
  }

  undecided[..count]
}

fn largest_first(votes: Poll) -> List<Stake> {
  claim is_permutation(result, votes.open_stakes()) and is_descending(result)

  var undecided = votes.stakes.filter(stake => stake.stance.is_undecided())
  undecided.sort_with((a, b) => a.parts.compare(b.parts) > 0)
  undecided
}

// How many of these have to agree, if they're asked in order.
fn count_needed(votes: Poll, undecided: [Stake]) -> Size? {
  claim if result is some(count) {
    count <= undecided.size and votes.meets(votes.agreed() + weight(undecided[..count]))
  }

  claim every fewer in 0..(result else undecided.size + 1) {
    not votes.meets(votes.agreed() + weight(undecided[..fewer]))
  }

  var consenting = votes.consenting(), count: Size = 0
  while not votes.is_enough(consenting) {
    invariant count <= undecided.size
    invariant consenting.value() == votes.agreed() + weight(undecided[..count])
    invariant every fewer in 0..count {
      not votes.meets(votes.agreed() + weight(undecided[..fewer]))
    }

    next = try undecided.get(count)
    consenting = consenting.add(next.parts)
    count += 1
  }

  count
}

spec fn among(stakes: [Stake], ids: Set<Text>) -> [Stake] {
  stakes.filter(stake => ids.has(stake.owner_id))
}

spec fn is_descending(stakes: [Stake]) -> Bool {
  every later in 0..stakes.size {
    every earlier in 0..later { stakes[earlier].parts.value() >= stakes[later].parts.value() }
  }
}

// No group outweighs the same number of the largest stakes.
proof fn largest_weigh_most(stakes: [Stake], ids: Set<Text>) {
  require is_descending(stakes)
  claim weight(among(stakes, ids)) <= weight(stakes[..among(stakes, ids).size])

  if stakes.size > 0 { largest_weigh_most(stakes[..stakes.size - 1], ids) }
}

proof fn no_smaller_group(votes: Poll, undecided: [Stake], count: Size, ids: Set<Text>) {
  require is_permutation(undecided, votes.open_stakes()) and is_descending(undecided)
  require count <= undecided.size
  require every fewer in 0..count { not votes.meets(votes.agreed() + weight(undecided[..fewer])) }

  spec group = among(votes.open_stakes(), ids)
  claim group.size >= count or not votes.meets(votes.agreed() + weight(group))

  largest_weigh_most(undecided, ids)
  permutation_filter(undecided, votes.open_stakes(), stake => ids.has(stake.owner_id))
  permutation_sum(among(undecided, ids), group, stake => stake.parts.value())
  prove group.size == among(undecided, ids).size
  prove weight(group) <= weight(undecided[..group.size])
}
