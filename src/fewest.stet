// Finds the fewest owners whose consent, or whose signatures, would be enough for a threshold.
import ./poll { Poll, Stake, weight }

// Consent is sought from those who are undecided, and a signature from those who have said yes.
pub type Goal = consent | signatures

// Returns them with the largest share first, or none if all of them together wouldn't be enough.
// Of two equal shares, the one that comes first in the poll is chosen.
pub fn fewest_needed(votes: Poll, goal: Goal) -> List<Stake>? {
  claim (result is not none) == votes.meets(secured(votes, goal) + weight(to_ask(votes, goal)))
  claim if result is some(needed) {
    votes.meets(secured(votes, goal) + weight(needed))
      and needed.size <= largest_first(votes, goal).size
      and needed == largest_first(votes, goal)[..needed.size]
  }

  // No smaller group of them would do.
  claim if result is some(needed) {
    every ids: Set<Text> {
      group = among(to_ask(votes, goal), ids)
      group.size >= needed.size or not votes.meets(secured(votes, goal) + weight(group))
    }
  }

  candidates = largest_first(votes, goal)
  count = try count_needed(votes, goal, candidates)
  prove every ids: Set<Text> {
    group = among(to_ask(votes, goal), ids)
    group.size >= count or not votes.meets(secured(votes, goal) + weight(group))
  } by {
    no_smaller_group(votes, goal, candidates, count, ids)
  }

  candidates[..count]
}

fn largest_first(votes: Poll, goal: Goal) -> List<Stake> {
  claim is_permutation(result, to_ask(votes, goal)) and is_descending(result)

  var candidates = votes.stakes.filter(stake => match goal {
    :consent => stake.stance.is_undecided()
    :signatures => stake.stance is :awaiting_signature
  })

  candidates.sort_with((a, b) => a.parts.compare(b.parts) > 0)
  candidates
}

// How many of these are needed, if they're asked in order.
fn count_needed(votes: Poll, goal: Goal, candidates: [Stake]) -> Size? {
  claim if result is some(count) {
    count <= candidates.size and votes.meets(secured(votes, goal) + weight(candidates[..count]))
  }

  claim every fewer in 0..(result else candidates.size + 1) {
    not votes.meets(secured(votes, goal) + weight(candidates[..fewer]))
  }

  var reached = if goal is :consent { votes.consenting() } else { votes.signed() }, count: Size = 0
  while not votes.is_enough(reached) {
    invariant count <= candidates.size
    invariant reached.value() == secured(votes, goal) + weight(candidates[..count])
    invariant every fewer in 0..count {
      not votes.meets(secured(votes, goal) + weight(candidates[..fewer]))
    }

    next = try candidates.get(count)
    reached = reached.add(next.parts)
    count += 1
  }

  count
}

// The parts that already count toward this goal.
spec fn secured(votes: Poll, goal: Goal) -> Int {
  if goal is :consent { votes.agreed() } else { votes.in_writing() }
}

spec fn to_ask(votes: Poll, goal: Goal) -> [Stake] {
  if goal is :consent { return votes.open_stakes() }
  votes.stakes.filter(stake => stake.stance is :awaiting_signature)
}

spec fn among(stakes: [Stake], ids: Set<Text>) -> [Stake] {
  stakes.filter(stake => ids.has(stake.owner_id))
}

spec fn is_descending(stakes: [Stake]) -> Bool {
  every later in 0..stakes.size {
    every earlier in 0..later { stakes[earlier].parts.value() >= stakes[later].parts.value() }
  }
}

// No group outweighs the same number of the largest stakes.
proof fn largest_weigh_most(stakes: [Stake], ids: Set<Text>) {
  require is_descending(stakes)
  claim weight(among(stakes, ids)) <= weight(stakes[..among(stakes, ids).size])

  if stakes.size > 0 { largest_weigh_most(stakes[..stakes.size - 1], ids) }
}

proof fn no_smaller_group(
  votes: Poll,
  goal: Goal,
  candidates: [Stake],
  count: Size,
  ids: Set<Text>,
) {
  require is_permutation(candidates, to_ask(votes, goal)) and is_descending(candidates)
  require count <= candidates.size
  require every fewer in 0..count {
    not votes.meets(secured(votes, goal) + weight(candidates[..fewer]))
  }

  spec group = among(to_ask(votes, goal), ids)
  claim group.size >= count or not votes.meets(secured(votes, goal) + weight(group))

  largest_weigh_most(candidates, ids)
  permutation_filter(candidates, to_ask(votes, goal), stake => ids.has(stake.owner_id))
  permutation_sum(among(candidates, ids), group, stake => stake.parts.value())
  prove group.size == among(candidates, ids).size
  prove weight(group) <= weight(candidates[..group.size])
}
