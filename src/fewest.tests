import ./poll { Comparison, poll_of, Stance }

fn ids_needed(votes: Poll, goal: Goal = :consent) -> Text? {
  (try fewest_needed(votes, goal)).map(stake => stake.owner_id).join(" ")
}

test "the largest undecided shares are chosen, and the earlier of two that tie" {
  held: List<(u64, Stance)> = [
    (1, :reached), (4, :withdrew), (1, :not_reached), (3, :reached), (3, :awaiting_signature),
  ]
  expect ids_needed(poll_of(:at_least, "1/4", held)) == ""
  expect ids_needed(poll_of(:at_least, "1/2", held)) == "3"
  expect ids_needed(poll_of(:more_than, "1/2", held)) == "3 0"
  expect ids_needed(poll_of(:at_least, "2/3", held)) == "3 0 2"
  expect ids_needed(poll_of(:more_than, "2/3", held)) is none
}

test "signatures are sought only from those who have said yes, and add to those that stand" {
  held: List<(u64, Stance)> = [
    (1, :awaiting_signature), (5, :reached), (1, :awaiting_signature), (2, :awaiting_signature),
    (3, :signed),
  ]
  expect ids_needed(poll_of(:at_least, "1/2", held), :signatures) == "3 0"
  expect ids_needed(poll_of(:at_least, "2/3", held), :signatures) is none
}

type Parts = u64 where 1 <= it <= 7
type Sixtieths = u64 where 1 <= it < 30

test "it matches trying every group" (
  drawn: List<(Parts, Stance)>,
  target: Sixtieths,
  comparison: Comparison,
  goal: Goal,
) {
  held = drawn[..min(drawn.size, 8)].map(((parts, stance)) => (u64(parts), stance))
  var sizes = List<Int>()
  for group in 0..(1 << held.size) {
    var sum: u64 = 0, size = 0
    for i, (parts, stance) in held {
      (may_be_asked, counts) = match goal {
        :consent => (stance is :reached | :not_reached, stance is :awaiting_signature | :signed)
        :signatures => (stance is :awaiting_signature, stance is :signed)
      }

      is_asked = may_be_asked and (group >> i) % 2 == 1
      if is_asked { size += 1 }
      if is_asked or counts { sum += parts }
    }

    if sum > target or (sum == target and comparison is :at_least) { sizes.push(size) }
  }

  needed = fewest_needed(poll_of(comparison, "{target}/60", held, whole: 60), goal)
  expect needed.map(stakes => Int(stakes.size)) == sizes.min()
}
