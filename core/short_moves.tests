import ./samples {
  Spread, keeps_all, no_pairs, pairs_of, plain_mended_order, positions, random_costs,
  random_ring_pairs, read_from_first,
}

// Only a step to the next number is cheap.
fn counting_costs(size: Size) -> Costs {
  Costs.of(positions(size), (from, to) => if to == (from + 1) % size { 1 } else { 10 }, :round_trip)
}

fn followed(costs: Costs, precedence: Precedence, ring: [Int], place: Int) -> List<Int> {
  var after = copy ring
  follow_in_ring(costs, PairTable.of(precedence), edit after, place)
  after
}

test "a run of up to three is moved either way, and may be reversed" {
  ring: List<Int> = each(
    [0, 5, 1, 2, 3, 4, 6, 7, 8, 9, 10, 11],
    [0, 1, 4, 5, 6, 7, 8, 2, 3, 9, 10, 11],
    [0, 7, 6, 5, 1, 2, 3, 4, 8, 9, 10, 11],
  )

  expect followed(counting_costs(12), no_pairs(12), ring, 1) == positions(12)
}

test "a cascade of moves is followed far beyond its start, in either direction" {
  // The last number but one has to sink past all the others, or the second has to rise.
  numbers = positions(100)
  costs = Costs.of(numbers, (from, to) => (from - to).pow(2), :round_trip)
  (ring, place) = each<(List<Int>, Int)>(
    ([0, 98] + numbers[1..98] + [99], 1),
    ([0] + numbers[2..99] + [1, 99], 98),
  )

  expect followed(costs, no_pairs(100), ring, place) == numbers
}

test "a move that only ties, or would break a pair, isn't made" {
  ring: List<Int> = [4, 5, 0, 1, 3, 2]
  chain = Precedence.of(6, pairs_of([(1, 3), (3, 2), (2, 4)]))
  expect followed(counting_costs(6), chain, ring, 4) == ring
  expect followed(Costs.of(ring, (_, _) => 5, :round_trip), no_pairs(6), ring, 4) == ring
}

test "the ring keeps its nodes and its pairs, and only changes to get cheaper" (
  seed: u64,
  turn: u8,
) {
  size = each(1, 2, 3, 5, 14)
  costs = random_costs(size, each(Spread.all), seed)
  pairs = random_ring_pairs(size, seed)
  var given = plain_mended_order(size, :round_trip, pairs)
  given.rotate_left(Int(turn) % size)

  ring = followed(costs, Precedence.of(size, pairs), given, 0)
  expect ring.sorted() == positions(size) and keeps_all(read_from_first(ring), pairs)
  expect ring == given or costs.ring_total(ring) < costs.ring_total(given)
}

test "the table of pairs is only made when short moves are first followed" {
  var ring: List<Int> = [0, 2, 1, 3, 4, 5], short = ShortMoves()
  expect short.paired is none

  short.follow(counting_costs(6), no_pairs(6), edit ring, 1)
  expect short.paired is not none and ring == positions(6)
}
