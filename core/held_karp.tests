import ./samples { Spread, all_orders, kept_orders, no_pairs, random_costs, random_ring_pairs }

test "a one-way street is followed in its direction" {
  costs =
    Costs.of([0, 1, 2, 3], (from, to) => if to == (from + 3) % 4 { 1 } else { 9 }, :round_trip)
  expect cheapest_ring(costs, no_pairs(4)) == [0, 3, 2, 1]
}

test "it finds the first of the cheapest rings that trying every order finds" (seed: u64) {
  size = each(1..=6)
  costs = random_costs(size, each(Spread.all), seed)
  rings = all_orders(size).filter(ring => ring[0] == 0)
  expect rings.min_by(ring => costs.ring_total(ring)) == cheapest_ring(costs, no_pairs(size))
}

test "with pairs, it finds the first of the cheapest rings that keep them" (seed: u64) {
  size = each(3, 6)
  costs = random_costs(size, each(Spread.all), seed)
  pairs = random_ring_pairs(size, seed)
  expect kept_orders(size, :round_trip, pairs).min_by(ring => costs.ring_total(ring))
    == cheapest_ring(costs, Precedence.of(size, pairs))
}
