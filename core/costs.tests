import ./mending
import ./samples { kept_orders, legs_taken, positions, random_pairs }

test "with pairs, it asks for just the legs that some order takes, row by row" (seed: u64) {
  size = each(2, 3, 5)
  shape = each(Shape.all)
  pairs = random_pairs(size, shape, seed)
  var asked = List<(Int, Int)>()
  costs = Costs.of(
    positions(size),
    (from, to) => {
      asked.push((from, to))
      1
    },
    shape,
    pairs,
    mending.mend(size, shape, pairs),
  )

  expect asked == legs_taken(kept_orders(size, shape, pairs), shape)
  expect costs.rows.sum(row => row.sum()) == asked.size
}

test "a ring's total follows the direction of travel, and includes the way back" {
  costs = Costs.of([1, 2, 3], (from, to) => 10 * from + to * to, :round_trip)
  expect costs.ring_total([0, 1]) == 14 + 21
  expect costs.ring_total([0, 1, 2]) == 14 + 29 + 31
  expect costs.leg(2, 1) == 34
}

test "a ring with no legs costs nothing" {
  costs = Costs.of(["a", "b"], (_, _) => 7, :round_trip)
  expect costs.ring_total([]) == 0 and costs.ring_total([1]) == 0
}

test "a total may be larger than any Int" {
  costs = Costs.of(["a", "b"], (_, _) => Int.max_value(), :round_trip)
  expect costs.ring_total([0, 1]) == 2 * Total(Int.max_value())
}

test "running totals start at 0, and follow the direction of travel" {
  costs = Costs.of([1, 2, 3], (from, to) => 10 * from + to * to, :round_trip)
  expect costs.running_totals([2, 0, 1]) == [0, 31, 31 + 14]
  expect costs.running_totals([1]) == [0] and costs.running_totals([]) == []
}
