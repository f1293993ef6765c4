// The tests in this folder call the package as a user would, with one file for each subject. These
// are the helpers that they share. The slow, plain models are in core/samples.tests.

import tours { ConflictingPairs, CostOverflow, ExactLimit, NoSuchItem, Pair, Shape, Tour }
import ../core/samples { positions }

pub fn distance(from: Int, to: Int) -> Int { (from - to).abs() }

// Calls `find_with_pairs` if there's a list of pairs, even an empty one, and otherwise `find`.
pub fn solve<E>(
  items: [Int],
  cost: fn(Int, Int) -> Int fails E,
  shape: Shape,
  exact_up_to: ExactLimit = tours.default_exact_limit,
  pairs: [Pair]? = none,
) -> Tour fails E | CostOverflow | NoSuchItem | ConflictingPairs {
  list = pairs else return tours.find(items, cost, shape, exact_up_to)
  tours.find_with_pairs(items, cost, shape, list, exact_up_to)
}

pub fn tour_of(
  table: [List<Int>],
  shape: Shape,
  exact_up_to: ExactLimit,
  pairs: [Pair]? = none,
) -> Tour {
  solve(positions(table.size), (from, to) => table[from][to], shape, exact_up_to, pairs)
}
