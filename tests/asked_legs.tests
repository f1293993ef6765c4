// Which legs the cost function is asked about, and what becomes of its failures.

import tours { ExactLimit, Pair, Shape, Tour, find, find_with_pairs }
import ../core/samples { kept_orders, legs_taken, pairs_of, positions }
import ./helpers { distance, solve }

data NoRoad { from: Int, to: Int }

// Returns the legs that are asked about, in the sequence that they're asked.
fn asked_legs(
  size: Size,
  shape: Shape,
  exact_up_to: ExactLimit,
  pairs: [Pair]? = none,
) -> List<(Int, Int)> {
  var asked = List<(Int, Int)>()
  _ = solve(positions(size), (from, to) => {
    asked.push((from, to))
    1
  }, shape, exact_up_to, pairs)

  asked
}

test "the cost is asked once for each leg, and never from an item to itself" {
  expect asked_legs(3, each(:round_trip, :any_ends), each(0, 3))
    == [(0, 1), (0, 2), (1, 0), (1, 2), (2, 0), (2, 1)]
}

test "it's asked about just the legs that some order takes, row by row" {
  size = each(0..=5)
  shape = each(Shape.all)
  expect asked_legs(size, shape, each(0, 16)) == legs_taken(kept_orders(size, shape, []), shape)
}

test "fixed ends leave fewer legs to ask about" {
  limit = each(0, 16)
  expect asked_legs(4, each(:round_trip, :any_ends), limit).size == 12
  expect asked_legs(4, each(:fixed_first, :fixed_last), limit).size == 9
  expect asked_legs(4, :fixed_ends, limit) == [(0, 1), (0, 2), (1, 2), (1, 3), (2, 1), (2, 3)]
}

test "two items with a fixed end have just one leg" {
  shape = each<Shape>(:fixed_first, :fixed_last, :fixed_ends)
  limit = each(0, 16)
  expect asked_legs(2, shape, limit) == [(0, 1)]
  expect find([0, 1], (from, _) => 7 + from, shape, limit).cost == 7
}

test "only the legs that some order takes are asked about, and the rest may fail" {
  (shape, legs) = each<(Shape, List<(Int, Int)>)>(
    (:any_ends, [(0, 1), (0, 2), (0, 3), (1, 0), (1, 2), (2, 0), (2, 3), (3, 0)]),
    (:fixed_first, [(0, 1), (1, 2), (2, 3)]),
    (:round_trip, [(0, 1), (1, 2), (2, 3), (3, 0)]),
  )

  limit = each(16, 0)
  chain = pairs_of([(1, 2), (2, 3)])
  extra =
    each<List<(Int, Int)>>([], [(1, 3)], [(1, 2)], if shape == :round_trip { [(0, 3)] } else { [] })
  pairs = chain + pairs_of(extra)
  expect asked_legs(4, shape, limit, pairs) == legs
  expect find_with_pairs(positions(4), (from, to) => {
    if not legs.has((from, to)) { fail NoRoad { from, to } }
    distance(from, to)
  }, shape, pairs, limit) == find_with_pairs(positions(4), distance, shape, chain, limit)
}

test "one chain through two hundred items leaves 199 legs to ask about" {
  chain = List.filled_by(199, at => Pair { earlier: at + 1, later: at })
  expect asked_legs(200, :any_ends, 16, chain).size == 199
}

test "a failure of the cost function comes back as it is" {
  expect find(
    [1, 2, 3],
    (from, to) => if from > to { fail NoRoad { from, to } } else { 1 },
    :any_ends,
  ) fails NoRoad { from: 2, to: 1 }
}

test "the first failure on a leg that some order takes comes back as it is" {
  expect find_with_pairs(
    positions(4),
    (from, to) => if from > to { fail NoRoad { from, to } } else { 1 },
    :any_ends,
    pairs_of([(0, 1), (1, 2)]),
    each(16, 0),
  ) fails NoRoad { from: 3, to: 0 }
}

test "nothing more is asked after the first failure" {
  var asked = List<(Int, Int)>()
  pairs = each<List<Pair>?>(none, pairs_of([(0, 3)]))
  expect solve(positions(4), (from, to) => {
    asked.push((from, to))
    if (from, to) is (1, 2) | (2, 1) { fail NoRoad { from, to } }
    1
  }, :any_ends, pairs: pairs) fails NoRoad { from: 1, to: 2 }

  expect asked == [(0, 1), (0, 2), (0, 3), (1, 0), (1, 2)]
}

const stops: List<Int> = [0, 6, 2, 9]

// The courier's table has nothing back to the depot, out of home, or straight from one to the
// other.
fn road_time(from: Int, to: Int) -> Int {
  if to == 0 or from == 9 or (from, to) == (0, 9) { fail NoRoad { from, to } }
  distance(from, to)
}

test "a courier needs no times for legs that no route takes" {
  expect find(stops, road_time, :fixed_ends)
    == Tour { order: [0, 2, 1, 3], cost: 9, guarantee: :optimal, running_totals: [0, 2, 6, 9] }
  expect find(stops, road_time, :fixed_ends, exact_up_to: 0) == Tour {
    order: [0, 2, 1, 3],
    cost: 9,
    guarantee: :locally_optimal,
    running_totals: [0, 2, 6, 9],
  }
}

test "the other shapes do need some of those times" {
  shape = each<Shape>(:round_trip, :any_ends, :fixed_first, :fixed_last)
  expect find(stops, road_time, shape, each(0, 16)) fails NoRoad { from: 0, to: 9 }
}

test "a leg that some route takes is needed, even if the best route doesn't take it" {
  expect find(
    stops,
    (from, to) => if (from, to) == (6, 2) { fail NoRoad { from, to } } else { road_time(from, to) },
    :fixed_ends,
    each(0, 16),
  ) fails NoRoad { from: 6, to: 2 }
}
