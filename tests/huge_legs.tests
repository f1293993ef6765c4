// Legs that cost as much as an Int can hold: when a tour gets around them, and when it overflows.

import tours { CostOverflow, ExactLimit, Pair, Shape, Tour, default_exact_limit, find }
import ../core/samples { pairs_of, positions }
import ./helpers { distance, solve, tour_of }

test "the largest Int can mark a leg to avoid" {
  one_way = find(
    [0, 1, 2, 3],
    (from, to) => if to == from - 1 { 1 } else { Int.max_value() },
    :any_ends,
    exact_up_to: each(0, 4),
  )

  expect one_way.order == [3, 2, 1, 0] and one_way.cost == 3
}

test "one leg of the largest Int is avoided, even if the given order takes it" {
  shape = each(Shape.all)
  tour = find(
    [0, 1, 2, 3],
    (from, to) => if (from, to) == (1, 2) { Int.max_value() } else { 1 },
    shape,
    exact_up_to: each(0, 4),
  )

  expect tour.cost == if shape == :round_trip { 4 } else { 3 }
}

// A paint shop's change to the same or a darker shade costs 5.
fn paint(shades: [Int], going_lighter: Int, shape: Shape, pairs: [Pair]? = none) -> Tour {
  solve(shades, (from, to) => if to >= from { 5 } else { going_lighter }, shape, pairs: pairs)
}

const shuffled_shades: List<Int> = [0, 7, 14, 4, 11, 1, 8, 15, 5, 12, 2, 9, 16, 6, 13, 3, 10]
const light_to_dark: List<Int> = [0, 5, 10, 15, 3, 8, 13, 1, 6, 11, 16, 4, 9, 14, 2, 7, 12]
const five_apart: List<i128> = List.filled_by(17, at => i128(5 * at))

test "seventeen paint jobs go from light to dark" {
  expect paint(shuffled_shades, each(Int.max_value(), 1000), :any_ends) == Tour {
    order: light_to_dark,
    cost: 80,
    guarantee: :locally_optimal,
    running_totals: five_apart,
  }
}

test "a round trip of paint jobs goes lighter just once" {
  expect paint(shuffled_shades, Int.max_value(), :round_trip) fails CostOverflow {}
  expect paint(shuffled_shades, 1000, :round_trip) == Tour {
    order: light_to_dark,
    cost: 1080,
    guarantee: :locally_optimal,
    running_totals: five_apart,
  }
}

test "paint jobs of one shade stay in their given order" {
  tour = paint(List.filled_by(18, at => at % 3), Int.max_value(), each(:any_ends, :fixed_ends))
  expect tour.order == [0, 3, 6, 9, 12, 15, 1, 4, 7, 10, 13, 16, 2, 5, 8, 11, 14, 17]
  expect tour.cost == 85
}

test "two hundred paint jobs go from light to dark" {
  shades = List.filled_by(200, at => 77 * at % 200)
  tour = paint(shades, Int.max_value(), :fixed_first)
  expect tour.order.map(at => shades[at]) == positions(200) and tour.cost == 995
}

test "paint jobs go from light to dark if their pairs allow it" {
  expect paint(shuffled_shades, Int.max_value(), :any_ends, pairs_of([(5, 1), (15, 2)])) == Tour {
    order: light_to_dark,
    cost: 80,
    guarantee: :locally_optimal,
    running_totals: five_apart,
  }
}

test "a pair can force paint jobs to go lighter" {
  pairs = pairs_of([(12, 0)])
  expect paint(shuffled_shades, Int.max_value(), :any_ends, pairs) fails CostOverflow {}
  expect paint(shuffled_shades, 1000, :any_ends, pairs) == Tour {
    order: [5, 10, 3, 8, 1, 6, 11, 4, 9, 2, 7, 12, 0, 15, 13, 16, 14],
    cost: 1075,
    guarantee: :locally_optimal,
    running_totals: [0, 5, 10, 15, 20, 25, 30, 35, 40, 45, 50, 55, 1055, 1060, 1065, 1070, 1075],
  }
}

// The roads cost 1, and every other leg costs the largest Int.
fn road_table(size: Size, roads: [(Int, Int)]) -> List<List<Int>> {
  List.filled_by(size, from => {
    List.filled_by(size, to => if roads.has((from, to)) { 1 } else { Int.max_value() })
  })
}

test "insertion finds a way around huge legs that going to the nearest item misses" {
  table = road_table(5, [(0, 2), (0, 3), (1, 2), (2, 0), (2, 4), (3, 4), (4, 1), (4, 2), (4, 3)])
  tour = tour_of(table, :round_trip, each(0, 5))
  expect tour.order == [0, 3, 4, 1, 2] and tour.cost == 5
  expect find(tour.order, (from, to) => table[from][to], :round_trip, exact_up_to: 0).cost == 5
}

test "Or-opt may miss the only way around the huge legs, unless it's given that way" {
  // Some pairs, such as 0 and 2, have no road in either direction.
  table = road_table(4, [(0, 1), (0, 3), (1, 0), (1, 3), (2, 1)])
  best = tour_of(table, :any_ends, 4)
  expect best.order == [2, 1, 0, 3] and best.cost == 3
  expect tour_of(table, :any_ends, 0) fails CostOverflow {}
  expect find(best.order, (from, to) => table[from][to], :any_ends, exact_up_to: 0).cost == 3
}

// Item i is at crossing 5 × i of a grid with 3 rows of 6, and only neighbors have a road.
fn grid_trip(off_road: Int, exact_up_to: ExactLimit = default_exact_limit) -> Tour {
  crossings = positions(18).map(item => 5 * item % 18)
  find(crossings, (from, to) => {
    if distance(from / 6, to / 6) + distance(from % 6, to % 6) == 1 { 1 } else { off_road }
  }, :round_trip, exact_up_to)
}

test "on a grid of 18 crossings, a search takes a road that isn't there" {
  expect grid_trip(1_000_000).cost == 1_000_017
  expect grid_trip(Int.max_value()) fails CostOverflow {}
  expect "{CostOverflow {}}" == "the tour's total cost doesn't fit in an Int"
}

test "solved exactly, that grid's trip keeps to the roads" {
  tour = grid_trip(each(1_000_000, Int.max_value()), exact_up_to: 18)
  expect tour.cost == 18 and tour.guarantee == :optimal
}

test "only the whole total has to fit in an Int" {
  // The legs of the given order pass the largest Int on the way, and then come back below it.
  huge = Int.max_value()
  tour = find(
    [0, 1, 2, 3],
    (from, to) => if (from, to) == (2, 3) { -huge } else { huge },
    :fixed_ends,
    exact_up_to: each(0, 4),
  )

  expect tour.order == [0, 1, 2, 3] and tour.cost == huge
}

test "a total that doesn't fit in an Int is refused, and one that just fits isn't" {
  extreme = each(Int.min_value(), Int.max_value())
  limit = each(0, 3)
  expect find([0, 1], (_, _) => extreme, :any_ends, limit).cost == extreme
  expect find([0, 1, 2], (_, _) => extreme, :any_ends, limit) fails CostOverflow {}
}

test "a total that's just one too far is refused" {
  (extreme, step) = each((Int.min_value(), -1), (Int.max_value(), 1))
  expect find(
    [0, 1],
    (from, _) => [extreme, step][from],
    :round_trip,
    exact_up_to: each(0, 2),
  ) fails CostOverflow {}
}
