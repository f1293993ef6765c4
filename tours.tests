import random
import ./core/samples {
  Spread, all_moves, all_orders, all_ring_moves, fixed_places, has_ends_in_place,
  plain_insertion_order, plain_running_totals, plain_total, positions, random_table,
}
import ./tests/helpers { distance, tour_of }

test "each shape keeps its own ends" {
  places = [3, 9, 0, 7, 5]
  expect find(places, distance, :round_trip) == Tour {
    order: [0, 1, 3, 4, 2],
    cost: 18,
    guarantee: :optimal,
    running_totals: [0, 6, 8, 10, 15],
  }

  expect find(places, distance, :any_ends) == Tour {
    order: [1, 3, 4, 0, 2],
    cost: 9,
    guarantee: :optimal,
    running_totals: [0, 2, 4, 6, 9],
  }

  expect find(places, distance, :fixed_first) == Tour {
    order: [0, 2, 4, 3, 1],
    cost: 12,
    guarantee: :optimal,
    running_totals: [0, 3, 8, 10, 12],
  }

  expect find(places, distance, :fixed_last) == Tour {
    order: [2, 0, 1, 3, 4],
    cost: 13,
    guarantee: :optimal,
    running_totals: [0, 3, 9, 11, 13],
  }

  expect find(places, distance, :fixed_ends) == Tour {
    order: [0, 2, 1, 3, 4],
    cost: 16,
    guarantee: :optimal,
    running_totals: [0, 3, 12, 14, 16],
  }
}

test "no items or one make a tour that costs nothing" {
  items = ["only"].first_items(each(0, 1))
  expect find(items, (_, _) => 7, each(Shape.all), exact_up_to: each(0, 16)) == Tour {
    order: positions(items.size),
    cost: 0,
    guarantee: :optimal,
    running_totals: items.map(_ => i128(0)),
  }
}

test "equal items are each visited" {
  expect find([4, 1, 4, 1], distance, :fixed_first).order == [0, 2, 1, 3]
}

test "the guarantee changes just past the limit" {
  expect find(positions(16), distance, :fixed_ends).guarantee == :optimal
  expect find(positions(17), distance, :fixed_ends).guarantee == :locally_optimal
  expect find(positions(5), distance, :any_ends, exact_up_to: 5).guarantee == :optimal
  expect find(positions(5), distance, :any_ends, exact_up_to: 4).guarantee == :locally_optimal
}

test "the limit can be set from 0 to 24" {
  expect [-1, 0, 24, 25].map(limit => ExactLimit.of(limit) is not none)
    == [false, true, true, false]
}

test "the largest Int can mark a leg to avoid" {
  one_way = find(
    [0, 1, 2, 3],
    (from, to) => if to == from - 1 { 1 } else { Int.max_value() },
    :any_ends,
    exact_up_to: each(0, 4),
  )

  expect one_way.order == [3, 2, 1, 0] and one_way.cost == 3
}

test "one leg of the largest Int is avoided, even if the given order takes it" {
  shape = each(Shape.all)
  tour = find(
    [0, 1, 2, 3],
    (from, to) => if (from, to) == (1, 2) { Int.max_value() } else { 1 },
    shape,
    exact_up_to: each(0, 4),
  )

  expect tour.cost == if shape == :round_trip { 4 } else { 3 }
}

// A paint shop's change to the same or a darker shade costs 5.
fn paint(shades: [Int], going_lighter: Int, shape: Shape) -> Tour {
  find(shades, (from, to) => if to >= from { 5 } else { going_lighter }, shape)
}

const shuffled_shades: List<Int> = [0, 7, 14, 4, 11, 1, 8, 15, 5, 12, 2, 9, 16, 6, 13, 3, 10]
const light_to_dark: List<Int> = [0, 5, 10, 15, 3, 8, 13, 1, 6, 11, 16, 4, 9, 14, 2, 7, 12]
const five_apart: List<i128> = List.filled_by(17, at => i128(5 * at))

test "seventeen paint jobs go from light to dark" {
  expect paint(shuffled_shades, each(Int.max_value(), 1000), :any_ends) == Tour {
    order: light_to_dark,
    cost: 80,
    guarantee: :locally_optimal,
    running_totals: five_apart,
  }
}

test "a round trip of paint jobs goes lighter just once" {
  expect paint(shuffled_shades, Int.max_value(), :round_trip) fails CostOverflow {}
  expect paint(shuffled_shades, 1000, :round_trip) == Tour {
    order: light_to_dark,
    cost: 1080,
    guarantee: :locally_optimal,
    running_totals: five_apart,
  }
}

test "paint jobs of one shade stay in their given order" {
  tour = paint(List.filled_by(18, at => at % 3), Int.max_value(), each(:any_ends, :fixed_ends))
  expect tour.order == [0, 3, 6, 9, 12, 15, 1, 4, 7, 10, 13, 16, 2, 5, 8, 11, 14, 17]
  expect tour.cost == 85
}

test "two hundred paint jobs go from light to dark" {
  shades = List.filled_by(200, at => 77 * at % 200)
  tour = paint(shades, Int.max_value(), :fixed_first)
  expect tour.order.map(at => shades[at]) == positions(200) and tour.cost == 995
}

// The roads cost 1, and every other leg costs the largest Int.
fn road_table(size: Size, roads: [(Int, Int)]) -> List<List<Int>> {
  List.filled_by(size, from => {
    List.filled_by(size, to => if roads.has((from, to)) { 1 } else { Int.max_value() })
  })
}

test "insertion finds a way around huge legs that going to the nearest item misses" {
  table = road_table(5, [(0, 2), (0, 3), (1, 2), (2, 0), (2, 4), (3, 4), (4, 1), (4, 2), (4, 3)])
  tour = tour_of(table, :round_trip, each(0, 5))
  expect tour.order == [0, 3, 4, 1, 2] and tour.cost == 5
  expect find(tour.order, (from, to) => table[from][to], :round_trip, exact_up_to: 0).cost == 5
}

test "Or-opt may miss the only way around the huge legs, unless it's given that way" {
  // Some pairs, such as 0 and 2, have no road in either direction.
  table = road_table(4, [(0, 1), (0, 3), (1, 0), (1, 3), (2, 1)])
  best = tour_of(table, :any_ends, 4)
  expect best.order == [2, 1, 0, 3] and best.cost == 3
  expect tour_of(table, :any_ends, 0) fails CostOverflow {}
  expect find(best.order, (from, to) => table[from][to], :any_ends, exact_up_to: 0).cost == 3
}

test "only the whole total has to fit in an Int" {
  // The legs of the given order pass the largest Int on the way, and then come back below it.
  huge = Int.max_value()
  tour = find(
    [0, 1, 2, 3],
    (from, to) => if (from, to) == (2, 3) { -huge } else { huge },
    :fixed_ends,
    exact_up_to: each(0, 4),
  )

  expect tour.order == [0, 1, 2, 3] and tour.cost == huge
}

test "a total that doesn't fit in an Int is refused, and one that just fits isn't" {
  extreme = each(Int.min_value(), Int.max_value())
  limit = each(0, 3)
  expect find([0, 1], (_, _) => extreme, :any_ends, limit).cost == extreme
  expect find([0, 1, 2], (_, _) => extreme, :any_ends, limit) fails CostOverflow {}
}

test "a total that's just one too far is refused" {
  (extreme, step) = each((Int.min_value(), -1), (Int.max_value(), 1))
  expect find(
    [0, 1],
    (from, _) => [extreme, step][from],
    :round_trip,
    exact_up_to: each(0, 2),
  ) fails CostOverflow {}
}

test "a small tour costs the same as the best of all orders" (seed: u64) {
  size = each(0..=6)
  shape = each(Shape.all)
  table = random_table(size, each(Spread.all), seed)
  orders = all_orders(size).filter(order => has_ends_in_place(order, shape))
  best = orders.map(order => plain_total(table, order, shape)).min() else panic("no order fits")
  if Int.of(best) is none {
    expect tour_of(table, shape, 6) fails CostOverflow {}
    return
  }

  tour = tour_of(table, shape, 6)
  expect tour.guarantee == :optimal and orders.has(tour.order)
  expect tour.cost == best and plain_total(table, tour.order, shape) == best
  expect tour.running_totals == plain_running_totals(table, tour.order)

  // A tie goes to the order that comes first.
  expect orders.first_where(order => plain_total(table, order, shape) == best) == tour.order
}

test "a large tour is no worse than the given order, and no move improves it" (seed: u64) {
  size = each(2, 3, 4, 7, 12)
  shape = each(Shape.all)
  table = random_table(size, each(Spread.all), seed)
  found = plan_without_pairs(
    Costs.of(positions(size), (from, to) => table[from][to], shape),
    shape,
    0,
  ).order
  if Int.of(plain_total(table, found, shape)) is none {
    expect tour_of(table, shape, 0) fails CostOverflow {}
    return
  }

  tour = tour_of(table, shape, 0)
  expect tour.guarantee == :locally_optimal
  expect tour.order.sorted() == positions(size) and has_ends_in_place(tour.order, shape)
  expect tour.cost == plain_total(table, tour.order, shape)
  expect tour.running_totals == plain_running_totals(table, tour.order)
  expect tour.cost <= plain_total(table, positions(size), shape)

  (head, tail) = fixed_places(shape)
  moves = if shape == :round_trip {
    all_ring_moves(tour.order)
  } else {
    all_moves(tour.order, head, tail)
  }

  expect moves.all(moved => plain_total(table, moved, shape) >= tour.cost)
}

test "a large tour is no worse than always going to the nearest item" (seed: u64) {
  // No two legs from an item tie, so there's only one such order.
  size = each(2, 3, 12)
  drawn = random_table(size, :wide, seed)
  table = drawn.map(row => positions(size).map(to => row[to] * size + to))
  shape = each(Shape.all)
  (_, tail) = fixed_places(shape)

  var greedy: List<Int> = [0]
  while greedy.size < size - tail {
    left = positions(size - tail).filter(at => not greedy.has(at))
    from = greedy[greedy.size - 1]
    greedy.push(left.min_by(to => table[from][to]) else panic("some item is left"))
  }

  if tail == 1 { greedy.push(size - 1) }
  expect tour_of(table, shape, 0).cost <= plain_total(table, greedy, shape)
}

test "a large tour is no worse than the insertion order" (seed: u64) {
  shape = each(Shape.all)
  table = random_table(each(2, 3, 12), each(:ties, :wide, :signed), seed)
  expect tour_of(table, shape, 0).cost
    <= plain_total(table, plain_insertion_order(table, shape), shape)
}

test "an open path takes no huge leg if any two items have an ordinary one" (seed: u64) {
  size = each(3, 6, 20)
  shape = each<Shape>(:any_ends, :fixed_first, :fixed_last, :fixed_ends)
  (head, tail) = fixed_places(shape)

  // One direction of each pair is huge, but never the one that a fixed end needs.
  var table = random_table(size, :wide, seed), rng = random.new(seed)
  for later in 0..size {
    for earlier in 0..later {
      if earlier < head or later >= size - tail or rng.below(2) == 0 {
        table[later][earlier] = Int.max_value()
      } else {
        table[earlier][later] = Int.max_value()
      }
    }
  }

  expect tour_of(table, shape, 0).cost < 1000 * size
}

test "a large tour whose orders all tie stays as it was given" {
  expect find(positions(9), (_, _) => 5, each(Shape.all), exact_up_to: 0).order == positions(9)
}

test "of orders that tie, a search and the exact method may return different ones" {
  (limit, order, guarantee) = each<(ExactLimit, List<Int>, Guarantee)>(
    (0, [0, 3, 2, 1], :locally_optimal),
    (default_exact_limit, [0, 3, 1, 2], :optimal),
  )

  tour = find([0, 2, 2, 1], distance, :fixed_first, limit)
  expect tour.order == order and tour.cost == 2 and tour.guarantee == guarantee
}

// Item i is at crossing 5 × i of a grid with 3 rows of 6, and only neighbors have a road.
fn grid_trip(off_road: Int, exact_up_to: ExactLimit = default_exact_limit) -> Tour {
  crossings = positions(18).map(item => 5 * item % 18)
  find(crossings, (from, to) => {
    if distance(from / 6, to / 6) + distance(from % 6, to % 6) == 1 { 1 } else { off_road }
  }, :round_trip, exact_up_to)
}

test "on a grid of 18 crossings, a search takes a road that isn't there" {
  expect grid_trip(1_000_000).cost == 1_000_017
  expect grid_trip(Int.max_value()) fails CostOverflow {}
  expect "{CostOverflow {}}" == "the tour's total cost doesn't fit in an Int"
}

test "solved exactly, that grid's trip keeps to the roads" {
  tour = grid_trip(each(1_000_000, Int.max_value()), exact_up_to: 18)
  expect tour.cost == 18 and tour.guarantee == :optimal
}
