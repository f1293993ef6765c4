import random
import ./core/samples {
  Spread, all_moves, all_orders, all_ring_moves, fixed_places, has_ends_in_place,
  plain_insertion_order, plain_running_totals, plain_total, positions, random_table,
}
import ./tests/helpers { distance, tour_of }

test "each shape keeps its own ends" {
  places = [3, 9, 0, 7, 5]
  expect find(places, distance, :round_trip) == Tour {
    order: [0, 1, 3, 4, 2],
    cost: 18,
    guarantee: :optimal,
    running_totals: [0, 6, 8, 10, 15],
  }

  expect find(places, distance, :any_ends) == Tour {
    order: [1, 3, 4, 0, 2],
    cost: 9,
    guarantee: :optimal,
    running_totals: [0, 2, 4, 6, 9],
  }

  expect find(places, distance, :fixed_first) == Tour {
    order: [0, 2, 4, 3, 1],
    cost: 12,
    guarantee: :optimal,
    running_totals: [0, 3, 8, 10, 12],
  }

  expect find(places, distance, :fixed_last) == Tour {
    order: [2, 0, 1, 3, 4],
    cost: 13,
    guarantee: :optimal,
    running_totals: [0, 3, 9, 11, 13],
  }

  expect find(places, distance, :fixed_ends) == Tour {
    order: [0, 2, 1, 3, 4],
    cost: 16,
    guarantee: :optimal,
    running_totals: [0, 3, 12, 14, 16],
  }
}

test "no items or one make a tour that costs nothing" {
  items = ["only"].first_items(each(0, 1))
  expect find(items, (_, _) => 7, each(Shape.all), exact_up_to: each(0, 16)) == Tour {
    order: positions(items.size),
    cost: 0,
    guarantee: :optimal,
    running_totals: items.map(_ => i128(0)),
  }
}

test "equal items are each visited" {
  expect find([4, 1, 4, 1], distance, :fixed_first).order == [0, 2, 1, 3]
}

test "the guarantee changes just past the limit" {
  expect find(positions(16), distance, :fixed_ends).guarantee == :optimal
  expect find(positions(17), distance, :fixed_ends).guarantee == :locally_optimal
  expect find(positions(5), distance, :any_ends, exact_up_to: 5).guarantee == :optimal
  expect find(positions(5), distance, :any_ends, exact_up_to: 4).guarantee == :locally_optimal
}

test "the limit can be set from 0 to 24" {
  expect [-1, 0, 24, 25].map(limit => ExactLimit.of(limit) is not none)
    == [false, true, true, false]
}

test "a small tour costs the same as the best of all orders" (seed: u64) {
  size = each(0..=6)
  shape = each(Shape.all)
  table = random_table(size, each(Spread.all), seed)
  orders = all_orders(size).filter(order => has_ends_in_place(order, shape))
  best = orders.map(order => plain_total(table, order, shape)).min() else panic("no order fits")
  if Int.of(best) is none {
    expect tour_of(table, shape, 6) fails CostOverflow {}
    return
  }

  tour = tour_of(table, shape, 6)
  expect tour.guarantee == :optimal and orders.has(tour.order)
  expect tour.cost == best and plain_total(table, tour.order, shape) == best
  expect tour.running_totals == plain_running_totals(table, tour.order)

  // A tie goes to the order that comes first.
  expect orders.first_where(order => plain_total(table, order, shape) == best) == tour.order
}

test "a large tour is no worse than the given order, and no move improves it" (seed: u64) {
  size = each(2, 3, 4, 7, 12)
  shape = each(Shape.all)
  table = random_table(size, each(Spread.all), seed)
  found = plan_without_pairs(
    Costs.of(positions(size), (from, to) => table[from][to], shape),
    shape,
    0,
  ).order
  if Int.of(plain_total(table, found, shape)) is none {
    expect tour_of(table, shape, 0) fails CostOverflow {}
    return
  }

  tour = tour_of(table, shape, 0)
  expect tour.guarantee == :locally_optimal
  expect tour.order.sorted() == positions(size) and has_ends_in_place(tour.order, shape)
  expect tour.cost == plain_total(table, tour.order, shape)
  expect tour.running_totals == plain_running_totals(table, tour.order)
  expect tour.cost <= plain_total(table, positions(size), shape)

  (head, tail) = fixed_places(shape)
  moves = if shape == :round_trip {
    all_ring_moves(tour.order)
  } else {
    all_moves(tour.order, head, tail)
  }

  expect moves.all(moved => plain_total(table, moved, shape) >= tour.cost)
}

test "a large tour is no worse than always going to the nearest item" (seed: u64) {
  // No two legs from an item tie, so there's only one such order.
  size = each(2, 3, 12)
  drawn = random_table(size, :wide, seed)
  table = drawn.map(row => positions(size).map(to => row[to] * size + to))
  shape = each(Shape.all)
  (_, tail) = fixed_places(shape)

  var greedy: List<Int> = [0]
  while greedy.size < size - tail {
    left = positions(size - tail).filter(at => not greedy.has(at))
    from = greedy[greedy.size - 1]
    greedy.push(left.min_by(to => table[from][to]) else panic("some item is left"))
  }

  if tail == 1 { greedy.push(size - 1) }
  expect tour_of(table, shape, 0).cost <= plain_total(table, greedy, shape)
}

test "a large tour is no worse than the insertion order" (seed: u64) {
  shape = each(Shape.all)
  table = random_table(each(2, 3, 12), each(:ties, :wide, :signed), seed)
  expect tour_of(table, shape, 0).cost
    <= plain_total(table, plain_insertion_order(table, shape), shape)
}

test "an open path takes no huge leg if any two items have an ordinary one" (seed: u64) {
  size = each(3, 6, 20)
  shape = each<Shape>(:any_ends, :fixed_first, :fixed_last, :fixed_ends)
  (head, tail) = fixed_places(shape)

  // One direction of each pair is huge, but never the one that a fixed end needs.
  var table = random_table(size, :wide, seed), rng = random.new(seed)
  for later in 0..size {
    for earlier in 0..later {
      if earlier < head or later >= size - tail or rng.below(2) == 0 {
        table[later][earlier] = Int.max_value()
      } else {
        table[earlier][later] = Int.max_value()
      }
    }
  }

  expect tour_of(table, shape, 0).cost < 1000 * size
}

test "a large tour whose orders all tie stays as it was given" {
  expect find(positions(9), (_, _) => 5, each(Shape.all), exact_up_to: 0).order == positions(9)
}

test "of orders that tie, a search and the exact method may return different ones" {
  (limit, order, guarantee) = each<(ExactLimit, List<Int>, Guarantee)>(
    (0, [0, 3, 2, 1], :locally_optimal),
    (default_exact_limit, [0, 3, 1, 2], :optimal),
  )

  tour = find([0, 2, 2, 1], distance, :fixed_first, limit)
  expect tour.order == order and tour.cost == 2 and tour.guarantee == guarantee
}
