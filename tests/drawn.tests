// Compares the tours of drawn costs and pairs with slow, plain versions of the rules.

import random
import tours { CostOverflow, ExactLimit, Pair, Shape, Tour, find }
import ../core/costs { Costs }
import ../core/planner
import ../core/samples {
  Spread, all_moves, all_orders, all_ring_moves, fixed_places, has_ends_in_place, keeps_all,
  kept_orders, legs_taken, plain_insertion_order, plain_mended_order, plain_nearest_order,
  plain_running_totals, plain_total, positions, random_pairs, random_table, read_from_first,
}
import ./helpers { tour_of }

// Returns none if the total doesn't fit.
fn fitting_tour(table: [List<Int>], shape: Shape, exact_up_to: ExactLimit, pairs: [Pair]) -> Tour? {
  tour_of(table, shape, exact_up_to, pairs) catch CostOverflow(_) { return none }
}

// No two legs from an item tie, so there's only one nearest-item order.
fn without_ties(table: [List<Int>]) -> List<List<Int>> {
  table.map(row => positions(table.size).map(to => row[to] * table.size + to))
}

test "a small tour costs the same as the best of all orders" (seed: u64) {
  size = each(0..=6)
  shape = each(Shape.all)
  table = random_table(size, each(Spread.all), seed)
  orders = all_orders(size).filter(order => has_ends_in_place(order, shape))
  best = orders.map(order => plain_total(table, order, shape)).min() else panic("no order fits")
  if Int.of(best) is none {
    expect tour_of(table, shape, 6) fails CostOverflow {}
    return
  }

  tour = tour_of(table, shape, 6)
  expect tour.guarantee == :optimal and orders.has(tour.order)
  expect tour.cost == best and plain_total(table, tour.order, shape) == best
  expect tour.running_totals == plain_running_totals(table, tour.order)

  // A tie goes to the order that comes first.
  expect orders.first_where(order => plain_total(table, order, shape) == best) == tour.order
}

test "a large tour is no worse than the given order, and no move improves it" (seed: u64) {
  size = each(2, 3, 4, 7, 12)
  shape = each(Shape.all)
  table = random_table(size, each(Spread.all), seed)
  costs = Costs.of(positions(size), (from, to) => table[from][to], shape)
  found = planner.plan(costs, shape, [], positions(size), 0).order
  if Int.of(plain_total(table, found, shape)) is none {
    expect tour_of(table, shape, 0) fails CostOverflow {}
    return
  }

  tour = tour_of(table, shape, 0)
  expect tour.guarantee == :locally_optimal
  expect tour.order.sorted() == positions(size) and has_ends_in_place(tour.order, shape)
  expect tour.cost == plain_total(table, tour.order, shape)
  expect tour.running_totals == plain_running_totals(table, tour.order)
  expect tour.cost <= plain_total(table, positions(size), shape)

  (head, tail) = fixed_places(shape)
  moves = if shape == :round_trip {
    all_ring_moves(tour.order)
  } else {
    all_moves(tour.order, head, tail)
  }

  expect moves.all(moved => plain_total(table, moved, shape) >= tour.cost)
}

test "a large tour is no worse than always going to the nearest item" (seed: u64) {
  table = without_ties(random_table(each(2, 3, 12), :wide, seed))
  shape = each(Shape.all)
  expect tour_of(table, shape, 0).cost
    <= plain_total(table, plain_nearest_order(table, shape), shape)
}

test "a large tour is no worse than the insertion order" (seed: u64) {
  shape = each(Shape.all)
  table = random_table(each(2, 3, 12), each(:ties, :wide, :signed), seed)
  expect tour_of(table, shape, 0).cost
    <= plain_total(table, plain_insertion_order(table, shape), shape)
}

test "an open path takes no huge leg if any two items have an ordinary one" (seed: u64) {
  size = each(3, 6, 20)
  shape = each<Shape>(:any_ends, :fixed_first, :fixed_last, :fixed_ends)
  (head, tail) = fixed_places(shape)

  // One direction of each pair is huge, but never the one that a fixed end needs.
  var table = random_table(size, :wide, seed), rng = random.new(seed)
  for later in 0..size {
    for earlier in 0..later {
      if earlier < head or later >= size - tail or rng.below(2) == 0 {
        table[later][earlier] = Int.max_value()
      } else {
        table[earlier][later] = Int.max_value()
      }
    }
  }

  expect tour_of(table, shape, 0).cost < 1000 * size
}

test "a small tour is the first of the cheapest orders that keep the pairs" (seed: u64) {
  size = each(0, 1, 2, 3, 5)
  shape = each(Shape.all)
  table = random_table(size, each(Spread.all), seed)
  pairs = random_pairs(size, shape, seed)
  order = kept_orders(size, shape, pairs).min_by(order => plain_total(table, order, shape))
    else panic("some order keeps them")
  running_totals = plain_running_totals(table, order)
  best = Int.of(plain_total(table, order, shape))
    .map(cost => Tour { order, cost, guarantee: :optimal, running_totals })
  expect fitting_tour(table, shape, 5, pairs) == best
}

test "a large tour keeps the pairs, and no move that keeps them improves it" (seed: u64) {
  size = each(2, 4, 10)
  shape = each(Shape.all)
  table = random_table(size, each(:ties, :wide, :signed), seed)
  pairs = random_pairs(size, shape, seed)
  tour = tour_of(table, shape, 0, pairs)

  expect tour.guarantee == :locally_optimal and keeps_all(tour.order, pairs)
  expect tour.order.sorted() == positions(size) and has_ends_in_place(tour.order, shape)
  expect tour.cost == plain_total(table, tour.order, shape)
  expect tour.running_totals == plain_running_totals(table, tour.order)

  (head, tail) = fixed_places(shape)
  moves = if shape == :round_trip {
    all_ring_moves(tour.order).map(ring => read_from_first(ring))
  } else {
    all_moves(tour.order, head, tail)
  }

  expect moves.all(
    moved => plain_total(table, moved, shape) >= tour.cost or not keeps_all(moved, pairs)
  )
}

test "a large tour is no worse than any of the three starting orders" (seed: u64) {
  size = each(3, 6)
  shape = each(Shape.all)
  table = without_ties(random_table(size, :signed, seed))
  pairs = random_pairs(size, shape, seed)

  mended = plain_mended_order(size, shape, pairs)
  nearest = plain_nearest_order(table, shape, pairs)
  legs = legs_taken(kept_orders(size, shape, pairs), shape)
  asked = positions(size)
    .map(from => positions(size).map(to => if legs.has((from, to)) { table[from][to] } else { 0 }))
  tour = tour_of(table, shape, 0, pairs)
  for start in [mended, nearest, plain_insertion_order(asked, shape, pairs)] {
    expect tour.cost <= plain_total(table, start, shape)
  }
}

// The pairs that every order of this shape keeps.
fn end_pairs(size: Size, shape: Shape) -> List<Pair> {
  (head, tail) = fixed_places(shape)
  positions(size).flat_map(item => {
    var pairs = List<Pair>()
    if head == 1 and item > 0 { pairs.push(Pair { earlier: 0, later: item }) }
    if tail == 1 and item < size - 1 { pairs.push(Pair { earlier: item, later: size - 1 }) }
    pairs
  })
}

test "repeating pairs, adding those that follow and shuffling them changes nothing" (seed: u64) {
  (size, limit) = each<(Size, ExactLimit)>((6, 6), (14, 0))
  shape = each(Shape.all)
  table = random_table(size, each(Spread.all), seed)
  pairs = random_pairs(size, shape, seed)

  var more = pairs + pairs + end_pairs(size, shape), rng = random.new(seed)
  for first in pairs {
    for second in pairs.filter(pair => pair.earlier == first.later) {
      more.push(Pair { earlier: first.earlier, later: second.later })
    }
  }

  rng.shuffle(edit more)
  expect fitting_tour(table, shape, limit, more) == fitting_tour(table, shape, limit, pairs)
}

test "no pairs, or just those that the shape keeps anyway, give the tour that find does" (
  seed: u64,
) {
  (size, limit) = each<(Size, ExactLimit)>((0, 0), (1, 0), (2, 0), (5, 5), (14, 0))
  shape = each(Shape.all)
  table = random_table(size, each(:ties, :signed), seed)
  pairs = each<List<Pair>>([], end_pairs(size, shape))
  expect tour_of(table, shape, limit, pairs)
    == find(positions(size), (from, to) => table[from][to], shape, limit)
}
