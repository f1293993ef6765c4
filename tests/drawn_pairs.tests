// Compares tours that keep drawn pairs with slow, plain versions of the rules.

import random
import tours { CostOverflow, ExactLimit, Pair, Shape, Tour, find, find_with_pairs }
import ../core/samples {
  Spread, all_moves, all_ring_moves, fixed_places, has_ends_in_place, keeps_all, kept_orders,
  legs_taken, next_items, plain_insertion_order, plain_mended_order, plain_running_totals,
  plain_total, positions, random_pairs, random_table, read_from_first,
}

// Returns none if the total doesn't fit.
fn tour_of(table: [List<Int>], shape: Shape, pairs: [Pair], exact_up_to: ExactLimit) -> Tour? {
  find_with_pairs(
    positions(table.size),
    (from, to) => table[from][to],
    shape,
    pairs,
    exact_up_to,
  ) catch CostOverflow(_) {
    return none
  }
}

test "a small tour is the first of the cheapest orders that keep the pairs" (seed: u64) {
  size = each(0, 1, 2, 3, 5)
  shape = each(Shape.all)
  table = random_table(size, each(Spread.all), seed)
  pairs = random_pairs(size, shape, seed)
  order = kept_orders(size, shape, pairs).min_by(order => plain_total(table, order, shape))
    else panic("some order keeps them")
  running_totals = plain_running_totals(table, order)
  best = Int.of(plain_total(table, order, shape))
    .map(cost => Tour { order, cost, guarantee: :optimal, running_totals })
  expect tour_of(table, shape, pairs, 5) == best
}

test "a large tour keeps the pairs, and no move that keeps them improves it" (seed: u64) {
  size = each(2, 4, 10)
  shape = each(Shape.all)
  table = random_table(size, each(:ties, :wide, :signed), seed)
  pairs = random_pairs(size, shape, seed)
  tour = tour_of(table, shape, pairs, 0) else panic("these totals fit")

  expect tour.guarantee == :locally_optimal and keeps_all(tour.order, pairs)
  expect tour.order.sorted() == positions(size) and has_ends_in_place(tour.order, shape)
  expect tour.cost == plain_total(table, tour.order, shape)
  expect tour.running_totals == plain_running_totals(table, tour.order)

  (head, tail) = fixed_places(shape)
  moves = if shape == :round_trip {
    all_ring_moves(tour.order).map(ring => read_from_first(ring))
  } else {
    all_moves(tour.order, head, tail)
  }

  expect moves.all(
    moved => plain_total(table, moved, shape) >= tour.cost or not keeps_all(moved, pairs)
  )
}

test "a large tour is no worse than any of the three starting orders" (seed: u64) {
  // No two legs from an item tie, so there's only one nearest-item order.
  size = each(3, 6)
  shape = each(Shape.all)
  table =
    random_table(size, :signed, seed).map(row => positions(size).map(to => row[to] * size + to))
  pairs = random_pairs(size, shape, seed)

  mended = plain_mended_order(size, shape, pairs)
  var nearest: List<Int> = [mended[0]]
  while nearest.size < size {
    row = table[nearest[nearest.size - 1]]
    nearest.push(
      next_items(nearest, size, shape, pairs).min_by(to => row[to]) else panic("one is ready")
    )
  }

  legs = legs_taken(kept_orders(size, shape, pairs), shape)
  asked = positions(size)
    .map(from => positions(size).map(to => if legs.has((from, to)) { table[from][to] } else { 0 }))
  tour = tour_of(table, shape, pairs, 0) else panic("these totals fit")
  for start in [mended, nearest, plain_insertion_order(asked, shape, pairs)] {
    expect tour.cost <= plain_total(table, start, shape)
  }
}

// The pairs that every order of this shape keeps.
fn end_pairs(size: Size, shape: Shape) -> List<Pair> {
  (head, tail) = fixed_places(shape)
  positions(size).flat_map(item => {
    var pairs = List<Pair>()
    if head == 1 and item > 0 { pairs.push(Pair { earlier: 0, later: item }) }
    if tail == 1 and item < size - 1 { pairs.push(Pair { earlier: item, later: size - 1 }) }
    pairs
  })
}

test "repeating pairs, adding those that follow and shuffling them changes nothing" (seed: u64) {
  (size, limit) = each<(Size, ExactLimit)>((6, 6), (14, 0))
  shape = each(Shape.all)
  table = random_table(size, each(Spread.all), seed)
  pairs = random_pairs(size, shape, seed)

  var more = pairs + pairs + end_pairs(size, shape), rng = random.new(seed)
  for first in pairs {
    for second in pairs.filter(pair => pair.earlier == first.later) {
      more.push(Pair { earlier: first.earlier, later: second.later })
    }
  }

  rng.shuffle(edit more)
  expect tour_of(table, shape, more, limit) == tour_of(table, shape, pairs, limit)
}

test "no pairs, or just those that the shape keeps anyway, give the tour that find does" (
  seed: u64,
) {
  (size, limit) = each<(Size, ExactLimit)>((0, 0), (1, 0), (2, 0), (5, 5), (14, 0))
  shape = each(Shape.all)
  table = random_table(size, each(:ties, :signed), seed)
  expect tour_of(table, shape, each([], end_pairs(size, shape)), limit)
    == find(positions(size), (from, to) => table[from][to], shape, limit)
}
