// What `find` and `find_with_pairs` both promise, in the terms of core/rules.stet. Nothing here is
// compiled. `table` has the caller's costs, and `given` is the caller's order, mended if there are
// any pairs.

part of tours

// Every item appears exactly once, fixed ends stay put, and just the small inputs are called
// optimal. It's kept apart from the rest, since it can be stated without calling `cost`.
spec fn is_tour_of(tour: Tour, size: Int, shape: Shape, exact_up_to: Int) -> Bool {
  is_tour(tour.order, size, shape) and (tour.guarantee == :optimal) == is_small(size, exact_up_to)
}

spec fn is_small(size: Int, exact_up_to: Int) -> Bool { size <= max(exact_up_to, 1) }

// The cost is what the order really costs. Each running total is the sum of the legs so far, and
// the last lacks only a round trip's way back.
spec fn has_true_totals(tour: Tour, table: [List<Int>], shape: Shape) -> Bool {
  tour.cost == tour_cost(table, tour.order, shape)
    and are_running_totals(tour.running_totals, table, tour.order)
    and (if tour.running_totals.last() is some(last) {
      last + way_back_cost(table, tour.order, shape) == tour.cost
    })
}

// The guarantee is true, and the tour is no worse than the order that a search starts from, nor
// than any order that it may be.
spec fn is_short(
  tour: Tour,
  table: [List<Int>],
  shape: Shape,
  pairs: [Pair],
  given: [Int],
) -> Bool {
  (if tour.guarantee == :optimal { is_optimal(table, tour.order, shape, pairs) })
    and (if tour.guarantee == :locally_optimal {
      is_locally_optimal(table, tour.order, shape, pairs)
    })
    and tour.cost <= tour_cost(table, starting_order(table, shape, pairs, given), shape)
    and tour.cost <= tour_cost(table, given, shape)
    and tour.cost <= tour_cost(table, nearest_item_order(table, shape, pairs, given), shape)
    and tour.cost <= tour_cost(table, insertion_order(table, shape, pairs, given), shape)
}

// Huge legs elsewhere never cost a small input its answer, if its best total fits. Nor any input
// whose starting order isn't too dear, unless a tour is too far below zero.
spec fn may_overflow(
  table: [List<Int>],
  shape: Shape,
  pairs: [Pair],
  given: [Int],
  exact_up_to: Int,
) -> Bool {
  start_cost = tour_cost(table, starting_order(table, shape, pairs, given), shape)
  (if is_small(table.size, exact_up_to) { no_best_total_fits(table, shape, pairs) })
    and (start_cost > Int.max_value() or has_a_total_too_low(table, shape, pairs))
}

spec fn no_best_total_fits(table: [List<Int>], shape: Shape, pairs: [Pair]) -> Bool {
  every best: List<Int> {
    if is_tour(best, table.size, shape)
        and keeps(best, pairs)
        and is_optimal(table, best, shape, pairs) {
      not fits_in_int(tour_cost(table, best, shape))
    }
  }
}

spec fn has_a_total_too_low(table: [List<Int>], shape: Shape, pairs: [Pair]) -> Bool {
  any order: List<Int> {
    is_tour(order, table.size, shape)
      and keeps(order, pairs)
      and tour_cost(table, order, shape) < Int.min_value()
  }
}
