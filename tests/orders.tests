// The order that each shape gets, and when it's called optimal.

import tours { ExactLimit, Guarantee, Shape, Tour, default_exact_limit, find }
import ../core/samples { positions }
import ./helpers { distance }

test "each shape keeps its own ends, and its running totals follow its order" {
  (last, shape, order, cost, running_totals) = each<(Int, Shape, List<Int>, Int, List<i128>)>(
    (5, :round_trip, [0, 1, 3, 4, 2], 18, [0, 6, 8, 10, 15]),
    (5, :any_ends, [1, 3, 4, 0, 2], 9, [0, 2, 4, 6, 9]),
    (5, :fixed_first, [0, 2, 4, 3, 1], 12, [0, 3, 8, 10, 12]),
    (5, :fixed_last, [2, 0, 1, 3, 4], 13, [0, 3, 9, 11, 13]),
    (5, :fixed_ends, [0, 2, 1, 3, 4], 16, [0, 3, 12, 14, 16]),
    (4, :round_trip, [0, 1, 3, 4, 2], 18, [0, 6, 8, 11, 15]),
    (4, :any_ends, [1, 3, 4, 0, 2], 9, [0, 2, 5, 6, 9]),
    (4, :fixed_first, [0, 2, 4, 3, 1], 12, [0, 3, 7, 10, 12]),
    (4, :fixed_last, [1, 3, 0, 2, 4], 13, [0, 2, 6, 9, 13]),
    (4, :fixed_ends, [0, 2, 1, 3, 4], 17, [0, 3, 12, 14, 17]),
  )

  expect find([3, 9, 0, 7, last], distance, shape)
    == Tour { order, cost, guarantee: :optimal, running_totals }
}

test "no items or one make a tour that costs nothing" {
  items = ["only"].first_items(each(0, 1))
  expect find(items, (_, _) => 7, each(Shape.all), exact_up_to: each(0, 16)) == Tour {
    order: positions(items.size),
    cost: 0,
    guarantee: :optimal,
    running_totals: items.map(_ => i128(0)),
  }
}

test "equal items are each visited" {
  expect find([4, 1, 4, 1], distance, :fixed_first).order == [0, 2, 1, 3]
}

test "the guarantee changes just past the limit" {
  expect find(positions(16), distance, :fixed_ends).guarantee == :optimal
  expect find(positions(17), distance, :fixed_ends).guarantee == :locally_optimal
  expect find(positions(5), distance, :any_ends, exact_up_to: 5).guarantee == :optimal
  expect find(positions(5), distance, :any_ends, exact_up_to: 4).guarantee == :locally_optimal
}

test "the limit can be set from 0 to 24" {
  expect [-1, 0, 24, 25].map(limit => ExactLimit.of(limit) is not none)
    == [false, true, true, false]
}

test "of orders that tie, a search and the exact method may return different ones" {
  (limit, order, guarantee) = each<(ExactLimit, List<Int>, Guarantee)>(
    (0, [0, 3, 2, 1], :locally_optimal),
    (default_exact_limit, [0, 3, 1, 2], :optimal),
  )

  tour = find([0, 2, 2, 1], distance, :fixed_first, limit)
  expect tour.order == order and tour.cost == 2 and tour.guarantee == guarantee
}

test "a large tour whose orders all tie stays as it was given" {
  expect find(positions(9), (_, _) => 5, each(Shape.all), exact_up_to: 0).order == positions(9)
}
