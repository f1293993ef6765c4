// Running totals at their edges. Most tests of a whole tour in the other files check them too.

import tours { Pair, Shape, Tour, find, find_with_pairs }
import ../core/samples { positions }

test "no items have no running totals, and one has just 0" {
  shape = each(Shape.all)
  expect find(positions(0), (_, _) => 7, shape).running_totals == []
  expect find(positions(1), (_, _) => 7, shape).running_totals == [0]
}

test "the second of two items is reached in the direction of travel" {
  (shape, order, cost, arrival) = each<(Shape, List<Int>, Int, i128)>(
    (:round_trip, [0, 1], 10, 7),
    (:any_ends, [1, 0], 3, 3),
    (:fixed_first, [0, 1], 7, 7),
    (:fixed_last, [0, 1], 7, 7),
    (:fixed_ends, [0, 1], 7, 7),
  )

  tour = find([0, 1], (from, _) => [7, 3][from], shape, exact_up_to: each(16, 0))
  expect tour.order == order and tour.cost == cost and tour.running_totals == [0, arrival]
}

test "a paint shop learns when each job is reached, and is asked for no cost again" {
  var calls = 0
  tour = find(
    [5, 2, 9, 0, 8],
    (from, to) => {
      calls += 1
      if to >= from { 5 } else { 15 + 3 * (from - to) }
    },
    :fixed_first,
    exact_up_to: each(16, 0),
  )

  expect tour.order == [0, 3, 1, 4, 2] and tour.cost == 45
  expect tour.running_totals == [0, 30, 35, 40, 45] and calls == 16
}

test "an electric van's running total falls as it goes down" {
  expect find(
    [10, 40, 0, 25],
    (from, to) => if to > from { 2 * (to - from) } else { to - from },
    :round_trip,
  ) == Tour { order: [0, 1, 3, 2], cost: 40, guarantee: :optimal, running_totals: [0, 60, 45, 20] }
}

test "a running total is exact even if it's beyond an Int" {
  huge = each(Int.max_value(), -Int.max_value())
  shape = each<Shape>(:any_ends, :fixed_first, :fixed_last, :fixed_ends)
  chain = positions(4).map(at => Pair { earlier: at, later: at + 1 })
  tour = find_with_pairs(
    positions(5),
    (from, _) => if from < 2 { huge } else { -huge },
    shape,
    chain,
    exact_up_to: each(16, 0),
  )

  expect tour.cost == 0 and tour.running_totals == [0, huge, 2 * i128(huge), huge, 0]
}

test "a round trip's last running total may be beyond an Int, if the way back makes up for it" {
  huge = Int.max_value()
  tour = find(
    positions(3),
    (_, to) => if to == 0 { -huge } else { huge },
    :round_trip,
    exact_up_to: each(16, 0),
  )

  expect tour.cost == huge and tour.running_totals == [0, huge, 2 * i128(huge)]
}
