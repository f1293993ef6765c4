// The tours that keep pairs. refusals.tests has the pairs that no order keeps.

import tours { ConflictingPairs, Guarantee, Pair, Shape, Tour, find, find_with_pairs }
import ../core/samples { pairs_of, positions }
import ./helpers { distance }

fn blocks(from: (Int, Int), to: (Int, Int)) -> Int {
  distance(from.0, to.0) + distance(from.1, to.1)
}

const five_stops: List<Int> = [0, 2, 4, 6, 9]

test "each shape has its own best order that keeps a pair" {
  (shape, order, cost, running_totals) = each<(Shape, List<Int>, Int, List<i128>)>(
    (:round_trip, [0, 2, 3, 4, 1], 18, [0, 4, 6, 9, 16]),
    (:fixed_first, [0, 2, 3, 4, 1], 16, [0, 4, 6, 9, 16]),
    (:fixed_last, [3, 0, 1, 2, 4], 15, [0, 6, 8, 10, 15]),
    (:fixed_ends, [0, 2, 3, 1, 4], 17, [0, 4, 6, 10, 17]),
    (:any_ends, [4, 3, 2, 1, 0], 9, [0, 3, 5, 7, 9]),
  )

  expect find_with_pairs(five_stops, distance, shape, pairs_of([(3, 1)]))
    == Tour { order, cost, guarantee: :optimal, running_totals }
}

test "a search passes over a move that would break a pair" {
  pairs = pairs_of([(1, 2), (3, 4), (5, 6)])
  expect find_with_pairs([0, 9, 7, 10, 12, 1, 3], distance, :fixed_first, pairs, exact_up_to: 0)
    == Tour {
      order: [0, 5, 6, 1, 2, 3, 4],
      cost: 16,
      guarantee: :locally_optimal,
      running_totals: [0, 1, 3, 9, 11, 14, 16],
    }
}

test "a round trip's run may include the first item" {
  stops = [(1, 1), (1, 4), (0, 2), (9, 3), (7, 7), (5, 1)]
  expect find_with_pairs(stops, blocks, :round_trip, pairs_of([(1, 2), (3, 4)]), exact_up_to: 0)
    == Tour {
      order: [0, 5, 3, 4, 1, 2],
      cost: 30,
      guarantee: :locally_optimal,
      running_totals: [0, 4, 10, 16, 25, 28],
    }
}

test "one chain through two hundred items leaves one order" {
  chain = List.filled_by(199, at => Pair { earlier: at + 1, later: at })
  expect find_with_pairs(positions(200), distance, :any_ends, chain) == Tour {
    order: positions(200).reversed(),
    cost: 199,
    guarantee: :locally_optimal,
    running_totals: positions(200).map(at => i128(at)),
  }

  expect find_with_pairs(positions(200), distance, :fixed_first, chain) fails ConflictingPairs {
    pairs: pairs_of([(1, 0)]),
  }
}

test "the limit counts items, even if the pairs leave just one order" {
  (size, guarantee) = each<(Size, Guarantee)>((16, :optimal), (17, :locally_optimal))
  chain = List.filled_by(size - 1, at => Pair { earlier: at + 1, later: at })
  tour = find_with_pairs(positions(size), distance, :any_ends, chain)
  expect tour.order == positions(size).reversed()
  expect tour.cost == size - 1 and tour.guarantee == guarantee
}

test "300 scattered stops get their known tours, with and without parcels" {
  stops = positions(300).map(k => (7919 * k * k % 1009, 104_729 * k % 1013))
  plain = find(stops, blocks, :round_trip)
  expect plain.cost == 17_370 and plain.order[..6] == [0, 226, 195, 60, 21, 169]

  parcels = positions(149).map(k => Pair { earlier: 2 * k + 1, later: 2 * k + 2 })
  paired = find_with_pairs(stops, blocks, :round_trip, parcels)
  expect paired.cost == 22_700 and paired.order[..6] == [0, 47, 195, 21, 169, 143]
}
