// What a caller sees of pairs.

import tours {
  ConflictingPairs, CostOverflow, Guarantee, NoSuchItem, Pair, Shape, Tour, find, find_with_pairs,
}
import ../core/samples { pairs_of, positions }
import ./helpers { distance }

const five_stops: List<Int> = [0, 2, 4, 6, 9]

test "each shape has its own best order that keeps a pair" {
  (shape, order, cost, running_totals) = each<(Shape, List<Int>, Int, List<i128>)>(
    (:round_trip, [0, 2, 3, 4, 1], 18, [0, 4, 6, 9, 16]),
    (:fixed_first, [0, 2, 3, 4, 1], 16, [0, 4, 6, 9, 16]),
    (:fixed_last, [3, 0, 1, 2, 4], 15, [0, 6, 8, 10, 15]),
    (:fixed_ends, [0, 2, 3, 1, 4], 17, [0, 4, 6, 10, 17]),
    (:any_ends, [4, 3, 2, 1, 0], 9, [0, 3, 5, 7, 9]),
  )

  expect find_with_pairs(five_stops, distance, shape, pairs_of([(3, 1)]))
    == Tour { order, cost, guarantee: :optimal, running_totals }
}

// No cost may be asked for on the way to a refusal.
fn refused(size: Size, shape: Shape, ends: [(Int, Int)]) -> Tour {
  find_with_pairs(positions(size), (_, _) => panic("a cost was asked for"), shape, pairs_of(ends))
}

test "of pairs that run in a circle, I'm told just the circle" {
  expect refused(5, :any_ends, [(0, 4), (1, 2), (2, 3), (3, 1), (3, 4)]) fails ConflictingPairs {
    pairs: pairs_of([(1, 2), (2, 3), (3, 1)]),
  }
}

test "a pair that's against a fixed end is told alone" {
  expect refused(5, each(:fixed_first, :round_trip), [
    (0, 1),
    (1, 2),
    (2, 0),
  ]) fails ConflictingPairs { pairs: pairs_of([(2, 0)]) }
  expect refused(5, :fixed_last, [(4, 2)]) fails ConflictingPairs { pairs: pairs_of([(4, 2)]) }
}

test "no item comes before itself" {
  (size, item) = each<(Size, Int)>((5, 2), (1, 0))
  expect refused(size, each(Shape.all), [(item, item)]) fails ConflictingPairs {
    pairs: pairs_of([(item, item)]),
  }
}

test "the first pair that names no item is refused before anything else" {
  shape = each(Shape.all)
  expect refused(5, shape, [(2, 2), (1, 5), (-1, 3)]) fails NoSuchItem {
    pair: Pair { earlier: 1, later: 5 },
  }

  expect refused(0, shape, [(0, 0)]) fails NoSuchItem { pair: Pair { earlier: 0, later: 0 } }
}

test "a search passes over a move that would break a pair" {
  pairs = pairs_of([(1, 2), (3, 4), (5, 6)])
  expect find_with_pairs([0, 9, 7, 10, 12, 1, 3], distance, :fixed_first, pairs, exact_up_to: 0)
    == Tour {
      order: [0, 5, 6, 1, 2, 3, 4],
      cost: 16,
      guarantee: :locally_optimal,
      running_totals: [0, 1, 3, 9, 11, 14, 16],
    }
}

test "a round trip's run may include the first item" {
  stops = [(1, 1), (1, 4), (0, 2), (9, 3), (7, 7), (5, 1)]
  expect find_with_pairs(
    stops,
    (from, to) => distance(from.0, to.0) + distance(from.1, to.1),
    :round_trip,
    pairs_of([(1, 2), (3, 4)]),
    exact_up_to: 0,
  )
    == Tour {
      order: [0, 5, 3, 4, 1, 2],
      cost: 30,
      guarantee: :locally_optimal,
      running_totals: [0, 4, 10, 16, 25, 28],
    }
}

fn paint(going_lighter: Int, ends: [(Int, Int)]) -> Tour {
  shades = [0, 7, 14, 4, 11, 1, 8, 15, 5, 12, 2, 9, 16, 6, 13, 3, 10]
  find_with_pairs(
    shades,
    (from, to) => if to >= from { 5 } else { going_lighter },
    :any_ends,
    pairs_of(ends),
  )
}

test "paint jobs go from light to dark if their pairs allow it" {
  expect paint(Int.max_value(), [(5, 1), (15, 2)]) == Tour {
    order: [0, 5, 10, 15, 3, 8, 13, 1, 6, 11, 16, 4, 9, 14, 2, 7, 12],
    cost: 80,
    guarantee: :locally_optimal,
    running_totals: positions(17).map(at => i128(5 * at)),
  }
}

test "a pair can force paint jobs to go lighter" {
  expect paint(Int.max_value(), [(12, 0)]) fails CostOverflow {}
  expect paint(1000, [(12, 0)]) == Tour {
    order: [5, 10, 3, 8, 1, 6, 11, 4, 9, 2, 7, 12, 0, 15, 13, 16, 14],
    cost: 1075,
    guarantee: :locally_optimal,
    running_totals: [0, 5, 10, 15, 20, 25, 30, 35, 40, 45, 50, 55, 1055, 1060, 1065, 1070, 1075],
  }
}

test "one chain through two hundred items leaves one order" {
  chain = List.filled_by(199, at => Pair { earlier: at + 1, later: at })
  expect find_with_pairs(positions(200), distance, :any_ends, chain) == Tour {
    order: positions(200).reversed(),
    cost: 199,
    guarantee: :locally_optimal,
    running_totals: positions(200).map(at => i128(at)),
  }

  expect find_with_pairs(positions(200), distance, :fixed_first, chain) fails ConflictingPairs {
    pairs: pairs_of([(1, 0)]),
  }
}

test "a pair that can't be kept even alone is told ahead of a circle" {
  ends: List<(Int, Int)> = [(1, 2), (2, 1), (4, 3), (2, 0)]
  expect refused(5, :fixed_ends, ends) fails ConflictingPairs { pairs: pairs_of([(4, 3)]) }
  expect refused(5, :any_ends, ends) fails ConflictingPairs { pairs: pairs_of([(2, 1), (1, 2)]) }
}

test "the limit counts items, even if the pairs leave just one order" {
  (size, guarantee) = each<(Size, Guarantee)>((16, :optimal), (17, :locally_optimal))
  chain = List.filled_by(size - 1, at => Pair { earlier: at + 1, later: at })
  tour = find_with_pairs(positions(size), distance, :any_ends, chain)
  expect tour.order == positions(size).reversed()
  expect tour.cost == size - 1 and tour.guarantee == guarantee
}

fn blocks(from: (Int, Int), to: (Int, Int)) -> Int {
  distance(from.0, to.0) + distance(from.1, to.1)
}

test "300 scattered stops get their known tours, with and without parcels" {
  stops = positions(300).map(k => (7919 * k * k % 1009, 104_729 * k % 1013))
  plain = find(stops, blocks, :round_trip)
  expect plain.cost == 17_370 and plain.order[..6] == [0, 226, 195, 60, 21, 169]

  parcels = positions(149).map(k => Pair { earlier: 2 * k + 1, later: 2 * k + 2 })
  paired = find_with_pairs(stops, blocks, :round_trip, parcels)
  expect paired.cost == 22_700 and paired.order[..6] == [0, 47, 195, 21, 169, 143]
}
