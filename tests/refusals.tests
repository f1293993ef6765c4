// Which pairs are refused, and what the caller is then told.

import tours { ConflictingPairs, NoSuchItem, Pair, Shape, Tour, find_with_pairs }
import ../core/samples { pairs_of, positions }

// No cost may be asked for on the way to a refusal.
fn refused(size: Size, shape: Shape, ends: [(Int, Int)]) -> Tour {
  find_with_pairs(positions(size), (_, _) => panic("a cost was asked for"), shape, pairs_of(ends))
}

test "of pairs that run in a circle, I'm told just the circle" {
  expect refused(5, :any_ends, [(0, 4), (1, 2), (2, 3), (3, 1), (3, 4)]) fails ConflictingPairs {
    pairs: pairs_of([(1, 2), (2, 3), (3, 1)]),
  }
}

test "a pair that's against a fixed end is told alone" {
  expect refused(5, each(:fixed_first, :round_trip), [
    (0, 1),
    (1, 2),
    (2, 0),
  ]) fails ConflictingPairs { pairs: pairs_of([(2, 0)]) }
  expect refused(5, :fixed_last, [(4, 2)]) fails ConflictingPairs { pairs: pairs_of([(4, 2)]) }
}

test "no item comes before itself" {
  (size, item) = each<(Size, Int)>((5, 2), (1, 0))
  expect refused(size, each(Shape.all), [(item, item)]) fails ConflictingPairs {
    pairs: pairs_of([(item, item)]),
  }
}

test "a pair that can't be kept even alone is told ahead of a circle" {
  ends: List<(Int, Int)> = [(1, 2), (2, 1), (4, 3), (2, 0)]
  expect refused(5, :fixed_ends, ends) fails ConflictingPairs { pairs: pairs_of([(4, 3)]) }
  expect refused(5, :any_ends, ends) fails ConflictingPairs { pairs: pairs_of([(2, 1), (1, 2)]) }
}

test "the first pair that names no item is refused before anything else" {
  shape = each(Shape.all)
  expect refused(5, shape, [(2, 2), (1, 5), (-1, 3)]) fails NoSuchItem {
    pair: Pair { earlier: 1, later: 5 },
  }

  expect refused(0, shape, [(0, 0)]) fails NoSuchItem { pair: Pair { earlier: 0, later: 0 } }
}
