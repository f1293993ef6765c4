import random
import ./samples { kept_orders, pairs_of, positions, random_pairs }

test "with no pairs, the given order stays" {
  size = each(0, 1, 5)
  expect mend(size, each(Shape.all), []) == positions(size)
}

test "an item is put off only until those that it waits for have come" {
  expect mend(5, each(Shape.all), pairs_of([(3, 1)])) == [0, 2, 3, 1, 4]
}

test "the mended order is the first that keeps the pairs" (seed: u64) {
  size = each(2, 5)
  shape = each(Shape.all)
  pairs = random_pairs(size, shape, seed)
  expect kept_orders(size, shape, pairs).first() == mend(size, shape, pairs)
}

test "a circle is told without the pairs that lead into it or out of it" {
  expect mend(5, :any_ends, pairs_of([
    (2, 0),
    (4, 2),
    (2, 3),
    (3, 1),
    (1, 2),
    (2, 3),
  ])) fails ConflictingPairs { pairs: pairs_of([(2, 3), (3, 1), (1, 2)]) }
}

test "pairs are refused just when no order keeps them, with none to spare" (seed: u64) {
  size = each(2, 5)
  shape = each(Shape.all)

  // Pairs that fit one order each tend to make circles together, and the last may be anything.
  var rng = random.new(seed)
  var pairs = random_pairs(size, shape, seed) + random_pairs(size, shape, seed +% 1)
  if each(false, true) {
    pairs.push(Pair { earlier: rng.below(size), later: rng.below(size) })
  }

  order = mend(size, shape, pairs) catch ConflictingPairs(conflict) {
    told = conflict.pairs
    expect told.all(pair => pairs.has(pair)) and kept_orders(size, shape, told).is_empty()
    for at in 0..told.size {
      expect not kept_orders(size, shape, told[..at] + told[at + 1..]).is_empty()
    }

    return
  }

  expect kept_orders(size, shape, pairs).first() == order
}

test "any position outside the items is refused" {
  outside = each(Int.min_value(), -1, 3, Int.max_value())
  pair = each(Pair { earlier: outside, later: 1 }, Pair { earlier: 1, later: outside })
  expect mend(3, :any_ends, [pair]) fails NoSuchItem { pair }
}

test "each refusal has a plain message" {
  expect "{NoSuchItem { pair: Pair { earlier: 1, later: 5 } }}"
    == "the pair 1 before 5 names a position that no item has"
  expect "{ConflictingPairs { pairs: pairs_of([(1, 2), (2, 1)]) }}"
    == "no order of this shape can have 1 before 2 and 2 before 1"
}
