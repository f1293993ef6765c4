// Why the usable legs are the right ones to ask about: each tour takes only those, and each of
// them is taken by some tour.

import ../precedence { Pair }
import ../rules {
  is_first_fixed, is_last_fixed, is_needed, is_taken, is_tour, is_usable, keeps, takes_leg,
}
import ../shapes { Shape }

pub proof fn tours_take_only_usable_legs(
  order: [Int],
  size: Int,
  shape: Shape,
  from: Int,
  to: Int,
) {
  require is_tour(order, size, shape), takes_leg(order, shape, from, to)
  claim is_usable(from, to, size, shape)
}

pub proof fn kept_tours_take_only_needed_legs(
  order: [Int],
  size: Int,
  shape: Shape,
  pairs: [Pair],
) {
  require is_tour(order, size, shape), keeps(order, pairs), size <= 1 << 48
  claim every from in 0..size {
    every to in 0..size {
      if takes_leg(order, shape, from, to) { is_needed(from, to, size, shape, pairs) }
    }
  }
}

pub proof fn a_tour_takes_it(
  order: [Int],
  size: Int,
  shape: Shape,
  pairs: [Pair],
  from: Int,
  to: Int,
) {
  require is_tour(order, size, shape),
    keeps(order, pairs),
    takes_leg(order, shape, from, to),
    size <= 1 << 48
  claim is_taken(from, to, size, shape, pairs)
}

pub proof fn some_tour_takes_each_usable_leg(size: Int, shape: Shape, from: Int, to: Int) {
  require is_usable(from, to, size, shape)

  spec order = tour_taking(size, shape, from, to)
  claim is_tour(order, size, shape) and takes_leg(order, shape, from, to)
}

// Brings the two items next to each other, at a place that leaves the fixed ends alone.
spec fn tour_taking(size: Int, shape: Shape, from: Int, to: Int) -> [Int] {
  require is_usable(from, to, size, shape)

  given = range_list(0, size)
  if to == 0 and shape is :round_trip { return swapped(given, from, size - 1) }
  at = if to == size - 1 and is_last_fixed(shape) {
    size - 2
  } else {
    Int(from != 0 and is_first_fixed(shape))
  }

  swapped(swapped(given, from, at), if to == at { from } else { to }, at + 1)
}

spec fn swapped(order: [Int], a: Int, b: Int) -> [Int] {
  require 0 <= a < order.size, 0 <= b < order.size
  claim is_permutation(result, order)

  order.with_item_at(a, order[b]).with_item_at(b, order[a])
}
