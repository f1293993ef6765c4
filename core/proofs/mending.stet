// Why taking the lowest item that may come next mends an order, and why a refusal has no pair to
// spare.

part of mending

// No pair would be refused alone.
spec fn are_possible(pairs: [Pair], size: Int, shape: Shape) -> Bool {
  are_pairs_within(pairs, 0, size) and every pair in pairs {
    pair.earlier != pair.later
      and not (is_first_fixed(shape) and pair.later == 0)
      and not (is_last_fixed(shape) and pair.earlier == size - 1)
  }
}

// Each lower item than `next` is done, or waits for one that isn't.
spec fn is_lowest(next: Int, done: [Int], pairs: [Pair]) -> Bool {
  opaque
  every item in 0..next {
    done.has(item) or any pair in pairs { pair.later == item and not done.has(pair.earlier) }
  }
}

spec fn is_lowest_first(order: [Int], pairs: [Pair]) -> Bool {
  every at in 0..order.size { is_lowest(order[at], order[..at], pairs) }
}

spec fn is_rising(items: [Int]) -> Bool {
  every at in 0..items.size {
    every ahead in 0..at { items[ahead] < items[at] }
  }
}

// The order so far has always taken the lowest item that could come next.
spec fn is_progress(order: [Int], left: [Int], size: Int, pairs: [Pair]) -> Bool {
  opaque
  size >= 0
    and is_order(order + left, size)
    and is_rising(left)
    and keeps(order, pairs)
    and orders.no_pair_leads(pairs, left, order)
    and is_lowest_first(order, pairs)
}

proof fn one_more_is_progress(order: [Int], left: [Int], at: Int, size: Int, pairs: [Pair]) {
  require is_progress(order, left, size, pairs),
    0 <= at < left.size,
    is_ready(pairs, left, left[at])
  require every ahead in 0..at { not is_ready(pairs, left, left[ahead]) }
  claim is_progress(order + [left[at]], left.without(at), size, pairs)
  claim is_permutation([left[at]] + left.without(at), left) and left.count_of(left[at]) == 1

  next = left[at]
  prove every other in left { not order.has(other) }

  prove is_lowest(next, order, pairs)
  prove is_order(order + [next] + left.without(at), size)
}

proof fn lowest_first_is_mended(order: [Int], size: Int, shape: Shape, pairs: [Pair]) {
  require is_progress(order, [], size, pairs), are_possible(pairs, size, shape), size <= 1 << 48
  claim is_mended(order, size, shape, pairs) and can_be_kept(pairs, size, shape)

  ends_stay_put(order, size, shape, pairs)
  prove every other: List<Int> {
    if is_tour(other, size, shape) and keeps(other, pairs) { is_no_later(order, other) }
  } by {
    no_order_is_earlier(order, other, size, pairs)
  }
}

proof fn ends_stay_put(order: [Int], size: Int, shape: Shape, pairs: [Pair]) {
  require size >= 0, is_order(order, size), keeps(order, pairs), is_lowest_first(order, pairs)
  require are_possible(pairs, size, shape)
  claim is_tour(order, size, shape)

  last = place_of(order, size - 1)
  if size > 0 and is_last_fixed(shape) and last < size - 1 {
    // The item after it would be lower, and have nothing else to wait for.
    lower_item_waits(order, order, size, pairs, last, last + 1)
  }
}

// If another order starts in the same way, but has a lower item after that, it has to list the item
// that this one waits for in between.
proof fn lower_item_waits(
  order: [Int],
  other: [Int],
  size: Int,
  pairs: [Pair],
  at: Int,
  place: Int,
) {
  require size >= 0, is_order(other, size), keeps(other, pairs), are_pairs_within(pairs, 0, size)
  require is_lowest_first(order, pairs), 0 <= at < order.size, at <= place < other.size
  require order[..at] == other[..at]
  claim if other[place] < order[at] {
    any between in at..place { is_pair(pairs, other[between], other[place]) }
  }

  orders.keeping_by_places(other, size, pairs)
  prove is_lowest(order[at], other[..at], pairs)
}

proof fn no_order_is_earlier(order: [Int], other: [Int], size: Int, pairs: [Pair]) {
  require size >= 0, is_order(other, size), keeps(other, pairs), are_pairs_within(pairs, 0, size)
  require is_lowest_first(order, pairs)
  claim is_no_later(order, other)

  prove every at in 0..min(order.size, other.size) {
    if order[..at] == other[..at] { order[at] <= other[at] }
  } by {
    lower_item_waits(order, other, size, pairs, at, at)
  }
}

proof fn one_pair_conflicts(pair: Pair, pairs: [Pair], size: Int, shape: Shape) {
  require pairs.has(pair), are_pairs_within(pairs, 0, size), size <= 1 << 48
  require not are_possible([pair], size, shape)
  claim is_conflict([pair], pairs, size, shape) and not can_be_kept(pairs, size, shape)

  prove every order: List<Int> {
    if is_tour(order, size, shape) { not keeps(order, [pair]) }
  } by {
    orders.places_of_an_order(order, size)
    orders.keeping_by_places(order, size, [pair])
  }

  prove not can_be_kept([pair], size, shape)

  more_pairs_conflict_too([pair], pairs, size, shape)
  orders.a_tour_keeps_them(range_list(0, size), size, shape, [pair].without(0))
}

proof fn more_pairs_conflict_too(told: [Pair], pairs: [Pair], size: Int, shape: Shape) {
  require not can_be_kept(told, size, shape), every pair in told { pairs.has(pair) }
  claim not can_be_kept(pairs, size, shape)
}

// Each item is paired ahead of the next, and none is there twice.
spec fn is_chain(chain: [Int], pairs: [Pair]) -> Bool {
  (every at in 1..chain.size { is_pair(pairs, chain[at - 1], chain[at]) })
    and every at in 0..chain.size {
      every ahead in 0..at { chain[ahead] != chain[at] }
    }
}

proof fn a_chain_is_short(chain: [Int], items: [Int], pairs: [Pair]) {
  require is_chain(chain, pairs), every item in chain { items.has(item) }
  claim chain.size <= items.size

  pigeonhole_in_range(chain, item => place_of(items, item), 0, items.size)
}

// Each pair leads to the next, the last leads to the first, and no item starts two of them.
spec fn is_circle(circle: [Pair]) -> Bool {
  circle.size > 0
    and circle[circle.size - 1].later == circle[0].earlier
    and (every at in 1..circle.size { circle[at - 1].later == circle[at].earlier })
    and every at in 0..circle.size {
      every ahead in 0..at { circle[ahead].earlier != circle[at].earlier }
    }
}

proof fn a_circle_conflicts(circle: [Pair], pairs: [Pair], size: Int, shape: Shape) {
  require is_circle(circle), every pair in circle { pairs.has(pair) }
  require are_possible(pairs, size, shape), size <= 1 << 48
  claim is_conflict(circle, pairs, size, shape) and not can_be_kept(pairs, size, shape)

  prove every order: List<Int> {
    if is_tour(order, size, shape) { not keeps(order, circle) }
  } by {
    no_order_keeps_a_circle(order, size, circle)
  }

  more_pairs_conflict_too(circle, pairs, size, shape)
  prove every cut in 0..circle.size { can_be_kept(circle.without(cut), size, shape) } by {
    a_cut_circle_can_be_kept(circle, cut, size, shape)
  }
}

proof fn no_order_keeps_a_circle(order: [Int], size: Int, circle: [Pair]) {
  require is_circle(circle), size >= 0, is_order(order, size), are_pairs_within(circle, 0, size)
  claim not keeps(order, circle)

  orders.keeping_by_places(order, size, circle)
  if keeps(order, circle) {
    prove every at in 0..circle.size {
      place_of(order, circle[0].earlier) < place_of(order, circle[at].later)
    }
  }
}

// Ranks the circle's items from just after the cut, and the fixed ends outside of them.
spec fn rank_around(circle: [Pair], cut: Int, size: Int, shape: Shape, item: Int) -> Int {
  if item == 0 and is_first_fixed(shape) { return -1 }
  if item == size - 1 and is_last_fixed(shape) { return circle.size }
  at = circle.find_where(pair => pair.earlier == item) else return 0
  if at > cut { at - cut - 1 } else { at - cut - 1 + circle.size }
}

proof fn a_cut_circle_can_be_kept(circle: [Pair], cut: Int, size: Int, shape: Shape) {
  require is_circle(circle),
    are_possible(circle, size, shape),
    0 <= cut < circle.size,
    size <= 1 << 48
  claim can_be_kept(circle.without(cut), size, shape)

  ranks = range_list(0, size).map(item => rank_around(circle, cut, size, shape, item))
  prove every at in 0..circle.size {
    ranks[circle[at].earlier] == if at > cut { at - cut - 1 } else { at - cut - 1 + circle.size }
  }

  orders.ranks_make_a_tour(ranks, shape, circle.without(cut))
}
