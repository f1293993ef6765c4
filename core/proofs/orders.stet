// Lemmas on which orders keep some pairs.

import ../precedence { Pair }
import ../rules {
  are_pairs_within, can_be_kept, comes_before, is_first_fixed, is_last_fixed, is_order, is_pair,
  is_ready, is_tour, keeps, place_of, ring_keeps, turned,
}
import ../shapes { Shape }
import ./rings

// No pair puts one of `from` before one of `to`.
pub spec fn no_pair_leads(pairs: [Pair], from: [Int], to: [Int]) -> Bool {
  every a in from {
    every b in to { not is_pair(pairs, a, b) }
  }
}

pub proof fn keeping_a_join(a: [Int], b: [Int], pairs: [Pair]) {
  claim keeps(a + b, pairs) == (keeps(a, pairs) and keeps(b, pairs) and no_pair_leads(pairs, b, a))
}

pub proof fn keeping_three_parts(a: [Int], b: [Int], c: [Int], pairs: [Pair]) {
  claim keeps(a + b + c, pairs)
    == (keeps(a, pairs)
      and keeps(b, pairs)
      and keeps(c, pairs)
      and no_pair_leads(pairs, b, a)
      and no_pair_leads(pairs, c, a)
      and no_pair_leads(pairs, c, b))
}

// Two neighboring parts of an order can be swapped unless a pair leads from one to the other.
pub proof fn swapping_parts(head: [Int], a: [Int], b: [Int], tail: [Int], pairs: [Pair]) {
  require keeps(head + a + b + tail, pairs)
  claim keeps(head + b + a + tail, pairs) == no_pair_leads(pairs, a, b)
  claim no_pair_leads(pairs, b, a)
}

// Of any of an order's items, the one that it lists first waits for none of the others.
pub proof fn one_is_ready(order: [Int], pairs: [Pair], left: [Int]) {
  require keeps(order, pairs), left.size > 0, every item in left { order.has(item) }
  decreases order.size
  claim any item in left { is_ready(pairs, left, item) }

  if not left.has(order[0]) { one_is_ready(order[1..], pairs, left) }
}

// Each item of an order has one place.
pub proof fn places_of_an_order(order: [Int], size: Int) {
  require size >= 0, is_order(order, size)
  claim order.size == size
  claim every item in 0..size {
    0 <= place_of(order, item) < size and order[place_of(order, item)] == item
  }

  claim every at in 0..size { 0 <= order[at] < size and place_of(order, order[at]) == at }
}

// `keeps` means that each pair's earlier item is listed ahead of its later one.
pub proof fn keeping_by_places(order: [Int], size: Int, pairs: [Pair]) {
  require size >= 0, is_order(order, size), are_pairs_within(pairs, 0, size)
  claim keeps(order, pairs) == every pair in pairs { comes_before(order, pair.earlier, pair.later) }

  places_of_an_order(order, size)
}

pub proof fn a_tour_keeps_them(order: [Int], size: Int, shape: Shape, pairs: [Pair]) {
  require is_tour(order, size, shape), keeps(order, pairs), size <= 1 << 48
  claim can_be_kept(pairs, size, shape)
}

// The items from the lowest rank to the highest.
pub spec fn by_rank(ranks: [Int]) -> [Int] { ranked(ranks, ranks.size) }

spec fn ranked(ranks: [Int], end: Int) -> [Int] {
  require 0 <= end <= ranks.size
  decreases end

  if end == 0 { return [] }
  order = ranked(ranks, end - 1)
  at = order.find_where(item => rank_of(ranks, item) > ranks[end - 1]) else order.size
  order[..at] + [end - 1] + order[at..]
}

spec fn rank_of(ranks: [Int], item: Int) -> Int {
  if 0 <= item < ranks.size { ranks[item] } else { 0 }
}

proof fn ranking_sorts(ranks: [Int], end: Int) {
  require 0 <= end <= ranks.size
  decreases end

  spec order = ranked(ranks, end)
  claim is_order(order, end)
  claim every at in 0..order.size {
    every ahead in 0..at { rank_of(ranks, order[ahead]) <= rank_of(ranks, order[at]) }
  }

  if end > 0 { ranking_sorts(ranks, end - 1) }
}

pub proof fn lower_ranks_come_first(ranks: [Int]) {
  spec order = by_rank(ranks)
  claim is_order(order, ranks.size)
  claim every a in 0..ranks.size {
    every b in 0..ranks.size {
      if ranks[a] < ranks[b] { comes_before(order, a, b) }
    }
  }

  ranking_sorts(ranks, ranks.size)
}

pub proof fn close_ranks_are_neighbors(ranks: [Int], a: Int, b: Int) {
  require 0 <= a < ranks.size, 0 <= b < ranks.size, ranks[a] < ranks[b]
  require every item in 0..ranks.size {
    item == a or item == b or ranks[item] < ranks[a] or ranks[item] > ranks[b]
  }

  spec order = by_rank(ranks)
  claim any at in 1..order.size { order[at - 1] == a and order[at] == b }

  lower_ranks_come_first(ranks)
  at = place_of(order, a) + 1
  prove not comes_before(order, order[at], a) and not comes_before(order, b, order[at])
}

pub proof fn ranks_make_a_tour(ranks: [Int], shape: Shape, pairs: [Pair]) {
  spec size = ranks.size

  require are_pairs_within(pairs, 0, size),
    every pair in pairs { ranks[pair.earlier] < ranks[pair.later] }
  require if is_first_fixed(shape) {
    every item in 1..size { ranks[0] < ranks[item] }
  }

  require if is_last_fixed(shape) {
    every item in 0..size - 1 { ranks[item] < ranks[size - 1] }
  }

  claim is_tour(by_rank(ranks), size, shape) and keeps(by_rank(ranks), pairs)

  order = by_rank(ranks)
  lower_ranks_come_first(ranks)
  places_of_an_order(order, size)
}

pub proof fn reading_a_tour(ring: [Int], pairs: [Pair]) {
  require ring.size > 0, ring[0] == 0
  claim ring_keeps(ring, pairs) == keeps(ring, pairs)
}

pub proof fn reading_from_first(a: [Int], b: [Int], pairs: [Pair]) {
  require not a.has(0)
  claim ring_keeps(a + [0] + b, pairs) == keeps([0] + b + a, pairs)
}

// Whether a ring keeps the pairs doesn't depend on where its list starts.
pub proof fn keeping_ignores_the_start(a: [Int], b: [Int], pairs: [Pair]) {
  require (a + b).count_of(0) == 1
  claim ring_keeps(a + b, pairs) == ring_keeps(b + a, pairs)

  if a.has(0) { zero_is_in_first(a, b, pairs) } else { zero_is_in_first(b, a, pairs) }
}

proof fn zero_is_in_first(a: [Int], b: [Int], pairs: [Pair]) {
  require a.has(0), not b.has(0)
  claim ring_keeps(a + b, pairs) == ring_keeps(b + a, pairs)

  at = a.find(0) else 0
  reading_from_first(a[..at], a[at + 1..] + b, pairs)
  reading_from_first(b + a[..at], a[at + 1..], pairs)
}

pub proof fn turning_keeps_the_pairs(ring: [Int], turn: Int, pairs: [Pair]) {
  require is_order(ring, ring.size), 0 <= turn <= ring.size, ring.size > 0
  claim ring_keeps(turned(ring, turn), pairs) == ring_keeps(ring, pairs)

  rings.counts_of_an_order(ring, ring.size)
  keeping_ignores_the_start(ring[..turn], ring[turn..], pairs)
}
