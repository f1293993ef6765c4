// Why the rings that a search may start from visit every node once and keep the pairs, even if they
// aren't worked out.

part of start

pub proof fn nearest_ring_is_an_order(table: [List<Int>], pairs: [Pair], given: [Int]) {
  require given.size > 0, keeps(given, pairs)

  spec ring = nearest_ring(table, pairs, given)
  claim is_permutation(ring, given) and keeps(ring, pairs)

  nearness_keeps_the_nodes(table, pairs, given[0], given[1..])
}

proof fn nearness_keeps_the_nodes(table: [List<Int>], pairs: [Pair], from: Int, left: [Int]) {
  decreases left.size
  claim is_permutation(by_nearness(table, pairs, from, left), left)

  if left.size > 0 {
    at = nearest_place(table, pairs, from, left, left.size)
    rest = left.with_item_at(at, left[0])[1..]
    nearness_keeps_the_nodes(table, pairs, left[at], rest)
  }
}

pub proof fn insertion_keeps_the_nodes(table: [List<Int>], pairs: [Pair], given: [Int], end: Int) {
  require 1 <= end <= given.size, keeps(given, pairs)
  decreases end

  spec ring = by_insertion(table, :round_trip, pairs, given, end)
  claim is_permutation(ring, given[..end]) and ring[0] == given[0]
  claim keeps(ring, pairs)

  if end > 1 { insertion_keeps_the_nodes(table, pairs, given, end - 1) }
}
