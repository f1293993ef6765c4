// Why the rings that a search may start from visit every node once and keep the pairs, even if they
// aren't worked out.

part of start

pub proof fn both_are_orders(table: [List<Int>], pairs: [Pair], given: [Int]) {
  require is_given(given, pairs, table.size)
  claim is_given(nearest_ring(table, pairs, given), pairs, table.size)
  claim is_given(insertion_ring(table, pairs, given), pairs, table.size)

  nearness_keeps_the_nodes(table, pairs, 0, given[1..])
  nearness_keeps_the_pairs(table, pairs, given, 0, given[1..])
  orders.keeping_a_join([0], by_nearness(table, pairs, 0, given[1..]), pairs)
  prove given == [0] + given[1..]
  insertion_keeps_the_nodes(table, pairs, given, given.size)
}

proof fn nearness_keeps_the_nodes(table: [List<Int>], pairs: [Pair], from: Int, left: [Int]) {
  decreases left.size
  claim is_permutation(by_nearness(table, pairs, from, left), left)

  if left.size > 0 {
    at = nearest_place(table, pairs, from, left, left.size)
    rest = left.with_item_at(at, left[0])[1..]
    nearness_keeps_the_nodes(table, pairs, left[at], rest)
  }
}

proof fn nearness_keeps_the_pairs(
  table: [List<Int>],
  pairs: [Pair],
  given: [Int],
  from: Int,
  left: [Int],
) {
  require keeps(given, pairs), every node in left { given.has(node) }
  decreases left.size
  claim keeps(by_nearness(table, pairs, from, left), pairs)

  if left.size > 0 {
    orders.one_is_ready(given, pairs, left)
    at = nearest_place(table, pairs, from, left, left.size)
    rest = left.with_item_at(at, left[0])[1..]
    nearness_keeps_the_pairs(table, pairs, given, left[at], rest)
    nearness_keeps_the_nodes(table, pairs, left[at], rest)
  }
}

proof fn insertion_keeps_the_nodes(table: [List<Int>], pairs: [Pair], given: [Int], end: Int) {
  require 1 <= end <= given.size, keeps(given, pairs)
  decreases end

  spec ring = by_insertion(table, :round_trip, pairs, given, end)
  claim is_permutation(ring, given[..end]) and ring[0] == given[0]
  claim keeps(ring, pairs)

  if end > 1 { insertion_keeps_the_nodes(table, pairs, given, end - 1) }
}
