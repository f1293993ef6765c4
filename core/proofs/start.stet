// Why the rings that a search may start from visit every node once, even if they aren't worked out.

part of start

pub proof fn nearest_ring_is_an_order(table: [List<Int>]) {
  require table.size > 0
  claim is_order(nearest_ring(table), table.size)

  nearness_keeps_the_nodes(table, 0, range_list(1, table.size))
  prove range_list(0, table.size) == [0] + range_list(1, table.size)
}

proof fn nearness_keeps_the_nodes(table: [List<Int>], from: Int, left: [Int]) {
  decreases left.size
  claim is_permutation(by_nearness(table, from, left), left)

  if left.size > 0 {
    at = nearest_place(table, from, left)
    rest = left.with_item_at(at, left[0])[1..]
    nearness_keeps_the_nodes(table, left[at], rest)
  }
}

pub proof fn insertion_keeps_the_nodes(table: [List<Int>], end: Int) {
  require end >= 1
  decreases end
  claim is_order(by_insertion(table, :round_trip, end), end)
  claim by_insertion(table, :round_trip, end)[0] == 0

  if end > 1 { insertion_keeps_the_nodes(table, end - 1) }
}
