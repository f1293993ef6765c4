// Why Held-Karp is exact. The code is proved to reach the value of its recurrence, and
// `no_ring_is_cheaper` proves that no order beats that value.

part of held_karp

spec fn is_in(set: NodeSet, node: Int) -> Bool { 1 <= node < max_nodes and has(set, node) }

spec fn may_come_next(pairs: [Pair], left: NodeSet, node: Int) -> Bool {
  is_in(left, node) and not is_waiting(pairs, left, node)
}

spec fn is_waiting(pairs: [Pair], left: NodeSet, node: Int) -> Bool {
  opaque
  any pair in pairs { pair.later == node and is_in(left, pair.earlier) }
}

spec fn are_ready(pairs: [Pair], left: NodeSet, ready: NodeSet) -> Bool {
  every node in 1..max_nodes { is_in(ready, node) == may_come_next(pairs, left, node) }
}

spec fn are_the_same(distinct: [Pair], pairs: [Pair]) -> Bool {
  opaque
  are_pairs_within(distinct, 1, max_nodes)
    and (every pair in distinct { pairs.has(pair) })
    and every pair in pairs { distinct.has(pair) }
}

// The ring so far keeps the pairs, and none of its nodes waits for one that's left.
spec fn may_go_on(ring: [Int], left: NodeSet, pairs: [Pair]) -> Bool {
  opaque
  keeps(ring, pairs) and every pair in pairs {
    if ring.has(pair.later) { pair.earlier != 0 and not is_in(left, pair.earlier) }
  }
}

proof fn a_step_keeps_the_pairs(ring: [Int], left: NodeSet, pairs: [Pair], next: Node) {
  require may_go_on(ring, left, pairs),
    may_come_next(pairs, left, next),
    are_pairs_within(pairs, 1, max_nodes)
  claim may_go_on(ring + [next], without(left, next), pairs)
}

// The pairs run in no circle, so some node may come next as long as any is left.
proof fn none_is_left(pairs: [Pair], left: NodeSet, size: Int) {
  require are_pairs_within(pairs, 1, size), can_be_kept(pairs, size, :round_trip)
  require every node in 1..size { not may_come_next(pairs, left, node) }
  claim every node in 1..size { not is_in(left, node) }

  nodes = range_list(0, size).filter(node => is_in(left, node))
  prove every node in 0..size { nodes.has(node) == is_in(left, node) }
  prove every node in nodes { not is_ready(pairs, nodes, node) }
  prove every order: List<Int> {
    if is_tour(order, size, :round_trip) and keeps(order, pairs) { nodes.size == 0 }
  } by {
    if nodes.size > 0 { orders.one_is_ready(order, pairs, nodes) }
  }
}

spec fn all_nodes(size: Int) -> NodeSet {
  if 1 <= size <= max_nodes { NodeSet((1 << (size - 1)) - 1) } else { 0 }
}

proof fn has_all_nodes(size: Int) {
  require 1 <= size <= max_nodes
  claim every node in 1..max_nodes { is_in(all_nodes(size), node) == (node < size) }
}

proof fn removal(set: NodeSet, node: Node) {
  require is_in(set, node)
  claim without(set, node) < set
  claim every other in 1..max_nodes {
    is_in(without(set, node), other) == (is_in(set, other) and other != node)
  }
}

proof fn exclusion(set: NodeSet, node: Node) {
  claim every other in 1..max_nodes {
    is_in(without(set, node), other) == (is_in(set, other) and other != node)
  }
}

// The cheapest way to finish whose next node is below `end`, or none if no such node may come next.
spec fn least_by_way_of(
  table: [List<Int>],
  pairs: [Pair],
  left: NodeSet,
  from: Int,
  end: Int,
) -> Int? {
  decreases (left, max(end, 0))

  if end <= 1 { return none }
  next = end - 1
  earlier = least_by_way_of(table, pairs, left, from, next)
  if not may_come_next(pairs, left, next) { return earlier }
  rest = least_by_way_of(table, pairs, without(left, next), next, table.size)
    else leg_cost(table, next, 0)
  total = leg_cost(table, from, next) + rest
  min(total, earlier else total)
}

spec fn least_to_finish(table: [List<Int>], pairs: [Pair], left: NodeSet, from: Int) -> Int {
  least_by_way_of(table, pairs, left, from, table.size) else leg_cost(table, from, 0)
}

pub spec fn least_ring_cost(table: [List<Int>], pairs: [Pair]) -> Int {
  least_to_finish(table, pairs, all_nodes(table.size), 0)
}

spec fn is_solved_up_to(
  table: [List<Int>],
  pairs: [Pair],
  left: NodeSet,
  row: [Total],
  end: Int,
) -> Bool {
  end <= row.size and every from in 0..end {
    is_in(left, from)
      or (row[from] == least_to_finish(table, pairs, left, from)
        and is_sum_of_legs(row[from], left + 1))
  }
}

spec fn is_solved(table: [List<Int>], pairs: [Pair], rows: [List<Total>]) -> Bool {
  rows.size <= 1 << (max_nodes - 1) and every left in 0..rows.size {
    is_solved_up_to(table, pairs, NodeSet(left), rows[left], table.size)
  }
}

// The step has the cost that it says, and goes to node 0 only if no node below `end` may come
// next.
spec fn is_step(
  table: [List<Int>],
  pairs: [Pair],
  left: NodeSet,
  from: Int,
  step: Step,
  end: Int,
) -> Bool {
  if step.next == 0 {
    step.total == leg_cost(table, from, 0)
      and every node in 1..end { not may_come_next(pairs, left, node) }
  } else {
    step.next < end
      and may_come_next(pairs, left, step.next)
      and step.total
        == leg_cost(table, from, step.next)
          + least_to_finish(table, pairs, without(left, step.next), step.next)
  }
}

proof fn no_step_is_cheaper(
  table: [List<Int>],
  pairs: [Pair],
  left: NodeSet,
  from: Int,
  next: Node,
  end: Int,
) {
  require may_come_next(pairs, left, next), next < end
  decreases end
  claim least_by_way_of(table, pairs, left, from, end) is some(least)
    and least
      <= leg_cost(table, from, next) + least_to_finish(table, pairs, without(left, next), next)

  if next < end - 1 { no_step_is_cheaper(table, pairs, left, from, next, end - 1) }
}

proof fn no_step_is_left(table: [List<Int>], pairs: [Pair], left: NodeSet, from: Int, end: Int) {
  require every node in 1..end { not may_come_next(pairs, left, node) }
  claim least_by_way_of(table, pairs, left, from, end) is none

  if end > 1 { no_step_is_left(table, pairs, left, from, end - 1) }
}

// `rest` is any order of the nodes in `left` that keeps the pairs.
proof fn no_finish_is_cheaper(
  table: [List<Int>],
  pairs: [Pair],
  left: NodeSet,
  from: Int,
  rest: [Int],
) {
  require table.size <= max_nodes, every node in rest { 1 <= node < table.size }
  require every node in 1..table.size { rest.count_of(node) == Int(is_in(left, node)) }
  require keeps(rest, pairs), are_pairs_within(pairs, 1, table.size)
  decreases rest.size
  claim least_to_finish(table, pairs, left, from) <= path_cost(table, [from] + rest + [0])

  rings.cost_of_join(table, [from], rest + [0])
  if rest.size == 0 {
    no_step_is_left(table, pairs, left, from, table.size)
  } else {
    next = rest[0]

    no_step_is_cheaper(table, pairs, left, from, next, table.size)
    no_finish_is_cheaper(table, pairs, without(left, next), next, rest[1..])
  }
}

pub proof fn no_ring_is_cheaper(table: [List<Int>], pairs: [Pair], ring: [Int]) {
  require 1 <= table.size <= max_nodes, is_order(ring, table.size), ring.size > 0, ring[0] == 0
  require keeps(ring, pairs), are_pairs_within(pairs, 1, table.size)
  claim least_ring_cost(table, pairs) <= ring_cost(table, ring)

  rings.counts_of_an_order(ring, table.size)
  has_all_nodes(table.size)
  no_finish_is_cheaper(table, pairs, all_nodes(table.size), 0, ring[1..])
}
