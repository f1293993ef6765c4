// Why the ring that a solver returns stands for a tour that has the plan's claims.

part of planner

// The ring costs no more than any of the three that a search may start from.
spec fn beats_the_starts(table: [List<Int>], pairs: [Pair], given: [Int], ring: [Int]) -> Bool {
  given.size > 0
    and ring_cost(table, ring) <= ring_cost(table, given)
    and ring_cost(table, ring) <= ring_cost(table, start.nearest_ring(table, pairs, given))
    and ring_cost(table, ring) <= ring_cost(table, start.insertion_ring(table, pairs, given))
}

// An exact answer has no start, but is no worse than any ring that a search may start from.
proof fn cheapest_ring_beats_the_starts(nodes: Problem, ring: [Int]) {
  spec table = nodes.table
  spec pairs = nodes.pairs

  require start.is_given(nodes.given, pairs, table.size), table.size <= held_karp.max_nodes
  require ring_cost(table, ring) == held_karp.least_ring_cost(table, pairs)

  claim beats_the_starts(table, pairs, nodes.given, ring)

  // Each of the three is a ring that keeps the pairs, so none is cheaper.
  start.both_are_orders(table, pairs, nodes.given)
  held_karp.no_ring_is_cheaper(table, pairs, nodes.given)
  held_karp.no_ring_is_cheaper(table, pairs, start.nearest_ring(table, pairs, nodes.given))
  held_karp.no_ring_is_cheaper(table, pairs, start.insertion_ring(table, pairs, nodes.given))
}

proof fn cheapest_ring_beats_every_tour(nodes: Problem, items: Problem, shape: Shape, ring: [Int]) {
  spec size = items.table.size

  require nodes.stands_for(items, shape), nodes.table.size <= held_karp.max_nodes
  require ring_cost(nodes.table, ring) == held_karp.least_ring_cost(nodes.table, nodes.pairs)

  claim every other: List<Int> {
    if is_tour(other, size, shape) and keeps(other, items.pairs) {
      ring_cost(nodes.table, ring) <= tour_cost(items.table, other, shape)
    }
  } by {
    // Any other tour is a ring of the same cost, which can't beat this one.
    shapes.tour_is_a_ring(nodes.table, items.table, shape, other)
    shapes.pairs_are_kept_alike(
      nodes.pairs,
      items.pairs,
      size,
      shape,
      shapes.ring_for(other, shape),
    )
    held_karp.no_ring_is_cheaper(nodes.table, nodes.pairs, shapes.ring_for(other, shape))
  }
}

// What either solver claims of its ring holds of the order that the ring stands for.
proof fn solved_ring_is_a_plan(
  nodes: Problem,
  items: Problem,
  shape: Shape,
  ring: [Int],
  is_exact: Bool,
) {
  spec table = items.table

  require nodes.stands_for(items, shape), start.is_given(ring, nodes.pairs, nodes.table.size)
  require if is_exact {
    nodes.table.size <= held_karp.max_nodes
      and ring_cost(nodes.table, ring) == held_karp.least_ring_cost(nodes.table, nodes.pairs)
  } else {
    beats_the_starts(nodes.table, nodes.pairs, nodes.given, ring)
      and or_opt.is_settled(nodes.table, nodes.pairs, ring)
  }

  spec order = shapes.order_for(ring, shape, table.size)
  spec total = tour_cost(table, order, shape)
  claim is_tour(order, table.size, shape) and keeps(order, items.pairs)
  claim total == ring_cost(nodes.table, ring) <= ring_cost(nodes.table, nodes.given)
  claim total <= tour_cost(table, nearest_item_order(table, shape, items.pairs, items.given), shape)
  claim total <= tour_cost(table, insertion_order(table, shape, items.pairs, items.given), shape)
  claim if is_exact {
    is_optimal(table, order, shape, items.pairs)
  } else {
    is_locally_optimal(table, order, shape, items.pairs)
  }

  shapes.ring_is_a_tour(nodes.table, table, shape, ring)
  shapes.pairs_are_kept_alike(nodes.pairs, items.pairs, table.size, shape, ring)
  shapes.nearest_order_is_kept(nodes, items, shape)
  shapes.insertion_order_is_kept(nodes, items, shape)
  if is_exact {
    cheapest_ring_beats_the_starts(nodes, ring)
    cheapest_ring_beats_every_tour(nodes, items, shape, ring)
  } else {
    shapes.settled_ring_is_locally_optimal(nodes, items, shape, ring)
  }
}
