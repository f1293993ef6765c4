// Why solving the ring solves the tour. Each ring that starts at node 0 stands for one tour of the
// same cost, and each tour has such a ring.

part of shapes

spec fn node_count(size: Int, shape: Shape) -> Int {
  size + 1 - Int(is_first_fixed(shape)) - Int(is_last_fixed(shape))
}

// A node's number less its item's position.
spec fn offset(shape: Shape) -> Int {
  if is_first_fixed(shape) { 0 } else { 1 }
}

spec fn is_ring_row(row: [Int], item_row: [Int], shape: Shape) -> Bool {
  item_row.size >= 2
    and row.size == node_count(item_row.size, shape)
    and row[0]
      == (if shape is :round_trip {
        item_row[0]
      } else if is_last_fixed(shape) {
        item_row[item_row.size - 1]
      } else {
        0
      })
    and every to in 1..row.size { row[to] == item_row[to - offset(shape)] }
}

// What a leg between two nodes should cost. A free start is item -1, whose legs cost nothing.
spec fn node_leg(table: [List<Int>], shape: Shape, from: Int, to: Int) -> Int {
  item = from - offset(shape)
  if to != 0 { return leg_cost(table, item, to - offset(shape)) }
  if shape is :round_trip { return leg_cost(table, item, 0) }
  if is_last_fixed(shape) { leg_cost(table, item, table.size - 1) } else { 0 }
}

pub spec fn stands_for(nodes: [List<Int>], table: [List<Int>], shape: Shape) -> Bool {
  table.size >= 2 and nodes.size == node_count(table.size, shape) and every from in 0..nodes.size {
    every to in 0..nodes.size {
      leg_cost(nodes, from, to) == node_leg(table, shape, from, to)
    }
  }
}

spec fn shifted(nodes: [Int], step: Int) -> [Int] {
  claim result.size == nodes.size and every at in 0..nodes.size { result[at] == nodes[at] + step }

  nodes.map(node => node + step)
}

proof fn count_of_shifted(nodes: [Int], step: Int, node: Int) {
  claim shifted(nodes, step).count_of(node + step) == nodes.count_of(node)

  if nodes.size > 0 {
    last = nodes.size - 1
    count_of_shifted(nodes[..last], step, node)
  }
}

// The items that a ring's nodes stand for, which is all of them but a fixed last one.
spec fn items_for(ring: [Int], shape: Shape) -> [Int] {
  if is_first_fixed(shape) or ring.size == 0 { ring } else { shifted(ring[1..], -1) }
}

pub spec fn order_for(ring: [Int], shape: Shape, size: Int) -> [Int] {
  if is_last_fixed(shape) { items_for(ring, shape) + [size - 1] } else { items_for(ring, shape) }
}

pub spec fn ring_for(order: [Int], shape: Shape) -> [Int] {
  items = if is_last_fixed(shape) and order.size > 0 { order[..order.size - 1] } else { order }
  if is_first_fixed(shape) { items } else { [0] + shifted(items, 1) }
}

// The path starts at node 0, and doesn't come back to it.
spec fn leaves_node_zero(path: [Int], size: Int) -> Bool {
  path.size > 0 and path[0] == 0 and every at in 1..path.size { 1 <= path[at] < size }
}

proof fn paths_cost_the_same(nodes: [List<Int>], table: [List<Int>], shape: Shape, path: [Int]) {
  require stands_for(nodes, table, shape), leaves_node_zero(path, nodes.size)
  decreases path.size
  claim path_cost(nodes, path) == path_cost(table, items_for(path, shape))

  if path.size > 1 {
    last = path.size - 1
    paths_cost_the_same(nodes, table, shape, path[..last])
  }
}

proof fn rings_cost_the_same(nodes: [List<Int>], table: [List<Int>], shape: Shape, ring: [Int]) {
  require stands_for(nodes, table, shape),
    leaves_node_zero(ring, nodes.size),
    ring.size == nodes.size or ring.size > 1
  claim ring_cost(nodes, ring) == tour_cost(table, order_for(ring, shape, table.size), shape)

  paths_cost_the_same(nodes, table, shape, ring)
}

pub proof fn ring_is_a_tour(nodes: [List<Int>], table: [List<Int>], shape: Shape, ring: [Int]) {
  require stands_for(nodes, table, shape), is_order(ring, nodes.size), ring.size > 0, ring[0] == 0
  claim is_tour(order_for(ring, shape, table.size), table.size, shape)
  claim leaves_node_zero(ring, nodes.size)
  claim ring_cost(nodes, ring) == tour_cost(table, order_for(ring, shape, table.size), shape)

  rings.counts_of_an_order(ring, nodes.size)
  rings_cost_the_same(nodes, table, shape, ring)
  items = items_for(ring, shape)
  prove every item in 0..items.size { items.count_of(item) == 1 } by {
    count_of_shifted(ring[1..], -1, item + 1)
  }

  rings.counts_make_an_order(order_for(ring, shape, table.size), table.size)
}

// Each item's total is what the ring costs as far as that item's node.
pub spec fn are_ring_totals(totals: [i128], nodes: [List<Int>], ring: [Int], shape: Shape) -> Bool {
  totals.size == ring.size + Int(is_last_fixed(shape)) - offset(shape)
    and every at in 0..totals.size {
      totals[at] == path_cost(nodes, (ring + [0])[..at + 1 + offset(shape)])
    }
}

pub proof fn running_totals_are_the_same(
  totals: [i128],
  nodes: [List<Int>],
  table: [List<Int>],
  shape: Shape,
  ring: [Int],
) {
  require stands_for(nodes, table, shape),
    leaves_node_zero(ring, nodes.size),
    ring.size == nodes.size
  require are_ring_totals(totals, nodes, ring, shape)
  claim are_running_totals(totals, table, order_for(ring, shape, table.size))

  order = order_for(ring, shape, table.size)
  prove every at in 0..order.size { totals[at] == path_cost(table, order[..at + 1]) } by {
    end = at + 1 + offset(shape)
    if end <= ring.size {
      paths_cost_the_same(nodes, table, shape, ring[..end])
      prove items_for(ring[..end], shape) == order[..at + 1]
    } else {
      // A fixed last item is reached by closing the ring.
      rings_cost_the_same(nodes, table, shape, ring)
    }
  }
}

pub proof fn tour_is_a_ring(nodes: [List<Int>], table: [List<Int>], shape: Shape, order: [Int]) {
  require stands_for(nodes, table, shape), is_tour(order, table.size, shape)

  spec ring = ring_for(order, shape)
  claim is_order(ring, nodes.size) and ring.size > 0 and ring[0] == 0
  claim ring_cost(nodes, ring) == tour_cost(table, order, shape)
  claim order_for(ring, shape, table.size) == order
    and leaves_node_zero(ring, nodes.size)
    and ring.size == nodes.size

  rings.counts_of_an_order(order, table.size)
  items = order[..order.size - Int(is_last_fixed(shape))]
  prove order == if is_last_fixed(shape) { items + [items.size] } else { items }
  prove are_below(items, items.size)
  prove every item in 0..items.size { items.count_of(item) == 1 }
  prove every node in 0..nodes.size { ring.count_of(node) == 1 } by {
    count_of_shifted(items, 1, node - 1)
  }

  prove items_for(ring, shape) == items
  ring_is_a_tour(nodes, table, shape, ring)
}

// The pairs name items, and none leads into a fixed first one or out of a fixed last one.
pub spec fn spare_the_ends(pairs: [Pair], size: Int, shape: Shape) -> Bool {
  are_pairs_within(pairs, 0, size) and every pair in pairs {
    not (is_first_fixed(shape) and pair.later == 0)
      and not (is_last_fixed(shape) and pair.earlier == size - 1)
  }
}

pub proof fn kept_pairs_spare_the_ends(order: [Int], size: Int, shape: Shape, pairs: [Pair]) {
  require is_tour(order, size, shape), are_pairs_within(pairs, 0, size), keeps(order, pairs)
  claim spare_the_ends(pairs, size, shape) and are_below(order, size)

  orders.keeping_by_places(order, size, pairs)
}

// A pair of nodes stands for each pair of items that has no fixed end in it.
pub spec fn stand_for_pairs(links: [Pair], pairs: [Pair], size: Int, shape: Shape) -> Bool {
  count = node_count(size, shape)
  spare_the_ends(pairs, size, shape) and are_pairs_within(links, 1, count) and every a in 1..count {
    every b in 1..count {
      is_pair(links, a, b) == is_pair(pairs, a - offset(shape), b - offset(shape))
    }
  }
}

// A ring keeps its pairs just if the tour that it stands for keeps the items'.
pub proof fn pairs_are_kept_alike(
  links: [Pair],
  pairs: [Pair],
  size: Int,
  shape: Shape,
  ring: [Int],
) {
  require size >= 2,
    stand_for_pairs(links, pairs, size, shape),
    leaves_node_zero(ring, node_count(size, shape))
  claim keeps(ring, links) == keeps(order_for(ring, shape, size), pairs)
  claim ring_keeps(ring, links) == keeps(ring, links)
}

// A table of costs, with its pairs and its given order. There's one of items and one of nodes.
pub spec data Problem { table: List<List<Int>>, pairs: List<Pair>, given: List<Int> }

pub spec fn Problem.stands_for(self, items: Problem, shape: Shape) -> Bool {
  stands_for(@table, items.table, shape)
    and stand_for_pairs(@pairs, items.pairs, items.table.size, shape)
    and @given.size == @table.size
    and leaves_node_zero(@given, @table.size)
    and keeps(@given, @pairs)
    and is_order(@given, @table.size)
    and items.given == order_for(@given, shape, items.table.size)
}

// Going to the nearest node stands for going to the nearest item.
pub proof fn nearest_order_is_kept(nodes: Problem, items: Problem, shape: Shape) {
  require nodes.stands_for(items, shape)
  claim ring_cost(nodes.table, start.nearest_ring(nodes.table, nodes.pairs, nodes.given))
    == tour_cost(
      items.table,
      nearest_item_order(items.table, shape, items.pairs, items.given),
      shape,
    )

  ring = start.nearest_ring(nodes.table, nodes.pairs, nodes.given)
  others = nodes.given[1..]
  nearness_matches(nodes, items, shape, 0, others)
  rings_cost_the_same(nodes.table, items.table, shape, ring)
  if not is_first_fixed(shape) {
    // Every item is equally near to a free start, so the first one is taken.
    left = shifted(others, -1)
    same_nodes_are_ready(nodes, items, shape, others, others[0])
    prove is_ready(nodes.pairs, others, others[0])
    prove every n in 1..=left.size { nearest_place(items.table, items.pairs, -1, left, n) == 0 }
  }
}

proof fn nearness_matches(nodes: Problem, items: Problem, shape: Shape, from: Int, left: [Int]) {
  require nodes.stands_for(items, shape), 0 <= from < nodes.table.size
  require every node in left { 1 <= node < nodes.table.size }
  decreases left.size

  spec step = -offset(shape)
  spec path = by_nearness(nodes.table, nodes.pairs, from, left)
  claim every node in path { 1 <= node < nodes.table.size }
  claim shifted(path, step)
    == by_nearness(items.table, items.pairs, from + step, shifted(left, step))

  if left.size > 0 {
    at = nearest_place(nodes.table, nodes.pairs, from, left, left.size)
    same_place_is_nearest(nodes, items, shape, from, left, left.size)
    rest = left.with_item_at(at, left[0])[1..]
    nearness_matches(nodes, items, shape, left[at], rest)
  }
}

proof fn same_place_is_nearest(
  nodes: Problem,
  items: Problem,
  shape: Shape,
  from: Int,
  left: [Int],
  end: Int,
) {
  require nodes.stands_for(items, shape), 0 <= from < nodes.table.size, 0 < end <= left.size
  require every node in left { 1 <= node < nodes.table.size }
  decreases end

  spec step = -offset(shape)
  claim nearest_place(nodes.table, nodes.pairs, from, left, end)
    == nearest_place(items.table, items.pairs, from + step, shifted(left, step), end)

  if end > 1 {
    same_place_is_nearest(nodes, items, shape, from, left, end - 1)
  }
}

proof fn same_nodes_are_ready(
  nodes: Problem,
  items: Problem,
  shape: Shape,
  left: [Int],
  node: Int,
) {
  require nodes.stands_for(items, shape), 1 <= node < nodes.table.size
  require every other in left { 1 <= other < nodes.table.size }

  spec step = -offset(shape)
  claim is_ready(nodes.pairs, left, node) == is_ready(items.pairs, shifted(left, step), node + step)
}

// Inserting each node stands for inserting each item.
pub proof fn insertion_order_is_kept(nodes: Problem, items: Problem, shape: Shape) {
  require nodes.stands_for(items, shape)

  spec ring = start.insertion_ring(nodes.table, nodes.pairs, nodes.given)
  claim ring_cost(nodes.table, ring)
    == tour_cost(items.table, insertion_order(items.table, shape, items.pairs, items.given), shape)

  insertions_match(nodes, items, shape, nodes.table.size)
  rings_cost_the_same(nodes.table, items.table, shape, ring)
}

proof fn insertions_match(nodes: Problem, items: Problem, shape: Shape, end: Int) {
  require nodes.stands_for(items, shape), 1 <= end <= nodes.table.size
  decreases end

  spec ring = by_insertion(nodes.table, :round_trip, nodes.pairs, nodes.given, end)
  claim leaves_node_zero(ring, nodes.table.size)
  claim order_for(ring, shape, items.table.size)
    == by_insertion(items.table, shape, items.pairs, items.given, end - offset(shape))

  if end > 1 {
    node = nodes.given[end - 1]
    before = by_insertion(nodes.table, :round_trip, nodes.pairs, nodes.given, end - 1)
    insertions_match(nodes, items, shape, end - 1)
    same_place_is_cheapest(nodes, items, shape, before, node, end - 1)
    at = cheapest_place(nodes.table, :round_trip, nodes.pairs, before, node, end - 1)
    one_insertion_matches(nodes.table, items.table, shape, before, at, node)
  }
}

proof fn same_place_is_cheapest(
  nodes: Problem,
  items: Problem,
  shape: Shape,
  ring: [Int],
  node: Int,
  last: Int,
) {
  require nodes.stands_for(items, shape), leaves_node_zero(ring, nodes.table.size)
  require 1 <= node < nodes.table.size, 1 <= last <= ring.size
  decreases last

  spec step = -offset(shape)
  spec order = order_for(ring, shape, items.table.size)
  claim cheapest_place(nodes.table, :round_trip, nodes.pairs, ring, node, last) + step
    == cheapest_place(items.table, shape, items.pairs, order, node + step, last + step)

  if last > 1 {
    same_place_is_cheapest(nodes, items, shape, ring, node, last - 1)
    best = cheapest_place(nodes.table, :round_trip, nodes.pairs, ring, node, last - 1)
    one_insertion_matches(nodes.table, items.table, shape, ring, best, node)
    one_insertion_matches(nodes.table, items.table, shape, ring, last, node)
  }
}

proof fn one_insertion_matches(
  nodes: [List<Int>],
  table: [List<Int>],
  shape: Shape,
  ring: [Int],
  at: Int,
  node: Int,
) {
  require stands_for(nodes, table, shape), leaves_node_zero(ring, nodes.size)
  require 1 <= node < nodes.size, 1 <= at <= ring.size

  spec grown = inserted(ring, at, node)
  spec order =
    inserted(order_for(ring, shape, table.size), at - offset(shape), node - offset(shape))
  claim leaves_node_zero(grown, nodes.size)
  claim order_for(grown, shape, table.size) == order
  claim ring_cost(nodes, grown) == tour_cost(table, order, shape)

  rings_cost_the_same(nodes, table, shape, inserted(ring, at, node))
}

// Each move of a tour is a move of its ring.
proof fn moves_match(ring: [Int], shape: Shape, size: Int, move: Move) {
  require ring.size == node_count(size, shape), leaves_node_zero(ring, ring.size)
  require move.is_within(Int(is_first_fixed(shape)), size - Int(is_last_fixed(shape)))

  spec after = moved(ring, ring_move(move, shape))
  claim after.size == ring.size and leaves_node_zero(after, ring.size)
  claim order_for(after, shape, size) == moved(order_for(ring, shape, size), move)

  items = items_for(ring, shape)
  prove items_for(after, shape) == moved(items, move)
}

spec fn ring_move(move: Move, shape: Shape) -> Move {
  Move { ..move, from: move.from + offset(shape), to: move.to + offset(shape) }
}

pub proof fn settled_ring_is_locally_optimal(
  nodes: Problem,
  items: Problem,
  shape: Shape,
  ring: [Int],
) {
  spec table = items.table

  require nodes.stands_for(items, shape),
    is_order(ring, nodes.table.size),
    ring.size > 0,
    ring[0] == 0
  require or_opt.is_settled(nodes.table, nodes.pairs, ring)

  spec order = order_for(ring, shape, table.size)
  claim is_locally_optimal(table, order, shape, items.pairs)

  if shape is :round_trip {
    prove every turn in 0..ring.size {
      no_move_helps(table, turned(ring, turn), shape, items.pairs)
    } by {
      or_opt.stays_settled(nodes.table, nodes.pairs, ring, turn)
      no_move_helps_a_round_trip(nodes, items, turned(ring, turn))
    }
  } else {
    rings_cost_the_same(nodes.table, table, shape, ring)
    prove every move: Move {
      if move.is_within(Int(is_first_fixed(shape)), order.size - Int(is_last_fixed(shape)))
          and keeps(moved(order, move), items.pairs) {
        tour_cost(table, order, shape) <= tour_cost(table, moved(order, move), shape)
      }
    } by {
      moves_match(ring, shape, table.size, move)
      other = moved(ring, ring_move(move, shape))
      pairs_are_kept_alike(nodes.pairs, items.pairs, table.size, shape, other)
      or_opt.no_move_is_cheaper(nodes.table, nodes.pairs, ring, ring_move(move, shape))
    }
  }
}

// A round trip's nodes are its items, so this holds for a ring that starts anywhere.
proof fn no_move_helps_a_round_trip(nodes: Problem, items: Problem, ring: [Int]) {
  spec table = items.table

  require nodes.stands_for(items, :round_trip), is_order(ring, nodes.table.size)
  require or_opt.is_settled(nodes.table, nodes.pairs, ring)

  claim no_move_helps(table, ring, :round_trip, items.pairs)

  round_trips_cost_the_same(nodes.table, table, ring)
  prove every move: Move {
    if move.is_within(1, ring.size) and ring_keeps(moved(ring, move), items.pairs) {
      ring_cost(table, ring) <= ring_cost(table, moved(ring, move))
    }
  } by {
    or_opt.no_move_is_cheaper(nodes.table, nodes.pairs, ring, move)
    round_trips_cost_the_same(nodes.table, table, moved(ring, move))
  }
}

proof fn round_trips_cost_the_same(nodes: [List<Int>], table: [List<Int>], ring: [Int]) {
  require stands_for(nodes, table, :round_trip), are_below(ring, nodes.size)
  decreases ring.size
  claim path_cost(nodes, ring) == path_cost(table, ring)
  claim ring_cost(nodes, ring) == ring_cost(table, ring)

  if ring.size > 1 {
    round_trips_cost_the_same(nodes, table, ring[..ring.size - 1])
  }
}
