// Chooses the ring that Or-opt starts from.

part proofs/start

import ./costs { Costs, Total }
import ./precedence { Pair, Precedence, all_are_counted, counts_tell_readiness, one_is_released }
import ./proofs/orders
import ./proofs/rings
import ./rules {
  are_below, are_pairs_within, by_insertion, by_nearness, cheapest_place, inserted, is_order,
  is_ready, keeps, nearest_place, ring_cost,
}

// The ring has every node, starts at node 0 and keeps the pairs, and node 0 is in none of them.
pub spec fn is_given(ring: [Int], pairs: [Pair], size: Int) -> Bool {
  ring.size == size > 0
    and is_order(ring, size)
    and ring[0] == 0
    and keeps(ring, pairs)
    and are_pairs_within(pairs, 1, size)
}

// The ring that leaves node 0, and always goes to the nearest node that may come next.
pub spec fn nearest_ring(table: [List<Int>], pairs: [Pair], given: [Int]) -> [Int] {
  require given.size > 0

  [given[0]] + by_nearness(table, pairs, given[0], given[1..])
}

// The ring that grows from node 0, by putting each node in turn where the ring costs least.
pub spec fn insertion_ring(table: [List<Int>], pairs: [Pair], given: [Int]) -> [Int] {
  require given.size > 0

  by_insertion(table, :round_trip, pairs, given, given.size)
}

// Returns the cheapest of the given ring, the nearest-node ring and the insertion ring, and the
// first of those if they tie. So an order that's already good is never thrown away. The given ring
// has to start at node 0 and keep the pairs, and then they all do.
pub fn starting_ring(costs: Costs, precedence: Precedence, given: [Int]) -> List<Int> {
  spec table = costs.rows
  spec pairs = precedence.pairs
  proved require is_given(given, pairs, table.size), precedence.later.size == table.size
  claim is_given(result, pairs, table.size)
  claim ring_cost(table, result) <= ring_cost(table, given)
  claim result == cheaper_ring(
    table,
    cheaper_ring(table, given, nearest_ring(table, pairs, given)),
    insertion_ring(table, pairs, given),
  )

  greedy = nearest_first(costs, precedence, given)
  grown = insert_each(costs, precedence, given)
  proof both_are_orders(costs.rows, precedence.pairs, given)
  best = if costs.ring_total(greedy) < costs.ring_total(given) { greedy } else { copy given }
  if costs.ring_total(grown) < costs.ring_total(best) { grown } else { best }
}

pub spec fn cheaper_ring(table: [List<Int>], first: [Int], second: [Int]) -> [Int] {
  if ring_cost(table, second) < ring_cost(table, first) { second } else { first }
}

// Keeps the first node, and then always goes to the nearest one that may come next.
fn nearest_first(costs: Costs, precedence: Precedence, nodes: [Int]) -> List<Int> {
  spec pairs = precedence.pairs
  proved require is_given(nodes, pairs, costs.rows.size), precedence.later.size == costs.rows.size
  spec whole = nearest_ring(costs.rows, pairs, nodes)
  claim is_permutation(result, nodes) and are_below(result, costs.rows.size)
  claim result == whole

  var ring = copy nodes, waits = precedence.waits()
  proof orders.places_of_an_order(nodes, costs.rows.size)
  prove every node in 1..nodes.size {
    nodes[1..][(nodes.find(node) else 0) - 1] == node and nodes[1..].has(node)
  }

  proof all_are_counted(precedence, waits, nodes[1..])
  for at in 1..ring.size {
    // What's been visited, and then the rest by nearness, is always the same order.
    invariant ring[..at] + by_nearness(costs.rows, pairs, ring[at - 1], ring[at..]) == whole
    invariant is_permutation(ring, nodes) and precedence.counts(waits, ring[at..])

    spec left = ring[at..]
    spec had_waits = waits
    proof rings.counts_of_an_order(ring, costs.rows.size)
    proof counts_tell_readiness(precedence, waits, left)
    nearest = nearest_ready(costs, waits, ring[at - 1], ring[at..], precedence.pairs)
    prove ring == ring[..at] + left and left.count_of(left[nearest]) == 1
    ring.swap(at, at + nearest)
    prove ring[at + 1..] == left.with_item_at(nearest, left[0])[1..] and ring[at] == left[nearest]
    precedence.release(edit waits, ring[at])
    proof one_is_released(precedence, had_waits, waits, left, ring[at], ring[at + 1..])
  }

  ring
}

// Returns the place in `left` of the nearest node that waits for none. Of several, it's the first.
fn nearest_ready(
  costs: Costs,
  waits: [Int],
  from: Int,
  left: [Int],
  pairs: ProofOnly<List<Pair>>,
) -> Int {
  proved require left.size > 0,
    are_below(left, costs.rows.size),
    0 <= from < costs.rows.size == waits.size
  proved require every node in 0..waits.size {
    waits[node] >= 0 and (waits[node] == 0) == is_ready(pairs, left, node)
  }

  claim result == nearest_place(costs.rows, pairs, from, left, left.size)

  row = costs.row(from)
  var nearest = 0
  for at in 1..left.size {
    (node, best) = (left[at], left[nearest])
    if waits[best] > 0 or (row[node] < row[best] and waits[node] == 0) { nearest = at }
  }

  nearest
}

// Begins with the first node, and puts each other one in turn where it adds the least.
fn insert_each(costs: Costs, precedence: Precedence, nodes: [Int]) -> List<Int> {
  proved require nodes.size > 0,
    are_below(nodes, costs.rows.size),
    precedence.later.size == costs.rows.size
  claim result == insertion_ring(costs.rows, precedence.pairs, nodes)
  claim are_below(result, costs.rows.size)

  var ring: List<Int> = [nodes[0]]
  for at in 1..nodes.size {
    ring.insert(best_place(costs, precedence, ring, nodes[at]), nodes[at])
  }

  ring
}

// Returns how many of the ring's nodes a new one should come after, which includes all that it has
// to. Of several, it's the most.
fn best_place(costs: Costs, precedence: Precedence, ring: [Int], node: Int) -> Int {
  spec table = costs.rows
  spec pairs = precedence.pairs
  proved require ring.size > 0,
    are_below(ring, table.size),
    0 <= node < table.size == precedence.later.size
  claim result == cheapest_place(table, :round_trip, pairs, ring, node, ring.size)

  is_earlier = precedence.marks(precedence.earlier[node])
  first = (ring.find_last_where(other => is_earlier[other]) else 0) + 1

  var best = first, least = detour(costs, ring, first, node)
  for after in first + 1..ring.size + 1 {
    invariant best == cheapest_place(costs.rows, :round_trip, pairs, ring, node, after - 1)
    invariant ring_cost(costs.rows, inserted(ring, best, node))
      == ring_cost(costs.rows, ring) + least

    added = detour(costs, ring, after, node)
    if added <= least { (best, least) = (after, added) }
  }

  best
}

// What it adds to a ring to go through a new node after this many of the others.
inline fn detour(costs: Costs, ring: [Int], after: Int, node: Int) -> Total {
  spec table = costs.rows
  proved require 1 <= after <= ring.size, are_below(ring, table.size), 0 <= node < table.size
  claim ring_cost(table, inserted(ring, after, node)) == ring_cost(table, ring) + result

  proof rings.cost_of_insertion(table, ring, after, [node])
  (from, to) = (ring[after - 1], ring[if after == ring.size { 0 } else { after }])
  costs.leg(from, node) + costs.leg(node, to) - costs.leg(from, to)
}
