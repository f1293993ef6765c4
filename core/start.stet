// Chooses the ring that Or-opt starts from.

part proofs/start

import ./costs { Costs, Total }
import ./proofs/rings
import ./rules {
  are_below, by_insertion, by_nearness, cheapest_place, inserted, is_order, nearest_place,
  ring_cost,
}

// The ring that leaves node 0, and always goes to the nearest node that's left.
pub spec fn nearest_ring(table: [List<Int>]) -> [Int] {
  [0] + by_nearness(table, 0, range_list(1, table.size))
}

// The ring that grows from node 0, by putting each node in turn where the ring costs least.
pub spec fn insertion_ring(table: [List<Int>]) -> [Int] {
  by_insertion(table, :round_trip, max(table.size, 1))
}

// Returns the cheapest of the nodes in their given order, the nearest-node ring and the insertion
// ring, and the first of those if they tie. So an order that's already good is never thrown away.
pub fn starting_ring(costs: Costs) -> List<Int> {
  spec table = costs.rows
  spec in_order = range_list(0, table.size)
  proved require table.size > 0
  claim is_order(result, table.size)
  claim ring_cost(table, result) <= ring_cost(table, in_order)
  claim result == cheaper_ring(
    table,
    cheaper_ring(table, in_order, nearest_ring(table)),
    insertion_ring(table),
  )

  given = List.filled_by(costs.size(), node => node)
  prove given == in_order
  greedy = nearest_first(costs, given)
  grown = insert_each(costs)
  proof insertion_keeps_the_nodes(costs.rows, costs.rows.size)
  best = if costs.ring_total(greedy) < costs.ring_total(given) { greedy } else { given }
  if costs.ring_total(grown) < costs.ring_total(best) { grown } else { best }
}

pub spec fn cheaper_ring(table: [List<Int>], first: [Int], second: [Int]) -> [Int] {
  if ring_cost(table, second) < ring_cost(table, first) { second } else { first }
}

// Keeps the first node, and then always goes to the nearest one that's left.
fn nearest_first(costs: Costs, nodes: [Int]) -> List<Int> {
  proved require nodes.size > 0, are_below(nodes, costs.rows.size)
  spec whole = [nodes[0]] + by_nearness(costs.rows, nodes[0], nodes[1..])
  claim is_permutation(result, nodes) and are_below(result, costs.rows.size)
  claim result == whole

  var ring = copy nodes
  for at in 1..ring.size {
    // What's been visited, and then the rest by nearness, is always the same order.
    invariant ring[..at] + by_nearness(costs.rows, ring[at - 1], ring[at..]) == whole

    var nearest = at
    for other in at + 1..ring.size {
      invariant nearest == at + nearest_place(costs.rows, ring[at - 1], ring[at..other])

      if costs.leg(ring[at - 1], ring[other]) < costs.leg(ring[at - 1], ring[nearest]) {
        nearest = other
      }
    }

    ring.swap(at, nearest)
  }

  ring
}

// Begins with node 0, and puts each other node in turn where it adds the least.
fn insert_each(costs: Costs) -> List<Int> {
  proved require costs.rows.size > 0
  claim result == insertion_ring(costs.rows) and are_below(result, costs.rows.size)

  var ring: List<Int> = [0]
  for node in 1..costs.size() { ring.insert(best_place(costs, ring, node), node) }

  ring
}

// Returns how many of the ring's nodes a new one should come after. Of several, it's the most.
fn best_place(costs: Costs, ring: [Int], node: Int) -> Int {
  spec table = costs.rows
  proved require ring.size > 0, are_below(ring, table.size), 0 <= node < table.size
  claim result == cheapest_place(table, :round_trip, ring, node, ring.size)

  var best = 1, least = detour(costs, ring, 1, node)
  for after in 2..ring.size + 1 {
    invariant best == cheapest_place(costs.rows, :round_trip, ring, node, after - 1)
    invariant ring_cost(costs.rows, inserted(ring, best, node))
      == ring_cost(costs.rows, ring) + least

    added = detour(costs, ring, after, node)
    if added <= least { (best, least) = (after, added) }
  }

  best
}

// What it adds to a ring to go through a new node after this many of the others.
inline fn detour(costs: Costs, ring: [Int], after: Int, node: Int) -> Total {
  spec table = costs.rows
  proved require 1 <= after <= ring.size, are_below(ring, table.size), 0 <= node < table.size
  claim ring_cost(table, inserted(ring, after, node)) == ring_cost(table, ring) + result

  proof rings.cost_of_insertion(table, ring, after, [node])
  (from, to) = (ring[after - 1], ring[if after == ring.size { 0 } else { after }])
  costs.leg(from, node) + costs.leg(node, to) - costs.leg(from, to)
}
