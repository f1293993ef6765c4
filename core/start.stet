// Chooses the ring that Or-opt starts from.

part proofs/start

import ./costs { Costs }
import ./rules { are_below, by_nearness, is_order, nearest_place, ring_cost }

// The ring that leaves node 0, and always goes to the nearest node that's left.
pub spec fn nearest_ring(table: [List<Int>]) -> [Int] {
  [0] + by_nearness(table, 0, range_list(1, table.size))
}

// Returns the nodes in their given order, unless always going to the nearest one is cheaper. So an
// order that's already good is never thrown away for a worse one.
pub fn starting_ring(costs: Costs) -> List<Int> {
  spec table = costs.rows
  spec in_order = range_list(0, table.size)
  proved require table.size > 0
  claim is_order(result, table.size)
  claim ring_cost(table, result) <= ring_cost(table, in_order)
  claim result
    == if ring_cost(table, nearest_ring(table)) < ring_cost(table, in_order) {
      nearest_ring(table)
    } else {
      in_order
    }

  given = List.filled_by(costs.size(), node => node)
  prove given == in_order
  greedy = nearest_first(costs, given)
  if costs.ring_total(greedy) < costs.ring_total(given) { greedy } else { given }
}

// Keeps the first node, and then always goes to the nearest one that's left.
fn nearest_first(costs: Costs, nodes: [Int]) -> List<Int> {
  proved require nodes.size > 0, are_below(nodes, costs.rows.size)
  spec whole = [nodes[0]] + by_nearness(costs.rows, nodes[0], nodes[1..])
  claim is_permutation(result, nodes) and are_below(result, costs.rows.size)
  claim result == whole

  var ring = copy nodes
  for at in 1..ring.size {
    // What's been visited, and then the rest by nearness, is always the same order.
    invariant ring[..at] + by_nearness(costs.rows, ring[at - 1], ring[at..]) == whole

    var nearest = at
    for other in at + 1..ring.size {
      invariant nearest == at + nearest_place(costs.rows, ring[at - 1], ring[at..other])

      if costs.leg(ring[at - 1], ring[other]) < costs.leg(ring[at - 1], ring[nearest]) {
        nearest = other
      }
    }

    ring.swap(at, nearest)
  }

  ring
}
