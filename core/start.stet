// Chooses the ring that Or-opt starts from.

import ./costs { Costs }
import ./rules { are_below, is_order, ring_cost }

// Returns the nodes in their given order, unless always going to the nearest one is cheaper. So an
// order that's already good is never thrown away for a worse one.
pub fn starting_ring(costs: Costs) -> List<Int> {
  claim is_order(result, costs.rows.size)
  claim ring_cost(costs.rows, result) <= ring_cost(costs.rows, range_list(0, costs.rows.size))

  given = List.filled_by(costs.size(), node => node)
  prove given == range_list(0, costs.rows.size)
  greedy = nearest_first(costs, given)
  if costs.ring_total(greedy) < costs.ring_total(given) { greedy } else { given }
}

// Keeps the first node, and then always goes to the nearest one that's left.
fn nearest_first(costs: Costs, nodes: [Int]) -> List<Int> {
  proved require are_below(nodes, costs.rows.size)
  claim is_permutation(result, nodes) and are_below(result, costs.rows.size)

  var ring = copy nodes
  for at in 1..ring.size {
    var nearest = at
    for other in at + 1..ring.size {
      if costs.leg(ring[at - 1], ring[other]) < costs.leg(ring[at - 1], ring[nearest]) {
        nearest = other
      }
    }

    ring.swap(at, nearest)
  }

  ring
}
