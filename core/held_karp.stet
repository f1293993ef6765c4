// Finds the cheapest ring exactly, by Held and Karp's dynamic program.
//
// The ring starts at node 0. The cheapest way to finish it depends only on where we are and on the
// set of nodes that are left, so that's worked out once for each pair, smaller sets first.

import ./costs { Costs, Total }

// The table for this many nodes takes about 7 GB, and each further node would double that.
pub const max_nodes = 25

// Node k is bit k - 1. Node 0 is never left to visit, so it has no bit.
type NodeSet = u64
type Node = Int where 1 <= it < max_nodes

inline fn has(set: NodeSet, node: Node) -> Bool { (set >> (node - 1)) & 1 == 1 }

inline fn without(set: NodeSet, node: Node) -> NodeSet { set & ~(u64(1) << (node - 1)) }

// Where to go next, and what the rest of the ring then costs, including that leg.
type Step { next: Int, total: Total }

// Returns a cheapest ring through all the nodes, starting at node 0. Of several, it's the one that
// comes first in dictionary order.
pub fn cheapest_ring(costs: Costs) -> List<Int> {
  require 1 <= costs.size() <= max_nodes

  table = finishing_costs(costs)
  var ring: List<Int> = [0], left = NodeSet(table.size - 1)
  while left != 0 {
    next = best_step(costs, table, left, ring[ring.size - 1]).next
    ring.push(next)
    left = without(left, next)
  }

  ring
}

// In the result, `[left][from]` is the least that it costs to go from `from` through all of `left`
// to node 0. An entry whose `from` is in `left` means nothing, and is never read.
fn finishing_costs(costs: Costs) -> List<List<Total>> {
  require 1 <= costs.size() <= max_nodes

  var table = List<List<Total>>()
  for left in 0..1 << (costs.size() - 1) {
    var row = List.filled(costs.size(), Total(0))
    for from in 0..costs.size() {
      if from == 0 or not has(NodeSet(left), from) {
        row[from] = best_step(costs, table, NodeSet(left), from).total
      }
    }

    table.push(row)
  }

  table
}

// The table needs a row for each set that's smaller than `left`.
fn best_step(costs: Costs, table: [List<Total>], left: NodeSet, from: Int) -> Step {
  // The way home stands only if no node is left.
  var best = Step { next: 0, total: costs.leg(from, 0) }
  for next in 1..costs.size() {
    if not has(left, next) { continue }
    total = costs.leg(from, next) + table[without(left, next)][next]
    if best.next == 0 or total < best.total { best = Step { next, total } }
  }

  best
}
