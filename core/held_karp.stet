// Finds the cheapest ring exactly, by Held and Karp's dynamic program.
//
// The ring starts at node 0. The cheapest way to finish it depends only on where we are and on the
// set of nodes that are left, so that's worked out once for each of those, smaller sets first. A
// step may only go to a node that waits for none of those that are left.

part proofs/held_karp

import ./costs { Costs, Total, is_sum_of_legs }
import ./precedence { Pair, Precedence }
import ./proofs/orders
import ./proofs/rings
import ./rules {
  are_pairs_within, can_be_kept, is_order, is_pair, is_ready, is_tour, keeps, leg_cost, path_cost,
  ring_cost,
}

// The table for this many nodes takes about 7 GB, and each further node would double that.
pub const max_nodes = 25

// Node k is bit k - 1. Node 0 is never left to visit, so it has no bit.
type NodeSet = u64
type Node = Int where 1 <= it < max_nodes

inline fn has(set: NodeSet, node: Node) -> Bool { (set >> (node - 1)) & 1 == 1 }

inline fn without(set: NodeSet, node: Node) -> NodeSet { set & ~(u64(1) << (node - 1)) }

// Where to go next, and what the rest of the ring then costs, including that leg.
type Step { next: Int, total: Total }

// Returns a cheapest ring through all the nodes that starts at node 0 and keeps the pairs. Of
// several, it's the one that comes first in dictionary order.
pub fn cheapest_ring(costs: Costs, precedence: Precedence) -> List<Int> {
  spec pairs = precedence.pairs
  require 1 <= costs.size() <= max_nodes
  proved require are_pairs_within(pairs, 1, costs.rows.size),
    can_be_kept(pairs, costs.rows.size, :round_trip)
  claim is_order(result, costs.rows.size) and result[0] == 0 and keeps(result, pairs)
  claim ring_cost(costs.rows, result) == least_ring_cost(costs.rows, pairs)
  claim terminates

  distinct = distinct_pairs(precedence)
  table = finishing_costs(costs, distinct, precedence.pairs)
  var ring: List<Int> = [0], left = NodeSet(table.size - 1)
  loop {
    invariant left < table.size and ring.count_of(0) == 1
    invariant every node in 1..costs.rows.size { ring.count_of(node) == Int(not is_in(left, node)) }
    invariant path_cost(costs.rows, ring)
        + least_to_finish(costs.rows, pairs, left, ring[ring.size - 1])
      == least_ring_cost(costs.rows, pairs)
    decreases left

    ready = ready_nodes(distinct, left, precedence.pairs)
    next = best_step(costs, table, left, ready, ring[ring.size - 1], precedence.pairs).next
    if next == 0 {
      proof none_is_left(pairs, left, costs.rows.size)
      proof rings.counts_make_an_order(ring, costs.rows.size)
      return ring
    }

    proof removal(left, next)
    proof a_step_keeps_the_pairs(ring, left, pairs, next)
    ring.push(next)
    left = without(left, next)
  }
}

// There are only a few of these, however often the caller repeated them.
fn distinct_pairs(precedence: Precedence) -> List<Pair> {
  proved require are_pairs_within(precedence.pairs, 1, max_nodes)
  claim are_the_same(result, precedence.pairs)

  var distinct = List<Pair>()
  for earlier, laters in precedence.later {
    for at, later in laters {
      invariant every pair in distinct { is_pair(precedence.pairs, pair.earlier, pair.later) }
      invariant every pair in precedence.pairs { pair.earlier >= earlier or distinct.has(pair) }
      invariant every done in laters[..at] { distinct.has(Pair { earlier, later: done }) }

      distinct.push_unique(Pair { earlier, later })
    }

    prove every pair in precedence.pairs { pair.earlier != earlier or laters.has(pair.later) }
  }

  distinct
}

// The nodes in `left` that no pair puts after another of them.
fn ready_nodes(distinct: [Pair], left: NodeSet, pairs: ProofOnly<List<Pair>>) -> NodeSet {
  proved require are_the_same(distinct, pairs)
  claim are_ready(pairs, left, result)

  var ready = left
  for at, pair in distinct {
    invariant every node in 1..max_nodes {
      is_in(ready, node) == may_come_next(distinct[..at], left, node)
    }

    proof exclusion(ready, pair.later)
    if has(left, pair.earlier) { ready = without(ready, pair.later) }
  }

  ready
}

// In the result, `[left][from]` is the least that it costs to go from `from` through all of `left`
// to node 0. An entry whose `from` is in `left` means nothing, and is never read.
fn finishing_costs(
  costs: Costs,
  distinct: [Pair],
  pairs: ProofOnly<List<Pair>>,
) -> List<List<Total>> {
  require 1 <= costs.size() <= max_nodes
  proved require are_the_same(distinct, pairs)
  claim result.size == 1 << (costs.rows.size - 1) and is_solved(costs.rows, pairs, result)

  var table = List<List<Total>>()
  for left in 0..1 << (costs.size() - 1) {
    ready = ready_nodes(distinct, NodeSet(left), pairs)
    var row = List.filled(costs.size(), Total(0))
    for from in 0..costs.size() {
      invariant row.size == costs.rows.size
        and is_solved_up_to(costs.rows, pairs, NodeSet(left), row, from)

      if from == 0 or not has(NodeSet(left), from) {
        row[from] = best_step(costs, table, NodeSet(left), ready, from, pairs).total
      }
    }

    table.push(row)
  }

  table
}

// Goes to node 0 only if no other node is ready.
fn best_step(
  costs: Costs,
  table: [List<Total>],
  left: NodeSet,
  ready: NodeSet,
  from: Int,
  pairs: ProofOnly<List<Pair>>,
) -> Step {
  proved require 0 <= from < costs.rows.size <= max_nodes
  proved require left <= table.size, is_solved(costs.rows, pairs, table)
  proved require are_ready(pairs, left, ready)

  claim result.total == least_to_finish(costs.rows, pairs, left, from)
  claim is_step(costs.rows, pairs, left, from, result, costs.rows.size)
  claim is_sum_of_legs(result.total, left + 1)

  var best = Step { next: 0, total: costs.leg(from, 0) }
  for next in 1..costs.size() {
    invariant is_step(costs.rows, pairs, left, from, best, next)
      and is_sum_of_legs(best.total, left + 1)
    invariant if least_by_way_of(costs.rows, pairs, left, from, next) is some(least) {
      best.next != 0 and best.total == least
    } else {
      best.next == 0
    }

    if not has(ready, next) { continue }
    proof removal(left, next)
    total = costs.leg(from, next) + table[without(left, next)][next]
    if best.next == 0 or total < best.total { best = Step { next, total } }
  }

  best
}
