// Plans a tour from a table of costs. Nothing here depends on the caller's types.

part proofs/planner

import ./costs { Costs, Total }
import ./held_karp
import ./or_opt
import ./precedence { Pair, Precedence }
import ./proofs/rings
import ./rules {
  are_pairs_within, are_running_totals, insertion_order, nearest_item_order, is_locally_optimal,
  is_optimal, is_tour, keeps, ring_cost, starting_order, tour_cost,
}
import ./shapes { Problem, Shape }
import ./start

// What's known of an answer.
pub type Guarantee =
  | optimal          // No order of the same shape that keeps the pairs costs less.
  | locally_optimal  // No Or-opt move that keeps them helps, and it's no worse than its start.

// A path with free ends needs one more node than it has items.
pub type ExactLimit = Int where 0 <= it < held_karp.max_nodes

pub data Plan { order: List<Int>, total: Total, guarantee: Guarantee, running_totals: List<Total> }

// `given` is the order to start from, which has to fit the shape and keep the pairs.
pub fn plan(
  take item_costs: Costs,
  shape: Shape,
  pairs: [Pair],
  given: [Int],
  exact_up_to: ExactLimit,
) -> Plan {
  spec table = old item_costs.rows
  proved require is_tour(given, item_costs.rows.size, shape), keeps(given, pairs)
  proved require are_pairs_within(pairs, 0, given.size)
  claim is_tour(result.order, table.size, shape) and keeps(result.order, pairs)
  claim result.total == tour_cost(table, result.order, shape)
  claim are_running_totals(result.running_totals, table, result.order)
  claim (result.guarantee == :optimal) == (table.size <= max(exact_up_to, 1))
  claim if result.guarantee == :optimal { is_optimal(table, result.order, shape, pairs) }
  claim if result.guarantee == :locally_optimal {
    is_locally_optimal(table, result.order, shape, pairs)
  }

  claim result.total <= tour_cost(table, given, shape)
  claim result.total <= tour_cost(table, starting_order(table, shape, pairs, given), shape)
  claim terminates

  size = item_costs.size()
  proof shapes.kept_pairs_spare_the_ends(given, size, shape, pairs)
  if size < 2 {
    return Plan {
      order: List.filled(size, 0),
      total: 0,
      guarantee: :optimal,
      running_totals: List.filled(size, Total(0)),
    }
  }

  costs = shapes.ring_costs(item_costs, shape)
  precedence = Precedence.of(costs.size(), shapes.ring_pairs(pairs, shape, size))
  given_ring = shapes.ring_of(given, shape)
  spec items = Problem { table, pairs, given }
  spec nodes = Problem { table: costs.rows, pairs: precedence.pairs, given: given_ring }
  proof shapes.tour_is_a_ring(costs.rows, table, shape, given)
  proof shapes.pairs_are_kept_alike(nodes.pairs, pairs, size, shape, given_ring)

  is_exact = size <= exact_up_to
  ring = if is_exact {
    held_karp.cheapest_ring(costs, precedence)
  } else {
    short_ring(costs, precedence, given_ring)
  }

  proof solved_ring_is_a_plan(nodes, items, shape, ring, is_exact)
  running_totals = shapes.running_totals(costs, ring, shape)
  proof shapes.running_totals_are_the_same(running_totals, costs.rows, table, shape, ring)
  Plan {
    order: shapes.order_of(ring, shape, size),
    total: costs.ring_total(ring),
    guarantee: if is_exact { :optimal } else { :locally_optimal },
    running_totals,
  }
}

// Returns a ring that starts at node 0 and keeps the pairs, and that no Or-opt move improves.
fn short_ring(costs: Costs, precedence: Precedence, given: [Int]) -> List<Int> {
  spec table = costs.rows
  spec pairs = precedence.pairs
  proved require start.is_given(given, pairs, table.size), precedence.later.size == table.size
  claim start.is_given(result, pairs, table.size)
  claim ring_cost(table, result) <= ring_cost(table, start.starting_ring(costs, precedence, given))
  claim beats_the_starts(table, pairs, given, result)
  claim or_opt.is_settled(table, pairs, result)

  var ring = start.starting_ring(costs, precedence, given)
  or_opt.improve(costs, precedence, edit ring)
  turn = ring.find(0) else never
  proof rings.turning_keeps_the_cost(costs.rows, ring, turn)
  proof or_opt.stays_settled(costs.rows, precedence.pairs, ring, turn)
  ring.rotate_left(turn)
  ring
}
