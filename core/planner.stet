// Plans a tour from a table of costs. Nothing here depends on the caller's types.

import ./costs { Costs, Total }
import ./held_karp
import ./or_opt
import ./shapes { Shape }
import ./start

// What's known of an answer.
pub type Guarantee =
  | optimal          // No order of the same shape costs less.
  | locally_optimal  // No Or-opt move makes it cheaper, and it's no worse than the given order.

// A path with free ends needs one more node than it has items.
pub type ExactLimit = Int where 0 <= it < held_karp.max_nodes

pub data Plan { order: List<Int>, total: Total, guarantee: Guarantee }

pub fn plan(take item_costs: Costs, shape: Shape, exact_up_to: ExactLimit) -> Plan {
  size = item_costs.size()
  if size < 2 {
    return Plan { order: List.filled(size, 0), total: 0, guarantee: :optimal }
  }

  costs = shapes.ring_costs(item_costs, shape)
  is_exact = size <= exact_up_to
  ring = if is_exact { held_karp.cheapest_ring(costs) } else { short_ring(costs) }
  Plan {
    order: shapes.order_of(ring, shape, size),
    total: costs.ring_total(ring),
    guarantee: if is_exact { :optimal } else { :locally_optimal },
  }
}

// Returns a ring that starts at node 0, and that no Or-opt move improves.
fn short_ring(costs: Costs) -> List<Int> {
  var ring = start.starting_ring(costs)
  or_opt.improve(costs, edit ring)
  ring.rotate_left(ring.find(0) else panic("a ring has every node"))
  ring
}
