// Turns a tour of any shape into a ring, so that the solvers only need to know rings.
//
// Node 0 stands for both ends of the tour. Leaving it costs what leaving a fixed first item does,
// and coming back costs what reaching a fixed last item does. An end that's free costs nothing. The
// other nodes are the items that may move, in their given order.

part proofs/shapes

import ./costs { Costs, Total }
import ./or_opt
import ./precedence { Pair }
import ./proofs/orders
import ./proofs/rings
import ./rules {
  Move, are_below, are_pairs_within, are_running_totals, by_insertion, by_nearness, cheapest_place,
  inserted, insertion_order, is_first_fixed, is_last_fixed, is_locally_optimal, is_order, is_pair,
  is_ready, is_tour, keeps, leg_cost, moved, nearest_item_order, nearest_place, no_move_helps,
  path_cost, ring_cost, ring_keeps, tour_cost, turned,
}
import ./start

// Whether a tour comes back to its start, and which of the given items stay at its ends.
pub table Shape | keeps_first: Bool | keeps_last: Bool {
  round_trip    | true              | false
  any_ends      | false             | false
  fixed_first   | true              | false
  fixed_last    | false             | true
  fixed_ends    | true              | true
}

// Whether some tour of `size` items goes straight from one of these positions to the other.
pub inline fn Shape.can_take(self, from: Int, to: Int, size: Size) -> Bool {
  from != to and match self {
    :round_trip | :any_ends => true
    :fixed_first => to != 0
    :fixed_last => from != size - 1
    :fixed_ends => to != 0 and from != size - 1 and (size == 2 or from != 0 or to != size - 1)
  }
}

// Returns the costs between the ring's nodes, given those between at least two items. It frees each
// old row as it goes, since the table may be most of the program's memory.
pub fn ring_costs(take item_costs: Costs, shape: Shape) -> Costs {
  require item_costs.size() >= 2
  claim stands_for(result.rows, old item_costs.rows, shape)

  size = item_costs.size()
  var rows = item_costs.into_rows()
  if shape.keeps_last { rows.truncate(size - 1) }
  if not shape.keeps_first { rows.insert(0, List.filled(size, 0)) }
  for at in 0..rows.size { rows[at] = ring_row(rows[at], shape) }

  Costs.of_rows(rows)
}

// Turns the costs from one place to each item into the costs from there to each node.
fn ring_row(row: [Int], shape: Shape) -> List<Int> {
  proved require row.size >= 2
  claim is_ring_row(result, row, shape)

  finish = match shape {
    :round_trip => row[0]
    :fixed_last | :fixed_ends => row[row.size - 1]
    :any_ends | :fixed_first => 0
  }

  [finish] + row[Int(shape.keeps_first)..row.size - Int(shape.keeps_last)]
}

// Returns the order of `size` items that a ring stands for. The ring has to start at node 0.
pub fn order_of(ring: [Int], shape: Shape, size: Size) -> List<Int> {
  proved require ring.size > 0
  claim result == order_for(ring, shape, size)

  var order = if shape.keeps_first { copy ring } else { ring[1..].map(node => node - 1) }
  if shape.keeps_last { order.push(size - 1) }
  order
}

// Returns what it costs to reach each item of that order, given the costs between the ring's nodes.
pub fn running_totals(costs: Costs, ring: [Int], shape: Shape) -> List<Total> {
  proved require ring.size > 0, are_below(ring, costs.rows.size)
  claim are_ring_totals(result, costs.rows, ring, shape)

  // Node 0 is only an item at an end that's fixed. Coming back to it reaches a fixed last item.
  path = if shape.keeps_last { ring + [0] } else { copy ring }
  totals = costs.running_totals(path)
  if shape.keeps_first { totals } else { copy totals[1..] }
}

// Returns the ring that stands for an order of at least two items.
pub fn ring_of(order: [Int], shape: Shape) -> List<Int> {
  proved require order.size >= 2, are_below(order, order.size)
  claim result == ring_for(order, shape)

  items = order[..order.size - Int(shape.keeps_last)]
  if shape.keeps_first { copy items } else { [0] + items.map(item => item + 1) }
}

// Returns the pairs between the ring's nodes, given pairs that some order keeps. Those with a fixed
// end in them are left out, since every order keeps them.
pub fn ring_pairs(pairs: [Pair], shape: Shape, size: Size) -> List<Pair> {
  proved require size >= 2, spare_the_ends(pairs, size, shape)
  claim stand_for_pairs(result, pairs, size, shape)

  (start, end) = (Int(shape.keeps_first), size - Int(shape.keeps_last))
  step = 1 - start
  var links = List<Pair>()
  for pair in pairs {
    if pair.earlier >= start and pair.later < end {
      links.push(Pair { earlier: pair.earlier + step, later: pair.later + step })
    }
  }

  links
}
