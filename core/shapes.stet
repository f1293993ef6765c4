// Turns a tour of any shape into a ring, so that the solvers only need to know rings.
//
// Node 0 stands for both ends of the tour. Leaving it costs what leaving a fixed first item does,
// and coming back costs what reaching a fixed last item does. An end that's free costs nothing. The
// other nodes are the items that may move, in their given order.

import ./costs { Costs }

// Whether a tour comes back to its start, and which of the given items stay at its ends.
pub table Shape | keeps_first: Bool | keeps_last: Bool {
  round_trip    | true              | false
  any_ends      | false             | false
  fixed_first   | true              | false
  fixed_last    | false             | true
  fixed_ends    | true              | true
}

// Returns the costs between the ring's nodes, given those between at least two items. It frees each
// old row as it goes, since the table may be most of the program's memory.
pub fn ring_costs(take item_costs: Costs, shape: Shape) -> Costs {
  require item_costs.size() >= 2

  size = item_costs.size()
  var rows = item_costs.into_rows()
  if shape.keeps_last { rows.truncate(size - 1) }
  if not shape.keeps_first { rows.insert(0, List.filled(size, 0)) }
  for at in 0..rows.size { rows[at] = ring_row(rows[at], shape) }
  Costs.of_rows(rows)
}

// Turns the costs from one place to each item into the costs from there to each node.
fn ring_row(row: [Int], shape: Shape) -> List<Int> {
  finish = match shape {
    :round_trip => row[0]
    :fixed_last | :fixed_ends => row[row.size - 1]
    :any_ends | :fixed_first => 0
  }

  [finish] + row[Int(shape.keeps_first)..row.size - Int(shape.keeps_last)]
}

// Returns the order of `size` items that a ring stands for. The ring has to start at node 0.
pub fn order_of(ring: [Int], shape: Shape, size: Size) -> List<Int> {
  var order = if shape.keeps_first { copy ring } else { ring[1..].map(node => node - 1) }
  if shape.keeps_last { order.push(size - 1) }
  order
}
