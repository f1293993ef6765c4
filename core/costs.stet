// The cost of every leg between some nodes, which are numbered from 0.

import ./precedence { Pair }
import ./reach { Reach }
import ./rules {
  are_below, are_pairs_within, are_running_totals, cost_row, cost_table, has_every_leg,
  has_legs_from, is_needed, is_tour, keeps, path_cost, ring_cost,
}
import ./shapes { Shape }

// One leg may cost any Int, so legs are added up in a type that no list of them can overflow.
pub type Total = i128

// The total is no further from 0 than this many legs could take it.
pub spec fn is_sum_of_legs(total: Int, legs: Int) -> Bool {
  -legs * (1 << 63) <= total <= legs * (1 << 63)
}

pub type Costs { pub readonly rows: List<List<Int>> }
  claim every row in @rows { row.size == @rows.size }

// Asks once for each leg that a tour of this shape can take while it keeps the pairs. The others
// are left at 0. If there are any pairs, `mended` has to be such a tour.
pub fn Costs.of<T, E>(
  items: [T],
  cost: fn(T, T) -> Int fails E,
  shape: Shape,
  pairs: [Pair] = [],
  mended: [Int] = [],
) -> Costs fails E {
  proved require pairs.size == 0
    or (is_tour(mended, items.size, shape)
      and are_pairs_within(pairs, 0, items.size)
      and keeps(mended, pairs))
  claim succeeds == has_every_leg(items, cost, shape, pairs)
  claim if fails error {
    any from in 0..items.size {
      any to in 0..items.size {
        is_needed(from, to, items.size, shape, pairs)
          and cost(items[from], items[to]) fails same
          and identical(same, error)
      }
    }
  }

  claim if succeeds { result.rows.size == items.size }
  claim if succeeds { result.rows == cost_table(items, cost, shape, pairs) }

  reach: Reach? = if pairs.is_empty() { none } else { Reach.of(shape, pairs, mended) }
  var rows = List<List<Int>>()
  for from in 0..items.size {
    invariant rows.size == from and every row in rows { row.size == items.size }
    invariant every done in 0..from { rows[done] == cost_row(items, cost, shape, pairs, done) }
    invariant every done in 0..from { has_legs_from(items, cost, shape, pairs, done, items.size) }

    var row = List.filled(items.size, 0)
    for to in 0..items.size {
      invariant has_legs_from(items, cost, shape, pairs, from, to) and row.size == items.size
      invariant every at in 0..row.size {
        row[at] == if at < to { cost_row(items, cost, shape, pairs, from)[at] } else { 0 }
      }

      can_take = reach?.can_take(from, to) else shape.can_take(from, to, items.size)
      prove can_take == is_needed(from, to, items.size, shape, pairs)
      if can_take { row[to] = cost(items[from], items[to]) }
    }

    prove row == cost_row(items, cost, shape, pairs, from)
    rows.push(row)
  }

  Costs { rows }
}

pub fn Costs.of_rows(take rows: List<List<Int>>) -> Costs {
  proved require every row in rows { row.size == rows.size }

  Costs { rows }
}

pub fn Costs.into_rows(take self) -> List<List<Int>> { take @rows }

pub fn Costs.size(self) -> Size { @rows.size }

pub inline fn Costs.leg(self, from: Int, to: Int) -> Total { @rows[from][to] }

// The costs of going from a node to each of the nodes.
pub inline fn Costs.row(self, from: Int) -> [Int] { @rows[from] }

// Returns the costs with every leg turned around.
pub fn Costs.transposed(self) -> Costs {
  claim result.rows.size == @rows.size
  claim every to in 0..@rows.size {
    every from in 0..@rows.size { result.rows[to][from] == @rows[from][to] }
  }

  Costs { rows: List.filled_by(@size(), to => List.filled_by(@size(), from => @rows[from][to])) }
}

// What it costs to visit these nodes in order.
pub fn Costs.path_total(self, path: [Int]) -> Total {
  proved require are_below(path, @rows.size)
  claim result == path_cost(@rows, path) and is_sum_of_legs(result, path.size)

  var total: Total = 0
  for at in 1..path.size { total += @leg(path[at - 1], path[at]) }

  total
}

// What it costs to reach each of these nodes, when they're visited in order.
pub fn Costs.running_totals(self, path: [Int]) -> List<Total> {
  proved require are_below(path, @rows.size)
  claim are_running_totals(result, @rows, path)

  var totals = List<Total>(), total: Total = 0
  for at, node in path {
    if at > 0 { total += @leg(path[at - 1], node) }
    totals.push(total)
  }

  totals
}

// A ring is a list of nodes that's visited in order, and then from its last node back to its first.
pub fn Costs.ring_total(self, ring: [Int]) -> Total {
  proved require are_below(ring, @rows.size)
  claim result == ring_cost(@rows, ring)

  if ring.is_empty() { 0 } else { @path_total(ring) + @leg(ring[ring.size - 1], ring[0]) }
}
