// The terms that the claims are written in. They follow the spec's words, share no code with the
// solvers, and are never compiled. In a table, `[from][to]` is the cost of a leg.

// Each of the numbers below `size` appears exactly once.
pub spec fn is_order(order: [Int], size: Int) -> Bool { is_permutation(order, range_list(0, size)) }

pub spec fn are_below(nodes: [Int], size: Int) -> Bool {
  every node in nodes { 0 <= node < size }
}

pub spec fn leg_cost(table: [List<Int>], from: Int, to: Int) -> Int {
  if 0 <= from < table.size and 0 <= to < table[from].size { table[from][to] } else { 0 }
}

pub spec fn path_cost(table: [List<Int>], path: [Int]) -> Int {
  if path.size < 2 { return 0 }
  last = path.size - 1
  path_cost(table, path[..last]) + leg_cost(table, path[last - 1], path[last])
}

pub spec fn ring_cost(table: [List<Int>], ring: [Int]) -> Int {
  if ring.size == 0 {
    0
  } else {
    path_cost(table, ring) + leg_cost(table, ring[ring.size - 1], ring[0])
  }
}

// The same ring, listed from another of its nodes.
pub spec fn turned(ring: [Int], turn: Int) -> [Int] {
  if 0 <= turn <= ring.size { ring[turn..] + ring[..turn] } else { ring }
}
