// Lemmas on how the costs of paths and rings add up.

import ../rules { are_below, is_order, leg_cost, path_cost, ring_cost, turned }

pub proof fn cost_of_join(table: [List<Int>], a: [Int], b: [Int]) {
  require a.size > 0, b.size > 0
  decreases b.size
  claim path_cost(table, a + b)
    == path_cost(table, a) + leg_cost(table, a[a.size - 1], b[0]) + path_cost(table, b)

  if b.size > 1 { cost_of_join(table, a, b[..b.size - 1]) }
}

// A ring costs the same wherever its list starts.
pub proof fn cost_ignores_the_start(table: [List<Int>], a: [Int], b: [Int]) {
  claim ring_cost(table, a + b) == ring_cost(table, b + a)

  if a.size > 0 and b.size > 0 { cost_of_join(table, a, b) }
}

pub proof fn turning_keeps_the_cost(table: [List<Int>], ring: [Int], turn: Int) {
  require 0 <= turn <= ring.size
  claim ring_cost(table, turned(ring, turn)) == ring_cost(table, ring)
  claim is_permutation(turned(ring, turn), ring)

  cost_ignores_the_start(table, ring[..turn], ring[turn..])
}

pub proof fn turns_add_up(ring: [Int], a: Int, b: Int) {
  require 0 <= a <= ring.size, 0 <= b <= ring.size
  claim turned(turned(ring, a), b)
    == turned(ring, if a + b < ring.size { a + b } else { a + b - ring.size })
}

// What it adds to a ring to go through `first` and `last` after this many of its nodes.
pub spec fn detour_cost(table: [List<Int>], ring: [Int], after: Int, first: Int, last: Int) -> Int {
  require ring.size > 0, 0 <= after <= ring.size

  from = if after == 0 { ring[ring.size - 1] } else { ring[after - 1] }
  to = if after == ring.size { ring[0] } else { ring[after] }
  leg_cost(table, from, first) + leg_cost(table, last, to) - leg_cost(table, from, to)
}

pub proof fn cost_of_insertion(table: [List<Int>], ring: [Int], after: Int, run: [Int]) {
  require ring.size > 0, run.size > 0, 0 <= after <= ring.size
  claim ring_cost(table, ring[..after] + run + ring[after..])
    == ring_cost(table, ring)
      + detour_cost(table, ring, after, run[0], run[run.size - 1])
      + path_cost(table, run)
}

// No ring costs less than this, so it can't get cheaper forever.
pub spec fn cost_floor(size: Int) -> Int { size * -(1 << 63) }

pub proof fn has_a_floor(table: [List<Int>], ring: [Int]) {
  require every row in table {
    every cost in row { cost >= -(1 << 63) }
  }

  claim ring_cost(table, ring) >= cost_floor(ring.size)

  prove every n in 1..=ring.size { path_cost(table, ring[..n]) >= cost_floor(n - 1) }
}

// An order has each number below its size once, and nothing else.
pub proof fn counts_of_an_order(order: [Int], size: Int) {
  require size >= 0, is_order(order, size)
  claim order.size == size and are_below(order, size)
  claim every node in 0..size { order.count_of(node) == 1 }

  permutation_size(order, range_list(0, size))
}

pub proof fn counts_make_an_order(order: [Int], size: Int) {
  require are_below(order, size), every node in 0..size { order.count_of(node) == 1 }
  claim is_order(order, size)

  prove every node in 0..size { range_list(0, size).count_of(node) == 1 }
}
