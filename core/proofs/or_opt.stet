// The terms of Or-opt's claims, and why trying the front of each turn covers every move.

part of or_opt

// No run can be moved to make the ring cheaper and keep the pairs, wherever it starts.
pub spec fn is_settled(table: [List<Int>], pairs: [Pair], ring: [Int]) -> Bool {
  every turn in 0..ring.size { is_front_settled(table, pairs, turned(ring, turn)) }
}

pub spec fn is_front_settled(table: [List<Int>], pairs: [Pair], ring: [Int]) -> Bool {
  opaque
  every length in 1..min(longest_run + 1, ring.size) { is_run_settled(table, pairs, ring, length) }
}

pub spec fn is_run_settled(table: [List<Int>], pairs: [Pair], ring: [Int], length: Int) -> Bool {
  0 <= length <= ring.size
    and no_gap_is_below(table, pairs, ring[length..], ring[..length], ring_cost(table, ring))
    and no_gap_is_below(
      table,
      pairs,
      ring[length..],
      ring[..length].reversed(),
      ring_cost(table, ring),
    )
}

pub spec fn no_gap_is_below(
  table: [List<Int>],
  pairs: [Pair],
  rest: [Int],
  run: [Int],
  limit: Int,
) -> Bool {
  opaque
  every after in 0..=rest.size {
    ring = rest[..after] + run + rest[after..]
    if ring_keeps(ring, pairs) { ring_cost(table, ring) >= limit }
  }
}

spec fn are_legs_of(table: [List<Int>], ring: [Int], legs: [Int]) -> Bool {
  legs.size == ring.size
    and (ring.size == 0 or legs[0] == leg_cost(table, ring[ring.size - 1], ring[0]))
    and every at in 1..ring.size { legs[at] == leg_cost(table, ring[at - 1], ring[at]) }
}

spec fn is_transposed(table: [List<Int>], other: [List<Int>]) -> Bool {
  other.size == table.size and every to in 0..table.size {
    every from in 0..table.size { leg_cost(other, to, from) == leg_cost(table, from, to) }
  }
}

spec fn Lookup.describes(self, ring: [Int]) -> Bool {
  is_transposed(@costs.rows, @transposed.rows)
    and are_legs_of(@costs.rows, ring, @legs)
    and @precedence.later.size == @costs.rows.size
    and is_kept_ring(ring, @precedence.pairs, @costs.rows.size)
}

// The lookup is right for a ring that ends with `rest`.
spec fn Lookup.describes_end(self, rest: [Int]) -> Bool {
  is_transposed(@costs.rows, @transposed.rows)
    and rest.size <= @legs.size
    and every at in 1..rest.size {
      @legs[@legs.size - rest.size + at] == leg_cost(@costs.rows, rest[at - 1], rest[at])
    }
}

pub proof fn stays_settled(table: [List<Int>], pairs: [Pair], ring: [Int], turn: Int) {
  require is_settled(table, pairs, ring), 0 <= turn < ring.size
  claim is_settled(table, pairs, turned(ring, turn))

  prove every next in 0..ring.size {
    is_front_settled(table, pairs, turned(turned(ring, turn), next))
  } by {
    rings.turns_add_up(ring, turn, next)
  }
}

pub proof fn no_move_is_cheaper(table: [List<Int>], pairs: [Pair], ring: [Int], move: Move) {
  require is_settled(table, pairs, ring), move.is_within(1, ring.size)
  require is_order(ring, ring.size), ring_keeps(moved(ring, move), pairs)
  claim ring_cost(table, ring) <= ring_cost(table, moved(ring, move))

  // Turn the ring to bring the run to the front. The rest is then `behind + ahead`.
  ahead = ring[..move.from]
  run = ring[move.from..move.from + move.length]
  behind = ring[move.from + move.length..]
  front = turned(ring, move.from)
  rings.turning_keeps_the_cost(table, ring, move.from)
  prove front[..move.length] == run and front[move.length..] == behind + ahead

  placed = if move.is_reversed { run.reversed() } else { run }
  rings.counts_of_an_order(ring, ring.size)
  gaps_are_shared(table, pairs, ahead, behind, placed, move.to, ring_cost(table, ring))
}

// A ring has the same gaps wherever its list starts.
proof fn gaps_are_shared(
  table: [List<Int>],
  pairs: [Pair],
  a: [Int],
  b: [Int],
  run: [Int],
  to: Int,
  limit: Int,
) {
  require no_gap_is_below(table, pairs, b + a, run, limit), 0 <= to <= a.size + b.size
  require a.count_of(0) + b.count_of(0) + run.count_of(0) == 1
  require ring_keeps((a + b)[..to] + run + (a + b)[to..], pairs)
  claim ring_cost(table, (a + b)[..to] + run + (a + b)[to..]) >= limit

  if to <= a.size {
    filled = a[..to] + run + a[to..]
    prove (b + a)[..b.size + to] + run + (b + a)[b.size + to..] == b + filled
    prove (a + b)[..to] + run + (a + b)[to..] == filled + b and a == a[..to] + a[to..]
    rings.cost_ignores_the_start(table, filled, b)
    orders.keeping_ignores_the_start(filled, b, pairs)
  } else {
    at = to - a.size
    filled = b[..at] + run + b[at..]
    prove (b + a)[..at] + run + (b + a)[at..] == filled + a
    prove (a + b)[..to] + run + (a + b)[to..] == a + filled and b == b[..at] + b[at..]
    rings.cost_ignores_the_start(table, filled, a)
    orders.keeping_ignores_the_start(filled, a, pairs)
  }
}
