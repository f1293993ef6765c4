// Why the open gaps are exactly those where the ring keeps the pairs.

part of gaps

// The ring has every node and keeps the pairs, and node 0 is in none of them.
pub spec fn is_kept_ring(ring: [Int], pairs: [Pair], size: Int) -> Bool {
  ring.size == size
    and is_order(ring, size)
    and are_pairs_within(pairs, 1, size)
    and ring_keeps(ring, pairs)
}

// The gap after all the rest is gap 0 again, which is where the run is now.
pub spec fn is_open_at(is_open: [Bool], after: Int) -> Bool {
  not (0 < after < is_open.size) or is_open[after]
}

pub spec fn are_open_gaps(is_open: [Bool], run: [Int], rest: [Int], pairs: [Pair]) -> Bool {
  opaque
  is_open.size == rest.size and every after in 0..=rest.size {
    is_open_at(is_open, after) == ring_keeps(rest[..after] + run + rest[after..], pairs)
  }
}

pub spec fn is_reversible(pairs: [Pair], run: [Int]) -> Bool {
  opaque
  if run.has(0) { are_unpaired(pairs, run) } else { no_pair_leads(pairs, run, run) }
}

spec fn are_unpaired(pairs: [Pair], nodes: [Int]) -> Bool {
  every node in nodes {
    every pair in pairs { pair.earlier != node and pair.later != node }
  }
}

spec fn are_distinct(nodes: [Int]) -> Bool {
  every at in 0..nodes.size {
    every ahead in 0..at { nodes[ahead] != nodes[at] }
  }
}

proof fn parts_of_a_ring(run: [Int], rest: [Int], pairs: [Pair], size: Int) {
  require is_kept_ring(run + rest, pairs, size), rest.size > 0
  claim are_below(run, size) and are_below(rest, size) and are_distinct(rest)
  claim every node in 0..size { run.count_of(node) + rest.count_of(node) == 1 }
  claim run.has(0) != rest.has(0)
  claim ring_keeps(rest + run, pairs)

  ring = run + rest
  rings.counts_of_an_order(ring, size)
  orders.keeping_ignores_the_start(run, rest, pairs)
}

// Since node 0 is in no pair, only what follows it matters.
proof fn reading_past_zero(a: [Int], b: [Int], pairs: [Pair], size: Int) {
  require not a.has(0), are_pairs_within(pairs, 1, size)
  claim ring_keeps(a + [0] + b, pairs) == keeps(b + a, pairs)

  orders.reading_from_first(a, b, pairs)
}

// The run can't be moved past this node.
spec fn stops(pairs: [Pair], run: [Int], node: Int) -> Bool {
  node == 0 or any other in run { is_pair(pairs, other, node) or is_pair(pairs, node, other) }
}

spec fn is_clear(pairs: [Pair], run: [Int], nodes: [Int]) -> Bool {
  every node in nodes { not stops(pairs, run, node) }
}

spec fn are_reachable_gaps(is_open: [Bool], run: [Int], rest: [Int], pairs: [Pair]) -> Bool {
  is_open.size == rest.size and every after in 0..rest.size {
    is_open[after] == (is_clear(pairs, run, rest[..after]) or is_clear(pairs, run, rest[after..]))
  }
}

proof fn reachable_gaps_are_open(
  is_open: [Bool],
  run: [Int],
  rest: [Int],
  pairs: [Pair],
  size: Int,
) {
  require is_kept_ring(run + rest, pairs, size), rest.size > 0, not run.has(0)
  require are_reachable_gaps(is_open, run, rest, pairs)
  claim are_open_gaps(is_open, run, rest, pairs)

  parts_of_a_ring(run, rest, pairs, size)
  prove every after in 1..rest.size {
    is_open[after] == ring_keeps(rest[..after] + run + rest[after..], pairs)
  } by {
    if rest[..after].has(0) {
      moving_back(run, rest[..after], rest[after..], pairs, size)
    } else {
      moving_on(run, rest[..after], rest[after..], pairs, size)
    }
  }
}

proof fn moving_on(run: [Int], a: [Int], b: [Int], pairs: [Pair], size: Int) {
  require ring_keeps(run + a + b, pairs), are_pairs_within(pairs, 1, size)
  require not run.has(0), not a.has(0), b.has(0)
  claim ring_keeps(a + run + b, pairs) == is_clear(pairs, run, a) and not is_clear(pairs, run, b)

  zero = b.find(0) else 0
  (tail, head) = (b[..zero], b[zero + 1..])
  prove run + a + b == (run + a + tail) + [0] + head
    and a + run + b == (a + run + tail) + [0] + head
  reading_past_zero(run + a + tail, head, pairs, size)
  reading_past_zero(a + run + tail, head, pairs, size)

  // Read from node 0, the move swaps the run with the nodes that it passes.
  orders.swapping_parts(head, run, a, tail, pairs)
}

proof fn moving_back(run: [Int], a: [Int], b: [Int], pairs: [Pair], size: Int) {
  require ring_keeps(run + a + b, pairs), are_pairs_within(pairs, 1, size)
  require not run.has(0), a.has(0), not b.has(0)
  claim ring_keeps(a + run + b, pairs) == is_clear(pairs, run, b) and not is_clear(pairs, run, a)

  zero = a.find(0) else 0
  (tail, head) = (a[..zero], a[zero + 1..])
  prove run + a + b == (run + tail) + [0] + (head + b)
    and a + run + b == tail + [0] + (head + run + b)
  reading_past_zero(run + tail, head + b, pairs, size)
  reading_past_zero(tail, head + run + b, pairs, size)
  orders.swapping_parts(head, b, run, tail, pairs)
}

// A pair leads from a node before `end` to one from `start` on.
spec fn is_crossed(pairs: [Pair], rest: [Int], end: Int, start: Int) -> Bool {
  opaque
  any from in 0..min(end, rest.size) {
    any to in max(start, 0)..rest.size { is_pair(pairs, rest[from], rest[to]) }
  }
}

spec fn are_uncrossed_gaps(is_open: [Bool], rest: [Int], pairs: [Pair]) -> Bool {
  is_open.size == rest.size
    and every after in 0..rest.size { is_open[after] == not is_crossed(pairs, rest, after, after) }
}

// A node that isn't listed has the place -1.
spec fn are_places(places: [Int], nodes: [Int]) -> Bool {
  (every at in 0..nodes.size { 0 <= nodes[at] < places.size and places[nodes[at]] == at })
    and every node in 0..places.size {
      places[node] == -1 or (0 <= places[node] < nodes.size and nodes[places[node]] == node)
    }
}

spec fn is_furthest(furthest: Int, places: [Int], nodes: [Int]) -> Bool {
  are_below(nodes, places.size)
    and furthest >= -1
    and (every node in nodes { places[node] <= furthest })
    and (furthest == -1 or any node in nodes { places[node] == furthest })
}

proof fn uncrossed_gaps_are_open(
  is_open: [Bool],
  run: [Int],
  rest: [Int],
  pairs: [Pair],
  size: Int,
) {
  require is_kept_ring(run + rest, pairs, size), rest.size > 0, run.has(0)
  require are_uncrossed_gaps(is_open, rest, pairs)
  claim are_open_gaps(is_open, run, rest, pairs)

  parts_of_a_ring(run, rest, pairs, size)
  prove every after in 1..rest.size {
    is_open[after] == ring_keeps(rest[..after] + run + rest[after..], pairs)
  } by {
    moving_zero(run, rest[..after], rest[after..], pairs, size)
    crossing_is_leading(pairs, rest, after)
  }
}

proof fn crossing_is_leading(pairs: [Pair], rest: [Int], after: Int) {
  require 0 <= after <= rest.size
  claim is_crossed(pairs, rest, after, after)
    == not no_pair_leads(pairs, rest[..after], rest[after..])
}

proof fn moving_zero(run: [Int], a: [Int], b: [Int], pairs: [Pair], size: Int) {
  require ring_keeps(run + a + b, pairs), are_pairs_within(pairs, 1, size), run.has(0), not a.has(0)
  claim ring_keeps(a + run + b, pairs) == no_pair_leads(pairs, a, b)

  zero = run.find(0) else 0
  (tail, head) = (run[..zero], run[zero + 1..])
  prove run + a + b == tail + [0] + (head + a + b) and a + run + b == (a + tail) + [0] + (head + b)
  reading_past_zero(tail, head + a + b, pairs, size)
  reading_past_zero(a + tail, head + b, pairs, size)

  // Read from node 0, the move swaps the two parts of the rest.
  orders.swapping_parts(head, a, b, tail, pairs)
}

// A run that may be reversed has the same gaps either way, and any other has none backward.
pub proof fn reversing(is_open: [Bool], run: [Int], rest: [Int], pairs: [Pair], size: Int) {
  require is_kept_ring(run + rest, pairs, size),
    rest.size > 0,
    are_open_gaps(is_open, run, rest, pairs)
  claim if is_reversible(pairs, run) {
    are_open_gaps(is_open, run.reversed(), rest, pairs)
  } else {
    every after in 0..=rest.size {
      not ring_keeps(rest[..after] + run.reversed() + rest[after..], pairs)
    }
  }

  prove every after in 0..=rest.size {
    ring_keeps(rest[..after] + run.reversed() + rest[after..], pairs)
      == (is_reversible(pairs, run) and ring_keeps(rest[..after] + run + rest[after..], pairs))
  } by {
    reversing_in_a_gap(run, rest, after, pairs, size)
  }
}

proof fn reversing_in_a_gap(run: [Int], rest: [Int], after: Int, pairs: [Pair], size: Int) {
  require is_kept_ring(run + rest, pairs, size), rest.size > 0, 0 <= after <= rest.size
  claim ring_keeps(rest[..after] + run.reversed() + rest[after..], pairs)
    == (is_reversible(pairs, run) and ring_keeps(rest[..after] + run + rest[after..], pairs))

  parts_of_a_ring(run, rest, pairs, size)
  (a, b) = (rest[..after], rest[after..])
  if run.has(0) {
    reversing_around_zero(run, a, b, pairs, size)
  } else {
    // The run keeps the pairs by itself, as it does where it is now.
    reversing_in_a_ring(run, [], rest, pairs, size)
    reversing_in_a_ring(run, a, b, pairs, size)
  }
}

proof fn reversing_in_a_ring(run: [Int], a: [Int], b: [Int], pairs: [Pair], size: Int) {
  require not run.has(0), a.has(0) or b.has(0), are_pairs_within(pairs, 1, size)
  claim if ring_keeps(a + run + b, pairs) { keeps(run, pairs) }
  claim if keeps(run, pairs) {
    ring_keeps(a + run.reversed() + b, pairs)
      == (no_pair_leads(pairs, run, run) and ring_keeps(a + run + b, pairs))
  }

  back = run.reversed()
  if a.has(0) {
    zero = a.find(0) else 0
    (tail, head) = (a[..zero], a[zero + 1..])
    prove a + run + b == tail + [0] + (head + run + b)
      and a + back + b == tail + [0] + (head + back + b)
    reading_past_zero(tail, head + run + b, pairs, size)
    reading_past_zero(tail, head + back + b, pairs, size)
    reversing_in_an_order(head, run, b + tail, pairs)
  } else {
    zero = b.find(0) else 0
    (tail, head) = (b[..zero], b[zero + 1..])
    prove a + run + b == (a + run + tail) + [0] + head
      and a + back + b == (a + back + tail) + [0] + head
    reading_past_zero(a + run + tail, head, pairs, size)
    reading_past_zero(a + back + tail, head, pairs, size)
    reversing_in_an_order(head + a, run, tail, pairs)
  }
}

pub proof fn reversing_in_an_order(head: [Int], run: [Int], tail: [Int], pairs: [Pair]) {
  claim if keeps(head + run + tail, pairs) { keeps(run, pairs) }
  claim if keeps(run, pairs) {
    keeps(head + run.reversed() + tail, pairs)
      == (no_pair_leads(pairs, run, run) and keeps(head + run + tail, pairs))
  }
}

proof fn reversing_around_zero(run: [Int], a: [Int], b: [Int], pairs: [Pair], size: Int) {
  require ring_keeps(run + (a + b), pairs), are_pairs_within(pairs, 1, size)
  require run.count_of(0) == 1,
    not a.has(0),
    every node in 1..size { run.has(node) or (a + b).has(node) }
  claim ring_keeps(a + run.reversed() + b, pairs)
    == (are_unpaired(pairs, run) and ring_keeps(a + run + b, pairs))

  zero = run.find(0) else 0
  (tail, head) = (run[..zero], run[zero + 1..])
  prove not head.has(0) and not head.reversed().has(0)
  prove run.reversed() == head.reversed() + [0] + tail.reversed()
  reading_around_zero(tail, head, [], a + b, pairs, size)
  reading_around_zero(tail, head, a, b, pairs, size)
  reading_around_zero(head.reversed(), tail.reversed(), a, b, pairs, size)
  swapping_the_ends(head, a + b, b + a, tail, pairs)
}

proof fn reading_around_zero(
  tail: [Int],
  head: [Int],
  a: [Int],
  b: [Int],
  pairs: [Pair],
  size: Int,
) {
  require not tail.has(0), not a.has(0), are_pairs_within(pairs, 1, size)
  claim ring_keeps(a + (tail + [0] + head) + b, pairs) == keeps(head + (b + a) + tail, pairs)
}

// An order's two ends can only trade places and be reversed if they're in no pair.
proof fn swapping_the_ends(head: [Int], middle: [Int], other: [Int], tail: [Int], pairs: [Pair]) {
  require keeps(head + middle + tail, pairs), every node in middle { other.has(node) }
  require every pair in pairs {
    (head.has(pair.earlier) or middle.has(pair.earlier) or tail.has(pair.earlier))
      and (head.has(pair.later) or middle.has(pair.later) or tail.has(pair.later))
  }

  claim keeps(tail.reversed() + other + head.reversed(), pairs)
    == (are_unpaired(pairs, head)
      and are_unpaired(pairs, tail)
      and keeps(head + other + tail, pairs))

  orders.keeping_three_parts(head, other, tail, pairs)
  if keeps(tail.reversed() + other + head.reversed(), pairs) {
    prove every pair in pairs {
      not head.has(pair.earlier)
        and not head.has(pair.later)
        and not tail.has(pair.earlier)
        and not tail.has(pair.later)
    } by {
      prove is_pair(pairs, pair.earlier, pair.later)
    }
  }
}
