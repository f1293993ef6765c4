// The terms of short_moves' claims, and why a move within a stretch is a move in the whole order.

part of short_moves

spec fn PairTable.is_for(self, pairs: [Pair], size: Int) -> Bool {
  @rows.size == size and @pairs == pairs
}

// Its table, if it has made one, is of these pairs.
pub spec fn ShortMoves.is_for(self, pairs: [Pair], size: Int) -> Bool {
  if @paired is some(paired) { paired.is_for(pairs, size) }
}

// `after` has the same nodes and the same ends as `before`, and keeps the pairs.
spec fn is_rearranged(after: [Int], before: [Int], pairs: [Pair]) -> Bool {
  after.size == before.size > 0
    and is_permutation(after, before)
    and after[0] == before[0]
    and after[after.size - 1] == before[before.size - 1]
    and keeps(after, pairs)
}

// The run at `from..to` is paired with none of the other nodes in `start..end`, apart from its
// ends.
spec fn is_open_stretch(
  order: [Int],
  pairs: [Pair],
  start: Int,
  from: Int,
  to: Int,
  end: Int,
) -> Bool {
  0 <= start < from < to < end <= order.size and every at in from..to {
    (every behind in start + 1..from { not is_pair(pairs, order[behind], order[at]) })
      and every ahead in to..end - 1 { not is_pair(pairs, order[at], order[ahead]) }
  }
}

// What a path costs with a run after this many of its nodes.
spec fn cost_with(table: [List<Int>], rest: [Int], after: Int, run: [Int]) -> Int {
  require 0 <= after <= rest.size

  path_cost(table, rest[..after] + run + rest[after..])
}

proof fn cost_of_insertion_in_a_path(table: [List<Int>], rest: [Int], after: Int, run: [Int]) {
  require 0 < after < rest.size, run.size > 0
  claim cost_with(table, rest, after, run)
    == path_cost(table, rest)
      + rings.detour_cost(table, rest, after, run[0], run[run.size - 1])
      + path_cost(table, run)

  rings.cost_of_insertion(table, rest, after, run)
}

// Moves the run at `from..to` to after this many of the stretch's other nodes, as `placed`.
proof fn moving_in_a_stretch(
  table: [List<Int>],
  pairs: [Pair],
  order: [Int],
  start: Int,
  from: Int,
  to: Int,
  end: Int,
  after: Int,
  placed: [Int],
) {
  require keeps(order, pairs), is_open_stretch(order, pairs, start, from, to, end)

  spec run = order[from..to]
  spec rest = order[start..from] + order[to..end]

  require 0 < after < rest.size
  require placed == run or (placed == run.reversed() and no_pair_leads(pairs, run, run))
  require cost_with(table, rest, after, placed) < cost_with(table, rest, from - start, run)

  spec moved = order[..start] + (rest[..after] + placed + rest[after..]) + order[end..]
  claim is_rearranged(moved, order, pairs) and path_cost(table, moved) < path_cost(table, order)

  stretch = order[start..end]
  (a, b) = (order[start..from], order[to..end])
  moving_keeps_the_pairs(pairs, a, run, b, after, placed)
  replacing_a_stretch(
    table,
    pairs,
    order[..start],
    stretch,
    rest[..after] + placed + rest[after..],
    order[end..],
  )
}

proof fn moving_keeps_the_pairs(
  pairs: [Pair],
  a: [Int],
  run: [Int],
  b: [Int],
  after: Int,
  placed: [Int],
) {
  require a.size > 0, b.size > 0, 0 < after < a.size + b.size, keeps(a + run + b, pairs)
  require no_pair_leads(pairs, a[1..], run), no_pair_leads(pairs, run, b[..b.size - 1])
  require placed == run or (placed == run.reversed() and no_pair_leads(pairs, run, run))
  claim is_rearranged((a + b)[..after] + placed + (a + b)[after..], a + run + b, pairs)

  (head, tail) = ((a + b)[..after], (a + b)[after..])
  if after <= a.size {
    prove head + run + tail == a[..after] + run + a[after..] + b
    orders.swapping_parts(a[..after], a[after..], run, b, pairs)
  } else {
    at = after - a.size
    orders.swapping_parts(a, run, b[..at], b[at..], pairs)
  }

  gaps.reversing_in_an_order(head, run, tail, pairs)
}

proof fn replacing_a_stretch(
  table: [List<Int>],
  pairs: [Pair],
  head: [Int],
  before: [Int],
  after: [Int],
  tail: [Int],
) {
  require keeps(head + before + tail, pairs), is_rearranged(after, before, pairs)
  claim is_rearranged(head + after + tail, head + before + tail, pairs)
  claim path_cost(table, head + after + tail) - path_cost(table, after)
    == path_cost(table, head + before + tail) - path_cost(table, before)

  orders.keeping_three_parts(head, before, tail, pairs)
  orders.keeping_three_parts(head, after, tail, pairs)
  if head.size > 0 {
    rings.cost_of_join(table, head, before)
    rings.cost_of_join(table, head, after)
  }

  if tail.size > 0 {
    rings.cost_of_join(table, head + before, tail)
    rings.cost_of_join(table, head + after, tail)
  }
}
