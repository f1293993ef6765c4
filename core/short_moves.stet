// Makes the Or-opt moves that take a run just a few places. Trying or making one takes the same
// time however large the ring is, so a search can afford millions of them.
//
// It may leave some, and it never moves node 0 or the node before it. or_opt finds those moves,
// and says when these begin.

part proofs/short_moves

import ./costs { Costs, Total }
import ./gaps { is_kept_ring, longest_run }
import ./precedence { Pair, Precedence }
import ./proofs/orders { no_pair_leads }
import ./proofs/rings
import ./rules { are_below, is_pair, keeps, path_cost, ring_cost, ring_keeps }

// The most nodes that a short move takes a run past. Each try looks at that many gaps on either
// side, so more is slower. With too few, a crawl's moves don't count as short: at 2, the paint shop
// in test/hard_pairs.stet takes over twenty times as long. Any change may change which tour is
// found.
pub const longest_shift = 8

// Tells in one step whether two nodes are a pair, however many pairs they're in.
type PairTable { rows: List<List<Bool>>, pairs: ProofOnly<List<Pair>> }
  claim every earlier in 0..@rows.size {
    @rows[earlier].size == @rows.size
      and every later in 0..@rows.size { @rows[earlier][later] == is_pair(@pairs, earlier, later) }
  }

fn PairTable.of(precedence: Precedence) -> PairTable {
  claim result.is_for(precedence.pairs, precedence.later.size)

  rows = precedence.later.map(later => precedence.marks(later))
  PairTable { rows, pairs: precedence.pairs }
}

inline fn PairTable.has(self, earlier: Int, later: Int) -> Bool { @rows[earlier][later] }

pub type ShortMoves {
  // This takes a byte for each leg, so it's only made once it's needed.
  paired: PairTable?,
}

pub fn ShortMoves.new() -> ShortMoves { ShortMoves { paired: none } }

// Makes the short moves around one place of the ring, and those that they open up in turn.
pub fn ShortMoves.follow(
  edit self,
  costs: Costs,
  precedence: Precedence,
  edit ring: List<Int>,
  place: Int,
) {
  spec table = costs.rows
  spec pairs = precedence.pairs
  proved require is_kept_ring(ring, pairs, table.size), 0 <= place < ring.size
  proved require precedence.later.size == table.size, @is_for(pairs, table.size)
  claim @is_for(pairs, table.size)
  claim is_permutation(ring, old ring) and ring_keeps(ring, pairs)
  claim ring_cost(table, ring) <= ring_cost(table, old ring)

  if @paired is none { @paired = PairTable.of(precedence) }
  follow_in_ring(costs, @paired else never, edit ring, place)
}

// The same, given the table. It reads the ring from node 0, where the pairs are a plain order.
fn follow_in_ring(costs: Costs, paired: PairTable, edit ring: List<Int>, place: Int) {
  spec table = costs.rows
  proved require is_kept_ring(ring, paired.pairs, table.size), 0 <= place < ring.size
  proved require paired.rows.size == table.size
  claim is_permutation(ring, old ring) and ring_keeps(ring, paired.pairs)
  claim ring_cost(table, ring) <= ring_cost(table, old ring)

  proof rings.counts_of_an_order(ring, ring.size)
  turn = ring.find(0) else never
  proof rings.turning_keeps_the_cost(table, ring, turn)
  ring.rotate_left(turn)
  follow_in_order(costs, paired, edit ring, (place - turn).floor_mod(ring.size))
  proof orders.reading_a_tour(ring, paired.pairs)
  proof rings.turning_keeps_the_cost(table, ring, ring.size - turn)
  proof orders.turning_keeps_the_pairs(ring, ring.size - turn, paired.pairs)
  ring.rotate_left(ring.size - turn)
}

// The same for an order whose two ends stay where they are.
fn follow_in_order(costs: Costs, paired: PairTable, edit order: [Int], place: Int) {
  spec table = costs.rows
  proved require are_below(order, table.size), paired.rows.size == table.size
  proved require keeps(order, paired.pairs), 0 <= place < order.size
  claim is_rearranged(order, old order, paired.pairs)
  claim path_cost(table, order) <= path_cost(table, old order)

  // The runs that start in `at..end` are still to be tried.
  var at = max(place - longest_shift - longest_run, 1)
  var end = place + longest_shift + longest_run + 1
  while at < min(end, order.size - 1) {
    // Each move saves at least 1, and between moves, `at` only goes forward.
    decreases (ring_cost(table, order) - rings.cost_floor(order.size), order.size - at)

    proof rings.has_a_floor(table, order)
    if move_from(costs, paired, edit order, at) is some(to) {
      end = max(end, max(at, to) + longest_run + 1)
      at = max(min(at, to) - longest_run, 1)
    } else {
      at += 1
    }
  }
}

// Moves a run that starts at this place, if that makes the order cheaper, and returns its new
// place.
fn move_from(costs: Costs, paired: PairTable, edit order: [Int], at: Int) -> Int? {
  spec table = costs.rows
  spec pairs = paired.pairs
  proved require are_below(order, table.size), paired.rows.size == table.size
  proved require keeps(order, pairs), 0 < at < order.size
  claim if result is some(to) {
    0 < to < order.size
      and is_rearranged(order, old order, pairs)
      and path_cost(table, order) < path_cost(table, old order)
  } else {
    order == old order
  }

  for length in 1..min(longest_run + 1, order.size - at) {
    // The run can pass all of `rest` but its ends.
    run = order[at..at + length]
    (start, end) = open_stretch(paired, order, at, at + length)
    rest = order[start..at] + order[at + length..end]
    (after, is_reversed) = better_placing(costs, paired, rest, at - start, run) else continue
    placed = if is_reversed { run.reversed() } else { run }
    proof moving_in_a_stretch(table, pairs, order, start, at, at + length, end, after, placed)
    order[start..end].copy_from(rest[..after] + placed + rest[after..])
    return start + after
  }

  none
}

// Finds a gap where the run costs less than after `now` nodes of `rest`, trying it forward and then
// backward. Returns how many nodes it should be after, and whether it's reversed.
inline fn better_placing(
  costs: Costs,
  paired: PairTable,
  rest: [Int],
  now: Int,
  run: [Int],
) -> (Int, Bool)? {
  spec table = costs.rows
  proved require are_below(rest, table.size),
    are_below(run, table.size),
    paired.rows.size == table.size
  proved require 0 < now < rest.size, run.size > 0
  claim if result is some((after, is_reversed)) {
    placed = if is_reversed { run.reversed() } else { run }
    0 < after < rest.size
      and (if is_reversed { no_pair_leads(paired.pairs, run, run) })
      and cost_with(table, rest, after, placed) < cost_with(table, rest, now, run)
  }

  current = added_cost(costs, rest, now, run)
  if gap_below(costs, rest, run, current) is some(after) { return (after, false) }
  if run.size == 1 or not may_reverse(paired, run) { return none }
  (try gap_below(costs, rest, run.reversed(), current), true)
}

// Widens the run at `from..to` by the nodes that it can pass, and by one more on each side.
fn open_stretch(paired: PairTable, order: [Int], from: Int, to: Int) -> (Int, Int) {
  proved require are_below(order, paired.rows.size), 0 < from < to < order.size
  claim is_open_stretch(order, paired.pairs, result.0, from, to, result.1)

  run = order[from..to]
  var first = from - 1, last = to
  while first > max(from - 1 - longest_shift, 0)
      and not run.any(node => paired.has(order[first], node)) {
    first -= 1
  }

  while last < min(to + longest_shift, order.size - 1)
      and not run.any(node => paired.has(node, order[last])) {
    last += 1
  }

  (first, last + 1)
}

fn may_reverse(paired: PairTable, run: [Int]) -> Bool {
  proved require are_below(run, paired.rows.size)
  claim result == no_pair_leads(paired.pairs, run, run)

  not run.any(node => run.any(other => paired.has(node, other)))
}

// Returns how many nodes of `rest` the run adds least after, if that's less than `limit`.
fn gap_below(costs: Costs, rest: [Int], run: [Int], limit: Total) -> Int? {
  spec table = costs.rows
  proved require are_below(rest, table.size), are_below(run, table.size), run.size > 0
  claim if result is some(after) {
    0 < after < rest.size and cost_with(table, rest, after, run) < path_cost(table, rest) + limit
  }

  var best: Int? = none, least = limit
  for after in 1..rest.size {
    added = added_cost(costs, rest, after, run)
    if added < least { (best, least) = (after, added) }
  }

  best
}

// What it adds to a path to go through a run after this many of its nodes.
inline fn added_cost(costs: Costs, rest: [Int], after: Int, run: [Int]) -> Total {
  spec table = costs.rows
  proved require are_below(rest, table.size), are_below(run, table.size)
  proved require 0 < after < rest.size, run.size > 0
  claim cost_with(table, rest, after, run) == path_cost(table, rest) + result

  proof cost_of_insertion_in_a_path(table, rest, after, run)
  (from, to) = (rest[after - 1], rest[after])
  costs.leg(from, run[0])
    + costs.path_total(run)
    + costs.leg(run[run.size - 1], to)
    - costs.leg(from, to)
}
