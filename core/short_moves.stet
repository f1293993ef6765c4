// Makes the Or-opt moves that take a run just a few places. Trying or making one takes the same
// time however large the ring is, so a search can afford millions of them.
//
// It may leave some, and it never moves node 0 or the node before it. or_opt finds those moves.

import ./costs { Costs, Total }
import ./or_opt { longest_run }
import ./precedence { Pair, Precedence }

// The most nodes that a short move takes a run past.
const reach = 8

// Tells in one step whether two nodes are a pair, however many pairs they're in.
type PairTable { rows: List<List<Bool>> }

fn PairTable.of(precedence: Precedence) -> PairTable {
  PairTable { rows: precedence.later.map(later => precedence.marks(later)) }
}

inline fn PairTable.has(self, earlier: Int, later: Int) -> Bool { @rows[earlier][later] }

// Watches a search's own moves, to tell when nearly all of them are short.
pub type Crawl {
  // A short move adds 1 and a long one takes off 3. The search is crawling at one for each node.
  score: Size,
  // This takes a byte for each leg, so it's only made once it's needed.
  paired: PairTable?,
}

pub fn Crawl.new() -> Crawl { Crawl { score: 0, paired: none } }

// Notes that the ring's first node has moved to this place. If the search is crawling, it goes on
// from there with short moves.
pub fn Crawl.follow(
  edit self,
  costs: Costs,
  precedence: Precedence,
  edit ring: List<Int>,
  place: Int,
) {
  is_short = min(place, ring.size - place) <= reach
  @score = if is_short { min(@score + 1, ring.size) } else { max(@score - 3, 0) }
  if @score < ring.size { return }

  if @paired is none { @paired = PairTable.of(precedence) }
  follow_in_ring(costs, @paired else never, edit ring, place)
}

// Makes the short moves around one place of the ring, and those that they open up in turn.
fn follow_in_ring(costs: Costs, paired: PairTable, edit ring: List<Int>, place: Int) {
  turn = ring.find(0) else never
  ring.rotate_left(turn)
  follow_in_order(costs, paired, edit ring, (place - turn).floor_mod(ring.size))
  ring.rotate_left(ring.size - turn)
}

// The same for an order whose two ends stay where they are.
fn follow_in_order(costs: Costs, paired: PairTable, edit order: [Int], place: Int) {
  // The runs that start in `at..end` are still to be tried.
  var at = max(place - reach - longest_run, 1), end = place + reach + longest_run + 1
  while at < min(end, order.size - 1) {
    if move_from(costs, paired, edit order, at) is some(to) {
      end = max(end, max(at, to) + longest_run + 1)
      at = max(min(at, to) - longest_run, 1)
    } else {
      at += 1
    }
  }
}

// Moves a run that starts at this place, if that makes the order cheaper, and returns its new
// place.
fn move_from(costs: Costs, paired: PairTable, edit order: [Int], at: Int) -> Int? {
  for length in 1..min(longest_run + 1, order.size - at) {
    // The run can pass all of `rest` but its ends.
    run = order[at..at + length]
    (start, end) = open_stretch(paired, order, at, at + length)
    rest = order[start..at] + order[at + length..end]
    current = added_cost(costs, rest, at - start, run)
    if gap_below(costs, rest, run, current) is some(after) {
      order[start..end].copy_from(rest[..after] + run + rest[after..])
      return start + after
    }

    if length == 1 or not may_reverse(paired, run) { continue }
    backward = run.reversed()
    if gap_below(costs, rest, backward, current) is some(after) {
      order[start..end].copy_from(rest[..after] + backward + rest[after..])
      return start + after
    }
  }

  none
}

// Widens the run at `from..to` by the nodes that it can pass, and by one more on each side.
fn open_stretch(paired: PairTable, order: [Int], from: Int, to: Int) -> (Int, Int) {
  run = order[from..to]
  var first = from - 1, last = to
  while first > max(from - 1 - reach, 0) and not run.any(node => paired.has(order[first], node)) {
    first -= 1
  }

  while last < min(to + reach, order.size - 1)
      and not run.any(node => paired.has(node, order[last])) {
    last += 1
  }

  (first, last + 1)
}

fn may_reverse(paired: PairTable, run: [Int]) -> Bool {
  not run.any(node => run.any(other => paired.has(node, other)))
}

// Returns how many nodes of `rest` the run adds least after, if that's less than `limit`.
fn gap_below(costs: Costs, rest: [Int], run: [Int], limit: Total) -> Int? {
  var best: Int? = none, least = limit
  for after in 1..rest.size {
    added = added_cost(costs, rest, after, run)
    if added < least { (best, least) = (after, added) }
  }

  best
}

// What it adds to a path to go through a run after this many of its nodes.
inline fn added_cost(costs: Costs, rest: [Int], after: Int, run: [Int]) -> Total {
  (from, to) = (rest[after - 1], rest[after])
  costs.leg(from, run[0])
    + costs.path_total(run)
    + costs.leg(run[run.size - 1], to)
    - costs.leg(from, to)
}
