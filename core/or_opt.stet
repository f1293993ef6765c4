// Improves a ring by Or-opt, which takes out a short run of nodes and puts it back elsewhere, in
// either direction. It only makes moves that keep the pairs, when the ring is read from node 0.
//
// Only runs at the front of the list are tried, and the list is turned to bring each node there. So
// a run that wraps around the end is no special case.
//
// The search has four stages. The first decides when it's over, and the others only save time.
//
// 1. Laps. `improve` tries each node's runs in turn, and stops after a whole lap without a move.
//
// 2. Cascades begin after each move that a lap finds. One move often opens up just one more beside
//    it, and a lap for each move of such a cascade would take cubic time. So `follow_cascades`
//    tries every node once, and then just those that a move may have helped. Then the laps start
//    again.
//
// 3. Wider cascades begin when the laps find a second move, which shows that a cascade got away.
//    From then on, the `Watch` takes in a moved node's nearest partners, and a margin around each
//    new leg, which doubles whenever another gets away.
//
// 4. Short moves begin when nearly all of the moves since the last lap have been short for a while,
//    which `Crawl` tells. Most nodes then have far to go, a few places at a time, and it's still
//    cubic to go through the whole ring for each move. So while that lasts, short_moves goes on
//    from each move. It doesn't begin sooner, since taking a short move where a long one is better
//    gives worse tours.

part proofs/or_opt

import ./costs { Costs, Total }
import ./gaps { are_open_gaps, is_kept_ring, is_open_at, longest_run }
import ./precedence { Pair, Precedence }
import ./proofs/orders
import ./proofs/rings { detour_cost }
import ./rules {
  Move, are_below, is_order, leg_cost, moved, path_cost, ring_cost, ring_keeps, turned,
}
import ./short_moves { ShortMoves, longest_shift }

// The costs, laid out so that a search for a gap reads only two rows and one list. Reading down a
// column, or along the ring, would miss the cache at each step of a large ring.
type Lookup {
  costs: read Costs,
  precedence: read Precedence,
  transposed: Costs,
  // The cost of the leg that reaches each place in the ring.
  legs: List<Int>,
}

// A place for a run, which is after this many of the other nodes, and what the ring gains in cost
// by going through the run there.
type Gap { after: Int, detour: Total }

// Which runs are tried again after a move, besides those that touch a new leg.
type Watch {
  // Those within this many places of a new leg.
  margin: Size = 0,
  // Those that hold one of the moved node's nearest partners.
  has_partners: Bool = false,
}

fn Watch.widened(self, ring_size: Size) -> Watch {
  Watch { margin: min(2 * @margin + 1, ring_size), has_partners: true }
}

// Keeps a score of the recent moves, which a short one raises by 1 and a long one lowers.
type Crawl { score: Size = 0 }

// With this, the score only climbs while more than three moves in four are short. So the short
// moves that an ordinary search makes among its long ones don't add up, and one long move doesn't
// end a crawl for long. The hard inputs take much the same time with anything from 1 to 30.
const long_move_penalty = 3

// Notes that the ring's first node has moved to this place.
fn Crawl.note(edit self, place: Int, ring_size: Size) {
  is_short = min(place, ring_size - place) <= longest_shift
  @score = if is_short { min(@score + 1, ring_size) } else { max(@score - long_move_penalty, 0) }
}

// The score has to reach one for each node.
fn Crawl.is_crawling(self, ring_size: Size) -> Bool { @score >= ring_size }

// Makes moves until none is left that lowers the ring's cost. The ring may then start at any node.
pub fn improve(costs: Costs, precedence: Precedence, edit ring: List<Int>) {
  spec pairs = precedence.pairs
  proved require is_kept_ring(ring, pairs, costs.rows.size),
    precedence.later.size == costs.rows.size
  claim is_permutation(ring, old ring) and ring_keeps(ring, pairs)
  claim ring_cost(costs.rows, ring) <= ring_cost(costs.rows, old ring)
  claim is_settled(costs.rows, pairs, ring)
  claim terminates

  var lookup = Lookup {
    costs,
    precedence,
    transposed: costs.transposed(),
    legs: legs_of(costs, ring),
  }

  var idle_turns = 0, watch = Watch {}
  spec var last_moved = ring[..]
  while idle_turns < ring.size {
    // The lookup keeps up with the ring.
    invariant identical(lookup.costs, costs) and identical(lookup.precedence, precedence)
    invariant lookup.describes(ring) and is_permutation(ring, old ring)

    // Since the last move, the ring has only been turned, and no turn had a move to make.
    invariant 0 <= idle_turns <= ring.size and last_moved.size == ring.size
    invariant ring == turned(last_moved, idle_turns)
    invariant every turn in 0..idle_turns {
      is_front_settled(costs.rows, pairs, turned(last_moved, turn))
    }

    // Each move saves at least 1, and between moves there's at most one lap of turns.
    decreases (ring_cost(costs.rows, ring) - rings.cost_floor(ring.size), ring.size - idle_turns)

    proof rings.has_a_floor(costs.rows, ring)
    if move_front(lookup, ring) is some(better) {
      ring = better
      lookup.legs = legs_of(costs, ring)
      follow_cascades(edit lookup, edit ring, watch)
      watch = watch.widened(ring.size)
      idle_turns = 0
      spec last_moved = ring[..]
    } else {
      proof rings.turning_keeps_the_cost(costs.rows, ring, 1)
      proof orders.turning_keeps_the_pairs(ring, 1, precedence.pairs)
      ring.rotate_left(1)
      lookup.legs.rotate_left(1)
      idle_turns += 1
    }
  }
}

// Tries the runs that start at each node, and tries them again only if `watch` says so after a
// move. That may miss a move into a new gap further away, which the next lap finds.
fn follow_cascades(edit lookup: Lookup, edit ring: List<Int>, watch: Watch) {
  spec table = old lookup.costs.rows
  proved require lookup.describes(ring), are_below(ring, table.size)
  claim identical(lookup.costs, old lookup.costs)
    and identical(lookup.precedence, old lookup.precedence)
  claim lookup.describes(ring)
  claim is_permutation(ring, old ring) and ring_cost(table, ring) <= ring_cost(table, old ring)

  var is_due = List.filled(lookup.costs.size(), true)
  var crawl = Crawl {}, short = ShortMoves()
  while ring.find_where(node => is_due[node]) is some(turn) {
    invariant lookup.describes(ring) and short.is_for(lookup.precedence.pairs, table.size)
    decreases (ring_cost(table, ring) - rings.cost_floor(ring.size), is_due.count_of(true))

    proof rings.has_a_floor(table, ring)
    proof rings.turning_keeps_the_cost(table, ring, turn)
    proof orders.turning_keeps_the_pairs(ring, turn, lookup.precedence.pairs)
    ring.rotate_left(turn)
    lookup.legs.rotate_left(turn)
    if move_front(lookup, ring) is some(better) {
      mark_changed_runs(edit is_due, ring, better, watch.margin)
      if watch.has_partners { mark_freed_runs(edit is_due, lookup.precedence, ring) }
      place = better.find(ring[0]) else never
      ring = better
      crawl.note(place, ring.size)
      if crawl.is_crawling(ring.size) {
        short.follow(lookup.costs, lookup.precedence, edit ring, place)
      }

      lookup.legs = legs_of(lookup.costs, ring)
    } else {
      is_due[ring[0]] = false
    }
  }
}

// Marks the first node of each run that's reached, crossed or left by a leg that only `after` has,
// and `margin` more nodes on either side.
fn mark_changed_runs(edit is_due: [Bool], before: [Int], after: [Int], margin: Size) {
  proved require are_below(before, is_due.size), are_below(after, is_due.size)

  var came_from = List.filled(is_due.size, 0)
  for at, node in before { came_from[node] = node_before(before, at) }
  for at, node in after {
    if came_from[node] == node_before(after, at) { continue }
    mark_places(edit is_due, after, at - longest_run - margin, at + margin)
  }
}

// Marks the runs that hold the first node's nearest partner on either side, which may go further
// once it has moved. Marking its other partners would let pairs that follow from others change the
// tour.
fn mark_freed_runs(edit is_due: [Bool], precedence: Precedence, ring: [Int]) {
  proved require ring.size > 0, are_below(ring, is_due.size), precedence.later.size == is_due.size

  is_later = precedence.marks(precedence.later[ring[0]])
  if ring.find_where(node => is_later[node]) is some(at) {
    mark_places(edit is_due, ring, at - longest_run + 1, at)
  }

  is_earlier = precedence.marks(precedence.earlier[ring[0]])
  if ring.find_last_where(node => is_earlier[node]) is some(at) {
    mark_places(edit is_due, ring, at - longest_run + 1, at)
  }
}

// Marks the nodes at the places `first..=last`, which may wrap around the ring.
fn mark_places(edit is_due: [Bool], ring: [Int], first: Int, last: Int) {
  proved require ring.size > 0, are_below(ring, is_due.size)

  for place in first..=last { is_due[ring[place.floor_mod(ring.size)]] = true }
}

inline fn node_before(ring: [Int], at: Int) -> Int {
  ring[if at == 0 { ring.size - 1 } else { at - 1 }]
}

fn legs_of(costs: Costs, ring: [Int]) -> List<Int> {
  proved require are_below(ring, costs.rows.size)
  claim are_legs_of(costs.rows, ring, result)

  List.filled_by(ring.size, at => costs.row(node_before(ring, at))[ring[at]])
}

// Returns a cheaper ring, if moving a run from the front makes one.
fn move_front(lookup: Lookup, ring: [Int]) -> List<Int>? {
  spec table = lookup.costs.rows
  proved require lookup.describes(ring), are_below(ring, table.size)
  claim if result is some(better) {
    is_permutation(better, ring)
      and ring_keeps(better, lookup.precedence.pairs)
      and ring_cost(table, better) < ring_cost(table, ring)
  } else {
    is_front_settled(table, lookup.precedence.pairs, ring)
  }

  for length in 1..min(longest_run + 1, ring.size) {
    invariant every shorter in 1..length {
      is_run_settled(table, lookup.precedence.pairs, ring, shorter)
    }

    run = ring[..length]
    rest = ring[length..]
    current =
      closing_detour(lookup.costs, rest, run[0], run[length - 1]) + lookup.costs.path_total(run)
    prove ring == run + rest
    prove ring == rest[..0] + run + rest[0..]
    proof rings.cost_of_insertion(table, rest, 0, run)
    prove ring_cost(table, rest) + current == ring_cost(table, ring)
    prove if length == 1 { run.reversed() == run }
    prove is_permutation(run.reversed() + rest, ring)
    is_open = gaps.open_gaps(lookup.precedence, run, rest)
    proof gaps.reversing(is_open, run, rest, lookup.precedence.pairs, ring.size)
    if insert_below(lookup, rest, is_open, run, current) is some(better) { return better }
    if length > 1
        and gaps.may_reverse(lookup.precedence, run)
        and insert_below(lookup, rest, is_open, run.reversed(), current) is some(better) {
      return better
    }
  }

  none
}

// Puts a run into the open gap where it adds the least, if that adds less than `limit`.
fn insert_below(
  lookup: Lookup,
  rest: [Int],
  is_open: [Bool],
  run: [Int],
  limit: Total,
) -> List<Int>? {
  spec table = lookup.costs.rows
  proved require rest.size > 0, run.size > 0, lookup.describes_end(rest)
  proved require are_below(rest, table.size), are_below(run, table.size)
  proved require are_open_gaps(is_open, run, rest, lookup.precedence.pairs)
  claim if result is some(better) {
    is_permutation(better, run + rest)
      and ring_keeps(better, lookup.precedence.pairs)
      and ring_cost(table, better) < ring_cost(table, rest) + limit
  } else {
    no_gap_is_below(table, lookup.precedence.pairs, rest, run, ring_cost(table, rest) + limit)
  }

  gap = cheapest_gap(lookup, rest, is_open, run[0], run[run.size - 1])
  prove every after in 0..=rest.size {
    if is_open_at(is_open, after) {
      ring_cost(table, rest[..after] + run + rest[after..])
        >= ring_cost(table, rest) + gap.detour + path_cost(table, run)
    }
  } by {
    rings.cost_of_insertion(table, rest, after, run)
  }

  if gap.detour + lookup.costs.path_total(run) >= limit { return none }
  proof rings.cost_of_insertion(table, rest, gap.after, run)
  rest[..gap.after] + run + rest[gap.after..]
}

// Nearly all of the search's time is spent in this loop. Gap 0 is where the run is now, so it's
// always open.
fn cheapest_gap(lookup: Lookup, rest: [Int], is_open: [Bool], first: Int, last: Int) -> Gap {
  spec table = lookup.costs.rows
  proved require rest.size > 0, lookup.describes_end(rest), are_below(rest, table.size)
  proved require 0 <= first < table.size, 0 <= last < table.size, is_open.size == rest.size
  claim 0 <= result.after < rest.size and is_open_at(is_open, result.after)
  claim result.detour == detour_cost(table, rest, result.after, first, last)
  claim every after in 0..=rest.size {
    if is_open_at(is_open, after) {
      result.detour <= detour_cost(table, rest, after, first, last)
    }
  }

  to_first = lookup.transposed.row(first)
  from_last = lookup.costs.row(last)
  legs = lookup.legs.last_items(rest.size)

  var best = Gap { after: 0, detour: closing_detour(lookup.costs, rest, first, last) }
  for after in 1..rest.size {
    // The best gap so far has the detour that it says, and no earlier one has a smaller.
    invariant is_open_at(is_open, best.after)
    invariant every earlier in 0..after {
      if is_open_at(is_open, earlier) {
        best.detour <= detour_cost(table, rest, earlier, first, last)
      }
    }

    detour = Total(to_first[rest[after - 1]]) + from_last[rest[after]] - legs[after]
    if detour < best.detour and is_open[after] { best = Gap { after, detour } }
  }

  best
}

// What it adds to go from the end of `rest` to its start by way of a run, apart from the run's
// legs.
fn closing_detour(costs: Costs, rest: [Int], first: Int, last: Int) -> Total {
  (from, to) = (rest[rest.size - 1], rest[0])
  costs.leg(from, first) + costs.leg(last, to) - costs.leg(from, to)
}
