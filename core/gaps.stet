// Says where in a ring a run of nodes may be put without breaking a pair.
//
// The ring is `run + rest`, and keeps the pairs when it's read from node 0, which is in none.

part proofs/gaps

import ./precedence { Pair, Precedence }
import ./proofs/orders { no_pair_leads }
import ./proofs/rings
import ./rules { are_below, are_pairs_within, is_order, is_pair, keeps, ring_keeps }

// The most nodes that an Or-opt move takes.
pub const longest_run = 3

// `[after]` is whether the run may go after that many of the rest, in its present direction.
pub fn open_gaps(precedence: Precedence, run: [Int], rest: [Int]) -> List<Bool> {
  spec pairs = precedence.pairs
  proved require is_kept_ring(run + rest, pairs, precedence.later.size), rest.size > 0
  claim are_open_gaps(result, run, rest, pairs)

  proof parts_of_a_ring(run, rest, precedence.pairs, precedence.later.size)
  if run.has(0) {
    is_open = uncrossed_gaps(precedence, rest)
    proof uncrossed_gaps_are_open(is_open, run, rest, precedence.pairs, precedence.later.size)
    return is_open
  }

  is_open = reachable_gaps(precedence, run, rest)
  proof reachable_gaps_are_open(is_open, run, rest, precedence.pairs, precedence.later.size)
  is_open
}

// A run without node 0 can move either way until it meets a node that it's paired with, or node 0.
fn reachable_gaps(precedence: Precedence, run: [Int], rest: [Int]) -> List<Bool> {
  spec pairs = precedence.pairs
  proved require are_below(run, precedence.later.size), are_below(rest, precedence.later.size)
  proved require rest.has(0), rest.count_of(0) == 1
  claim are_reachable_gaps(result, run, rest, pairs)

  if not run.any(node => precedence.is_paired(node)) { return List.filled(rest.size, true) }

  is_barrier = barriers(precedence, run)
  ahead = rest.find_where(node => is_barrier[node]) else never
  behind = rest.find_last_where(node => is_barrier[node]) else never
  List.filled_by(rest.size, after => after <= ahead or after > behind)
}

fn barriers(precedence: Precedence, run: [Int]) -> List<Bool> {
  proved require are_below(run, precedence.later.size), precedence.later.size > 0
  claim result.size == precedence.later.size
  claim every node in 0..result.size { result[node] == stops(precedence.pairs, run, node) }

  var is_barrier = precedence.marks([0])
  for node in run {
    mark(edit is_barrier, precedence.earlier[node])
    mark(edit is_barrier, precedence.later[node])
  }

  is_barrier
}

fn mark(edit is_marked: [Bool], nodes: [Int]) {
  proved require are_below(nodes, is_marked.size)
  claim every node in 0..is_marked.size {
    is_marked[node] == ((old is_marked)[node] or nodes.has(node))
  }

  for node in nodes { is_marked[node] = true }
}

// Moving node 0 swaps the two parts of the rest that are on either side of the gap, so no pair may
// lead from one to the other.
fn uncrossed_gaps(precedence: Precedence, rest: [Int]) -> List<Bool> {
  spec pairs = precedence.pairs
  proved require are_below(rest, precedence.later.size), are_distinct(rest)
  claim are_uncrossed_gaps(result, rest, pairs)

  var places = List.filled(precedence.size(), -1)
  for at, node in rest {
    invariant are_places(places, rest[..at])

    places[node] = at
  }

  var is_open = List<Bool>(), furthest = -1
  for at, node in rest {
    invariant is_open.size == at
      and every after in 0..at { is_open[after] == not is_crossed(pairs, rest, after, after) }
    invariant furthest >= -1
      and every place in 0..=rest.size { (furthest >= place) == is_crossed(pairs, rest, at, place) }

    is_open.push(furthest < at)
    reached = furthest_place(places, precedence.later[node])
    furthest = max(furthest, reached)
  }

  is_open
}

fn furthest_place(places: [Int], nodes: [Int]) -> Int {
  proved require are_below(nodes, places.size)
  claim is_furthest(result, places, nodes)

  var furthest = -1
  for node in nodes { furthest = max(furthest, places[node]) }

  furthest
}

// Whether the run may also go into those gaps backward. That swaps its nodes with each other, and
// if one of them is node 0, with all the rest too.
pub fn may_reverse(precedence: Precedence, run: [Int]) -> Bool {
  proved require are_below(run, precedence.later.size)
  claim result == is_reversible(precedence.pairs, run)

  if run.has(0) { return not run.any(node => precedence.is_paired(node)) }

  not run.any(node => run.any(other => precedence.later[node].has(other)))
}
