// Says where in a ring a run of nodes may be put without breaking a pair.
//
// The ring is `run + rest`, and keeps the pairs when it's read from node 0, which is in none.

import ./precedence { Precedence }

// `[after]` is whether the run may go after that many of the rest, in its present direction.
pub fn open_gaps(precedence: Precedence, run: [Int], rest: [Int]) -> List<Bool> {
  if run.has(0) { return uncrossed_gaps(precedence, rest) }
  if not run.any(node => precedence.is_paired(node)) { return List.filled(rest.size, true) }

  // The run can move either way until it meets a node that it's paired with, or the order's end.
  var is_barrier = precedence.marks([0])
  for node in run {
    for other in precedence.earlier[node] { is_barrier[other] = true }
    for other in precedence.later[node] { is_barrier[other] = true }
  }

  ahead = rest.find_where(node => is_barrier[node]) else never
  behind = rest.find_last_where(node => is_barrier[node]) else never
  List.filled_by(rest.size, after => after <= ahead or after > behind)
}

// Moving node 0 swaps the two parts of the rest that are on either side of the gap, so no pair may
// lead from one to the other.
fn uncrossed_gaps(precedence: Precedence, rest: [Int]) -> List<Bool> {
  var places = List.filled(precedence.size(), -1)
  for at, node in rest { places[node] = at }

  var is_open = List<Bool>(), furthest = -1
  for at, node in rest {
    is_open.push(furthest < at)
    for later in precedence.later[node] { furthest = max(furthest, places[later]) }
  }

  is_open
}

// Whether the run may also go into those gaps backward. That swaps its nodes with each other, and
// if one of them is node 0, with all the rest too.
pub fn may_reverse(precedence: Precedence, run: [Int]) -> Bool {
  if run.has(0) { return not run.any(node => precedence.is_paired(node)) }
  not run.any(node => precedence.later[node].any(later => run.has(later)))
}
