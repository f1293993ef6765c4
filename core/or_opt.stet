// Improves a ring by Or-opt, which takes out a short run of nodes and puts it back elsewhere, in
// either direction.
//
// Only runs at the front of the list are tried, and the list is turned to bring each node there. So
// a run that wraps around the end is no special case.

import ./costs { Costs, Total }

pub const longest_run = 3

// The costs, laid out so that a search for a gap reads only two rows and one list. Reading down a
// column, or along the ring, would miss the cache at each step of a large ring.
type Lookup {
  costs: read Costs,
  transposed: Costs,
  // The cost of the leg that reaches each place in the ring.
  legs: List<Int>,
}

// A place for a run, which is after this many of the other nodes, and what the ring gains in cost
// by going through the run there.
type Gap { after: Int, detour: Total }

// Makes moves until none is left that lowers the ring's cost. The ring may then start at any node.
pub fn improve(costs: Costs, edit ring: List<Int>) {
  var lookup = Lookup { costs, transposed: costs.transposed(), legs: legs_of(costs, ring) }
  var idle_turns = 0
  while idle_turns < ring.size {
    if move_front(lookup, ring) is some(better) {
      ring = better
      lookup.legs = legs_of(costs, ring)
      idle_turns = 0
    } else {
      ring.rotate_left(1)
      lookup.legs.rotate_left(1)
      idle_turns += 1
    }
  }
}

fn legs_of(costs: Costs, ring: [Int]) -> List<Int> {
  List.filled_by(
    ring.size,
    at => costs.row(ring[if at == 0 { ring.size - 1 } else { at - 1 }])[ring[at]],
  )
}

// Returns a cheaper ring, if moving a run from the front makes one.
fn move_front(lookup: Lookup, ring: [Int]) -> List<Int>? {
  for length in 1..min(longest_run + 1, ring.size) {
    run = ring[..length]
    rest = ring[length..]
    current =
      closing_detour(lookup.costs, rest, run[0], run[length - 1]) + lookup.costs.path_total(run)
    if insert_below(lookup, rest, run, current) is some(better) { return better }
    if length > 1 and insert_below(lookup, rest, run.reversed(), current) is some(better) {
      return better
    }
  }

  none
}

// Puts a run into the rest of the ring where it adds the least, if that adds less than `limit`.
fn insert_below(lookup: Lookup, rest: [Int], run: [Int], limit: Total) -> List<Int>? {
  gap = cheapest_gap(lookup, rest, run[0], run[run.size - 1])
  if gap.detour + lookup.costs.path_total(run) >= limit { return none }
  rest[..gap.after] + run + rest[gap.after..]
}

// Nearly all of the search's time is spent in this loop.
fn cheapest_gap(lookup: Lookup, rest: [Int], first: Int, last: Int) -> Gap {
  to_first = lookup.transposed.row(first)
  from_last = lookup.costs.row(last)
  legs = lookup.legs.last_items(rest.size)

  var best = Gap { after: 0, detour: closing_detour(lookup.costs, rest, first, last) }
  for after in 1..rest.size {
    detour = Total(to_first[rest[after - 1]]) + from_last[rest[after]] - legs[after]
    if detour < best.detour { best = Gap { after, detour } }
  }

  best
}

// What it adds to go from the end of `rest` to its start by way of a run, apart from the run's
// legs.
fn closing_detour(costs: Costs, rest: [Int], first: Int, last: Int) -> Total {
  (from, to) = (rest[rest.size - 1], rest[0])
  costs.leg(from, first) + costs.leg(last, to) - costs.leg(from, to)
}
