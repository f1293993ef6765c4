// Improves a ring by Or-opt, which takes out a short run of nodes and puts it back elsewhere, in
// either direction.
//
// Only runs at the front of the list are tried, and the list is turned to bring each node there. So
// a run that wraps around the end is no special case.

import ./costs { Costs, Total }

pub const longest_run = 3

// A place for a run, which is after this many of the other nodes, and what the ring gains in cost
// by going through the run there.
type Gap { after: Int, detour: Total }

// Makes moves until none is left that lowers the ring's cost. The ring may then start at any node.
pub fn improve(costs: Costs, edit ring: List<Int>) {
  var idle_turns = 0
  while idle_turns < ring.size {
    if move_front(costs, ring) is some(better) {
      ring = better
      idle_turns = 0
    } else {
      ring.rotate_left(1)
      idle_turns += 1
    }
  }
}

// Returns a cheaper ring, if moving a run from the front makes one.
fn move_front(costs: Costs, ring: [Int]) -> List<Int>? {
  for length in 1..min(longest_run + 1, ring.size) {
    run = ring[..length]
    rest = ring[length..]
    current =
      detour(costs, rest[rest.size - 1], run[0], run[length - 1], rest[0]) + costs.path_total(run)

    if insert_below(costs, rest, run, current) is some(better) { return better }
    if length > 1 and insert_below(costs, rest, run.reversed(), current) is some(better) {
      return better
    }
  }

  none
}

// Puts a run into a ring where it adds the least, if that adds less than `limit`.
fn insert_below(costs: Costs, ring: [Int], run: [Int], limit: Total) -> List<Int>? {
  gap = cheapest_gap(costs, ring, run[0], run[run.size - 1])
  if gap.detour + costs.path_total(run) >= limit { return none }
  ring[..gap.after] + run + ring[gap.after..]
}

// Nearly all of the search's time is spent in this loop.
fn cheapest_gap(costs: Costs, ring: [Int], first: Int, last: Int) -> Gap {
  var best = Gap { after: 0, detour: detour(costs, ring[ring.size - 1], first, last, ring[0]) }
  for after in 1..ring.size {
    extra = detour(costs, ring[after - 1], first, last, ring[after])
    if extra < best.detour { best = Gap { after, detour: extra } }
  }

  best
}

// What it adds to go from one node to another by way of a run, apart from the run's own legs.
inline fn detour(costs: Costs, from: Int, first: Int, last: Int, to: Int) -> Total {
  costs.leg(from, first) + costs.leg(last, to) - costs.leg(from, to)
}
