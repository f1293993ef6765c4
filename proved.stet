// A function that takes a closure is only proved for the closures that it's given. So this gives
// `find` and `find_with_pairs` ones that can stand for any costs, and their claims are then proved
// for all of them.

import ./core/proofs/legs
import ./core/rules {
  are_pairs_within, can_be_kept, cost_table, has_ordinary_legs, is_needed, is_usable, takes_leg,
}
import ./tours { ConflictingPairs, ExactLimit, NoSuchItem, Pair, Shape, Tour }

pub data MissingLeg { from: Int, to: Int }

pub fn find_by_table(table: [List<Int>], shape: Shape, exact_up_to: ExactLimit) -> Tour {
  require table.all(row => row.size == table.size)
  claim terminates
  claim never panics

  // The answer takes no leg that wasn't asked about, so its total has no made-up 0 in it.
  claim if succeeds {
    every from: Int {
      every to: Int {
        if takes_leg(result.order, shape, from, to) { is_usable(from, to, table.size, shape) }
      }
    }
  } by {
    legs.tours_take_only_usable_legs(result.order, table.size, shape, from, to)
  }

  positions = List.filled_by(table.size, at => at)
  tours.find(positions, (from, to) => table[from][to], shape, exact_up_to)
}

// The same for a cost function that may fail, which this one does where its table lacks a cost.
pub fn find_by_partial_table(table: [List<Int?>], shape: Shape, exact_up_to: ExactLimit) -> Tour {
  require table.all(row => row.size == table.size)
  claim terminates
  claim never panics

  // A failure comes back as it is, and only ever from a usable leg.
  claim if fails MissingLeg(leg) { lacks_usable_cost(table, shape, leg.from, leg.to) }

  // No failure is passed over.
  claim every from in 0..table.size {
    every to in 0..table.size {
      if lacks_usable_cost(table, shape, from, to) { fails MissingLeg(_) }
    }
  }

  positions = List.filled_by(table.size, at => at)
  tours.find(
    positions,
    (from, to) => table[from][to] else fail MissingLeg { from, to },
    shape,
    exact_up_to,
  )
}

// This cost function panics where its table lacks a cost. That may be so at every leg that isn't
// usable, so none of those is ever asked about.
pub fn find_by_usable_legs(table: [List<Int?>], shape: Shape, exact_up_to: ExactLimit) -> Tour {
  require table.all(row => row.size == table.size)
  proved require every from in 0..table.size {
    every to in 0..table.size { not lacks_usable_cost(table, shape, from, to) }
  }

  claim never panics

  positions = List.filled_by(table.size, at => at)
  tours.find(
    positions,
    (from, to) => table[from][to] else panic("no tour takes this leg"),
    shape,
    exact_up_to,
  )
}

spec fn lacks_usable_cost(table: [List<Int?>], shape: Shape, from: Int, to: Int) -> Bool {
  is_usable(from, to, table.size, shape) and to < table[from].size and table[from][to] is none
}

// The same with pairs. The table may lack some costs, or none.
pub fn find_with_pairs_by_partial_table(
  table: [List<Int?>],
  shape: Shape,
  pairs: [Pair],
  exact_up_to: ExactLimit,
) -> Tour {
  require table.all(row => row.size == table.size)
  claim terminates
  claim never panics

  // Pairs are only refused for the reason that's given.
  claim if fails NoSuchItem(_) { not are_pairs_within(pairs, 0, table.size) }
  claim if fails ConflictingPairs(_) { not can_be_kept(pairs, table.size, shape) }

  // A failure comes back as it is, and only ever from a leg that's needed.
  claim if fails MissingLeg(leg) { lacks_needed_cost(table, shape, pairs, leg.from, leg.to) }

  // No failure is passed over.
  claim every from in 0..table.size {
    every to in 0..table.size {
      if lacks_needed_cost(table, shape, pairs, from, to) { fails MissingLeg(_) }
    }
  }

  positions = List.filled_by(table.size, at => at)
  tours.find_with_pairs(
    positions,
    (from, to) => table[from][to] else fail MissingLeg { from, to },
    shape,
    pairs,
    exact_up_to,
  )
}

// This one panics where its table lacks a cost. That may be so at every leg that no order takes
// while keeping the pairs, and at every leg if they're refused, so none of those is ever asked
// about.
pub fn find_with_pairs_by_needed_legs(
  table: [List<Int?>],
  shape: Shape,
  pairs: [Pair],
  exact_up_to: ExactLimit,
) -> Tour {
  require table.all(row => row.size == table.size)
  proved require every from in 0..table.size {
    every to in 0..table.size { not lacks_needed_cost(table, shape, pairs, from, to) }
  }

  claim never panics

  positions = List.filled_by(table.size, at => at)
  tours.find_with_pairs(
    positions,
    (from, to) => table[from][to] else panic("no tour takes this leg"),
    shape,
    pairs,
    exact_up_to,
  )
}

spec fn lacks_needed_cost(
  table: [List<Int?>],
  shape: Shape,
  pairs: [Pair],
  from: Int,
  to: Int,
) -> Bool {
  are_pairs_within(pairs, 0, table.size)
    and can_be_kept(pairs, table.size, shape)
    and is_needed(from, to, table.size, shape, pairs)
    and to < table[from].size
    and table[from][to] is none
}

// Unlike those above, this is about one user's costs. However many jobs a paint shop has, it gets
// an order, and never pays for going lighter.
pub fn paint_jobs(shades: [Int]) -> Tour {
  claim succeeds and result.cost <= 10 * shades.size

  order_jobs(shades, changeover)
}

// Passing `cost` on lets the prover see that this table is the one in `find`'s claims.
fn order_jobs(shades: [Int], cost: fn(Int, Int) -> Int) -> Tour {
  claim succeeds and result.cost <= 10 * shades.size

  prove has_ordinary_legs(cost_table(shades, cost, :any_ends, []), :any_ends, 5)
  tours.find(shades, cost, :any_ends)
}

fn changeover(from: Int, to: Int) -> Int {
  if to >= from { 5 } else { Int.max_value() }
}
