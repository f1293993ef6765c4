// Finds a short order in which to visit some items, given the cost of going from one to another.
//
//     tour = tours.find(stops, (from, to) => minutes(from, to), :round_trip)
//     for at in tour.order { Console.print(stops[at].name) }

pub module

part promises

import ./core/costs { Costs }
import ./core/mending
import ./core/planner
import ./core/precedence
import ./core/proofs/huge_legs
import ./core/proofs/legs
import ./core/proofs/orders
import ./core/rules {
  are_pairs_within, are_running_totals, can_be_kept, comes_before, cost_table, fits_in_int,
  has_every_leg, has_ordinary_legs, insertion_order, is_conflict, is_first_stray,
  is_locally_optimal, is_mended, is_needed, is_optimal, is_tour, keeps, nearest_item_order,
  starting_order, takes_leg, tour_cost, way_back_cost,
}
import ./core/shapes

// Whether a tour comes back to its start, and which ends stay where they are in the given items.
// - :round_trip starts at the first item, and pays for the way back to it.
// - :any_ends is an open path that may start and finish anywhere.
// - :fixed_first is an open path that starts at the first item.
// - :fixed_last is an open path that finishes at the last item.
// - :fixed_ends is an open path from the first item to the last.
pub type Shape = shapes.Shape

// What's known of a tour. If there are pairs, only the orders and moves that keep them count.
// - :optimal means that no order of the same shape costs less.
// - :locally_optimal means that it costs no more than the given order, than always going to the
//   nearest item, or than inserting each item in turn where it adds least, and that no Or-opt move
//   makes it cheaper. Such a move puts 1 to 3 neighbors somewhere else, in either direction.
pub type Guarantee = planner.Guarantee

// The most items to solve exactly, from 0 to 24. Each further item doubles the time and the memory
// that this takes, and 24 items need about 7 GB.
pub type ExactLimit = planner.ExactLimit

pub const default_exact_limit: ExactLimit = 16

pub data Tour {
  // The items' positions, in the order to visit them. A round trip doesn't list its start again.
  order: List<Int>,
  // The sum of the legs, with the way back if it's a round trip.
  cost: Int,
  guarantee: Guarantee,
  // For each place in `order`, the sum of the legs from the start to there. A round trip's way back
  // has no entry. With huge legs of both signs, one may be beyond an Int even though `cost` isn't.
  running_totals: List<i128>,
}

// `Pair { earlier: a, later: b }` says that the item at position a comes anywhere ahead of that at
// b.
pub type Pair = precedence.Pair

// Its `pair` is the first one that names a position which no item has.
pub type NoSuchItem = mending.NoSuchItem

// No order of the shape keeps all of its `pairs`, which are some of the caller's own. Without any
// one of them, the rest could be kept.
pub type ConflictingPairs = mending.ConflictingPairs

// The tour that was found has a total cost that doesn't fit in an Int.
pub data CostOverflow {}

CostOverflow is Shown {
  fn text(self) -> Text { "the tour's total cost doesn't fit in an Int" }
}

// Returns a short tour of the items: the best one if there are at most `exact_up_to` of them, and
// otherwise one that Or-opt can't improve.
//
// `cost(from, to)` may be any Int, and may differ by direction. It's called once for each leg that
// some order of this shape takes, and for no other. If it fails, so does this. Or-opt keeps 16
// bytes for each leg, or 17 in some long searches.
pub fn find<T, E>(
  items: [T],
  cost: fn(T, T) -> Int fails E,
  shape: Shape,
  exact_up_to: ExactLimit = default_exact_limit,
) -> Tour fails E | CostOverflow {
  spec table = cost_table(items, cost, shape, [])
  spec given = range_list(0, items.size)
  spec has_costs = has_every_leg(items, cost, shape, [])

  // Both calls keep the promises in promises.stet, and pass over no failure of `cost`.
  claim if succeeds { is_tour_of(result, items.size, shape, exact_up_to) }
  claim if succeeds { has_costs }
  claim if succeeds { has_true_totals(result, table, shape) }
  claim if succeeds { is_short(result, table, shape, [], given) }
  claim if fails and has_costs { may_overflow(table, shape, [], given, exact_up_to) }

  // Otherwise it fails exactly when the total of the tour that was found doesn't fit in an Int.
  claim if has_costs {
    found = plan_without_pairs(Costs.of(items, cost, shape), shape, exact_up_to).order
    if fits_in_int(tour_cost(table, found, shape)) {
      succeeds and result.order == found
    } else {
      fails CostOverflow(_)
    }
  }

  // Only without pairs: an open path gets around huge legs if any two items have an ordinary one.
  claim if has_costs and shape is not :round_trip {
    every most: Int {
      if has_ordinary_legs(table, shape, most) and fits_in_int(2 * most * items.size) {
        succeeds and result.cost <= 2 * most * items.size
      }
    }
  }

  plan = plan_without_pairs(Costs.of(items, cost, shape), shape, exact_up_to)
  proof huge_legs.short_paths_avoid_them(cost_table(items, cost, shape, []), shape, plan.order)
  Tour.of(plan)
}

// Like `find`, but only considers the orders that keep every pair. A round trip is read from its
// first item.
//
// It fails with `NoSuchItem`, or else with `ConflictingPairs`, before it asks for any cost. `cost`
// is called once for each leg that some order takes while keeping the pairs, and for no other.
pub fn find_with_pairs<T, E>(
  items: [T],
  cost: fn(T, T) -> Int fails E,
  shape: Shape,
  pairs: [Pair],
  exact_up_to: ExactLimit = default_exact_limit,
) -> Tour fails E | CostOverflow | NoSuchItem | ConflictingPairs {
  spec size = items.size
  spec are_named = are_pairs_within(pairs, 0, size)
  spec is_accepted = are_named and can_be_kept(pairs, size, shape)
  spec given = mending.mend(size, shape, pairs)
  spec table = cost_table(items, cost, shape, pairs)
  spec has_costs = is_accepted and has_every_leg(items, cost, shape, pairs)

  // Both calls keep the promises in promises.stet, and pass over no failure of `cost`.
  claim if succeeds { is_tour_of(result, items.size, shape, exact_up_to) }
  claim if succeeds { has_costs }
  claim if succeeds { has_true_totals(result, table, shape) }
  claim if succeeds { is_short(result, table, shape, pairs, given) }
  claim if fails and has_costs { may_overflow(table, shape, pairs, given, exact_up_to) }

  // Otherwise it fails exactly when the total of the tour that was found doesn't fit in an Int.
  claim if has_costs {
    costs = Costs.of(items, cost, shape, pairs, given)
    found = planner.plan(costs, shape, pairs, given, exact_up_to).order
    if fits_in_int(tour_cost(table, found, shape)) {
      succeeds and result.order == found
    } else {
      fails CostOverflow(_)
    }
  }

  // The rest are only about pairs. They're refused if one names no item, or else if no order keeps
  // them.
  claim if not are_named {
    fails NoSuchItem(refusal) and is_first_stray(refusal.pair, pairs, size)
  }

  claim if are_named and not is_accepted {
    fails ConflictingPairs(refusal) and is_conflict(refusal.pairs, pairs, size, shape)
  }

  // The caller's order is mended, every pair is kept, and each of the tour's legs was asked about.
  claim if succeeds { is_mended(given, size, shape, pairs) }
  claim if succeeds {
    every pair in pairs { comes_before(result.order, pair.earlier, pair.later) }
  }

  claim if succeeds {
    every from in 0..size {
      every to in 0..size {
        if takes_leg(result.order, shape, from, to) { is_needed(from, to, size, shape, pairs) }
      }
    }
  }

  mended = mending.mend(items.size, shape, pairs)
  costs = Costs.of(items, cost, shape, pairs, mended)

  // These are the claims' own terms. Without this step, the proof only just passes.
  prove has_costs and mended == given and costs.rows == table
  plan = planner.plan(costs, shape, pairs, mended, exact_up_to)
  proof orders.keeping_by_places(plan.order, items.size, pairs)
  proof legs.kept_tours_take_only_needed_legs(plan.order, items.size, shape, pairs)
  Tour.of(plan)
}

inline fn plan_without_pairs(
  take costs: Costs,
  shape: Shape,
  exact_up_to: ExactLimit,
) -> planner.Plan {
  given = List.filled_by(costs.size(), at => at)
  planner.plan(costs, shape, [], given, exact_up_to)
}

fn Tour.of(take plan: planner.Plan) -> Tour {
  total = Int.of(plan.total) else fail CostOverflow {}
  Tour {
    order: plan.order,
    cost: total,
    guarantee: plan.guarantee,
    running_totals: plan.running_totals,
  }
}
