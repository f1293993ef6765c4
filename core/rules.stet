// The terms that the claims are written in. They follow the spec's words, share no code with the
// solvers, and are never compiled. In a table, `[from][to]` is the cost of a leg.

import ./precedence { Pair }
import ./shapes { Shape }

// Each of the numbers below `size` appears exactly once.
pub spec fn is_order(order: [Int], size: Int) -> Bool { is_permutation(order, range_list(0, size)) }

pub spec fn are_below(nodes: [Int], size: Int) -> Bool {
  every node in nodes { 0 <= node < size }
}

// The table of a caller's costs. It only means something if `has_every_leg`.
pub spec fn cost_table<T: Exact, E>(
  items: [T],
  cost: fn(T, T) -> Int fails E,
  shape: Shape,
  pairs: [Pair],
) -> [List<Int>] {
  range_list(0, items.size).map(from => cost_row(items, cost, shape, pairs, from))
}

pub spec fn cost_row<T: Exact, E>(
  items: [T],
  cost: fn(T, T) -> Int fails E,
  shape: Shape,
  pairs: [Pair],
  from: Int,
) -> [Int] {
  range_list(0, items.size).map(to => item_cost(items, cost, shape, pairs, from, to))
}

// A leg that isn't needed counts as 0, since `cost` needn't even return for it.
spec fn item_cost<T: Exact, E>(
  items: [T],
  cost: fn(T, T) -> Int fails E,
  shape: Shape,
  pairs: [Pair],
  from: Int,
  to: Int,
) -> Int {
  if is_needed(from, to, items.size, shape, pairs) {
    cost(items[from], items[to]) catch _ { 0 }
  } else {
    0
  }
}

// The cost function fails for no leg that's needed.
pub spec fn has_every_leg<T: Exact, E>(
  items: [T],
  cost: fn(T, T) -> Int fails E,
  shape: Shape,
  pairs: [Pair],
) -> Bool {
  every from in 0..items.size { has_legs_from(items, cost, shape, pairs, from, items.size) }
}

// The same for the legs from one item to those before `end`.
pub spec fn has_legs_from<T: Exact, E>(
  items: [T],
  cost: fn(T, T) -> Int fails E,
  shape: Shape,
  pairs: [Pair],
  from: Int,
  end: Int,
) -> Bool {
  every to in 0..end {
    if is_needed(from, to, items.size, shape, pairs) { cost(items[from], items[to]) succeeds }
  }
}

// The legs that `cost` is asked about.
pub spec fn is_needed(from: Int, to: Int, size: Int, shape: Shape, pairs: [Pair]) -> Bool {
  is_usable(from, to, size, shape) and (pairs.size == 0 or is_taken(from, to, size, shape, pairs))
}

// Some tour keeps the pairs and takes this leg.
pub spec fn is_taken(from: Int, to: Int, size: Int, shape: Shape, pairs: [Pair]) -> Bool {
  opaque
  any order: List<Int> {
    is_tour(order, size, shape) and keeps(order, pairs) and takes_leg(order, shape, from, to)
  }
}

// The legs that the shape allows. proofs/legs.stet shows that they're just the ones that some tour
// takes.
pub spec fn is_usable(from: Int, to: Int, size: Int, shape: Shape) -> Bool {
  0 <= from < size
    and 0 <= to < size
    and from != to
    and not (to == 0 and shape is :fixed_first | :fixed_ends)
    and not (from == size - 1 and shape is :fixed_last | :fixed_ends)
    and not (from == 0 and to == size - 1 and shape is :fixed_ends and size > 2)
}

// The order goes straight from one item to the other, if only on a round trip's way back.
pub spec fn takes_leg(order: [Int], shape: Shape, from: Int, to: Int) -> Bool {
  (any at in 1..order.size { order[at - 1] == from and order[at] == to })
    or (shape is :round_trip
      and order.size > 1
      and order[order.size - 1] == from
      and order[0] == to)
}

pub spec fn leg_cost(table: [List<Int>], from: Int, to: Int) -> Int {
  if 0 <= from < table.size and 0 <= to < table[from].size { table[from][to] } else { 0 }
}

pub spec fn path_cost(table: [List<Int>], path: [Int]) -> Int {
  if path.size < 2 { return 0 }
  last = path.size - 1
  path_cost(table, path[..last]) + leg_cost(table, path[last - 1], path[last])
}

pub spec fn ring_cost(table: [List<Int>], ring: [Int]) -> Int {
  if ring.size == 0 {
    0
  } else {
    path_cost(table, ring) + leg_cost(table, ring[ring.size - 1], ring[0])
  }
}

// The same ring, listed from another of its nodes.
pub spec fn turned(ring: [Int], turn: Int) -> [Int] {
  if 0 <= turn <= ring.size { ring[turn..] + ring[..turn] } else { ring }
}

pub spec fn is_first_fixed(shape: Shape) -> Bool {
  shape is :round_trip | :fixed_first | :fixed_ends
}

pub spec fn is_last_fixed(shape: Shape) -> Bool { shape is :fixed_last | :fixed_ends }

// Every item appears exactly once, and fixed ends stay put.
pub spec fn is_tour(order: [Int], size: Int, shape: Shape) -> Bool {
  order.size == size
    and is_order(order, size)
    and (if size > 0 and is_first_fixed(shape) { order[0] == 0 })
    and (if size > 0 and is_last_fixed(shape) { order[size - 1] == size - 1 })
}

pub spec fn are_pairs_within(pairs: [Pair], start: Int, end: Int) -> Bool {
  every pair in pairs { start <= pair.earlier < end and start <= pair.later < end }
}

// One of the pairs puts `earlier` before `later`.
pub spec fn is_pair(pairs: [Pair], earlier: Int, later: Int) -> Bool {
  any pair in pairs { pair.earlier == earlier and pair.later == later }
}

// No item is listed ahead of one that has to come before it, or has to come before itself.
pub spec fn keeps(order: [Int], pairs: [Pair]) -> Bool {
  every at in 0..order.size {
    every ahead in 0..=at { not is_pair(pairs, order[at], order[ahead]) }
  }
}

pub spec fn place_of(order: [Int], item: Int) -> Int { order.find(item) else -1 }

// The order lists one item anywhere ahead of the other.
pub spec fn comes_before(order: [Int], earlier: Int, later: Int) -> Bool {
  0 <= place_of(order, earlier) < place_of(order, later)
}

// Some order of this shape keeps all the pairs.
pub spec fn can_be_kept(pairs: [Pair], size: Int, shape: Shape) -> Bool {
  opaque
  any order: List<Int> { is_tour(order, size, shape) and keeps(order, pairs) }
}

// These are some of the pairs, and can't be kept together, but could without any one of them.
pub spec fn is_conflict(told: [Pair], pairs: [Pair], size: Int, shape: Shape) -> Bool {
  (every pair in told { pairs.has(pair) })
    and not can_be_kept(told, size, shape)
    and every at in 0..told.size { can_be_kept(told.without(at), size, shape) }
}

// This is the first of the pairs that names a position which no item has.
pub spec fn is_first_stray(stray: Pair, pairs: [Pair], size: Int) -> Bool {
  any at in 0..pairs.size {
    pairs[at] == stray
      and are_pairs_within(pairs[..at], 0, size)
      and not are_pairs_within([stray], 0, size)
  }
}

// It's the first order of this shape, in dictionary order, that keeps the pairs.
pub spec fn is_mended(order: [Int], size: Int, shape: Shape, pairs: [Pair]) -> Bool {
  is_tour(order, size, shape) and keeps(order, pairs) and every other: List<Int> {
    if is_tour(other, size, shape) and keeps(other, pairs) { is_no_later(order, other) }
  }
}

// Where the two lists first differ, if they do, `a` has the lower number.
pub spec fn is_no_later(a: [Int], b: [Int]) -> Bool {
  every at in 0..min(a.size, b.size) {
    if a[..at] == b[..at] { a[at] <= b[at] }
  }
}

pub spec fn tour_cost(table: [List<Int>], order: [Int], shape: Shape) -> Int {
  if shape is :round_trip and order.size > 1 {
    ring_cost(table, order)
  } else {
    path_cost(table, order)
  }
}

// There's one for each item of the order, which is the sum of the legs from the start to there.
pub spec fn are_running_totals(totals: [i128], table: [List<Int>], order: [Int]) -> Bool {
  totals.size == order.size
    and every at in 0..order.size { totals[at] == path_cost(table, order[..at + 1]) }
}

// What a tour still costs once its last item is reached.
pub spec fn way_back_cost(table: [List<Int>], order: [Int], shape: Shape) -> Int {
  if shape is :round_trip and order.size > 1 {
    leg_cost(table, order[order.size - 1], order[0])
  } else {
    0
  }
}

pub spec fn fits_in_int(total: Int) -> Bool { Int.min_value() <= total <= Int.max_value() }

pub spec fn is_optimal(table: [List<Int>], order: [Int], shape: Shape, pairs: [Pair]) -> Bool {
  every other: List<Int> {
    if is_tour(other, table.size, shape) and keeps(other, pairs) {
      tour_cost(table, order, shape) <= tour_cost(table, other, shape)
    }
  }
}

// An Or-opt move takes out the run of `length` items at `from`, and puts it back after `to` of the
// others.
pub spec data Move { from: Int, length: Int, to: Int, is_reversed: Bool }

// The run has 1 to 3 items, and the move only touches the places in `start..end`.
pub spec fn Move.is_within(self, start: Int, end: Int) -> Bool {
  1 <= @length <= 3 and start <= @from <= end - @length and start <= @to <= end - @length
}

pub spec fn moved(order: [Int], move: Move) -> [Int] {
  require move.is_within(0, order.size)

  run = order[move.from..move.from + move.length]
  rest = order[..move.from] + order[move.from + move.length..]
  rest[..move.to] + (if move.is_reversed { run.reversed() } else { run }) + rest[move.to..]
}

// The same ring, listed from its first item.
pub spec fn from_first(ring: [Int]) -> [Int] { turned(ring, ring.find(0) else 0) }

// The ring keeps the pairs when it's read from its first item.
pub spec fn ring_keeps(ring: [Int], pairs: [Pair]) -> Bool {
  opaque
  keeps(from_first(ring), pairs)
}

// No move that leaves the fixed ends in place and keeps the pairs makes the tour cheaper.
pub spec fn no_move_helps(table: [List<Int>], order: [Int], shape: Shape, pairs: [Pair]) -> Bool {
  every move: Move {
    if move.is_within(Int(is_first_fixed(shape)), order.size - Int(is_last_fixed(shape))) {
      other = moved(order, move)
      is_kept = if shape is :round_trip { ring_keeps(other, pairs) } else { keeps(other, pairs) }
      if is_kept {
        tour_cost(table, order, shape) <= tour_cost(table, other, shape)
      }
    }
  }
}

// A round trip's runs may include its first item too.
pub spec fn is_locally_optimal(
  table: [List<Int>],
  order: [Int],
  shape: Shape,
  pairs: [Pair],
) -> Bool {
  if shape is :round_trip {
    every turn in 0..order.size { no_move_helps(table, turned(order, turn), shape, pairs) }
  } else {
    no_move_helps(table, order, shape, pairs)
  }
}

// The order that a search starts from: the cheapest of these three, and the first if they tie.
// Here and below, `given` is the given order, mended if there are any pairs.
pub spec fn starting_order(table: [List<Int>], shape: Shape, pairs: [Pair], given: [Int]) -> [Int] {
  nearest = nearest_item_order(table, shape, pairs, given)
  grown = insertion_order(table, shape, pairs, given)
  cheaper(table, shape, cheaper(table, shape, given, nearest), grown)
}

spec fn cheaper(table: [List<Int>], shape: Shape, first: [Int], second: [Int]) -> [Int] {
  if tour_cost(table, second, shape) < tour_cost(table, first, shape) { second } else { first }
}

// No pair puts one of the items that are left before this one.
pub spec fn is_ready(pairs: [Pair], left: [Int], item: Int) -> Bool {
  every other in left { not is_pair(pairs, other, item) }
}

// Starts where the given order does and always goes to the nearest item that may come next, but
// leaves a fixed last item alone.
pub spec fn nearest_item_order(
  table: [List<Int>],
  shape: Shape,
  pairs: [Pair],
  given: [Int],
) -> [Int] {
  if given.size < 2 { return given }
  end = given.size - Int(is_last_fixed(shape))
  [given[0]] + by_nearness(table, pairs, given[0], given[1..end]) + given[end..]
}

// The place in `left[..end]` of the nearest item to `from` that may come next. Of several, it's the
// first.
pub spec fn nearest_place(
  table: [List<Int>],
  pairs: [Pair],
  from: Int,
  left: [Int],
  end: Int,
) -> Int {
  require 0 < end <= left.size
  decreases end
  claim 0 <= result < end
  claim every at in 0..end {
    if is_ready(pairs, left, left[at]) {
      is_ready(pairs, left, left[result])
        and leg_cost(table, from, left[result]) <= leg_cost(table, from, left[at])
    }
  }

  last = end - 1
  if last == 0 { return 0 }
  best = nearest_place(table, pairs, from, left, last)
  if not is_ready(pairs, left, left[best]) { return last }
  is_nearer = leg_cost(table, from, left[last]) < leg_cost(table, from, left[best])
  if is_nearer and is_ready(pairs, left, left[last]) { last } else { best }
}

// Visits the items in `left` by always going to the nearest one. The first of those that are left
// takes over the visited one's place, which only matters to later ties.
pub spec fn by_nearness(table: [List<Int>], pairs: [Pair], from: Int, left: [Int]) -> [Int] {
  decreases left.size
  claim result.size == left.size

  if left.size == 0 { return [] }
  at = nearest_place(table, pairs, from, left, left.size)
  [left[at]] + by_nearness(table, pairs, left[at], left.with_item_at(at, left[0])[1..])
}

// Begins with just the fixed ends, and puts each other item in turn where the order costs least.
pub spec fn insertion_order(
  table: [List<Int>],
  shape: Shape,
  pairs: [Pair],
  given: [Int],
) -> [Int] {
  if given.size < 2 { return given }
  by_insertion(table, shape, pairs, given, given.size - Int(is_last_fixed(shape)))
}

// The insertion order so far, which has the fixed ends and the items in `given[..end]`.
pub spec fn by_insertion(
  table: [List<Int>],
  shape: Shape,
  pairs: [Pair],
  given: [Int],
  end: Int,
) -> [Int] {
  require Int(is_first_fixed(shape)) <= end <= given.size - Int(is_last_fixed(shape))
  decreases end
  claim result.size == end + Int(is_last_fixed(shape))

  if end == Int(is_first_fixed(shape)) {
    return given[..end] + given[given.size - Int(is_last_fixed(shape))..]
  }

  item = given[end - 1]
  order = by_insertion(table, shape, pairs, given, end - 1)
  inserted(order, cheapest_place(table, shape, pairs, order, item, end - 1), item)
}

pub spec fn inserted(order: [Int], at: Int, item: Int) -> [Int] {
  require 0 <= at <= order.size

  order[..at] + [item] + order[at..]
}

// Where an item makes the order cost least, of the places up to `last` that aren't ahead of a fixed
// first item, or of one that has to come before it. Of several, it's the last.
pub spec fn cheapest_place(
  table: [List<Int>],
  shape: Shape,
  pairs: [Pair],
  order: [Int],
  item: Int,
  last: Int,
) -> Int {
  require Int(is_first_fixed(shape)) <= last <= order.size
  decreases last
  claim Int(is_first_fixed(shape)) <= result <= last
  claim every at in result..last { not is_pair(pairs, order[at], item) }

  if last == Int(is_first_fixed(shape)) or is_pair(pairs, order[last - 1], item) { return last }
  best = cheapest_place(table, shape, pairs, order, item, last - 1)
  cost_at_best = tour_cost(table, inserted(order, best, item), shape)
  if tour_cost(table, inserted(order, last, item), shape) <= cost_at_best { last } else { best }
}

// No leg costs less than 0, and any two items that may be neighbors have a usable leg between them,
// in one direction or the other, that costs at most `most`.
pub spec fn has_ordinary_legs(table: [List<Int>], shape: Shape, most: Int) -> Bool {
  most >= 0 and every a in 0..table.size {
    every b in 0..table.size {
      leg_cost(table, a, b) >= 0
        and (if is_usable(a, b, table.size, shape) {
          leg_cost(table, a, b) <= most
            or (is_usable(b, a, table.size, shape) and leg_cost(table, b, a) <= most)
        })
    }
  }
}
