// Why an open path finds its way around huge legs, if any two items have an ordinary one.
//
// Put a new item ahead of the first one that it has an ordinary leg to. The item before that place
// must then have an ordinary leg to it, so the path gains at most two ordinary legs. The cheapest
// place is no worse.

import ../rules {
  by_insertion, cheapest_place, has_ordinary_legs, inserted, insertion_order, is_first_fixed,
  is_last_fixed, is_tour, leg_cost, path_cost, tour_cost,
}
import ../shapes { Shape }

pub proof fn short_paths_avoid_them(table: [List<Int>], shape: Shape, order: [Int]) {
  require is_tour(order, table.size, shape)
  require tour_cost(table, order, shape)
    <= tour_cost(table, insertion_order(table, shape, [], range_list(0, table.size)), shape)
  claim every most: Int {
    if shape is not :round_trip and has_ordinary_legs(table, shape, most) {
      0 <= tour_cost(table, order, shape) <= 2 * most * table.size
    }
  } by {
    insertion_avoids_them(table, shape, most)
  }
}

proof fn insertion_avoids_them(table: [List<Int>], shape: Shape, most: Int) {
  require shape is not :round_trip, has_ordinary_legs(table, shape, most)
  claim tour_cost(table, insertion_order(table, shape, [], range_list(0, table.size)), shape)
    <= 2 * most * table.size

  if table.size >= 2 {
    each_item_adds_little(table, shape, most, table.size - Int(is_last_fixed(shape)))
  }
}

// The order has the fixed ends in place, and between them only free items that are below `end`.
spec fn is_partial_tour(order: [Int], size: Int, shape: Shape, end: Int) -> Bool {
  head = Int(is_first_fixed(shape))
  tail = Int(is_last_fixed(shape))
  head <= end <= size - tail
    and order.size == end + tail
    and (if head == 1 { order[0] == 0 })
    and (if tail == 1 { order[end] == size - 1 })
    and every at in head..end { head <= order[at] < end }
}

proof fn each_item_adds_little(table: [List<Int>], shape: Shape, most: Int, end: Int) {
  require shape is not :round_trip, has_ordinary_legs(table, shape, most), table.size >= 2
  require Int(is_first_fixed(shape)) <= end <= table.size - Int(is_last_fixed(shape))
  decreases end

  spec order = by_insertion(table, shape, [], range_list(0, table.size), end)
  claim is_partial_tour(order, table.size, shape, end)

  // With just its two ends, the order has a leg that isn't usable unless that's the whole tour.
  claim if end > Int(is_first_fixed(shape)) or table.size == 2 or shape is not :fixed_ends {
    path_cost(table, order) <= 2 * most * end
  }

  if end > Int(is_first_fixed(shape)) {
    item = end - 1
    each_item_adds_little(table, shape, most, item)
    before = by_insertion(table, shape, [], range_list(0, table.size), item)
    at = ordinary_place(table, most, before, item, Int(is_first_fixed(shape)))
    ordinary_place_adds_little(table, shape, most, before, item, Int(is_first_fixed(shape)))
    no_place_is_cheaper(table, shape, before, item, item, at)
    cost_of_inserting(table, before, at, item)
  }
}

// The first place from `at` on where the item has an ordinary leg to what follows, or else the
// last.
spec fn ordinary_place(table: [List<Int>], most: Int, order: [Int], item: Int, at: Int) -> Int {
  require 0 <= at <= item <= order.size
  decreases item - at
  claim at <= result <= item

  if at == item or leg_cost(table, item, order[at]) <= most { return at }
  ordinary_place(table, most, order, item, at + 1)
}

proof fn ordinary_place_adds_little(
  table: [List<Int>],
  shape: Shape,
  most: Int,
  order: [Int],
  item: Int,
  at: Int,
) {
  require shape is not :round_trip, has_ordinary_legs(table, shape, most)
  require is_partial_tour(order, table.size, shape, item),
    item < table.size - Int(is_last_fixed(shape))
  require Int(is_first_fixed(shape)) <= at <= item
  require at <= Int(is_first_fixed(shape)) or leg_cost(table, item, order[at - 1]) > most
  decreases item - at

  spec place = ordinary_place(table, most, order, item, at)
  claim if place > 0 { leg_cost(table, order[place - 1], item) <= most }
  claim if place < order.size { leg_cost(table, item, order[place]) <= most }
  claim if 0 < place < order.size { leg_cost(table, order[place - 1], order[place]) >= 0 }

  if at < item and leg_cost(table, item, order[at]) > most {
    ordinary_place_adds_little(table, shape, most, order, item, at + 1)
  }
}

proof fn no_place_is_cheaper(
  table: [List<Int>],
  shape: Shape,
  order: [Int],
  item: Int,
  last: Int,
  at: Int,
) {
  require Int(is_first_fixed(shape)) <= at <= last <= order.size
  decreases last
  claim tour_cost(
    table,
    inserted(order, cheapest_place(table, shape, [], order, item, last), item),
    shape,
  ) <= tour_cost(table, inserted(order, at, item), shape)

  if at < last { no_place_is_cheaper(table, shape, order, item, last - 1, at) }
}

proof fn cost_of_inserting(table: [List<Int>], path: [Int], at: Int, item: Int) {
  require 0 <= at <= path.size
  claim path_cost(table, inserted(path, at, item))
    == path_cost(table, path)
      + (if at > 0 { leg_cost(table, path[at - 1], item) } else { 0 })
      + (if at < path.size { leg_cost(table, item, path[at]) } else { 0 })
      - (if 0 < at < path.size { leg_cost(table, path[at - 1], path[at]) } else { 0 })
}
