// The inputs that the tests share, and slow, plain models of the rules to compare the code with.

import random
import ./shapes { Shape }
import ./costs { Costs }
import ./precedence { Pair, Precedence }

// How the costs of legs are drawn. They always differ by direction.
pub type Spread = ties | wide | signed | extreme

pub fn random_table(size: Size, spread: Spread, seed: u64) -> List<List<Int>> {
  var rng = random.new(seed)
  List.filled_by(size, _ => List.filled_by(size, _ => match spread {
    :ties => rng.below(3)
    :wide => rng.below(1000)
    :signed => rng.below(1000) - 500
    :extreme => [Int.min_value(), -1, 0, 1, Int.max_value()][rng.below(5)]
  }))
}

pub fn random_costs(size: Size, spread: Spread, seed: u64) -> Costs {
  table = random_table(size, spread, seed)
  Costs.of(positions(size), (from, to) => table[from][to], :round_trip)
}

pub fn positions(size: Size) -> List<Int> { List.filled_by(size, at => at) }

// Returns every order of the numbers below `size`, in dictionary order.
pub fn all_orders(size: Size) -> List<List<Int>> {
  var orders: List<List<Int>> = [[]]
  for _ in 0..size {
    orders = orders.flat_map(order => {
      positions(size).filter(next => not order.has(next)).map(next => order + [next])
    })
  }

  orders
}

expect all_orders(3) == [[0, 1, 2], [0, 2, 1], [1, 0, 2], [1, 2, 0], [2, 0, 1], [2, 1, 0]]

// Returns every order that one Or-opt move makes, where the run stays clear of the first `head` and
// the last `tail` places.
pub fn all_moves(order: [Int], head: Size = 0, tail: Size = 0) -> List<List<Int>> {
  var moved = List<List<Int>>()
  for length in 1..=3 {
    for from in head..=order.size - tail - length {
      run = copy order[from..from + length]
      rest = order[..from] + order[from + length..]
      for to in head..=rest.size - tail {
        moved.push(rest[..to] + run + rest[to..])
        moved.push(rest[..to] + run.reversed() + rest[to..])
      }
    }
  }

  moved
}

// The same for a round trip, whose runs may wrap around the end.
pub fn all_ring_moves(ring: [Int]) -> List<List<Int>> {
  positions(ring.size).flat_map(turn => all_moves(ring[turn..] + ring[..turn]))
}

expect Set.of(all_moves([0, 1, 2, 3], 1, 1)) == Set.of([[0, 1, 2, 3].list(), [0, 2, 1, 3].list()])

// What a tour costs, straight from the table.
pub fn plain_total(table: [List<Int>], order: [Int], shape: Shape) -> i128 {
  var total: i128 = 0
  for at in 1..order.size { total += table[order[at - 1]][order[at]] }
  if shape == :round_trip and order.size > 1 { total += table[order[order.size - 1]][order[0]] }
  total
}

// Adds up the legs to each item afresh, straight from the table.
pub fn plain_running_totals(table: [List<Int>], order: [Int]) -> List<i128> {
  positions(order.size).map(at => plain_total(table, order[..at + 1], :any_ends))
}

// How many places at the start and at the end of an order are fixed.
pub table fixed_places(shape: Shape) -> (Size, Size) {
  :any_ends                   => (0, 0)
  :round_trip or :fixed_first => (1, 0)
  :fixed_last                 => (0, 1)
  :fixed_ends                 => (1, 1)
}

pub fn has_ends_in_place(order: [Int], shape: Shape) -> Bool {
  (head, tail) = fixed_places(shape)
  order.is_empty()
    or ((head == 0 or order[0] == 0) and (tail == 0 or order.last() == order.size - 1))
}

// The insertion order of at least two items, found by adding up the whole order for every place.
pub fn plain_insertion_order(table: [List<Int>], shape: Shape, pairs: [Pair] = []) -> List<Int> {
  (head, tail) = fixed_places(shape)
  items = plain_mended_order(table.size, shape, pairs)
  var order = items.first_items(head) + items.last_items(tail)
  for item in items[head..table.size - tail] {
    choices = positions(order.size - tail + 1)[head..].map(at => order[..at] + [item] + order[at..])
    placed = pairs.filter(pair => choices[0].has(pair.earlier) and choices[0].has(pair.later))
    kept = choices.filter(choice => keeps_all(choice, placed))
    order = kept.reversed().min_by(choice => plain_total(table, choice, shape))
      else panic("there's always a place")
  }

  order
}

// The items that may come next, once these have been visited. A fixed last item is left for last.
pub fn next_items(visited: [Int], size: Size, shape: Shape, pairs: [Pair]) -> List<Int> {
  (_, tail) = fixed_places(shape)
  positions(if visited.size == size - 1 { size } else { size - tail }).filter(item => {
    not visited.has(item) and pairs.all(pair => pair.later != item or visited.has(pair.earlier))
  })
}

pub fn plain_mended_order(size: Size, shape: Shape, pairs: [Pair]) -> List<Int> {
  var order = List<Int>()
  while order.size < size { order.push(next_items(order, size, shape, pairs)[0]) }

  order
}

// Starts where the mended order does, and always goes to the nearest item that may come next. It's
// only the package's own such order if no two legs from an item tie.
pub fn plain_nearest_order(table: [List<Int>], shape: Shape, pairs: [Pair] = []) -> List<Int> {
  var order = copy plain_mended_order(table.size, shape, pairs)[..1]
  while order.size < table.size {
    row = table[order[order.size - 1]]
    choices = next_items(order, table.size, shape, pairs)
    order.push(choices.min_by(to => row[to]) else panic("one is ready"))
  }

  order
}

pub fn pairs_of(ends: [(Int, Int)]) -> List<Pair> {
  ends.map(((earlier, later)) => Pair { earlier, later })
}

pub fn keeps_all(order: [Int], pairs: [Pair]) -> Bool {
  pairs.all(pair => order.find(pair.later) is some(at) and order[..at].has(pair.earlier))
}

// Returns every order of this shape that keeps the pairs, in dictionary order.
pub fn kept_orders(size: Size, shape: Shape, pairs: [Pair]) -> List<List<Int>> {
  all_orders(size).filter(order => has_ends_in_place(order, shape) and keeps_all(order, pairs))
}

// Draws up to twice as many pairs as there are items, all of which some order of this shape keeps.
pub fn random_pairs(size: Size, shape: Shape, seed: u64) -> List<Pair> {
  if size < 2 { return [] }
  (head, tail) = fixed_places(shape)
  var order = positions(size), rng = random.new(~seed)
  rng.shuffle(edit order[head..size - tail])
  count = rng.below(1 + rng.below(2 * size + 1))
  List.filled_by(count, _ => {
    (a, b) = (rng.below(size), rng.below(size - 1))
    Pair { earlier: order[min(a, b)], later: order[if b < a { a } else { b + 1 }] }
  })
}

// The same for a ring, whose node 0 is in no pair.
pub fn random_ring_pairs(size: Size, seed: u64) -> List<Pair> {
  random_pairs(size, :round_trip, seed).filter(pair => pair.earlier != 0)
}

pub fn read_from_first(ring: [Int]) -> List<Int> {
  first = ring.find(0) else panic("a ring has node 0")
  ring[first..] + ring[..first]
}

pub fn no_pairs(size: Size) -> Precedence { Precedence.of(size, []) }

// Returns the legs that any of these orders takes, row by row.
pub fn legs_taken(orders: [List<Int>], shape: Shape) -> List<(Int, Int)> {
  var taken = Set<(Int, Int)>()
  for order in orders {
    for at in 1..order.size { taken.add((order[at - 1], order[at])) }
    if shape == :round_trip and order.size > 1 { taken.add((order[order.size - 1], order[0])) }
  }

  taken.keys().sorted()
}
