// Inputs that the tests share.

import random
import ./costs { Costs }

// How the costs of legs are drawn. They always differ by direction.
pub type Spread = ties | wide | signed | extreme

pub fn random_table(size: Size, spread: Spread, seed: u64) -> List<List<Int>> {
  var rng = random.new(seed)
  List.filled_by(size, _ => List.filled_by(size, _ => match spread {
    :ties => rng.below(3)
    :wide => rng.below(1000)
    :signed => rng.below(1000) - 500
    :extreme => [Int.min_value(), -1, 0, 1, Int.max_value()][rng.below(5)]
  }))
}

pub fn random_costs(size: Size, spread: Spread, seed: u64) -> Costs {
  table = random_table(size, spread, seed)
  Costs.of(positions(size), (from, to) => table[from][to])
}

pub fn positions(size: Size) -> List<Int> { List.filled_by(size, at => at) }

// Returns every order of the numbers below `size`, in dictionary order.
pub fn all_orders(size: Size) -> List<List<Int>> {
  var orders: List<List<Int>> = [[]]
  for _ in 0..size {
    orders = orders.flat_map(order => {
      positions(size).filter(next => not order.has(next)).map(next => order + [next])
    })
  }

  orders
}

expect all_orders(3) == [[0, 1, 2], [0, 2, 1], [1, 0, 2], [1, 2, 0], [2, 0, 1], [2, 1, 0]]
