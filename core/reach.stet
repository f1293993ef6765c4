// Works out which legs some order can take while it keeps the pairs.
//
// An order can go straight from one item to another unless a chain of pairs leads the other way, or
// leads this way through a third item.

import ./precedence { Pair, Precedence }
import ./shapes { Shape }

// The longest chain of pairs from one item to another.
type Chain = no_pair | one_pair | longer

pub type Reach {
  shape: Shape,
  // `[from][to]` is the chain between two items.
  chains: List<List<Chain>>,
  // Whether no item has to come after this one.
  may_finish: List<Bool>,
}

// `order` is any order of this shape that keeps the pairs.
pub fn Reach.of(shape: Shape, pairs: [Pair], order: [Int]) -> Reach {
  precedence = Precedence.of(order.size, pairs + end_pairs(shape, order.size))
  var chains = List.filled(order.size, List<Chain>())
  for at, item in reverse order {
    chains[item] = chains_from(precedence.marks(precedence.later[item]), order[at + 1..], chains)
  }

  Reach { shape, chains, may_finish: precedence.later.map(later => later.is_empty()) }
}

// Whether some order of the shape keeps the pairs and goes straight from one item to the other.
pub inline fn Reach.can_take(self, from: Int, to: Int) -> Bool {
  if from == to { return false }
  if to == 0 and @shape == :round_trip { return @may_finish[from] }
  @chains[from][to] != :longer and @chains[to][from] == :no_pair
}

// A fixed end acts like a pair with every other item.
fn end_pairs(shape: Shape, size: Size) -> List<Pair> {
  var pairs = List<Pair>()
  for item in 1..size {
    if shape.keeps_first { pairs.push(Pair { earlier: 0, later: item }) }
    if shape.keeps_last { pairs.push(Pair { earlier: item - 1, later: size - 1 }) }
  }

  pairs
}

// Returns the chains from an item, given those that it's paired ahead of, and the chains from all
// that follow it in the order.
fn chains_from(is_paired: [Bool], following: [Int], chains: [List<Chain>]) -> List<Chain> {
  var row = is_paired.map(paired => if paired { Chain.one_pair } else { Chain.no_pair })
  for next in following {
    // What lies beyond a longer chain is marked already, so a pair that follows from others is
    // free.
    if row[next] != :one_pair { continue }
    for to, chain in chains[next] {
      row[to] = if chain == :no_pair { row[to] } else { :longer }
    }
  }

  row
}
