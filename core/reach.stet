// Works out which legs some order can take while it keeps the pairs.
//
// An order can go straight from one item to another unless a chain of pairs leads the other way, or
// leads this way through a third item.

part proofs/reach

import ./precedence { Pair, Precedence }
import ./proofs/legs
import ./proofs/orders
import ./rules {
  are_pairs_within, comes_before, is_first_fixed, is_last_fixed, is_order, is_pair, is_taken,
  is_tour, is_usable, keeps, place_of, takes_leg,
}
import ./shapes { Shape }

// The longest chain of pairs from one item to another.
type Chain = no_pair | one_pair | longer

pub type Reach {
  shape: Shape,
  // `[from][to]` is the chain between two items.
  chains: List<List<Chain>>,
  // Whether no item has to come after this one.
  may_finish: List<Bool>,
}

// `order` is any order of this shape that keeps the pairs.
pub fn Reach.of(shape: Shape, pairs: [Pair], order: [Int]) -> Reach {
  spec size = order.size
  proved require is_tour(order, size, shape), are_pairs_within(pairs, 0, size), keeps(order, pairs)
  claim result.has_size(size)
  claim every from in 0..size {
    every to in 0..size {
      result.allows(from, to) == is_taken(from, to, size, shape, pairs)
        and (if result.allows(from, to) { is_usable(from, to, size, shape) })
    }
  }

  links = with_end_pairs(pairs, shape, order.size)
  proof links_fix_the_ends(links, pairs, shape, order, order.size)
  precedence = Precedence.of(order.size, links)
  reach = Reach {
    shape,
    chains: all_chains(precedence, order),
    may_finish: precedence.later.map(later => later.is_empty()),
  }

  prove every pair in links { is_pair(links, pair.earlier, pair.later) }
  prove tells_who_finishes(reach.may_finish, links)
  proof it_allows_the_taken_legs(reach, links, pairs, order)
  reach
}

// Whether some order of the shape keeps the pairs and goes straight from one item to the other.
pub inline fn Reach.can_take(self, from: Int, to: Int) -> Bool {
  proved require @has_size(@chains.size), 0 <= from < @chains.size, 0 <= to < @chains.size
  claim result == @allows(from, to)

  if from == to { return false }
  if to == 0 and @shape == :round_trip { return @may_finish[from] }
  @chains[from][to] != :longer and @chains[to][from] == :no_pair
}

// A fixed end acts like a pair with every other item.
fn with_end_pairs(pairs: [Pair], shape: Shape, size: Size) -> List<Pair> {
  proved require are_pairs_within(pairs, 0, size)
  claim has_end_pairs(result, pairs, shape, size, size)

  var links = copy pairs
  for item in 0..size {
    if shape.keeps_first and item > 0 { links.push(Pair { earlier: 0, later: item }) }
    if shape.keeps_last and item < size - 1 { links.push(Pair { earlier: item, later: size - 1 }) }
  }

  links
}

// Goes backward through an order that keeps the pairs, since chains only lead forward in it.
fn all_chains(precedence: Precedence, order: [Int]) -> List<List<Chain>> {
  spec links = precedence.pairs
  proved require is_order(order, precedence.later.size), keeps(order, links)
  claim result.size == order.size and are_chains(result, links, order, 0)

  var chains = List.filled(order.size, List<Chain>())
  for at, item in reverse order {
    is_paired = precedence.marks(precedence.later[item])
    proof what_follows_is_closed(chains, links, order, at, is_paired)
    row = chains_from(is_paired, order[at + 1..], chains)
    proof one_more_row(chains, links, order, at, is_paired, row)
    chains[item] = row
  }

  chains
}

// Returns the chains from an item, given those that it's paired ahead of, and the chains from all
// that follow it in the order.
fn chains_from(is_paired: [Bool], following: [Int], chains: [List<Chain>]) -> List<Chain> {
  proved require is_closed(chains, following, is_paired)
  claim is_row(result, chains, following, is_paired, following.size)

  var row = is_paired.map(paired => if paired { Chain.one_pair } else { Chain.no_pair })
  for at, next in following {
    invariant is_row(row, chains, following, is_paired, at)

    // What lies beyond a longer chain is marked already, so a pair that follows from others is
    // free.
    if row[next] == :one_pair { mark_as_longer(edit row, chains[next]) }
  }

  row
}

fn mark_as_longer(edit row: [Chain], onward: [Chain]) {
  proved require row.size == onward.size
  claim every to in 0..row.size {
    row[to] == if onward[to] == :no_pair { (old row)[to] } else { Chain.longer }
  }

  for to, chain in onward {
    row[to] = if chain == :no_pair { row[to] } else { :longer }
  }
}
