// Why the chains of pairs tell exactly which legs some order takes. Every order keeps each chain,
// and where none is in the way, ranking the items makes an order that takes the leg.

part of reach

pub spec fn Reach.has_size(self, size: Int) -> Bool {
  @chains.size == size and @may_finish.size == size and every row in @chains { row.size == size }
}

pub spec fn Reach.allows(self, from: Int, to: Int) -> Bool {
  from != to
    and if to == 0 and @shape is :round_trip {
      0 <= from < @may_finish.size and @may_finish[from]
    } else {
      chain_of(@chains, from, to) is not :longer and not leads(@chains, to, from)
    }
}

spec fn chain_of(chains: [List<Chain>], from: Int, to: Int) -> Chain {
  if 0 <= from < chains.size and 0 <= to < chains[from].size { chains[from][to] } else { :no_pair }
}

spec fn leads(chains: [List<Chain>], from: Int, to: Int) -> Bool {
  chain_of(chains, from, to) is not :no_pair
}

spec fn tells_who_finishes(may_finish: [Bool], links: [Pair]) -> Bool {
  every item in 0..may_finish.size {
    may_finish[item] == every pair in links { pair.earlier != item }
  }
}

// The links are the pairs, and those between the fixed ends and the items below `end`.
spec fn has_end_pairs(links: [Pair], pairs: [Pair], shape: Shape, size: Int, end: Int) -> Bool {
  are_pairs_within(links, 0, size) and every a in 0..size {
    every b in 0..size {
      is_pair(links, a, b)
        == (is_pair(pairs, a, b)
          or (is_first_fixed(shape) and a == 0 and 0 < b < end)
          or (is_last_fixed(shape) and b == size - 1 and a < min(b, end)))
    }
  }
}

proof fn links_fix_the_ends(links: [Pair], pairs: [Pair], shape: Shape, order: [Int], size: Int) {
  require size >= 0, is_order(order, size), has_end_pairs(links, pairs, shape, size, size)
  claim keeps(order, links) == (is_tour(order, size, shape) and keeps(order, pairs))
}

// The chains from the items in `order[start..]` are right.
spec fn are_chains(chains: [List<Chain>], links: [Pair], order: [Int], start: Int) -> Bool {
  opaque
  0 <= start and every at in start..order.size { are_chains_from(chains, links, order, order[at]) }
}

spec fn are_chains_from(chains: [List<Chain>], links: [Pair], order: [Int], from: Int) -> Bool {
  0 <= from < chains.size and chains[from].size == chains.size and every to in 0..chains.size {
    (if is_pair(links, from, to) { leads(chains, from, to) })
      and (if chain_of(chains, from, to) is :one_pair { is_pair(links, from, to) })
      and (if chain_of(chains, from, to) is :longer {
        any via in 0..chains.size { is_pair(links, from, via) and leads(chains, via, to) }
      })
      and (if leads(chains, from, to) {
        comes_before(order, from, to) and every beyond in 0..chains.size {
          if leads(chains, to, beyond) { chain_of(chains, from, beyond) is :longer }
        }
      })
  }
}

// The pairs lead into `following`, and the chains from there stay in it and join up.
spec fn is_closed(chains: [List<Chain>], following: [Int], is_paired: [Bool]) -> Bool {
  is_paired.size == chains.size
    and (every to in 0..chains.size {
      if is_paired[to] { following.has(to) }
    })
    and every from in following {
      0 <= from < chains.size and chains[from].size == chains.size and every to in 0..chains.size {
        if leads(chains, from, to) {
          following.has(to) and every beyond in 0..chains.size {
            if leads(chains, to, beyond) { leads(chains, from, beyond) }
          }
        }
      }
    }
}

// The row has the chains that go by way of `following[..end]`.
spec fn is_row(
  row: [Chain],
  chains: [List<Chain>],
  following: [Int],
  is_paired: [Bool],
  end: Int,
) -> Bool {
  row.size == is_paired.size == chains.size
    and 0 <= end <= following.size
    and every to in 0..row.size {
      (if is_paired[to] { row[to] is not :no_pair })
        and (if row[to] is :one_pair { is_paired[to] })
        and (if row[to] is :longer {
          following.has(to) and any via in 0..row.size { is_paired[via] and leads(chains, via, to) }
        })
        and (if row[to] is :longer or (row[to] is :one_pair and following[..end].has(to)) {
          every beyond in 0..row.size {
            if leads(chains, to, beyond) { row[beyond] is :longer }
          }
        })
    }
}

// The item at `at` is the next one whose chains are to be worked out.
spec fn is_next(
  chains: [List<Chain>],
  links: [Pair],
  order: [Int],
  at: Int,
  is_paired: [Bool],
) -> Bool {
  is_order(order, chains.size)
    and keeps(order, links)
    and 0 <= at < order.size
    and are_chains(chains, links, order, at + 1)
    and is_paired.size == chains.size
    and every to in 0..chains.size { is_paired[to] == is_pair(links, order[at], to) }
}

proof fn chains_of_an_item(
  chains: [List<Chain>],
  links: [Pair],
  order: [Int],
  start: Int,
  item: Int,
) {
  require is_order(order, chains.size), are_chains(chains, links, order, start)
  require 0 <= item < chains.size, place_of(order, item) >= start
  claim are_chains_from(chains, links, order, item)
}

proof fn what_follows_is_closed(
  chains: [List<Chain>],
  links: [Pair],
  order: [Int],
  at: Int,
  is_paired: [Bool],
) {
  require is_next(chains, links, order, at, is_paired)
  claim is_closed(chains, order[at + 1..], is_paired)

  orders.places_of_an_order(order, chains.size)
}

proof fn one_more_row(
  chains: [List<Chain>],
  links: [Pair],
  order: [Int],
  at: Int,
  is_paired: [Bool],
  row: List<Chain>,
) {
  require is_next(chains, links, order, at, is_paired), 0 <= order[at] < chains.size
  require is_row(row, chains, order[at + 1..], is_paired, order.size - at - 1)

  spec after = chains.with_item_at(order[at], row)
  claim are_chains(after, links, order, at)

  orders.places_of_an_order(order, chains.size)
}

// The terms that the lemmas below share.
spec fn Reach.is_of(self, links: [Pair], pairs: [Pair], order: [Int]) -> Bool {
  @has_size(order.size)
    and order.size <= 1 << 48
    and is_order(order, order.size)
    and has_end_pairs(links, pairs, @shape, order.size, order.size)
    and keeps(order, links)
    and are_chains(@chains, links, order, 0)
    and tells_who_finishes(@may_finish, links)
}

proof fn every_order_keeps_the_chains(
  chains: [List<Chain>],
  links: [Pair],
  order: [Int],
  other: [Int],
  from: Int,
  to: Int,
) {
  spec size = chains.size

  require is_order(order, size),
    are_chains(chains, links, order, 0),
    0 <= from < size,
    0 <= to < size
  require is_order(other, size), keeps(other, links)
  decreases order.size - place_of(order, from)

  claim if leads(chains, from, to) { place_of(other, from) + 1 <= place_of(other, to) }
  claim if chain_of(chains, from, to) is :longer {
    place_of(other, from) + 2 <= place_of(other, to)
  }

  orders.places_of_an_order(order, size)
  chains_of_an_item(chains, links, order, 0, from)
  prove every via in 0..size {
    if is_pair(links, from, via) { place_of(other, from) < place_of(other, via) }
  }

  prove every via in 0..size {
    if is_pair(links, from, via) and leads(chains, via, to) {
      place_of(other, via) < place_of(other, to)
    }
  } by {
    every_order_keeps_the_chains(chains, links, order, other, via, to)
  }
}

proof fn a_taken_leg_is_allowed(
  reach: Reach,
  links: [Pair],
  pairs: [Pair],
  order: [Int],
  other: [Int],
  from: Int,
  to: Int,
) {
  spec size = order.size

  require reach.is_of(links, pairs, order), 0 <= from < size, 0 <= to < size
  require is_tour(other, size, reach.shape),
    keeps(other, pairs),
    takes_leg(other, reach.shape, from, to)

  claim reach.allows(from, to) and is_usable(from, to, size, reach.shape)

  orders.places_of_an_order(other, size)
  if to == 0 and reach.shape is :round_trip {
    orders.keeping_by_places(other, size, links)
  } else {
    every_order_keeps_the_chains(reach.chains, links, order, other, from, to)
    every_order_keeps_the_chains(reach.chains, links, order, other, to, from)
  }
}

// Puts the two items next to each other, after all that leads to either of them.
spec fn rank_for(chains: [List<Chain>], order: [Int], from: Int, to: Int, item: Int) -> Int {
  if item == from { return order.size }
  if item == to { return order.size + 1 }
  if leads(chains, item, from) or leads(chains, item, to) { return place_of(order, item) }
  order.size + 2 + place_of(order, item)
}

proof fn a_pair_raises_the_rank(
  chains: [List<Chain>],
  links: [Pair],
  order: [Int],
  from: Int,
  to: Int,
  a: Int,
  b: Int,
) {
  spec size = chains.size

  require is_order(order, size), are_chains(chains, links, order, 0), is_pair(links, a, b)
  require 0 <= from < size, 0 <= to < size, 0 <= a < size, 0 <= b < size
  require from != to, chain_of(chains, from, to) is not :longer, not leads(chains, to, from)

  claim rank_for(chains, order, from, to, a) < rank_for(chains, order, from, to, b)

  orders.places_of_an_order(order, size)
  chains_of_an_item(chains, links, order, 0, a)
}

proof fn rising_ranks_make_a_tour(ranks: [Int], links: [Pair], pairs: [Pair], shape: Shape) {
  spec size = ranks.size

  require has_end_pairs(links, pairs, shape, size, size)
  require every pair in links { ranks[pair.earlier] < ranks[pair.later] }

  claim is_tour(orders.by_rank(ranks), size, shape) and keeps(orders.by_rank(ranks), pairs)

  orders.ranks_make_a_tour(ranks, :any_ends, links)
  links_fix_the_ends(links, pairs, shape, orders.by_rank(ranks), size)
}

proof fn an_allowed_leg_is_taken(
  reach: Reach,
  links: [Pair],
  pairs: [Pair],
  order: [Int],
  from: Int,
  to: Int,
) {
  spec size = order.size

  require reach.is_of(links, pairs, order), 0 <= from < size, 0 <= to < size, reach.allows(from, to)
  require to != 0 or reach.shape is not :round_trip

  claim is_taken(from, to, size, reach.shape, pairs)

  ranks = range_list(0, size).map(item => rank_for(reach.chains, order, from, to, item))
  prove every pair in links { ranks[pair.earlier] < ranks[pair.later] } by {
    a_pair_raises_the_rank(reach.chains, links, order, from, to, pair.earlier, pair.later)
  }

  rising_ranks_make_a_tour(ranks, links, pairs, reach.shape)

  orders.close_ranks_are_neighbors(ranks, from, to)
  other = orders.by_rank(ranks)
  legs.a_tour_takes_it(other, size, reach.shape, pairs, from, to)
}

proof fn an_allowed_way_back_is_taken(
  reach: Reach,
  links: [Pair],
  pairs: [Pair],
  order: [Int],
  from: Int,
) {
  spec size = order.size

  require reach.is_of(links, pairs, order),
    0 < from < size,
    reach.shape is :round_trip,
    reach.may_finish[from]

  claim is_taken(from, 0, size, reach.shape, pairs)

  orders.places_of_an_order(order, size)
  ranks = range_list(0, size).map(item => if item == from { size } else { place_of(order, item) })
  rising_ranks_make_a_tour(ranks, links, pairs, reach.shape)
  other = orders.by_rank(ranks)
  orders.lower_ranks_come_first(ranks)
  orders.places_of_an_order(other, size)
  prove not comes_before(other, other[size - 1], from)
}

proof fn it_allows_the_taken_legs(reach: Reach, links: [Pair], pairs: [Pair], order: [Int]) {
  spec size = order.size

  require reach.is_of(links, pairs, order)

  claim every from in 0..size {
    every to in 0..size {
      reach.allows(from, to) == is_taken(from, to, size, reach.shape, pairs)
        and (if reach.allows(from, to) { is_usable(from, to, size, reach.shape) })
    }
  } by {
    it_allows_a_taken_leg(reach, links, pairs, order, from, to)
  }
}

proof fn it_allows_a_taken_leg(
  reach: Reach,
  links: [Pair],
  pairs: [Pair],
  order: [Int],
  from: Int,
  to: Int,
) {
  spec size = order.size

  require reach.is_of(links, pairs, order), 0 <= from < size, 0 <= to < size

  claim reach.allows(from, to) == is_taken(from, to, size, reach.shape, pairs)
  claim if reach.allows(from, to) { is_usable(from, to, size, reach.shape) }

  prove every other: List<Int> {
    if is_tour(other, size, reach.shape)
        and keeps(other, pairs)
        and takes_leg(other, reach.shape, from, to) {
      reach.allows(from, to) and is_usable(from, to, size, reach.shape)
    }
  } by {
    a_taken_leg_is_allowed(reach, links, pairs, order, other, from, to)
  }

  if reach.allows(from, to) {
    if to == 0 and reach.shape is :round_trip {
      an_allowed_way_back_is_taken(reach, links, pairs, order, from)
    } else {
      an_allowed_leg_is_taken(reach, links, pairs, order, from, to)
    }
  }
}
