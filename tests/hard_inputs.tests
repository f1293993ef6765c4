// The hard inputs that the scripts in test/ time, at sizes that are quick enough to check exactly.

import random
import tours { Pair }
import ../test/support/orderly { Input, Trade, numbers, strands }

test "with 10 items, each hard input gets its best order" {
  (trade, order, cost) = each<(Trade, List<Int>, Int)>(
    (:oven, [0, 8, 2, 6, 4, 5, 7, 3, 9, 1], 19),
    (:paint_shop, [0, 1, 2, 4, 3, 9, 7, 5, 6, 8], 83),
    (:courier, [0, 5, 1, 2, 6, 7, 3, 4, 8, 9], 2_817_007),
    (:products, [9, 0, 8, 1, 7, 2, 5, 3, 4, 6], 90),
  )

  tour = Input.hard(trade, 10).solve()
  expect tour.order == order and tour.cost == cost and tour.guarantee == :optimal
}

test "an open path's mirror image has the same best cost" {
  input = Input.hard(each<Trade>(:oven, :paint_shop, :products), 10)
  expect input.mirrored().solve().cost == input.solve().cost
}

// These inputs are large enough for the search to widen its margin and to make short moves.
test "adding every pair that follows, and shuffling them, doesn't change a long search's tour" {
  size = 100
  base = if each(true, false) {
    Input.hard(each(Trade.all), size)
  } else {
    Input.stranded_oven(size)
  }

  input = if each(true, false) { base.mirrored() } else { base }

  var more = List<Pair>(), rng = random.new(1)
  for earlier in 0..size {
    var reached: List<Int> = [earlier], at = 0
    while at < reached.size {
      for pair in input.pairs.filter(pair => pair.earlier == reached[at]) {
        reached.push_unique(pair.later)
      }

      at += 1
    }

    for later in reached[1..] { more.push(Pair { earlier, later }) }
  }

  rng.shuffle(edit more)
  expect Input { ..input, pairs: more }.solve() == input.solve()
}

test "with 200 items, each hard input gets its known tour" {
  (trade, cost, start) = each<(Trade, Int, List<Int>)>(
    (:oven, 399, [0, 198, 2, 196]),
    (:paint_shop, 7512, []),
    (:courier, 65_189_041, [0, 1, 100, 101]),
    (:products, 1_296_381, []),
  )

  tour = Input.hard(trade, 200).solve()
  expect tour.cost == cost and tour.order[..start.size] == start
}

// Without short moves, this total would be 7,699,904. With them from the start, it'd be 7,713,572.
test "a search that crawls gets its known tour, by short moves" {
  input = Input {
    trade: :products,
    items: numbers(300),
    shape: :round_trip,
    pairs: strands(300, 3),
  }

  expect input.solve().cost == 7_693_694
}
