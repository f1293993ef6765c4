// Draws evenly spaced inputs of every trade, listed and paired in regular ways, and checks that
// none takes far longer than it does without its pairs.

import random
import tours { Pair, Shape }
import ./support/orderly { Input, Trade, batches, chains, half_chain, strands }
import ./support/points { Point }
import ./support/timing { Report }

const size = 700
const draws = 400
const most_times_as_long = 20

type Layout = opposite_jobs | shifted_jobs | shades | roads | numbers

fn Layout.items(self) -> (Trade, List<Point>) {
  match self {
    :opposite_jobs => (:oven, orderly.oven_jobs(size))
    :shifted_jobs => (:oven, orderly.shifted_jobs(size))
    :shades => (:paint_shop, orderly.numbers(size))
    :roads => (:courier, orderly.two_roads(size))
    :numbers => (:products, orderly.numbers(size))
  }
}

type Listing = rising | falling | inward | outward | farthest_first

fn Listing.of(self, items: [Point]) -> List<Point> {
  middle = items[size / 2].x
  match self {
    :rising => copy items
    :falling => items.reversed()
    :inward => items.sorted_by(item => -(item.x - middle).abs())
    :outward => items.sorted_by(item => (item.x - middle).abs())
    :farthest_first => orderly.farthest_first(items, Point { x: middle, y: 2 * middle })
  }
}

type Pairing = separate | half_chain | two_chains | two_strands | three_strands | twos | fives

fn Pairing.pairs(self) -> List<Pair> {
  match self {
    :separate => chains(size, 2)
    :half_chain => half_chain(size)
    :two_chains => chains(size, size / 2)
    :two_strands => strands(size, 2)
    :three_strands => strands(size, 3)
    :twos => batches(size, 2)
    :fives => batches(size, 5)
  }
}

fn main() {
  var rng = random.new(1), report = Report()
  for _ in 0..draws {
    layout = Layout.all[rng.below(Layout.all.size)]
    listing = Listing.all[rng.below(Listing.all.size)]
    pairing = Pairing.all[rng.below(Pairing.all.size)]
    shape = Shape.all[rng.below(Shape.all.size)]
    (trade, items) = layout.items()
    var input = Input { trade, items: listing.of(items), shape, pairs: pairing.pairs() }
    if rng.below(2) == 0 { input = input.mirrored() }

    name = "{layout.name}, {listing.name}, {pairing.name}, {shape.name}"
      + if input.is_mirrored { ", mirrored" } else { "" }
    report.check_pairs(name, input, most_times_as_long)
  }

  report.finish()
}
