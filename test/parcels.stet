// Runs pairs at sizes that are too slow for the ordinary tests, and compares their time with that
// of the same stops without pairs.

import random
import tours { Pair, Tour }

data WrongTour { name: Text }
data TooSlow { name: Text }

// Item 0 is the depot, and each parcel's two stops follow it.
fn parcels(count: Size) -> List<Pair> {
  List.filled_by(count, at => Pair { earlier: 2 * at + 1, later: 2 * at + 2 })
}

// Every parcel is collected far down the road, and delivered near the depot.
fn check_road() {
  places = [0] + List.filled_by(1000, at => at + 1).flat_map(k => [5000 + k, k])
  tour = tours.find_with_pairs(places, (from, to) => (from - to).abs(), :round_trip, parcels(1000))

  order = [0] + List.filled_by(1000, at => 2 * at + 1) + List.filled_by(1000, at => 2000 - 2 * at)
  collections = List.filled_by(1000, at => i128(5001 + at))
  deliveries = List.filled_by(1000, at => i128(11_000 + at))
  running_totals = [i128(0)] + collections + deliveries
  if tour != Tour { order, cost: 12_000, guarantee: :locally_optimal, running_totals } {
    fail WrongTour { name: "road" }
  }
}

data Point { x: Int, y: Int }

fn blocks(from: Point, to: Point) -> Int { (from.x - to.x).abs() + (from.y - to.y).abs() }

const most_times_as_long = 3

// A busy machine can spoil one measurement, but a slow search is slow every time.
const attempts = 3

fn check_scatter(name: Str, stops: [Point], pairs: [Pair]) {
  for _ in 0..attempts {
    start = Clock.monotonic()
    _ = tours.find(stops, blocks, :round_trip)
    middle = Clock.monotonic()
    tour = tours.find_with_pairs(stops, blocks, :round_trip, pairs)
    (plain, paired) = (middle - start, Clock.monotonic() - middle)

    Log.line("{name}: {paired.ms()} ms with pairs, {plain.ms()} ms without")
    if not is_right(tour, stops, pairs) { fail WrongTour { name } }
    if paired <= plain * most_times_as_long { return }
  }

  fail TooSlow { name }
}

fn is_right(tour: Tour, stops: [Point], pairs: [Pair]) -> Bool {
  route = tour.order.map(at => stops[at]) + [stops[0]]
  tour.order.sorted() == List.filled_by(stops.size, at => at)
    and tour.order[0] == 0
    and tour.cost == List.filled_by(stops.size, at => blocks(route[at], route[at + 1])).sum()
    and pairs.all(
      pair => tour.order.find(pair.later) is some(at) and tour.order[..at].has(pair.earlier)
    )
}

fn main() {
  check_road()

  var rng = random.new(1)
  stops = List.filled_by(4001, _ => Point { x: rng.below(1_000_000), y: rng.below(1_000_000) })
  check_scatter("parcels", stops, parcels(2000))
  check_scatter("chain", stops, List.filled_by(3999, at => Pair { earlier: at + 2, later: at + 1 }))
}
