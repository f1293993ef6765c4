// Runs pairs at sizes that are too slow for the ordinary tests, and compares their time with that
// of the same stops without pairs.

import tours { Pair, Tour }
import ./support/checks { WrongTour }
import ./support/points { Point, random_points }
import ./support/timing { Report, time_pairs }

// Item 0 is the depot, and each parcel's two stops follow it.
fn parcels(count: Size) -> List<Pair> {
  List.filled_by(count, at => Pair { earlier: 2 * at + 1, later: 2 * at + 2 })
}

// Every parcel is collected far down the road, and delivered near the depot.
fn check_road() {
  places = [0] + List.filled_by(1000, at => at + 1).flat_map(k => [5000 + k, k])
  tour = tours.find_with_pairs(places, (from, to) => (from - to).abs(), :round_trip, parcels(1000))

  order = [0] + List.filled_by(1000, at => 2 * at + 1) + List.filled_by(1000, at => 2000 - 2 * at)
  collections = List.filled_by(1000, at => i128(5001 + at))
  deliveries = List.filled_by(1000, at => i128(11_000 + at))
  running_totals = [i128(0)] + collections + deliveries
  if tour != Tour { order, cost: 12_000, guarantee: :locally_optimal, running_totals } {
    fail WrongTour { name: "road" }
  }
}

fn blocks(from: Point, to: Point) -> Int { (from.x - to.x).abs() + (from.y - to.y).abs() }

const most_times_as_long = 3

fn check_scatter(edit report: Report, name: Str, pairs: [Pair]) {
  stops = random_points(4001, 1_000_000)
  report.check(name, most_times_as_long, () => time_pairs(name, stops, blocks, :round_trip, pairs))
}

fn main() {
  check_road()

  var report = Report()
  check_scatter(edit report, "parcels", parcels(2000))
  check_scatter(edit report, "chain", List.filled_by(3999, at => Pair {
    earlier: at + 2,
    later: at + 1,
  }))

  report.finish()
}
