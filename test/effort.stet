// Checks that a search doesn't take far longer than confirming its own answer, which is one look at
// every move. Comparing those two times leaves the machine's speed out of it.

import random
import tours { Shape }

data TooSlow { shape: Shape, search_ms: Int, confirm_ms: Int }

data Point { x: Int, y: Int }

// At this size, random points take about 5 times as long as confirming, and the hardest costs 20.
const size = 2000
const most_times_as_long = 45

// A busy machine can spoil one measurement, but a slow search is slow every time.
const attempts = 3

// Each point should be as far as possible from the one before it.
fn nearness(from: Point, to: Point) -> Int {
  -((from.x - to.x).pow(2) + (from.y - to.y).pow(2)).isqrt()
}

fn check(points: [Point], shape: Shape) {
  for attempt in 1..=attempts {
    start = Clock.monotonic()
    tour = tours.find(points, nearness, shape)
    found = Clock.monotonic()
    _ = tours.find(tour.order.map(at => points[at]), nearness, shape)
    (search, confirm) = (found - start, Clock.monotonic() - found)

    if search <= confirm * most_times_as_long { return }
    if attempt == attempts {
      fail TooSlow { shape, search_ms: search.ms(), confirm_ms: confirm.ms() }
    }
  }
}

fn main() {
  var rng = random.new(1)
  points = List.filled_by(size, _ => Point { x: rng.below(10_000_000), y: rng.below(10_000_000) })
  check(points, :round_trip)
}
