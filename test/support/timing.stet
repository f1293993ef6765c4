// Compares a call's time with that of an easier call, which leaves the machine's speed out of it.

import tours { Pair, Shape, Tour }
import ./checks { WrongTour, is_right }
import ./orderly { Input }
import ./points { Point }

pub data Times { measured: Duration, baseline: Duration }

pub fn timed<E>(call: fn() -> Tour fails E) -> (Tour, Duration) fails E {
  start = Clock.monotonic()
  tour = call()
  (tour, Clock.monotonic() - start)
}

// Times a call with pairs, against the same call without them. It fails if the tour is wrong, or
// costs more than `most_cost`.
pub fn time_pairs(
  name: Str,
  items: [Point],
  cost: fn(Point, Point) -> Int,
  shape: Shape,
  pairs: [Pair],
  most_cost: Int = Int.max_value(),
) -> Times {
  (_, baseline) = timed(() => tours.find(items, cost, shape))
  (tour, measured) = timed(() => tours.find_with_pairs(items, cost, shape, pairs))
  if not is_right(tour, items, cost, shape, pairs) or tour.cost > most_cost {
    fail WrongTour { name }
  }

  Times { measured, baseline }
}

// Collects a script's slow inputs, so that one run names them all.
pub type Report { slow: List<Text> }

pub data TooSlow { names: List<Text> }

// A busy machine can spoil one measurement, but a slow search is slow every time.
const attempts = 3

pub fn Report.new() -> Report { Report { slow: [] } }

// Notes the input as slow, unless some attempt takes at most this many times its baseline.
pub fn Report.check<E>(
  edit self,
  name: Str,
  most_times_as_long: Int,
  measure: fn() -> Times fails E,
) fails E {
  for _ in 0..attempts {
    times = measure()
    Log.line("{name}: {times.measured.ms()} ms, against {times.baseline.ms()} ms")
    if times.measured <= times.baseline * most_times_as_long { return }
  }

  @slow.push(name)
}

// The same for an orderly input, against itself without its pairs.
pub fn Report.check_pairs(
  edit self,
  name: Str,
  input: Input,
  most_times_as_long: Int,
  most_cost: Int = Int.max_value(),
) {
  @check(name, most_times_as_long, () => {
    time_pairs(
      name,
      input.items,
      (from, to) => input.cost(from, to),
      input.shape,
      input.pairs,
      most_cost,
    )
  })
}

pub fn Report.finish(take self) {
  if not @slow.is_empty() { fail TooSlow { names: @slow } }
}
