// Times a tour of random points in a square. Its arguments are the number of points, the shape and
// the most items to solve exactly, as in `2000 round_trip 16`. A last argument of `parcels` or
// `chain` adds pairs.

import random
import tours { ExactLimit, Pair, Shape }

data Point { x: F64, y: F64 }

const side = 1_000_000.0

fn distance(from: Point, to: Point) -> Int {
  ((from.x - to.x).powi(2) + (from.y - to.y).powi(2)).sqrt().round().to_int()
    else panic("the points are in the square")
}

// Pairs each item with the one after it, or with a step of 2, every other item.
fn neighbors(size: Int, step: Int) -> List<Pair> {
  var pairs = List<Pair>()
  for later in 1..size by step { pairs.push(Pair { earlier: later - 1, later }) }

  pairs
}

fn main() -> u8 {
  args = Env.args()
  if args is [count, name, limit, ..]
      and args[3..].all(kind => kind == "parcels" or kind == "chain")
      and count.to_int() is some(size)
      and size >= 0
      and Shape.all.first_where(shape => name == shape.name) is some(shape)
      and ExactLimit.of(limit.to_int() else -1) is some(exact_up_to) {
    var rng = random.new(1)
    points = List.filled_by(size, _ => Point { x: rng.float() * side, y: rng.float() * side })
    start = Clock.monotonic()
    tour = if args.get(3) is some(kind) {
      pairs = neighbors(size, if kind == "parcels" { 2 } else { 1 })
      tours.find_with_pairs(points, distance, shape, pairs, exact_up_to)
    } else {
      tours.find(points, distance, shape, exact_up_to)
    }

    Console.print(
      "{size} points: cost {tour.cost}, {tour.guarantee.name}, in {Clock.monotonic() - start}"
    )
    return 0
  }

  Log.line("usage: bench POINTS SHAPE EXACT_UP_TO [parcels | chain]")
  2
}
