// Times a tour of random points in a square. Its arguments are the number of points, the shape and
// the most items to solve exactly, as in `2000 round_trip 16`.

import random
import tours { ExactLimit, Shape }

data Point { x: F64, y: F64 }

const side = 1_000_000.0

fn distance(from: Point, to: Point) -> Int {
  ((from.x - to.x).powi(2) + (from.y - to.y).powi(2)).sqrt().round().to_int()
    else panic("the points are in the square")
}

fn main() -> u8 {
  if Env.args() is [count, name, limit]
      and count.to_int() is some(size)
      and size >= 0
      and Shape.all.first_where(shape => name == shape.name) is some(shape)
      and ExactLimit.of(limit.to_int() else -1) is some(exact_up_to) {
    var rng = random.new(1)
    points = List.filled_by(size, _ => Point { x: rng.float() * side, y: rng.float() * side })
    start = Clock.monotonic()
    tour = tours.find(points, distance, shape, exact_up_to)
    Console.print(
      "{size} points: cost {tour.cost}, {tour.guarantee.name}, in {Clock.monotonic() - start}"
    )
    return 0
  }

  Log.line("usage: bench POINTS SHAPE EXACT_UP_TO")
  2
}
