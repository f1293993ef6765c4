// The items of the large inputs.

import random

pub data Point { x: Int, y: Int = 0 }

// Returns points in a square, and the same ones on every run.
pub fn random_points(count: Size, side: Int) -> List<Point> {
  var rng = random.new(1)
  List.filled_by(count, _ => Point { x: rng.below(side), y: rng.below(side) })
}

pub fn squared_distance(a: Point, b: Point) -> Int { (a.x - b.x).pow(2) + (a.y - b.y).pow(2) }
