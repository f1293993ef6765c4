// Runs sizes that are too slow for the ordinary tests.

import random
import tours { Guarantee, Shape }
import ./support/checks { WrongTour, is_right }
import ./support/points { Point, random_points }

// The items are a shuffled loop of places. Each step forward costs 1, and any other leg costs
// more, so the only best round trip goes straight around.
fn check_loop(size: Size, shape: Shape, guarantee: Guarantee) {
  var places = List.filled_by(size, at => at), rng = random.new(1)
  rng.shuffle(edit places[1..size - 1])
  tour = tours.find(places, (from, to) => (to - from).floor_mod(size), shape, exact_up_to: 19)

  legs = if shape == :round_trip { size } else { size - 1 }
  visited = tour.order.map(at => places[at])
  is_straight = visited.all(place => visited[(place - visited[0]).floor_mod(size)] == place)
  if visited.size != size or not is_straight or tour.cost != legs or tour.guarantee != guarantee {
    fail WrongTour { name: "loop of {size}, {shape.name}" }
  }
}

// Going up costs three times what going down does.
fn effort(from: Point, to: Point) -> Int {
  (to.x - from.x).abs() + max(3 * (to.y - from.y), from.y - to.y)
}

// Scattered points give Or-opt many moves to make.
fn check_scatter(size: Size) {
  points = random_points(size, 100_000)
  tour = tours.find(points, effort, :fixed_ends)

  // No move is left, so a second search has nothing to change.
  again = tours.find(tour.order.map(at => points[at]), effort, :fixed_ends)
  if not is_right(tour, points, effort, :fixed_ends) or not again.order.is_sorted() {
    fail WrongTour { name: "scatter of {size}" }
  }
}

// Only one order of these jobs never goes lighter, and any other overflows.
fn check_paint(size: Size, shape: Shape) {
  var shades = List.filled_by(size, at => at), rng = random.new(1)
  rng.shuffle(edit shades[1..size - 1])
  tour = tours.find(shades, (from, to) => if to >= from { 5 } else { Int.max_value() }, shape)

  if not tour.order.map(at => shades[at]).is_sorted() or tour.cost != 5 * (size - 1) {
    fail WrongTour { name: "paint of {size}, {shape.name}" }
  }
}

fn main() {
  check_scatter(2000)
  for shape in Shape.all {
    check_loop(19, shape, :optimal)
    check_loop(2000, shape, :locally_optimal)
    if shape != :round_trip { check_paint(2000, shape) }
  }
}
