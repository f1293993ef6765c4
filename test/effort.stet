// Checks that a search doesn't take far longer than confirming its own answer, which is one look at
// every move.

import tours { Shape }
import ./support/points { Point, random_points, squared_distance }
import ./support/timing { Report, Times, timed }

// After the first two goals, the nearest item is a poor guide, and each move tends to open up one
// more. Every shape becomes a ring for the same search, so one shape for each goal is enough, so
// long as each shape has a goal.
table Goal       | shape: Shape {
  near           | :fixed_last
  one_way        | :fixed_ends
  far_apart      | :round_trip
  unlike         | :any_ends
  small_products | :fixed_first
  balanced_pairs | :fixed_last
}

const side = 10_000_000

fn cost(goal: Goal, from: Point, to: Point) -> Int {
  match goal {
    :near => distance(from, to)
    :one_way => distance(from, to) + 3 * max(to.y - from.y, 0)
    :far_apart => -distance(from, to)
    :unlike => side * side / (1 + (from.x - to.x).abs())
    :small_products => from.x * to.x
    :balanced_pairs => (from.x + to.x - side).pow(2)
  }
}

fn distance(from: Point, to: Point) -> Int { squared_distance(from, to).isqrt() }

// At this size, ordinary distances take up to 10 times as long as confirming, and the hardest 40.
const size = 2000
const most_times_as_long = 80

fn time_search(points: [Point], goal: Goal) -> Times {
  (tour, measured) = timed(() => tours.find(points, (from, to) => cost(goal, from, to), goal.shape))
  route = tour.order.map(at => points[at])
  (_, baseline) = timed(() => tours.find(route, (from, to) => cost(goal, from, to), goal.shape))
  Times { measured, baseline }
}

fn main() {
  var report = Report()
  points = random_points(size, side)
  for goal in Goal.all {
    report.check(goal.name, most_times_as_long, () => time_search(points, goal))
  }

  report.finish()
}
