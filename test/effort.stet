// Checks that a search doesn't take far longer than confirming its own answer, which is one look at
// every move. Comparing those two times leaves the machine's speed out of it.

import random
import tours { Shape }

data Point { x: Int, y: Int }

// After the first two, the nearest item is a poor guide, and each move tends to open up one more.
type Goal = near | one_way | far_apart | unlike | small_products | balanced_pairs

const side = 10_000_000

fn cost(goal: Goal, from: Point, to: Point) -> Int {
  match goal {
    :near => distance(from, to)
    :one_way => distance(from, to) + 3 * max(to.y - from.y, 0)
    :far_apart => -distance(from, to)
    :unlike => side * side / (1 + (from.x - to.x).abs())
    :small_products => from.x * to.x
    :balanced_pairs => (from.x + to.x - side).pow(2)
  }
}

fn distance(from: Point, to: Point) -> Int {
  ((from.x - to.x).pow(2) + (from.y - to.y).pow(2)).isqrt()
}

// At this size, ordinary distances take up to 10 times as long as confirming, and the hardest 40.
const size = 2000
const most_times_as_long = 80

// A busy machine can spoil one measurement, but a slow search is slow every time.
const attempts = 3

fn is_quick(points: [Point], goal: Goal, shape: Shape) -> Bool {
  start = Clock.monotonic()
  tour = tours.find(points, (from, to) => cost(goal, from, to), shape)
  found = Clock.monotonic()
  _ = tours.find(tour.order.map(at => points[at]), (from, to) => cost(goal, from, to), shape)
  (search, confirm) = (found - start, Clock.monotonic() - found)

  Log.line("{goal.name}, {shape.name}: {search.ms()} ms to search, {confirm.ms()} ms to confirm")
  search <= confirm * most_times_as_long
}

data TooSlow { goals: List<Goal> }

fn main() {
  var rng = random.new(1), slow = List<Goal>()
  points = List.filled_by(size, _ => Point { x: rng.below(side), y: rng.below(side) })
  for at, goal in Goal.all {
    // Every shape becomes a ring for the same search, so the goals can share the shapes out.
    shape = Shape.all[(at + 3) % Shape.all.size]
    var failures = 0
    while failures < attempts and not is_quick(points, goal, shape) { failures += 1 }
    if failures == attempts { slow.push(goal) }
  }

  if not slow.is_empty() { fail TooSlow { goals: slow } }
}
