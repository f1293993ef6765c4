// Checks a tour that's too large to compare with every order or every move.

import tours { Pair, Shape, Tour }
import ./points { Point }

pub data WrongTour { name: Text }

// Whether a search's tour has each item once, keeps the ends and the pairs, and costs what it says.
pub fn is_right(
  tour: Tour,
  items: [Point],
  cost: fn(Point, Point) -> Int,
  shape: Shape,
  pairs: [Pair] = [],
) -> Bool {
  var route = tour.order.map(at => items[at])
  if shape == :round_trip { route.push(route[0]) }
  tour.guarantee == :locally_optimal
    and tour.order.sorted() == List.filled_by(items.size, at => at)
    and (shape is :any_ends | :fixed_last or tour.order.first() == 0)
    and (shape is not :fixed_last | :fixed_ends or tour.order.last() == items.size - 1)
    and tour.cost == List.filled_by(route.size - 1, at => cost(route[at], route[at + 1])).sum()
    and pairs.all(
      pair => tour.order.find(pair.later) is some(at) and tour.order[..at].has(pair.earlier)
    )
}
