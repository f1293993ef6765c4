import ./samples { Spread, plain_insertion_order, positions, random_costs }
import ./shapes { Shape }

fn on_a_line(places: [Int]) -> Costs {
  Costs.of(places, (from, to) => (from - to).abs(), :round_trip)
}

test "a scrambled order gives way to the nearest neighbors" {
  expect starting_ring(on_a_line([0, 3, 1, 4, 2])) == [0, 2, 4, 1, 3]
}

test "the given order is kept if the nearest neighbors only tie with it, or zigzag" {
  costs = on_a_line([0, 1, 7, 20, -8, -2])
  expect nearest_first(costs, [0, 1, 2, 3, 4, 5]) == [0, 1, 5, 4, 2, 3]
  expect starting_ring(costs) == [0, 1, 2, 3, 4, 5]

  zigzag = on_a_line([0, 1, 5, 30, -12, -2])
  expect zigzag.ring_total(nearest_first(zigzag, [0, 1, 2, 3, 4, 5])) > 84
  expect starting_ring(zigzag) == [0, 1, 2, 3, 4, 5]
}

test "nearness is measured in the direction of travel" {
  costs =
    Costs.of([0, 1, 2, 3], (from, to) => if to == (from + 3) % 4 { 1 } else { 9 }, :round_trip)
  expect starting_ring(costs) == [0, 3, 2, 1]
}

test "no step passes over a nearer node, even among ties and extreme costs" (seed: u64) {
  size = each(1, 2, 3, 9)
  costs = random_costs(size, each(Spread.all), seed)
  ring = nearest_first(costs, positions(size))

  expect ring[0] == 0 and ring.sorted() == positions(size)
  for at in 1..size {
    row = costs.row(ring[at - 1])
    expect ring[at..].all(later => row[ring[at]] <= row[later])
  }
}

test "the insertion ring of any shape stands for the plain insertion order" (seed: u64) {
  size = each(2, 3, 9)
  shape = each(Shape.all)
  costs = random_costs(size, each(Spread.all), seed)
  expect shapes.order_of(insert_each(shapes.ring_costs(costs, shape)), shape, size)
    == plain_insertion_order(costs.rows, shape)
}

test "the start is the cheapest of the three rings, and the first if they tie" (seed: u64) {
  size = each(1, 4, 6)
  costs = random_costs(size, each(Spread.all), seed)
  choices = [positions(size), nearest_first(costs, positions(size)), insert_each(costs)]
  expect choices.min_by(ring => costs.ring_total(ring)) == starting_ring(costs)
}
