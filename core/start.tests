import ./samples {
  Spread, keeps_all, next_items, no_pairs, plain_insertion_order, plain_mended_order, positions,
  random_costs, random_ring_pairs,
}
import ./shapes { Shape }

fn on_a_line(places: [Int]) -> Costs {
  Costs.of(places, (from, to) => (from - to).abs(), :round_trip)
}

fn start_of(costs: Costs) -> List<Int> {
  starting_ring(costs, no_pairs(costs.size()), positions(costs.size()))
}

test "a scrambled order gives way to the nearest neighbors" {
  expect start_of(on_a_line([0, 3, 1, 4, 2])) == [0, 2, 4, 1, 3]
}

test "the given order is kept if the nearest neighbors only tie with it, or zigzag" {
  costs = on_a_line([0, 1, 7, 20, -8, -2])
  expect nearest_first(costs, no_pairs(6), [0, 1, 2, 3, 4, 5]) == [0, 1, 5, 4, 2, 3]
  expect start_of(costs) == [0, 1, 2, 3, 4, 5]

  zigzag = on_a_line([0, 1, 5, 30, -12, -2])
  expect zigzag.ring_total(nearest_first(zigzag, no_pairs(6), [0, 1, 2, 3, 4, 5])) > 84
  expect start_of(zigzag) == [0, 1, 2, 3, 4, 5]
}

test "nearness is measured in the direction of travel" {
  costs =
    Costs.of([0, 1, 2, 3], (from, to) => if to == (from + 3) % 4 { 1 } else { 9 }, :round_trip)
  expect start_of(costs) == [0, 3, 2, 1]
}

test "no step passes over a nearer node, even among ties and extreme costs" (seed: u64) {
  size = each(1, 2, 3, 9)
  costs = random_costs(size, each(Spread.all), seed)
  ring = nearest_first(costs, no_pairs(size), positions(size))

  expect ring[0] == 0 and ring.sorted() == positions(size)
  for at in 1..size {
    row = costs.row(ring[at - 1])
    expect ring[at..].all(later => row[ring[at]] <= row[later])
  }
}

test "the insertion ring of any shape stands for the plain insertion order" (seed: u64) {
  size = each(2, 3, 9)
  shape = each(Shape.all)
  costs = random_costs(size, each(Spread.all), seed)
  nodes = shapes.ring_costs(costs, shape)
  ring = insert_each(nodes, no_pairs(nodes.size()), positions(nodes.size()))
  expect shapes.order_of(ring, shape, size) == plain_insertion_order(costs.rows, shape)
}

test "the start is the cheapest of the three rings, and the first if they tie" (seed: u64) {
  size = each(1, 4, 6)
  costs = random_costs(size, each(Spread.all), seed)
  choices = [
    positions(size),
    nearest_first(costs, no_pairs(size), positions(size)),
    insert_each(costs, no_pairs(size), positions(size)),
  ]
  expect choices.min_by(ring => costs.ring_total(ring)) == start_of(costs)
}

test "with pairs, each step goes to a nearest node of those that may come next" (seed: u64) {
  size = each(3, 9)
  costs = random_costs(size, each(Spread.all), seed)
  pairs = random_ring_pairs(size, seed)
  given = plain_mended_order(size, :round_trip, pairs)
  ring = nearest_first(costs, Precedence.of(size, pairs), given)

  expect ring[0] == 0 and ring.size == size
  for at in 1..size {
    row = costs.row(ring[at - 1])
    choices = next_items(ring[..at], size, :round_trip, pairs)
    expect choices.has(ring[at]) and choices.all(other => row[ring[at]] <= row[other])
  }
}

test "with pairs, each node is inserted at the cheapest place that keeps them" (seed: u64) {
  size = each(3, 9)
  costs = random_costs(size, each(Spread.all), seed)
  pairs = random_ring_pairs(size, seed)
  given = plain_mended_order(size, :round_trip, pairs)
  ring = insert_each(costs, Precedence.of(size, pairs), given)
  expect keeps_all(ring, pairs) and ring == plain_insertion_order(costs.rows, :round_trip, pairs)
}
