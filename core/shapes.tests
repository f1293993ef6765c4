import ./samples {
  all_orders, has_ends_in_place, plain_running_totals, plain_total, positions, random_table,
}

test "the rings stand for just the orders that fit the shape, at the same costs" (seed: u64) {
  size = each(2..=4)
  shape = each(Shape.all)
  table = random_table(size, :signed, seed)
  costs = ring_costs(Costs.of(positions(size), (from, to) => table[from][to], shape), shape)

  rings = all_orders(costs.size()).filter(ring => ring[0] == 0)
  orders = all_orders(size).filter(order => has_ends_in_place(order, shape))
  expect rings.map(ring => order_of(ring, shape, size)) == orders
  expect rings.map(ring => costs.ring_total(ring))
    == orders.map(order => plain_total(table, order, shape))
  expect rings.map(ring => running_totals(costs, ring, shape))
    == orders.map(order => plain_running_totals(table, order))
}
