import ./samples {
  Spread, all_ring_moves, keeps_all, no_pairs, pairs_of, plain_mended_order, positions,
  random_costs, random_ring_pairs, read_from_first,
}

// Only the legs of this ring are cheap.
fn costs_favoring(best: [Int]) -> Costs {
  Costs.of(positions(best.size), (from, to) => {
    if best[((best.find(from) else panic("not a node")) + 1) % best.size] == to { 1 } else { 10 }
  }, :round_trip)
}

test "a run of up to three is moved, in either direction" {
  var ring: List<Int> = each(
    [4, 0, 1, 2, 3, 5, 6, 7, 8, 9, 10, 11],
    [4, 5, 0, 1, 2, 3, 6, 7, 8, 9, 10, 11],
    [4, 5, 6, 0, 1, 2, 3, 7, 8, 9, 10, 11],
    [6, 5, 4, 0, 1, 2, 3, 7, 8, 9, 10, 11],
  )

  costs = costs_favoring(positions(12))
  improve(costs, no_pairs(ring.size), edit ring)
  expect costs.ring_total(ring) == 12
}

test "a run that wraps around the end of the list is moved" {
  costs = costs_favoring(positions(12))
  var ring: List<Int> = [5, 6, 0, 1, 2, 3, 7, 8, 9, 10, 11, 4]
  improve(costs, no_pairs(ring.size), edit ring)
  expect costs.ring_total(ring) == 12
}

test "a move that only ties isn't made" {
  var ring: List<Int> = [3, 1, 0, 2, 4]
  improve(Costs.of(ring, (_, _) => 5, :round_trip), no_pairs(5), edit ring)
  expect ring == [3, 1, 0, 2, 4]
}

test "the ring keeps its nodes, gets no worse, and ends where no move helps" (seed: u64) {
  size = each(0, 1, 2, 3, 4, 5, 9)
  costs = random_costs(size, each(Spread.all), seed)
  var ring = positions(size)
  improve(costs, no_pairs(ring.size), edit ring)

  total = costs.ring_total(ring)
  expect ring.sorted() == positions(size)
  expect total <= costs.ring_total(positions(size))
  expect all_ring_moves(ring).all(moved => costs.ring_total(moved) >= total)
}

test "a move that would break a pair isn't made" {
  var ring: List<Int> = [0, 1, 3, 2, 4, 5]
  costs = costs_favoring(positions(6))
  improve(costs, Precedence.of(6, pairs_of([(1, 3), (3, 2), (2, 4), (4, 5)])), edit ring)
  expect read_from_first(ring) == [0, 1, 3, 2, 4, 5]
}

test "with pairs, it keeps them, and ends where no move that keeps them helps" (seed: u64) {
  size = each(3, 5, 9)
  costs = random_costs(size, each(Spread.all), seed)
  pairs = random_ring_pairs(size, seed)
  given = plain_mended_order(size, :round_trip, pairs)
  var ring = copy given
  improve(costs, Precedence.of(size, pairs), edit ring)

  total = costs.ring_total(ring)
  expect ring.sorted() == positions(size) and keeps_all(read_from_first(ring), pairs)
  expect total <= costs.ring_total(given)
  cheaper = all_ring_moves(ring).filter(moved => costs.ring_total(moved) < total)
  expect not cheaper.any(moved => keeps_all(read_from_first(moved), pairs))
}

test "a move marks just the runs that touch a new leg, and the margin around them" {
  (margin, due) = each<(Size, List<Int>)>(
    (0, [0, 1, 5, 6, 7, 8, 11, 12, 13]),
    (1, [0, 1, 2, 4, 5, 6, 7, 8, 9, 10, 11, 12, 13]),
    (14, positions(14)),
  )

  // Node 0 moves to between 7 and 8, so the new legs reach 1, 0 and 8.
  after = [1, 2, 3, 4, 5, 6, 7, 0, 8, 9, 10, 11, 12, 13]
  var is_due = List.filled(14, false)
  mark_changed_runs(edit is_due, positions(14), after, margin)
  expect positions(14).filter(node => is_due[node]) == due
}

test "a move marks the runs that hold its node's nearest partners, and no others" {
  var is_due = List.filled(14, false), ring = positions(14)
  ring.rotate_left(7)
  precedence = Precedence.of(14, pairs_of([(1, 7), (4, 7), (7, 11), (7, 13), (2, 12)]))
  mark_freed_runs(edit is_due, precedence, ring)
  expect positions(14).filter(node => is_due[node]) == [2, 3, 4, 9, 10, 11]
}

test "the watch takes in partners once a cascade gets away, and its margin doubles up to the ring" {
  var watch = Watch {}
  expect watch.margin == 0 and not watch.has_partners
  for margin in [1, 3, 7, 10, 10] {
    watch = watch.widened(10)
    expect watch.margin == margin and watch.has_partners
  }
}

test "a search is only crawling once it has made nearly nothing but short moves for a while" {
  // Each list has the places that a ring of 30 nodes had its first node moved to.
  (places, is_crawling) = each<(List<Int>, Bool)>(
    (List.filled(29, 1), false),
    (List.filled(30, 1), true),
    (List.filled(100, 15), false),
    (List.filled(100, 15) + List.filled(30, 28), true),
    (List.filled(29, 1) + [15, 1, 1, 1], false),
    (List.filled(29, 1) + [15, 1, 1, 1, 1], true),
  )

  var crawl = Crawl {}
  for place in places {
    expect not crawl.is_crawling(30)
    crawl.note(place, 30)
  }

  expect crawl.is_crawling(30) == is_crawling
}
