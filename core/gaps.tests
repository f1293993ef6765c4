import ./samples { keeps_all, plain_mended_order, random_ring_pairs, read_from_first }

test "a gap is open just if the ring then keeps the pairs, in either direction" (seed: u64) {
  size = each(2, 4, 8)
  pairs = random_ring_pairs(size, seed)
  precedence = Precedence.of(size, pairs)
  var ring = plain_mended_order(size, :round_trip, pairs)
  for _ in 0..size {
    ring.rotate_left(1)
    for length in 1..min(4, size) {
      (run, rest) = (ring[..length], ring[length..])
      for after, is_open in open_gaps(precedence, run, rest) {
        forward = read_from_first(rest[..after] + run + rest[after..])
        backward = read_from_first(rest[..after] + run.reversed() + rest[after..])
        expect keeps_all(forward, pairs) == is_open
        expect keeps_all(backward, pairs) == (is_open and may_reverse(precedence, run))
      }
    }
  }
}
