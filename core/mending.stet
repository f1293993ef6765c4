// Mends the given order so that it keeps the pairs, or says why no order can.

part proofs/mending

import ./precedence { Pair, Precedence, all_are_counted, counts_tell_readiness, one_is_released }
import ./proofs/orders
import ./rules {
  are_below, are_pairs_within, can_be_kept, is_conflict, is_first_fixed, is_first_stray,
  is_last_fixed, is_mended, is_no_later, is_order, is_pair, is_ready, is_tour, keeps, place_of,
}
import ./shapes { Shape }

// This is the first pair that names a position which no item has.
pub data NoSuchItem { pair: Pair }

NoSuchItem is Shown {
  fn text(self) -> Text { "the pair {@pair} names a position that no item has" }
}

// No order of the shape keeps all of these pairs, but without any one of them, the rest could be
// kept.
pub data ConflictingPairs { pairs: List<Pair> }

ConflictingPairs is Shown {
  fn text(self) -> Text {
    "no order of this shape can have {@pairs.map(pair => "{pair}").join(" and ")}"
  }
}

// Returns the first order of this shape, in dictionary order, that keeps the pairs.
pub fn mend(size: Size, shape: Shape, pairs: [Pair]) -> List<Int> {
  spec are_named = are_pairs_within(pairs, 0, size)
  proved require size <= 1 << 48
  claim succeeds == (are_named and can_be_kept(pairs, size, shape))
  claim if succeeds { is_mended(result, size, shape, pairs) }
  claim if fails NoSuchItem(refusal) { is_first_stray(refusal.pair, pairs, size) }
  claim if fails ConflictingPairs(refusal) {
    are_named and is_conflict(refusal.pairs, pairs, size, shape)
  }

  if pairs.first_where(pair => not names_items(pair, size)) is some(pair) {
    fail NoSuchItem { pair }
  }

  // These come first, since a circle through a fixed end would have pairs to spare.
  if pairs.first_where(pair => is_impossible(pair, size, shape)) is some(pair) {
    proof one_pair_conflicts(pair, pairs, size, shape)
    fail ConflictingPairs { pairs: [pair] }
  }

  // The fixed ends now need no care. The first item waits for none, and none waits for the last.
  precedence = Precedence.of(size, pairs)
  (order, left) = first_order(precedence)
  if not left.is_empty() {
    circle = circle_among(precedence, left)
    proof a_circle_conflicts(circle, pairs, size, shape)
    fail ConflictingPairs { pairs: circle }
  }

  proof lowest_first_is_mended(order, size, shape, pairs)
  order
}

fn names_items(pair: Pair, size: Size) -> Bool {
  0 <= pair.earlier < size and 0 <= pair.later < size
}

fn is_impossible(pair: Pair, size: Size, shape: Shape) -> Bool {
  pair.earlier == pair.later
    or (shape.keeps_first and pair.later == 0)
    or (shape.keeps_last and pair.earlier == size - 1)
}

// Always takes the lowest item that may come next, until none may. Returns those and the rest.
fn first_order(precedence: Precedence) -> (List<Int>, List<Int>) {
  spec pairs = precedence.pairs
  spec size = precedence.later.size
  claim is_progress(result.0, result.1, size, pairs)
  claim every item in result.1 { not is_ready(pairs, result.1, item) }

  var order = List<Int>(), left = List.filled_by(precedence.size(), item => item)
  var waits = precedence.waits()
  prove left == range_list(0, size)
  prove every item in 0..size { left[item] == item and left.has(item) }
  proof all_are_counted(precedence, waits, left)
  loop {
    // Each item so far was the lowest that could come next, and the counts are of those left.
    invariant is_progress(order, left, size, pairs) and precedence.counts(waits, left)
    decreases left.size

    proof counts_tell_readiness(precedence, waits, left)
    at = left.find_where(item => waits[item] == 0) else return (order, left)
    proof one_more_is_progress(order, left, at, size, pairs)
    spec (was_left, had_waits) = (left, waits)
    item = left.remove(at)
    precedence.release(edit waits, item)
    proof one_is_released(precedence, had_waits, waits, was_left, item, left)
    order.push(item)
  }
}

// Each of these items waits for another of them, so going back from one has to run into a circle.
fn circle_among(precedence: Precedence, items: [Int]) -> List<Pair> {
  spec pairs = precedence.pairs
  proved require items.size > 0, are_below(items, precedence.later.size)
  proved require every item in items { not is_ready(pairs, items, item) }
  claim is_circle(result) and every pair in result { pairs.has(pair) }

  is_among = precedence.marks(items)
  var chain: List<Int> = [items[0]]
  loop {
    invariant chain.size > 0 and is_chain(chain, pairs) and every item in chain { items.has(item) }
    decreases items.size - chain.size

    proof a_chain_is_short(chain, items, pairs)
    prove any other in items { precedence.earlier[chain[0]].has(other) and is_among[other] }
    earlier = precedence.earlier[chain[0]].first_where(item => is_among[item]) else never
    repeat = chain.find(earlier)
    chain.insert(0, earlier)
    if repeat is some(at) {
      return List.filled_by(at + 1, step => Pair { earlier: chain[step], later: chain[step + 1] })
    }
  }
}
