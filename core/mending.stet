// Mends the given order so that it keeps the pairs, or says why no order can.

import ./precedence { Pair, Precedence }
import ./shapes { Shape }

// This is the first pair that names a position which no item has.
pub data NoSuchItem { pair: Pair }

NoSuchItem is Shown {
  fn text(self) -> Text { "the pair {@pair} names a position that no item has" }
}

// No order of the shape keeps all of these pairs, but without any one of them, the rest could be
// kept.
pub data ConflictingPairs { pairs: List<Pair> }

ConflictingPairs is Shown {
  fn text(self) -> Text {
    "no order of this shape can have {@pairs.map(pair => "{pair}").join(" and ")}"
  }
}

// Returns the first order of this shape, in dictionary order, that keeps the pairs.
pub fn mend(size: Size, shape: Shape, pairs: [Pair]) -> List<Int> {
  if pairs.first_where(pair => not names_items(pair, size)) is some(pair) {
    fail NoSuchItem { pair }
  }

  // These come first, since a circle through a fixed end would have pairs to spare.
  if pairs.first_where(pair => is_impossible(pair, size, shape)) is some(pair) {
    fail ConflictingPairs { pairs: [pair] }
  }

  // The fixed ends now need no care. The first item waits for none, and none waits for the last.
  first_order(Precedence.of(size, pairs))
}

fn names_items(pair: Pair, size: Size) -> Bool {
  0 <= pair.earlier < size and 0 <= pair.later < size
}

fn is_impossible(pair: Pair, size: Size, shape: Shape) -> Bool {
  pair.earlier == pair.later
    or (shape.keeps_first and pair.later == 0)
    or (shape.keeps_last and pair.earlier == size - 1)
}

// Always takes the lowest item that may come next.
fn first_order(precedence: Precedence) -> List<Int> {
  var order = List<Int>(), left = List.filled_by(precedence.size(), item => item)
  var waits = precedence.waits()
  while not left.is_empty() {
    at = left.find_where(item => waits[item] == 0)
      else fail ConflictingPairs { pairs: circle_among(precedence, left) }
    precedence.release(edit waits, left[at])
    order.push(left.remove(at))
  }

  order
}

// Each of these items waits for another of them, so going back from one has to run into a circle.
fn circle_among(precedence: Precedence, items: [Int]) -> List<Pair> {
  is_among = precedence.marks(items)
  var chain: List<Int> = [items[0]]
  loop {
    earlier = precedence.earlier[chain[0]].first_where(item => is_among[item]) else never
    repeat = chain.find(earlier)
    chain.insert(0, earlier)
    if repeat is some(at) {
      return List.filled_by(at + 1, step => Pair { earlier: chain[step], later: chain[step + 1] })
    }
  }
}
