// Evenly spaced, sorted inputs with pairs. On these, each move tends to open up just one more, so
// they show whether the search can follow a long cascade of moves cheaply.

import tours { Pair, Shape, Tour }
import ./points { Point, squared_distance }

// An oven's job starts at x degrees and ends at y. A shade or a number is just an x.
pub type Trade = oven | paint_shop | courier | products

fn Trade.cost(self, from: Point, to: Point) -> Int {
  match self {
    :oven => max(to.x - from.y, 3 * (from.y - to.x))
    :paint_shop => if to.x >= from.x { 5 } else { 15 + 3 * (from.x - to.x) }
    :courier => ((4 * squared_distance(from, to)).isqrt() + 1) / 2
    :products => from.x * to.x
  }
}

pub data Input {
  trade: Trade,
  items: List<Point>,
  shape: Shape,
  pairs: List<Pair>,
  is_mirrored: Bool = false,
}

// An input of this trade that's known to need a long cascade of moves.
pub fn Input.hard(trade: Trade, size: Size) -> Input {
  match trade {
    :oven => Input { trade, items: oven_jobs(size), shape: :any_ends, pairs: chains(size, 2) }
    :paint_shop => {
      shades = List.filled_by(size, k => Point { x: size / 2 + (k / 2) * (1 - 2 * (k % 2)) })
      Input { trade, items: shades, shape: :fixed_first, pairs: batches(size, 5) }
    }
    :courier => {
      stops = farthest_first(two_roads(size), Point { x: 500_000, y: 1_000_000 })
      Input { trade, items: stops, shape: :round_trip, pairs: chains(size, size / 2) }
    }
    :products => {
      Input { trade, items: numbers(size), shape: :any_ends, pairs: half_chain(size) }
    }
  }
}

// An oven with three strands of pairs, where each move lets a job far away follow its partner.
pub fn Input.stranded_oven(size: Size) -> Input {
  Input { trade: :oven, items: shifted_jobs(size), shape: :any_ends, pairs: strands(size, 3) }
}

pub fn numbers(size: Size) -> List<Point> { List.filled_by(size, k => Point { x: k }) }

pub fn oven_jobs(size: Size) -> List<Point> {
  List.filled_by(size, k => Point { x: k, y: size - k })
}

pub fn shifted_jobs(size: Size) -> List<Point> {
  List.filled_by(size, k => Point { x: k, y: (k + size / 2) % size })
}

pub fn two_roads(size: Size) -> List<Point> {
  List.filled_by(size, k => Point { x: 1_000_000 * k / size, y: 100_000 * (k % 2) })
}

pub fn farthest_first(items: [Point], from: Point) -> List<Point> {
  items.sorted_by(item => -squared_distance(item, from))
}

// Each `length` items in the list have to stay in their order.
pub fn chains(size: Size, length: Size) -> List<Pair> {
  var pairs = List<Pair>()
  for later in 1..size {
    if later % length != 0 { pairs.push(Pair { earlier: later - 1, later }) }
  }

  pairs
}

// The first half of the items have to stay in their order, and the rest are in no pair.
pub fn half_chain(size: Size) -> List<Pair> {
  List.filled_by(size / 2 - 1, at => Pair { earlier: at, later: at + 1 })
}

// Each item comes before the one `count` places on.
pub fn strands(size: Size, count: Size) -> List<Pair> {
  List.filled_by(size - count, at => Pair { earlier: at, later: at + count })
}

// Each `length` items in the list all come before the next that many.
pub fn batches(size: Size, length: Size) -> List<Pair> {
  var pairs = List<Pair>()
  for earlier in 0..size {
    next = (earlier / length + 1) * length
    for later in next..min(next + length, size) { pairs.push(Pair { earlier, later }) }
  }

  pairs
}

// Turns around the list, every leg and every pair.
pub fn Input.mirrored(self) -> Input {
  last = @items.size - 1
  Input {
    trade: @trade,
    items: @items.reversed(),
    shape: match @shape {
      :fixed_first => :fixed_last
      :fixed_last => :fixed_first
      :round_trip | :any_ends | :fixed_ends => @shape
    },
    pairs: @pairs.map(pair => Pair { earlier: last - pair.later, later: last - pair.earlier }),
    is_mirrored: not @is_mirrored,
  }
}

pub fn Input.cost(self, from: Point, to: Point) -> Int {
  if @is_mirrored { @trade.cost(to, from) } else { @trade.cost(from, to) }
}

pub fn Input.solve(self) -> Tour {
  tours.find_with_pairs(@items, (from, to) => @cost(from, to), @shape, @pairs)
}
