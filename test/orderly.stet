// Evenly spaced, sorted inputs with pairs. On these, each move tends to open up just one more, so
// they show whether the search can follow a long chain of moves cheaply.

import tours { Pair, Shape, Tour }

// An oven's job starts at x degrees and ends at y. A shade or a number is just an x.
pub data Item { x: Int, y: Int = 0 }

pub type Trade = oven | paint_shop | courier | products

fn Trade.cost(self, from: Item, to: Item) -> Int {
  match self {
    :oven => max(to.x - from.y, 3 * (from.y - to.x))
    :paint_shop => if to.x >= from.x { 5 } else { 15 + 3 * (from.x - to.x) }
    :courier => ((4 * squared_distance(from, to)).isqrt() + 1) / 2
    :products => from.x * to.x
  }
}

fn squared_distance(a: Item, b: Item) -> Int { (a.x - b.x).pow(2) + (a.y - b.y).pow(2) }

pub data Input {
  trade: Trade,
  items: List<Item>,
  shape: Shape,
  pairs: List<Pair>,
  is_mirrored: Bool = false,
}

// An input of this trade that's known to need a long chain of moves.
pub fn Input.hard(trade: Trade, size: Size) -> Input {
  match trade {
    :oven => Input { trade, items: oven_jobs(size), shape: :any_ends, pairs: chains(size, 2) }
    :paint_shop => {
      shades = List.filled_by(size, k => Item { x: size / 2 + (k / 2) * (1 - 2 * (k % 2)) })
      Input { trade, items: shades, shape: :fixed_first, pairs: batches(size, 5) }
    }
    :courier => {
      stops = farthest_first(two_roads(size), Item { x: 500_000, y: 1_000_000 })
      Input { trade, items: stops, shape: :round_trip, pairs: chains(size, size / 2) }
    }
    :products => {
      Input { trade, items: numbers(size), shape: :any_ends, pairs: chains(size / 2, size) }
    }
  }
}

pub fn numbers(size: Size) -> List<Item> { List.filled_by(size, k => Item { x: k }) }

pub fn oven_jobs(size: Size) -> List<Item> { List.filled_by(size, k => Item { x: k, y: size - k }) }

pub fn shifted_jobs(size: Size) -> List<Item> {
  List.filled_by(size, k => Item { x: k, y: (k + size / 2) % size })
}

pub fn two_roads(size: Size) -> List<Item> {
  List.filled_by(size, k => Item { x: 1_000_000 * k / size, y: 100_000 * (k % 2) })
}

pub fn farthest_first(items: [Item], from: Item) -> List<Item> {
  items.sorted_by(item => -squared_distance(item, from))
}

// Each `length` items in the list have to stay in their order.
pub fn chains(size: Size, length: Size) -> List<Pair> {
  var pairs = List<Pair>()
  for later in 1..size {
    if later % length != 0 { pairs.push(Pair { earlier: later - 1, later }) }
  }

  pairs
}

// Each item comes before the one `count` places on.
pub fn strands(size: Size, count: Size) -> List<Pair> {
  List.filled_by(size - count, at => Pair { earlier: at, later: at + count })
}

// Each `length` items in the list all come before the next that many.
pub fn batches(size: Size, length: Size) -> List<Pair> {
  var pairs = List<Pair>()
  for earlier in 0..size {
    next = (earlier / length + 1) * length
    for later in next..min(next + length, size) { pairs.push(Pair { earlier, later }) }
  }

  pairs
}

// Turns around the list, every leg and every pair.
pub fn Input.mirrored(self) -> Input {
  last = @items.size - 1
  Input {
    trade: @trade,
    items: @items.reversed(),
    shape: match @shape {
      :fixed_first => :fixed_last
      :fixed_last => :fixed_first
      :round_trip | :any_ends | :fixed_ends => @shape
    },
    pairs: @pairs.map(pair => Pair { earlier: last - pair.later, later: last - pair.earlier }),
    is_mirrored: not @is_mirrored,
  }
}

fn Input.cost(self, from: Item, to: Item) -> Int {
  if @is_mirrored { @trade.cost(to, from) } else { @trade.cost(from, to) }
}

pub fn Input.solve(self) -> Tour {
  tours.find_with_pairs(@items, (from, to) => @cost(from, to), @shape, @pairs)
}

pub data WrongTour { name: Text }

// A busy machine can spoil one measurement, but a slow search is slow every time.
const attempts = 3

// Says whether the call takes at most this many times as long as without the pairs. It fails if the
// tour is wrong, or costs more than `most_cost`.
pub fn Input.is_quick(self, name: Str, times: Int, most_cost: Int = Int.max_value()) -> Bool {
  unpaired = Input { ..self, pairs: [] }
  for _ in 0..attempts {
    start = Clock.monotonic()
    _ = unpaired.solve()
    middle = Clock.monotonic()
    tour = @solve()
    (plain, paired) = (middle - start, Clock.monotonic() - middle)

    Log.line("{name}: {tour.cost} in {paired.ms()} ms with pairs, and {plain.ms()} ms without")
    if not @is_right(tour) or tour.cost > most_cost { fail WrongTour { name } }
    if paired <= plain * times { return true }
  }

  false
}

fn Input.is_right(self, tour: Tour) -> Bool {
  var route = tour.order.map(at => @items[at])
  if @shape == :round_trip { route.push(route[0]) }
  tour.guarantee == :locally_optimal
    and tour.order.sorted() == List.filled_by(@items.size, at => at)
    and tour.cost == List.filled_by(route.size - 1, at => @cost(route[at], route[at + 1])).sum()
    and @pairs.all(
      pair => tour.order.find(pair.later) is some(at) and tour.order[..at].has(pair.earlier)
    )
}

pub data TooSlow { names: List<Text> }

// Runs each trade's hard input and its mirror image. `known_costs` has the cost of a good tour for
// each, and an answer may be 1% above that.
pub fn check_hard_inputs(size: Size, known_costs: [(Trade, Int, Int)]) {
  var slow = List<Text>()
  for (trade, cost, mirror_cost) in known_costs {
    input = Input.hard(trade, size)

    // The products are slow without pairs too.
    times = if trade == :products { 3 } else { 20 }
    if not input.is_quick(trade.name, times, cost + cost / 100) { slow.push(trade.name) }

    name = "mirrored {trade.name}"
    if not input.mirrored().is_quick(name, times, mirror_cost + mirror_cost / 100) {
      slow.push(name)
    }
  }

  if not slow.is_empty() { fail TooSlow { names: slow } }
}
