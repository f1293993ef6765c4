# tours
Finds a short order in which to visit some items, given the cost of going from one to another. Small inputs are solved exactly by Held-Karp, and larger ones are improved by Or-opt. The answer says which.

Add it to a Stet project with `stet add PATH_TO_THIS_FOLDER acme/tours`, under any scope that you like.

```stet
import acme/tours

data Stop { name: Str, x: Int, y: Int }

fn blocks(from: Stop, to: Stop) -> Int { (from.x - to.x).abs() + (from.y - to.y).abs() }

fn main() {
  stops = [
    Stop { name: "Depot", x: 0, y: 0 },
    Stop { name: "Mill", x: 4, y: 3 },
    Stop { name: "Bakery", x: 0, y: 3 },
    Stop { name: "Harbor", x: 4, y: 0 },
  ]

  tour = tours.find(stops, blocks, :round_trip)
  for at in tour.order { Console.print(stops[at].name) }  // Depot, Bakery, Mill, Harbor
  Console.print("{tour.cost} blocks, {tour.guarantee.name}")  // 14 blocks, optimal
}
```
demo/main.stet has a courier with real distances, and a paint shop whose costs differ by direction.

## The call
`find(items, cost, shape, exact_up_to = 16)` returns a `Tour`. Its `order` lists the items' positions, its `cost` is the total, and its `guarantee` is one of the two below.

| Shape | Starts at | Finishes at |
|-|-|-|
| `:round_trip` | the first item | the first item again, which is paid for but not listed twice |
| `:fixed_first` | the first item | any item |
| `:fixed_last` | any item | the last item |
| `:fixed_ends` | the first item | the last item |
| `:any_ends` | any item | any item |

| Guarantee | When | Meaning |
|-|-|-|
| `:optimal` | At most `exact_up_to` items, or fewer than two | No order of that shape costs less. |
| `:locally_optimal` | Otherwise | It costs no more than the order that the search starts from, and no Or-opt move makes it cheaper. It may miss the best order. |

An Or-opt move takes 1 to 3 neighbors and puts them elsewhere, in either direction. The search starts from your order or from always going to the nearest item, whichever is cheaper.

**Costs are Ints,** so there's no rounding in the guarantees. Round a real cost to a unit that's fine enough, such as meters or seconds. A cost may be negative, and may differ by direction. `cost` is called once in each direction for each pair of positions, even for a leg that the shape can't use, and if it fails, `find` passes its failure on. The only other failure is `CostOverflow`, when the total of the tour that was found doesn't fit in an Int.

**A huge cost doesn't forbid a leg.** Or-opt may miss the way around such legs, so a large input can take one, or overflow, even though another order would fit. That's likely once most legs are huge, or if they allow only one order, as when paint may only get darker. If you know an order that avoids them, give the items in that order.

## Time and memory
These were measured with bench/main.stet, on random points and one core.

| Items | Method | Time | Memory |
|-:|-|-:|-:|
| 16 | Held-Karp | 0.1 s | 21 MB |
| 20 | Held-Karp | 3 s | 380 MB |
| 24, the most that `exact_up_to` allows | Held-Karp | 42 s | 7 GB |
| 1,000 | Or-opt | 0.2 s | 16 MB |
| 5,000 | Or-opt | 6 s | 400 MB |
| 10,000 | Or-opt | 29 s | 1.6 GB |

Each fixed end halves Held-Karp's figures, which are for `:any_ends`. Or-opt's time depends on the costs too. Where the nearest item is a poor guide, as when neighbors should be far apart, 4,000 items took 15 s, and no bound is known for costs that are chosen to be slow. It keeps 16 × n² bytes of costs and has no limit on n, so limit it yourself if the items come from strangers, and limit its time with `tasks.isolated`.

## What's proved
For every shape, every size and every table of costs:
- Every item appears exactly once, and fixed ends stay put.
- The reported cost is the sum of the order's legs.
- No answer costs more than the order that you gave, or than the nearest-item order. So none is worse than the order that Or-opt starts from, which is the cheaper of those two.
- An answer is called optimal exactly when the input is small, and then no order of that shape is cheaper.
- No Or-opt move improves any other answer.
- If `cost` fails for any leg, `find` fails with one of those failures.
- Otherwise it fails, with `CostOverflow`, exactly when the total of the tour that was found doesn't fit in an Int. So a small input gets its answer if its best total fits, whatever the other legs cost. And any input gets one if its starting order costs at most the largest Int, and no tour costs less than the smallest.
- `find` ends and doesn't panic, if memory lasts. But passing an `exact_up_to` outside 0 to 24 panics at your call, so check a number from outside with `ExactLimit.of`.

The claims are on `find` in tours.stet, in the terms that core/rules.stet defines. proved.stet applies them to a cost function that looks its answers up in any table, and to one that fails where its table has gaps. It adds that `find` ends, doesn't panic, and passes a failure on unchanged.

**Where the proofs stop:** they take `cost` to end without a panic, and to depend only on its two items. They say nothing about time or memory, or how close a large answer comes to the best. Where several items are equally near, the nearest-item order is the one that the search builds, and an order that breaks those ties differently may be cheaper than the answer. A program that says `must not panic` can't call `find`, though one that says `claim never panics` can.

**Only tested:** which of several optimal orders is returned, that Or-opt makes no move that only ties, that `cost` is called just once for each leg, the limit's default and range, and that Or-opt's time stays reasonable for several kinds of cost. The tests also compare small answers with trying every order, and larger ones with trying every move.
