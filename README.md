# tours
This package finds a short order in which to visit some items, such as a courier's stops or a factory's jobs. You give it the items, and a function for the cost of going from one to another. With up to 16 items you get the best order, and with more you get a good one. You can also say that some items have to come before others.

## Finding a tour
Add the package to a Stet project with `stet add PATH_TO_THIS_FOLDER acme/tours`. Then save this program as main.stet, and run it with `stet run main.stet`.

```stet
import acme/tours

data Stop { name: Str, x: Int, y: Int }

fn blocks(from: Stop, to: Stop) -> Int { (from.x - to.x).abs() + (from.y - to.y).abs() }

fn main() {
  stops = [
    Stop { name: "Depot", x: 0, y: 0 },
    Stop { name: "Mill", x: 4, y: 3 },
    Stop { name: "Bakery", x: 0, y: 3 },
    Stop { name: "Harbor", x: 4, y: 0 },
  ]

  tour = tours.find(stops, blocks, :round_trip)
  for visit, at in tour.order {
    // Depot at 0, Bakery at 3, Mill at 7, Harbor at 10
    Console.print("{stops[at].name} at {tour.running_totals[visit]}")
  }

  Console.print("{tour.cost} blocks, {tour.guarantee.name}")  // 14 blocks, optimal
}
```

For more examples, run `stet run demo/main.stet` in this folder.

`find(items, cost, shape, exact_up_to = 16)` returns a `Tour`. Its `order` lists the items' positions, and its `cost` is the total. The shape says where it starts and finishes.

| Shape | Starts at | Finishes at |
|-|-|-|
| `:round_trip` | the first item | the first item again, which is paid for but not listed twice |
| `:fixed_first` | the first item | any item |
| `:fixed_last` | any item | the last item |
| `:fixed_ends` | the first item | the last item |
| `:any_ends` | any item | any item |

The tour's `guarantee` says how good it is.
- It's `:optimal` if there are at most `exact_up_to` items, or fewer than two. No order of that shape costs less. These small inputs are solved by Held-Karp.
- Otherwise it's `:locally_optimal`, and may miss the best order. These large inputs are improved by Or-opt, until no move makes the tour cheaper. A move takes 1 to 3 neighbors and puts them elsewhere, in either direction.

Or-opt starts from the cheapest of three orders: your own, the nearest-item order, which always goes to the nearest item that's left, and the insertion order, which puts each item in turn where it adds least. NOTES.md has their details.

### Costs
Costs are Ints, so round a real cost to a unit that's fine enough, such as meters or seconds. A cost may be negative, and may differ by direction.

`cost` is called once for each leg that some order of your shape takes, even if the best one doesn't. So on an open path, it's never asked about a leg into a fixed first item, out of a fixed last one, or straight between the two when there are other items. If it fails, `find` passes its failure on. The only other failure is `CostOverflow`, when the total of the tour that was found doesn't fit in an Int.

### Running totals
The tour's `running_totals` say how far along each item comes, in the same sequence as `order`. The first is 0, and each later one adds the leg that arrives at its item. A round trip's way back shows only in `cost`.

They're i128s, because huge legs of both signs can take one beyond an Int even though the total fits. You then still get the tour, and the exact numbers. If no cost is negative, `Int(total)` converts any of them. Otherwise use `Int.of(total)`, which is none if it doesn't fit.

## One item before another
`find_with_pairs(items, cost, shape, pairs, exact_up_to = 16)` only considers the orders that keep every pair. An order keeps `Pair { earlier: a, later: b }` if it lists position a anywhere ahead of b. A round trip is read from its first item.

Here the stops lie along a road, and a parcel has to go from kilometer 9 to kilometer 2.

```stet
import acme/tours

fn main() {
  stops = [0, 2, 5, 9]
  parcel = tours.Pair { earlier: 3, later: 1 }
  tour = tours.find_with_pairs(stops, (from, to) => (from - to).abs(), :fixed_first, [parcel])
  Console.print("{tour.order.map(at => stops[at])} for {tour.cost}")  // [0, 5, 9, 2] for 16
}
```

An item may be in many pairs. Repeated pairs, pairs that follow from others, and the sequence of the list make no difference to the tour. An empty list gives `find`'s tour.

It has two more failures than `find`, which come in this sequence, before any cost is asked for:

| Failure | When | It holds |
|-|-|-|
| `NoSuchItem` | A pair names a position that no item has. | The first such `pair`. |
| `ConflictingPairs` | No order of your shape keeps them all. They run in a circle, or put an item before itself, before a fixed first item or after a fixed last one. | Some of your `pairs` that can't be kept together, though without any one of them the rest could. |

All that's said of `find` holds here too, counting only the orders and moves that keep the pairs. So `cost` is only asked about the legs that those orders take. `exact_up_to` still counts items. The three starting orders keep the pairs too, and for that your own is mended into the first order of your shape, in dictionary order, that does.

## Saving a tour
You can keep a `Tour` inside a JSON record of your own. **Its running totals are written in quotes,** as every i128 is, while `order` and `cost` are plain numbers:

```json
{"tour":{"order":[0,1,3,4,2],"cost":18,"guarantee":"optimal","running_totals":["0","6","8","11","15"]}}
```

**A tour that was saved before there were running totals doesn't load as a `Tour`.** It has no true totals to give, so the record is refused with `"tour.running_totals": is needed`. To read its order, total and guarantee, declare a type with just those. This reads newer records too, but drops their running totals.

```stet
import json { Json }
import acme/tours

data OldTour { order: List<Int>, cost: Int, guarantee: tours.Guarantee }
data OldRecord is Json { tour: OldTour }

fn main() {
  saved = `{"tour":{"order":[0,1,3,4,2],"cost":18,"guarantee":"optimal"}}`
  tour = json.decode<OldRecord>(saved).tour
  Console.print("{tour.order} for {tour.cost}, {tour.guarantee.name}")  // [0, 1, 3, 4, 2] for 18, optimal
}
```

## How far a large answer can be from the best
No bound is promised. These figures are from 1,000 round trips of 17 random stops in a square, which is one more than the default limit. Each parcel is a pair, and the best tour was found with `exact_up_to: 17`.

| 17 stops | Above the best, on average | At worst |
|-|-:|-:|
| Without pairs | 0.3% | 9% |
| With 8 parcels | 3% | 28% |

### Huge legs
A huge cost, such as the largest Int, steers a tour away from a leg, but doesn't forbid it. Say that no cost is negative, and that one huge leg costs more than two ordinary ones for every item. Then you can count on an answer with no huge leg in these cases:
- The input is small, and some order avoids them.
- One of the three starting orders avoids them. So if you know such an order, give the items in it.
- The shape is an open path, and any two items have an ordinary leg between them in at least one direction. That has to be the direction away from a fixed first item, and toward a fixed last one. A paint shop that may only go darker is such a case, however many jobs it has, so long as a fixed first job is a lightest one and a fixed last job is a darkest.

**With pairs, only the first two cases hold,** and only of orders that keep the pairs. One pair that puts a darker job before a lighter one makes a paint shop go lighter. Even where the pairs leave a way around the huge legs, a large tour may miss it.

In any other case, a large tour may take a huge leg, or overflow, even though another order would fit. That can happen on a round trip, or when some legs are huge in both directions, as on a map with few roads. Take a round trip through 18 crossings in 3 rows of 6, with item i at crossing 5 × i modulo 18, counted row by row. A leg between neighbors in a row or a column costs 1.

| Any other leg costs | By default | With `exact_up_to: 18` |
|-|-|-|
| 1,000,000 | The total is 1,000,017, by a road that isn't there. | The total is 18. |
| The largest Int | The call fails with `CostOverflow`. | The total is 18. |

## Time and memory
These were measured with bench/main.stet, on random points and one core.

| Items | Method | Time | Memory |
|-:|-|-:|-:|
| 16 | Held-Karp | 0.1 s | 21 MB |
| 20 | Held-Karp | 3 s | 380 MB |
| 24, the most that `exact_up_to` allows | Held-Karp | 42 s | 7 GB |
| 1,000 | Or-opt | 0.2 s | 16 MB |
| 5,000 | Or-opt | 6 s | 400 MB |
| 10,000 | Or-opt | 29 s | 1.6 GB |

Each fixed end halves Held-Karp's figures, which are for `:any_ends`. **Pairs don't make an exact answer cheaper to find.** One chain of pairs through 24 items leaves just one order, yet took the same 7 GB as no pairs, and over half as long (21 s against 34 s).

Or-opt keeps 16 × n² bytes of costs, and n² more in some long searches. It has no limit on n, so limit that yourself if the items come from strangers.

**No bound on Or-opt's time is promised, on any map, with or without pairs.** It depends on the costs, the pairs, the shape and the sequence of the items, and a small change to any of them can matter a lot. If a call mustn't run long, limit it with `tasks.isolated`.

Without pairs, 4,000 items took 15 s where the nearest item is a poor guide, as when neighbors should be far apart. The worst known for its size is a round trip of just 1,000 evenly spaced points on a parabola, with squared distances, which took 10 s.

These calls with pairs each had about 4,000 items. The times vary by a third from run to run.

| Input | With pairs | Without | Times as long |
|-|-:|-:|-:|
| Random stops, in one chain | 0.5 s | 1.8 s | 0.3 |
| Random stops, as 2,000 parcels | 4.3 s | 1.8 s | 2.4 |
| Stops on a spiral, listed by falling x, each of the first 2,000 before the one 2,000 places on | 6 s | 1.4 s | 4 |
| Sorted stops on two roads, in two chains | 2.9 s | 0.9 s | 3 |
| An oven's sorted jobs, in separate pairs | 3.3 s | 0.8 s | 4 |
| A paint shop's sorted shades, in batches of five | 3.8 s | 0.6 s | 7 |
| A paint shop's scattered shades, in separate pairs, on a round trip | 7 s | 0.9 s | 8 |
| The same with a free start | 36 s | 0.8 s | 45 |
| A paint shop's shades listed roughly from both extremes inward, in separate pairs | **58 s** | 0.8 s | **70** |
| The numbers from 0, where a leg costs their product, with the first half in a chain | 3.8 s | 12 s | 0.3 |
| The same, with each number before the one 20 places on | **81 s** | 14 s | 6 |

The figures in bold are the worst known with pairs, and slower inputs may well exist. With ordinary distances, spirals are the worst known, at up to eight times as long. Millions of pairs add about 20 bytes each.

## What's proved
These hold for both calls, with every shape, size, table of costs and list of pairs. Only the orders and moves that keep the pairs count.
- **The order.** Every item appears exactly once, fixed ends stay put, and every pair is kept.
- **The totals.** The cost is the sum of the order's legs. Each item has one running total, which is the exact sum of the legs up to it, so the last is the cost less a round trip's way back.
- **The guarantee.** Just the small inputs are called optimal, and no order is cheaper than their answers. No Or-opt move improves a large input's answer. No answer costs more than any of the three starting orders, and your own is mended as described above.
- **Refused pairs.** `NoSuchItem` and `ConflictingPairs` come exactly when their table above says, and hold what it says. `cost` is then never called.
- **Your cost function.** It's never asked about a leg that no order takes. If it fails for any other leg, the call fails with one of those failures, unchanged.
- **Overflow.** Otherwise the call fails, with `CostOverflow`, exactly when the total of the tour that was found doesn't fit in an Int. So a small input gets its answer if its best total fits. A large one does if a starting order costs at most the largest Int, and no order costs less than the smallest.
- **No hang or panic.** The call ends and doesn't panic, if memory lasts. But an `exact_up_to` outside 0 to 24 panics at your call, so check a number from outside with `ExactLimit.of`.

For `find` alone, it's also proved that an open path gets around huge legs. Say that no cost is negative, and that any two items that can be neighbors have a leg of at most c between them, in a direction that the shape allows. If 2 × c × n fits in an Int, a path through n items is found, and costs at most that.

The proofs stop here:
- They assume that `cost` ends without a panic, and depends only on its two items.
- They say nothing about time or memory, or how close a large answer comes to the best.
- They cover just one nearest-item order, which starts where your own order does, and breaks ties as NOTES.md says. One that starts elsewhere, or breaks ties differently, may be cheaper than the answer.
- A program that says `must not panic` can't be released with either call, though one that says `claim never panics` can.

The claims are in tours.stet, in the terms of promises.stet and core/rules.stet. proved.stet applies them to any table of costs, and adds the rest.

## What's only tested
- Which of several optimal orders is returned, and that Or-opt makes no move that only ties.
- That `cost` is called just once for each leg, and in which sequence.
- How a tour is saved and loaded, and what becomes of one without running totals.
- That `exact_up_to` is 16 by default, and may be 0 to 24.
- That repeated pairs, pairs that follow from others and the sequence of the list make no difference, and that an empty list gives `find`'s tour.
- Or-opt's time without pairs, for six kinds of cost on random points.
- That with about 4,000 items, pairs take at most twenty times as long as none on the two roads, the oven and the batches above, and three times on the half chain. The same goes with the list, the legs and the pairs turned around. Twenty times also holds for 400 drawn inputs like them, of 700 items.
- That the 2,000 parcels and the one chain take at most three times as long as no pairs.

The tests also compare small answers with trying every order, and larger ones with trying every move.

To check it all, run `stet prove --thorough` and `stet test --thorough --scripts`. The hard inputs have 2,000 items there, and 4,000 in slow/hard_pairs.stet. AGENTS.md says what's in each folder.
