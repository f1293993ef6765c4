# tours
Finds a short order in which to visit some items, given the cost of going from one to another. Small inputs are solved exactly by Held-Karp, and larger ones are improved by Or-opt. The answer says which. You can also say that some items have to come before others.

Add it to a Stet project with `stet add PATH_TO_THIS_FOLDER acme/tours`, under any scope that you like.

```stet
import acme/tours

data Stop { name: Str, x: Int, y: Int }

fn blocks(from: Stop, to: Stop) -> Int { (from.x - to.x).abs() + (from.y - to.y).abs() }

fn main() {
  stops = [
    Stop { name: "Depot", x: 0, y: 0 },
    Stop { name: "Mill", x: 4, y: 3 },
    Stop { name: "Bakery", x: 0, y: 3 },
    Stop { name: "Harbor", x: 4, y: 0 },
  ]

  tour = tours.find(stops, blocks, :round_trip)
  for visit, at in tour.order {
    // Depot at 0, Bakery at 3, Mill at 7, Harbor at 10
    Console.print("{stops[at].name} at {tour.running_totals[visit]}")
  }

  Console.print("{tour.cost} blocks, {tour.guarantee.name}")  // 14 blocks, optimal
}
```
demo/main.stet has a courier with real distances and with parcels, and a paint shop whose costs differ by direction.

## The call
`find(items, cost, shape, exact_up_to = 16)` returns a `Tour`. Its `order` lists the items' positions, its `cost` is the total, its `guarantee` is one of the two below, and its `running_totals` say how far along each item comes.

| Shape | Starts at | Finishes at |
|-|-|-|
| `:round_trip` | the first item | the first item again, which is paid for but not listed twice |
| `:fixed_first` | the first item | any item |
| `:fixed_last` | any item | the last item |
| `:fixed_ends` | the first item | the last item |
| `:any_ends` | any item | any item |

| Guarantee | When | Meaning |
|-|-|-|
| `:optimal` | At most `exact_up_to` items, or fewer than two | No order of that shape costs less. |
| `:locally_optimal` | Otherwise | It costs no more than the order that the search starts from, and no Or-opt move makes it cheaper. It may miss the best order. |

An Or-opt move takes 1 to 3 neighbors and puts them elsewhere, in either direction. The search starts from the cheapest of three orders, and from the first of them if they tie:
1. Your own.
2. The nearest-item order, which always goes to the nearest item that's left.
3. The insertion order, which begins with just the fixed ends, or a round trip's first item. It takes the other items in their given order, and puts each where the order so far then costs least, or at the last such place.

**Costs are Ints,** so there's no rounding in the guarantees. Round a real cost to a unit that's fine enough, such as meters or seconds. A cost may be negative, and may differ by direction.

**`cost` is called once for each leg that some order of your shape takes,** even if the best one doesn't. If it fails, `find` passes its failure on. The only other failure is `CostOverflow`, when the total of the tour that was found doesn't fit in an Int. `cost` is never asked about:
- a leg into the first item, with `:fixed_first` or `:fixed_ends`;
- a leg out of the last item, with `:fixed_last` or `:fixed_ends`;
- the leg from the first item straight to the last, with `:fixed_ends` and more than two items.

## Running totals
`running_totals` has one number for each item, in the same sequence as `order`. So the third belongs to the third item visited, wherever that stood in your list. The first is 0, and each later one adds the leg that arrives at its item. On an open path, the last is the tour's `cost`. A round trip's way back has no entry, and shows only in `cost`. Your cost function isn't asked again for them.

**They're i128s,** because huge legs of both signs can take one beyond an Int even though the total fits. You then still get the tour, and the exact numbers. If no cost is negative, they all fit, and `Int(total)` converts one. Otherwise use `Int.of(total)`, which is none if it doesn't fit.

## Saving a tour
You can keep a `Tour` inside a JSON record of your own. **Its running totals are written in quotes,** as every i128 is, while `order` and `cost` are plain numbers:

```json
{"tour":{"order":[0,1,3,4,2],"cost":18,"guarantee":"optimal","running_totals":["0","6","8","11","15"]}}
```

**A tour that was saved before there were running totals doesn't load as a `Tour`.** It has no true totals to give, so the record is refused with `"tour.running_totals": is needed`. To read its order, total and guarantee, declare a type with just those. This reads newer records too, but drops their running totals.

```stet
import json { Json }
import acme/tours

data OldTour { order: List<Int>, cost: Int, guarantee: tours.Guarantee }
data OldRecord is Json { tour: OldTour }

fn main() {
  saved = `{"tour":{"order":[0,1,3,4,2],"cost":18,"guarantee":"optimal"}}`
  tour = json.decode<OldRecord>(saved).tour
  Console.print("{tour.order} for {tour.cost}, {tour.guarantee.name}")  // [0, 1, 3, 4, 2] for 18, optimal
}
```

## One item before another
`find_with_pairs(items, cost, shape, pairs, exact_up_to = 16)` only considers the orders that keep every pair. An order keeps `Pair { earlier: a, later: b }` if it lists position a anywhere ahead of b. A round trip is read from its first item, and its way back isn't a visit.

Here the courier above collects flour at the mill for the bakery, and bread there for the harbor:

```stet
flour = tours.Pair { earlier: 1, later: 2 }
bread = tours.Pair { earlier: 2, later: 3 }
tour = tours.find_with_pairs(stops, blocks, :round_trip, [flour, bread])
for at in tour.order { Console.print(stops[at].name) }  // Depot, Mill, Bakery, Harbor
Console.print("{tour.cost} blocks, {tour.guarantee.name}")  // 22 blocks, optimal
```

An item may be in many pairs. Repeated pairs, pairs that follow from others, and the sequence of the list make no difference to the tour. An empty list gives `find`'s tour.

It has two more failures than `find`, which come in this sequence, before any cost is asked for:

| Failure | When | It holds |
|-|-|-|
| `NoSuchItem` | A pair names a position that no item has. | The first such `pair`. |
| `ConflictingPairs` | No order of your shape keeps them all. They run in a circle, or put an item before itself, before a fixed first item or after a fixed last one. | Some of your `pairs` that can't be kept together, though without any one of them the rest could. |

All that's said of `find` above holds, with these changes:
- `:optimal` means that no order which keeps the pairs costs less. The limit still counts items.
- `:locally_optimal` means that no Or-opt move which keeps the pairs makes it cheaper. A round trip's run may include the first item, and the result is then read from that item.
- Your own order is mended into the first order of your shape, in dictionary order, that keeps the pairs.
- The nearest-item order starts where the mended one does, and goes to the nearest item that may come next.
- The insertion order takes the items in the mended order, and only puts them where they keep the pairs. While it's being built, a leg that wasn't asked about counts as 0.
- `cost` is only asked about the legs that some order takes while keeping the pairs. One chain through n items has just n − 1 of them on an open path.

## Huge legs
A huge cost, such as the largest Int, steers a tour away from a leg, but doesn't forbid it. Say that no cost is negative, and that one huge leg costs more than two ordinary ones for every item. Then you can count on an answer with no huge leg in these cases:
- The input is small, and some order avoids them.
- One of the three starting orders avoids them. So if you know such an order, give the items in it.
- The shape is an open path, and any two items have an ordinary leg between them in at least one direction. That has to be the direction away from a fixed first item, and toward a fixed last one. A paint shop that may only go darker is such a case, however many jobs it has, so long as a fixed first job is a lightest one and a fixed last job is a darkest.

Otherwise a large tour may still take a huge leg, or overflow, even though another order would fit. That can happen on a round trip, or when some pairs are huge in both directions, as on a map with few roads. tours.tests has an example with four items.

**With pairs, only the first two cases hold,** and only of orders that keep the pairs. The third doesn't: one pair that puts a darker job before a lighter one makes a paint shop go lighter. Even where the pairs leave a way around the huge legs, a large tour may miss it.

## Time and memory
These were measured with bench/main.stet, on random points and one core.

| Items | Method | Time | Memory |
|-:|-|-:|-:|
| 16 | Held-Karp | 0.1 s | 21 MB |
| 20 | Held-Karp | 3 s | 380 MB |
| 24, the most that `exact_up_to` allows | Held-Karp | 42 s | 7 GB |
| 1,000 | Or-opt | 0.2 s | 16 MB |
| 5,000 | Or-opt | 6 s | 400 MB |
| 10,000 | Or-opt | 29 s | 1.6 GB |

Each fixed end halves Held-Karp's figures, which are for `:any_ends`. Or-opt keeps 16 × n² bytes of costs, and n² more in some long searches. It has no limit on n, so limit that yourself if the items come from strangers.

**No bound on Or-opt's time is promised, on any map, with or without pairs.** It depends on the costs, the pairs, the shape and the sequence of the items, and a small change to any of them can matter a lot. If a call mustn't run long, limit it with `tasks.isolated`.

Without pairs, 4,000 items took 15 s where the nearest item is a poor guide, as when neighbors should be far apart. The worst known for its size is a round trip of just 1,000 evenly spaced points on a parabola, with squared distances, which took 10 s.

These calls with pairs each had about 4,000 items. The times vary by a third from run to run.

| Input | With pairs | Without | Times as long |
|-|-:|-:|-:|
| Random stops, in one chain | 0.5 s | 1.8 s | 0.3 |
| Random stops, as 2,000 parcels | 4.3 s | 1.8 s | 2.4 |
| Stops on a spiral, listed by falling x, each of the first 2,000 before the one 2,000 places on | 6 s | 1.4 s | 4 |
| Sorted stops on two roads, in two chains | 2.9 s | 0.9 s | 3 |
| An oven's sorted jobs, in separate pairs | 3.3 s | 0.8 s | 4 |
| A paint shop's sorted shades, in batches of five | 3.8 s | 0.6 s | 7 |
| A paint shop's scattered shades, in separate pairs, on a round trip | 7 s | 0.9 s | 8 |
| The same with a free start | 36 s | 0.8 s | 45 |
| A paint shop's shades listed roughly from both extremes inward, in separate pairs | **58 s** | 0.8 s | **70** |
| The numbers from 0, where a leg costs their product, with the first half in a chain | 3.8 s | 12 s | 0.3 |
| The same, with each number before the one 20 places on | **81 s** | 14 s | 6 |

The figures in bold are the worst known with pairs, and slower inputs may well exist. With ordinary distances, the spiral is the worst of these, but a review once saw a similar one take eight times as long. slow/hard_pairs.stet times the two roads, the oven, the batches and the half chain, and their mirror images, which took 1 to 3.3 s. Millions of pairs add about 20 bytes each.

## What's proved
For `find`, with every shape, every size and every table of costs:
- Every item appears exactly once, and fixed ends stay put.
- The reported cost is the sum of the order's legs.
- There's one running total for each item, which is exactly the sum of the legs from the start of the order to that item. The last one is the reported cost, less a round trip's way back.
- No answer costs more than any of the three starting orders: your own, the nearest-item order and the insertion order.
- An answer is called optimal exactly when the input is small: at most `exact_up_to` items, or fewer than two. Then no order of that shape is cheaper.
- No Or-opt move improves a large input's answer.
- `cost` is never asked about a leg that no order of the shape takes.
- If `cost` fails for any other leg, `find` fails with one of those failures, unchanged.
- Otherwise it fails, with `CostOverflow`, exactly when the total of the tour that was found doesn't fit in an Int.
  - A small input gets its answer if its best total fits, whatever the other legs cost.
  - A large input gets one if a starting order costs at most the largest Int, and no order costs less than the smallest Int. Otherwise it may fail even though some order fits.
- An open path gets around huge legs, if no cost is negative and any two items that can be neighbors have an ordinary leg between them, in a direction that the shape allows. If an ordinary leg costs at most c, the path through n items costs at most 2 × c × n. It doesn't overflow if that number fits in an Int.
- `find` ends and doesn't panic, if memory lasts. But passing an `exact_up_to` outside 0 to 24 panics at your call, so check a number from outside with `ExactLimit.of`.

For `find_with_pairs`, and every list of pairs:
- Every answer keeps every pair.
- It fails with `NoSuchItem` exactly when a pair names a position that no item has, and shows the first such pair.
- Otherwise it fails with `ConflictingPairs` exactly when no order of the shape keeps them all. It shows some of your pairs that can't be kept together, though without any one of them the rest could.
- `cost` is never asked about anything if the pairs are refused.
- Your own order is mended into the first order of the shape, in dictionary order, that keeps the pairs.
- If the pairs aren't refused, all that's listed for `find` holds, counting only the orders and moves that keep the pairs, and with the mended order in place of your own. The exception is that an open path may not get around huge legs.

The claims are on `find` and `find_with_pairs` in tours.stet, in the terms that core/rules.stet defines. proved.stet applies them to any table of costs, and adds that both calls end, don't panic, ask about no needless leg, and pass a failure on unchanged.

**Where the proofs stop:**
- They assume that `cost` ends without a panic, and depends only on its two items.
- They say nothing about time or memory, or how close a large answer comes to the best. REVIEWS.md has some bad cases.
- They cover just one nearest-item order. It starts where your own order does, even if the start is free, and breaks ties as NOTES.md says. One that starts elsewhere, or breaks ties differently, may be cheaper than the answer.
- A program that says `must not panic` can't be released with either call, though one that says `claim never panics` can.

**Only tested:**
- Which of several optimal orders is returned, and that Or-opt makes no move that only ties.
- That `cost` is called just once for each leg, and in which sequence.
- How a tour is saved as JSON and loaded, and what becomes of one without running totals.
- That `exact_up_to` is 16 by default, and may be 0 to 24.
- That repeated pairs, pairs that follow from others and the sequence of the list make no difference, and that an empty list gives `find`'s tour.
- Or-opt's time without pairs, for six kinds of cost on random points.
- That 2,000 parcels or one chain take at most three times as long as no pairs, on one round trip of random stops.
- That pairs take at most twenty times as long as none on the two roads, the oven and the batches above, and three times on the half chain, and the same for their mirror images. Twenty times also holds for 400 drawn inputs like those, of 700 items.

The tests also compare small answers with trying every order, and larger ones with trying every move.
