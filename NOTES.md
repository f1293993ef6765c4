# Notes

## Open questions about the spec
None.

## Rules that must always hold
1. Every answer visits each item exactly once, leaves an end that I fixed where I put it, and keeps every pair.
2. The totals that I'm told are what the order really costs, with each leg in its direction of travel. That goes for the tour's total, and for the one running total that each item has, which is exactly the sum of the legs from the start to there.
3. If the answer is called optimal, no other order that keeps my pairs is cheaper. Every small input gets such an answer.
4. An answer never costs more than the order that I gave, the nearest-item order or the insertion order, each made to keep my pairs. So it's never worse than the one that the search started from.
5. No single Or-opt move that keeps my pairs makes a large answer cheaper.
6. I always get an answer or a plain failure, whatever the costs are: ties, negative or huge. Unless my pairs are refused or my cost function fails, the only failure is that the total of the tour that was found doesn't fit in an Int.
7. My cost function is only asked about the legs that some order of my shape can take while keeping my pairs, and just once about each, running totals included. What it would do on any other leg makes no difference to the call.
8. My pairs are refused before any cost is asked for. I'm told that they can't be kept only when no order of my shape keeps them, and I'm then shown some of my own that can't be kept together, with none to spare.
9. Repeated pairs, pairs that follow from others or from the shape, and the sequence of the list make no difference to the tour. An empty list gives the same tour as a call without pairs.
10. A tour that I saved as JSON with its running totals keeps loading. One without them is refused, and never given made-up totals.

## Other rules
- The same input always gives the same tour.
- Items are told apart by position, so equal items are each visited.
- No items, or one, make a tour that costs 0.
- Of several optimal orders, the one whose positions come first in dictionary order is returned. So a given order that's already optimal is kept.
- Or-opt makes no move that only ties. In a round trip, a run may include the first item or wrap around the end, and the result is read from the first item.
- If the starting orders tie, Or-opt takes my own, then the nearest-item order, then the insertion order.
- The nearest-item order starts where my mended order does, even if the start is free, and leaves a fixed last item for last. Of equally near items that may come next, it takes the first of those that are left, which begin in the mended order. The one at their front then moves to the taken one's place.
- The insertion order begins with just the fixed ends, or a round trip's first item. It takes the other items in the mended order, and puts each where the order so far keeps the pairs and costs least, or at the last such place. While it's being built, a leg that wasn't asked about counts as 0.
- `cost` is asked about the legs out of the first item, then those out of the second, and so on, each in the order of their destinations. It's never asked about a position and itself. The first failure ends the call.
- Where pairs conflict in several ways, I'm told the first pair that can't be kept even alone. If there's none, I'm told one circle, in the sequence that it runs. It needn't be the shortest.
