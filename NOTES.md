# Notes

## Open questions about the spec
None.

## Rules that must always hold
1. Every item is visited exactly once.
2. An end that I fixed stays where I put it.
3. The total that I'm told is what the order really costs, with each leg in its direction of travel.
4. If the answer is called optimal, no other order that keeps my pairs is cheaper. Every small input gets such an answer.
5. An answer never costs more than the order that I gave, the nearest-item order or the insertion order, each made to keep my pairs. So it's never worse than the one that the search started from.
6. No single Or-opt move that keeps my pairs makes a large answer cheaper.
7. I always get an answer or a plain failure, whatever the costs are: ties, negative or huge. Unless my pairs are refused or my cost function fails, the only failure is that the total of the tour that was found doesn't fit in an Int.
8. What my cost function would do on a leg that no order of my shape can take while keeping my pairs makes no difference to the call.
9. Every answer keeps every pair.
10. I'm told that my pairs can't be kept only when no order of my shape keeps them. I'm then shown some of my own that can't be kept together, with none to spare.
11. Pairs are refused before any cost is asked for.
12. Repeated pairs, pairs that follow from others or from the shape, and the sequence of the list make no difference to the tour. An empty list gives the same tour as a call without pairs.
13. Every tour has one running total for each item, in the sequence of the order. Each is exactly the sum of the legs from the start of the order to that item, each in its direction of travel.
14. My cost function is asked nothing more for the running totals.
15. A tour that I saved as JSON with its running totals keeps loading. One without them is refused, and never given made-up totals.

## Other rules
- A running total may be beyond an Int even though the tour's total fits. I still get the tour (rule 7) and the exact number (rule 13), so running totals are i128s.
- The same input always gives the same tour.
- With 4,000 items, the oven, the paint shop and the courier in test/orderly.stet take at most about twenty times as long as without their pairs, and the products about three times. So do their mirror images.
- Of several optimal orders, the one whose positions come first in dictionary order is returned. So a given order that's already optimal is kept.
- Or-opt makes no move that only ties. In a round trip, a run may include the first item or wrap around the end.
- The nearest-item order starts where the given order does, once that's mended to keep the pairs, even if the start is free. A fixed last item is left for last.
- Of equally near items that may come next, that order takes the first of those that are left, which begin in the mended order. The one at their front then moves to the taken one's place.
- `cost` is asked about the legs out of the first item, then those out of the second, and so on, each in the order of their destinations. The first failure ends the call.
- No items, or one, make a tour that costs 0. `cost` is never asked about a position and itself.
- Items are told apart by position, so equal items are each visited.
- Where pairs conflict in several ways, I'm told the first pair that can't be kept even alone. If there's none, I'm told one circle, in the sequence that it runs. It needn't be the shortest.
