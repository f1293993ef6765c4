# Notes

## Open questions about the spec
None.

## Rules that must always hold
1. Every item is visited exactly once.
2. An end that I fixed stays where I put it.
3. The total that I'm told is what the order really costs, with each leg in its direction of travel.
4. If the answer is called optimal, no other order is cheaper. Every small input gets such an answer.
5. An answer never costs more than the order that I gave, the nearest-item order or the insertion order. So it's never worse than the one that the search started from.
6. No single Or-opt move makes a large answer cheaper.
7. I always get an answer or a plain failure, whatever the costs are: ties, negative or huge. Unless my cost function fails, the only failure is that the total of the tour that was found doesn't fit in an Int.
8. What my cost function would do on a leg that no order of my shape can take makes no difference to the call.

## Other rules
- The same input always gives the same tour.
- Of several optimal orders, the one whose positions come first in dictionary order is returned. So a given order that's already optimal is kept.
- Or-opt makes no move that only ties. In a round trip, a run may include the first item or wrap around the end.
- The nearest-item order starts at the first item. Where the start is free, it's still the first item. A fixed last item is left for last.
- Of equally near items, that order takes the first of those that are left, which begin in their given order. The one at their front then moves to the taken one's place.
- `cost` is asked about the legs out of the first item, then those out of the second, and so on, each in the order of their destinations. The first failure ends the call.
- No items, or one, make a tour that costs 0. `cost` is never asked about a position and itself.
- Items are told apart by position, so equal items are each visited.
