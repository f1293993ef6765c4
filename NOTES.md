# Notes

## Open questions about the spec
- **Should a large tour have to find its way around huge legs?** The spec lets it miss the best order, so we don't promise that. But a paint shop that gives "going lighter" the largest Int, and every other change 5, gets its order for 16 shuffled jobs and nearly always `CostOverflow` for 17, although sorting them works. A third starting order, which inserts each item where it adds least, should cover that shop. No quick method covers every table.
- **Should `cost` be asked about legs that the shape can't use,** such as one out of a fixed last item? We ask about them all, so a failure there fails the call. Skipping them would let such a call succeed.
- **Should a large input have a limit on its size or time?** The spec gives none, so we have none, and 40,000 items need 26 GB. Stopping early would break the promise that no move improves the answer.
- **Which moves count as Or-opt?** The spec says "relocates short runs of items". We take the widest usual reading: a run of 1 to 3 neighbors, put back anywhere else, in the same or the opposite direction. In a round trip, a run may include the first item or wrap around the end. An answer that none of these improves also meets any narrower reading.
- **May an open path have no fixed end?** The spec names "either or both ends fixed". We offer a path with neither as well, since a factory often doesn't care which job comes first.

## Rules that must always hold
1. Every item is visited exactly once.
2. An end that I fixed stays where I put it.
3. The total that I'm told is what the order really costs, with each leg in its direction of travel.
4. If the answer is called optimal, no other order is cheaper. Every small input gets such an answer.
5. An answer is never worse than the order that the search started from, or the one that I gave.
6. No single Or-opt move makes a large answer cheaper.
7. I always get an answer or a plain failure, whatever the costs are: ties, negative or huge. Unless my cost function fails, the only failure is that the total of the tour that was found doesn't fit in an Int.

## Other rules
- The same input always gives the same tour.
- Of several optimal orders, the one whose positions come first in dictionary order is returned. So a given order that's already optimal is kept.
- Or-opt makes no move that only ties, and starts from the given order if the nearest-item order only ties with it.
- The nearest-item order starts at the first item. Where the start is free, it's still the first item. A fixed last item is left for last.
- Of equally near items, that order takes the first of those that are left, which begin in their given order. The one at their front then moves to the taken one's place.
- No items, or one, make a tour that costs 0. `cost` is never asked about a position and itself.
- Items are told apart by position, so equal items are each visited.
- No leg is ever forbidden. A huge cost, even the largest Int, only steers the tour away from it. A large tour may still take that leg, and then overflow.
