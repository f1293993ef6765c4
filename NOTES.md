# Notes

## Open questions about the spec
- **Which moves count as Or-opt?** The spec says "relocates short runs of items". We take the widest usual reading: a run of 1 to 3 neighbors, put back anywhere else, in the same or the opposite direction. In a round trip, a run may include the first item or wrap around the end. An answer that none of these improves also meets any narrower reading.
- **May an open path have no fixed end?** The spec names "either or both ends fixed". We offer a path with neither as well, since a factory often doesn't care which job comes first.

## Rules that must always hold
1. Every item is visited exactly once.
2. An end that I fixed stays where I put it.
3. The total that I'm told is what the order really costs, with each leg in its direction of travel.
4. If the answer is called optimal, no other order is cheaper. Every small input gets such an answer.
5. An answer is never worse than the order that the search started from, or the one that I gave.
6. No single Or-opt move makes a large answer cheaper.
7. I always get an answer or a plain failure, whatever the costs are: ties, negative or huge.
