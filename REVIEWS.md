# Reviews

## 2027-01-06, at 5c59abb
One bug, which is about time. I found no wrong answer.

### What I tried
- 21,000 drawn calls from another project, against a separate model. They had every shape, 0 to 26 items, limits on both sides of the size, ties, negative and extreme costs, failing costs, and good and bad pairs. Up to 7 items, the model tried every order, and checked the refusals and the legs asked about. It checked Or-opt's answers against every move and the three starting orders, and every answer's running totals. All agreed.
- 16,798 of those again, with their pairs repeated, shuffled and joined by those that follow, or with an empty list in place of `find`. No answer changed.
- Over 1,300 timed calls of 1,000 to 4,002 items, across 25 kinds of cost, 12 maps and 6 kinds of pairs, with up to 8 million pairs. Also 10,000 items, and 24 solved exactly. On ordinary distances, 2,000 parcels took at most 2.3 times as long as no pairs.
- README.md's examples, and what it says of `tasks.isolated`, `claim never panics`, `must not panic` and a limit of 25. All held.

### Bug: with one chain of pairs, 4,000 items take over three minutes
**Input:** the items are the numbers 0 to n − 1, in that order, and a leg costs their product. The first half have to stay in their given order.

```stet
items = List.filled_by(4000, at => at)
pairs = List.filled_by(1999, at => tours.Pair { earlier: at, later: at + 1 })
tour = tours.find_with_pairs(items, (from, to) => from * to, :any_ends, pairs)
```

**Right answer:** a tour in seconds, as without the pairs. README.md gives 15 s for 4,000 items where the nearest item is a poor guide. It excuses "costs that are chosen to be slow", but this is test/effort.stet's `small_products`, one of the costs whose time it calls reasonable. That test lets a search take 80 times as long as confirming its answer, and here it takes 240.

**What it did,** in an optimized build: it answered after 194 s, and after 187 s with the numbers scaled up. The time grows eightfold when the items double.

| Items | With the chain | Without pairs | Confirming the chain's answer |
|-:|-:|-:|-:|
| 1,000 | 3.2 s | 0.5 s | 0.04 s |
| 2,000 | 25 s | 2.5 s | 0.3 s |
| 4,000 | 194 s | 15 s | 0.8 s |

Twenty chains, with each inner item before the one 20 places on, took 69 s. With random numbers in place of sorted ones, the one chain took 3 s. I didn't see this on ordinary distances.

### For the owner to decide
README.md allows each of these, so they aren't bugs, but they could hurt a user.
1. **Should a caller be able to forbid a leg?** Take a round trip of 18 crossings on a grid of 3 rows of 6, with item i at crossing 5 × i modulo 18, counted row by row. A leg between neighbors costs 1, and the best trip costs 18. If the other legs cost 1,000,000, the answer costs 1,000,017: it takes a road that isn't there, and only its totals show that. If they cost the largest Int, the call fails with `CostOverflow`, as did 85 of 100 shuffles. You've accepted that the search may miss the way around, but a caller can't tell that from there being none.
2. **Is a large answer with pairs close enough to the best?** On 200 random round trips of 17 stops with 8 parcels, one stop past the default limit, answers were 3% above the best on average, and 32% at worst. Without pairs, that was 0.4% and 10%.
3. **Should "about three times as long" hold for costs that aren't distances?** With the demo's changeover costs, a round trip of 4,002 jobs of random shades took 0.8 s, and 7.5 s with 2,000 separate pairs.
4. **Should pairs make an exact answer cheaper to find?** With `exact_up_to` at 24 and `:any_ends`, one chain through 24 items leaves just one order, yet took 27 s and 7.6 GB.

You've already settled that a large input has no limit on its size or time. `tasks.isolated` did stop 40,000 items at its limit on memory, and the bug's input at its limit on time.
