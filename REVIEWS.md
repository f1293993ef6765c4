# Reviews
The four inputs under "Bug" below have since been mended, and slow/hard_pairs.stet times them. The twenty chains that the first review mentions are still slow. Questions 3, 5 and 6 are settled: README.md has today's figures, and says how to read an old tour.

## 2027-01-06, at 5c59abb
One bug, which is about time. I found no wrong answer.

### What I tried
- 21,000 drawn calls from another project, against a separate model. They had every shape, 0 to 26 items, limits on both sides of the size, ties, negative and extreme costs, failing costs, and good and bad pairs. Up to 7 items, the model tried every order, and checked the refusals and the legs asked about. It checked Or-opt's answers against every move and the three starting orders, and every answer's running totals. All agreed.
- 16,798 of those again, with their pairs repeated, shuffled and joined by those that follow, or with an empty list in place of `find`. No answer changed.
- Over 1,300 timed calls of 1,000 to 4,002 items, across 25 kinds of cost, 12 maps and 6 kinds of pairs, with up to 8 million pairs. Also 10,000 items, and 24 solved exactly. On ordinary distances, 2,000 parcels took at most 2.3 times as long as no pairs.
- README.md's examples, and what it says of `tasks.isolated`, `claim never panics`, `must not panic` and a limit of 25. All held.

### Bug: with one chain of pairs, 4,000 items take over three minutes
**Input:** the items are the numbers 0 to n − 1, in that order, and a leg costs their product. The first half have to stay in their given order.

```stet
items = List.filled_by(4000, at => at)
pairs = List.filled_by(1999, at => tours.Pair { earlier: at, later: at + 1 })
tour = tours.find_with_pairs(items, (from, to) => from * to, :any_ends, pairs)
```

**Right answer:** a tour in seconds, as without the pairs. README.md gives 15 s for 4,000 items where the nearest item is a poor guide. It excuses "costs that are chosen to be slow", but this is test/effort.stet's `small_products`, one of the costs whose time it calls reasonable. That test lets a search take 80 times as long as confirming its answer, and here it takes 240.

**What it did,** in an optimized build: it answered after 194 s, and after 187 s with the numbers scaled up. The time grows eightfold when the items double.

| Items | With the chain | Without pairs | Confirming the chain's answer |
|-:|-:|-:|-:|
| 1,000 | 3.2 s | 0.5 s | 0.04 s |
| 2,000 | 25 s | 2.5 s | 0.3 s |
| 4,000 | 194 s | 15 s | 0.8 s |

Twenty chains, with each inner item before the one 20 places on, took 69 s. With random numbers in place of sorted ones, the one chain took 3 s. I didn't see this on ordinary distances.

### For the owner to decide
README.md allows each of these, so they aren't bugs, but they could hurt a user.
1. **Should a caller be able to forbid a leg?** Take a round trip of 18 crossings on a grid of 3 rows of 6, with item i at crossing 5 × i modulo 18, counted row by row. A leg between neighbors costs 1, and the best trip costs 18. If the other legs cost 1,000,000, the answer costs 1,000,017: it takes a road that isn't there, and only its totals show that. If they cost the largest Int, the call fails with `CostOverflow`, as did 85 of 100 shuffles. You've accepted that the search may miss the way around, but a caller can't tell that from there being none.
2. **Is a large answer with pairs close enough to the best?** On 200 random round trips of 17 stops with 8 parcels, one stop past the default limit, answers were 3% above the best on average, and 32% at worst. Without pairs, that was 0.4% and 10%.
3. **Should "about three times as long" hold for costs that aren't distances?** With the demo's changeover costs, a round trip of 4,002 jobs of random shades took 0.8 s, and 7.5 s with 2,000 separate pairs.
4. **Should pairs make an exact answer cheaper to find?** With `exact_up_to` at 24 and `:any_ends`, one chain through 24 items leaves just one order, yet took 27 s and 7.6 GB.

You've already settled that a large input has no limit on its size or time. `tasks.isolated` did stop 40,000 items at its limit on memory, and the bug's input at its limit on time.

## 2027-01-06, a second review, at 2c2c3c6
I found no wrong answer, but three more inputs on which pairs turn a second into minutes. They may be the same bug as the one above. If so, it isn't confined to one chain or to products, and **it does happen on ordinary distances.**

### What I tried
- 54,264 timed calls of 400 items, to see whether the sequence in which items are listed matters. They crossed 12 such sequences with 17 maps, 14 costs and 19 kinds of pairs, counting none. About 4,700 more calls, of 1,000 to 4,002 items, followed up the slowest. None was slow without pairs.
- Items that are unique, borrowed, optional or 80 MB each, or hold a Map and a NaN. Cost functions that wait, are canceled, panic inside `tasks.isolated`, call `find` themselves or change their answers as they go. Five calls at once. All behaved as they should.
- 3,000 drawn calls with costs around 2^31, 2^53 and 2^63. An optimized build, a development build and JavaScript printed the same answers and failures.
- Known answers, with 17 to 200 items: 3,600 sets of stops on a road, and over 14,000 paint shops whose pairs allow going from light to dark. Each road got its best tour, and no shop went lighter.
- Time and memory before and after running totals, which are the same. Each fixed end does halve Held-Karp's. Millions of pairs added 16 to 31 bytes each.
- Saving a tour as JSON, and reading it back after an upgrade.

### Bug: with separate pairs, batches or two chains, 4,000 items take two to seven minutes
**Input 1: an oven, with 2,000 separate pairs.** Each job starts at one temperature and ends at another. Between jobs, heating costs 1 a degree, and cooling costs 3.

```stet
jobs = List.filled_by(4000, at => Job { start: at, end: 4000 - at })
pairs = List.filled_by(2000, at => Pair { earlier: 2 * at, later: 2 * at + 1 })
// reheat(from, to) is max(to.start - from.end, 3 * (from.end - to.start)).
tour = tours.find_with_pairs(jobs, reheat, :any_ends, pairs)
```

**Input 2: the demo's paint shop, in batches.** Each batch of five jobs comes before the next five, and the shades fan out from the middle.

```stet
shades = List.filled_by(4000, at => if at % 2 == 0 { 2000 + at / 2 } else { 2000 - at / 2 })
pairs = List.filled_by(5 * 3995, at => Pair { earlier: at / 5, later: at / 25 * 5 + 5 + at % 5 })
// changeover(from, to) is 5 if to >= from, and otherwise 15 + 3 * (from - to).
tour = tours.find_with_pairs(shades, changeover, :fixed_first, pairs)
```

**Input 3: a courier on two parallel roads, with two chains.** The stops are evenly spaced, and listed farthest first from one point. Each half of the list has to stay in its order.

```stet
var stops = List.filled_by(4000, at => Stop { x: 250 * at, y: 100_000 * (at % 2) })
stops.sort_by(stop => -(stop.x - 500_000).pow(2) - (stop.y - 1_000_000).pow(2))
chain = List.filled_by(3999, at => Pair { earlier: at, later: at + 1 })
// distance(from, to) is the straight line's length, rounded to the nearest whole number.
tour = tours.find_with_pairs(stops, distance, :round_trip, chain.filter(pair => pair.later != 2000))
```

**Right answer:** a tour in seconds, as without the pairs. README.md gives 15 s for 4,000 hard items, and excuses "costs that are chosen to be slow". But inputs 2 and 3 use the demo's own kinds of cost, and all three are quick without pairs. It also warns that pairs can make a call "ten or more times slower", but only with costs other than distances, and these are 100 to 600 times slower.

**What it did,** in an optimized build: each answered in the end. The time grows about eightfold when the items double, with the numbers above scaled to match.

| Input | 1,000 items | 2,000 | 4,000 | 4,000 without pairs | Confirming the answer for 4,000 |
|-|-:|-:|-:|-:|-:|
| 1. Oven | 7.4 s | 56 s | 413 s | 0.7 s | 0.7 s |
| 2. Paint shop | 2.8 s | 23 s | 181 s | 0.7 s | 0.5 s |
| 3. Courier | 1.7 s | 14 s | 110 s | 1.1 s | 0.6 s |

Such inputs are rare: I found them by searching, and all three are evenly spaced and sorted. Small changes matter, too. Input 1 takes 1.5 s as a round trip.

### For the owner to decide
These follow the four above, which are still open.

5. **Should a tour that was saved before running totals still load?** A caller that keeps a whole `Tour` in its JSON builds unchanged after the upgrade, even if it reads only the order. But decoding its old `{"order":[0,1,3,4,2],"cost":18,"guarantee":"optimal"}` now fails with `"tour.running_totals": is needed`. The ticket says that such a reader "needs no rewriting". I don't call it a bug, since the failure is plain and an old tour has no true totals to give, but README.md doesn't warn of it. New totals are also written in quotes, as `["0","6","8","11","15"]`, while `cost` is a number.
6. **Should "about three times as long" hold for 2,000 parcels on every map?** Put 4,000 stops on a spiral, with stop k at a radius of 125 × k and an angle of k / 100 radians. List them by falling x, pair each of the first 2,000 with the one 2,000 places on, and use straight distances and `:any_ends`. That took 4.9 s, against 1.2 s without pairs, and a like spiral of 4,002 stops took 9.1 s against 1.1 s. With stops at random places on spirals and ring roads, it took at most 2.3 times as long.
