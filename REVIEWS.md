# Reviews

## 2027-01-07, at cdb000c
One bug, which is in speed. No wrong answer or panic was seen.

### What was tried
Everything went through a built program that imports the package.
- 27,000 problems of up to 16 items were compared with brute force, and 5,900 of up to 160 items were priced afresh. They had many ties, racks, forbidden slots, invalid starts, limits from -1 up, and numbers at the edge of each arithmetic and of the limit on costs.
- Their pairs and steps were checked against the README's words, and `min_saving` was set to each solution's saving, and to 1 more.
- Meshes and clusters were built from a known answer, and then shuffled, or had 10 items displaced. The 10 were always put back.
- Times were compared as one argument changed, with up to 2,000 items and 4,000 slots.

### Bug: `solve_within` takes minutes for a few items among many slots
Sixteen services each send 1 to all the others, and start in different racks. There are 50 racks of 40 slots, and 8 services may move.

```stet
traffic = List.filled_by(16, a => List.filled_by(16, b => Int(a != b)))
distances = List.filled_by(2000, a => List.filled_by(2000, b => {
  if a == b { 0 } else if a / 40 == b / 40 { 1 } else { 10 }
}))

problem = Problem(traffic, distances, start: List.filled_by(16, item => 40 * item))
Console.print("{solve_within(problem, 8).cost}")
```

**The right answer** is 1,752, with nine services in one rack, in a few seconds. README.md says that the default `branches` is "up to about 2 seconds' worth", and only warns of a longer exact search with up to 12 slots.

**The program** gives 1,752 after 94 s, and doesn't show it to be optimal. With `branches: 0`, it gives the same cost in 1 s.

| Items | Slots | Limit | Time | With `branches: 0` |
|-:|-:|-:|-:|-:|
| 16 | 1,000 | 8 | 12 s | 0.8 s |
| 16 | 2,000 | 8 | 94 s | 1 s |
| 16 | 4,000 | 8 | 221 s | 1.5 s |
| 16 | 4,000 | 4 | 120 s | 1.3 s |
| 16 | 4,000 | none | 1 s | |
| 17 | 4,000 | 8 | 1.3 s | |

It doesn't take equal traffic, or as many as 16 items. In 2,000 slots, traffic drawn from 0 to 99 with a random start took 69 s, and 12 services with a limit of 6 took 31 s. Those two shared the machine with other runs.

### For the owner to decide
README.md or NOTES.md names each of these, so they aren't counted as bugs.
1. **One item out of place turns `min_saving` off.** Take 150 departments, already solved, in 156 slots with no charges, and forbid one its present slot. With a `min_saving` of 9 × 10^18, `solve` moves 91 of them, for a cost of 8,515,186. Moving just 2 costs 8,516,363, so the other 89 move to save 0.014%. Should moves beyond the repair have to save the amount?
2. **With up to 12 slots, a limit can turn a moment into over a minute.** Put 12 items in a row of 12 slots, each sending 1 to every later one. A limit of 11 takes 75 s to keep the start, and no limit takes 0.2 s. Eleven items with equal traffic on a 3 × 4 grid take 27 s with a limit of 10. Is `is_optimal` worth that wait by default?
3. **With no charges, items move for nothing.** Of 30 items on a 6 × 6 grid, only 10 had any traffic. `solve` moved 29, and a limit of 15 gave the same cost by moving 11. Should a move that saves nothing be left out?
4. **A large solution can be far from the best.** A shuffled mesh of 400 costs 3,130 to 3,394 over six seeds, where 1,520 is possible. 1,000 services, in groups of 20 that each fit a rack, cost 126,374 where 94,424 is possible, and that search stops after 13 ms. Should the default search be longer?

## 2027-01-07, at 6df7a5d
No new bug. The code is as it was at the review above, so that review's bug and questions are still open.

### What was tried
Everything went through a built program that imports the package.
- `is_optimal` is only tested with 6 to 16 items in up to 16 slots. So 8,000 such problems were also solved with a 17th slot that changes nothing, where it's proved. Some had a few huge numbers among small ones. Both were shown to be optimal in 6,419, and the costs always agreed.
- On 6,000 problems of 17 to 260 slots, no single swap improved the solution. Multiplying the traffic or the distances, up to the limit on costs, never changed the placement. They had racks, grids, lines, one-way rings, zones, pins and invalid starts.
- 60 problems gave the same solutions on 1, 3 and 4 cores, and from several tasks at once. Another 96 gave the same with AVX-512 and without it.
- Empty and ragged lists, and the least and greatest Int as data, limits and options, were all answered or refused as README.md says.
- About 1,550 shapes of problem were timed, with 3 to 2,000 items and up to 4,000 slots. Only some with 1,000 items or more took over 30 s.

### For the owner to decide
README.md names both gaps, so they aren't counted as bugs. But it gives milder examples.

1. **On a small problem in racks, `solve` can cost twice what `solve_within` does.** Forty services form a pipeline, and start spread over 10 racks of 40 slots.

   ```stet
   traffic = List.filled_by(40, a => List.filled_by(40, b => 100 * Int(b == a + 1)))
   distances = List.filled_by(400, a => List.filled_by(400, b => {
     if a == b { 0 } else if a / 40 == b / 40 { 1 } else { 10 }
   }))

   problem = Problem(traffic, distances, start: List.filled_by(40, i => i % 10 * 40 + i / 10))
   ```

   They all fit one rack, for 3,900, and a limit of 39 finds that in 0.6 s. `solve` stops after 30 ms at 8,400, or at up to 10,200 with five other seeds. A limit of 40 gives `solve`'s solution, so allowing one more move more than doubles the cost. With 17 services it's 3,400 against 1,600, and with 100 it's 23,400 against 11,700. README.md's only example of such a miss has 400 items. Should `solve` do as well here as it does with a limit?

2. **Ordinary traffic among 2,000 items can take minutes, and no option bounds that.** Draw each pair's traffic from 0 to 99, and start at random. README.md gives 3.5 s for 2,000 such items, and its slowest example of the last swaps takes 35 s. Each of these had the machine to itself. Should a caller be able to bound the time?

   | Slots | Distance | `solve` | With a limit of 1,000 |
   |-|-|-:|-:|
   | 2,000 on a grid | The steps between them | 3 s | 31 s |
   | 2,000 in a row | The steps between them | 12 s | 43 s |
   | 3,000 in a row | The square of that | 104 s | 181 s |
