# closepairs
Places items in slots so that pairs with heavy traffic sit near each other: departments in a building, keys on a keypad, services in racks. This is known as the quadratic assignment problem.

Add it to a program with `stet add DIR local/closepairs`, where DIR is this folder.

```stet
import local/closepairs { Problem, SwapTable, solve }

fn main() {
  problem = Problem(
    [[0, 1, 10], [0, 0, 0], [5, 0, 0]],  // The traffic from each item to each item.
    [[0, 1, 2], [1, 0, 1], [2, 1, 0]],   // The distance from each slot to each slot.
    forbidden: [(1, 2)],                 // Item 1 may not use slot 2.
    start: [0, 1, 2],                    // Each item's slot today.
    move_charges: [2, 3, 100],           // What it costs to move each item.
  )

  solution = solve(problem)
  Console.print("slots {solution.slots} cost {solution.cost}")  // slots [1, 0, 2] cost 21
  for pair in solution.costliest_pairs {
    Console.print("{pair.first} and {pair.second}: {pair.cost}")  // 0 and 2: 15, then 0 and 1: 1
  }

  // Or try swaps yourself. What if item 0 went to slot 1, and the item there to slot 0?
  var table = SwapTable(problem, problem.start)
  if table.saving(0, 1) is some(saving) and saving > 0 {
    table.swap(0, 1)
    Console.print("saved {saving}, leaving {table.cost}")  // saved 10, leaving 21
  }
}
```
demo/main.stet is a longer example, which rearranges a clinic.

## The problem
Items and slots are numbered from 0, and there may be more slots than items. A placement is a list of each item's slot. Its cost is the sum of `traffic[i][j] × distances[slot of i][slot of j]` for every `i` and `j`, plus the charge of each item that has left its starting slot.

- Only the traffic and the distances are required. Both may differ by direction.
- The numbers are whole and not negative. A problem is refused if all its traffic times its longest distance, plus all its charges, is over 2 × 10^18.
- A start that uses a slot twice, or a forbidden one, is repaired before the search. However many items are out of place, the repair pays the least in charges that any valid placement does. The search may then pay more in charges, but only to lower the whole cost.
- To add an item to a layout, start it in any slot with a charge of 0. To pin one, forbid its other slots, since a charge over about 5 × 10^14 makes the whole search many times slower.
- No single permitted swap from a solution leaves fewer items moved at the same cost, and a move to an empty slot counts as a swap. But an equally cheap placement that's several swaps away may move fewer.
- Without charges, any saving justifies any number of moves. A small charge keeps them down. If any rearrangement has a fixed price, set `min_saving` (see the options below).

| Call | What it does |
|-|-|
| `Problem(…)` | Checks the data, and fails with a `BadProblem` that says what's wrong. |
| `problem.cost(slots)`, `problem.check(slots)` | Price or just check a placement of your own. They fail with a `BadPlacement` if it's invalid. |
| `solve(problem, options)` | Returns `slots`, `cost`, `costliest_pairs`, `is_optimal`, `start_cost` and the items that `moved`. If there's no valid placement, it fails with a `NoRoom`, which names some items and the too few slots that they may use. |
| `solve_within(problem, max_moves, options)` | The same, with a limit on how many items move (see below). |
| `steps_to(problem, slots)` | Returns the steps from the start to a placement, in stages (see below). |
| `SwapTable(problem, slots)` | Builds a table of what every swap would save. It has `cost`, `slots()` and `item_in(slot)`. |
| `table.saving(item, slot)` | Looks up one saving, or returns none if that swap is forbidden. The slot may be empty. |
| `table.best_swap()`, `table.best_swap_where(test)` | Return the permitted swap that saves most, which may be a loss. |
| `table.swap(item, slot)` | Makes a swap and updates the table, or fails and changes nothing if it's forbidden. |

An item or a slot that doesn't exist is a caller's mistake, and makes `saving`, `swap` and `item_in` panic.

An exchange of two items can be written as a move of either. `best_swap_where` counts it if either way passes the test, and returns it in the way that passed, or as a move of the item with the lower number if both do. So to keep an item still, refuse both the item and its slot:

```stet
table.best_swap_where(swap => swap.item == 1)  // Item 1's best swap.
table.best_swap_where(swap => swap.item != 1 and table.item_in(swap.slot) != 1)  // It stays put.
```

## A limit on moves, and the steps
```stet
import local/closepairs { Problem, TooFewMoves, solve_within, steps_to }

fn main() {
  problem = Problem(
    [[0, 1, 10], [0, 0, 0], [5, 0, 0]],
    [[0, 1, 2], [1, 0, 1], [2, 1, 0]],
    start: [0, 1, 2],
    move_charges: [2, 3, 100],
  )

  solution = solve_within(problem, 2) catch TooFewMoves { needed } {
    Console.print("the start can't be repaired in under {needed} moves")
    return
  }

  Console.print("move {solution.moved} for {solution.cost}")  // move [0, 1] for 21
  for stage in steps_to(problem, solution.slots) {
    // Item 0 is set aside, item 1 goes to slot 0, and item 0 goes to slot 1.
    for step in stage.steps {
      if step.to is some(slot) {
        Console.print("item {step.item} goes to slot {slot}")
      } else {
        Console.print("item {step.item} is set aside")
      }
    }

    if stage.cost is some(cost) { Console.print("stop here for {cost}") }  // stop here for 21
  }
}
```
Both calls fail with `NoStart` if there are items but no start.

`solve_within` limits how many items end outside their starting slots. An exchange counts as two, and an item with no charge counts too.
- It returns what `solve` does, and takes the same options. `is_optimal` then means that nothing within the limit is cheaper, and no single swap within the limit improves the solution, unless `min_saving` kept the start. A limit of the item count or more gives just what `solve` gives, even where that isn't shown to be optimal.
- A repair's moves count. If a repair that pays the least in charges fits the limit, it uses such a one. Otherwise it uses one that moves the fewest items, and of those pays least. The solution costs no more than the repair.
- If even the fewest moves are too many, it fails with `TooFewMoves`, whose `needed` is that number. With no valid placement at all, it fails with `NoRoom`.

`steps_to` takes any valid placement, and fails with a `BadPlacement` for any other.
- Two items that move are in the same stage if one takes the other's starting slot. Each stage is finished before the next begins, so you can stop after it.
- Stages with an item whose starting slot is forbidden to it, or shared, come first, in the order of their lowest items. After those, the next is always the one that saves most at that point, even at a loss. On a tie, it's the one with the lowest item.
- A `Stage` has its `steps`, and the whole placement's `cost` after it, with charges. That's none while the placement is still invalid.
- A `Step` has an `item`, the slot that it comes `from`, and the slot that it goes `to`, which is empty just then and permitted to it. Each item that moves has one step, apart from one in each ring of items that wait for each other's slots. That one first waits, at no charge, in an empty slot. If none of the ring may use any, it's set aside: its first step's `to` and its second's `from` are none.

## The search
`solve` runs a tabu search on a table of what each swap would save. If the slots are in racks, it goes on to anneal the placement (see below). With up to 16 items, it then runs a branch and bound search, and sets `is_optimal` if that finishes. Last, it takes back the moves that save nothing.

A solution that isn't shown to be optimal is just one that no single swap improves. That can be well above the best: a shuffled mesh of 100 items is put back perfectly, but one of 400 costs twice what it could.

| In `Options` | Meaning | Default |
|-|-|-|
| `swaps` | How many swaps to try. After these, it goes on only while a swap saves something. In racks, fewer than the default shortens the annealing by the same share, and more doesn't lengthen it. | Usually under half a second's worth |
| `branches` | How many partial placements the exact search may look at, for any number of items. | Up to about 2 seconds' worth, with or without a limit, or 0 above 16 items |
| `pair_count` | How many of the costliest pairs to return. | 10 |
| `seed` | Another seed gives another search. The same problem and options give the same solution. | 0 |
| `min_saving` | The least saving that's worth leaving a valid start for. It's any Int of 0 or more. | 0 |

With `solve(problem, Options { min_saving: 11 })`, the first example stays at its start, since it would only save 10. `solve_within` takes the option too.
- The saving is the start's cost less the whole solution's, charges included. If it's at least `min_saving`, you get the solution that you would without the option. The amount is never added to a cost.
- If it's less, you get the start, with its own cost and pairs, and nothing `moved`. If that replaces a cheaper solution, `is_optimal` is false, and a single swap may improve it.
- With no start, the option does nothing. Nor does it with an invalid one, which has to be repaired anyway.

`solve` picks the quickest way to do this that suits the problem. The choice never changes the solution, and nor does the number of cores.

| For | It uses | In src/ |
|-|-|-|
| Many slots in racks, and a few partners for each item | What each item would gain in each rack | rack_table |
| Other problems | Tiles of savings that are updated in vectors. These are quickest when the numbers are small. | tile_table, narrow, wide |
| Savings that could pass 2^50, or about 10^15 | A `SwapTable`, which is many times slower | general_table |
| An exact search of up to 16 slots | A survey, which rules out many branches at once, on several cores | survey |

These times are with the default options, on four cores with AVX-512. The tabu search takes about twice as long without AVX-512. All but the first are from bench/main.stet.

| Problem | Time | Shown to be optimal |
|-|-:|-|
| The batch of eight problems in bench/batch.stet | 1.3 s, mostly for the one in racks | The five of 12 items |
| 12 items, all with traffic between them | 5 ms | Yes |
| 14 such items | 0.2 s | No |
| 12 such items in 32 slots | 1.5 s | No |
| 16 services in 16 racks of 4 | 0.1 s | Yes |
| 50 to 400 items | 0.1 to 0.4 s | No |
| 50 to 400 services in racks of 4 | 0.3 to 1.5 s | No |
| 2,000 services with a few partners each, in racks of 4 | 3 s | No |
| 1,000 items, all with traffic between them | 0.6 s | No |
| 2,000 such items | 3.5 s | No |

**No option limits the last swaps, and they can take minutes.** With traffic drawn from 0 to 99, 2,000 items in a row of 3,000 slots, with squared distances, have taken over four. If each pair's traffic is the product of its two items' sizes, 2,000 items on a grid take about 35 s. Each branch takes about items² × slots steps, so 100 branches of 400 items take 7 s. Before its first branch, the exact search sorts the distances, which takes up to a second with 4,000 slots. If any move is taken back, the table of savings has to be built again, which adds up to half to the time with 1,000 items or more. Repairing half of 2,000 items usually takes under 0.1 s, and about 3 s if they may only use the other half's slots.

`solve_within` tries `solve`'s swaps and annealing, in case their result fits the limit. It also makes as many swaps again on a `SwapTable`, with a price on moves that rises and falls to keep them near the limit. Its exact search tries each set of items that could stay.
- It matches or beats raising the charges by trial on at least 12 of slow/raising.stet's 15 problems of 30 to 1,000 items, and at worst saves 3% less. It gains most where the limit is tight.
- The annealing pays no heed to the limit. So in racks, a limit just below the moves that `solve` makes can cost much more than one just above.
- A limit of 50 among 1,000 items takes 1.5 to 3 s, and racks add the time to anneal. Among 2,000, it takes 4 s if each has a few partners, and 20 to 30 s if all have traffic between them.
- With up to 12 slots and a limit below the item count, the default `branches` is four times as many. That's nearly always enough to finish. If nearly all placements cost the same, as when each item sends 1 to each later one, it gives up within about 5 s, and the solution isn't called optimal.

The steps for 2,000 items take about a second at most.

### Racks
Slots are in one rack if no distance tells them apart, however they're numbered. A problem is in racks if it has several, with two slots or more on average. Swaps within a rack are usually free, which stalls a tabu search. So four runs of simulated annealing follow it, which move items and close groups between racks. Their best placement is used if it's cheaper. For 1,000 services that takes 1 to 3 s on four cores, and about 3 s on one with racks of 40.

On slow/tricks.stet's problems, the solution never costs over 10% more than 300,000 swaps or a loose limit would give. **It can still be well above the best,** most of all when the racks are full, so that groups have to fit exactly. This is how far above it was for 1,000 services from a random start, in racks of 40 whose slots are 1 apart. These are examples, and there's no bound.

| Traffic | 30 racks, 10 apart | 25 full racks, 10 apart | 25 full racks, 100 apart |
|-|-:|-:|-:|
| Teams of 20, or stars or meshes of 40 | 0% | 0% | 0% |
| One long pipeline | 2% | 12% | 47% |
| Teams of 5 to 35, which fill the racks in twos | 0% | 23% | 255% |
| Pipelines of 40 | 0% | 28% | 305% |
| Trees of 40 | 8% | 29% | 315% |

## What's proved
These hold for every call that returns, with the cost as it's defined above. That a search ends, how long it takes, and how good its solution is when it isn't optimal, are only tested.

**Solutions,** from both `solve` and `solve_within`:
- Every item has one permitted slot, and no slot is used twice. The `cost`, `start_cost` and `moved` are right.
- A valid start is only left for a strictly cheaper placement, which saves at least `min_saving`.
- Any one permitted swap that would leave fewer items moved would also cost more, whatever the options.
- If the solution would leave a valid start to save less than `min_saving`, you get the start, and it isn't called optimal. Otherwise the option changes nothing in the solution.
- The listed pairs are all different, have the right costs and come costliest first. A pair that costs anything is only left out of a full list, and then costs no more than any that's listed.
- A `NoRoom` means that there's no valid placement. The items that it names outnumber its slots, and may use no others.

**`solve`:**
- It fails only if there's no valid placement.
- An invalid start is repaired for the least in charges that any valid placement pays. The solution costs no more than that repair, whatever the options.
- `is_optimal` means that no placement is cheaper. That's proved with fewer than 6 items, or more than 16 slots. **With 6 to 16 items in up to 16 slots, it's only tested.**

**`solve_within`:**
- It moves no more items than its limit.
- It fails only if there's no start, no valid placement or none within the limit. A `TooFewMoves` gives exactly the fewest moves that any valid placement makes.
- An invalid start is repaired for the least in charges, if such a repair fits the limit. Otherwise the repair moves the fewest items, and of those pays least. The solution costs no more than the repair.
- With a limit below the item count, `is_optimal` means that nothing within the limit is cheaper. With such a limit, no single swap within it improves the solution either, unless that's the start and `min_saving` is above 0.
- A limit of the item count or more gives `solve`'s solution, with the same gap in what's proved of `is_optimal`.

**`steps_to`:**
- It fails exactly if there's no start or the placement is invalid.
- Each step finds its item where it says, and puts it aside or in a slot that's empty and permitted to it.
- Each stage gives the real cost, or none just while the placement is invalid. That you can stop after a stage, with all its items in their new slots, is only tested.

**Problems and swap tables:**
- `Problem(…)` refuses data exactly if a list has the wrong size, a number is negative, an item or a slot doesn't exist, there are charges but no start, or it's over the limit on costs.
- `check` and `cost` accept exactly the valid placements, and a `SwapTable` makes a swap exactly when the result is valid.
- Each saving that a `SwapTable` gives is the real change in cost, after any series of swaps, even when traffic or distance differs by direction.
- `best_swap` finds a swap whenever one is permitted, and none saves more. `best_swap_where` does the same among those that pass your test, whatever that is, and returns the swap in the way that passed. Neither offers a move to the item's own slot.
- `problem.cost`, `SwapTable(…)`, `saving`, `swap` and `best_swap` never overflow or panic, given an item and a slot that exist.

**Large numbers.** Each saving that the search acts on is proved to be the real change in cost, unless the search works in floats, which the prover can't show to be exact. It may use floats when some traffic is over 16,383, a distance is over 8,191, or a charge, or one item's whole traffic times the longest distance, runs to tens of millions. It then prices its placement afresh before that replaces the start, and panics if the swaps had predicted another cost. So with such numbers, the rules that compare a solution with the start or the repair rest on a check in every call.

**Annealing** isn't proved. Before its placement replaces the tabu search's, it's checked and priced afresh, and the call panics if it's invalid or the swaps had predicted another cost. So in racks, a solution's validity and cost can rest on a check in every call.

**Also checked on every call:**
- `steps_to` panics unless its steps end at the placement that you gave it.
- An overflow in `solve`, `solve_within`, `steps_to` or `Problem(…)` would panic, and can't give a wrong answer. That they never overflow, or fail one of their own checks, is only tested, with numbers up to the limit on costs.

**Only tested,** by trying every placement or swap:
- With 6 to 16 items in up to 16 slots, `solve`'s `is_optimal` means that nothing is cheaper. That search uses floats too. test/cheapest.stet tries up to 10 items, with costs on each side of where the floats stop being exact.
- No single swap improves a solution from `solve`, unless `min_saving` kept the start.
- Pairs that tie are in the order of the items.

**Only tested,** against plain versions on random problems:
- Savings that are worked out in floats, or by the annealing, are the real ones.
- The quick ways to search (see the table above) pick the same swaps and give the same solution as a plain search.
- Which items are in each stage, the order of the stages, how many steps each item has, and when one is set aside, are as described above.

Which reason a `BadProblem` or a `BadPlacement` gives, and that `min_saving` changes nothing in a refusal, are also only tested.

To judge solutions and speed, the tests have Nugent's published problem of 12 departments, random problems of up to 1,000 items, and these scripts. Those in slow/ are run by hand.

| Script | What it checks |
|-|-|
| test/same_answers.stet | Six random problems still get the solutions that the plain search gave, or in racks, the cheaper one that annealing did. |
| test/services.stet | Teams and pipelines in racks cost the best, or within 10% of it. |
| test/waits.stet | The default exact search takes only seconds, with 12 to 4,000 slots. |
| test/numbering.stet | No layout or numbering of the slots that it tries makes `solve` much slower to start. |
| test/twelve.stet | On 36 problems of 12 items, the solution for each limit below 12 is shown to be optimal. |
| slow/drawn_waits.stet | The same as test/waits.stet, on drawn problems of each layout and size. |
| slow/tricks.stet | In racks, neither a loose limit nor many more swaps does much better than the defaults. |
| slow/raising.stet | How `solve_within` compares with raising the charges. |
| slow/importer.py | A program that imports the package runs no more instructions than the benchmark does here, to within 3%. It needs valgrind. |
