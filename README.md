# closepairs
Places items in slots so that pairs with heavy traffic sit near each other: departments in a building, keys on a keypad, services in racks. This is known as the quadratic assignment problem.

Add it to a program with `stet add DIR local/closepairs`, where DIR is this folder.

```stet
import local/closepairs { Problem, SwapTable, solve }

fn main() {
  problem = Problem(
    [[0, 1, 10], [0, 0, 0], [5, 0, 0]],  // The traffic from each item to each item.
    [[0, 1, 2], [1, 0, 1], [2, 1, 0]],   // The distance from each slot to each slot.
    forbidden: [(1, 2)],                 // Item 1 may not use slot 2.
    start: [0, 1, 2],                    // Each item's slot today.
    move_charges: [2, 3, 100],           // What it costs to move each item.
  )

  solution = solve(problem)
  Console.print("slots {solution.slots} cost {solution.cost}")  // slots [1, 0, 2] cost 21
  for pair in solution.costliest_pairs {
    Console.print("{pair.first} and {pair.second}: {pair.cost}")  // 0 and 2: 15, then 0 and 1: 1
  }

  // Or try swaps yourself. What if item 0 went to slot 1, and the item there to slot 0?
  var table = SwapTable(problem, problem.start)
  if table.saving(0, 1) is some(saving) and saving > 0 {
    table.swap(0, 1)
    Console.print("saved {saving}, leaving {table.cost}")  // saved 10, leaving 21
  }
}
```
demo/main.stet is a longer example, which rearranges a clinic.

## The problem
Items and slots are numbered from 0, and there may be more slots than items. A placement is a list of each item's slot. Its cost is the sum of `traffic[i][j] × distances[slot of i][slot of j]` for every `i` and `j`, plus the charge of each item that has left its starting slot.

- Only the traffic and the distances are required. Both may differ by direction.
- The numbers are whole and not negative. A problem is refused if all its traffic times its longest distance, plus all its charges, is over 2 × 10^18.
- A start that uses a slot twice, or a forbidden one, is repaired before the search. However many items are out of place, the repair pays the least in charges that any valid placement does. The search may then pay more in charges, but only to lower the whole cost.
- To add an item to a layout, start it in any slot with a charge of 0. To pin one, forbid its other slots, since a charge over about 5 × 10^14 makes the whole search many times slower.
- Without charges, any saving justifies any number of moves. A small charge keeps needless ones down. If any rearrangement has a fixed price, set `min_saving` (see the options below).

| Call | What it does |
|-|-|
| `Problem(…)` | Checks the data, and fails with a `BadProblem` that says what's wrong. |
| `problem.cost(slots)`, `problem.check(slots)` | Price or just check a placement of your own. They fail with a `BadPlacement` if it's invalid. |
| `solve(problem, options)` | Returns `slots`, `cost`, `costliest_pairs`, `is_optimal`, `start_cost` and the items that `moved`. If there's no valid placement, it fails with a `NoRoom`, which names some items and the too few slots that they may use. |
| `solve_within(problem, max_moves, options)` | The same, with a limit on how many items move (see below). |
| `steps_to(problem, slots)` | Returns the steps from the start to a placement, in stages (see below). |
| `SwapTable(problem, slots)` | Builds a table of what every swap would save. It has `cost`, `slots()` and `item_in(slot)`. |
| `table.saving(item, slot)` | Looks up one saving, or returns none if that swap is forbidden. The slot may be empty. |
| `table.best_swap()`, `table.best_swap_where(test)` | Return the permitted swap that saves most, which may be a loss. |
| `table.swap(item, slot)` | Makes a swap and updates the table, or fails and changes nothing if it's forbidden. |

An item or a slot that doesn't exist is a caller's mistake, and makes `saving`, `swap` and `item_in` panic.

An exchange of two items can be written as a move of either. `best_swap_where` counts it if either way passes the test, and returns it in the way that passed, or as a move of the item with the lower number if both do. So to keep an item still, refuse both the item and its slot:

```stet
table.best_swap_where(swap => swap.item == 1)  // Item 1's best swap.
table.best_swap_where(swap => swap.item != 1 and table.item_in(swap.slot) != 1)  // It stays put.
```

## A limit on moves, and the steps
```stet
import local/closepairs { Problem, TooFewMoves, solve_within, steps_to }

fn main() {
  problem = Problem(
    [[0, 1, 10], [0, 0, 0], [5, 0, 0]],
    [[0, 1, 2], [1, 0, 1], [2, 1, 0]],
    start: [0, 1, 2],
    move_charges: [2, 3, 100],
  )

  solution = solve_within(problem, 2) catch TooFewMoves { needed } {
    Console.print("the start can't be repaired in under {needed} moves")
    return
  }

  Console.print("move {solution.moved} for {solution.cost}")  // move [0, 1] for 21
  for stage in steps_to(problem, solution.slots) {
    // Item 0 is set aside, item 1 goes to slot 0, and item 0 goes to slot 1.
    for step in stage.steps {
      if step.to is some(slot) {
        Console.print("item {step.item} goes to slot {slot}")
      } else {
        Console.print("item {step.item} is set aside")
      }
    }

    if stage.cost is some(cost) { Console.print("stop here for {cost}") }  // stop here for 21
  }
}
```
Both calls fail with `NoStart` if there are items but no start.

`solve_within` limits how many items end outside their starting slots. An exchange counts as two, and an item with no charge counts too.
- It returns what `solve` does, and takes the same options. `is_optimal` then means that nothing within the limit is cheaper, and no single swap within the limit improves the solution, unless `min_saving` kept the start. A limit of the item count or more gives just what `solve` gives, even where that isn't shown to be optimal.
- A repair's moves count. If a repair that pays the least in charges fits the limit, it uses such a one. Otherwise it uses one that moves the fewest items, and of those pays least. The solution costs no more than the repair.
- If even the fewest moves are too many, it fails with `TooFewMoves`, whose `needed` is that number. With no valid placement at all, it fails with `NoRoom`.

`steps_to` takes any valid placement, and fails with a `BadPlacement` for any other.
- Two items that move are in the same stage if one takes the other's starting slot. Each stage is finished before the next begins, so you can stop after it.
- Stages with an item whose starting slot is forbidden to it, or shared, come first, in the order of their lowest items. After those, the next is always the one that saves most at that point, even at a loss. On a tie, it's the one with the lowest item.
- A `Stage` has its `steps`, and the whole placement's `cost` after it, with charges. That's none while the placement is still invalid.
- A `Step` has an `item`, the slot that it comes `from`, and the slot that it goes `to`, which is empty just then and permitted to it. Each item that moves has one step, apart from one in each ring of items that wait for each other's slots. That one first waits, at no charge, in an empty slot. If none of the ring may use any, it's set aside: its first step's `to` and its second's `from` are none.

## The search
`solve` runs a tabu search on a table of what each swap would save. With up to 16 items, it then runs a branch and bound search, and sets `is_optimal` if that finishes. Otherwise the result is one that no single swap improves. That can be well above the best: a shuffled mesh of 100 items is put back perfectly, but one of 400 costs twice what it could.

| In `Options` | Meaning | Default |
|-|-|-|
| `swaps` | How many swaps to try. After these, it goes on only while a swap saves something. | Usually under half a second's worth |
| `branches` | How many partial placements the exact search may look at, for any number of items. | Up to about 2 seconds' worth, or 0 above 16 items |
| `pair_count` | How many of the costliest pairs to return. | 10 |
| `seed` | Another seed gives another search. The same problem and options give the same solution. | 0 |
| `min_saving` | The least saving that's worth leaving a valid start for. It's any Int of 0 or more. | 0 |

With `solve(problem, Options { min_saving: 11 })`, the first example stays at its start, since it would only save 10. `solve_within` takes the option too.
- The saving is the start's cost less the whole solution's, charges included. If it's at least `min_saving`, you get the solution that you would without the option. The amount is never added to a cost.
- If it's less, you get the start, with its own cost and pairs, and nothing `moved`. If that replaces a cheaper solution, `is_optimal` is false, and a single swap may improve it.
- With no start, the option does nothing. Nor does it with an invalid one, which has to be repaired anyway.

`solve` picks the quickest way to do this that suits the problem. The choice never changes the solution, and nor does the number of cores.

| For | It uses | In src/ |
|-|-|-|
| Many slots in racks, and a few partners for each item | What each item would gain in each rack | rack_table |
| Other problems | Tiles of savings that are updated in vectors. These are quickest when the numbers are small. | tile_table, narrow, wide |
| Savings that could pass 2^50, or about 10^15 | A `SwapTable`, which is many times slower | general_table |
| An exact search of up to 16 slots | A survey, which rules out many branches at once, on several cores | survey |

These times are with the default options, on four cores with AVX-512. The batch takes about twice as long without AVX-512. The rest are from bench/main.stet.

| Problem | Time | Shown to be optimal |
|-|-:|-|
| The batch of eight problems in bench/batch.stet | 0.2 s | The five of 12 items |
| 12 items, all with traffic between them | 5 ms | Yes |
| 14 such items | 0.2 s | No |
| 12 such items in 32 slots | 1.5 s | No |
| 16 services in 16 racks of 4 | 0.1 s | Yes |
| 50 to 400 items | 0.1 to 0.4 s | No |
| 2,000 services with a few partners each | 0.5 s | No |
| 1,000 items, all with traffic between them | 0.6 s | No |
| 2,000 such items | 3.5 s | No |

No option limits the last swaps, and some traffic needs many more of them. If each pair's traffic is the product of its two items' sizes, 2,000 items on a grid take about 35 s. Each branch takes about items² × slots steps, so 100 branches of 400 items take 7 s. Repairing half of 2,000 items usually takes under 0.1 s, and about 3 s if they may only use the other half's slots.

`solve_within` first tries those swaps, in case their result fits the limit. Then it makes as many again on a `SwapTable`, with a price on moves that rises and falls to keep them near the limit. Its exact search tries each set of items that could stay.
- It matched or beat raising the charges by trial on 110 of 129 generated problems of 30 to 1,000 items, and at worst saved 7% less. It gains most where the limit is tight.
- A limit of 50 among 1,000 items takes 1.5 to 3 s. Among 2,000, it takes 4 s if each has a few partners, and 20 to 30 s if all have traffic between them.
- With up to 12 slots and a limit below the item count, the exact search goes on until it finishes, unless you give it `branches`. That usually takes under 2 s. If nearly all placements cost the same, as when each item sends 1 to each later one, it can take a minute or two.

The steps for 2,000 items take about a second at most.

## What's proved
These hold for every call that returns, with the cost as it's defined above.
- In a solution, every item has one permitted slot, and no slot is used twice. Its `cost`, `start_cost` and `moved` are right.
- `solve` fails only if there's no valid placement. The items that a `NoRoom` names outnumber its slots, and may use no others.
- A valid start is either kept or replaced by a strictly cheaper placement. On the wide tiles, this rests on a check (see below).
- Any other start is repaired to a valid placement, and none pays less in charges. The solution costs no more than that repair, whatever the options. On the wide tiles, that rests on the same check.
- Each saving that the search acts on is the real change in cost, on the rack table, the narrow tiles and the general table. Every table, the wide tiles too, offers only permitted swaps.
- With fewer than 6 items, or more than 16 slots, `is_optimal` means that no placement is cheaper.
- The listed pairs are all different, have the right costs and come costliest first. A pair that costs anything is only left out of a full list, and then costs no more than any that's listed.
- Each saving that a `SwapTable` gives is the real change in cost, after any series of swaps, even when traffic or distance differs by direction. `best_swap` finds a swap whenever one is permitted, and none saves more.
- Whatever the test, `best_swap_where` finds a swap whenever a permitted one passes it. That swap passes, is written as described above and isn't a move to the item's own slot, and none that passes saves more (proved.stet).
- A `SwapTable` makes a swap exactly when the result is valid. `check` and `cost` accept exactly the valid placements.
- `solve_within` moves no more items than its limit, and its solution is valid, with the right `cost`, `start_cost`, `moved` and pairs. It fails only if there's no start, no valid placement or none within the limit, and a `TooFewMoves` gives just the fewest moves that any valid placement makes.
- Within a limit, the repair is the one described above, and the solution costs no more than it. A valid start is kept or replaced by a cheaper placement. On the wide tiles, both rest on the same check as in `solve`.
- With a limit below the item count, `is_optimal` means that nothing within the limit is cheaper. No single swap within it improves the solution, unless that's the start and `min_saving` is above 0. Any higher limit gives what `solve` does.
- With or without a limit, a solution only leaves a valid start if it really saves at least `min_saving`.
- If the solution with a `min_saving` of 0 leaves a valid start and saves less than your amount, you get the start, and it isn't called optimal. Otherwise you get that same solution, in every field (proved.stet).
- `steps_to` fails exactly if there's no start or the placement is invalid. Each step finds its item where it says, and puts it aside or in a slot that's empty and permitted to it. Each stage gives the real cost, or none just while the placement is invalid.
- `Problem(…)` refuses exactly the data that breaks the rules above.

These calls are also proved never to overflow or panic, given an item and a slot that exist: `problem.cost`, `SwapTable(…)`, `saving`, `swap` and `best_swap`.

The prover can't show that floats stay exact, so the proofs stop at the two parts that use them: the wide tiles' arithmetic and the survey.

**Checked on every call:**
- The wide tiles are used for numbers that are too large for the narrow ones, such as traffic over 16,383 or a distance over 8,191. A placement that they find is priced afresh before it replaces the start, and `solve` panics if it doesn't cost what its swaps had predicted.
- `steps_to` panics unless its steps end at the placement that you gave it.
- An overflow in `solve`, `solve_within`, `steps_to` or `Problem(…)` would panic, and can't give a wrong answer. That none happens is only tested, at the limit on costs and at each arithmetic's limit. The bound that decides which tiles are used is proved to cover every real saving, but that it covers each step of an update is only tested.
- The tiles panic if their best saving isn't where they noted it.

**Only tested,** by trying every placement or swap:
- With 6 to 16 items in up to 16 slots, where a survey is used, `is_optimal` means that nothing is cheaper. test/cheapest.stet tries up to 10 items, with costs on each side of where the survey's floats stop being exact.
- No single swap improves a solution from `solve`, unless `min_saving` kept the start.
- Pairs that tie are in the order of the items.

**Only tested,** against plain versions on random problems:
- The wide tiles' savings are the real ones.
- The rack table and the tiles pick the same swap as a `SwapTable` does, which is the best one that isn't banned. The whole tabu search gives the same placement as the plain one in src/plain_tabu.tests.
- A survey changes neither the exact search's outcome nor its count of branches, and stopping the swaps early changes no solution.
- Which items are in each stage, the order of the stages, how many steps each item has, and when one is set aside, are as described above.

That the searches end, which reason a refusal gives, and that `min_saving` doesn't change that reason, are also only tested. So is how good a solution is when it isn't optimal: the tests have Nugent's published problem of 12 departments, and random ones of up to 1,000 items. test/same_answers.stet checks that six such problems still get the solutions that the plain search gave. test/numbering.stet checks that no layout or numbering of the slots that it tries makes `solve` much slower to start. test/twelve.stet checks that each limit is shown to be optimal on 36 problems of 12 items, and slow/raising.stet, which is run by hand, compares `solve_within` with raising the charges. slow/importer.py, which needs valgrind and is run by hand, checks that a program that imports the package runs no more instructions than the benchmark does here, to within 3%.
