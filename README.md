# closepairs
This Stet package places items in slots, so that pairs with heavy traffic sit near each other. The items might be departments in a building, keys on a keypad or services in racks. This is known as the quadratic assignment problem.

You give it the traffic between the items and the distances between the slots. It returns a cheap placement, and the pairs that add most to its cost. It can also limit how many items move, and list the steps that get them there.

## Getting started
Make a program and add the package to it, where DIR is the full path of this folder:

```sh
stet new planner tool empty
cd planner
stet add DIR local/closepairs
```

Put this in src/main.stet:

```stet
import local/closepairs { Problem, solve }

fn main() {
  problem = Problem(
    [[0, 1, 10], [0, 0, 0], [5, 0, 0]],  // The traffic from each item to each item.
    [[0, 1, 2], [1, 0, 1], [2, 1, 0]],   // The distance from each slot to each slot.
    forbidden: [(1, 2)],                 // Item 1 may not use slot 2.
    start: [0, 1, 2],                    // Each item's slot today.
    move_charges: [2, 3, 100],           // What it costs to move each item.
  )

  solution = solve(problem)
  Console.print("slots {solution.slots} cost {solution.cost}")
  for pair in solution.costliest_pairs {
    Console.print("items {pair.first} and {pair.second} add {pair.cost}")
  }
}
```

Then `stet run` prints:

```text
slots [1, 0, 2] cost 21
items 0 and 2 add 15
items 0 and 1 add 1
```

Items 0 and 1 have changed places, for 5 in charges, which puts item 0 next to its busy partner. demo/main.stet is a longer example, which rearranges a clinic.

## Before you rely on it
- **A solution can be far from the best,** unless `is_optimal` is true. A shuffled mesh of 100 items is put back perfectly, but one of 400 costs twice what it could. Services in full racks have cost 29% more than the best, or four times as much when the racks are far apart. There's no bound.
- **The last swaps can take minutes.** Every search goes on until no single swap saves anything, and no option stops that, not even `swaps: 0`. One problem of 2,000 items took over four minutes.
- **In racks, a slightly lower limit can cost much more.** A limit on moves that's just below the number that `solve` makes can give a far worse solution than one just above it.

## Using it
### Describing a problem
Items and slots are numbered from 0, and there may be more slots than items. A placement is a list of each item's slot. Its cost is the sum of `traffic[i][j] × distances[slot of i][slot of j]` for every `i` and `j`, plus one charge for each item that has left its starting slot, however far it went.

`Problem(…)` checks your data, and fails with a `BadProblem` that says what's wrong.
- Only the traffic and the distances are required, and both may differ by direction. Charges need a start.
- The numbers are whole and not negative. There's a limit on costs: all the traffic times the longest distance, plus all the charges, may not be over 2 × 10^18.
- A start may use a slot twice, or a forbidden one, but its slots have to exist. Such a start is repaired for the least possible in charges, and moves are still charged against it. The search may then pay more in charges, but only to lower the whole cost.
- To add an item to a layout, start it in any slot with a charge of 0. To pin one, forbid its other slots, since a charge over about 5 × 10^14 makes the search many times slower.
- Without charges, any saving justifies any number of moves. A small charge keeps them down.

### Solving it
`solve(problem, options)` returns the `slots`, their `cost`, the `costliest_pairs`, the `start_cost`, the items that `moved`, and `is_optimal`, which is true if it has shown that nothing is cheaper. If there's no valid placement, it fails with a `NoRoom`, which names some items and the too few slots that they may use.

A swap exchanges two items, or moves one to an empty slot. No single permitted swap makes a solution cheaper, or leaves fewer items moved at the same cost. Several swaps together may do either.

| In `Options` | Meaning | Default |
|-|-|-|
| `swaps` | How many swaps to try before the last ones. | Usually under half a second's worth |
| `branches` | How many partial placements the exact search, which sets `is_optimal`, may look at. | A few seconds' worth, or 0 above 16 items |
| `pair_count` | How many of the costliest pairs to return. | 10 |
| `seed` | Another seed gives another search. The same problem and options give the same solution. | 0 |
| `min_saving` | The least saving that's worth leaving a valid start for. It's any Int of 0 or more. | 0 |

Set `min_saving` if any rearrangement has a fixed price. With `solve(problem, Options { min_saving: 11 })`, the example stays at its start, since it would only save 10.
- The saving is the start's cost less the whole solution's, charges included. If it's enough, you get the solution that you would without the option. The amount is never added to a cost.
- If it's too little, you get the start, with its own cost and pairs. If that replaces a cheaper solution, `is_optimal` is false, and a single swap may improve it.
- The option does nothing unless there's a valid start. So moves beyond a repair needn't save that much.

### Limiting the moves
`solve_within(problem, max_moves, options)` is like `solve`, but limits how many items end outside their starting slots. An exchange counts as two moves. An item with no charge counts too, and so do a repair's moves.
- `is_optimal` then means that nothing within the limit is cheaper, and a swap that goes over the limit may improve the solution.
- A limit of the item count or more just calls `solve`, even where that solution isn't shown to be optimal.
- If a repair that pays the least in charges fits the limit, it uses such a one. Otherwise it uses one that moves the fewest items, and of those pays least.
- If even the fewest moves are too many, it fails with `TooFewMoves`, whose `needed` is that number. It fails with `NoRoom` if there's no valid placement at all, and with `NoStart` if there are items but no start.

### Listing the steps
`steps_to(problem, slots)` returns the steps from the start to any valid placement, in stages. It fails with a `BadPlacement` for any other, and with `NoStart` if there are items but no start. To try it, import `solve_within` and `steps_to` too, and add this to the end of the example's `main`:

```stet
limited = solve_within(problem, 2)
for stage in steps_to(problem, limited.slots) {
  // Item 0 is set aside, item 1 goes to slot 0, and item 0 goes to slot 1.
  for step in stage.steps {
    if step.to is some(slot) {
      Console.print("item {step.item} goes to slot {slot}")
    } else {
      Console.print("item {step.item} is set aside")
    }
  }

  if stage.cost is some(cost) { Console.print("stop here for {cost}") }  // stop here for 21
}
```
- Two items that move are in the same stage if one takes the other's starting slot. Each stage is finished before the next begins, so you can stop after it.
- Stages with an item whose starting slot is forbidden to it, or shared, come first, in the order of their lowest items. After those, the next is always the one that saves most at that point, even at a loss. On a tie, it's the one with the lowest item.
- A `Stage` has its `steps`, and the whole placement's `cost` after it, with charges. That's none while the placement is still invalid.
- A `Step` has an `item`, the slot that it comes `from`, and the slot that it goes `to`, which is empty just then and permitted to it. Each item that moves has one step, apart from one in each ring of items that wait for each other's slots. That one first waits, at no charge, in an empty slot. If none of the ring may use any, it's set aside: its first step's `to` and its second's `from` are none.

### Trying your own placements and swaps
`problem.cost(slots)` prices a placement, `problem.check(slots)` only checks it, and `SwapTable(problem, slots)` builds a table of what every swap from it would save. All three fail with a `BadPlacement` if it's invalid. With `SwapTable` imported, the example can go on:

```stet
var table = SwapTable(problem, problem.start)
if table.saving(0, 1) is some(saving) and saving > 0 {
  table.swap(0, 1)  // Item 0 goes to slot 1, and the item there goes to slot 0.
  Console.print("saved {saving}, leaving {table.cost}")  // saved 10, leaving 21
}
```
- `table.cost`, `table.slots()` and `table.item_in(slot)` describe the table's placement.
- `table.saving(item, slot)` looks up one saving, or returns none if that swap is forbidden.
- `table.swap(item, slot)` makes a swap and updates the table, or fails and changes nothing if it's forbidden.
- `table.best_swap()` returns the permitted swap that saves most, which may be a loss. `table.best_swap_where(test)` does the same among those that pass your test.

An item or a slot that doesn't exist is a caller's mistake, and makes `saving`, `swap` and `item_in` panic.

An exchange of two items can be written as a move of either. `best_swap_where` counts it if either way passes the test, and returns it in the way that passed. So to keep an item still, refuse both the item and its slot:

```stet
table.best_swap_where(swap => swap.item != 1 and table.item_in(swap.slot) != 1)  // Item 1 stays.
```

## What's proved, and what's only tested
### Proved
These hold for every call that returns, with the cost as it's defined above. In racks or with large numbers, some of them rest on a check that's made on every call, as the next section says.

**`solve` and `solve_within`:**
- Every item has one permitted slot, and no slot is used twice. The `cost`, `start_cost` and `moved` are right.
- A valid start is only left for a strictly cheaper placement, which saves at least `min_saving`. If a cheaper solution would save less, you get the start, and it isn't called optimal. Otherwise that option changes nothing in the solution.
- An invalid start is repaired as described above, and the solution costs no more than the repair.
- Any one permitted swap that would leave fewer items moved would also cost more.
- The listed pairs are all different, have the right costs and come costliest first. A pair that costs anything is only left out of a full list, and then costs no more than any that's listed.
- They fail only for the reasons given above. The items that a `NoRoom` names outnumber its slots and may use no others, and a `TooFewMoves` gives exactly the fewest moves that any valid placement makes.
- From `solve`, `is_optimal` means that no placement is cheaper, if there are fewer than 6 items or more than 16 slots. **With 6 to 16 items in up to 16 slots, that's only tested.**
- `solve_within` moves no more items than its limit, and a limit of the item count or more gives `solve`'s solution, with the same gap in what's proved.
- With a lower limit, `is_optimal` means that nothing within it is cheaper. Nor does any single swap within it improve the solution, unless that's the start and `min_saving` is above 0.

**`steps_to`:**
- It fails exactly if the placement is invalid, or there are items but no start.
- Each step finds its item where it says, and puts it aside or in a slot that's empty and permitted to it.
- Each stage gives the real cost, or none just while the placement is invalid. That you can stop after a stage, with all its items in their new slots, is only tested.

**Problems and swap tables:**
- `Problem(…)` refuses data exactly if a list has the wrong size, a number is negative, an item or a slot doesn't exist, there are charges but no start, or it's over the limit on costs.
- `check` and `cost` accept exactly the valid placements, and a `SwapTable` makes a swap exactly when the result is valid.
- Each saving that a `SwapTable` gives is the real change in cost, after any series of swaps, even when traffic or distance differs by direction.
- `best_swap` finds a swap whenever one is permitted, and none saves more. `best_swap_where` does the same among those that pass your test, whatever that is, and returns the swap in the way that passed. Neither offers a move to the item's own slot.
- `problem.cost`, `SwapTable(…)`, `saving`, `swap` and `best_swap` never overflow or panic, given an item and a slot that exist.

### Checked on every call
Two kinds of search aren't proved to predict their savings rightly. Before such a search's placement is used, it's checked and priced afresh, and the call panics if it's invalid or costs other than was predicted.
- One is the annealing that's used when the slots are in racks. There, a solution's validity and cost can rest on that check.
- The other works in floats. It may be used when some traffic is over 16,383, a distance is over 8,191, or a charge, or one item's whole traffic times the longest distance, runs to tens of millions. With such numbers, a solution's cost, and how it compares with the start or the repair, can rest on that check.

`steps_to` panics unless its steps end at the placement that you gave it. An overflow in `solve`, `solve_within`, `steps_to` or `Problem(…)` would also panic, and so can't give a wrong answer.

### Only tested
These are tested by trying every placement or swap of small problems:
- With 6 to 16 items in up to 16 slots, `solve`'s `is_optimal` means that nothing is cheaper. The tests go up to 10 items.
- No single swap improves a solution from `solve`, unless `min_saving` kept the start.
- Pairs that tie are in the order of the items.

These are tested against plain versions, on random problems:
- Savings that are worked out in floats, or by the annealing, are the real ones.
- The quick ways to search pick the same swaps and give the same solution as a plain search.
- Which items are in each stage, the order of the stages, how many steps each item has, and when one is set aside, are as described above.

These are tested on examples:
- A search ends in good time, and its solution is a good one even when it isn't optimal.
- No call overflows or fails one of its own checks, with numbers up to the limit on costs.
- A `BadProblem` or a `BadPlacement` gives the right reason, and `min_saving` changes nothing in a refusal.

## How it works
closepairs.stet has the calls and their claims, and proved.stet has the claims that compare calls. NOTES.md lists the rules that any change has to keep. src/search.stet takes these steps in turn, and src/budgets.stet says how much work each search gets.

1. It finds a valid placement, or repairs the start (src/matching.stet).
2. It runs a tabu search, which keeps making the best swap that doesn't undo a recent one (src/tabu.stet).
3. If the slots are in racks, it anneals the placement (src/annealing.stet).
4. It runs the exact search, by branch and bound, and sets `is_optimal` if that finishes (src/exact.stet).
5. It takes back the moves that save nothing (src/homing.stet), and makes any last swaps that this opens up.

Steps 2 and 4 each use the quickest method that suits the problem. That choice never changes the solution, and nor does the number of cores.

| For | It uses | In src/ |
|-|-|-|
| Many slots in racks, and a few partners for each item | What each item would gain in each rack | rack_table |
| Other problems | Tiles of savings that are updated in vectors. These are quickest when the numbers are small. | tile_table, narrow, wide |
| Savings that could pass 2^50, or about 10^15 | A `SwapTable`, which is many times slower | general_table |
| An exact search of up to 16 slots | A survey, which rules out many branches at once, on several cores | survey |

**Racks.** Slots are in one rack if no distance tells them apart, however they're numbered. A problem is in racks if it has several, with two slots or more on average. Swaps within a rack are usually free, which stalls a tabu search. So four runs of simulated annealing follow it, which move items and close groups between racks. Their best placement is used if it's cheaper. Asking for fewer `swaps` than the default shortens the annealing by the same share, and more doesn't lengthen it.

**Under a limit,** steps 2 and 3 pay no heed to it, and their placements are only used if they fit. That's why a slightly lower limit can cost much more in racks. A second tabu search makes as many swaps again, with a price on moves that rises and falls to keep them near the limit (src/limited_tabu.stet). The exact search tries each set of items that could stay (src/limited_exact.stet). With up to 12 slots, its default `branches` is four times the usual, which is nearly always enough to finish.

## How long it takes
On four cores, `solve` usually takes under 2 s for up to 400 items, and 3 to 4 s for 2,000. A limit on moves can raise that to 30 s. bench/README.md has the full timings, the slow cases, and how far from the best the solutions in racks were.

## Checking a change
Run `stet prove --thorough`, and then `stet test --thorough --scripts`.

Each module's tests are beside it. They compare the code with src/model.tests and src/plain_tabu.tests, which repeat it on purpose and must never be merged with it. The scripts in test/ try larger problems, and each begins by saying what it checks. test/common has the helpers that the tests and benchmarks share.

The scripts in slow/ are run by hand, each after a `stet build`. slow/importer.py does its own building and needs valgrind. It checks that a program that imports the package is as quick as the benchmark.
