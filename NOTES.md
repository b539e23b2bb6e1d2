# Notes

## Open questions about the spec
None.

## Rules that must always hold
1. Every item gets one permitted slot, and no slot is used twice.
2. A swap saves exactly what was predicted, even when traffic or distance differs by direction.
3. A valid starting placement is replaced only by a cheaper one.
4. The cost that I'm told is what the placement really costs, and the pairs that I'm shown are the ones that add most to it.
5. When I'm told that a placement is the cheapest, there's none cheaper. With a limit on moves, there's none cheaper within it.
6. I'm told that my items don't fit only when they really don't.
7. When my start has to be repaired, the repair pays no more in charges than it has to, and the solution costs no more than the repair. If no such repair fits my limit on moves, it moves the fewest items, and of those repairs pays least.
8. When I ask for the best swap that passes my test, the one I get passes it, and no permitted swap that passes it saves more.
9. No more items move than my limit, and I'm told that it's too low only when it really is.
10. Following the steps never puts an item in an occupied or forbidden slot, and ends at my placement. Each stage's cost is the real one.
11. I'm never told to leave a valid start for a saving that's less than my least saving.
12. A solution that saves enough is the same as it would be without a least saving.
13. By default, the exact search takes seconds at most, with or without a limit. If it gives up, the solution isn't called optimal.
14. I'm never given a solution where one permitted swap would move fewer items at the same cost. A move to an empty slot counts as a swap.

## Other rules
- A move is charged once, against the start, however far the item goes. Charges with no start are refused.
- A start that uses a slot twice or a forbidden slot is repaired, and moves are still charged against it. One that names a slot that doesn't exist is refused.
- Traffic, distances and charges are whole and not negative, and the limit on costs stays.
- No option stops the last swaps, since callers count on no single swap improving a solution. So `solve` has no limit on its time, even with `swaps: 0`. The one exception is a start that's kept because the solution saved too little, which a swap may improve.
- A start that's kept in place of a cheaper solution isn't called optimal, by rule 5, and its pairs are the start's own. If the search found nothing cheaper, the least saving changes nothing, so the start may still be shown to be optimal.
- Moves beyond a repair needn't save the least saving. That's the fixed price of a night, which a repair pays anyway.
- A negative least saving is a caller's mistake, which its type rules out.
- With 2,000 slots or more, the default exact search looks at fewer branches, with or without a limit, since each one takes longer.
- A huge charge may be slow. Forbidding its other slots is the way to pin an item.
- A pair's cost adds both directions of its traffic, and leaves out move charges. Pairs that cost nothing aren't listed, and ties are in the order of the items.
- An item's traffic with itself pays its slot's distance to itself, and is listed as a pair of that item with itself.
- Either of two repairs that pay the same may be chosen. But even with a charge of 0, an item is only repaired out of a permitted starting slot to make way for another.
- A slot may be forbidden to an item more than once.
- In the limit on costs, the total traffic and the longest distance each count as at least 1.
- A problem with no items has an empty placement, which costs 0.
- Putting an item in the slot that it already has is a permitted swap that saves 0, and neither `best_swap` nor `best_swap_where` offers it.
- With items but no start, a limit or a request for steps is refused for that, whatever else is wrong. With no items, neither needs a start.
- A limit of the item count or more gives `solve`'s solution, and searches no longer, even where that isn't shown to be optimal.
- A negative limit is too low for any problem, even one that needs 0 moves.
- A stage comes first if one of its items shared a slot at the start, even if an earlier stage has since cleared that slot. Sharing a slot doesn't by itself put two items in one stage.
- A ring is broken only when the rest of its stage has moved. The item that waits is the lowest that may use an empty slot, and takes the lowest such slot. If none may, the ring's lowest item is set aside.
