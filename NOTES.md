# Notes

## Rules that must always hold
1. Every item gets one permitted slot, and no slot is used twice.
2. A swap saves exactly what was predicted, even when traffic or distance differs by direction.
3. A valid start is replaced only by a cheaper placement, which saves at least my least saving. A solution that saves that much is the same as it would be without a least saving.
4. Each cost that I'm told, of a solution or after a stage, is the real one, and the pairs that I'm shown are the ones that add most to the solution's.
5. When I'm told that a placement is the cheapest, there's none cheaper. With a limit on moves, there's none cheaper within it.
6. I'm told that my items don't fit, or that my limit on moves is too low, only when that's so.
7. No more items move than my limit, and no single permitted swap would move fewer at the same cost. A move to an empty slot counts as a swap.
8. When my start has to be repaired, the repair pays no more in charges than it has to, and the solution costs no more than the repair. If no such repair fits my limit on moves, it moves the fewest items, and of those repairs pays least.
9. When I ask for the best swap that passes my test, the one I get passes it, and no permitted swap that passes it saves more.
10. Following the steps never puts an item in an occupied or forbidden slot, and ends at my placement.
11. By default, the exact search takes seconds at most, with or without a limit. If it gives up, the solution isn't called optimal.

## Other rules
These are the ones that neither SPEC.md nor README.md gives.
- A slot may be forbidden to an item more than once.
- In the limit on costs, the total traffic and the longest distance each count as at least 1.
- A problem with no items has an empty placement, which costs 0.
- A pair's cost adds both directions of its traffic, and leaves out move charges. Pairs that cost nothing aren't listed. An item's traffic with itself pays its slot's distance to itself, and is listed as a pair of that item with itself.
- Either of two repairs that pay the same may be chosen. But even with a charge of 0, an item is only repaired out of a permitted starting slot to make way for another.
- If the search found nothing cheaper than the start, the least saving changes nothing, so the start may still be shown to be optimal.
- With 2,000 slots or more, the default exact search looks at fewer branches, with or without a limit, since each one takes longer.
- Putting an item in the slot that it already has is a permitted swap that saves 0.
- If an exchange passes my test both ways, `best_swap_where` returns it as a move of the item with the lower number.
- When a limit or a request for steps is refused for having no start, that comes before anything else that's wrong.
- A negative limit is too low for any problem, even one that needs 0 moves.
- A stage comes first if one of its items shared a slot at the start, even if an earlier stage has since cleared that slot. Sharing a slot doesn't by itself put two items in one stage.
- A ring is broken only when the rest of its stage has moved. The item that waits is the lowest that may use an empty slot, and takes the lowest such slot. If none may, the ring's lowest item is set aside.
