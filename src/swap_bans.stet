// The bans of a tabu search that runs on a SwapTable.
import ./problem { Problem }
import ./swaps { Swap, SwapTable }

// Holds the step at which each item may go back to each slot.
pub data SwapBans { until: List<List<Int>> = [] }

pub fn SwapBans.new(problem: Problem) -> SwapBans {
  SwapBans { until: List.filled(problem.item_count, List.filled(problem.slot_count, 0)) }
}

// A swap is banned while each item in it would go back to a slot that it has just left.
pub fn SwapBans.is_banned(self, table: SwapTable, swap: Swap, step: Int) -> Bool {
  if step >= @until[swap.item][swap.slot] { return false }
  other = table.item_in(swap.slot) else return true
  step < @until[other][table.slots()[swap.item]]
}
