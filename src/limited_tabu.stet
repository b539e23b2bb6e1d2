// Searches for a cheap placement that moves only so many items.
import ./problem { Problem }
import ./swaps { Swap, SwapTable }
import ./tabu { Candidate }

// Makes the best swap that stays within the limit, for as long as that saves anything.
pub fn descend(problem: Problem, start: [Int], max_moves: Int) -> Candidate {
  proved require problem.start.size == problem.item_count
  proved require problem.is_valid(start), problem.true_moves(start) <= max_moves
  claim result.keeps_or_beats(problem, start) and problem.true_moves(result.slots) <= max_moves

  var table = SwapTable(problem, start) catch e { panic("the start is valid: {e}") }
  loop {
    spare = max_moves - problem.count_moves(table.slots())
    swap = table.best_swap_where(swap => added_moves(table, swap) <= spare) else break
    if swap.saving <= 0 { break }
    table.swap(swap.item, swap.slot) catch e { panic("the table offers only permitted swaps: {e}") }
  }

  Candidate { slots: table.slots(), cost: table.cost }
}

// How many more items are outside their starting slots after a swap, from -2 to 2.
fn added_moves(table: SwapTable, swap: Swap) -> Int {
  (homes, from) = (table.problem.start, table.slots()[swap.item])
  added = Int(homes[swap.item] == from) - Int(homes[swap.item] == swap.slot)
  other = table.item_in(swap.slot) else return added
  added + Int(homes[other] == swap.slot) - Int(homes[other] == from)
}
