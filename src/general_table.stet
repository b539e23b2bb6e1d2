// The tabu search's table for any problem, however large its numbers are. It's a SwapTable with
// bans.
import ./pricing { exchanged }
import ./problem { Problem }
import ./seating { Seating, swap_is_move }
import ./swaps { Swap, SwapTable }
import ./tabu_table { Bans, Move, Table }

pub type GeneralTable {
  problem: read Problem,
  savings: SwapTable? = none,
  banned_until: List<List<Int>> = [],  // The step at which each item may go back to each slot.
}

pub fn GeneralTable.new(problem: Problem) -> GeneralTable { GeneralTable { problem } }

pub GeneralTable is Table {
  spec fn subject(self) -> Problem { @problem }
  spec fn is_exact() -> Bool { true }
  spec fn is_ready(self) -> Bool { true }

  spec fn tracks(self, slot_of: [Int]) -> Bool {
    @savings is some(table)
      and identical(table.problem, @problem)
      and @problem.item_count <= slot_of.size
      and table.slots() == slot_of[..@problem.item_count]
  }

  fn start_round(edit self, seating: Seating) {
    (@savings, @banned_until) = (none, [])  // The last round's memory is freed first.
    @savings = SwapTable(@problem, seating.slot_of[..@problem.item_count]) catch e {
      panic("a round starts from a valid placement: {e}")
    }

    @banned_until = List.filled(@problem.item_count, List.filled(@problem.slot_count, 0))
  }

  fn best_move(edit self, seating: Seating, step: Int, record: Int) -> Move? {
    savings = @savings else panic("a round has started")
    swap = try savings.best_swap_where(swap => {
      swap.item < seating.occupant_of[swap.slot]  // A Move is only written this way.
        and (swap.saving > record or not is_banned(seating, @banned_until, swap, step))
    })

    proof swap_is_move(@problem, seating, swap.item, seating.occupant_of[swap.slot])
    Move { item: swap.item, other: seating.occupant_of[swap.slot], saving: swap.saving }
  }

  fn follow(edit self, seating: Seating, move: Move, _step: Int, bans: Bans) {
    claim @savings is some(table) and table.slots() == seating.slot_of[..@problem.item_count]

    (from, to) = (seating.slot_of[move.other], seating.slot_of[move.item])
    @banned_until[move.item][from] = bans.item_until
    if move.other < @problem.item_count { @banned_until[move.other][to] = bans.other_until }
    edit savings = @savings else panic("a round has started")
    savings.swap(move.item, to) catch e { panic("the table offers only permitted swaps: {e}") }
  }
}

fn is_banned(seating: Seating, banned_until: [List<Int>], swap: Swap, step: Int) -> Bool {
  if step >= banned_until[swap.item][swap.slot] { return false }
  other = seating.occupant_of[swap.slot]
  other >= banned_until.size or step < banned_until[other][seating.slot_of[swap.item]]
}
