// The tabu search's table for any problem, however large its numbers are. It's a SwapTable with
// bans.
import ./problem { Problem }
import ./seating { Seating, swap_is_move }
import ./swap_bans { SwapBans }
import ./swaps { SwapTable }
import ./tabu_table { Bans, Move, Table }

pub type GeneralTable {
  problem: read Problem,
  savings: SwapTable? = none,
  bans: SwapBans = SwapBans {},
}

pub fn GeneralTable.new(problem: Problem) -> GeneralTable { GeneralTable { problem } }

pub GeneralTable is Table {
  spec fn subject(self) -> Problem { @problem }
  spec fn is_exact() -> Bool { true }
  spec fn is_ready(self) -> Bool { true }

  spec fn tracks(self, slot_of: [Int]) -> Bool {
    @savings is some(table)
      and identical(table.problem, @problem)
      and @problem.item_count <= slot_of.size
      and table.slots() == slot_of[..@problem.item_count]
  }

  fn start_round(edit self, seating: Seating) {
    (@savings, @bans) = (none, SwapBans {})  // The last round's memory is freed first.
    @savings = SwapTable(@problem, seating.slot_of[..@problem.item_count]) catch e {
      panic("a round starts from a valid placement: {e}")
    }

    @bans = SwapBans(@problem)
  }

  fn best_move(edit self, seating: Seating, step: Int, record: Int) -> Move? {
    savings = @savings else panic("a round has started")
    swap = try savings.best_swap_where(swap => {
      swap.item < seating.occupant_of[swap.slot]  // A Move is only written this way.
        and (swap.saving > record or not @bans.is_banned(savings, swap, step))
    })

    proof swap_is_move(@problem, seating, swap.item, seating.occupant_of[swap.slot])
    Move { item: swap.item, other: seating.occupant_of[swap.slot], saving: swap.saving }
  }

  fn follow(edit self, seating: Seating, move: Move, _step: Int, bans: Bans) {
    claim @savings is some(table) and table.slots() == seating.slot_of[..@problem.item_count]

    (from, to) = (seating.slot_of[move.other], seating.slot_of[move.item])
    @bans.until[move.item][from] = bans.item_until
    if move.other < @problem.item_count { @bans.until[move.other][to] = bans.other_until }
    edit savings = @savings else panic("a round has started")
    savings.swap(move.item, to) catch e { panic("the table offers only permitted swaps: {e}") }
  }
}
