// What the tabu search needs from a table of savings. There are several tables, each quick for its
// own kind of problem, and they all offer the same swaps.
import ./problem { Problem }
import ./swaps

// Each slot has an occupant, as in a SwapTable: the items come first, and the rest stand in the
// empty slots.
pub data Seating { slot_of: List<Int>, occupant_of: List<Int> }

// Panics unless the placement is valid.
pub fn Seating.new(problem: Problem, slots: [Int]) -> Seating {
  problem.check(slots) catch e { panic("a round starts from a valid placement: {e}") }
  proof pigeonhole_in_range(slots, slot => slot, 0, problem.slot_count)
  (slot_of, occupant_of) = swaps.fill_empty_slots(slots, problem.slot_count)
  Seating { slot_of, occupant_of }
}

pub fn Seating.swap(edit self, item: Int, other: Int) {
  @occupant_of.swap(@slot_of[item], @slot_of[other])
  @slot_of.swap(item, other)
}

// A swap of an item with an occupant that has a higher number.
pub data Move { item: Int, other: Int, saving: Int }

// The move that saves more comes first, and ties are in the order of a SwapTable.
pub fn Move.beats(self, rival: Move) -> Bool {
  (@saving, rival.other, rival.item) > (rival.saving, @other, @item)
}

// The steps at which the two occupants of a move may go back to the slots that they've left.
pub data Bans { item_until: Int, other_until: Int }

// A move is banned while each item in it would go back to a slot that it has just left.
pub trait Table {
  // Begins at step 0, with no bans.
  start_round(edit self, seating: Seating)

  // The first of the permitted moves that either aren't banned or save more than record.
  best_move(edit self, seating: Seating, step: Int, record: Int) -> Move?

  // Catches up with the move that was made at this step, which the seating already shows.
  follow(edit self, seating: Seating, move: Move, step: Int, bans: Bans)
}
