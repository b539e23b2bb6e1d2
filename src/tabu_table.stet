// What the tabu search needs from a table of savings. There are several tables, each quick for its
// own kind of problem, and they all offer the same swaps.
import ./pricing { exchanged }
import ./problem { Problem }
import ./seating { Seating }

// A swap of an item with an occupant that has a higher number.
pub data Move { item: Int, other: Int, saving: Int }

pub spec fn Move.is_permitted(self, problem: Problem, slot_of: [Int]) -> Bool {
  may_swap(problem, slot_of, @item, @other)
}

pub spec fn may_swap(problem: Problem, slot_of: [Int], item: Int, other: Int) -> Bool {
  0 <= item < problem.item_count
    and item < other < slot_of.size
    and may_use(problem, item, slot_of[other])
    and may_use(problem, other, slot_of[item])
}

pub spec fn may_use(problem: Problem, occupant: Int, slot: Int) -> Bool {
  occupant >= 0
    and 0 <= slot < problem.slot_count
    and (occupant >= problem.item_count or problem.is_permitted[occupant][slot])
}

// The move is permitted, and saves exactly what it says.
pub spec fn Move.is_true(self, problem: Problem, slot_of: [Int]) -> Bool {
  @is_permitted(problem, slot_of)
    and @saving == problem.true_cost(slot_of) - problem.true_cost(exchanged(slot_of, @item, @other))
}

// The move that saves more comes first, and ties are in the order of a SwapTable.
pub fn Move.beats(self, rival: Move) -> Bool {
  (@saving, rival.other, rival.item) > (rival.saving, @other, @item)
}

// The steps at which the two occupants of a move may go back to the slots that they've left.
pub data Bans { item_until: Int, other_until: Int }

// A move is banned while each item in it would go back to a slot that it has just left.
pub trait Table {
  spec subject(self) -> Problem
  spec is_exact() -> Bool                    // Whether its savings are proved.
  spec is_ready(self) -> Bool                // What holds from one round to the next.
  spec tracks(self, slot_of: [Int]) -> Bool  // It's up to date for these occupants' slots.

  // Begins at step 0, with no bans.
  start_round(edit self, seating: Seating)
    proved require @is_ready(), seating.is_valid(@subject())
    claim identical(@subject(), (old self).subject()) and @is_ready() and @tracks(seating.slot_of)

  // The first of the permitted moves that either aren't banned or save more than record.
  best_move(edit self, seating: Seating, step: Int, record: Int) -> Move?
    proved require @is_ready(), seating.is_valid(@subject()), @tracks(seating.slot_of)
    claim identical(@subject(), (old self).subject()) and @is_ready() and @tracks(seating.slot_of)
    claim if result is some(move) { move.is_permitted(@subject(), seating.slot_of) }
    claim if Self.is_exact() and result is some(move) { move.is_true(@subject(), seating.slot_of) }

  // Catches up with the move that was made at this step, which the seating already shows.
  follow(edit self, seating: Seating, move: Move, step: Int, bans: Bans)
    proved require @is_ready(), seating.is_valid(@subject())
    proved require move.is_permitted(@subject(), seating.slot_of)
    proved require @tracks(exchanged(seating.slot_of, move.item, move.other))
    proved require if Self.is_exact() {
      move.is_true(@subject(), exchanged(seating.slot_of, move.item, move.other))
    }
    claim identical(@subject(), (old self).subject()) and @is_ready() and @tracks(seating.slot_of)
}
