// A placement that can also be looked up by slot. Each slot has an occupant, as in a SwapTable: the
// items come first, and the rest stand in the empty slots.
import ./pricing { exchanged }
import ./problem { Problem }
import ./swaps { after_swap }

pub data Seating { slot_of: List<Int>, occupant_of: List<Int> }

// The two lists agree, and no item is in a forbidden slot.
pub spec fn Seating.is_valid(self, problem: Problem) -> Bool {
  problem.item_count <= problem.slot_count
    and swaps.are_inverses(@slot_of, @occupant_of, problem.slot_count)
    and every item in 0..problem.item_count { problem.is_permitted[item][@slot_of[item]] }
}

pub fn Seating.new(problem: Problem, slots: [Int]) -> Seating {
  proved require problem.is_valid(slots)
  claim result.is_valid(problem) and result.slot_of[..slots.size] == slots

  proof pigeonhole_in_range(slots, slot => slot, 0, problem.slot_count)
  (slot_of, occupant_of) = swaps.fill_empty_slots(slots, problem.slot_count)
  Seating { slot_of, occupant_of }
}

pub fn Seating.swap(edit self, item: Int, other: Int) {
  proved require swaps.are_inverses(@slot_of, @occupant_of, @slot_of.size)
  proved require 0 <= item < @slot_of.size, 0 <= other < @slot_of.size
  claim swaps.are_inverses(@slot_of, @occupant_of, @slot_of.size)
  claim @slot_of == exchanged(old @slot_of, item, other)
  claim exchanged(@slot_of, item, other) == old @slot_of

  @occupant_of.swap(@slot_of[item], @slot_of[other])
  @slot_of.swap(item, other)
}

// Exchanging two occupants is the same as swapping the item into the other's slot.
pub proof fn swap_is_move(problem: Problem, seating: Seating, item: Int, other: Int) {
  require seating.is_valid(problem), 0 <= item < problem.item_count, 0 <= other < problem.slot_count

  spec before = seating.slot_of[..problem.item_count]
  spec after = after_swap(before, item, seating.slot_of[other])
  spec seated = exchanged(seating.slot_of, item, other)
  claim after == seated[..problem.item_count]
  claim problem.true_cost(before) == problem.true_cost(seating.slot_of)
  claim problem.true_cost(after) == problem.true_cost(seated)

  pricing.only_items_count(problem, seating.slot_of)
  pricing.only_items_count(problem, seated)  // Nor do the stand-ins count after the swap.
}
