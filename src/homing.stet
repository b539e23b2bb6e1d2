// Sends items back to their starting slots, wherever that costs nothing.
import ./problem { Problem }
import ./swaps { after_swap }

// Each permitted swap that would leave fewer items moved would also cost more.
pub spec fn has_no_needless_move(problem: Problem, slots: [Int]) -> Bool {
  problem.start.is_empty() or every item in 0..slots.size, slot in 0..problem.slot_count {
    after = after_swap(slots, item, slot)
    if problem.is_valid(after) and problem.true_moves(after) < problem.true_moves(slots) {
      problem.true_cost(after) > problem.true_cost(slots)
    }
  }
}
