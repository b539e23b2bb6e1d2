// What the exact search knows about a partial placement. Nothing here is compiled.
import ./problem { Problem }

// A partial placement gives this in place of a slot for each item that has none yet.
pub const unplaced = -1

pub spec data Placement { slots: [Int] }

pub spec fn completes(problem: Problem, placed: [Int], slots: [Int]) -> Bool {
  problem.is_valid(slots)
    and placed.size == slots.size
    and every item, slot in placed { slot == unplaced or slots[item] == slot }
}

// However the other items are placed, the whole costs at least this much.
pub spec fn costs_at_least(problem: Problem, placed: [Int], cost: Int) -> Bool {
  every each: Placement {
    if completes(problem, placed, each.slots) { problem.true_cost(each.slots) >= cost }
  }
}
