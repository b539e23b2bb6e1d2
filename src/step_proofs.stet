// What it means to follow some steps. Nothing here is compiled.
part of steps

// Each item's slot once the steps have been taken.
pub spec fn after_steps(slots: [Int], steps: [Step]) -> [Int] {
  claim result.size == slots.size

  last = steps.last() else return slots
  before = after_steps(slots, steps[..steps.size - 1])
  if 0 <= last.item < before.size {
    before.with_item_at(last.item, last.to else aside)
  } else {
    before
  }
}

// The item is where the step says, and goes aside or to an empty slot that it may use.
pub spec fn Step.is_safe(self, problem: Problem, slots: [Int]) -> Bool {
  0 <= @item < problem.item_count
    and slots.size == problem.item_count
    and (if @from is some(slot) {
      slots[@item] == slot and slot != aside
    } else {
      slots[@item] == aside
    })
    and if @to is some(slot) {
      0 <= slot < problem.slot_count and problem.is_permitted[@item][slot] and not slots.has(slot)
    }
}

pub spec fn are_safe(problem: Problem, slots: [Int], steps: [Step]) -> Bool {
  last = steps.last() else return true
  earlier = steps[..steps.size - 1]
  are_safe(problem, slots, earlier) and last.is_safe(problem, after_steps(slots, earlier))
}

pub spec fn after_stages(problem: Problem, planned: [Stage]) -> [Int] {
  last = planned.last() else return problem.start
  after_steps(after_stages(problem, planned[..planned.size - 1]), last.steps)
}

// It's the placement's real cost, or none just if that's invalid.
pub spec fn is_cost_of(problem: Problem, slots: [Int], cost: Int?) -> Bool {
  if cost is some(amount) {
    problem.is_valid(slots) and amount == problem.true_cost(slots)
  } else {
    not problem.is_valid(slots)
  }
}

// From the start on, every step is safe, and every stage gives the right cost.
pub spec fn can_follow(problem: Problem, planned: [Stage]) -> Bool {
  last = planned.last() else return true
  earlier = planned[..planned.size - 1]
  can_follow(problem, earlier)
    and are_safe(problem, after_stages(problem, earlier), last.steps)
    and is_cost_of(problem, after_stages(problem, planned), last.cost)
}

spec fn Walk.is_safe(self, problem: Problem) -> Bool {
  @slots.size == problem.item_count
    and @slots == after_steps(@origin, @steps)
    and are_safe(problem, @origin, @steps)
}
