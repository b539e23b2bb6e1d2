// Follows the steps for 2,000 items that all have traffic with each other, where there are as many
// stages as there can be, as many rings, or one ring of them all.
import closepairs { Problem, steps_to }
import random
import /test/common/checks { verify }
import /test/common/matrices { matrix }

const item_count = 2000

fn follow(slot_count: Int, stage_count: Int, step_count: Int, goal_of: fn(Int) -> Int) {
  var rng = random.new(1)
  problem = Problem(
    matrix(item_count, (_, _) => rng.below(100_000)),
    matrix(slot_count, (_, _) => rng.below(1_000_000)),
    start: List.filled_by(item_count, item => item),
    move_charges: List.filled_by(item_count, _ => rng.below(1_000_000)),
  )

  goal = List.filled_by(item_count, goal_of)
  stages = steps_to(problem, goal)
  verify(stages.size == stage_count, "the number of stages is right")
  verify(stages.sum(stage => stage.steps.size) == step_count, "the number of steps is right")
  var slots = copy problem.start
  for at, stage in stages {
    for step in stage.steps {
      verify(slots[step.item] == (step.from else -1), "the item is where the step says")
      if step.to is some(slot) { verify(not slots.has(slot), "the slot is empty") }
      slots[step.item] = step.to else -1
    }

    if at % 100 == 99 or at == stages.size - 1 {
      verify(stage.cost == problem.cost(slots), "the cost is right")
    }
  }

  verify(slots == goal, "the steps end at the placement")
}

fn main() {
  follow(4000, stage_count: 2000, step_count: 2000, goal_of: item => 3999 - item)
  follow(2000, stage_count: 1000, step_count: 3000, goal_of: item => 1999 - item)
  follow(2001, stage_count: 1, step_count: 2001, goal_of: item => (item + 1) % 2000)
}
