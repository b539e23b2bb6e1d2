// The steps from the start to a placement, in stages that can each be finished by themselves.
part step_proofs

import ./changes
import ./problem { BadPlacement, NoStart, Problem }
import ./stages

// An item that's set aside is in no slot, so it goes to none, and later comes from none.
pub data Step { item: Int, from: Int?, to: Int? }

pub data Stage {
  steps: List<Step>,
  cost: Int?,  // Of the whole placement afterward, with charges. None while that's still invalid.
}

// Stands in a placement for the slot of an item that's set aside.
const aside = -1

// Some steps toward a goal, and the placement that they lead to.
type Walk { origin: ProofOnly<List<Int>>, slots: List<Int>, steps: List<Step> = [] }

pub fn plan(problem: Problem, goal: [Int]) -> List<Stage> fails NoStart | BadPlacement {
  claim succeeds == (problem.start.size == problem.item_count and problem.is_valid(goal))
  claim if succeeds {
    can_follow(problem, result) and after_stages(problem, result) == goal
  }

  if problem.start.size != problem.item_count { fail NoStart {} }
  problem.check(goal)

  var planned = List<Stage>(), slots = copy problem.start, cost: Int? = none
  for items in stages.in_order(problem, goal) {
    invariant can_follow(problem, planned) and slots == after_stages(problem, planned)

    walk = walk_stage(problem, goal, slots, items)
    cost = cost_after(problem, slots, cost, walk.slots)
    planned.push(Stage { steps: walk.steps, cost })
    slots = walk.slots
  }

  if slots != goal { panic("the stages take every item to its goal") }
  planned
}

// Pricing a placement afresh would take too long for each of a thousand stages.
fn cost_after(problem: Problem, before: [Int], cost_before: Int?, after: [Int]) -> Int? {
  proved require cost_before is none or is_cost_of(problem, before, cost_before)
  claim is_cost_of(problem, after, result)

  problem.check(after) catch _ { return none }
  if cost_before is some(cost) { return cost - changes.saving(problem, before, after) }
  problem.cost(after) catch e { panic("the placement was just checked: {e}") }
}

fn walk_stage(problem: Problem, goal: [Int], slots: [Int], items: [Int]) -> Walk {
  proved require problem.is_valid(goal), slots.size == problem.item_count
  claim result.is_safe(problem) and result.origin == slots

  var walk = Walk { origin: proof_only(slots), slots }
  for item in items { walk.follow_chain(problem, goal, item) }

  // Only one item takes each slot, so any that are still waiting form a single ring.
  ring = items.filter(item => walk.slots[item] != goal[item])
  if ring.is_empty() { return walk }
  step = step_out_of(problem, walk.slots, ring)
  walk.make(problem, step)
  walk.follow_chain(problem, goal, goal.find(problem.start[step.item]))
  walk
}

// Moves an item to its goal if that's empty, then the item that waits for its slot, and so on.
fn Walk.follow_chain(edit self, problem: Problem, goal: [Int], first: Int?) {
  proved require problem.is_valid(goal), @is_safe(problem)
  claim @is_safe(problem) and @origin == old @origin

  var next = first
  while next is some(item) and not @slots.has(goal[item]) {
    from: Int? = if @slots[item] == aside { none } else { @slots[item] }
    @make(problem, Step { item, from, to: goal[item] })
    next = goal.find(problem.start[item])
  }
}

fn Walk.make(edit self, _problem: Problem, step: Step) {
  proved require @is_safe(_problem), step.is_safe(_problem, @slots)
  claim @is_safe(_problem) and @origin == old @origin

  @slots[step.item] = step.to else aside
  @steps.push(step)
}

// Sends one of a ring to wait in an empty slot, or sets one aside if none of them may use any.
fn step_out_of(problem: Problem, slots: [Int], ring: [Int]) -> Step {
  proved require slots.size == problem.item_count
  claim result.is_safe(problem, slots)

  var is_empty = List.filled(problem.slot_count, true)
  for slot in slots { is_empty[slot] = false }
  for item in ring {
    for slot, is_permitted in problem.is_permitted[item] {
      if is_permitted and is_empty[slot] { return Step { item, from: slots[item], to: slot } }
    }
  }

  Step { item: ring[0], from: slots[ring[0]], to: none }
}
