// Places items in slots so that pairs with heavy traffic sit near each other.
//
// Items and slots are numbered from 0, and a placement is a list that gives each item's slot.

pub module

import ./src/candidate { Candidate }
import ./src/exact
import ./src/homing
import ./src/limited_tabu
import ./src/matching
import ./src/pairs
import ./src/problem as problems
import ./src/search
import ./src/steps
import ./src/swaps

pub type Problem = problems.Problem
pub type Part = problems.Part
pub type BadProblem = problems.BadProblem
pub type BadPlacement = problems.BadPlacement
pub type NoRoom = matching.NoRoom
pub type NoStart = problems.NoStart
pub type TooFewMoves = matching.TooFewMoves
pub type Pair = pairs.Pair
pub type SwapTable = swaps.SwapTable
pub type Swap = swaps.Swap
pub type Stage = steps.Stage
pub type Step = steps.Step

// The same problem and options always give the same solution.
pub data Options {
  // How many swaps to try. The search then goes on only while a swap saves something. Fewer than
  // the default also shortens the annealing of a problem in racks.
  swaps: Size? = none,
  // How many partial placements the exact search may look at before it gives up. By default it's
  // only tried on a small problem.
  branches: Size? = none,
  pair_count: Size = 10,
  seed: Int = 0,
  // A valid start is kept unless the whole solution saves at least this much, with its charges.
  min_saving: Amount = 0,
}

// This may be far more than any cost, and so more than a Size holds.
pub type Amount = Int where it >= 0

pub data Solution {
  slots: List<Int>,  // Each item's slot.
  cost: Int,         // With the move charges.
  is_optimal: Bool,  // Whether the exact search showed that nothing is cheaper.
  start_cost: Int?,  // None if there was no start, or it wasn't valid.
  moved: List<Int>,  // The items that have left their starting slots.
  costliest_pairs: List<Pair>,
}

// Finds a cheap placement. It fails only if there's no valid one.
pub fn solve(problem: Problem, options: Options = Options {}) -> Solution fails NoRoom {
  claim if fails no_room {
    no_room.is_right(problem) and every slots: List<Int> { not problem.is_valid(slots) }
  }

  claim if succeeds { describes(result, problem, options.pair_count) }
  claim if problem.is_valid(problem.start) {
    succeeds and (result.slots == problem.start or result.cost < problem.true_cost(problem.start))
  }

  // Any other start is repaired for the least in charges, and the search only lowers that cost.
  claim if succeeds and matching.first_placement(problem) returns repair {
    problem.is_valid(repair)
      and matching.none_pays_less(problem, matching.charges_of(problem, repair))
      and result.cost <= problem.true_cost(repair)
  }

  // Other problems may have a survey, and what that rules out is only tested.
  claim if succeeds and result.is_optimal and (problem.item_count < 6 or problem.slot_count > 16) {
    exact.is_cheapest(problem, result.cost)
  }

  claim if succeeds { is_worth_moving(problem, result.slots, options.min_saving) }
  claim if succeeds { homing.has_no_needless_move(problem, result.slots) }

  solution_of(problem, search.without_limit(problem, settings_of(options)), options)
}

// Finds a cheap placement in which no more than max_moves items end outside their starting slots.
pub fn solve_within(problem: Problem, max_moves: Int, options: Options = Options {}) -> Solution
    fails NoStart | NoRoom | TooFewMoves {
  spec has_start = problem.start.size == problem.item_count
  claim (fails NoStart {}) == not has_start
  claim if fails NoRoom(no_room) {
    no_room.is_right(problem) and every slots: List<Int> { not problem.is_valid(slots) }
  }

  claim if fails TooFewMoves { needed } {
    needed > max_moves and matching.is_fewest_moves(problem, needed)
  }

  claim if succeeds { describes(result, problem, options.pair_count) }
  claim if succeeds {
    problem.true_moves(result.slots) == result.moved.size and result.moved.size <= max_moves
  }

  claim if problem.is_valid(problem.start) and max_moves >= 0 {
    succeeds and (result.slots == problem.start or result.cost < problem.true_cost(problem.start))
  }

  claim if succeeds { is_worth_moving(problem, result.slots, options.min_saving) }
  claim if succeeds { homing.has_no_needless_move(problem, result.slots) }
  claim if succeeds
      and has_start
      and matching.first_placement_within(problem, max_moves) returns repair {
    problem.is_valid(repair)
      and matching.is_best_repair(problem, repair, max_moves)
      and result.cost <= problem.true_cost(repair)
  }

  claim if succeeds and max_moves < problem.item_count and result.is_optimal {
    exact.is_cheapest_within(problem, max_moves, result.cost)
  }

  // A swap can only improve a start that was kept because the solution saved too little.
  claim if succeeds and max_moves < problem.item_count {
    limited_tabu.is_settled(problem, result.slots, max_moves)
      or (options.min_saving > 0 and result.slots == problem.start and not result.is_optimal)
  }

  claim if has_start and max_moves >= problem.item_count and solve(problem, options) returns usual {
    succeeds and result == usual
  }

  if problem.start.size != problem.item_count { fail NoStart {} }
  if max_moves >= problem.item_count { return solve(problem, options) }
  solution_of(problem, search.within_limit(problem, max_moves, settings_of(options)), options)
}

// The steps from the start to any valid placement, in stages. It's safe to stop after each stage.
pub fn steps_to(problem: Problem, slots: [Int]) -> List<Stage> fails NoStart | BadPlacement {
  claim succeeds == (problem.start.size == problem.item_count and problem.is_valid(slots))
  claim if succeeds {
    steps.can_follow(problem, result) and steps.after_stages(problem, result) == slots
  }

  steps.plan(problem, slots)
}

// The placement is valid, and all that the solution says about it is right.
spec fn describes(solution: Solution, problem: Problem, pair_count: Int) -> Bool {
  (slots, start) = (solution.slots, problem.start)
  problem.is_valid(slots)
    and solution.cost == problem.true_cost(slots)
    and pairs.are_costliest(solution.costliest_pairs, problem, slots, pair_count)
    and solution.moved == range_list(0, start.size).filter(item => slots[item] != start[item])
    and if solution.start_cost is some(before) {
      problem.is_valid(start) and before == problem.true_cost(start)
    } else {
      not problem.is_valid(start)
    }
}

// The placement leaves a valid start only to save at least this much.
spec fn is_worth_moving(problem: Problem, slots: [Int], min_saving: Int) -> Bool {
  not problem.is_valid(problem.start)
    or slots == problem.start
    or problem.true_cost(problem.start) - problem.true_cost(slots) >= min_saving
}

fn settings_of(options: Options) -> search.Settings {
  search.Settings { swaps: options.swaps, branches: options.branches, seed: options.seed }
}

fn solution_of(problem: Problem, found: exact.Outcome, options: Options) -> Solution {
  proved require found.best.is_right(problem)
  claim describes(result, problem, options.pair_count)

  spec saving = problem.true_cost(problem.start) - found.best.cost
  claim if problem.is_valid(problem.start) and 0 < saving < options.min_saving {
    result.slots == problem.start and not result.is_optimal
  } else {
    result.slots == found.best.slots and result.is_optimal == found.is_complete
  }

  var best = found.best, is_optimal = found.is_complete
  before = start_cost(problem)

  // With no saving, the search has kept the start itself, and may have shown that it's optimal.
  if before is some(cost) and 0 < cost - best.cost < options.min_saving {
    best = Candidate { slots: problem.start, cost }
    is_optimal = false
  }

  costliest_pairs = pairs.costliest_pairs(problem, best.slots, options.pair_count) catch e {
    panic("the search keeps its placement valid: {e}")
  }

  Solution {
    slots: best.slots,
    cost: best.cost,
    is_optimal,
    start_cost: before,
    moved: moved_items(problem.start, best.slots),
    costliest_pairs,
  }
}

fn start_cost(problem: Problem) -> Int? {
  problem.cost(problem.start) catch _ { return none }
}

fn moved_items(start: [Int], slots: [Int]) -> List<Int> {
  proved require start.size <= slots.size
  claim result == range_list(0, start.size).filter(item => slots[item] != start[item])
  claim result.size == range_list(0, start.size)
    .count(item => problems.entry(slots, item) != problems.entry(start, item))

  var moved = List<Int>()
  for item, slot in start {
    if slots[item] != slot { moved.push(item) }
  }

  moved
}
