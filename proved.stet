// Rules that no claim on a single call can state.
import ./closepairs { Options, Problem, Solution, solve, solve_within }
import ./src/swaps { Swap, SwapTable }

// A function that takes a test is only proved for the tests that it's given. A table has only so
// many swaps, so any test of them amounts to a list of those that pass, and this covers every list.
pub fn best_swap_among(table: SwapTable, passing: [Swap]) -> Swap? {
  claim if result is some(best) { table.offers(best) and passing.has(best) }
  claim every swap in passing {
    if table.offers(swap) { result is some(best) and swap.saving <= best.saving }
  }

  table.best_swap_where(swap => passing.has(swap))
}

// Given the solution with no least saving, this is the solution with one.
spec fn follows_from(given: Solution, usual: Solution, problem: Problem, min_saving: Int) -> Bool {
  if usual.start_cost is some(before)
      and usual.slots != problem.start
      and before - usual.cost < min_saving {
    given.slots == problem.start
      and given.cost == before
      and given.moved.is_empty()
      and not given.is_optimal
  } else {
    given == usual
  }
}

pub proof fn min_saving_changes_only_trifles(problem: Problem, options: Options) {
  claim if solve(problem, Options { ..options, min_saving: 0 }) returns usual
      and solve(problem, options) returns given {
    follows_from(given, usual, problem, options.min_saving)
  }

  // Without comparing the two solutions part by part, the proof is slow.
  if solve(problem, Options { ..options, min_saving: 0 }) returns usual
      and solve(problem, options) returns given {
    prove given.slots == usual.slots or given.slots == problem.start
    prove if given.slots == problem.start { given.moved.is_empty() }
    prove if given.slots == usual.slots { given == usual }
  }
}

pub proof fn min_saving_changes_only_trifles_within(
  problem: Problem,
  max_moves: Int,
  options: Options,
) {
  claim if solve_within(problem, max_moves, Options { ..options, min_saving: 0 }) returns usual
      and solve_within(problem, max_moves, options) returns given {
    follows_from(given, usual, problem, options.min_saving)
  }

  // A higher limit gives what solve does. Otherwise, the two solutions are compared part by part.
  if max_moves < problem.item_count
      and solve_within(problem, max_moves, Options { ..options, min_saving: 0 }) returns usual
      and solve_within(problem, max_moves, options) returns given {
    prove given.slots == usual.slots or given.slots == problem.start
    if given.slots == usual.slots {
      prove given.costliest_pairs == usual.costliest_pairs
      prove given.is_optimal == usual.is_optimal
      prove given == usual
    }

    // Without this and the step before it, the proof is slow.
    prove follows_from(given, usual, problem, options.min_saving)
  }
}
