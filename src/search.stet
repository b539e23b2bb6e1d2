// Runs the searches one after another, each from the best placement so far. Swapping goes first,
// since a good placement lets the exact search rule out more.
import ./annealing
import ./budgets
import ./candidate { Candidate }
import ./exact { Outcome }
import ./homing
import ./limited_tabu
import ./matching { NoRoom, TooFewMoves }
import ./problem { Problem }
import ./survey
import ./tabu

// The caller's options that can change what's found.
pub data Settings { swaps: Size?, branches: Size?, seed: Int }

pub fn without_limit(problem: Problem, settings: Settings) -> Outcome fails NoRoom {
  claim if fails no_room { no_room.is_right(problem) }
  claim if succeeds { is_finished(problem, result.best, none) }
  claim if succeeds and result.is_complete and not survey.suits(problem) {
    exact.is_cheapest(problem, result.best.cost)
  }

  claim if problem.is_valid(problem.start) {
    succeeds and result.best.keeps_or_beats(problem, problem.start)
  }

  claim if succeeds and matching.first_placement(problem) returns repair {
    result.best.cost <= problem.true_cost(repair)
  }

  first = matching.first_placement(problem)
  swap_count = settings.swaps else budgets.default_swaps(problem)
  branches = settings.branches else budgets.default_branches(problem)

  // A small problem's best placement usually turns up early, and then no more swaps can change it.
  head_start = tabu.head_start(problem, swap_count)
  if head_start > 0 and branches > 0 and survey.suits(problem) {
    early = tabu.improve(problem, first, head_start, settings.seed)
    if exact.confirms(problem, early, branches) {
      return Outcome { best: tidied(problem, early, none), is_complete: true }
    }
  }

  (_, annealed) = swap_and_anneal(problem, first, swap_count, settings)
  finish(problem, annealed, exact.search(problem, annealed, branches), none)
}

pub fn within_limit(problem: Problem, max_moves: Int, settings: Settings) -> Outcome
    fails NoRoom | TooFewMoves {
  proved require problem.start.size == problem.item_count, max_moves < problem.item_count
  claim if fails NoRoom(no_room) { no_room.is_right(problem) }
  claim if fails TooFewMoves { needed } {
    needed > max_moves and matching.is_fewest_moves(problem, needed)
  }

  claim if succeeds {
    max_moves >= 0 and is_finished(problem, result.best, max_moves)
  }

  claim if succeeds and result.is_complete {
    exact.is_cheapest_within(problem, max_moves, result.best.cost)
  }

  claim if problem.is_valid(problem.start) and max_moves >= 0 {
    succeeds and result.best.keeps_or_beats(problem, problem.start)
  }

  claim if succeeds and matching.first_placement_within(problem, max_moves) returns repair {
    result.best.cost <= problem.true_cost(repair)
  }

  first = matching.first_placement_within(problem, max_moves)
  swapped = swap_within(problem, first, max_moves, settings)
  branches = settings.branches else budgets.default_branches_within(problem)
  finish(problem, swapped, exact.search_within(problem, swapped, max_moves, branches), max_moves)
}

// Returns the tabu search's placement, and what annealing makes of that. Neither heeds any limit.
fn swap_and_anneal(
  problem: Problem,
  first: [Int],
  swap_count: Size,
  settings: Settings,
) -> (Candidate, Candidate) {
  proved require problem.is_valid(first)
  claim result.0.keeps_or_beats(problem, first) and result.1.keeps_or_beats(problem, first)

  swapped = tabu.improve(problem, first, swap_count, settings.seed)
  work = budgets.annealing_work(problem, settings.swaps)
  annealed = annealing.improve(problem, swapped, work, settings.seed)
  (swapped, annealed)
}

// If a search with no limit happens to fit, the limit shouldn't make the solution any worse. So
// this tries that first, and uses either of its placements that fits.
fn swap_within(problem: Problem, first: [Int], max_moves: Size, settings: Settings) -> Candidate {
  proved require problem.start.size == problem.item_count
  proved require problem.is_valid(first), problem.true_moves(first) <= max_moves
  claim result.keeps_or_beats(problem, first)
  claim is_settled_within(problem, result.slots, max_moves)

  swap_count = settings.swaps else budgets.default_swaps(problem)
  (swapped, annealed) = swap_and_anneal(problem, first, swap_count, settings)
  from = if problem.count_moves(swapped.slots) <= max_moves { swapped.slots[..] } else { first }
  limited = limited_tabu.improve(problem, from, max_moves, swap_count, settings.seed)
  unlimited = tidied(problem, annealed, none)
  if unlimited.cost < limited.cost and problem.count_moves(unlimited.slots) <= max_moves {
    limited_tabu.make_last_swaps(problem, unlimited.slots, max_moves)
  } else {
    limited
  }
}

// Ends a search, from what the exact search was given and what it made of that.
fn finish(problem: Problem, given: Candidate, outcome: Outcome, max_moves: Size?) -> Outcome {
  proved require given.is_right(problem), is_settled_within(problem, given.slots, max_moves)
  proved require outcome.best.keeps_or_beats(problem, given.slots)
  proved require is_within(problem, outcome.best.slots, max_moves)
  proved require if outcome.is_complete and max_moves is some(most) {
    exact.is_cheapest_within(problem, most, outcome.best.cost)
  }

  claim is_finished(problem, result.best, max_moves)
  claim result.best.cost <= outcome.best.cost and result.is_complete == outcome.is_complete
  claim if given.slots == problem.start { result.best.keeps_or_beats(problem, problem.start) }

  best = if outcome.is_complete or outcome.best.cost == given.cost {
    tidied(problem, outcome.best, max_moves)
  } else {
    // The exact search found something better and then gave up, so a swap may still improve that.
    tidied(problem, make_last_swaps(problem, outcome.best.slots, max_moves), max_moves)
  }

  Outcome { best, is_complete: outcome.is_complete }
}

// Takes back the moves that save nothing. That may let another swap save something, or make room
// for one within the limit, so the two take turns.
fn tidied(problem: Problem, found: Candidate, max_moves: Size?) -> Candidate {
  proved require found.is_right(problem), is_settled_within(problem, found.slots, max_moves)
  claim is_finished(problem, result, max_moves) and result.cost <= found.cost
  claim if found.slots == problem.start { result.slots == problem.start }

  var best = copy found
  loop {
    slots = homing.bring_home(problem, best).slots
    if slots == best.slots { return best }
    best = make_last_swaps(problem, slots, max_moves)
  }
}

fn make_last_swaps(problem: Problem, slots: [Int], max_moves: Size?) -> Candidate {
  proved require problem.is_valid(slots), is_within(problem, slots, max_moves)
  claim result.keeps_or_beats(problem, slots)
  claim is_settled_within(problem, result.slots, max_moves)

  most = max_moves else return tabu.make_last_swaps(problem, slots)
  limited_tabu.make_last_swaps(problem, slots, most)
}

// What holds of the placement that a search ends with.
pub spec fn is_finished(problem: Problem, best: Candidate, max_moves: Int?) -> Bool {
  best.is_right(problem)
    and is_settled_within(problem, best.slots, max_moves)
    and homing.has_no_needless_move(problem, best.slots)
}

// If there's a limit, there's a start to count moves from, and the placement keeps to the limit.
spec fn is_within(problem: Problem, slots: [Int], max_moves: Int?) -> Bool {
  most = max_moves else return true
  problem.start.size == problem.item_count and problem.true_moves(slots) <= most
}

// The same, and no swap within that limit saves anything.
spec fn is_settled_within(problem: Problem, slots: [Int], max_moves: Int?) -> Bool {
  most = max_moves else return true
  is_within(problem, slots, max_moves) and limited_tabu.is_settled(problem, slots, most)
}
