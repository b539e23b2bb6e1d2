// Runs the searches one after another, each from the best placement so far.
import ./annealing
import ./budgets
import ./candidate { Candidate }
import ./exact { Outcome }
import ./homing
import ./limited_tabu
import ./matching { NoRoom, TooFewMoves }
import ./problem { Problem }
import ./survey
import ./tabu

// The caller's options that can change what's found.
pub data Settings { swaps: Size?, branches: Size?, seed: Int }

// Swapping goes first, since a good placement lets the exact search rule out more.
pub fn without_limit(problem: Problem, settings: Settings) -> Outcome fails NoRoom {
  claim if succeeds { result.best.is_right(problem) }
  claim if fails no_room { no_room.is_right(problem) }
  claim if succeeds and result.is_complete and not survey.suits(problem) {
    exact.is_cheapest(problem, result.best.cost)
  }

  claim if problem.is_valid(problem.start) {
    succeeds and result.best.keeps_or_beats(problem, problem.start)
  }

  claim if succeeds and matching.first_placement(problem) returns repair {
    result.best.keeps_or_beats(problem, repair)
  }

  first = matching.first_placement(problem)
  swap_count = settings.swaps else budgets.default_swaps(problem)
  branches = settings.branches else budgets.default_branches(problem)

  // A small problem's best placement usually turns up early, and then no more swaps can change it.
  head_start = tabu.head_start(problem, swap_count)
  if head_start > 0 and branches > 0 and survey.suits(problem) {
    early = tabu.improve(problem, first, head_start, settings.seed)
    if exact.confirms(problem, early, branches) {
      return Outcome { best: early, is_complete: true }
    }
  }

  swapped = tabu.improve(problem, first, swap_count, settings.seed)
  good = annealing.improve(
    problem,
    swapped,
    budgets.annealing_work(problem, settings.swaps),
    settings.seed,
  )
  outcome = exact.search(problem, good, branches)
  if outcome.is_complete or outcome.best.cost == good.cost { return outcome }

  // The exact search found something better and then gave up, so a swap may still improve that.
  Outcome { best: tabu.make_last_swaps(problem, outcome.best.slots), is_complete: false }
}

pub fn within_limit(problem: Problem, max_moves: Int, settings: Settings) -> Outcome
    fails NoRoom | TooFewMoves {
  proved require problem.start.size == problem.item_count, max_moves < problem.item_count
  claim if fails NoRoom(no_room) { no_room.is_right(problem) }
  claim if fails TooFewMoves { needed } {
    needed > max_moves and matching.is_fewest_moves(problem, needed)
  }

  claim if succeeds {
    result.best.is_right(problem)
      and problem.true_moves(result.best.slots) <= max_moves
      and limited_tabu.is_settled(problem, result.best.slots, max_moves)
  }

  claim if succeeds and result.is_complete {
    exact.is_cheapest_within(problem, max_moves, result.best.cost)
  }

  claim if problem.is_valid(problem.start) and max_moves >= 0 {
    succeeds and result.best.keeps_or_beats(problem, problem.start)
  }

  claim if succeeds and matching.first_placement_within(problem, max_moves) returns repair {
    result.best.keeps_or_beats(problem, repair)
  }

  var first = matching.first_placement_within(problem, max_moves)
  swap_count = settings.swaps else budgets.default_swaps(problem)
  branches = settings.branches else budgets.default_branches_within(problem)

  // If the usual search happens to fit, the limit shouldn't make the solution any worse.
  usual = tabu.improve(problem, first, swap_count, settings.seed)
  if problem.count_moves(usual.slots) <= max_moves { first = usual.slots }

  var good = limited_tabu.improve(problem, first, max_moves, swap_count, settings.seed)

  // The same goes for what solve would go on to make of it.
  annealed = annealing.improve(
    problem,
    usual,
    budgets.annealing_work(problem, settings.swaps),
    settings.seed,
  )
  free = tidied(problem, annealed, none)
  if free.cost < good.cost and problem.count_moves(free.slots) <= max_moves {
    good = limited_tabu.make_last_swaps(problem, free.slots, max_moves)
  }

  outcome = exact.search_within(problem, good, max_moves, branches)
  if outcome.is_complete or outcome.best.cost == good.cost { return outcome }

  // The exact search found something better and then gave up, so a swap may still improve that.
  Outcome {
    best: limited_tabu.make_last_swaps(problem, outcome.best.slots, max_moves),
    is_complete: false,
  }
}

// Takes back the moves that save nothing. That may let another swap save something, or make room
// for one within the limit, so the two take turns.
pub fn tidied(problem: Problem, found: Candidate, max_moves: Size?) -> Candidate {
  proved require found.is_right(problem)
  proved require is_settled_within(problem, found.slots, max_moves)
  claim result.is_right(problem) and result.cost <= found.cost
  claim if found.slots == problem.start { result.slots == problem.start }
  claim is_settled_within(problem, result.slots, max_moves)
  claim homing.has_no_needless_move(problem, result.slots)

  var best = copy found
  loop {
    slots = homing.bring_home(problem, best).slots
    if slots == best.slots { return best }
    best = if max_moves is some(most) {
      limited_tabu.make_last_swaps(problem, slots, most)
    } else {
      tabu.make_last_swaps(problem, slots)
    }
  }
}

// If there's a limit, the placement keeps to it, and no swap within it saves anything.
pub spec fn is_settled_within(problem: Problem, slots: [Int], max_moves: Size?) -> Bool {
  most = max_moves else return true
  problem.true_moves(slots) <= most and limited_tabu.is_settled(problem, slots, most)
}
