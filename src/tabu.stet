// Iterated tabu search. Each round keeps making the best swap, even at a loss, but may not undo a
// recent one. The next round starts from a shaken copy of the best placement so far.
import random
import ./matching
import ./problem { Problem }
import ./swaps { Swap, SwapTable }

// Building a round's table takes as long as one swap for each item, so a round makes many more.
const round_swaps_per_item = 10

pub data Candidate { slots: List<Int>, cost: Int }

// The candidate is valid and has the right cost, and is either the start or cheaper than it.
pub spec fn Candidate.keeps_or_beats(self, problem: Problem, start: [Int]) -> Bool {
  problem.is_valid(@slots)
    and @cost == problem.true_cost(@slots)
    and (@slots == start or @cost < problem.true_cost(start))
}

// Searches from a valid placement for about swap_count swaps, and then for as long as each swap
// gives a new best. So no single swap improves the result.
pub fn improve(problem: Problem, start: [Int], swap_count: Size, seed: Int) -> Candidate {
  claim result.keeps_or_beats(problem, start)

  var rng = random.new(seed)
  round_size = round_swaps_per_item * problem.item_count
  var best = run_round(problem, start, min(swap_count, round_size), edit rng)
  if problem.item_count == 0 { return best }
  for done in round_size..swap_count by round_size {
    shaken = matching.shaken(problem, best.slots, shake_size(problem, edit rng), edit rng)
    found = run_round(problem, shaken, min(swap_count - done, round_size), edit rng)
    if found.cost < best.cost { best = found }
  }

  best
}

fn run_round(problem: Problem, start: [Int], swap_count: Int, edit rng: random.Rng) -> Candidate {
  claim result.keeps_or_beats(problem, start)

  var table = SwapTable(problem, start) catch e {
    panic("a round starts from a valid placement: {e}")
  }

  var best = Candidate { slots: start, cost: table.cost }

  // The step at which each item may go back to each slot.
  var banned_until = List.filled(problem.item_count, List.filled(problem.slot_count, 0))
  var step = 0
  loop {
    // The table may wander to worse placements, but the best is never worse than the start.
    invariant best.keeps_or_beats(problem, start)

    // A swap that saves more than this gives a new best, and is always allowed.
    record = table.cost - best.cost
    swap = table.best_swap_where(swap => {
      swap.saving > record or (step < swap_count and not is_banned(table, banned_until, swap, step))
    }) else return best

    banned_until[swap.item][table.slots()[swap.item]] = step + ban_length(problem, edit rng)
    if table.item_in(swap.slot) is some(other) {
      banned_until[other][swap.slot] = step + ban_length(problem, edit rng)
    }

    table.swap(swap.item, swap.slot) catch e { panic("the table offers only permitted swaps: {e}") }
    if table.cost < best.cost { best = Candidate { slots: table.slots(), cost: table.cost } }
    step += 1
  }
}

// A swap is banned if each item in it would go back to a slot that it has just left.
fn is_banned(table: SwapTable, banned_until: [List<Int>], swap: Swap, step: Int) -> Bool {
  if step >= banned_until[swap.item][swap.slot] { return false }
  other = table.item_in(swap.slot) else return true
  step < banned_until[other][table.slots()[swap.item]]
}

// Bans vary in length, which keeps the search from going around in a fixed circle. Most are short.
fn ban_length(problem: Problem, edit rng: random.Rng) -> Int {
  2 + rng.below(1 + rng.below(1 + rng.below(8 * problem.item_count)))
}

// Most shakes are gentle, but a layout that's folded or twisted only comes right by starting over.
fn shake_size(problem: Problem, edit rng: random.Rng) -> Int {
  1 + rng.below(1 + rng.below(2 * problem.item_count))
}
