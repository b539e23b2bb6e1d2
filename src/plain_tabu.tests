// The tabu search in its plain form, on the proved SwapTable. The real one has to make the same
// swaps, whichever table it uses.
import random
import ./candidate { Candidate }
import ./matching
import ./problem { Problem }
import ./swaps { Swap, SwapTable }

pub fn improve(problem: Problem, start: [Int], swap_count: Size, seed: Int) -> Candidate {
  var rng = random.new(seed)
  round_size = 10 * problem.item_count
  var best = run_round(problem, start, min(swap_count, round_size), edit rng)
  if problem.item_count == 0 { return best }
  for done in round_size..swap_count by round_size {
    move_count = 1 + rng.below(1 + rng.below(2 * problem.item_count))
    shaken = matching.shaken(problem, best.slots, move_count, edit rng)
    found = run_round(problem, shaken, min(swap_count - done, round_size), edit rng)
    if found.cost < best.cost { best = found }
  }

  best
}

pub fn run_round(
  problem: Problem,
  start: [Int],
  swap_count: Int,
  edit rng: random.Rng,
) -> Candidate {
  var table = SwapTable(problem, start) catch e { panic("the start is valid: {e}") }
  var best = Candidate { slots: start, cost: table.cost }
  var banned_until = List.filled(problem.item_count, List.filled(problem.slot_count, 0))
  var step = 0
  loop {
    record = table.cost - best.cost
    swap = table.best_swap_where(swap => {
      swap.saving > record or (step < swap_count and not is_banned(table, banned_until, swap, step))
    }) else return best

    banned_until[swap.item][table.slots()[swap.item]] = step + ban_length(problem, edit rng)
    if table.item_in(swap.slot) is some(other) {
      banned_until[other][swap.slot] = step + ban_length(problem, edit rng)
    }

    table.swap(swap.item, swap.slot) catch e { panic("the swap is permitted: {e}") }
    if table.cost < best.cost { best = Candidate { slots: table.slots(), cost: table.cost } }
    step += 1
  }
}

fn is_banned(table: SwapTable, banned_until: [List<Int>], swap: Swap, step: Int) -> Bool {
  if step >= banned_until[swap.item][swap.slot] { return false }
  other = table.item_in(swap.slot) else return true
  step < banned_until[other][table.slots()[swap.item]]
}

fn ban_length(problem: Problem, edit rng: random.Rng) -> Int {
  2 + rng.below(1 + rng.below(1 + rng.below(8 * problem.item_count)))
}
