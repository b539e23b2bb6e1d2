// How much work each search does, unless the caller says otherwise. Work is counted and not timed,
// so that the machine can't change a solution.
import ./problem { Problem }
import ./scans

// The tabu search gets plenty of swaps for a small problem, and a fixed amount of work for a large
// one. That's counted in rows of its table, each of which has a cell for each slot.
const swaps_per_pair = 100
const most_cells = 600_000_000
const least_rows_per_swap = 20
const reads_per_update = 10  // Reading this many rows takes as long as updating one.

pub fn default_swaps(problem: Problem) -> Size {
  items = problem.item_count
  if items == 0 { return 0 }
  busy_pairs = scans.for_each_row(items, item => scans.count_busy(problem.traffic[item])).sum()

  // A swap reads every row, and updates one for each partner of its two items. Each busy pair gives
  // two items a partner.
  updated_rows = min(2 * (2 * busy_pairs) / items, items)
  rows_per_swap = least_rows_per_swap + items / reads_per_update + updated_rows
  min(swaps_per_pair * items * items, most_cells / (rows_per_swap * max(problem.slot_count, 1)))
}

// The annealing gets plenty for a small problem, and about a second's worth for a large one.
const annealing_work_per_pair = 10_000
const most_annealing_work = 250_000_000

// Asking for fewer swaps than usual cuts the work by the same share.
pub fn annealing_work(problem: Problem, swap_count: Size?) -> Size {
  full = min(annealing_work_per_pair * problem.item_count.pow(2), most_annealing_work)
  asked = swap_count else return full
  usual = default_swaps(problem)
  if asked >= usual { full } else { full * asked / usual }
}

// The exact search gets a fixed number of steps, unless those would hardly ever let it finish.
const exact_steps = 3_000_000_000
const most_exact_items = 16

// With this many slots, the distances no longer fit in the cache, and each step takes longer.
const slots_to_fill_cache = 2000

// A branch takes about (items + 3)² × slots steps, and a core makes a few billion in a second.
spec fn takes_only_seconds(problem: Problem, branches: Int) -> Bool {
  size = problem.item_count + 3
  branches * (size * size * problem.slot_count) <= 15_000_000_000
}

pub fn default_branches(problem: Problem) -> Size {
  claim takes_only_seconds(problem, result)

  if problem.item_count > most_exact_items { return 0 }
  steps_per_branch = (problem.item_count + 3).pow(2) * max(problem.slot_count, 1)
  exact_steps / steps_per_branch / (1 + problem.slot_count / slots_to_fill_cache)
}

// Under a limit on moves, a problem with few slots gets several times the branches. That's enough
// to finish unless nearly all placements cost the same.
const few_slots = 12
const few_slots_factor = 4

pub fn default_branches_within(problem: Problem) -> Size {
  claim takes_only_seconds(problem, result)

  default_branches(problem) * if problem.slot_count <= few_slots { few_slots_factor } else { 1 }
}
