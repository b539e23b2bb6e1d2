// Solves problems of a realistic size, and checks each answer against the spec's own words.
import closepairs { Options, Problem, SwapTable, solve, solve_within }
import random
import /test/common/checks { verify }
import /test/common/matrices { matrix, racks }

// Both traffic and distance differ by direction, and the largest cost is close to the limit.
fn try_size(items: Int, slots: Int, partners: Int) {
  var rng = random.new(items)
  traffic = matrix(items, (_, _) => {
    if rng.below(items) < partners { rng.below(1_000_000) } else { 0 }
  })

  longest = 1_900_000_000_000_000_000 / traffic.sum(row => row.sum())
  distances = matrix(slots, (_, _) => rng.below(longest))
  start = List.filled_by(items, item => item)
  charges = List.filled_by(items, _ => rng.below(longest * 1000))
  forbidden = List
    .filled_by(items * slots / 4, _ => (rng.below(items), rng.below(slots)))
    .filter(((item, slot)) => item != slot)
  problem = Problem(traffic, distances, forbidden, start, charges)

  options = Options { swaps: 1000 }
  (free, limited) = (solve(problem, options), solve_within(problem, items / 4, options))
  for solution in [free, limited] {
    placed = solution.slots
    verify(placed.size == items and Set.of(placed).size == items, "each item has its own slot")
    verify(forbidden.all(((item, slot)) => placed[item] != slot), "no slot is forbidden")
    var cost = 0
    for from, row in traffic {
      if placed[from] != start[from] { cost += charges[from] }
      for to, amount in row { cost += amount * distances[placed[from]][placed[to]] }
    }

    verify(solution.cost == cost, "the cost is right")
    verify(solution.start_cost is some(before) and cost < before, "it beats the start")
  }

  saving = problem.cost(start) - free.cost
  verify(solve(problem, Options { ..options, min_saving: saving }) == free, "that saves enough")
  kept = solve(problem, Options { ..options, min_saving: saving + 1 })
  verify(kept.slots == start and kept.cost == free.start_cost, "too small a saving moves nothing")

  best_swap = SwapTable(problem, free.slots).best_swap()
  verify(best_swap is some(swap) and swap.saving <= 0, "no swap helps")
  verify(start.count(item => limited.slots[item] != item) <= items / 4, "the limit is kept")
}

// Slots are in pairs, and so are items, but in each group of four the two pairs are crossed. The
// later groups are busier, so 50 moves are best spent on the last 25.
fn uncross_the_busiest() {
  traffic = matrix(1000, (from, to) => {
    if from % 2 == 0 and to == from + 1 { from / 2 + 1 } else { 0 }
  })

  start = List.filled_by(1000, item => item + [0, 1, -1, 0][item % 4])
  problem = Problem(traffic, racks(500, 2), start: start)
  solution = solve_within(problem, 50)
  verify(solution.start_cost == 1_252_500 and solution.cost == 1_038_525, "it saves the most")
  verify(solution.moved.size == 50 and solution.moved.all(item => item >= 900), "the busiest move")

  kept = solve_within(problem, 50, Options { min_saving: 1_252_500 - 1_038_525 + 1 })
  verify(kept.slots == start and kept.cost == 1_252_500, "too small a saving moves nothing")
}

fn main() {
  try_size(10, 11, partners: 10)
  try_size(300, 300, partners: 300)
  try_size(1000, 1200, partners: 5)
  uncross_the_busiest()
}
