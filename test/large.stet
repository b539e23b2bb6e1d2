// Solves problems of a realistic size, and checks each answer against the spec's own words.
import closepairs { Options, Problem, SwapTable, solve }
import random

data Wrong { what: Text }

fn verify(holds: Bool, what: Str) {
  if not holds { fail Wrong { what } }
}

// Both traffic and distance differ by direction, and the largest cost is close to the limit.
fn try_size(items: Int, slots: Int, partners: Int) {
  var rng = random.new(items)
  traffic = List.filled_by(items, _ => List.filled_by(items, _ => {
    if rng.below(items) < partners { rng.below(1_000_000) } else { 0 }
  }))

  longest = 1_900_000_000_000_000_000 / traffic.sum(row => row.sum())
  distances = List.filled_by(slots, _ => List.filled_by(slots, _ => rng.below(longest)))
  start = List.filled_by(items, item => item)
  charges = List.filled_by(items, _ => rng.below(longest * 1000))
  forbidden = List
    .filled_by(items * slots / 4, _ => (rng.below(items), rng.below(slots)))
    .filter(((item, slot)) => item != slot)
  problem = Problem(traffic, distances, forbidden, start, charges)

  solution = solve(problem, Options { swaps: 1000 })
  placed = solution.slots
  verify(placed.size == items and Set.of(placed).size == items, "each item has its own slot")
  verify(forbidden.all(((item, slot)) => placed[item] != slot), "no slot is forbidden")
  var cost = 0
  for from, row in traffic {
    if placed[from] != start[from] { cost += charges[from] }
    for to, amount in row { cost += amount * distances[placed[from]][placed[to]] }
  }

  verify(solution.cost == cost, "the cost is right")
  verify(solution.start_cost is some(before) and cost < before, "it beats the start")
  verify(SwapTable(problem, placed).best_swap() is some(swap) and swap.saving <= 0, "no swap helps")
}

fn main() {
  try_size(10, 11, partners: 10)
  try_size(300, 300, partners: 300)
  try_size(1000, 1200, partners: 5)
}
