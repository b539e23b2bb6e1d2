import random
import ./model { Case, grid, hidden_grid, no_traffic, nugent_12, random_case, shuffled }
import ./plain_tabu
import /test/common/matrices { racks }

test "it finds the published best cost of Nugent's 12 departments" {
  problem = Problem(nugent_12, grid(3, 4))
  expect improve(problem, matching.first_placement(problem), 2000, each(1, 2, 3)).cost == 578
}

test "it puts a shuffled grid back together, with slots to spare" {
  traffic = hidden_grid(4, 4, 7)
  problem = Problem(traffic, grid(5, 5))
  best = improve(problem, matching.first_placement(problem), 3000, 0)
  expect best.cost == traffic.sum(row => row.sum())
}

test "it rotates three items when no two of them may swap" {
  traffic: List<List<Int>> = [[0, 0, 5], [0, 0, 0], [0, 0, 0]]
  problem = Problem(traffic, grid(1, 3), forbidden: [(0, 2), (1, 0), (2, 1)])
  expect improve(problem, [0, 1, 2], 0, 0).slots == [0, 1, 2]
  expect improve(problem, [0, 1, 2], 1000, 0) == Candidate { slots: [1, 2, 0], cost: 5 }
}

test "the result is valid, no swap improves it, and a tie keeps the start" (seed: Int) {
  case = random_case(seed, 8)
  problem = case.problem()
  start = matching.first_placement(problem) catch _ { return }
  best = improve(problem, start, [0, 3, 400][seed.floor_mod(3)], seed)
  expect case.is_valid(best.slots) and best.cost == case.cost(best.slots)
  expect best.slots == start or best.cost < case.cost(start)
  expect not case.has_saving_swap(best.slots)
}

test "the whole search gives the plain one's answer" (seed: Int) {
  problem = random_case(seed, 12).problem()
  start = matching.first_placement(problem) catch _ { return }
  swap_count = [0, 7, 300][seed.floor_mod(3)]
  expect improve(problem, start, swap_count, seed)
    == plain_tabu.improve(problem, start, swap_count, seed)
}

test "so do the last swaps, whatever the plain one's seed" (seed: Int) {
  problem = random_case(seed, 12).problem()
  start = matching.first_placement(problem) catch _ { return }
  expect make_last_swaps(problem, start) == plain_tabu.improve(problem, start, 0, seed)
}

test "so does a search in racks, with charges and a closed rack" {
  var rng = random.new(each(1, 2, 3))
  var case = Case { traffic: no_traffic(60), distances: racks(4, 16) }
  for from in 0..60 { case.traffic[from][rng.below(60)] = rng.below(100) }
  case.start = shuffled(edit rng, 64)[..60]
  case.move_charges = case.start.map(_ => rng.below(2) * rng.below(300))
  case.forbidden = List.filled_by(16, slot => (0, slot))
  problem = case.problem()
  expect RackTable.if_quicker(problem) is not none
  start = matching.first_placement(problem)
  expect improve(problem, start, 700, 0) == plain_tabu.improve(problem, start, 700, 0)
}
