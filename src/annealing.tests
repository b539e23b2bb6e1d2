import ./matching
import ./model { case_in_racks, grid, hidden_grid }
import /test/common/matrices { matrix, racks }

test "it joins up a pipeline that swapping leaves in pieces" {
  traffic = matrix(17, (from, to) => 100 * Int(to == from + 1))
  problem = Problem(traffic, racks(4, 40))
  stuck = tabu.improve(problem, List.filled_by(17, item => item / 6 * 40 + item), 170, 0)
  expect stuck.cost == 3400 and improve(problem, stuck, 200_000, each(0, 1)).cost == 1600
}

test "a close group moves as one, even when it's too cold for any loss" {
  // There are two groups of four, and just a little traffic from item 0 to item 4.
  var traffic = matrix(8, (from, to) => 1000 * Int(from / 4 == to / 4))
  traffic[0][4] = 1
  problem = Problem(traffic, racks(2, 10))
  site = Site.try_new(problem) else panic("it's in racks")
  var run = Run {
    site,
    table: AnnealingTable(site, [0, 1, 2, 3, 10, 11, 12, 13]),
    rng: random.new(0),
  }

  for _ in 0..1000 { run.try_swap(0.01) }
  expect run.table.saved == 0
  for _ in 0..100 { run.try_group(0.01, Int.max_value()) }
  expect run.table.saved == 9
}

test "it leaves a problem that isn't in racks alone" {
  problem = Problem(hidden_grid(3, 3, 1), grid(3, 3))
  start = candidate.priced(problem, matching.first_placement(problem))
  expect improve(problem, start, 100_000, 0) == start
}

test "the result is the start, or else it's valid, cheaper and no swap improves it" (seed: Int) {
  case = case_in_racks(seed, 12)
  problem = case.problem()
  start = candidate.priced(problem, matching.first_placement(problem) catch _ { return })
  work = [1, 500, 10_000][seed.floor_mod(3)]
  best = improve(problem, start, work, seed)
  expect improve(problem, start, work, seed) == best
  if best == start { return }
  expect case.is_valid(best.slots) and best.cost == case.cost(best.slots) and best.cost < start.cost
  expect not case.has_saving_swap(best.slots)
}
