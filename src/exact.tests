import random
import ./matching
import ./model {
  Case, dense_case, floors, grid, nugent_12, random_case, random_case_up_to, shuffled,
}
import ./tabu
import /test/common/matrices { racks }

// Starts from a placement that's merely valid, so that the search has to find the best by itself.
fn search_unaided(case: Case, max_branches: Size) -> Outcome {
  problem = case.problem()
  slots = matching.first_placement(problem)
  search(problem, Candidate { slots, cost: case.cost(slots) }, max_branches)
}

test "it confirms the published best cost of Nugent's 12 departments" {
  set_time_limit(120s)
  outcome = search_unaided(Case { traffic: nugent_12, distances: grid(3, 4) }, 100_000)
  expect outcome.is_complete and outcome.best.cost == 578
}

test "it says when it has run out of branches" {
  case = Case { traffic: nugent_12, distances: grid(3, 4) }
  outcome = search_unaided(case, each(0, 1, 50))
  expect not outcome.is_complete
  expect case.is_valid(outcome.best.slots) and outcome.best.cost == case.cost(outcome.best.slots)
}

fn expect_cheapest(case: Case) {
  least = case.valid_placements().map(slots => case.cost(slots)).min() else return
  for max_branches in [1, 4, 10, 10_000] {
    outcome = search_unaided(case, max_branches)
    expect case.is_valid(outcome.best.slots) and outcome.best.cost == case.cost(outcome.best.slots)
    if max_branches == 10_000 { expect outcome.is_complete }
    if outcome.is_complete { expect outcome.best.cost == least }
  }
}

test "a complete search finds the cheapest of all placements" (seed: Int) {
  expect_cheapest(random_case(seed, 6))
}

test "skipping interchangeable slots loses nothing" (seed: Int) {
  var case = random_case(seed, 6), rng = random.new(seed)
  size = rng.between(2, 3)
  case.distances = racks(case.distances.size.ceil_div(size), size)
  if case.distances.size > 0 and rng.chance(0.5) {
    case.distances[rng.below(case.distances.size)][rng.below(case.distances.size)] += 20
  }

  expect_cheapest(case)
}

test "racks don't need every order of the racks or their slots to be tried" {
  expect search_unaided(Case { traffic: nugent_12, distances: racks(8, 4) }, 20_000).is_complete
}

// The outcome and the branches that were left, with a survey or by exploring every branch in order.
fn finish(problem: Problem, best: Candidate, max_branches: Size, surveys: Bool) -> (Outcome, Size) {
  var state = Search(problem, Twins(problem).earlier(), best, max_branches)
  state.explore(root(problem, if surveys and state.survey is not none { Route {} } else { none }))
  (state.outcome, state.branches_left)
}

fn expect_same_with_survey(case: Case, swap_count: Size, max_branches: Size) {
  problem = case.problem()
  slots = matching.first_placement(problem) catch _ { return }
  best = if swap_count == 0 {
    Candidate { slots, cost: case.cost(slots) }
  } else {
    tabu.improve(problem, slots, swap_count, 0)
  }

  expect finish(problem, best, max_branches, true) == finish(problem, best, max_branches, false)
}

test "a survey changes neither the outcome nor the number of branches" (seed: Int) {
  var rng = random.new(seed)
  var case = random_case_up_to(seed, 10, [1, 9, 500, 5_000_000][rng.below(4)])
  if rng.chance(0.2) {
    case.distances = racks(5, 2)[..case.distances.size].map(row => copy row[..case.distances.size])
  }

  expect_same_with_survey(case, [0, 50][rng.below(2)], [rng.below(300), 3000][rng.below(2)])
}

test "a survey counts a search that takes its workers several turns" {
  set_time_limit(120s)
  expect_same_with_survey(
    Case { traffic: nugent_12, distances: grid(3, 4) },
    2000,
    each(9000, 100_000),
  )
}

test "a survey works at every width" {
  set_time_limit(120s)
  var rng = random.new(3)
  (items, rooms) = each((16, 8), (7, 8), (13, 7), (11, 6))
  traffic = List.filled_by(
    items,
    _ => List.filled_by(items, _ => rng.below(2) * rng.below(4) * rng.below(2) * rng.below(90)),
  )
  expect_same_with_survey(Case { traffic, distances: floors(2, rooms) }, 300, 2000)
}

test "a survey confirms the best with exactly the branches that exploring needs" (seed: Int) {
  items = 6 + seed.floor_mod(3)
  case = dense_case(seed, items, items + seed.floor_mod(2))
  problem = case.problem()
  best = search_unaided(case, 100_000).best
  needed = 100_000 - finish(problem, best, 100_000, false).1
  expect confirms(problem, best, needed) and search(problem, best, needed).is_complete
  expect not confirms(problem, best, needed - 1)
  expect not search(problem, best, needed - 1).is_complete

  // Nor does it confirm a cost that's only just too high.
  expect not confirms(problem, Candidate { ..best, cost: best.cost + 1 }, 100_000)
}

test "within a limit, a complete search finds the cheapest, even in racks" (seed: Int) {
  var case = random_case_up_to(seed, 6, 9), rng = random.new(seed)
  if rng.chance(0.6) {
    size = rng.between(2, 3)
    case.distances = racks(case.distances.size.ceil_div(size), size)
  }

  if case.start.is_empty() {
    case.start = shuffled(edit rng, case.distances.size)[..case.traffic.size]
  }

  (problem, all) = (case.problem(), case.valid_placements())
  for limit in 0..=case.traffic.size {
    least = all.filter(slots => case.moves(slots) <= limit).map(slots => case.cost(slots)).min()
      else continue

    slots = matching.first_placement_within(problem, limit)
    for max_branches in [1, 4, 10, 10_000] {
      first = Candidate { slots, cost: case.cost(slots) }
      Outcome { best, is_complete } = search_within(problem, first, limit, max_branches)
      expect case.is_valid(best.slots) and best.cost == case.cost(best.slots)
      expect case.moves(best.slots) <= limit
      if max_branches == 10_000 { expect is_complete }
      if is_complete { expect best.cost == least }
    }
  }
}
