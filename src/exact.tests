import random
import ./matching
import ./model { Case, grid, nugent_12, racks, random_case }

// Starts from a placement that's merely valid, so that the search has to find the best by itself.
fn search_unaided(case: Case, max_branches: Size) -> Outcome {
  problem = case.problem()
  slots = matching.first_placement(problem)
  search(problem, Candidate { slots, cost: case.cost(slots) }, max_branches)
}

test "it confirms the published best cost of Nugent's 12 departments" {
  set_time_limit(120s)
  outcome = search_unaided(Case { traffic: nugent_12, distances: grid(3, 4) }, 100_000)
  expect outcome.is_complete and outcome.best.cost == 578
}

test "it says when it has run out of branches" {
  case = Case { traffic: nugent_12, distances: grid(3, 4) }
  outcome = search_unaided(case, each(0, 1, 50))
  expect not outcome.is_complete
  expect case.is_valid(outcome.best.slots) and outcome.best.cost == case.cost(outcome.best.slots)
}

fn expect_cheapest(case: Case) {
  least = case.valid_placements().map(slots => case.cost(slots)).min() else return
  for max_branches in [1, 4, 10, 10_000] {
    outcome = search_unaided(case, max_branches)
    expect case.is_valid(outcome.best.slots) and outcome.best.cost == case.cost(outcome.best.slots)
    if max_branches == 10_000 { expect outcome.is_complete }
    if outcome.is_complete { expect outcome.best.cost == least }
  }
}

test "a complete search finds the cheapest of all placements" (seed: Int) {
  expect_cheapest(random_case(seed, 6))
}

test "skipping interchangeable slots loses nothing" (seed: Int) {
  var case = random_case(seed, 6), rng = random.new(seed)
  size = rng.between(2, 3)
  case.distances = racks(case.distances.size.ceil_div(size), size)
  if case.distances.size > 0 and rng.chance(0.5) {
    case.distances[rng.below(case.distances.size)][rng.below(case.distances.size)] += 20
  }

  expect_cheapest(case)
}

test "racks don't need every order of the racks or their slots to be tried" {
  expect search_unaided(Case { traffic: nugent_12, distances: racks(8, 4) }, 20_000).is_complete
}
