import random
import ./model { Case, grid, no_traffic, random_case, shuffled }

const two_items: List<List<Int>> = [[0, 3], [1, 0]]

test "traffic pays for the distance in its own direction" {
  problem = Problem(two_items, [[0, 10], [100, 0]])
  expect problem.cost([0, 1]) == 3 * 10 + 1 * 100
  expect problem.cost([1, 0]) == 3 * 100 + 1 * 10
}

test "an item's traffic with itself pays its slot's distance to itself" {
  expect Problem([[2]], [[5, 0], [0, 7]]).cost([1]) == 14
}

test "an item is charged only if it leaves its starting slot" {
  problem = Problem(two_items, grid(1, 3), start: [0, 2], move_charges: [50, 70])
  expect problem.cost([0, 2]) == 8
  expect problem.cost([0, 1]) == 4 + 70
  expect problem.cost([2, 1]) == 4 + 50 + 70
}

test "an invalid placement has no cost" {
  problem = Problem(two_items, grid(1, 3), forbidden: [(1, 2)])
  expect problem.cost([0]) fails :not_one_per_item
  expect problem.cost([0, 3]) fails :unknown_slot(1)
  expect problem.cost([-1, 0]) fails :unknown_slot(0)
  expect problem.cost([0, 2]) fails :forbidden(1)
  expect problem.cost([1, 1]) fails :shared_slot(1)
}

test "bad data is refused, with the argument that it's in" {
  row = grid(1, 3)
  expect Problem([[0, 1]], row) fails :not_square(:traffic)
  expect Problem(two_items, [[0, 1], [1]]) fails :not_square(:distances)
  expect Problem([[-1]], row) fails :negative(:traffic)
  expect Problem([[1]], [[-1]]) fails :negative(:distances)
  expect Problem(two_items, row, forbidden: [(2, 0)]) fails :unknown_item(:forbidden, 2)
  expect Problem(two_items, row, forbidden: [(0, -1)]) fails :unknown_slot(:forbidden, -1)
  expect Problem(two_items, row, start: [0]) fails :not_one_per_item(:start)
  expect Problem(two_items, row, start: [0, 3]) fails :unknown_slot(:start, 3)
  expect Problem(two_items, row, move_charges: [1, 1]) fails :charges_without_start
  expect Problem(two_items, row, [], [0, 1], [1]) fails :not_one_per_item(:move_charges)
  expect Problem(two_items, row, [], [0, 1], [1, -1]) fails :negative(:move_charges)
}

test "a problem is refused if a cost could be too large" {
  billion = 1_000_000_000
  most = Int.max_value()
  expect Problem([[2 * billion]], [[billion]]).cost([0]) == max_cost
  expect Problem([[2 * billion]], [[billion + 1]]) fails :too_costly
  expect Problem([[2 * billion]], [[billion]], start: [0], move_charges: [1]) fails :too_costly
  expect Problem([[most, most], [most, most]], [[most]]) fails :too_costly
  expect Problem([[0]], [[most]]) fails :too_costly
  expect Problem([[most]], [[0]]) fails :too_costly
}

test "validity and cost agree with the model" (seed: Int) {
  case = random_case(seed, 7)
  var rng = random.new(seed)
  for slots in [case.start, shuffled(edit rng, case.distances.size)[..case.traffic.size]] {
    if case.is_valid(slots) {
      expect case.problem().cost(slots) == case.cost(slots)
    } else {
      expect case.problem().cost(slots) fails _
    }
  }
}

test "long rows that are mostly zeros are priced and checked in full" (seed: Int) {
  var rng = random.new(seed), case = Case { traffic: no_traffic(70), distances: grid(7, 10) }
  for _ in 0..40 { case.traffic[rng.below(70)][rng.below(70)] = rng.below(100) }
  slots = shuffled(edit rng, 70)
  expect case.problem().cost(slots) == case.cost(slots)
  (from, to) = (rng.below(70), rng.below(70))
  case.traffic[from][to] = max_cost
  expect case.problem() fails :too_costly
  case.distances[from][to] = -1
  expect case.problem() fails :negative(:distances)
  case.traffic[from][to] = -1
  expect case.problem() fails :negative(:traffic)
}
