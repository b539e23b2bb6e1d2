import ./matching
import ./model { Case, random_case }

test "pairs add both directions, and come costliest first" {
  problem = Problem([[0, 1, 0], [2, 0, 3], [0, 0, 1]], [[0, 5, 9], [7, 0, 4], [9, 9, 12]])
  all = costliest_pairs(problem, [0, 1, 2], 10)
  expect all.map(pair => (pair.first, pair.second, pair.cost))
    == [(0, 1, 19), (1, 2, 12), (2, 2, 12)]
  expect costliest_pairs(problem, [0, 1, 2], 2) == all[..2]
  expect costliest_pairs(problem, [0, 1, 2], 0).is_empty()
  expect costliest_pairs(problem, [0, 1, 1], 2) fails :shared_slot(2)
}

test "a pair's cost is what would be saved without its traffic" (seed: Int, wanted: u8) {
  case = random_case(seed, 8)
  count = if seed % 2 == 0 { wanted } else { wanted % 5 }
  problem = case.problem()
  slots = matching.first_placement(problem) catch _ { return }
  var expected = List<Pair>()
  for first in 0..slots.size {
    for second in first..slots.size {
      var without: Case = copy case
      without.traffic[first][second] = 0
      without.traffic[second][first] = 0
      cost = case.cost(slots) - without.cost(slots)
      if cost != 0 { expected.push(Pair { first, second, cost }) }
    }
  }

  expected.sort_by(pair => (-pair.cost, pair.first, pair.second))
  expect costliest_pairs(problem, slots, count) == expected.first_items(count)
}
