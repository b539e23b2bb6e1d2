import ./model { Case, dense_case, forbid_all_but, no_traffic, random_case, shuffled, swapped }

test "a swap's added moves are the real ones, even where a start is shared" (seed: Int) {
  var case = random_case(seed, 6), rng = random.new(seed)
  (items, slot_count) = (case.traffic.size, case.distances.size)
  (case.forbidden, case.start) = ([], List.filled_by(items, _ => rng.below(slot_count)))
  (problem, slots) = (case.problem(), shuffled(edit rng, slot_count)[..items])
  table = SwapTable(problem, slots)
  for item in 0..items {
    for slot in 0..slot_count {
      expect added_moves(table, Swap { item, slot, saving: 0 })
        == case.moves(swapped(slots, item, slot)) - case.moves(slots)
    }
  }
}

test "trading moves finds the best of a small problem, where the best swaps often don't" {
  var missed_by_swaps = 0
  for seed in 0..20 {
    var case = dense_case(seed, 6, 7)
    case.start = [0, 1, 2, 3, 4, 5]
    (problem, limit) = (case.problem(), 3 + seed % 3)
    fitting = case.valid_placements().filter(slots => case.moves(slots) <= limit)
    least = fitting.map(slots => case.cost(slots)).min()
    expect improve(problem, case.start, limit, 3600, 0).cost == least
    if improve(problem, case.start, limit, 0, 0).cost != least { missed_by_swaps += 1 }
  }

  expect missed_by_swaps >= 5
}

test "a ring that no swap can turn is turned, if it fits the limit" {
  // In each of two rings of five, an item may only use its own slot or the next. Turning the second
  // saves more.
  permitted =
    List.filled_by(10, item => List.filled_by(2, step => item / 5 * 5 + (item + step) % 5))
  var case = Case { traffic: no_traffic(10), distances: no_traffic(10) }
  (case.forbidden, case.start) = (forbid_all_but(permitted, 10), List.filled_by(10, item => item))
  (case.traffic[0][0], case.traffic[5][5], case.distances[0][0], case.distances[5][5]) =
    (1, 2, 1, 1)
  expect improve(case.problem(), case.start, 4, 1000, 0).slots == case.start
  expect improve(case.problem(), case.start, 9, 1000, 0).slots == [0, 1, 2, 3, 4, 6, 7, 8, 9, 5]
}
