import ./model { dense_case, random_case, shuffled, swapped }

test "a swap's added moves are the real ones, even where a start is shared" (seed: Int) {
  var case = random_case(seed, 6), rng = random.new(seed)
  (items, slot_count) = (case.traffic.size, case.distances.size)
  (case.forbidden, case.start) = ([], List.filled_by(items, _ => rng.below(slot_count)))
  (problem, slots) = (case.problem(), shuffled(edit rng, slot_count)[..items])
  table = SwapTable(problem, slots)
  for item in 0..items {
    for slot in 0..slot_count {
      expect added_moves(table, Swap { item, slot, saving: 0 })
        == case.moves(swapped(slots, item, slot)) - case.moves(slots)
    }
  }
}

test "trading moves finds the best of a small problem, where the best swaps often don't" {
  var missed_by_swaps = 0
  for seed in 0..20 {
    var case = dense_case(seed, 6, 7)
    case.start = [0, 1, 2, 3, 4, 5]
    (problem, limit) = (case.problem(), 3 + seed % 3)
    fitting = case.valid_placements().filter(slots => case.moves(slots) <= limit)
    least = fitting.map(slots => case.cost(slots)).min()
    expect improve(problem, case.start, limit, 3600, 0).cost == least
    if improve(problem, case.start, limit, 0, 0).cost != least { missed_by_swaps += 1 }
  }

  expect missed_by_swaps >= 5
}
