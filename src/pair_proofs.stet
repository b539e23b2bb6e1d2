// Why the scan for the costliest pairs misses none. Nothing here is compiled.
part of pairs

// Whether the scan of the traffic has taken a pair by the time that it reaches a cell.
spec fn is_taken(problem: Problem, first: Int, second: Int, sender: Int, receiver: Int) -> Bool {
  if cell(problem.traffic, first, second) != 0 {
    first < sender or (first == sender and second < receiver)
  } else {
    cell(problem.traffic, second, first) != 0
      and (second < sender or (second == sender and first < receiver))
  }
}

// What the scan has kept by then. No pair that it dropped costs more than least.
spec fn is_shortlist(
  pairs: [Pair],
  problem: Problem,
  slots: [Int],
  count: Int,
  least: Int,
  sender: Int,
  receiver: Int,
) -> Bool {
  least >= 1
    and (least == 1 or pairs.size >= count)
    and are_different(pairs)
    and (every pair in pairs {
      pair.is_right(problem, slots)
        and pair.cost >= least
        and is_taken(problem, pair.first, pair.second, sender, receiver)
    })
    and every second in 0..slots.size {
      every first in 0..=second {
        cost = true_pair_cost(problem, slots, first, second)
        not is_taken(problem, first, second, sender, receiver)
          or lists(pairs, first, second)
          or cost <= 0
          or count == 0
          or (pairs.size >= count and cost <= least)
      }
    }
}

proof fn passes_quiet_cells(
  pairs: [Pair],
  problem: Problem,
  slots: [Int],
  count: Int,
  least: Int,
  sender: Int,
  from: Int,
  to: Int,
) {
  require is_shortlist(pairs, problem, slots, count, least, sender, from), from <= to
  require every quiet in from..to { cell(problem.traffic, sender, quiet) == 0 }
  claim is_shortlist(pairs, problem, slots, count, least, sender, to)
}
