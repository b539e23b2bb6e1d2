import random
import ./assignment
import ./model { Case, forbid_all_but, grid, no_traffic, random_case, shuffled }
import ./problem { max_cost }
import /test/common/matrices { racks }

test "items make way for one that has only one slot" {
  problem = Problem(no_traffic(3), grid(1, 3), forbidden: [(1, 2), (2, 1), (2, 2)])
  expect first_placement(problem) == [2, 1, 0]
}

test "only the wrongly placed items of an invalid start are moved" {
  problem = Problem(no_traffic(4), grid(1, 6), forbidden: [(3, 2)], start: [5, 4, 4, 2])
  expect first_placement(problem) == [5, 4, 0, 1]
}

test "items that are free to move stay at home, unless they have to make way" {
  problem = Problem(no_traffic(5), grid(1, 6), [(4, 0), (4, 1)], [5, 4, 3, 2, 1], [0, 0, 0, 0, 7])
  expect first_placement(problem) == [5, 4, 3, 0, 2]
}

test "a failure names the items that compete for too few slots" {
  problem = Problem(no_traffic(3), grid(1, 3), forbidden: [(0, 0), (0, 2), (2, 0), (2, 2)])
  expect first_placement(problem) fails NoRoom { items: [0, 2], slots: [1] }
  expect first_placement(Problem(no_traffic(1), [])) fails NoRoom { items: [0], slots: [] }
}

test "a placement is found whenever there is one" (seed: Int) {
  case = random_case(seed, 6)
  problem = case.problem()
  slots = first_placement(problem) catch no_room {
    expect case.valid_placements().is_empty()
    expect Set.of(no_room.items).size > no_room.slots.size
    for item in no_room.items {
      for slot in 0..case.distances.size {
        expect no_room.slots.has(slot) or case.forbidden.has((item, slot))
      }
    }

    return
  }

  expect case.is_valid(slots)
  if case.is_valid(case.start) { expect slots == case.start }
}

test "shaking keeps a placement valid" (seed: Int) {
  case = random_case(seed, 9)
  problem = case.problem()
  slots = first_placement(problem) catch _ { return }
  var rng = random.new(seed)
  expect case.is_valid(shaken(problem, slots, slots.size, edit rng))
}

test "one move can turn a whole ring of items" {
  // Each item may only use its own slot or the next.
  var forbidden = List<(Int, Int)>()
  for item in 0..6 {
    for step in 2..6 { forbidden.push((item, (item + step) % 6)) }
  }

  problem = Problem(no_traffic(6), grid(1, 6), forbidden)
  var matching = Matching(problem, [0, 1, 2, 3, 4, 5])
  matching.try_move(problem, 0, 1)
  expect matching.placement() == [1, 2, 3, 4, 5, 0]
}

// A random case with no traffic, so that it costs only its charges. Its start is valid.
fn charged_case(edit rng: random.Rng, forbidden_share: F64) -> Case {
  items = rng.between(2, 5)
  slots = items + rng.below(3)
  var case = Case { traffic: no_traffic(items), distances: grid(1, slots) }
  case.start = shuffled(edit rng, slots)[..items]
  case.move_charges = case.start.map(_ => rng.below(1 << rng.below(8)))
  for item, home in case.start {
    for slot in 0..slots {
      if slot != home and rng.chance(forbidden_share) { case.forbidden.push((item, slot)) }
    }
  }

  case
}

fn expect_least_charges(case: Case) {
  least = case.valid_placements().map(slots => case.cost(slots)).min() else return
  expect case.cost(first_placement(case.problem())) == least
}

test "when one item is out of place, no repair pays less in charges" (seed: Int) {
  var rng = random.new(seed)
  for _ in 0..20 {
    var case = charged_case(edit rng, 0.5)
    item = rng.below(case.start.size)
    if rng.chance(0.5) {
      case.forbidden.push((item, case.start[item]))
    } else {
      case.start[item] = case.start[rng.below(case.start.size)]
    }

    expect_least_charges(case)
  }
}

test "nor when any number share their slots, if nothing is forbidden" (seed: Int) {
  var rng = random.new(seed)
  var case = charged_case(edit rng, 0.0)
  case.start = case.start.map(_ => rng.below(case.distances.size))
  expect_least_charges(case)
}

test "nor when any number are out of place, whatever is forbidden" (seed: Int) {
  var rng = random.new(seed)
  for _ in 0..20 {
    var case = charged_case(edit rng, 0.5)
    for item in 0..case.start.size {
      if rng.chance(0.3) { case.forbidden.push((item, case.start[item])) }
      if rng.chance(0.2) { case.start[item] = rng.below(case.distances.size) }
    }

    expect_least_charges(case)

    // The same, with charges that use up the limit on costs.
    scale = (max_cost - case.distances.size) / max(case.move_charges.sum(), 1)
    for edit charge in case.move_charges { charge *= scale }
    expect_least_charges(case)
  }
}

// This is too large to try every placement, so the exact search's Hungarian method gives the least.
test "nor when a rack is closed, and each item may only use a few" (seed: Int) {
  var rng = random.new(seed)
  (rack_count, items) = (16, rng.between(50, 59))
  var case = Case { traffic: no_traffic(items), distances: racks(rack_count, 4) }
  case.start = shuffled(edit rng, 4 * rack_count)[..items]
  case.move_charges = case.start.map(_ => rng.below(1 << rng.below(20)))
  var costs = List<Int>()
  for item, home in case.start {
    allowed = [home / 4, rng.below(rack_count), rng.below(rack_count)]
    for slot in 0..4 * rack_count {
      if slot / 4 == 0 or not allowed.has(slot / 4) {
        case.forbidden.push((item, slot))
        costs.push(assignment.forbidden)
      } else {
        costs.push(if slot == home { 0 } else { case.move_charges[item] })
      }
    }
  }

  if assignment.least_total(costs, items, 4 * rack_count, max_cost) is some(least) {
    slots = first_placement(case.problem())
    expect case.is_valid(slots) and case.cost(slots) == least.total
  } else {
    expect first_placement(case.problem()) fails NoRoom { .. }
  }
}

test "a limit can rule out the cheapest repair, or all of them" {
  forbidden = forbid_all_but([[1, 2], [1, 4], [2, 3], [3, 4]], 5)
  problem = Problem(no_traffic(4), grid(1, 5), forbidden, [0, 1, 2, 3], [1, 1000, 1, 1])
  expect first_placement_within(problem, 3) == [2, 1, 3, 4]
  expect first_placement_within(problem, 2) == [1, 4, 2, 3]
  expect first_placement_within(problem, each(-1, 0, 1)) fails TooFewMoves { needed: 2 }
}

// Tries every limit, and compares each repair with every valid placement.
fn expect_best_repairs(case: Case) {
  all = case.valid_placements().map(slots => (case.moves(slots), case.charges(slots)))
  for limit in 0..=case.start.size {
    (fewest, their_least) = all.min() else {
      expect first_placement_within(case.problem(), limit) fails NoRoom { .. }
      continue
    }

    if fewest > limit {
      expect first_placement_within(case.problem(), limit) fails TooFewMoves { needed: fewest }
      continue
    }

    slots = first_placement_within(case.problem(), limit)
    expect case.is_valid(slots) and case.moves(slots) <= limit
    least = all.map(((_, charges)) => charges).min()
    if all.any(((moves, charges)) => moves <= limit and charges == least) {
      expect case.charges(slots) == least
    } else {
      expect case.moves(slots) == fewest and case.charges(slots) == their_least
    }
  }
}

test "within a limit, a repair pays the least, or else moves the fewest" (seed: Int) {
  var rng = random.new(seed)
  for _ in 0..20 {
    var case = charged_case(edit rng, 0.6)
    for item in 0..case.start.size {
      if rng.chance(0.3) { case.forbidden.push((item, case.start[item])) }
      if rng.chance(0.2) { case.start[item] = rng.below(case.distances.size) }
    }

    expect_best_repairs(case)
    expect_best_repairs(Case { ..case, move_charges: [] })

    // The same, with charges that use up the limit on costs.
    scale = (max_cost - case.distances.size) / max(case.move_charges.sum(), 1)
    for edit charge in case.move_charges { charge *= scale }
    expect_best_repairs(case)
  }
}

// Each item may use only a few slots, so repairs go in long chains, and many of them tie.
test "the same holds where the shortest chain isn't the cheapest" (seed: Int) {
  var rng = random.new(seed)
  for _ in 0..30 {
    (items, slots) = (7, rng.between(8, 10))
    permitted = List.filled_by(items, item => {
      shuffled(edit rng, items)[..2]
        + [if item < 2 { rng.below(items) } else { item }]
        + [if item >= 4 { rng.between(items, slots - 1) } else { items - 1 }]
    })

    expect_best_repairs(Case {
      traffic: no_traffic(items),
      distances: grid(1, slots),
      forbidden: forbid_all_but(permitted, slots) + [(0, 0), (1, 1)],
      start: List.filled_by(items, item => item),
      move_charges: List.filled_by(items, _ => [0, 0, 1, 2, 5, 9][rng.below(6)]),
    })
  }
}

test "of two cheapest repairs, the one that fits the limit is used" {
  // Item 0 can push three items along or two, for the same charges, or one that's dear to move.
  permitted: List<List<Int>> = [[1, 4, 6], [1, 2], [2, 3], [3, 7], [4, 5], [5, 8], [6, 9]]
  start = [0, 1, 2, 3, 4, 5, 6]
  charges = [0, 1, 1, 1, 1, 2, 100]
  problem = Problem(no_traffic(7), grid(1, 10), forbid_all_but(permitted, 10), start, charges)
  expect first_placement(problem) == [1, 2, 3, 7, 4, 5, 6]
  expect first_placement_within(problem, 3) == [4, 1, 2, 3, 5, 8, 6]
}

test "breaking a tie never pays more of the first charges" (seed: Int) {
  var rng = random.new(seed)
  for _ in 0..20 {
    var case = charged_case(edit rng, 0.6)
    case.start = case.start.map(home => if rng.chance(0.4) { case.start[0] } else { home })
    other = Case { ..case, move_charges: case.start.map(_ => rng.below(1000)) }
    least = case.valid_placements().map(slots => (case.charges(slots), other.charges(slots))).min()
    slots = least_by(case.problem(), case.move_charges, other.move_charges)
    expect case.is_valid(slots) and least == (case.charges(slots), other.charges(slots))
  }
}
