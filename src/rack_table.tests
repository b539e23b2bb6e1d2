import random
import ./model { Case, random_case_up_to }
import ./racks
import ./scans
import ./tabu_table { expect_general_moves }
import /test/common/matrices

// A random case whose slots are scattered over racks of different sizes. Its forbidden slots are
// whole racks, single slots or neither.
fn rack_case(seed: Int, max_slots: Int) -> Case {
  var rng = random.new(seed)
  largest = [1, 9, 1000, 200_000_000 / max_slots][rng.below(4)]
  var case = random_case_up_to(seed, max_slots, largest)
  count = rng.between(1, 6)
  rack_of = case.distances.map(_ => rng.below(count))
  inside = List.filled_by(count, _ => rng.below(largest + 1))
  own = List.filled_by(count, _ => rng.below(2) * rng.below(largest + 1))
  between = inside.map(least => inside.map(_ => least + rng.below(largest + 1)))
  for from, a in rack_of {
    for to, b in rack_of {
      case.distances[from][to] = if from == to {
        own[a]
      } else if a == b {
        inside[a]
      } else {
        between[a][b]
      }
    }
  }

  if rng.chance(0.5) {
    for edit row in case.traffic {
      for edit amount in row { amount *= Int(rng.below(6) == 0) }
    }
  }

  case.forbidden.truncate([0, 2, 999][rng.below(3)])
  for item in 0..case.traffic.size {
    if not rng.chance(0.2) { continue }
    closed = rng.below(count)
    for slot, rack in rack_of {
      if rack == closed { case.forbidden.push((item, slot)) }
    }
  }

  case
}

// However small or dense the problem is.
fn table_for(problem: Problem) -> RackTable? {
  RackTable.try_new(problem, scans.busy_cells(problem.traffic), problem.slot_count)
}

fn expect_general_moves_in_racks(seed: Int) {
  problem = rack_case(seed, [8, 24][seed.floor_mod(2)]).problem()
  found =
    racks.find_and_divide(problem, problem.slot_count) else panic("each slot can be its own rack")

  // Two racks of one slot may by chance be alike, and make one that's too far across.
  has_shortcut = any a in 0..found.count, b in 0..a { found.detour(a, b) < 0 }
  if table_for(problem) is some(table) {
    expect not has_shortcut
    expect_general_moves(table, problem, 60, seed)
  } else {
    expect has_shortcut
  }
}

test "racks offer the general table's moves" (seed: Int) { expect_general_moves_in_racks(seed) }

test "so do racks that only their columns tell apart" {
  expect_general_moves_in_racks(each(153, 319, 16777221))
}

test "nothing overflows when a cost reaches the limit" (seed: Int) {
  var rng = random.new(seed)
  billion = 1_000_000_000
  var case = Case { traffic: model.no_traffic(3), distances: matrices.racks(3, 2) }
  case.distances = case.distances.map(row => row.map(length => length / 10 * billion))
  for _ in 0..2 { case.traffic[rng.below(3)][rng.below(3)] += billion }
  for _ in 0..3 { case.forbidden.push((rng.below(3), rng.below(6))) }
  problem = case.problem()
  table = table_for(problem) else panic("these racks suit the table")
  expect_general_moves(table, problem, 20, seed)
}

test "nor when traffic and charges share the limit" (seed: Int) {
  var case = model.case_at_the_limit(seed, 8)
  longest = case.distances.map(row => row.max() else 0).max() else 0
  for from, edit row in case.distances {
    for to, edit length in row { length = longest * Int(from / 2 != to / 2) }
  }

  problem = case.problem()
  table = table_for(problem) else panic("these racks suit the table")
  expect_general_moves(table, problem, 20, seed)
}

test "racks that are nearer to each other than inside don't suit the table" {
  distances =
    matrices.racks(2, 2).map(row => row.map(length => if length == 1 { 11 } else { length }))
  expect table_for(Problem(model.no_traffic(2), distances)) is none
}
