// Finds slots that are interchangeable, as those in one rack often are. Exchanging what's in two
// such slots changes neither a placement's cost nor whether it's valid.
import ./problem { Problem }

// For each slot, the nearest earlier one that it's interchangeable with, if there is one.
pub fn earlier_twins(problem: Problem) -> List<Int?> {
  List.filled_by(problem.slot_count, slot => {
    for earlier in reverse 0..slot {
      if are_twins(problem, earlier, slot) { return earlier }
    }

    none
  })
}

fn are_twins(problem: Problem, a: Int, b: Int) -> Bool {
  distances = problem.distances
  if distances[a][a] != distances[b][b] or distances[a][b] != distances[b][a] { return false }
  for item, is_permitted in problem.is_permitted {
    if is_permitted[a] != is_permitted[b] { return false }
    if problem.move_charge(item, a) != problem.move_charge(item, b) { return false }
  }

  for other, row in distances {
    if other == a or other == b { continue }
    if row[a] != row[b] or distances[a][other] != distances[b][other] { return false }
  }

  true
}
