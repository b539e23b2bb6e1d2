// Finds the slots that the exact search needn't try because another is just as good. Two slots are
// twins if exchanging what's in them never changes a placement's cost or whether it's valid, as
// with the slots of one rack. Two whole groups of twins can be interchangeable in the same way.
import ./problem { Problem }

// For each slot, an earlier one that can be filled before it at no loss, if there is one. That's
// the twin before it or, for the first of a group, the first of an interchangeable group.
pub fn earlier_twins(problem: Problem) -> List<Int?> {
  var earlier: List<Int?> = List.filled(problem.slot_count, none)
  var groups = List<List<Int>>()
  for slot in 0..problem.slot_count {
    if edit groups.last_where(group => look_alike(problem, [group[0]], [slot])) is some(group) {
      earlier[slot] = group.last()
      group.push(slot)
    } else {
      groups.push([slot])
    }
  }

  for at, group in groups {
    if group.size > 1
        and groups[..at].last_where(other => look_alike(problem, other, group)) is some(other) {
      earlier[group[0]] = other[0]
    }
  }

  earlier
}

// Whether two groups of twins are interchangeable. The first slot of each can speak for the rest.
fn look_alike(problem: Problem, left: [Int], right: [Int]) -> Bool {
  if left.size != right.size { return false }
  distances = problem.distances
  (a, b) = (left[0], right[0])
  if distances[a][a] != distances[b][b] or distances[a][b] != distances[b][a] { return false }
  if left.size > 1 and distances[a][left[1]] != distances[b][right[1]] { return false }
  for item, is_permitted in problem.is_permitted {
    if is_permitted[a] != is_permitted[b] { return false }
    if problem.move_charge(item, a) != problem.move_charge(item, b) { return false }
  }

  // A difference is likeliest among the slots that are numbered near these, so this starts there.
  for step in 0..distances.size {
    other = (a + step) % distances.size
    is_same =
      distances[a][other] == distances[b][other] and distances[other][a] == distances[other][b]
    if not is_same and not left.has(other) and not right.has(other) { return false }
  }

  true
}
