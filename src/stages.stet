// Divides the items that move into stages.
import ./problem { Problem }

// Each stage's items, from the lowest. The stages are in the order of their lowest items.
pub fn in_order(problem: Problem, goal: [Int]) -> List<List<Int>> {
  start = problem.start
  var is_left = List.filled_by(goal.size, item => goal[item] != start[item])
  var groups = List<List<Int>>()
  for lowest in 0..goal.size {
    if not is_left[lowest] { continue }
    is_left[lowest] = false
    var items: List<Int> = [lowest], next = 0
    while next < items.size {
      item = items[next]
      next += 1
      for other in lowest..goal.size {
        if is_left[other] and (goal[item] == start[other] or goal[other] == start[item]) {
          is_left[other] = false
          items.push(other)
        }
      }
    }

    groups.push(items.sorted())
  }

  groups
}
