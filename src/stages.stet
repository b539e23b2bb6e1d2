// Divides the items that move into stages, and puts those in order.
import ./changes { link }
import ./problem { Problem }

// A stage that's still to come, and what it would save if it came next.
data Pending { items: List<Int>, is_repair: Bool, saving: Int }

// Each stage's items, from the lowest. Repairs come first, and then always the stage that saves
// most.
pub fn in_order(problem: Problem, goal: [Int]) -> List<List<Int>> {
  var pending = groups_of(problem.start, goal).map(items => Pending.new(problem, goal, items))
  var ordered = List<List<Int>>()
  while next_of(pending) is some(at) {
    next = pending.remove(at)
    for edit stage in pending {
      stage.saving -= overlap(problem, goal, next.items, stage.items)
    }

    ordered.push(next.items)
  }

  ordered
}

fn next_of(pending: [Pending]) -> Int? {
  pending.find_where(stage => stage.is_repair)
    else pending.find_min_by(stage => (-stage.saving, stage.items[0]))
}

fn Pending.new(problem: Problem, goal: [Int], items: [Int]) -> Pending {
  var after = copy problem.start
  for item in items { after[item] = goal[item] }
  Pending {
    items,
    is_repair: items.any(item => is_out_of_place(problem, item)),
    saving: changes.saving(problem, problem.start, after),
  }
}

// Whether an item's starting slot is forbidden to it, or shared.
fn is_out_of_place(problem: Problem, item: Int) -> Bool {
  home = problem.start[item]
  not problem.is_permitted[item][home] or problem.start.count(slot => slot == home) > 1
}

// How much less some items save by moving, once some others have moved.
fn overlap(problem: Problem, goal: [Int], moved: [Int], items: [Int]) -> Int {
  start = problem.start
  var total = 0
  for a in moved {
    for b in items {
      saved = link(problem, a, start[a], b, start[b]) - link(problem, a, start[a], b, goal[b])
      saves = link(problem, a, goal[a], b, start[b]) - link(problem, a, goal[a], b, goal[b])
      total += saved - saves
    }
  }

  total
}

// Two items that move are in one group if either takes the other's starting slot. The groups are in
// the order of their lowest items.
fn groups_of(start: [Int], goal: [Int]) -> List<List<Int>> {
  var is_left = List.filled_by(goal.size, item => goal[item] != start[item])
  var groups = List<List<Int>>()
  for lowest in 0..goal.size {
    if not is_left[lowest] { continue }
    is_left[lowest] = false
    var items: List<Int> = [lowest], next = 0
    while next < items.size {
      item = items[next]
      next += 1
      for other in lowest..goal.size {
        if is_left[other] and (goal[item] == start[other] or goal[other] == start[item]) {
          is_left[other] = false
          items.push(other)
        }
      }
    }

    groups.push(items.sorted())
  }

  groups
}
