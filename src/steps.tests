import random
import ./model { Case, case_at_the_limit, random_case, dense_case, shuffled }

fn takes_slot_of(case: Case, goal: [Int], a: Int, b: Int) -> Bool { goal[a] == case.start[b] }

// The README's stages, by merging any two groups in which one item takes another's slot.
fn plain_groups(case: Case, goal: [Int]) -> List<List<Int>> {
  moved = List.filled_by(goal.size, item => item).filter(item => goal[item] != case.start[item])
  var labels = List.filled_by(goal.size, item => item)
  for a in moved {
    for b in moved {
      if not takes_slot_of(case, goal, a, b) { continue }
      (low, high) = (min(labels[a], labels[b]), max(labels[a], labels[b]))
      labels = labels.map(label => if label == high { low } else { label })
    }
  }

  moved
    .filter(item => labels[item] == item)
    .map(lowest => moved.filter(item => labels[item] == lowest))
}

// The items that wait for each other in a ring with this one, or none.
fn ring_of(case: Case, goal: [Int], item: Int) -> List<Int>? {
  var ring: List<Int> = [item]
  while ring.size <= goal.size {
    taker = try goal.find(case.start[ring[ring.size - 1]])
    if taker == item { return ring }
    ring.push(taker)
  }

  none
}

// Takes a stage's steps one at a time, and checks each against the README's words.
fn follow(case: Case, goal: [Int], edit places: List<Int?>, items: [Int], steps: [Step]) {
  for step in steps {
    expect items.has(step.item) and places[step.item] == step.from
    if step.to is some(slot) {
      expect 0 <= slot < case.distances.size
      expect not places.has(slot) and not case.forbidden.has((step.item, slot))
    } else {
      for item in ring_of(case, goal, step.item) else panic("only a ring sets an item aside") {
        for slot in 0..case.distances.size {
          expect places.has(slot) or case.forbidden.has((item, slot))
        }
      }
    }

    if step.to != goal[step.item] { expect ring_of(case, goal, step.item) is not none }
    places[step.item] = step.to
  }

  expect items.all(item => places[item] == goal[item])
  expect steps.size == items.size + Int(items.any(item => ring_of(case, goal, item) is not none))
}

// Of the groups that are left, the one that the README puts next.
fn plain_next(case: Case, goal: [Int], slots: [Int], groups: [List<Int>]) -> Int {
  for at, items in groups {
    for item in items {
      home = case.start[item]
      if case.forbidden.has((item, home)) or case.start.count(slot => slot == home) > 1 {
        return at
      }
    }
  }

  costs = groups.map(items => {
    case.cost(List.filled_by(goal.size, item => if items.has(item) {
      goal[item]
    } else {
      slots[item]
    }))
  })

  costs.find(costs.min() else 0) else panic("a group is left")
}

fn expect_good_plan(case: Case, goal: [Int]) {
  planned = plan(case.problem(), goal)
  var groups = plain_groups(case, goal)
  expect planned.size == groups.size
  var places = List<Int?>()
  for slot in case.start { places.push(slot) }
  for stage in planned {
    items = groups.remove(plain_next(case, goal, places.filter_map(slot => slot), groups))
    follow(case, goal, edit places, items, stage.steps)
    slots = places.filter_map(slot => slot)
    expect stage.cost == if case.is_valid(slots) { case.cost(slots) } else { none }
  }

  expect places.filter_map(slot => slot) == goal
}

test "the steps keep the README's rules" (seed: Int) {
  var rng = random.new(seed)
  var case = if seed % 5 == 0 { case_at_the_limit(seed, 10) } else { random_case(seed, 10) }
  (items, slot_count) = (case.traffic.size, case.distances.size)
  for _ in 0..5 {
    goal = shuffled(edit rng, slot_count)[..items]
    case.forbidden.retain(((item, slot)) => goal[item] != slot)

    // Some items stay, some share a slot, and the rest start in slots of their own.
    elsewhere = shuffled(edit rng, slot_count)
    (staying, sharing) = ([0.0, 0.3][rng.below(2)], [0.0, 0.3][rng.below(2)])
    case.start = List.filled_by(items, item => {
      if rng.chance(staying) {
        goal[item]
      } else {
        elsewhere[if rng.chance(sharing) { rng.below(items) } else { item }]
      }
    })

    expect_good_plan(case, goal)
  }
}

test "each of many short stages changes what the rest would save" (seed: Int) {
  var case = dense_case(seed, 9, 30), rng = random.new(seed)
  case.start = shuffled(edit rng, 30)[..9]
  case.move_charges = case.start.map(_ => rng.below(5000))
  expect_good_plan(case, shuffled(edit rng, 30)[..9])
}
