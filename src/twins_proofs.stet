// Why a slot needn't be tried while its earlier twin is empty. Nothing here is compiled.
part of twins

// Two slots are alike in themselves and to every item, and as far from each other both ways.
spec fn are_alike(problem: Problem, a: Int, b: Int) -> Bool {
  0 <= a < problem.slot_count
    and 0 <= b < problem.slot_count
    and distance(problem, a, a) == distance(problem, b, b)
    and distance(problem, a, b) == distance(problem, b, a)
    and every item in 0..problem.item_count {
      problem.is_permitted[item][a] == problem.is_permitted[item][b]
        and charge(problem, item, a) == charge(problem, item, b)
    }
}

spec fn charge(problem: Problem, item: Int, slot: Int) -> Int {
  if slot == entry(problem.start, item) { 0 } else { entry(problem.move_charges, item) }
}

spec fn look_alike_from(problem: Problem, a: Int, b: Int, other: Int) -> Bool {
  distance(problem, a, other) == distance(problem, b, other)
    and distance(problem, other, a) == distance(problem, other, b)
}

spec fn are_twins(problem: Problem, a: Int, b: Int) -> Bool {
  are_alike(problem, a, b) and every other in 0..problem.slot_count {
    other == a or other == b or look_alike_from(problem, a, b, other)
  }
}

// What look_alike finds.
spec fn firsts_are_alike(problem: Problem, left: [Int], right: [Int]) -> Bool {
  0 < left.size
    and left.size == right.size
    and are_alike(problem, left[0], right[0])
    and (left.size == 1
      or distance(problem, left[0], left[1]) == distance(problem, right[0], right[1]))
    and every other in 0..problem.slot_count {
      left.has(other) or right.has(other) or look_alike_from(problem, left[0], right[0], other)
    }
}

// Twins of the first, in order.
spec fn is_group(problem: Problem, group: [Int]) -> Bool {
  group.size > 0
    and (every slot in group { are_twins(problem, group[0], slot) })
    and every j in 0..group.size {
      every i in 0..j { group[i] < group[j] }
    }
}

spec fn is_chain(earlier: [Int?], group: [Int]) -> Bool {
  every at in 1..group.size {
    0 <= group[at] < earlier.size and earlier[group[at]] == group[at - 1]
  }
}

spec fn are_interchangeable(problem: Problem, left: [Int], right: [Int]) -> Bool {
  is_group(problem, left)
    and is_group(problem, right)
    and firsts_are_alike(problem, left, right)
    and every slot in left { not right.has(slot) }
}

// The groups share out the slots before end, and are in the order of their first ones.
spec fn are_groups(problem: Problem, groups: [List<Int>], end: Int) -> Bool {
  every at, group in groups {
    is_group(problem, group) and (every slot in group { slot < end }) and every other in 0..at {
      entry(groups[other], 0) < group[0] and every slot in group { not groups[other].has(slot) }
    }
  }
}

// Each link is from a group to an earlier one that's like it.
spec fn are_links(problem: Problem, groups: [List<Int>], links: [Int?]) -> Bool {
  links.size == groups.size and every at, link in links {
    if link is some(other) {
      0 <= other < at and firsts_are_alike(problem, groups[other], groups[at])
    }
  }
}

// No slot that's taken waits for another.
pub spec fn leaves_out(is_taken: [Bool], earlier: [Int?]) -> Bool {
  every slot, before in earlier { is_taken.get(slot) != true or before is none }
}

spec fn are_twins_in_order(problem: Problem, earlier: [Int?]) -> Bool {
  earlier.size == problem.slot_count and every slot, before in earlier {
    if before is some(twin) { twin < slot and are_twins(problem, twin, slot) }
  }
}

spec fn is_untaken(is_taken: [Bool], group: [Int]) -> Bool {
  every slot in group { is_taken.get(slot) != true }
}

spec fn chains_if_empty(is_taken: [Bool], earlier: [Int?], group: [Int]) -> Bool {
  not is_untaken(is_taken, group) or is_chain(earlier, group)
}

// A slot is the twin of an earlier one, or they're the first of two interchangeable groups.
spec fn may_wait_for(problem: Problem, earlier: [Int?], slot: Int, twin: Int) -> Bool {
  0 <= twin < slot
    and (are_twins(problem, twin, slot) or any left: List<Int>, right: List<Int> {
      lead_chains(problem, earlier, left, right) and left[0] == twin and right[0] == slot
    })
}

spec fn lead_chains(problem: Problem, earlier: [Int?], left: [Int], right: [Int]) -> Bool {
  are_interchangeable(problem, left, right) and is_chain(earlier, left) and is_chain(earlier, right)
}

proof fn twins_of_a_twin(problem: Problem, middle: Int, a: Int, b: Int) {
  require are_twins(problem, middle, a), are_twins(problem, middle, b)
  claim are_twins(problem, a, b)
}

proof fn alike_by_way_of(problem: Problem, left: [Int], middle: [Int], right: [Int]) {
  require are_interchangeable(problem, left, middle), are_interchangeable(problem, middle, right)
  require every slot in left { not right.has(slot) }
  claim firsts_are_alike(problem, left, right)

  prove look_alike_from(problem, left[0], middle[0], right[0])
}

// Where a slot's item goes when two groups exchange theirs.
spec fn mirrored(left: [Int], right: [Int], slot: Int) -> Int {
  if left.find(slot) is some(at) { return entry(right, at) }
  if right.find(slot) is some(at) { entry(left, at) } else { slot }
}

proof fn group_is_even(problem: Problem, group: [Int], a: Int, b: Int) {
  require is_group(problem, group), group.has(a), group.has(b)
  claim distance(problem, a, b)
    == distance(problem, group[0], if a == b { group[0] } else { entry(group, 1) })
}

proof fn mirror_keeps_distance(problem: Problem, left: [Int], right: [Int], a: Int, b: Int) {
  require are_interchangeable(problem, left, right)
  require 0 <= a < problem.slot_count, 0 <= b < problem.slot_count

  spec x = mirrored(left, right, a)
  spec y = mirrored(left, right, b)
  claim (x == y) == (a == b)
  claim distance(problem, x, y) == distance(problem, a, b)

  prove (x == y) == (a == b)
  if left.has(a) and left.has(b) {
    group_is_even(problem, left, a, b)
  } else if not (right.has(a) and right.has(b)) {
    // Seen from outside a group, its first slot speaks for the rest.
    prove distance(problem, a, b)
      == distance(problem, leader(left, right, a), leader(left, right, b))
    prove distance(problem, x, y)
      == distance(problem, leader(left, right, x), leader(left, right, y))
  }
}

spec fn leader(left: [Int], right: [Int], slot: Int) -> Int {
  if left.has(slot) { entry(left, 0) } else if right.has(slot) { entry(right, 0) } else { slot }
}

proof fn mirror_is_alike(problem: Problem, left: [Int], right: [Int], slot: Int, item: Int) {
  require are_interchangeable(problem, left, right)
  require 0 <= slot < problem.slot_count, 0 <= item < problem.item_count

  spec image = mirrored(left, right, slot)
  claim 0 <= image < problem.slot_count
  claim problem.is_permitted[item][image] == problem.is_permitted[item][slot]
  claim charge(problem, item, image) == charge(problem, item, slot)
}

proof fn mirror_keeps_cost(problem: Problem, left: [Int], right: [Int], slots: [Int]) {
  require are_interchangeable(problem, left, right), problem.is_valid(slots)

  spec image = slots.map(slot => mirrored(left, right, slot))
  claim problem.is_valid(image) and problem.true_cost(image) == problem.true_cost(slots)

  prove every item, slot in image {
    0 <= slot < problem.slot_count
      and problem.is_permitted[item][slot]
      and problem.charge_in(image, item) == problem.charge_in(slots, item)
  } by {
    mirror_is_alike(problem, left, right, slots[item], item)
  }

  prove every from in 0..slots.size, to in 0..slots.size {
    (image[from] == image[to]) == (slots[from] == slots[to])
      and problem.traffic_cost(image, from, to) == problem.traffic_cost(slots, from, to)
  } by {
    mirror_keeps_distance(problem, left, right, slots[from], slots[to])
  }
}

// If two interchangeable groups are empty, an item does as well in the first slot of either.
proof fn either_group_will_do(
  problem: Problem,
  left: [Int],
  right: [Int],
  placed: [Int],
  item: Int,
  cost: Int,
) {
  require are_interchangeable(problem, left, right), 0 <= item < placed.size
  require every slot in placed { not left.has(slot) and not right.has(slot) }
  require costs_at_least(problem, placed.with_item_at(item, left[0]), cost)
  claim costs_at_least(problem, placed.with_item_at(item, right[0]), cost)

  prove every each: Placement {
    if completes(problem, placed.with_item_at(item, right[0]), each.slots) {
      problem.true_cost(each.slots) >= cost
    }
  } by {
    spec image = Placement { slots: each.slots.map(slot => mirrored(left, right, slot)) }
    mirror_keeps_cost(problem, left, right, each.slots)
    prove completes(problem, placed.with_item_at(item, left[0]), image.slots)
  }
}

proof fn chain_is_empty(earlier: [Int?], group: [Int], placed: [Int], count: Int) {
  require is_chain(earlier, group), fills_in_order(earlier, placed)
  require 0 < count <= group.size, not placed.has(group[0])
  claim every at in 0..count { not placed.has(group[at]) }

  if count > 1 { chain_is_empty(earlier, group, placed, count - 1) }
}
