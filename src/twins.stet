// Finds the slots that the exact search needn't try because another is just as good. Two slots are
// twins if exchanging what's in them never changes a placement's cost or whether it's valid, as
// with the slots of one rack. Two whole groups of twins can be interchangeable in the same way.
part twins_proofs

import ./completions { Placement, completes, costs_at_least }
import ./fingerprints { Fingerprints }
import ./pricing { distance }
import ./problem { Problem, entry }

pub spec fn are_sound(problem: Problem, earlier: [Int?]) -> Bool {
  earlier.size == problem.slot_count and every slot, before in earlier {
    if before is some(twin) { may_wait_for(problem, earlier, slot, twin) }
  }
}

// No slot has been taken before its earlier twin.
pub spec fn fills_in_order(earlier: [Int?], placed: [Int]) -> Bool {
  every slot in placed {
    if 0 <= slot < earlier.size and earlier[slot] is some(twin) { placed.has(twin) }
  }
}

// While a slot's earlier twin is empty, an item can do no better in the slot than in the twin.
pub proof fn twin_is_as_good(
  problem: Problem,
  earlier: [Int?],
  placed: [Int],
  item: Int,
  slot: Int,
  twin: Int,
  cost: Int,
) {
  require are_sound(problem, earlier), fills_in_order(earlier, placed), 0 <= item < placed.size
  require 0 <= slot < earlier.size, earlier[slot] == twin, not placed.has(twin)
  require costs_at_least(problem, placed.with_item_at(item, twin), cost)
  claim costs_at_least(problem, placed.with_item_at(item, slot), cost)

  if are_twins(problem, twin, slot) {
    either_group_will_do(problem, [twin], [slot], placed, item, cost)
  } else {
    prove every left: List<Int>, right: List<Int> {
      if lead_chains(problem, earlier, left, right) and left[0] == twin and right[0] == slot {
        costs_at_least(problem, placed.with_item_at(item, slot), cost)
      }
    } by {
      chain_is_empty(earlier, left, placed, left.size)
      chain_is_empty(earlier, right, placed, right.size)
      either_group_will_do(problem, left, right, placed, item, cost)
    }
  }
}

// For each slot, an earlier one that can be filled before it at no loss, if there is one. That's
// the twin before it or, for the first of a group, the first of an interchangeable group. Slots
// that are already taken are left out.
pub fn earlier_twins(problem: Problem, is_taken: [Bool] = []) -> List<Int?> {
  claim are_sound(problem, result)
  claim every slot, before in result { is_taken.get(slot) != true or before is none }

  prints = Fingerprints(problem.distances)
  var earlier: List<Int?> = List.filled(problem.slot_count, none)
  var groups = List<List<Int>>()
  for slot in 0..problem.slot_count {
    invariant are_groups(problem, earlier, groups, slot)
    invariant leaves_out(is_taken, earlier, groups)

    if is_taken.get(slot) == true { continue }
    if edit groups.last_where(group => look_alike(problem, prints, [group[0]], [slot]))
        is some(group) {
      proof twins_of_a_twin(problem, group[0], group[group.size - 1], slot)
      earlier[slot] = group.last()
      group.push(slot)
    } else {
      groups.push([slot])
    }
  }

  for at, group in groups {
    invariant are_groups(problem, earlier, groups, problem.slot_count)
    invariant every slot, before in earlier {
      if before is some(twin) {
        0 <= twin < slot
          and (are_twins(problem, twin, slot) or any right in 0..at, left in 0..right {
            groups[left][0] == twin
              and groups[right][0] == slot
              and firsts_are_alike(problem, groups[left], groups[right])
          })
      }
    }

    if group.size > 1
        and groups[..at].last_where(other => look_alike(problem, prints, other, group))
          is some(other) {
      earlier[group[0]] = other[0]
    }
  }

  prove every right in 0..groups.size, left in 0..right {
    if firsts_are_alike(problem, groups[left], groups[right]) {
      may_wait_for(problem, earlier, groups[right][0], groups[left][0])
    }
  } by {
    prove lead_chains(problem, earlier, groups[left], groups[right])
  }

  earlier
}

// Whether two groups of twins are interchangeable. The first slot of each can speak for the rest.
fn look_alike(problem: Problem, prints: Fingerprints, left: [Int], right: [Int]) -> Bool {
  claim if result { firsts_are_alike(problem, left, right) }

  if left.size != right.size or not prints.may_match(left, right) { return false }
  distances = problem.distances
  (a, b) = (left[0], right[0])
  if distances[a][a] != distances[b][b] or distances[a][b] != distances[b][a] { return false }
  if left.size > 1 and distances[a][left[1]] != distances[b][right[1]] { return false }
  for item, is_permitted in problem.is_permitted {
    if is_permitted[a] != is_permitted[b] { return false }
    if problem.move_charge(item, a) != problem.move_charge(item, b) { return false }
  }

  for other in 0..distances.size {
    is_same =
      distances[a][other] == distances[b][other] and distances[other][a] == distances[other][b]
    if not is_same and not left.has(other) and not right.has(other) { return false }
  }

  true
}
