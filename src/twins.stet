// Finds the slots that the exact search needn't try because another is just as good. Two slots are
// twins if exchanging what's in them never changes a placement's cost or whether it's valid, as
// with the slots of one rack. Two whole groups of twins can be interchangeable in the same way.
part twins_proofs

import ./completions { Placement, completes, costs_at_least }
import ./fingerprints { Fingerprints }
import ./pricing { distance }
import ./problem { Problem, entry }

pub spec fn are_sound(problem: Problem, earlier: [Int?]) -> Bool {
  earlier.size == problem.slot_count and every slot, before in earlier {
    if before is some(twin) { may_wait_for(problem, earlier, slot, twin) }
  }
}

// No slot has been taken before its earlier twin.
pub spec fn fills_in_order(earlier: [Int?], placed: [Int]) -> Bool {
  every slot in placed {
    if 0 <= slot < earlier.size and earlier[slot] is some(twin) { placed.has(twin) }
  }
}

// While a slot's earlier twin is empty, an item can do no better in the slot than in the twin.
pub proof fn twin_is_as_good(
  problem: Problem,
  earlier: [Int?],
  placed: [Int],
  item: Int,
  slot: Int,
  twin: Int,
  cost: Int,
) {
  require are_sound(problem, earlier), fills_in_order(earlier, placed), 0 <= item < placed.size
  require 0 <= slot < earlier.size, earlier[slot] == twin, not placed.has(twin)
  require costs_at_least(problem, placed.with_item_at(item, twin), cost)
  claim costs_at_least(problem, placed.with_item_at(item, slot), cost)

  if are_twins(problem, twin, slot) {
    either_group_will_do(problem, [twin], [slot], placed, item, cost)
  } else {
    prove every left: List<Int>, right: List<Int> {
      if lead_chains(problem, earlier, left, right) and left[0] == twin and right[0] == slot {
        costs_at_least(problem, placed.with_item_at(item, slot), cost)
      }
    } by {
      chain_is_empty(earlier, left, placed, left.size)
      chain_is_empty(earlier, right, placed, right.size)
      either_group_will_do(problem, left, right, placed, item, cost)
    }
  }
}

// Finding the groups reads every distance, so a search only does it once.
pub type Twins {
  pub readonly problem: read Problem,
  groups: List<List<Int>>,
  alike: List<Int?>,  // For each group, the last one before it that's interchangeable with it.
}
  claim are_groups(@problem, @groups, @problem.slot_count)
  claim are_links(@problem, @groups, @alike)

pub fn Twins.new(problem: Problem) -> Twins {
  claim identical(result.problem, problem)

  prints = Fingerprints(problem.distances)
  var groups = List<List<Int>>()
  for slot in 0..problem.slot_count {
    invariant are_groups(problem, groups, slot)

    if edit groups.last_where(group => look_alike(problem, prints, [group[0]], [slot]))
        is some(group) {
      group.push(slot)
    } else {
      groups.push([slot])
    }
  }

  alike = List.filled_by(groups.size, at => {
    if groups[at].size == 1 { return none }  // Any slot that's like it would be in its group.
    groups[..at].find_last_where(other => look_alike(problem, prints, other, groups[at]))
  })

  Twins { problem, groups, alike }
}

// For each slot, an earlier one that can be filled before it at no loss, if there is one. That's
// the twin before it or, for the first of an empty group, the first of an interchangeable one.
// Slots that are already taken are left out. It takes only a few steps for each slot.
pub fn Twins.earlier(self, is_taken: [Bool] = []) -> List<Int?> {
  claim are_sound(@problem, result)
  claim leaves_out(is_taken, result)

  var earlier = @chains(is_taken)
  is_empty = @groups.map(group => group.all(slot => is_taken.get(slot) != true))
  links = @links_to(is_empty)
  for at, group in @groups {
    invariant every each, slots in @groups { not is_empty[each] or is_chain(earlier, slots) }
    invariant every slot, before in earlier {
      if before is some(twin) {
        0 <= twin < slot
          and (are_twins(@problem, twin, slot) or any right in 0..at {
            is_empty[right]
              and @groups[right][0] == slot
              and links[right] is some(left)
              and @groups[left][0] == twin
          })
      }
    }

    if is_empty[at] and links[at] is some(other) { earlier[group[0]] = @groups[other][0] }
  }

  prove every right in 0..@groups.size {
    if is_empty[right] and links[right] is some(left) {
      may_wait_for(@problem, earlier, @groups[right][0], @groups[left][0])
    }
  } by {
    prove lead_chains(@problem, earlier, @groups[links[right] else 0], @groups[right])
  }

  earlier
}

// For each empty slot, the last empty one before it in its group.
fn Twins.chains(self, is_taken: [Bool]) -> List<Int?> {
  claim are_twins_in_order(@problem, result) and leaves_out(is_taken, result)
  claim every group in @groups { chains_if_empty(is_taken, result, group) }

  var earlier: List<Int?> = List.filled(@problem.slot_count, none)
  for group in @groups {
    spec before = earlier
    var last: Int? = none
    for place, slot in group {
      invariant every other, twin in earlier { group.has(other) or twin == before[other] }
      invariant if last is some(twin) { group[..place].has(twin) }
      invariant if is_untaken(is_taken, group) {
        is_chain(earlier, group[..place]) and (place == 0 or last == group[place - 1])
      }

      if is_taken.get(slot) == true { continue }
      proof twins_of_a_twin(@problem, group[0], last else slot, slot)
      earlier[slot] = replace(edit last, slot)
    }
  }

  earlier
}

// For each group, the last empty one before it that's interchangeable with it.
fn Twins.links_to(self, is_empty: [Bool]) -> List<Int?> {
  proved require is_empty.size == @groups.size
  claim are_links(@problem, @groups, result)
  claim every link in result {
    if link is some(other) { is_empty[other] }
  }

  var links = copy @alike
  for at, link in @alike {
    invariant are_links(@problem, @groups, links)
    invariant every later in at..links.size { links[later] == @alike[later] }

    if link is some(other) and not is_empty[other] {
      proof if links[other] is some(first) {
        alike_by_way_of(@problem, @groups[first], @groups[other], @groups[at])
      }

      links[at] = links[other]
    }
  }

  links
}

// Whether two groups of twins are interchangeable. The first slot of each can speak for the rest.
fn look_alike(problem: Problem, prints: Fingerprints, left: [Int], right: [Int]) -> Bool {
  claim if result { firsts_are_alike(problem, left, right) }

  if left.size != right.size or not prints.may_match(left, right) { return false }
  distances = problem.distances
  (a, b) = (left[0], right[0])
  if distances[a][a] != distances[b][b] or distances[a][b] != distances[b][a] { return false }
  if left.size > 1 and distances[a][left[1]] != distances[b][right[1]] { return false }
  for item, is_permitted in problem.is_permitted {
    if is_permitted[a] != is_permitted[b] { return false }
    if problem.move_charge(item, a) != problem.move_charge(item, b) { return false }
  }

  for other in 0..distances.size {
    is_same =
      distances[a][other] == distances[b][other] and distances[other][a] == distances[other][b]
    if not is_same and not left.has(other) and not right.has(other) { return false }
  }

  true
}
