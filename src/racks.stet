// Sorts slots into racks. The slots of a rack are all the same distance from each other, and are
// alike as seen from any other slot. Any two of them are called rack mates.
part racks_proofs

import ./cost_bounds
import ./fingerprints { Fingerprints }
import ./problem { Problem, cell, entry, is_square }
import ./scans

pub data Racks {
  count: Size,
  rack_of: List<Int>,      // For each slot.
  first_slots: List<Int>,  // For each rack.
  // For each two racks, the distance from a slot in one to another slot in the other.
  distances: List<List<Int>>,
}

// The racks give every distance between two slots, and each one's first slot speaks for the rest.
pub spec fn Racks.describe(self, problem: Problem) -> Bool {
  is_grouping(@rack_of, @first_slots, problem.slot_count)
    and @first_slots.size == @count
    and is_square(@distances, @count)
    and (every row in @distances {
      every length in row { 0 <= length <= cost_bounds.reach(problem) }
    })
    and (every row in problem.is_permitted { goes_by_rack(row, @rack_of, @first_slots) })
    and every from in 0..problem.slot_count {
      first = @first_slots[@rack_of[from]]
      cell(problem.distances, from, from) == cell(problem.distances, first, first)
        and every to in 0..problem.slot_count {
          from == to
            or cell(problem.distances, from, to) == cell(@distances, @rack_of[from], @rack_of[to])
        }
    }
}

// Returns none if there are more than so many racks.
pub fn find_by_distance(problem: Problem, most: Size) -> Racks? {
  (rack_of, first_slots) = try group_by_distance(problem.distances, most)
  Racks(problem, rack_of, first_slots)
}

// The same, but each rack is then divided until its slots are all permitted to the same items.
pub fn find_and_divide(problem: Problem, most: Size) -> Racks? {
  claim if result is some(racks) { racks.describe(problem) }

  var (rack_of, first_slots) = try group_by_distance(problem.distances, most)
  for item, is_permitted in problem.is_permitted {
    // Each half of a rack still holds only rack mates.
    invariant groups_rack_mates(problem.distances, rack_of)

    invariant is_grouping(rack_of, first_slots, problem.slot_count)
    invariant every done in 0..item {
      goes_by_rack(problem.is_permitted[done], rack_of, first_slots)
    }

    if is_permitted.has(false) { split(edit rack_of, edit first_slots, is_permitted) }
    if first_slots.size > most { return none }
  }

  Racks(problem, rack_of, first_slots)
}

// Measures the distances between groups of rack mates.
fn Racks.new(problem: Problem, take rack_of: List<Int>, take first_slots: List<Int>) -> Racks {
  proved require is_grouping(rack_of, first_slots, problem.slot_count)
  proved require groups_rack_mates(problem.distances, rack_of)
  claim if every row in problem.is_permitted { goes_by_rack(row, old rack_of, old first_slots) } {
    result.describe(problem)
  }

  count = first_slots.size
  distances =
    first_slots.map(first => distances_to_racks(problem.distances[first], first, rack_of, count))
  proof cost_bounds.keeps_limits(problem)
  prove every rack, first in first_slots {
    has_view(problem.distances, first, rack_of, distances[rack])
  } by {
    mates_look_alike(problem.distances, first, rack_of)
  }

  Racks { count, rack_of, first_slots, distances }
}

// Groups the slots that no distance tells apart.
fn group_by_distance(distances: [List<Int>], most: Size) -> (List<Int>, List<Int>)? {
  proved require is_square(distances, distances.size)
  claim if result is some((groups, firsts)) {
    is_grouping(groups, firsts, distances.size) and groups_rack_mates(distances, groups)
  }

  // Columns are slow to compare, and the rows nearly always tell the racks apart.
  (rack_of, first_slots) = try group(distances, most, compares_columns: false)
  if not first_slots.all(first => sees_racks(distances, first, rack_of, first_slots.size)) {
    return group(distances, most, compares_columns: true)
  }

  proof rows_are_enough(distances, rack_of, first_slots)
  (rack_of, first_slots)
}

// Returns each slot's group and each group's first slot, or none if there are too many groups.
fn group(distances: [List<Int>], most: Size, compares_columns: Bool) -> (List<Int>, List<Int>)? {
  proved require is_square(distances, distances.size)
  claim if result is some((groups, firsts)) {
    is_grouping(groups, firsts, distances.size) and is_chained(distances, groups, firsts)
  }

  claim if compares_columns and result is some((groups, _)) { groups_rack_mates(distances, groups) }

  // Slots are usually numbered rack by rack.
  is_like_last = scans.for_each_row(
    distances.size,
    slot => slot > 0 and are_alike(distances, slot - 1, slot, compares_columns),
  )

  // The rest are compared with each group. With only a few, that reads less than fingerprints
  // would.
  unlike = is_like_last.count(is_like => not is_like)
  prints: Fingerprints? = if unlike > distances.size.isqrt() {
    Fingerprints(distances)
  } else {
    none
  }

  var group_of = List<Int>(), first_slots = List<Int>()
  for slot in 0..distances.size {
    invariant is_grouping(group_of, first_slots, slot)
      and is_chained(distances, group_of, first_slots)
    invariant if compares_columns {
      every done, at in group_of { are_rack_mates(distances, first_slots[at], done) }
    }

    if is_like_last[slot] {
      prove if compares_columns {
        are_rack_mates(distances, first_slots[group_of[slot - 1]], slot)
      } by {
        mates_of_a_mate(distances, slot - 1, first_slots[group_of[slot - 1]], slot)
      }

      group_of.push(group_of[slot - 1])
    } else if first_slots.find_where(first => {
      (prints?.may_match([first], [slot]) else true)
        and are_alike(distances, first, slot, compares_columns)
    }) is some(found) {
      group_of.push(found)
    } else {
      if first_slots.size == most { return none }
      group_of.push(first_slots.size)
      first_slots.push(slot)
    }
  }

  (group_of, first_slots)
}

// Whether it's the same distance from a slot to all the others in any one rack. The slots of its
// own rack have the same view, so it speaks for them too.
fn sees_racks(distances: [List<Int>], from: Int, rack_of: [Int], count: Size) -> Bool {
  proved require is_square(distances, rack_of.size), 0 <= from < rack_of.size
  proved require every rack in rack_of { 0 <= rack < count }
  claim if result { sees_alike(distances, from, rack_of) }

  row = distances[from]
  to_racks = distances_to_racks(row, from, rack_of, count)
  every slot in 0..row.size { slot == from or row[slot] == to_racks[rack_of[slot]] }
}

// How far it is from a slot to another one in each rack, or 0 if there's no other.
fn distances_to_racks(row: [Int], from: Int, rack_of: [Int], count: Size) -> List<Int> {
  proved require row.size == rack_of.size, every rack in rack_of { 0 <= rack < count }
  claim result.size == count and every length in result { length == 0 or row.has(length) }
  claim if is_level(row, from, rack_of) {
    every slot, rack in rack_of { slot == from or row[slot] == result[rack] }
  }

  var distances = List.filled(count, 0)
  for slot, rack in rack_of {
    if slot != from { distances[rack] = row[slot] }
  }

  distances
}

fn are_alike(distances: [List<Int>], earlier: Int, later: Int, compares_columns: Bool) -> Bool {
  proved require is_square(distances, distances.size), 0 <= earlier < later < distances.size
  claim if result { see_the_same(distances, earlier, later) }
  claim if result and compares_columns { are_rack_mates(distances, earlier, later) }

  if not have_same_view(distances, earlier, later) { return false }
  if not compares_columns { return true }
  for slot, row in distances {
    if slot != earlier and slot != later and row[earlier] != row[later] { return false }
  }

  true
}

// Whether two slots have the same distances to each other, to themselves and to every other slot.
fn have_same_view(distances: [List<Int>], earlier: Int, later: Int) -> Bool {
  proved require is_square(distances, distances.size), 0 <= earlier < later < distances.size
  claim if result { see_the_same(distances, earlier, later) }

  (a, b) = (distances[earlier], distances[later])
  a[earlier] == b[later]
    and a[later] == b[earlier]
    and a[later + 1..] == b[later + 1..]
    and a[earlier + 1..later] == b[earlier + 1..later]
    and a[..earlier] == b[..earlier]
}

// Divides each rack that's only partly permitted to an item.
fn split(edit rack_of: [Int], edit first_slots: List<Int>, is_permitted: [Bool]) {
  proved require is_grouping(rack_of, first_slots, is_permitted.size)
  claim is_grouping(rack_of, first_slots, is_permitted.size)
  claim goes_by_rack(is_permitted, rack_of, first_slots)
  claim every slot, rack in rack_of { (old rack_of)[first_slots[rack]] == (old rack_of)[slot] }

  var other_halves: List<Int?> = List.filled(first_slots.size, none)
  for slot, edit rack in rack_of {
    invariant every whole, part in other_halves {
      if part is some(half) {
        0 <= half < first_slots.size
          and (old rack_of)[first_slots[half]] == whole
          and is_permitted[first_slots[half]] != is_permitted[first_slots[whole]]
      }
    }

    if is_permitted[slot] == is_permitted[first_slots[rack]] { continue }
    half = other_halves[rack] else first_slots.size
    if half == first_slots.size { first_slots.push(slot) }
    other_halves[rack] = half
    rack = half
  }
}

// How much longer a round trip is between two racks than one way within each of them.
pub fn Racks.detour(self, a: Int, b: Int) -> Int {
  @distances[a][b] + @distances[b][a] - @distances[a][a] - @distances[b][b]
}
