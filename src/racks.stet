// Sorts slots into racks. The slots of a rack are all the same distance from each other, are alike
// as seen from any other slot, and are permitted to the same items.
import ./problem { Problem }
import ./scans

pub data Racks {
  count: Size,
  rack_of: List<Int>,      // For each slot.
  first_slots: List<Int>,  // For each rack.
  // For each two racks, the distance from a slot in one to another slot in the other.
  distances: List<List<Int>>,
}

// Returns none if it doesn't find the slots to be in at most so many racks.
pub fn find(problem: Problem, most: Size) -> Racks? {
  // Slots are usually numbered rack by rack.
  is_like_last = scans.for_each_row(
    problem.slot_count,
    slot => slot > 0 and have_same_view(problem.distances, slot - 1, slot),
  )
  var rack_of = List<Int>(), first_slots = List<Int>()
  for slot in 0..problem.slot_count {
    if is_like_last[slot] {
      rack_of.push(rack_of[slot - 1])
    } else if first_slots.find_where(first => have_same_view(problem.distances, first, slot))
        is some(rack) {
      rack_of.push(rack)
    } else {
      if first_slots.size == most { return none }
      rack_of.push(first_slots.size)
      first_slots.push(slot)
    }
  }

  // The slots of a rack have the same view, so the first one can speak for the rest.
  for first in first_slots {
    row = problem.distances[first]
    to_racks = distances_to_racks(row, first, rack_of, first_slots.size)
    for slot, rack in rack_of {
      if slot != first and to_racks[rack] != row[slot] { return none }
    }
  }

  for is_permitted in problem.is_permitted {
    if is_permitted.has(false) { split(edit rack_of, edit first_slots, is_permitted) }
    if first_slots.size > most { return none }
  }

  count = first_slots.size
  distances =
    first_slots.map(first => distances_to_racks(problem.distances[first], first, rack_of, count))
  Racks { count, rack_of, first_slots, distances }
}

// How far it is from a slot to another one in each rack, or 0 if there's no other.
fn distances_to_racks(row: [Int], from: Int, rack_of: [Int], count: Size) -> List<Int> {
  var distances = List.filled(count, 0)
  for slot, rack in rack_of {
    if slot != from { distances[rack] = row[slot] }
  }

  distances
}

// Whether two slots have the same distances to each other, to themselves and to every other slot.
fn have_same_view(distances: [List<Int>], earlier: Int, later: Int) -> Bool {
  (a, b) = (distances[earlier], distances[later])
  a[earlier] == b[later]
    and a[later] == b[earlier]
    and a[later + 1..] == b[later + 1..]
    and a[earlier + 1..later] == b[earlier + 1..later]
    and a[..earlier] == b[..earlier]
}

// Divides each rack that's only partly permitted to an item.
fn split(edit rack_of: [Int], edit first_slots: List<Int>, is_permitted: [Bool]) {
  var other_halves: List<Int?> = List.filled(first_slots.size, none)
  for slot, edit rack in rack_of {
    if is_permitted[slot] == is_permitted[first_slots[rack]] { continue }
    half = other_halves[rack] else first_slots.size
    if half == first_slots.size { first_slots.push(slot) }
    other_halves[rack] = half
    rack = half
  }
}

// How much longer a round trip is between two racks than one way within each of them.
pub fn Racks.detour(self, a: Int, b: Int) -> Int {
  @distances[a][b] + @distances[b][a] - @distances[a][a] - @distances[b][b]
}
