// Sorts slots into racks. The slots of a rack are all the same distance from each other, are alike
// as seen from any other slot, and are permitted to the same items.
import ./problem { Problem }
import ./scans

pub data Racks {
  count: Size,
  rack_of: List<Int>,      // For each slot.
  first_slots: List<Int>,  // For each rack.
  // For each two racks, the distance from a slot in one to another slot in the other.
  distances: List<List<Int>>,
}

// Returns none if there are more than so many racks.
pub fn find(problem: Problem, most: Size) -> Racks? {
  // Columns are slow to compare, and the rows nearly always tell the racks apart.
  var (rack_of, first_slots) = try group(problem.distances, most, compares_columns: false)
  if not first_slots.all(first => sees_racks(problem.distances, first, rack_of, first_slots.size)) {
    (rack_of, first_slots) = try group(problem.distances, most, compares_columns: true)
  }

  for is_permitted in problem.is_permitted {
    if is_permitted.has(false) { split(edit rack_of, edit first_slots, is_permitted) }
    if first_slots.size > most { return none }
  }

  count = first_slots.size
  distances =
    first_slots.map(first => distances_to_racks(problem.distances[first], first, rack_of, count))
  Racks { count, rack_of, first_slots, distances }
}

// Returns each slot's group and each group's first slot, or none if there are too many groups.
fn group(distances: [List<Int>], most: Size, compares_columns: Bool) -> (List<Int>, List<Int>)? {
  // Slots are usually numbered rack by rack.
  is_like_last = scans.for_each_row(
    distances.size,
    slot => slot > 0 and are_alike(distances, slot - 1, slot, compares_columns),
  )
  var group_of = List<Int>(), first_slots = List<Int>()
  for slot in 0..distances.size {
    if is_like_last[slot] {
      group_of.push(group_of[slot - 1])
    } else if first_slots.find_where(first => are_alike(distances, first, slot, compares_columns))
        is some(found) {
      group_of.push(found)
    } else {
      if first_slots.size == most { return none }
      group_of.push(first_slots.size)
      first_slots.push(slot)
    }
  }

  (group_of, first_slots)
}

// Whether it's the same distance from a slot to all the others in any one rack. The slots of its
// own rack have the same view, so it speaks for them too.
fn sees_racks(distances: [List<Int>], from: Int, rack_of: [Int], count: Size) -> Bool {
  row = distances[from]
  to_racks = distances_to_racks(row, from, rack_of, count)
  every slot in 0..row.size { slot == from or row[slot] == to_racks[rack_of[slot]] }
}

// How far it is from a slot to another one in each rack, or 0 if there's no other.
fn distances_to_racks(row: [Int], from: Int, rack_of: [Int], count: Size) -> List<Int> {
  var distances = List.filled(count, 0)
  for slot, rack in rack_of {
    if slot != from { distances[rack] = row[slot] }
  }

  distances
}

fn are_alike(distances: [List<Int>], earlier: Int, later: Int, compares_columns: Bool) -> Bool {
  if not have_same_view(distances, earlier, later) { return false }
  if not compares_columns { return true }
  for slot, row in distances {
    if slot != earlier and slot != later and row[earlier] != row[later] { return false }
  }

  true
}

// Whether two slots have the same distances to each other, to themselves and to every other slot.
fn have_same_view(distances: [List<Int>], earlier: Int, later: Int) -> Bool {
  (a, b) = (distances[earlier], distances[later])
  a[earlier] == b[later]
    and a[later] == b[earlier]
    and a[later + 1..] == b[later + 1..]
    and a[earlier + 1..later] == b[earlier + 1..later]
    and a[..earlier] == b[..earlier]
}

// Divides each rack that's only partly permitted to an item.
fn split(edit rack_of: [Int], edit first_slots: List<Int>, is_permitted: [Bool]) {
  var other_halves: List<Int?> = List.filled(first_slots.size, none)
  for slot, edit rack in rack_of {
    if is_permitted[slot] == is_permitted[first_slots[rack]] { continue }
    half = other_halves[rack] else first_slots.size
    if half == first_slots.size { first_slots.push(slot) }
    other_halves[rack] = half
    rack = half
  }
}

// How much longer a round trip is between two racks than one way within each of them.
pub fn Racks.detour(self, a: Int, b: Int) -> Int {
  @distances[a][b] + @distances[b][a] - @distances[a][a] - @distances[b][b]
}
