// Why the racks that are found are real ones. Nothing here is compiled.
part of racks

// Each slot is in a group, and each group has its first slot.
spec fn is_grouping(group_of: [Int], first_slots: [Int], slot_count: Int) -> Bool {
  group_of.size == slot_count
    and (every at in group_of { 0 <= at < first_slots.size })
    and every at, first in first_slots { 0 <= first < slot_count and group_of[first] == at }
}

spec fn goes_by_rack(is_permitted: [Bool], rack_of: [Int], first_slots: [Int]) -> Bool {
  is_grouping(rack_of, first_slots, is_permitted.size)
    and every slot, rack in rack_of { is_permitted[slot] == is_permitted[first_slots[rack]] }
}

spec fn see_the_same(distances: [List<Int>], a: Int, b: Int) -> Bool {
  cell(distances, a, a) == cell(distances, b, b)
    and cell(distances, a, b) == cell(distances, b, a)
    and every slot in 0..distances.size {
      slot == a or slot == b or cell(distances, a, slot) == cell(distances, b, slot)
    }
}

spec fn are_rack_mates(distances: [List<Int>], a: Int, b: Int) -> Bool {
  see_the_same(distances, a, b) and every slot in 0..distances.size {
    slot == a or slot == b or cell(distances, slot, a) == cell(distances, slot, b)
  }
}

spec fn groups_rack_mates(distances: [List<Int>], rack_of: [Int]) -> Bool {
  every a in 0..rack_of.size, b in 0..rack_of.size {
    if rack_of[a] == rack_of[b] { are_rack_mates(distances, a, b) }
  }
}

// Each slot but a group's first sees the same as an earlier one of its group.
spec fn is_chained(distances: [List<Int>], group_of: [Int], first_slots: [Int]) -> Bool {
  every slot, at in group_of {
    entry(first_slots, at) == slot
      or (0 <= entry(first_slots, at) < slot
        and see_the_same(distances, entry(first_slots, at), slot))
      or (slot > 0 and group_of[slot - 1] == at and see_the_same(distances, slot - 1, slot))
  }
}

// It's the same distance from a slot to all the others in any one rack.
spec fn sees_alike(distances: [List<Int>], from: Int, rack_of: [Int]) -> Bool {
  every a in 0..rack_of.size, b in 0..rack_of.size {
    if a != from and b != from and rack_of[a] == rack_of[b] {
      cell(distances, from, a) == cell(distances, from, b)
    }
  }
}

// The same, of that slot's row.
spec fn is_level(row: [Int], from: Int, rack_of: [Int]) -> Bool {
  every a in 0..rack_of.size, b in 0..rack_of.size {
    if a != from and b != from and rack_of[a] == rack_of[b] { entry(row, a) == entry(row, b) }
  }
}

spec fn has_view(distances: [List<Int>], from: Int, rack_of: [Int], view: [Int]) -> Bool {
  every slot, rack in rack_of {
    slot == from or cell(distances, from, slot) == entry(view, rack)
  }
}

proof fn mates_of_a_mate(distances: [List<Int>], middle: Int, a: Int, b: Int) {
  require 0 <= middle < distances.size, 0 <= a < distances.size, 0 <= b < distances.size
  require are_rack_mates(distances, middle, a), are_rack_mates(distances, middle, b)
  claim are_rack_mates(distances, a, b)
}

// What a group's first slot sees is handed down its chain.
proof fn sees_as_first(distances: [List<Int>], rack_of: [Int], first_slots: [Int], slot: Int) {
  require is_grouping(rack_of, first_slots, distances.size), 0 <= slot < distances.size
  require is_chained(distances, rack_of, first_slots)
  require every first in first_slots { sees_alike(distances, first, rack_of) }
  claim see_the_same(distances, first_slots[rack_of[slot]], slot)

  if slot > 0 { sees_as_first(distances, rack_of, first_slots, slot - 1) }
}

// If each first slot sees racks, the columns needn't be compared.
proof fn rows_are_enough(distances: [List<Int>], rack_of: [Int], first_slots: [Int]) {
  require is_grouping(rack_of, first_slots, distances.size)
  require is_chained(distances, rack_of, first_slots)
  require every first in first_slots { sees_alike(distances, first, rack_of) }
  claim groups_rack_mates(distances, rack_of)

  prove every slot in 0..distances.size {
    see_the_same(distances, first_slots[rack_of[slot]], slot)
  } by {
    sees_as_first(distances, rack_of, first_slots, slot)  // By induction along the chain.
  }
}

proof fn mates_look_alike(distances: [List<Int>], from: Int, rack_of: [Int]) {
  require groups_rack_mates(distances, rack_of), 0 <= from < distances.size
  claim is_level(distances[from], from, rack_of)
}
