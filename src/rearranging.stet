// Traffic costs least when the heaviest goes to the nearest slot, and so on down. That's the bound
// of Gilmore and Lawler. Nothing here is compiled.
import ./problem { entry }

// The positions are different, and their numbers never fall, or never rise.
pub spec fn is_in_order(numbers: [Int], positions: [Int], is_rising: Bool) -> Bool {
  every j in 0..positions.size {
    every i in 0..j {
      (earlier, later) = (entry(numbers, positions[i]), entry(numbers, positions[j]))
      positions[i] != positions[j] and if is_rising { earlier <= later } else { earlier >= later }
    }
  }
}

// What the first count partners' amounts cost, if each goes to the slot in the same position.
pub spec fn paired(
  amounts: [Int],
  partners: [Int],
  lengths: [Int],
  slots: [Int],
  count: Int,
) -> Int {
  if count <= 0 { return 0 }
  last = count - 1
  paired(amounts, partners, lengths, slots, last)
    + entry(amounts, entry(partners, last)) * entry(lengths, entry(slots, last))
}

spec fn are_among(slots: [Int], nearest: [Int]) -> Bool {
  slots.all_distinct(slot => slot) and every slot in slots { nearest.has(slot) }
}

// No different slots are nearer in total than as many of the nearest.
proof fn nearest_add_up_to_least(lengths: [Int], nearest: [Int], slots: [Int]) {
  require is_in_order(lengths, nearest, true), are_among(slots, nearest), slots.size <= nearest.size
  decreases slots.size
  claim slots.sum(slot => entry(lengths, slot))
    >= nearest[..slots.size].sum(slot => entry(lengths, slot))

  if slots.size > 0 {
    spec nearer = nearest[..slots.size - 1]
    if slots.find_where(slot => not nearer.has(slot)) is some(at) {
      nearest_add_up_to_least(lengths, nearest, slots.without(at))
    } else {
      pigeonhole(slots, slot => slot, nearer)
    }
  }
}

// All the extra distance so far costs at least the latest amount, which is the smallest.
proof fn detours_cost_more(
  amounts: [Int],
  partners: [Int],
  lengths: [Int],
  nearest: [Int],
  slots: [Int],
  count: Int,
) {
  require is_in_order(amounts, partners, false), is_in_order(lengths, nearest, true)
  require are_among(slots, nearest),
    0 < count <= slots.size <= nearest.size,
    partners.size == slots.size

  spec detour = slots[..count].sum(slot => entry(lengths, slot))
    - nearest[..count].sum(slot => entry(lengths, slot))
  claim detour >= 0
  claim paired(amounts, partners, lengths, slots, count)
      - paired(amounts, partners, lengths, nearest, count)
    >= entry(amounts, partners[count - 1]) * detour

  nearest_add_up_to_least(lengths, nearest, slots[..count])
  if count > 1 {
    detours_cost_more(amounts, partners, lengths, nearest, slots, count - 1)
    spec before = slots[..count - 1].sum(slot => entry(lengths, slot))
      - nearest[..count - 1].sum(slot => entry(lengths, slot))
    prove entry(amounts, partners[count - 2]) * before
      >= entry(amounts, partners[count - 1]) * before
  }
}

pub proof fn nearest_cost_least(
  amounts: [Int],
  partners: [Int],
  lengths: [Int],
  nearest: [Int],
  slots: [Int],
) {
  require is_in_order(amounts, partners, false), is_in_order(lengths, nearest, true)
  require are_among(slots, nearest),
    partners.size == slots.size,
    every amount in amounts { amount >= 0 }
  claim paired(amounts, partners, lengths, nearest, slots.size)
    <= paired(amounts, partners, lengths, slots, slots.size)

  pigeonhole(slots, slot => slot, nearest)
  if slots.size > 0 {
    detours_cost_more(amounts, partners, lengths, nearest, slots, slots.size)
  }
}

// Two lists of the same different numbers have the same size and the same sums.
pub proof fn same_members_add_up(a: [Int], b: [Int], term: fn(Int) -> Int) {
  require are_among(a, b), are_among(b, a)
  decreases a.size
  claim a.size == b.size and a.sum(term) == b.sum(term)

  if a.size > 0 and b.find(a[0]) is some(at) {
    same_members_add_up(a.without(0), b.without(at), term)
  }
}
