// The algebra behind the tiles. Nothing here is compiled. The slot after the last one is nowhere.
import ./cost_bounds { has_no_distance_over }
import ./pricing {
  alone, distance, exchanged, partial_price, predicted_saving, price, traffic_between,
}
import ./problem { Problem, entry }
import ./width { Ways, Width, ways }

// What an occupant sends to another, and receives from it.
pub spec fn flows(problem: Problem, item: Int, partner: Int) -> Ways {
  ways(traffic_between(problem, item, partner), traffic_between(problem, partner, item))
}

// The same, in total for the first count items.
pub spec fn total_flows(problem: Problem, item: Int, count: Int) -> Ways {
  if count <= 0 { return ways(0, 0) }
  (before, last) = (total_flows(problem, item, count - 1), flows(problem, item, count - 1))
  ways(before.out + last.out, before.back + last.back)
}

// The longest distance to a slot, and the longest one from it.
pub spec fn longest(problem: Problem, slot: Int) -> Ways {
  opaque

  if not (0 <= slot < problem.slot_count) { return ways(0, 0) }
  inward = problem.distances.map(row => row[slot])
  ways(inward.max() else 0, problem.distances[slot].max() else 0)
}

pub spec fn shortfall(problem: Problem, slot: Int, other: Int) -> Ways {
  longest(problem, slot).minus(ways(distance(problem, other, slot), distance(problem, slot, other)))
}

// How much farther a slot is from one than from another, but for the difference of their longest.
pub spec fn gap(problem: Problem, from: Int, to: Int, slot: Int) -> Ways {
  shortfall(problem, from, slot).minus(shortfall(problem, to, slot))
}

pub spec fn extra_length(problem: Problem, from: Int, to: Int) -> Int {
  longest(problem, to).minus(longest(problem, from)).total()
    - distance(problem, to, to)
    + distance(problem, from, from)
}

pub proof fn shortfalls_fit(problem: Problem, most: Int) {
  require has_no_distance_over(problem, most)
  claim every slot in 0..=problem.slot_count, other in 0..problem.slot_count {
    shortfall(problem, slot, other).are_within(0, most)
  }
}

// An item's price if each of the first count items were as far from the slot as any could be.
pub spec fn far_price(problem: Problem, item: Int, slot: Int, count: Int) -> Int {
  if item >= problem.item_count or slot >= problem.slot_count { return 0 }
  alone(problem, item, slot)
    + total_flows(problem, item, count).dot(longest(problem, slot).crossed())
}

pub spec fn price_in(problem: Problem, slot_of: [Int], item: Int, slot: Int) -> Int {
  if slot < problem.slot_count { price(problem, slot_of, item, slot) } else { 0 }
}

pub spec fn length_of<W: Width>(lengths: [W.Lengths], occupant: Int) -> Ways {
  if not (0 <= occupant < 16 * lengths.size) { return ways(0, 0) }
  W.in_lengths(lengths[occupant / 16], occupant % 16)
}

pub spec fn sum_of<W: Width>(sums: [[W.Sum; 16]], occupant: Int) -> Int {
  if 0 <= occupant < 16 * sums.size { W.in_sum(sums[occupant / 16][occupant % 16]) } else { 0 }
}

// What one partner's lengths add to an item's price.
pub spec fn pull<W: Width>(problem: Problem, lengths: [W.Lengths], item: Int, partner: Int) -> Int {
  flows(problem, item, partner).dot(length_of<W>(lengths, partner).crossed())
}

// The same, for the partners from one up to another.
pub spec fn pulls<W: Width>(
  problem: Problem,
  lengths: [W.Lengths],
  item: Int,
  from: Int,
  to: Int,
) -> Int {
  decreases max(to - from, 0)

  if to <= from { return 0 }
  pulls<W>(problem, lengths, item, from, to - 1) + pull<W>(problem, lengths, item, to - 1)
}

pub proof fn pulls_join<W: Width>(
  problem: Problem,
  lengths: [W.Lengths],
  item: Int,
  from: Int,
  middle: Int,
  to: Int,
) {
  require from <= middle <= to
  decreases to - middle
  claim pulls<W>(problem, lengths, item, from, to)
    == pulls<W>(problem, lengths, item, from, middle) + pulls<W>(problem, lengths, item, middle, to)

  if middle < to { pulls_join<W>(problem, lengths, item, from, middle, to - 1) }
}

pub proof fn nothing_pulls<W: Width>(
  problem: Problem,
  lengths: [W.Lengths],
  item: Int,
  from: Int,
  to: Int,
) {
  require every partner in from..to { pull<W>(problem, lengths, item, partner) == 0 }
  decreases max(to - from, 0)
  claim pulls<W>(problem, lengths, item, from, to) == 0

  if from < to { nothing_pulls<W>(problem, lengths, item, from, to - 1) }
}

// The lengths of the first count occupants are the gaps at their slots.
pub spec fn are_gaps<W: Width>(
  problem: Problem,
  lengths: [W.Lengths],
  slot_of: [Int],
  from: Int,
  to: Int,
  count: Int,
) -> Bool {
  every occupant in 0..count {
    length_of<W>(lengths, occupant) == gap(problem, from, to, entry(slot_of, occupant))
  }
}

// How much less an item's links with the first count items cost than they would at the farthest.
spec fn discount(problem: Problem, slot_of: [Int], item: Int, slot: Int, count: Int) -> Int {
  if count <= 0 { return 0 }
  last = count - 1
  discount(problem, slot_of, item, slot, last)
    + flows(problem, item, last).dot(shortfall(problem, slot, entry(slot_of, last)).crossed())
}

proof fn price_is_discounted(problem: Problem, slot_of: [Int], item: Int, slot: Int, count: Int) {
  claim far_price(problem, item, slot, count) - discount(problem, slot_of, item, slot, count)
    == if slot < problem.slot_count {
      partial_price(problem, slot_of, item, slot, count)
    } else {
      0
    }

  if count > 0 {
    price_is_discounted(problem, slot_of, item, slot, count - 1)
    spec last = count - 1
    spec there = entry(slot_of, last)
    spec flow = flows(problem, item, last)
    if item < problem.item_count and slot < problem.slot_count {
      prove far_price(problem, item, slot, count) - far_price(problem, item, slot, last)
        == flow.dot(longest(problem, slot).crossed())
      prove pricing.link(problem, item, slot, last, there)
        == flow.dot(longest(problem, slot).crossed())
          - flow.dot(shortfall(problem, slot, there).crossed())
    } else {
      prove flow == ways(0, 0) or shortfall(problem, slot, there) == ways(0, 0)
    }
  }
}

proof fn pulls_are_discounts<W: Width>(
  problem: Problem,
  lengths: [W.Lengths],
  slot_of: [Int],
  from: Int,
  to: Int,
  item: Int,
  count: Int,
) {
  require are_gaps<W>(problem, lengths, slot_of, from, to, count)
  claim pulls<W>(problem, lengths, item, 0, count)
    == discount(problem, slot_of, item, from, count) - discount(problem, slot_of, item, to, count)

  if count > 0 {
    pulls_are_discounts<W>(problem, lengths, slot_of, from, to, item, count - 1)
  }
}

pub proof fn pulls_give_the_prices<W: Width>(
  problem: Problem,
  lengths: [W.Lengths],
  slot_of: [Int],
  from: Int,
  to: Int,
  item: Int,
  end: Int,
) {
  spec count = problem.item_count

  require are_gaps<W>(problem, lengths, slot_of, from, to, count), end >= count

  claim price_in(problem, slot_of, item, to) - price_in(problem, slot_of, item, from)
    == far_price(problem, item, to, count)
      - far_price(problem, item, from, count)
      + pulls<W>(problem, lengths, item, 0, end)

  price_is_discounted(problem, slot_of, item, from, count)
  pulls_are_discounts<W>(problem, lengths, slot_of, from, to, item, count)
  nothing_pulls<W>(problem, lengths, item, count, end)
}

// What's added to an occupant's saving with a, or with b, when those two swap.
pub spec fn line(problem: Problem, slot_of: [Int], a: Int, b: Int, mover: Int, other: Int) -> Int {
  opaque

  (from, to) = (entry(slot_of, a), entry(slot_of, b))
  length = gap(problem, from, to, entry(slot_of, other)).total() + extra_length(problem, from, to)
  change = price(problem, slot_of, mover, to)
    - price(problem, slot_of, mover, from)
    - price(problem, slot_of, other, to)
    + price(problem, slot_of, other, from)
    - flows(problem, other, mover).total() * length
  if mover == a { change } else { -change }
}

// How much more traffic an occupant has with a than with b.
pub spec fn extra_flows(problem: Problem, occupant: Int, a: Int, b: Int) -> Ways {
  flows(problem, occupant, a).minus(flows(problem, occupant, b))
}

// What's then added to every saving, with the occupants in their new slots.
pub spec fn shift(problem: Problem, after: [Int], a: Int, b: Int, item: Int, other: Int) -> Int {
  opaque

  (from, to) = (entry(after, b), entry(after, a))
  (here, there) = (entry(after, item), entry(after, other))
  amounts = extra_flows(problem, item, a, b).minus(extra_flows(problem, other, a, b))
  amounts.dot(gap(problem, from, to, here).minus(gap(problem, from, to, there)))
}

// The shift is how the prices that go into a saving change.
proof fn shift_is_price_change(
  problem: Problem,
  slot_of: [Int],
  a: Int,
  b: Int,
  item: Int,
  other: Int,
) {
  require 0 <= a < problem.item_count <= slot_of.size, a < b < slot_of.size

  spec after = exchanged(slot_of, a, b)
  spec here = entry(after, item)
  spec there = entry(after, other)
  claim predicted_saving(problem, after, item, other)
    == saving_between(problem, slot_of, item, here, other, there)
      + shift(problem, after, a, b, item, other)

  spec gaps =
    gap(problem, slot_of[a], slot_of[b], here).minus(gap(problem, slot_of[a], slot_of[b], there))
  prove entry(after, a) == slot_of[b] and entry(after, b) == slot_of[a]
  prove shift(problem, after, a, b, item, other)
    == extra_flows(problem, item, a, b).dot(gaps) - extra_flows(problem, other, a, b).dot(gaps)
  swap_changes_prices(problem, slot_of, a, b, item, here, there)
  swap_changes_prices(problem, slot_of, a, b, other, here, there)
}

// How much farther it is from a slot to one than to another, and back.
spec fn farther(problem: Problem, from: Int, to: Int, slot: Int) -> Ways {
  ways(
    distance(problem, slot, to) - distance(problem, slot, from),
    distance(problem, to, slot) - distance(problem, from, slot),
  )
}

proof fn gaps_differ_by_distances(
  problem: Problem,
  from: Int,
  to: Int,
  here: Int,
  there: Int,
  amounts: Ways,
) {
  claim amounts.dot(gap(problem, from, to, here).minus(gap(problem, from, to, there)))
    == amounts.dot(farther(problem, from, to, here))
      - amounts.dot(farther(problem, from, to, there))
}

proof fn swap_adds_to_price(
  problem: Problem,
  slot_of: [Int],
  a: Int,
  b: Int,
  item: Int,
  slot: Int,
) {
  require 0 <= a < problem.item_count <= slot_of.size, a < b < slot_of.size
  claim price(problem, exchanged(slot_of, a, b), item, slot) - price(problem, slot_of, item, slot)
    == extra_flows(problem, item, a, b).dot(farther(problem, slot_of[a], slot_of[b], slot))

  pricing.swap_changes_price(problem, slot_of, a, b, item, slot)
}

proof fn swap_changes_prices(
  problem: Problem,
  slot_of: [Int],
  a: Int,
  b: Int,
  item: Int,
  here: Int,
  there: Int,
) {
  require 0 <= a < problem.item_count <= slot_of.size, a < b < slot_of.size

  spec after = exchanged(slot_of, a, b)
  spec gaps =
    gap(problem, slot_of[a], slot_of[b], here).minus(gap(problem, slot_of[a], slot_of[b], there))
  claim price(problem, after, item, here) - price(problem, after, item, there)
    == price(problem, slot_of, item, here)
      - price(problem, slot_of, item, there)
      + extra_flows(problem, item, a, b).dot(gaps)

  swap_adds_to_price(problem, slot_of, a, b, item, here)
  swap_adds_to_price(problem, slot_of, a, b, item, there)

  // The longest distances cancel out. An importer's shorter search needs this spelled out.
  gaps_differ_by_distances(
    problem,
    slot_of[a],
    slot_of[b],
    here,
    there,
    extra_flows(problem, item, a, b),
  )
}

// A saving by the prices of a placement, but for any two slots.
spec fn saving_between(
  problem: Problem,
  slot_of: [Int],
  a: Int,
  here: Int,
  b: Int,
  there: Int,
) -> Int {
  price(problem, slot_of, a, here)
    - price(problem, slot_of, a, there)
    + price(problem, slot_of, b, there)
    - price(problem, slot_of, b, here)
    - pricing.overlap(problem, a, here, b, there)
}

// A line is what changes when one of a saving's two occupants starts from its new slot.
proof fn line_is_slot_change(problem: Problem, slot_of: [Int], a: Int, b: Int, other: Int) {
  require a != b

  spec from = entry(slot_of, a)
  spec to = entry(slot_of, b)
  spec there = entry(slot_of, other)
  claim line(problem, slot_of, a, b, a, other)
    == saving_between(problem, slot_of, a, to, other, there)
      - predicted_saving(problem, slot_of, a, other)
  claim line(problem, slot_of, a, b, b, other)
    == saving_between(problem, slot_of, b, from, other, there)
      - predicted_saving(problem, slot_of, b, other)

  overlap_changes_by_length(problem, a, other, from, to, there)  // For a's line,
  overlap_changes_by_length(problem, b, other, from, to, there)  // and for b's.
}

proof fn overlap_changes_by_length(
  problem: Problem,
  mover: Int,
  other: Int,
  from: Int,
  to: Int,
  there: Int,
) {
  spec length = gap(problem, from, to, there).total() + extra_length(problem, from, to)
  claim pricing.overlap(problem, mover, to, other, there)
      - pricing.overlap(problem, mover, from, other, there)
    == flows(problem, other, mover).total() * length

  // The longest distances cancel out here too.
  prove length
    == farther(problem, from, to, there).total()
      - distance(problem, to, to)
      + distance(problem, from, from)
}

// The lines and the shift bring each saving up to date, apart from that of the swap back.
pub proof fn swap_changes_saving(
  problem: Problem,
  slot_of: [Int],
  a: Int,
  b: Int,
  item: Int,
  other: Int,
) {
  require 0 <= a < problem.item_count <= slot_of.size, a < b < slot_of.size
  require 0 <= item < other < slot_of.size, item != a or other != b

  spec after = exchanged(slot_of, a, b)
  claim predicted_saving(problem, after, item, other)
    == predicted_saving(problem, slot_of, item, other)
      + (if item == a or item == b { line(problem, slot_of, a, b, item, other) } else { 0 })
      + (if other == a or other == b { line(problem, slot_of, a, b, other, item) } else { 0 })
      + shift(problem, after, a, b, item, other)

  shift_is_price_change(problem, slot_of, a, b, item, other)
  if item == a or item == b {
    line_is_slot_change(problem, slot_of, a, b, other)
  } else if other == a or other == b {
    line_is_slot_change(problem, slot_of, a, b, item)
    prove predicted_saving(problem, slot_of, item, other)
      == predicted_saving(problem, slot_of, other, item)
    prove saving_between(problem, slot_of, item, after[item], other, after[other])
      == saving_between(problem, slot_of, other, after[other], item, after[item])
  }
}
