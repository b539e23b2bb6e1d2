// A placement, with a table of what every swap would save that's kept up to date as swaps are made.
//
// Each slot has an occupant. The first occupants are the items, and the rest stand in the empty
// slots and have no traffic, so moving to an empty slot is a swap like any other.
part swap_proofs

import ./cost_bounds
import ./pricing { distance, exchanged, predicted_saving, price, traffic_between }
import ./problem { BadPlacement, Problem, entry, max_cost }

// The item goes to the slot, and whatever is there goes to the item's old slot.
pub data Swap { item: Int, slot: Int, saving: Int }

pub type SwapTable {
  pub readonly problem: read Problem,
  slot_of: List<Int>,      // For each occupant.
  occupant_of: List<Int>,  // For each slot.
  pub readonly cost: Int,
  // prices[item][slot] is what the item would add to the cost there, if nothing else moved.
  prices: List<List<Int>>,
  // savings[occupant][item] is what swapping the two would save, for each item < occupant.
  savings: List<List<Int>>,
}
  claim @problem.item_count <= @problem.slot_count
  claim are_inverses(@slot_of, @occupant_of, @problem.slot_count)
  claim @problem.is_valid(@slot_of[..@problem.item_count])
  claim @cost == @problem.true_cost(@slot_of[..@problem.item_count])
  claim prices_are_right(@problem, @slot_of, @prices)
  claim savings_are_right(@problem, @slot_of, @savings)

// The placement after an item goes to a slot, and whatever is there goes to the item's old slot.
pub spec fn after_swap(slots: [Int], item: Int, slot: Int) -> [Int] {
  require 0 <= item < slots.size

  slots.map(each => if each == slot { slots[item] } else { each }).with_item_at(item, slot)
}

// The swap is permitted, and saves exactly what it says.
pub spec fn SwapTable.predicts_truly(self, swap: Swap) -> Bool {
  before = @slot_of[..@problem.item_count]
  if not (0 <= swap.item < before.size) { return false }
  after = after_swap(before, swap.item, swap.slot)
  @problem.is_valid(after) and swap.saving == @problem.true_cost(before) - @problem.true_cost(after)
}

// The same, and it moves the item.
pub spec fn SwapTable.offers(self, swap: Swap) -> Bool {
  @predicts_truly(swap) and @slot_of[swap.item] != swap.slot
}

// The swap passes the test, and isn't an exchange that would pass as a move of a lower item.
pub spec fn SwapTable.is_first_way_to_pass(self, swap: Swap, accepts: fn(Swap) -> Bool) -> Bool {
  0 <= swap.item < @problem.item_count and accepts(swap) and every lower in 0..swap.item {
    @slot_of[lower] != swap.slot
      or not accepts(Swap { item: lower, slot: @slot_of[swap.item], saving: swap.saving })
  }
}

// What a swap would really save, if it's permitted and moves anything.
pub spec fn SwapTable.true_saving(self, item: Int, slot: Int) -> Int? {
  require 0 <= item < @problem.item_count

  before = @slot_of[..@problem.item_count]
  after = after_swap(before, item, slot)
  if slot == before[item] or not @problem.is_valid(after) { return none }
  @problem.true_cost(before) - @problem.true_cost(after)
}

// Builds the table for a valid placement. It takes a step for each slot and each pair with traffic.
pub fn SwapTable.new(problem: Problem, slots: [Int]) -> SwapTable fails BadPlacement {
  claim never panics
  claim succeeds == problem.is_valid(slots)
  claim if succeeds {
    identical(result.problem, problem) and result.slots() == slots
  }

  cost = problem.cost(slots)
  proof pigeonhole_in_range(slots, slot => slot, 0, problem.slot_count)
  (slot_of, occupant_of) = fill_empty_slots(slots, problem.slot_count)
  prices = prices_for(problem, slot_of)
  savings = savings_for(problem, slot_of, prices)
  SwapTable { problem, slot_of, occupant_of, cost, prices, savings }
}

// Each item's slot.
pub fn SwapTable.slots(self) -> [Int] {
  claim @problem.is_valid(result) and @cost == @problem.true_cost(result)

  @slot_of[..@problem.item_count]
}

// The item in a slot, or none if it's empty.
pub fn SwapTable.item_in(self, slot: Int) -> Int? {
  require 0 <= slot < @problem.slot_count

  if @occupant_of[slot] < @problem.item_count { @occupant_of[slot] } else { none }
}

// What it would save to put an item in a slot, and whatever is there in the item's old slot. That's
// negative if the cost would rise, and none if the swap isn't permitted.
pub fn SwapTable.saving(self, item: Int, slot: Int) -> Int? {
  require 0 <= item < @problem.item_count, 0 <= slot < @problem.slot_count
  spec after = after_swap(@slots(), item, slot)
  claim never panics
  claim (result is not none) == @problem.is_valid(after)
  claim if result is some(saving) {
    saving == @problem.true_cost(@slots()) - @problem.true_cost(after)
  }

  other = @occupant_of[slot]
  proof swap_is_exchange(self, item, slot)
  if other == item { return 0 }
  if @may_swap(item, other) { @savings[max(item, other)][min(item, other)] } else { none }
}

// What each of the first few items would save by going to a slot, even if that's forbidden. Those
// are the items below the slot's occupant, so the slots' lists have each swap once between them.
internal fn SwapTable.savings_into(self, slot: Int) -> [Int] {
  require 0 <= slot < @problem.slot_count

  @savings[@occupant_of[slot]]
}

// Makes that swap in about items × slots steps, or fewer if the traffic is sparse. If it isn't
// permitted, nothing changes.
pub fn SwapTable.swap(edit self, item: Int, slot: Int) fails BadPlacement {
  require 0 <= item < @problem.item_count, 0 <= slot < @problem.slot_count
  spec after = after_swap((old self).slots(), item, slot)
  claim succeeds == @problem.is_valid(after)
  claim if succeeds { @slots() == after } else { identical(self, old self) }
  claim identical(@problem, old @problem)
  claim never panics

  other = @occupant_of[slot]
  proof swap_is_exchange(self, item, slot)
  saving = @saving(item, slot)
    else fail :forbidden(if @problem.is_permitted[item][slot] { other } else { item })

  if other == item { return }
  shift = shift_for(@problem, @slot_of, item, other)
  spec before = @slot_of
  spec old_savings = @savings
  @occupant_of.swap(@slot_of[item], slot)
  @slot_of.swap(item, other)
  prove @slot_of == exchanged(before, item, other)
  proof cost_bounds.cost_is_bounded(@problem, after)
  @cost -= saving
  proof prices_can_shift(@problem, before, item, other, shift, @prices)
  shift_prices(edit @prices, shift)
  proof shifted_prices_are_right(@problem, before, item, other, shift, old @prices, @prices)
  proof savings_can_shift(@problem, before, item, other, shift, @savings)
  shift_savings(edit @savings, @slot_of, shift)
  proof shifted_savings_are_right(@problem, before, item, other, shift, old_savings, @savings)
  refresh_savings(edit @savings, @problem, @slot_of, @prices, item)
  refresh_savings(edit @savings, @problem, @slot_of, @prices, other)
}

fn SwapTable.may_swap(self, item: Int, other: Int) -> Bool {
  @problem.is_permitted[item][@slot_of[other]]
    and (other >= @problem.item_count or @problem.is_permitted[other][@slot_of[item]])
}

// Returns each occupant's slot, and each slot's occupant.
pub fn fill_empty_slots(slots: [Int], slot_count: Size) -> (List<Int>, List<Int>) {
  proved require slots.size <= slot_count, every slot in slots { 0 <= slot < slot_count }
  proved require every item in 0..slots.size {
    every other in 0..item { slots[other] != slots[item] }
  }

  claim are_inverses(result.0, result.1, slot_count) and result.0[..slots.size] == slots

  var slot_of = List.filled_by(slot_count, slot => slot)
  var occupant_of = List.filled_by(slot_count, slot => slot)
  for item, slot in slots {
    invariant are_inverses(slot_of, occupant_of, slot_count)
    invariant every done in 0..item { slot_of[done] == slots[done] }

    other = occupant_of[slot]
    occupant_of.swap(slot_of[item], slot)
    slot_of.swap(item, other)
  }

  (slot_of, occupant_of)
}

// The traffic from one occupant to another. An item's traffic with itself is priced separately.
fn flow(problem: Problem, from: Int, to: Int) -> Int {
  proved require from >= 0, to >= 0
  claim result == traffic_between(problem, from, to)
  claim never panics

  are_two_items = from != to and from < problem.item_count and to < problem.item_count
  if are_two_items { problem.traffic[from][to] } else { 0 }
}

fn prices_for(problem: Problem, slot_of: [Int]) -> List<List<Int>> {
  proved require has_a_slot_for_each(problem, slot_of)
  claim prices_are_right(problem, slot_of, result)

  proof cost_bounds.keeps_limits(problem)
  var prices = prices_alone(problem)
  for partner in 0..problem.item_count {
    invariant every item in 0..problem.item_count {
      every slot in 0..problem.slot_count {
        prices[item][slot] == pricing.partial_price(problem, slot_of, item, slot, partner)
      }
    }

    shift = arrival(problem, partner, slot_of[partner])
    prove every item in 0..problem.item_count, slot in 0..problem.slot_count {
      can_add(
        prices[item][slot],
        shift.sent[item] * shift.outward[slot],
        shift.received[item] * shift.inward[slot],
      )
    } by {
      cost_bounds.price_is_bounded(problem, slot_of, item, slot, partner)
      cost_bounds.products_are_bounded(problem, item, partner, shift.outward[slot])
      cost_bounds.products_are_bounded(problem, partner, item, shift.inward[slot])
    }

    shift_prices(edit prices, shift)
  }

  prices
}

fn prices_alone(problem: Problem) -> List<List<Int>> {
  claim is_grid(problem, result) and every item, row in result {
    every slot, each in row { each == pricing.alone(problem, item, slot) }
  }

  claim never panics

  List.filled_by(problem.item_count, item => {
    List.filled_by(problem.slot_count, slot => problem.cost_alone(item, slot))
  })
}

// How the prices change when a partner is put in a slot.
fn arrival(problem: Problem, partner: Int, there: Int) -> Shift {
  proved require partner >= 0, 0 <= there < problem.slot_count
  claim is_arrival(problem, partner, there, result)
  claim never panics

  Shift {
    sent: List.filled_by(problem.item_count, item => flow(problem, item, partner)),
    received: List.filled_by(problem.item_count, item => flow(problem, partner, item)),
    outward: problem.distances.map(row => row[there]),
    inward: problem.distances[there],
  }
}

fn savings_for(problem: Problem, slot_of: [Int], prices: [List<Int>]) -> List<List<Int>> {
  proved require has_a_slot_for_each(problem, slot_of), prices_are_right(problem, slot_of, prices)
  claim savings_are_right(problem, slot_of, result)

  List.filled_by(problem.slot_count, occupant => {
    List.filled_by(min(occupant, problem.item_count), item => {
      saving_from_prices(problem, slot_of, prices, occupant, item)
    })
  })
}

// Adds a × xs + b × ys to a row.
fn add_scaled(edit row: [Int], a: Int, xs: [Int], b: Int, ys: [Int]) {
  require xs.size == row.size, ys.size == row.size
  proved require every at in 0..row.size { can_add(row[at], a * xs[at], b * ys[at]) }
  claim never panics
  claim every at in 0..row.size { row[at] == (old row)[at] + a * xs[at] + b * ys[at] }

  if a == 0 and b == 0 { return }
  for at in 0..row.size { row[at] += a * xs[at] + b * ys[at] }
}

fn saving_from_prices(
  problem: Problem,
  slot_of: [Int],
  prices: [List<Int>],
  occupant: Int,
  item: Int,
) -> Int {
  proved require has_a_slot_for_each(problem, slot_of), prices_are_right(problem, slot_of, prices)
  proved require 0 <= item < problem.item_count, item < occupant < problem.slot_count
  claim result == predicted_saving(problem, slot_of, item, occupant)
  claim never panics

  here = slot_of[item]
  there = slot_of[occupant]
  proof cost_bounds.keeps_limits(problem)
  proof cost_bounds.price_is_bounded(problem, slot_of, item, here, problem.item_count)
  proof cost_bounds.price_is_bounded(problem, slot_of, item, there, problem.item_count)
  item_saves = prices[item][here] - prices[item][there]
  if occupant >= problem.item_count {
    proof pricing.stand_in_is_free(problem, slot_of, occupant, here, problem.item_count)
    return item_saves
  }

  // Each price supposes that the other item stays put, so their own traffic needs correcting.
  proof cost_bounds.price_is_bounded(problem, slot_of, occupant, here, problem.item_count)
  proof cost_bounds.price_is_bounded(problem, slot_of, occupant, there, problem.item_count)
  proof cost_bounds.nearby_traffic_is_bounded(problem, item, occupant, item, occupant)
  distances = problem.distances
  apart = distances[here][there] + distances[there][here]
  together = distances[here][here] + distances[there][there]
  between = problem.traffic[item][occupant] + problem.traffic[occupant][item]
  proof product_is_bounded(between, apart - together, between, 2 * cost_bounds.reach(problem))
  item_saves + prices[occupant][there] - prices[occupant][here] - between * (apart - together)
}

// When a swaps with b, the price of occupant o in slot s changes by
// sent[o] × outward[s] + received[o] × inward[s]. Adding a partner to the prices has the same form.
data Shift {
  sent: List<Int>,  // How much more each occupant sends to a than to b.
  received: List<Int>,  // How much more it receives from a than from b.
  outward: List<Int>,  // How much farther it is from each slot to a's new slot than to its old one.
  inward: List<Int>,  // The same, in the other direction.
}

fn shift_for(problem: Problem, slot_of: [Int], a: Int, b: Int) -> Shift {
  proved require has_a_slot_for_each(problem, slot_of), 0 <= a < slot_of.size, 0 <= b < slot_of.size
  claim is_shift_for(problem, slot_of, a, b, result)
  claim never panics

  proof cost_bounds.keeps_limits(problem)
  count = problem.slot_count
  distances = problem.distances
  from = slot_of[a]
  to = slot_of[b]
  Shift {
    sent: List.filled_by(count, other => flow(problem, other, a) - flow(problem, other, b)),
    received: List.filled_by(count, other => flow(problem, a, other) - flow(problem, b, other)),
    outward: List.filled_by(count, slot => distances[slot][to] - distances[slot][from]),
    inward: List.filled_by(count, slot => distances[to][slot] - distances[from][slot]),
  }
}

fn shift_prices(edit prices: [List<Int>], shift: Shift) {
  proved require has_room_to_shift(prices, shift)
  claim prices_were_shifted(old prices, prices, shift)
  claim never panics

  for item, edit row in prices {
    add_scaled(edit row, shift.sent[item], shift.outward, shift.received[item], shift.inward)
  }
}

// Corrects the saving of each pair of occupants that stayed where they were.
simd fn shift_savings(edit savings: [List<Int>], slot_of: [Int], shift: Shift) {
  proved require savings.size == slot_of.size,
    every occupant, row in savings { row.size <= occupant }
  proved require has_room_to_correct(savings, slot_of, shift)
  claim savings_were_shifted(old savings, savings, slot_of, shift)
  claim never panics

  count = slot_of.size
  sent = shift.sent[..count]
  received = shift.received[..count]
  outward = slot_of.map(slot => shift.outward[slot])
  inward = slot_of.map(slot => shift.inward[slot])

  // A pair's saving only changes if one of the two has traffic with an item that moved.
  var affected = List<Int>()
  for occupant, edit row in savings {
    invariant every done in 0..occupant {
      row_was_shifted((old savings)[done], savings[done], slot_of, shift, done)
    }

    invariant every later in occupant..count { savings[later] == (old savings)[later] }
    invariant every at, item in affected {
      0 <= item < occupant and every earlier in 0..at { affected[earlier] < item }
    }

    invariant every done in 0..occupant {
      affected.has(done) or (sent[done] == 0 and received[done] == 0)
    }

    invariant every item in affected { sent[item] != 0 or received[item] != 0 }

    spec before = row
    if sent[occupant] != 0 or received[occupant] != 0 {
      for item in 0..row.size {
        invariant is_shifted_at(range_list(0, item), before, row, slot_of, shift, occupant)

        row[item] += change(sent, outward, item, occupant)
          + change(received, inward, item, occupant)
      }

      affected.push(occupant)
    } else {
      for at, item in affected {
        invariant is_shifted_at(affected[..at], before, row, slot_of, shift, occupant)

        row[item] += change(sent, outward, item, occupant)
          + change(received, inward, item, occupant)
      }
    }
  }
}

inline fn change(amounts: [Int], distances: [Int], item: Int, occupant: Int) -> Int {
  (amounts[item] - amounts[occupant]) * (distances[item] - distances[occupant])
}

// Works out again the saving of each pair that includes an occupant who has moved.
fn refresh_savings(
  edit savings: [List<Int>],
  problem: Problem,
  slot_of: [Int],
  prices: [List<Int>],
  moved: Int,
) {
  proved require has_a_slot_for_each(problem, slot_of), prices_are_right(problem, slot_of, prices)
  proved require is_triangle(problem, savings), 0 <= moved < problem.slot_count
  claim was_refreshed(problem, slot_of, old savings, savings, moved, savings.size)

  savings[moved] = List.filled_by(savings[moved].size, item => {
    saving_from_prices(problem, slot_of, prices, moved, item)
  })

  if moved >= problem.item_count { return }
  for occupant in moved + 1..savings.size {
    savings[occupant][moved] = saving_from_prices(problem, slot_of, prices, occupant, moved)
  }
}

// The permitted swap that saves most, even if that's nothing or less, or none if there isn't one.
pub fn SwapTable.best_swap(self) -> Swap? {
  claim never panics
  claim if result is some(best) { @predicts_truly(best) and @slots()[best.item] != best.slot }
  claim every item in 0..@problem.item_count {
    every slot in 0..@problem.slot_count {
      if @true_saving(item, slot) is some(saving) { result is some(best) and saving <= best.saving }
    }
  } by {
    swap_is_exchange(self, item, slot)
    if @true_saving(item, slot) is some(saving) { prove @offers(Swap { item, slot, saving }) }
  }

  @best_swap_where(_ => true)
}

// The same, among the swaps that pass a test. An exchange of two items can be written as a move of
// either, and is returned in the way that passes. If both do, it's a move of the lower item.
pub fn SwapTable.best_swap_where(self, accepts: pure fn(Swap) -> Bool) -> Swap? {
  claim if result is some(best) { @offers(best) and @is_first_way_to_pass(best, accepts) }
  claim every swap: Swap {
    if @offers(swap) and accepts(swap) { result is some(best) and swap.saving <= best.saving }
  } by {
    swap_is_exchange(self, swap.item, swap.slot)
    cost_bounds.cost_is_bounded(@problem, @slots())
  }

  var best: Swap? = none, to_beat = Int.min_value()
  for occupant, row in @savings {
    invariant if best is some(found) { @offers(found) and @is_first_way_to_pass(found, accepts) }
    invariant to_beat == (best?.saving else Int.min_value())
    invariant every done in 0..occupant {
      @none_saves_more(done, @savings[done].size, to_beat, accepts)
    }

    if highest(row) <= to_beat { continue }
    spec earlier = to_beat
    for item, saving in row {
      invariant if best is some(found) { @offers(found) and @is_first_way_to_pass(found, accepts) }
      invariant to_beat >= earlier and @none_saves_more(occupant, item, to_beat, accepts)

      if saving <= to_beat or not @may_swap(item, occupant) { continue }
      if @way_that_passes(item, occupant, accepts) is some(swap) {
        (best, to_beat) = (swap, saving)
      }
    }
  }

  best
}

// Writes a permitted swap as a move of the item or else of the occupant, whichever passes the test.
fn SwapTable.way_that_passes(
  self,
  item: Int,
  occupant: Int,
  accepts: pure fn(Swap) -> Bool,
) -> Swap? {
  proved require 0 <= item < @problem.item_count, item < occupant < @problem.slot_count
  proved require @may_swap(item, occupant)
  claim (result is not none) == @passes_either_way(item, occupant, accepts)
  claim if result is some(swap) {
    @offers(swap)
      and @is_first_way_to_pass(swap, accepts)
      and swap.saving == @savings[occupant][item]
  }

  swap = Swap { item, slot: @slot_of[occupant], saving: @savings[occupant][item] }
  proof swap_is_exchange(self, item, swap.slot)
  if accepts(swap) { return swap }
  if occupant >= @problem.item_count { return none }
  other_way = Swap { ..swap, item: occupant, slot: @slot_of[item] }
  if accepts(other_way) { other_way } else { none }
}

// This runs in vectors, so it's much quicker than looking at each swap in turn.
simd fn highest(row: [Int]) -> Int {
  claim every saving in row { saving <= result }

  var most = Int.min_value()
  for saving in row { most = max(most, saving) }
  most
}
