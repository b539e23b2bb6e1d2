// Finds valid placements, with no regard to their traffic.
part limited_repair, limited_repair_proofs, matching_proofs, repair, repair_proofs

import random
import cpu/simd512
import ./completions { Placement }
import ./cost_bounds
import ./problem { Problem, entry, leaving_charge, max_cost, with_only_charges }

// These items have only these slots to share, which are too few. Both lists are in order.
pub data NoRoom { items: List<Int>, slots: List<Int> }

NoRoom is Shown {
  fn text(self) -> Text {
    "there's no room for items {@items}, which may only use slots {@slots}"
  }
}

// The items are all different, outnumber the slots, and may use no other slot.
pub spec fn NoRoom.is_right(self, problem: Problem) -> Bool {
  @items.all_distinct(item => item) and @slots.size < @items.size and every item in @items {
    0 <= item < problem.item_count and every slot in 0..problem.slot_count {
      not problem.is_permitted[item][slot] or @slots.has(slot)
    }
  }
}

pub proof fn nothing_fits(problem: Problem, no_room: NoRoom, slots: [Int]) {
  require no_room.is_right(problem)

  about no_room.is_right(problem), problem.is_valid(slots)
  claim not problem.is_valid(slots)

  if problem.is_valid(slots) {
    pigeonhole(no_room.items, item => entry(slots, item), no_room.slots)
  }
}

// What a placement pays in move charges.
pub spec fn charges_of(problem: Problem, slots: [Int]) -> Int {
  range_list(0, problem.item_count).sum(item => problem.charge_in(slots, item))
}

// No valid placement pays less in charges than this.
pub spec fn none_pays_less(problem: Problem, charges: Int) -> Bool {
  every each: Placement {
    if problem.is_valid(each.slots) { charges_of(problem, each.slots) >= charges }
  }
}

// A placement in which some items may have no slot yet.
type Matching { slot_of: List<Int?>, item_in: List<Int?> }

// Keeps each item in its starting slot where it can, and then fits in the rest, for the least in
// charges. So a valid start is returned as it is.
pub fn first_placement(problem: Problem) -> List<Int> fails NoRoom {
  claim if problem.is_valid(problem.start) { succeeds and result == problem.start }
  claim if succeeds { problem.is_valid(result) }
  claim if succeeds { none_pays_less(problem, charges_of(problem, result)) }
  claim if fails no_room { no_room.is_right(problem) }
  claim never panics

  has_charges = problem.move_charges.any(charge => charge > 0)
  if has_charges and cheapest_repair(problem) is some(repair) {
    slots = repair.matching.placement()
    proof prices_bound_charges(repair, problem)
    proof full_repair_pays_prices(repair, problem, slots)
    return slots
  }

  // Either any placement will do, or there's none and this finds out why.
  var matching = Matching(problem, problem.start)
  for item in 0..problem.item_count {
    invariant if problem.is_valid(problem.start) { matching.holds(problem.start) }
    invariant matching.is_sound(problem)
      and every done in 0..item { matching.slot_of[done] is not none }

    if matching.slot_of[item] is none { matching.fit_in(problem, item) }
  }

  slots = matching.placement()
  proof any_placement_will_do(problem, slots)
  slots
}

// Tries to send some random items to random slots, starting from a valid placement. Other items
// make way in chains, so this reaches placements that no series of permitted swaps does.
pub fn shaken(problem: Problem, slots: [Int], move_count: Int, edit rng: random.Rng) -> List<Int> {
  proved require problem.is_valid(slots)
  claim problem.is_valid(result)

  var matching = Matching(problem, slots)
  for _ in 0..move_count {
    item = rng.below(problem.item_count)
    choices = List
      .filled_by(problem.slot_count, slot => slot)
      .filter(slot => problem.is_permitted[item][slot])
    matching.try_move(problem, item, choices[rng.below(choices.size)])
  }

  matching.placement()
}

// Of the items that want one slot, the first with the highest charge for leaving it gets it.
fn Matching.new(problem: Problem, wanted: [Int]) -> Matching {
  proved require wanted.size <= problem.item_count
  claim result.is_sound(problem)
  claim if problem.is_valid(wanted) { result.holds(wanted) }
  claim every item, slot in result.slot_of { slot is none or slot == entry(wanted, item) }

  var matching = Matching {
    slot_of: List.filled(problem.item_count, none),
    item_in: List.filled(problem.slot_count, none),
  }

  for item, slot in wanted {
    invariant matching.is_sound(problem)
      and every later in item..problem.item_count { matching.slot_of[later] is none }

    if not problem.is_permitted[item][slot] { continue }
    if matching.item_in[slot] is some(rival) {
      if leaving_charge(problem, rival, slot) >= leaving_charge(problem, item, slot) { continue }
      matching.slot_of[rival] = none
    }

    matching.put(item, slot)
  }

  matching
}

fn Matching.put(edit self, item: Int, slot: Int) {
  @slot_of[item] = slot
  @item_in[slot] = item
}

fn Matching.placement(self) -> List<Int> {
  @slot_of.map(slot => slot else panic("every item has been given a slot"))
}

// Moves an item to a permitted slot, unless the item that's there would have nowhere to go.
fn Matching.try_move(edit self, problem: Problem, item: Int, slot: Int) {
  proved require @is_sound(problem), @is_full(), 0 <= item < problem.item_count
  proved require 0 <= slot < problem.slot_count, problem.is_permitted[item][slot]
  claim @is_sound(problem) and @is_full()

  home = @slot_of[item] else panic("every item has been given a slot")
  @item_in[home] = none
  displaced = @item_in[slot]
  @put(item, slot)
  other = displaced else return
  @slot_of[other] = none
  @fit_in(problem, other, off_limits: slot) catch _ {
    @put(item, home)
    @put(other, slot)
  }
}

// Gives a slot to an item that has none, by the shortest chain of items that each make way for the
// one before. If there's no such chain, nothing changes.
fn Matching.fit_in(edit self, problem: Problem, newcomer: Int, off_limits: Int? = none)
    fails NoRoom {
  proved require @is_sound(problem), 0 <= newcomer < problem.item_count, @slot_of[newcomer] is none
  claim @is_sound(problem)
  claim if succeeds { @has_added(old self, newcomer) } else { identical(self, old self) }
  claim if fails no_room { off_limits is not none or no_room.is_right(problem) }
  claim never panics

  var wanted_by: List<Int?> = List.filled(problem.slot_count, none)
  var items: List<Int> = [newcomer], next = 0
  while next < items.size {
    invariant @has_searched(problem, newcomer, items, wanted_by)
    invariant every done in 0..next {
      was_tried(problem, items[done], problem.slot_count, off_limits, wanted_by)
    }

    item = items[next]
    next += 1
    for slot, is_permitted in problem.is_permitted[item] {
      if not is_permitted or slot == off_limits or wanted_by[slot] is not none { continue }
      wanted_by[slot] = item
      occupant = @item_in[slot] else {
        @follow_chain(problem, newcomer, wanted_by, slot)
        return
      }

      items.push(occupant)
    }
  }

  // The search saw every slot that these items may use, and found another of them in each.
  fail NoRoom { items: items.sorted(), slots: items.filter_map(item => @slot_of[item]).sorted() }
}

// Moves each item of a chain along, starting with the one that gets an empty slot.
fn Matching.follow_chain(
  edit self,
  _problem: Problem,
  _newcomer: Int,
  wanted_by: [Int?],
  empty_slot: Int,
) {
  proved require @is_sound(_problem), @has_chains(_problem, _newcomer, wanted_by)
  proved require 0 <= empty_slot < _problem.slot_count
  proved require @item_in[empty_slot] is none, wanted_by[empty_slot] is not none
  claim @is_sound(_problem) and @has_added(old self, _newcomer)
  claim @has_followed(old self, wanted_by)
  claim never panics

  var vacant: Int? = empty_slot
  while vacant is some(slot) {
    invariant @is_sound_but_for(_problem, vacant) and @has_chains(_problem, _newcomer, wanted_by)
    invariant @has_followed(old self, wanted_by)
    invariant if vacant is some(hole) {
      wanted_by[hole] is not none
    } else {
      @slot_of[_newcomer] is not none
    }

    item = wanted_by[slot] else panic("the search reached each slot of the chain")
    left_behind = @slot_of[item]
    @put(item, slot)
    vacant = left_behind
  }
}
