// Why a repair's rents show that no placement pays less. Nothing here is compiled.
part of matching

// What an item is charged for ending up in a slot.
spec fn charge_at(problem: Problem, item: Int, slot: Int) -> Int {
  if slot == entry(problem.start, item) { 0 } else { entry(problem.move_charges, item) }
}

// The same, with the slot's rent.
spec fn Repair.price(self, problem: Problem, item: Int, slot: Int) -> Int {
  require 0 <= slot < @rents.size

  charge_at(problem, item, slot) + @rents[slot]
}

// The outlays come to the rents and what's paid, and no item could do better in another slot.
spec fn Repair.has_fair_prices(self, problem: Problem) -> Bool {
  @rents.size == problem.slot_count
    and @outlays.size == problem.item_count
    and @paid == @outlays.sum() - @rents.sum()
    and (every rent in @rents { rent <= @paid })
    and (every outlay in @outlays { outlay <= @paid })
    and every item in 0..problem.item_count, slot in 0..problem.slot_count {
      not problem.is_permitted[item][slot] or @outlays[item] <= @price(problem, item, slot)
    }
}

// Each item that has a slot pays its price, and an empty slot has no rent.
spec fn Repair.is_balanced(self, problem: Problem) -> Bool {
  @matching.is_sound(problem)
    and @has_fair_prices(problem)
    and (every item, held in @matching.slot_of {
      if held is some(slot) { @outlays[item] == @price(problem, item, slot) }
    })
    and every slot, holder in @matching.item_in { holder is not none or @rents[slot] == 0 }
}

// An item that has no slot has no outlay.
spec fn Repair.spares_the_rest(self) -> Bool {
  @outlays.size == @matching.slot_of.size
    and every item, held in @matching.slot_of { held is not none or @outlays[item] == 0 }
}

spec fn Repair.awaits(self, problem: Problem, newcomer: Int) -> Bool {
  problem.move_charges.size > 0
    and @is_balanced(problem)
    and 0 <= newcomer < problem.item_count
    and @matching.slot_of[newcomer] is none
    and @spares_the_rest()
}

spec fn Chains.has_sizes(self, problem: Problem) -> Bool {
  @extras.size == problem.slot_count
    and @takers.size == problem.slot_count
    and @is_settled.size == problem.slot_count
}

// Each of the first count slots has gone to the item, if that made it cheaper to reach.
spec fn Chains.has_offered(
  self,
  before: Chains,
  problem: Problem,
  rents: [Money],
  item: Int,
  base: Int,
  count: Int,
) -> Bool {
  require 0 <= item < problem.item_count, rents.size == problem.slot_count
  require before.extras.size == rents.size, before.takers.size == rents.size

  @newcomer == before.newcomer
    and @is_settled == before.is_settled
    and @extras.size == rents.size
    and @takers.size == rents.size
    and every slot in 0..rents.size {
      extra = base + charge_at(problem, item, slot) + rents[slot]
      if slot < count and problem.is_permitted[item][slot] and extra < before.extras[slot] {
        @extras[slot] == extra and @takers[slot] == item
      } else {
        @extras[slot] == before.extras[slot] and @takers[slot] == before.takers[slot]
      }
    }
}

// What the chain adds before an item has to move.
spec fn Chains.reach(self, repair: Repair, item: Int) -> Int {
  require 0 <= item < repair.matching.slot_of.size

  if repair.matching.slot_of[item] is some(slot) { entry(@extras, slot) } else { 0 }
}

// The item is the newcomer, or is in a settled slot.
spec fn Chains.has_displaced(self, repair: Repair, item: Int) -> Bool {
  require 0 <= item < repair.matching.slot_of.size

  if repair.matching.slot_of[item] is some(slot) {
    0 <= slot < @is_settled.size and @is_settled[slot]
  } else {
    item == @newcomer
  }
}

// What a chain adds if it goes on by moving an item to a slot.
spec fn Chains.by_way_of(self, problem: Problem, repair: Repair, item: Int, slot: Int) -> Int {
  require 0 <= item < repair.matching.slot_of.size == repair.outlays.size
  require 0 <= slot < repair.rents.size

  @reach(repair, item) + repair.price(problem, item, slot) - repair.outlays[item]
}

// Each slot is reached by the cheapest of the displaced items, and those below level are settled.
spec fn Chains.has_reached(self, problem: Problem, repair: Repair, level: Int) -> Bool {
  require repair.awaits(problem, @newcomer)

  @has_sizes(problem)
    and 0 <= level <= too_much - repair.paid
    and (every slot, extra in @extras {
      extra >= 0
        and if @is_settled[slot] {
          repair.matching.item_in[slot] is not none
        } else {
          extra >= level
        }
    })
    and (every slot, item in @takers {
      @extras[slot] == unreached
        or (0 <= item < problem.item_count
          and problem.is_permitted[item][slot]
          and @has_displaced(repair, item)
          and @extras[slot] == @by_way_of(problem, repair, item, slot))
    })
    and every item in 0..problem.item_count, slot in 0..problem.slot_count {
      if @has_displaced(repair, item) and problem.is_permitted[item][slot] {
        @extras[slot] <= @by_way_of(problem, repair, item, slot)
      }
    }
}

// The same, and none above level is settled.
spec fn Chains.is_at(self, problem: Problem, repair: Repair, level: Int) -> Bool {
  require repair.awaits(problem, @newcomer)

  @has_reached(problem, repair, level)
    and every slot, extra in @extras { not @is_settled[slot] or extra <= level }
}

// How much a slot's rent rises, once the first count have been raised.
spec fn Chains.rise(self, slot: Int, level: Int, count: Int) -> Int {
  if slot < count { max(level - entry(@extras, slot), 0) } else { 0 }
}

// The first count rents have risen, and their occupants' outlays with them.
spec fn Repair.has_risen(self, before: Repair, chains: Chains, level: Int, count: Int) -> Bool {
  require before.outlays.size == before.matching.slot_of.size

  identical(@matching, before.matching)
    and @paid == before.paid + level
    and @paid == @outlays.sum() - @rents.sum()
    and @rents.size == before.rents.size
    and @outlays.size == before.outlays.size
    and (every slot, rent in @rents {
      rent == before.rents[slot] + chains.rise(slot, level, count)
    })
    and every item, outlay in @outlays {
      outlay
        == before.outlays[item]
          + if before.matching.slot_of[item] is some(slot) {
            chains.rise(slot, level, count)
          } else if item == chains.newcomer {
            level
          } else {
            0
          }
    }
}

// A displaced item has tried every slot, so none is cheaper for it even after its own rent rises.
proof fn raised_prices_hold(
  before: Repair,
  after: Repair,
  problem: Problem,
  chains: Chains,
  level: Int,
) {
  require before.awaits(problem, chains.newcomer), chains.has_reached(problem, before, level)
  require after.has_risen(before, chains, level, problem.slot_count)
  claim after.is_balanced(problem)
}

// Each item that wants a slot would pay its outlay there, and is wanted in turn.
proof fn takers_pay_prices(
  before: Repair,
  after: Repair,
  problem: Problem,
  chains: Chains,
  level: Int,
  wanted_by: [Int?],
) {
  require before.awaits(problem, chains.newcomer), chains.has_reached(problem, before, level)
  require after.has_risen(before, chains, level, problem.slot_count)
  require wanted_by.size == problem.slot_count,
    every slot, wanter in wanted_by {
      if chains.extras[slot] <= level { wanter == chains.takers[slot] } else { wanter is none }
    }

  claim after.matching.has_chains(problem, chains.newcomer, wanted_by)
  claim every slot, wanter in wanted_by {
    if wanter is some(item) { after.outlays[item] == after.price(problem, item, slot) }
  }
}

// Different slots' rents add up to no more than all of them do, and to just that only if the rest
// have none.
proof fn used_rents(rents: [Money], slots: [Int]) {
  require slots.all_distinct(slot => slot), every slot in slots { 0 <= slot < rents.size }
  decreases slots.size

  spec used = slots.sum(slot => rent_of(rents, slot))
  claim used <= rents.sum()
  claim (used == rents.sum()) == every slot, rent in rents { rent == 0 or slots.has(slot) }

  if slots.size > 0 {
    used_rents(rents.with_item_at(slots[slots.size - 1], 0), slots[..slots.size - 1])
  }
}

spec fn rent_of(rents: [Money], slot: Int) -> Int {
  if 0 <= slot < rents.size { rents[slot] } else { 0 }
}

// The first count items pay at least their outlays, and just that if each of them does.
proof fn first_items_pay(repair: Repair, problem: Problem, slots: [Int], count: Int) {
  require repair.is_balanced(problem), problem.is_valid(slots), 0 <= count <= slots.size

  spec prices = range_list(0, count).sum(item => problem.charge_in(slots, item))
    + slots[..count].sum(slot => rent_of(repair.rents, slot))
  claim prices >= repair.outlays[..count].sum()
  claim (prices == repair.outlays[..count].sum()) == every item in 0..count {
    repair.outlays[item] == repair.price(problem, item, slots[item])
  }

  if count > 0 { first_items_pay(repair, problem, slots, count - 1) }
}

proof fn prices_bound_charges(repair: Repair, problem: Problem) {
  require repair.is_balanced(problem)
  claim none_pays_less(problem, repair.paid)

  prove every each: Placement {
    if problem.is_valid(each.slots) { charges_of(problem, each.slots) >= repair.paid }
  } by {
    first_items_pay(repair, problem, each.slots, problem.item_count)
    used_rents(repair.rents, each.slots)
  }
}

proof fn full_repair_pays_prices(repair: Repair, problem: Problem, slots: [Int]) {
  require repair.is_balanced(problem), repair.matching.holds(slots)
  claim problem.is_valid(slots) and charges_of(problem, slots) == repair.paid

  first_items_pay(repair, problem, slots, problem.item_count)
  used_rents(repair.rents, slots)
}

// Charges come to no more than max_cost, and to nothing if there are none.
proof fn first_charges_are_bounded(problem: Problem, slots: [Int], count: Int) {
  require 0 <= count <= problem.item_count
  claim 0
    <= range_list(0, count).sum(item => problem.charge_in(slots, item))
    <= problem.move_charges[..min(count, problem.move_charges.size)].sum()

  if count > 0 { first_charges_are_bounded(problem, slots, count - 1) }
}

// Where there's no cheapest repair to be had, any valid placement pays the least.
proof fn any_placement_will_do(problem: Problem, slots: [Int]) {
  require problem.is_valid(slots)
  require none_pays_less(problem, too_much) or every charge in problem.move_charges { charge <= 0 }
  claim none_pays_less(problem, charges_of(problem, slots))

  cost_bounds.keeps_limits(problem)
  first_charges_are_bounded(problem, slots, problem.item_count)
}
