// Why a repair's second run chooses among just the ties of its first. Nothing here is compiled.
part of matching

// No valid placement moves fewer items than this.
pub spec fn none_moves_fewer(problem: Problem, moves: Int) -> Bool {
  every each: Placement {
    if problem.is_valid(each.slots) { problem.true_moves(each.slots) >= moves }
  }
}

// Some valid placement moves just this many items, and none moves fewer.
pub spec fn is_fewest_moves(problem: Problem, moves: Int) -> Bool {
  none_moves_fewer(problem, moves) and any each: Placement {
    problem.is_valid(each.slots) and problem.true_moves(each.slots) == moves
  }
}

// Either no valid placement pays less than this one, or else none that pays the least fits the
// limit, none moves fewer items, and none that moves as few pays less.
pub spec fn is_best_repair(problem: Problem, slots: [Int], max_moves: Int) -> Bool {
  (moves, charges) = (problem.true_moves(slots), charges_of(problem, slots))
  none_pays_less(problem, charges) or every each: Placement {
    (its_moves, its_charges) = (problem.true_moves(each.slots), charges_of(problem, each.slots))
    if problem.is_valid(each.slots) {
      (its_moves > max_moves or not none_pays_less(problem, its_charges))
        and (its_moves > moves or (its_moves == moves and its_charges >= charges))
    }
  }
}

// What a placement would pay under another list of charges.
spec fn paid_under(problem: Problem, charges: [Int], slots: [Int]) -> Int {
  range_list(0, problem.item_count).sum(item => {
    if entry(slots, item) == entry(problem.start, item) { 0 } else { entry(charges, item) }
  })
}

spec fn could_be_charges(problem: Problem, charges: [Int]) -> Bool {
  charges.size == problem.item_count
    and charges.sum() < max_cost
    and every charge in charges { charge >= 0 }
}

spec fn is_least_by(problem: Problem, charges: [Int], tie_breaks: [Int], slots: [Int]) -> Bool {
  problem.is_valid(slots) and every each: Placement {
    extra = paid_under(problem, charges, each.slots) - paid_under(problem, charges, slots)
    if problem.is_valid(each.slots) {
      extra > 0
        or (extra == 0
          and paid_under(problem, tie_breaks, each.slots) >= paid_under(problem, tie_breaks, slots))
    }
  }
}

proof fn ones_count_moves(problem: Problem, ones: [Int], slots: [Int], count: Int) {
  require 0 <= count <= ones.size, every one in ones { one == 1 }
  claim range_list(0, count).count(item => entry(slots, item) != entry(problem.start, item))
    == range_list(0, count).sum(item => {
      if entry(slots, item) == entry(problem.start, item) { 0 } else { entry(ones, item) }
    })

  if count > 0 { ones_count_moves(problem, ones, slots, count - 1) }
}

// Each item pays just its outlay, and no slot with a rent is empty.
spec fn Repair.ties_with(self, problem: Problem, slots: [Int]) -> Bool {
  require @is_balanced(problem), problem.is_valid(slots)

  (every item, slot in slots { @outlays[item] == @price(problem, item, slot) })
    and every slot, rent in @rents { rent == 0 or slots.has(slot) }
}

proof fn only_ties_pay_least(repair: Repair, problem: Problem, slots: [Int]) {
  require repair.is_balanced(problem), problem.is_valid(slots)
  claim charges_of(problem, slots) >= repair.paid
  claim (charges_of(problem, slots) == repair.paid) == repair.ties_with(problem, slots)

  first_items_pay(repair, problem, slots, problem.item_count)
  used_rents(repair.rents, slots)
}

// What Repair.ties builds.
spec fn Repair.has_ties(self, problem: Problem, charges: [Int], tied: Problem) -> Bool {
  @is_balanced(problem)
    and tied.item_count == tied.slot_count == problem.slot_count
    and problem.item_count <= problem.slot_count
    and charges.size == problem.item_count
    and (every item in 0..problem.item_count {
      entry(tied.start, item) == entry(problem.start, item)
    })
    and (every occupant in 0..tied.item_count {
      entry(tied.move_charges, occupant) == entry(charges, occupant)
    })
    and every occupant in 0..tied.item_count, slot in 0..tied.slot_count {
      tied.is_permitted[occupant][slot]
        == if occupant >= problem.item_count {
          @rents[slot] == 0
        } else {
          problem.is_permitted[occupant][slot]
            and @outlays[occupant] == @price(problem, occupant, slot)
        }
    }
}

proof fn stand_ins_pay_nothing(
  repair: Repair,
  problem: Problem,
  charges: [Int],
  tied: Problem,
  slots: [Int],
  slot_of: [Int],
  count: Int,
) {
  require repair.has_ties(problem, charges, tied), 0 <= count <= tied.item_count
  require every item in 0..problem.item_count { entry(slots, item) == entry(slot_of, item) }
  claim range_list(0, count).sum(occupant => tied.charge_in(slot_of, occupant))
    == range_list(0, min(count, problem.item_count)).sum(item => {
      if entry(slots, item) == entry(problem.start, item) { 0 } else { entry(charges, item) }
    })

  if count > 0 {
    stand_ins_pay_nothing(repair, problem, charges, tied, slots, slot_of, count - 1)
  }
}

// Every slot has an occupant, and only an item may be in one that has a rent.
proof fn items_tie(
  repair: Repair,
  problem: Problem,
  charges: [Int],
  tied: Problem,
  slot_of: [Int],
) {
  require repair.has_ties(problem, charges, tied), tied.is_valid(slot_of)

  spec slots = slot_of[..problem.item_count]
  claim problem.is_valid(slots) and charges_of(problem, slots) == repair.paid
  claim charges_of(tied, slot_of) == paid_under(problem, charges, slots)

  prove every slot in 0..tied.slot_count { slot_of.has(slot) } by {
    if not slot_of.has(slot) {
      pigeonhole_in_range(slot_of + [slot], each => each, 0, tied.slot_count)
    }
  }

  only_ties_pay_least(repair, problem, slots)
  stand_ins_pay_nothing(repair, problem, charges, tied, slots, slot_of, tied.item_count)
}

// A tie's empty slots can be given to the stand-ins, one at a time.
proof fn tie_was_considered(
  repair: Repair,
  problem: Problem,
  charges: [Int],
  tied: Problem,
  slots: [Int],
  slot_of: [Int],
  least: Int,
) {
  require repair.has_ties(problem, charges, tied), none_pays_less(tied, least)
  require problem.item_count <= slot_of.size <= tied.item_count
  require every item in 0..problem.item_count { entry(slots, item) == slot_of[item] }
  require every occupant, slot in slot_of {
    0 <= slot < tied.slot_count
      and tied.is_permitted[occupant][slot]
      and every other in 0..occupant { slot_of[other] != slot }
  }

  require every slot, rent in repair.rents { rent == 0 or slot_of.has(slot) }
  decreases tied.item_count - slot_of.size
  claim paid_under(problem, charges, slots) >= least

  spec all = range_list(0, tied.slot_count)
  if slot_of.size == tied.item_count {
    stand_ins_pay_nothing(repair, problem, charges, tied, slots, slot_of, tied.item_count)
  } else if all.first_where(slot => not slot_of.has(slot)) is some(empty) {
    tie_was_considered(repair, problem, charges, tied, slots, slot_of + [empty], least)
  } else {
    pigeonhole(all, slot => slot, slot_of)
  }
}
