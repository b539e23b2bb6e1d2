// Repairs a start within a limit on moves.
//
// That takes the least of charges and then of moves, or the other way around. One number that
// weighed both wouldn't fit in an Int, so the repair runs twice: the first run's rents show which
// placements tie, and the second chooses among those.
part of matching

// The limit is below the fewest moves that any valid placement needs.
pub data TooFewMoves { needed: Int }

TooFewMoves is Shown {
  fn text(self) -> Text {
    "the limit on moves is too low, and has to be at least {@needed}"
  }
}

// A repair that pays the least in charges, if one of those fits the limit. Otherwise it's one that
// moves the fewest items, and of those pays least. A valid start is returned as it is.
pub fn first_placement_within(problem: Problem, max_moves: Int) -> List<Int>
    fails NoRoom | TooFewMoves {
  proved require problem.start.size == problem.item_count
  claim if problem.is_valid(problem.start) and max_moves >= 0 {
    succeeds and result == problem.start
  }

  claim if succeeds {
    problem.is_valid(result) and problem.true_moves(result) <= max_moves
  }

  claim if succeeds { is_best_repair(problem, result, max_moves) }
  claim if fails NoRoom(no_room) { no_room.is_right(problem) }
  claim if fails TooFewMoves { needed } { needed > max_moves and is_fewest_moves(problem, needed) }

  usual = first_placement(problem)
  if problem.count_moves(usual) <= max_moves { return usual }

  proof pigeonhole_in_range(usual, slot => slot, 0, problem.slot_count)
  charges = List.filled_by(usual.size, item => leaving_charge(problem, item, problem.start[item]))
  ones = List.filled(usual.size, 1)
  proof cost_bounds.keeps_limits(problem)
  prove problem.move_charges.is_empty() or charges == problem.move_charges
  prove every each: Placement {
    paid_under(problem, charges, each.slots) == charges_of(problem, each.slots)
      and paid_under(problem, ones, each.slots) == problem.true_moves(each.slots)
  } by {
    ones_count_moves(problem, ones, each.slots, ones.size)
  }

  cheapest = least_by(problem, charges, ones)
  spec by_charges = Placement { slots: cheapest }
  prove none_pays_less(problem, charges_of(problem, by_charges.slots))
  if problem.count_moves(cheapest) <= max_moves { return cheapest }

  shortest = least_by(problem, ones, charges)
  needed = problem.count_moves(shortest)
  if needed > max_moves { fail TooFewMoves { needed } }
  shortest
}

// Of the valid placements that would pay least under one list of charges, finds one that would pay
// least under another.
fn least_by(problem: Problem, charges: [Int], tie_breaks: [Int]) -> List<Int> {
  proved require problem.start.size == problem.item_count <= problem.slot_count
  proved require could_be_charges(problem, charges), could_be_charges(problem, tie_breaks)
  claim is_least_by(problem, charges, tie_breaks, result)

  charged = with_only_charges(problem.is_permitted, problem.slot_count, problem.start, charges)
  repair = cheapest_repair(charged) else panic("there's a valid placement")
  tied = repair.ties(charged, tie_breaks)
  slot_of = first_placement(tied) catch e { panic("the repair is one of its own ties: {e}") }

  spec least = charges_of(tied, slot_of)
  proof items_tie(repair, charged, tie_breaks, tied, slot_of)
  prove every each: Placement {
    if problem.is_valid(each.slots) {
      paid_under(problem, charges, each.slots) > repair.paid
        or (paid_under(problem, charges, each.slots) == repair.paid
          and paid_under(problem, tie_breaks, each.slots) >= least)
    }
  } by {
    prove charged.is_valid(each.slots)
    prove charges_of(charged, each.slots) == paid_under(problem, charges, each.slots)
    only_ties_pay_least(repair, charged, each.slots)
    if repair.ties_with(charged, each.slots) {
      tie_was_considered(repair, charged, tie_breaks, tied, each.slots, each.slots, least)
    }
  }

  copy slot_of[..problem.item_count]
}

// A problem with new charges, whose valid placements are those that pay no more than this repair.
// In those, each item pays just its outlay, and no slot with a rent is empty. So each empty slot
// gets a stand-in, which is free to go to any slot that has no rent.
fn Repair.ties(self, problem: Problem, charges: [Int]) -> Problem {
  proved require @is_balanced(problem), could_be_charges(problem, charges)
  proved require problem.start.size == problem.item_count <= problem.slot_count
  claim @has_ties(problem, charges, result)

  count = problem.slot_count
  is_permitted = List.filled_by(count, occupant => {
    List.filled_by(count, slot => @may_tie(problem, occupant, slot))
  })

  zeros = List.filled(count - problem.item_count, 0)
  with_only_charges(is_permitted, count, problem.start + zeros, charges + zeros)
}

fn Repair.may_tie(self, problem: Problem, occupant: Int, slot: Int) -> Bool {
  if occupant >= problem.item_count { return @rents[slot] == 0 }
  problem.is_permitted[occupant][slot]
    and @outlays[occupant] == problem.move_charge(occupant, slot) + @rents[slot]
}
