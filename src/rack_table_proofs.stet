// What a RackTable's members and gains hold. Its ceilings and bans only decide which swap is
// offered, so nothing is proved about them. Nothing here is compiled.
part of rack_table

// Each rack lists those of the first count occupants that are in it, in order.
spec fn members_are_right(members: [List<Int>], rack_of: [Int], count: Int) -> Bool {
  count <= rack_of.size
    and (every occupant in 0..count {
      0 <= rack_of[occupant] < members.size and members[rack_of[occupant]].has(occupant)
    })
    and every rack, list in members {
      is_rising(list) and every member in list { 0 <= member < count and rack_of[member] == rack }
    }
}

spec fn is_rising(list: [Int]) -> Bool {
  every j in 0..list.size {
    every i in 0..j { list[i] < list[j] }
  }
}

spec fn gain_at(gains: [Int], racks: Racks, occupant: Int, rack: Int) -> Int {
  entry(gains, occupant * racks.count + rack)
}

spec fn held_gain(problem: Problem, racks: Racks, slot_of: [Int], occupant: Int, rack: Int) -> Int {
  true_gain(problem, racks, slot_of, occupant, rack)
    + if may_use(problem, occupant, entry(racks.first_slots, rack)) { 0 } else { blocked }
}

spec fn gains_are_right(problem: Problem, racks: Racks, slot_of: [Int], gains: [Int]) -> Bool {
  every occupant in 0..problem.slot_count, rack in 0..racks.count {
    gain_at(gains, racks, occupant, rack) == held_gain(problem, racks, slot_of, occupant, rack)
  }
}

// No other occupant's gains have changed.
spec fn RackTable.keeps_gains(self, before: [Int], but: Int) -> Bool {
  @gains.size == before.size and every occupant in 0..@problem.slot_count, rack in 0..@racks.count {
    occupant == but
      or gain_at(@gains, @racks, occupant, rack) == gain_at(before, @racks, occupant, rack)
  }
}

// What stays true for the table's whole life.
spec fn RackTable.is_built(self) -> Bool {
  @racks.describe(@problem)
    and partners_are_right(@problem, @partners)
    and @members.size == @racks.count
    and @rack_of.size == @problem.slot_count
    and @gains.size == @problem.slot_count * @racks.count
}

spec fn RackTable.seats(self, slot_of: [Int]) -> Bool {
  @problem.item_count <= slot_of.size == @problem.slot_count
    and @rack_of.size == slot_of.size
    and members_are_right(@members, @rack_of, slot_of.size)
    and every occupant, slot in slot_of {
      0 <= slot < slot_of.size and @rack_of[occupant] == entry(@racks.rack_of, slot)
    }
}

spec fn RackTable.is_right(self, slot_of: [Int]) -> Bool {
  @is_built() and @seats(slot_of) and gains_are_right(@problem, @racks, slot_of, @gains)
}

// The gains of the occupants before end have followed an item to another rack, and no others have.
spec fn RackTable.has_shifted(
  self,
  before: [Int],
  moved: Int,
  from: Int,
  to: Int,
  end: Int,
) -> Bool {
  @gains.size == before.size and every occupant in 0..@problem.slot_count, rack in 0..@racks.count {
    home = entry(@rack_of, occupant)
    gain_at(@gains, @racks, occupant, rack) - gain_at(before, @racks, occupant, rack)
      == if occupant < end {
        gain_change(@problem, @racks, occupant, home, rack, moved, from, to)
      } else {
        0
      }
  }
}

// Either there's no move yet, or it's a permitted one.
spec fn RackTable.allows(self, seating: Seating, move: Move) -> Bool {
  move == no_move or move.is_permitted(@problem, seating.slot_of)
}

// A gain is only this high in a rack that the occupant may use.
proof fn high_gain_is_permitted(table: RackTable, slot_of: [Int], occupant: Int, other: Int) {
  require table.is_right(slot_of), 0 <= occupant < slot_of.size, 0 <= other < slot_of.size

  spec rack = table.rack_of[other]
  spec gain = gain_at(table.gains, table.racks, occupant, rack)
  claim (gain >= -max_cost) == may_use(table.problem, occupant, slot_of[other])
  claim gain < -max_cost or gain == true_gain(table.problem, table.racks, slot_of, occupant, rack)

  if occupant < table.problem.item_count {
    rack_pricing.gain_is_bounded(table.problem, table.racks, slot_of, occupant, rack)
  } else {
    rack_pricing.stand_in_gains_nothing(table.problem, table.racks, slot_of, occupant, rack)
  }
}

proof fn stand_ins_hold_nothing(problem: Problem, racks: Racks, slot_of: [Int]) {
  require racks.describe(problem)
  claim every occupant in problem.item_count..problem.slot_count, rack in 0..racks.count {
    held_gain(problem, racks, slot_of, occupant, rack) == 0
  } by {
    rack_pricing.stand_in_gains_nothing(problem, racks, slot_of, occupant, rack)
  }
}
