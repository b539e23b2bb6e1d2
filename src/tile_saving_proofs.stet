// What a TileTable's cells hold, if its arithmetic is exact. Nothing here is compiled.
part of tile_table

spec fn TileTable.can_compare(self) -> Bool {
  identical(@comparison.problem, @problem) and @comparison.is_loaded()
}

// What the latest swap is noted in has a place for each block, and stand-ins have no amounts.
spec fn TileTable.can_note(self) -> Bool {
  @amounts.size == @slots.size
    and @is_touched.size == @slots.size
    and @lines[0].size == @slots.size
    and @lines[1].size == @slots.size
    and (not W.is_exact() or every stand_in in 16 * @item_blocks..16 * @amounts.size {
      @amounts_of(stand_in) == ways(0, 0)
    })
}

spec fn TileTable.amounts_of(self, occupant: Int) -> Ways {
  if not (0 <= occupant < 16 * @amounts.size) { return ways(0, 0) }
  W.in_amounts(@amounts[occupant / 16], occupant % 16)
}

spec fn TileTable.cell_of(self, item: Int, other: Int) -> Int {
  at = tile_at(@first_tiles, item, other)
  if not (0 <= at < @tiles.size and item >= 0) { return 0 }
  W.in_cell(@tiles[at][other % 16][item % 16])
}

// The cell of each item and each occupant after it holds this value.
spec fn TileTable.holds(self, value: fn(Int, Int) -> Int) -> Bool {
  not W.is_exact() or every item in 0..@problem.item_count, other in item + 1..@problem.slot_count {
    @cell_of(item, other) == value(item, other)
  }
}

spec fn TileTable.holds_savings(self, slot_of: [Int]) -> Bool {
  @holds((item, other) => predicted_saving(@problem, slot_of, item, other))
}

spec fn overlap_of(problem: Problem, slot_of: [Int], item: Int, other: Int) -> Int {
  pricing.overlap(problem, item, entry(slot_of, item), other, entry(slot_of, other))
}

// How much more an occupant pays in its slot than another would, once it's been counted.
spec fn price_part(
  problem: Problem,
  slot_of: [Int],
  counted: Int,
  occupant: Int,
  rival: Int,
) -> Int {
  if occupant >= counted { return 0 }
  slot = entry(slot_of, occupant)
  price(problem, slot_of, occupant, slot) - price(problem, slot_of, rival, slot)
}

// What a line adds to a cell, from its number for one occupant, once that's been reached.
spec fn line_part<W: Width>(line: [[W.Sum; 16]], applies: Bool, rival: Int) -> Int {
  if applies { sum_of<W>(line, rival) } else { 0 }
}

// The swap of a and b has been noted for the occupants before end.
spec fn TileTable.has_noted(self, slot_of: [Int], a: Int, b: Int, end: Int) -> Bool {
  not W.is_exact() or every occupant in 0..min(end, @problem.slot_count) {
    sum_of<W>(@lines[0], occupant) == line(@problem, slot_of, a, b, a, occupant)
      and sum_of<W>(@lines[1], occupant) == line(@problem, slot_of, a, b, b, occupant)
      and @amounts_of(occupant) == extra_flows(@problem, occupant, a, b)
  }
}

// In the blocks before end, an occupant only has amounts if its block is touched.
spec fn TileTable.has_touched(self, end: Int) -> Bool {
  end <= @is_touched.size
    and (not W.is_exact() or every occupant in 0..16 * end {
      @is_touched[occupant / 16] or @amounts_of(occupant) == ways(0, 0)
    })
}

// A cell once it has been shifted, or as it is.
spec fn TileTable.shifted_cell(self, item: Int, other: Int, is_done: Bool) -> Int {
  lengths = @comparison.lengths
  length = length_of<W>(lengths, item).minus(length_of<W>(lengths, other))
  amount = @amounts_of(item).minus(@amounts_of(other))
  @cell_of(item, other) + if is_done { amount.dot(length) } else { 0 }
}

// Whether a pass over the blocks has reached one before this turn.
spec fn is_before_turn(block: Int, turn: Int, blocks: Int, is_backward: Bool) -> Bool {
  if is_backward { block >= blocks - turn } else { block < turn }
}

spec fn TileTable.has_saving(self, move: Move) -> Bool {
  not W.is_exact() or move.saving == @cell_of(move.item, move.other)
}
