// Keeps a TileTable's swaps closed while they're forbidden or banned.
part of tile_table

// Holds the step at which each item may go back to each slot. A stand-in never may, so that the
// other occupant's ban decides.
type BanBook {
  by_slot: List<[u32; 16]>,    // For each slot and then each block of items.
  by_item: List<u32>,          // For each item, and one stand-in, and then each slot.
  stand_ins: List<[u32; 16]>,  // For each block, what by_slot leaves out.
  closed: List<BannedSwap>,
  is_restricted: Bool,  // Whether any slot is forbidden.
}

data BannedSwap { item: u32, other: u32, tile: u32, until: u32 }

fn BanBook.new(problem: Problem) -> BanBook {
  (items, slots) = (problem.item_count, problem.slot_count)
  var stand_ins = List.filled(slots.ceil_div(16), [u32(0); 16])
  for stand_in in items..slots { stand_ins[stand_in / 16][stand_in % 16] = u32.max_value() }
  BanBook {
    by_slot: List.filled(slots * items.ceil_div(16), [0; 16]),
    by_item: List.filled((items + 1) * slots, u32.max_value()),
    stand_ins,
    closed: [],
    is_restricted: problem.is_permitted.any(row => row.has(false)),
  }
}

fn TileTable.clear_bans(edit self, seating: Seating) {
  proved require @is_laid_out(), @opens_only_pairs(), seating.is_valid(@problem)
  claim @is_laid_out() and @offers_only_permitted(seating.slot_of)

  (items, slots) = (@problem.item_count, @problem.slot_count)
  @bans.by_slot.fill([0; 16])
  @bans.by_item[..items * slots].fill(0)
  @bans.closed.clear()
  for other in 0..slots {
    invariant @has_reopened(old self, seating.slot_of, (_, b) => b < other)

    for item in 0..min(other, items) {
      invariant @has_reopened(
        old self,
        seating.slot_of,
        (a, b) => b < other or (b == other and a < item),
      )

      @reopen(seating, item, other)
    }
  }
}

// Makes the bans right for the step after a swap. The table still has the slots from before it.
inline fn TileTable.update_bans(
  edit self,
  seating: Seating,
  item: Size,
  other: Size,
  step: u32,
  bans: Bans,
) {
  spec before = exchanged(seating.slot_of, item, other)
  proved require @is_laid_out(), seating.is_valid(@problem), @is_pair(item, other)
  proved require @offers_only_permitted(before)
  claim @is_laid_out() and @offers_only_permitted(seating.slot_of)

  (from, to) = (seating.slot_of[other], seating.slot_of[item])
  var until = u32(bans.item_until)
  @ban(item, from, until)
  if other < @problem.item_count {
    @ban(other, to, u32(bans.other_until))
    until = min(until, u32(bans.other_until))
  }

  @lift_bans(proof_only(before), u32(item), u32(other), step)
  if @bans.is_restricted {
    @reopen_line(seating, item)
    @reopen_line(seating, other)
  }

  prove @offers_only_permitted(seating.slot_of)
  @close(seating, item, other, until)
  @find_bans(seating, item, to, other, step)
  @find_bans(seating, other, from, item, step)
}

inline fn TileTable.ban(edit self, item: Size, slot: Int, until: u32) {
  @bans.by_slot[slot * @item_blocks + item / 16][item % 16] = until
  @bans.by_item[item * @problem.slot_count + slot] = until
}

// Opens the banned swaps whose time is up, and those of two occupants that have moved.
fn TileTable.lift_bans(
  edit self,
  _slot_of: ProofOnly<List<Int>>,
  item: u32,
  other: u32,
  step: u32,
) {
  proved require @is_laid_out(),
    @offers_only_permitted(_slot_of),
    _slot_of.size == @problem.slot_count
  claim @offers_only_permitted(_slot_of)
  claim every swap in @bans.closed { not swap.involves(item, other) }

  for at in reverse 0..@bans.closed.size {
    invariant at <= @bans.closed.size and @offers_only_permitted(_slot_of)

    swap = @bans.closed[at]
    has_moved =
      (swap.item == item) | (swap.item == other) | (swap.other == item) | (swap.other == other)
    if has_moved | (swap.until <= step) {
      (tile, row, lane) = (Int(swap.tile), Int(swap.other % 16), Int(swap.item % 16))
      @open[tile][row] |= u16(1) << lane
      @peaks[tile][lane] = max(@peaks[tile][lane], @tiles[tile][row][lane])
      _ = @bans.closed.swap_remove(at)
    }
  }
}

fn TileTable.reopen_line(edit self, seating: Seating, occupant: Size) {
  spec slot_of = seating.slot_of
  proved require @is_laid_out(), seating.is_valid(@problem), occupant < @problem.slot_count
  claim @has_reopened(old self, slot_of, (a, b) => a == occupant or b == occupant)

  for item in 0..min(occupant, @problem.item_count) {
    invariant @has_reopened(old self, slot_of, (a, b) => b == occupant and a < item)

    @reopen(seating, item, occupant)
  }

  if occupant >= @problem.item_count { return }
  for other in occupant + 1..@problem.slot_count {
    invariant @has_reopened(
      old self,
      slot_of,
      (a, b) => b == occupant or (a == occupant and b < other),
    )

    @reopen(seating, occupant, other)
  }
}

// Opens a swap, or closes it if it's forbidden.
inline fn TileTable.reopen(edit self, seating: Seating, item: Size, other: Size) {
  proved require @is_laid_out(), seating.is_valid(@problem), @is_pair(item, other)
  claim @has_reopened(old self, seating.slot_of, (a, b) => a == item and b == other)

  is_permitted = @problem.is_permitted
  is_open = not @bans.is_restricted
    or (is_permitted[item][seating.slot_of[other]]
      and (other >= is_permitted.size or is_permitted[other][seating.slot_of[item]]))
  edit lanes = @open[@tile_of(item, other)][other % 16]
  lanes = (lanes & ~(u16(1) << (item % 16))) | (u16(is_open) << (item % 16))
}

// Closes the banned swaps of an occupant that has just come to a slot, apart from the swap back.
simd fn TileTable.find_bans(
  edit self,
  seating: Seating,
  occupant: Size,
  slot: Int,
  partner: Size,
  step: u32,
) {
  proved require @is_laid_out(),
    @offers_only_permitted(seating.slot_of),
    occupant < @problem.slot_count
  proved require @problem.item_count <= @problem.slot_count
  claim @offers_only_permitted(seating.slot_of)

  simd512.enable()
  simd.enable_gathers()
  items = @problem.item_count
  for block in 0..if occupant < items { @slots.size } else { @item_blocks } {
    by_item = @bans.by_item.chunk(min(occupant, items), @problem.slot_count)
    var untils = copy @bans.stand_ins[block], own = [u32(0); 16]
    if block < @item_blocks {
      untils = higher(untils, @bans.by_slot[slot * @item_blocks + block])
    }

    for k in 0..16 { own[k] = by_item[Int(@slots[block][k])] }
    for k in 0..16 { untils[k] = min(untils[k], own[k]) }
    var lanes = u64(masks.bitmask_x16(k => untils[k] > step))
    lanes &= ~(lane_bit(occupant, block) | lane_bit(partner, block))
    while lanes != 0 {
      invariant lanes < 1 << 16 and @offers_only_permitted(seating.slot_of)

      rival = 16 * block + masks.first_set_bit(lanes)
      lanes = masks.clear_first_set_bit(lanes)
      @close(seating, min(rival, occupant), max(rival, occupant), untils[rival % 16])
    }
  }
}

inline fn lane_bit(occupant: Size, block: Int) -> u64 {
  u64(occupant / 16 == block) << (occupant % 16)
}

inline fn TileTable.close(edit self, _seating: Seating, item: Size, other: Size, until: u32) {
  proved require @is_laid_out(), @has_cell(item, other), @offers_only_permitted(_seating.slot_of)
  claim @offers_only_permitted(_seating.slot_of)

  tile = @tile_of(item, other)
  edit lanes = @open[tile][other % 16]
  lane = u16(1) << (item % 16)
  if lanes & lane == 0 { return }  // It isn't permitted, and has to stay closed.
  lanes ^= lane
  @bans.closed.push(BannedSwap { item: u32(item), other: u32(other), tile: u32(tile), until })
}
