// Where a TileTable keeps each swap, and why it only opens permitted ones. Nothing here is
// compiled.
part of tile_table

// What stays true of the table's shape for its whole life.
spec fn TileTable.is_laid_out(self) -> Bool {
  @item_blocks == (@problem.item_count + 15) / 16
    and @slots.size == (@problem.slot_count + 15) / 16
    and has_room_for_tiles(@first_tiles, @slots.size, @item_blocks)
    and @tiles.size == @first_tiles[@slots.size]
    and @open.size == @tiles.size
    and (@bans.is_restricted or every row in @problem.is_permitted { not row.has(false) })
}

// Each block's tiles come after those of all the blocks before it.
spec fn has_room_for_tiles(first_tiles: [Size], blocks: Int, item_blocks: Int) -> Bool {
  first_tiles.size == blocks + 1
    and (every block in 0..blocks {
      first_tiles[block + 1] == first_tiles[block] + min(block + 1, item_blocks)
    })
    and every later in 0..=blocks {
      every block in 0..later { first_tiles[block + 1] <= first_tiles[later] }
    }
}

// Whether the tiles have a cell for two occupants, even if that's never used.
spec fn TileTable.has_cell(self, item: Int, other: Int) -> Bool {
  0 <= item < 16 * @item_blocks and 0 <= other < 16 * @slots.size and item / 16 <= other / 16
}

spec fn TileTable.is_pair(self, item: Int, other: Int) -> Bool {
  0 <= item < @problem.item_count and item < other < @problem.slot_count
}

spec fn tile_at(first_tiles: [Size], item: Int, other: Int) -> Int {
  if 0 <= other < 16 * first_tiles.size { first_tiles[other / 16] + item / 16 } else { -1 }
}

spec fn TileTable.is_open(self, item: Int, other: Int) -> Bool {
  at = tile_at(@first_tiles, item, other)
  @has_cell(item, other) and 0 <= at < @open.size and has_bit(@open[at][other % 16], item % 16)
}

spec fn TileTable.opens_only_pairs(self) -> Bool {
  every item in 0..16 * @item_blocks, other in 0..16 * @slots.size {
    not @is_open(item, other) or @is_pair(item, other)
  }
}

// Each swap that's open, or only closed by a ban, is permitted.
spec fn TileTable.offers_only_permitted(self, slot_of: [Int]) -> Bool {
  (every item in 0..16 * @item_blocks, other in 0..16 * @slots.size {
    not @is_open(item, other) or may_swap(@problem, slot_of, item, other)
  })
    and every swap in @bans.closed {
      may_swap(@problem, slot_of, swap.item, swap.other)
        and swap.tile == tile_at(@first_tiles, swap.item, swap.other)
    }
}

// Some swaps are open exactly if they're permitted, and the rest are as they were.
spec fn TileTable.has_reopened(
  self,
  before: TileTable<W>,
  slot_of: [Int],
  is_done: fn(Int, Int) -> Bool,
) -> Bool {
  every item in 0..16 * @item_blocks, other in 0..16 * @slots.size {
    @is_open(item, other)
      == if @is_pair(item, other) and is_done(item, other) {
        may_swap(@problem, slot_of, item, other)
      } else {
        before.is_open(item, other)
      }
  }
}

spec fn BannedSwap.involves(self, a: Int, b: Int) -> Bool {
  @item == a or @item == b or @other == a or @other == b
}

spec fn TileTable.offers(self, move: Move) -> Bool {
  @is_open(move.item, move.other)
    or any swap in @bans.closed { swap.item == move.item and swap.other == move.other }
}

spec fn is_place<W: Width>(
  tile: [[W.Cell; 16]; 16],
  open: [u16; 16],
  top: W.Cell,
  at: Int,
) -> Bool {
  at == no_place
    or (0 <= at < 256
      and has_bit(open[at / 16], at % 16)
      and W.in_cell(tile[at / 16][at % 16]) == W.in_cell(top))
}
