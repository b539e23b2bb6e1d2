// The tabu search's table for most problems. It holds the saving of each pair of occupants, in
// tiles of 16 by 16 that are updated in vectors. A block is 16 occupants, in order, and the last
// one is filled up with stand-ins that are said to be in slot 0, and are never swapped.
//
// Unlike a SwapTable it keeps no prices, which would be twice as many numbers to update. When an
// item moves, its savings change by how everyone's prices differ between its two slots, and that
// one difference is quicker to work out afresh.
part tile_bans, tile_ban_proofs, tile_saving_proofs

import masks
import cpu/simd
import cpu/simd512
import ./comparison { Comparison, are_blocks_of }
import ./pricing { exchanged, predicted_saving, price }
import ./problem { Problem, entry }
import ./rows { higher, higher_where, highest }
import ./seating { Seating }
import ./tabu_table { Bans, Move, Table, may_swap }
import ./tile_pricing { are_gaps, extra_flows, length_of, line, sum_of }
import ./width { Ways, Width, ways }

pub type TileTable<W: Width> {
  problem: read Problem,
  item_blocks: Size,
  slots: List<[u32; 16]>,  // For each block.

  // Each block has a tile for each block of items up to itself, with a row for each of its own
  // occupants and a lane for each of those items.
  tiles: List<[[W.Cell; 16]; 16]>,
  first_tiles: List<Size>,  // For each block, and then the number of tiles.
  open: List<[u16; 16]>,  // For each row of each tile, the lanes that are permitted and not banned.
  peaks: List<[W.Cell; 16]>,  // For each lane of each tile, its highest open cell.
  bans: BanBook,

  // The latest swap, for each block.
  comparison: Comparison<W>,  // Of the item's new slot with its old one.
  amounts: List<W.Amounts>,  // How much more traffic each has with the item than with the other.
  is_touched: List<Bool>,  // Whether it has any amounts, or one of the two.
  lines: [List<[W.Sum; 16]>; 2],  // What to add to the savings of the item, and of the other.
  is_backward: Bool = false,
}

pub fn TileTable.new(problem: Problem) -> TileTable<W> {
  proved require comparison.suits<W>(problem)
  claim identical(result.subject(), problem) and result.is_ready()

  (item_blocks, blocks) = (problem.item_count.ceil_div(16), problem.slot_count.ceil_div(16))
  var first_tiles: List<Size> = [0]
  for block in 0..blocks {
    invariant has_room_for_tiles(first_tiles, block, item_blocks)

    first_tiles.push(first_tiles[block] + min(block + 1, item_blocks))
  }

  no_traffic = W.traffic([0; 16], [0; 16])
  zeros = List.filled(blocks, [W.sum(0); 16])
  TileTable {
    problem,
    item_blocks,
    slots: List.filled(blocks, [0; 16]),
    tiles: List.filled(first_tiles[blocks], [[W.cell(0); 16]; 16]),
    open: List.filled(first_tiles[blocks], [0; 16]),
    peaks: List.filled(first_tiles[blocks], [W.lowest(); 16]),
    first_tiles,
    bans: BanBook(problem),
    comparison: Comparison<W>.new(problem),
    amounts: List.filled(blocks, W.amounts(no_traffic, no_traffic)),
    is_touched: List.filled(blocks, false),
    lines: [zeros, zeros],
  }
}

pub TileTable<W: Width> is Table {
  spec fn subject(self) -> Problem { @problem }
  spec fn is_exact() -> Bool { W.is_exact() }

  spec fn is_ready(self) -> Bool {
    @is_laid_out() and @opens_only_pairs() and @can_compare() and @can_note()
  }

  spec fn tracks(self, slot_of: [Int]) -> Bool {
    @offers_only_permitted(slot_of) and are_blocks_of(@slots, slot_of) and @holds_savings(slot_of)
  }

  fn start_round(edit self, seating: Seating) {
    claim @holds_savings(seating.slot_of)

    for occupant, slot in seating.slot_of { @slots[occupant / 16][occupant % 16] = u32(slot) }
    @clear_bans(seating)
    @fill_overlaps(seating)
    @add_prices(seating)
  }

  fn best_move(edit self, seating: Seating, _step: Int, record: Int) -> Move? {
    claim if result is some(move) { @has_saving(move) }

    move = try @best(record)
    proof pricing.prediction_is_exact(@problem, seating.slot_of, move.item, move.other)
    move
  }

  fn follow(edit self, seating: Seating, move: Move, step: Int, bans: Bans) {
    claim @holds_savings(seating.slot_of)

    item: Size = move.item
    other: Size = move.other
    (from, to) = (seating.slot_of[other], seating.slot_of[item])
    spec before = exchanged(seating.slot_of, item, other)
    @comparison.compare(proof_only(before), @slots, from, to)
    @update_bans(seating, item, other, u32(step + 1), bans)
    @note_swap(proof_only(before), item, other, @comparison.extra_length(from, to))
    @add_line(item, 0)
    @add_line(other, 1)
    @seat(item, to)
    @seat(other, from)
    prove if W.is_exact() {
      are_gaps<W>(@problem, @comparison.lengths, seating.slot_of, from, to, @problem.slot_count)
    }

    spec unshifted = self
    @shift_tiles()
    prove every a in 0..@problem.item_count, b in a + 1..@problem.slot_count {
      if W.is_exact() and (a != item or b != other) {
        @cell_of(a, b) == predicted_saving(@problem, seating.slot_of, a, b)
      }
    } by {
      prove exchanged(before, item, other) == seating.slot_of
      tile_pricing.swap_changes_saving(@problem, before, item, other, a, b)
      prove unshifted.cell_of(a, b)
        == predicted_saving(@problem, before, a, b)
          + (if a == item or a == other { line(@problem, before, item, other, a, b) } else { 0 })
          + (if b == item or b == other { line(@problem, before, item, other, b, a) } else { 0 })
      prove unshifted.shifted_cell(a, b, true) - unshifted.cell_of(a, b)
        == tile_pricing.shift(@problem, seating.slot_of, item, other, a, b)
    }

    // That's wrong for this one pair, which is banned for now, and so isn't in the peaks.
    @set(item, other, -move.saving)
    proof pricing.prediction_is_exact(@problem, seating.slot_of, item, other)
  }
}

inline fn TileTable.tile_of(self, item: Size, other: Size) -> Int {
  @first_tiles[other / 16] + item / 16
}

// A tile on the diagonal has each pair twice. Only one is ever open, but both are kept right.
inline fn TileTable.set(edit self, item: Size, other: Size, saving: Int) {
  proved require @is_laid_out(), @is_pair(item, other)
  claim @holds((a, b) => if a == item and b == other { saving } else { (old self).cell_of(a, b) })

  edit tile = @tiles[@tile_of(item, other)]
  tile[other % 16][item % 16] = W.cell(saving)
  if item / 16 == other / 16 { tile[item % 16][other % 16] = W.cell(saving) }
}

inline fn TileTable.seat(edit self, occupant: Size, slot: Int) {
  @slots[occupant / 16][occupant % 16] = u32(slot)
  @comparison.seat(occupant, slot)
}

// Each price supposes that the other item stays put, so their own traffic needs correcting.
fn TileTable.fill_overlaps(edit self, seating: Seating) {
  spec slot_of = seating.slot_of
  proved require @is_laid_out(), seating.is_valid(@problem)
  claim @holds((a, b) => -overlap_of(@problem, slot_of, a, b))

  (traffic, distances) = (@problem.traffic, @problem.distances)
  @tiles.fill([[W.cell(0); 16]; 16])
  for other, there in seating.slot_of[..traffic.size] {
    for item, here in seating.slot_of[..other] {
      invariant @holds((a, b) => {
        if b < other or (b == other and a < item) {
          -overlap_of(@problem, slot_of, a, b)
        } else {
          0
        }
      })

      between = traffic[other][item] + traffic[item][other]
      if between == 0 { continue }
      apart = distances[here][there] + distances[there][here]
      @set(item, other, between * (distances[here][here] + distances[there][there] - apart))
    }
  }
}

// In each of an occupant's swaps, it stops paying its price, and the other pays for its slot.
simd fn TileTable.add_prices(edit self, seating: Seating) {
  spec slot_of = seating.slot_of
  proved require @is_laid_out(), @can_compare(), @can_note(), seating.is_valid(@problem)
  proved require are_blocks_of(@slots, slot_of),
    @holds((a, b) => -overlap_of(@problem, slot_of, a, b))
  claim @can_compare() and @can_note() and @holds_savings(slot_of)

  simd512.enable()
  for occupant in 0..16 * @slots.size {
    invariant @can_compare() and @can_note()
    invariant @holds((a, b) => {
      price_part(@problem, slot_of, occupant, a, b)
        + price_part(@problem, slot_of, occupant, b, a)
        - overlap_of(@problem, slot_of, a, b)
    })

    @comparison.compare(
      proof_only(slot_of),
      @slots,
      none,
      Int(@slots[occupant / 16][occupant % 16]),
    )
    own = @comparison.prices[occupant / 16][occupant % 16]
    for block, prices in @comparison.prices {
      invariant @can_note()
      invariant every rival in 0..16 * block {
        if W.is_exact() {
          sum_of<W>(@lines[0], rival) == W.in_sum(own) - sum_of<W>(@comparison.prices, rival)
        }
      }

      @lines[0][block] = W.minus([own; 16], prices)
    }

    prove every rival in 0..@problem.slot_count {
      if W.is_exact() and occupant < @problem.slot_count {
        sum_of<W>(@lines[0], rival) == price_part(@problem, slot_of, occupant + 1, occupant, rival)
      }
    } by {
      prove W.in_sum(own) == sum_of<W>(@comparison.prices, occupant)
    }

    @add_line(occupant, 0)
  }

  for at, tile in @tiles {
    var peak = [W.lowest(); 16]
    for i in 0..16 { peak = higher_where(peak, tile[i], @open[at][i]) }
    @peaks[at] = peak
  }
}

// In each of its swaps, an occupant that has moved now starts from another price, and the one that
// it would swap with ends at another.
simd fn TileTable.note_swap(
  edit self,
  _slot_of: ProofOnly<List<Int>>,
  item: Size,
  other: Size,
  extra_length: Int,
) {
  spec from = entry(_slot_of, item)
  spec to = entry(_slot_of, other)
  proved require @is_laid_out(), @can_compare(), @can_note(), @is_pair(item, other)
  proved require @comparison.has_lengths(_slot_of, from, to),
    @comparison.has_prices(_slot_of, from, to)
  proved require from < @problem.slot_count, to < @problem.slot_count
  proved require extra_length == tile_pricing.extra_length(@problem, from, to)
  claim @can_note()
    and @has_noted(_slot_of, item, other, @problem.slot_count)
    and @has_touched(@slots.size)

  simd512.enable()
  item_price = @comparison.prices[item / 16][item % 16]
  other_price = @comparison.prices[other / 16][other % 16]
  for block, prices in @comparison.prices {
    invariant @can_note() and @has_noted(_slot_of, item, other, 16 * block) and @has_touched(block)

    var item_row = W.minus([item_price; 16], prices), other_row = W.minus(prices, [other_price; 16])
    var is_touched = (block == item / 16) | (block == other / 16)
    if block < @item_blocks {
      with_item = @comparison.traffic_with(item, block)
      with_other = @comparison.traffic_with(other, block)
      item_row = W.minus(item_row, W.overlap(with_item, @comparison.lengths[block], extra_length))
      other_row = W.plus(other_row, W.overlap(with_other, @comparison.lengths[block], extra_length))
      amounts = W.amounts(with_item, with_other)
      @amounts[block] = amounts
      is_touched |= W.has_amounts(amounts)
    }

    prove every k in 0..min(16, @problem.slot_count - 16 * block) {
      if W.is_exact() {
        W.in_sum(item_row[k]) == line(@problem, _slot_of, item, other, item, 16 * block + k)
          and W.in_sum(other_row[k]) == line(@problem, _slot_of, item, other, other, 16 * block + k)
      }
    } by {
      prove W.in_sum(prices[k]) == sum_of<W>(@comparison.prices, 16 * block + k)
      prove W.in_sum(item_price) == sum_of<W>(@comparison.prices, item)
      prove W.in_sum(other_price) == sum_of<W>(@comparison.prices, other)
      prove W.in_lengths(@comparison.lengths[block], k)
        == length_of<W>(@comparison.lengths, 16 * block + k)
    }

    @lines[0][block] = item_row
    @lines[1][block] = other_row
    @is_touched[block] = is_touched
  }
}

// Adds one of the lines to the savings of an occupant's swaps, which are a row and a column.
simd fn TileTable.add_line(edit self, occupant: Size, which: Int) {
  proved require @is_laid_out(), @can_note(), occupant < 16 * @slots.size, 0 <= which < 2
  claim @holds((a, b) => {
    (old self).cell_of(a, b)
      + line_part<W>(@lines[which], b == occupant, a)
      + line_part<W>(@lines[which], a == occupant, b)
  })

  simd512.enable()
  added = @lines[which]
  (home, lane) = (occupant / 16, occupant % 16)
  for block, edit tile in @tiles[@first_tiles[home]..@first_tiles[home + 1]] {
    invariant @holds((a, b) => {
      (old self).cell_of(a, b) + line_part<W>(added, b == occupant and a < 16 * block, a)
    })

    tile[lane] = W.add_row(tile[lane], added[block])
  }

  if home >= @item_blocks { return }
  spec with_row = self
  for block in home..added.size {
    invariant @holds((a, b) => {
      with_row.cell_of(a, b) + line_part<W>(added, a == occupant and b < 16 * block, b)
    })

    edit tile = @tiles[@first_tiles[block] + home]
    amounts = added[block][..]
    spec before = tile
    for i in 0..16 {
      invariant every row in 0..16, k in 0..16 {
        if W.is_exact() {
          W.in_cell(tile[row][k])
            == W.in_cell(before[row][k])
              + if row < i and k == lane { W.in_sum(amounts[row]) } else { 0 }
        }
      }

      tile[i][lane] = W.add(tile[i][lane], amounts[i])
    }
  }
}

// Corrects each saving for where the two that moved are now. That changes nothing for a pair that
// has no traffic with them.
simd fn TileTable.shift_tiles(edit self) {
  proved require @is_laid_out(), @can_compare(), @can_note(), @has_touched(@slots.size)
  claim @holds((a, b) => (old self).shifted_cell(a, b, true))

  simd512.enable()

  // Going back the way that it came, it starts with the tiles that are still in the cache.
  @is_backward = not @is_backward
  for turn in 0..@slots.size {
    invariant @holds((a, b) => {
      (old self).shifted_cell(a, b, is_before_turn(b / 16, turn, @slots.size, @is_backward))
    })

    block = if @is_backward { @slots.size - 1 - turn } else { turn }
    (other_amounts, other_lengths) = (@amounts[block], @comparison.lengths[block])
    first = @first_tiles[block]
    for items in 0..@first_tiles[block + 1] - first {
      invariant @holds((a, b) => {
        is_done = is_before_turn(b / 16, turn, @slots.size, @is_backward)
        (old self).shifted_cell(a, b, is_done or (b / 16 == block and a / 16 < items))
      })

      if not (@is_touched[block] | @is_touched[items]) { continue }
      var amounts = @amounts[items], lengths = @comparison.lengths[items], peak = [W.lowest(); 16]
      edit tile = @tiles[first + items]
      open = @open[first + items]
      spec before = tile
      for i in 0..16 {
        invariant every at in 0..16, k in 0..16 {
          amount = W.in_amounts(amounts, k).minus(W.in_amounts(other_amounts, at))
          length = W.in_lengths(lengths, k).minus(W.in_lengths(other_lengths, at))
          if W.is_exact() {
            W.in_cell(tile[at][k])
              == W.in_cell(before[at][k]) + if at < i { amount.dot(length) } else { 0 }
          }
        }

        row = W.shifted(tile[i], amounts, lengths, other_amounts, other_lengths, i)
        tile[i] = row
        peak = higher_where(peak, row, open[i])
      }

      @peaks[first + items] = peak
    }
  }
}

simd fn TileTable.best(self, record: Int) -> Move? {
  proved require @is_laid_out()
  proved require every swap in @bans.closed {
    swap.tile == tile_at(@first_tiles, swap.item, swap.other)
  }

  claim if result is some(move) { @offers(move) and @has_saving(move) }

  simd512.enable()
  var peak = [W.lowest(); 16]
  for row in @peaks { peak = higher(peak, row) }
  top = highest(peak)
  var best = if top == W.lowest() { none } else { @first_with(top) }
  for swap in @bans.closed {
    saving = W.saving(@tiles[Int(swap.tile)][Int(swap.other % 16)][Int(swap.item % 16)])
    if saving <= record { continue }
    move = Move { item: swap.item, other: swap.other, saving }
    if best is none or (best is some(rival) and move.beats(rival)) { best = move }
  }

  best
}

// The first open swap whose cell holds top.
inline fn TileTable.first_with(self, top: W.Cell) -> Move? {
  proved require @is_laid_out()
  claim if result is some(move) { @is_open(move.item, move.other) and @has_saving(move) }

  var best: Move? = none
  for block in 0..@slots.size {
    first = @first_tiles[block]
    for items, peak in @peaks[first..@first_tiles[block + 1]] {
      if masks.bitmask_x16(k => peak[k] == top) == 0 { continue }
      place = first_place<W>(@tiles[first + items], @open[first + items], top)
      if place == no_place { panic("a peak is one of its tile's open cells") }
      (item, other) = (16 * items + Int(place % 16), 16 * block + Int(place / 16))
      if best is none or (best is some(rival) and other < rival.other) {
        best = Move { item, other, saving: W.saving(top) }
      }
    }

    if best is not none { break }
  }

  best
}

const no_place: u32 = 256

// Where a tile's first open cell that holds top is, counting row by row.
inline fn first_place<W: Width>(tile: [[W.Cell; 16]; 16], open: [u16; 16], top: W.Cell) -> u32 {
  claim is_place<W>(tile, open, top, result)

  var places = [no_place; 16], place = no_place
  for i in reverse 0..16 {
    invariant every each in places { is_place<W>(tile, open, top, each) }

    for k in 0..16 {
      is_found = ((open[i] >> k) & 1 != 0) & (tile[i][k] == top)
      places[k] = if is_found { u32(16 * i + k) } else { places[k] }
    }
  }

  for k in 0..16 { place = min(place, places[k]) }

  place
}
