// What a Comparison's fields hold. Nothing here is compiled.
part of comparison

spec fn Comparison.has_sizes(self) -> Bool {
  blocks = (@slot_count + 15) / 16
  @slot_count == @problem.slot_count
    and @problem.item_count <= @slot_count
    and @item_blocks == (@problem.item_count + 15) / 16
    and @traffic.size == (16 * @item_blocks + 1) * @item_blocks
    and @is_linked.size == 2 * @item_blocks * @item_blocks
    and @shortfalls.size == (@slot_count + 1) * @slot_count
    and @far_prices.size == (@slot_count + 1) * @item_blocks
    and @reaches.size == @slot_count
    and @lengths.size == blocks
    and @prices.size == blocks
    and @changes.size == @slot_count
    and @crossed.size == @item_blocks + 1
}

spec fn Comparison.traffic_at(self, partner: Int, block: Int, lane: Int) -> Ways {
  at = partner * @item_blocks + block
  if 0 <= at < @traffic.size { W.in_traffic(@traffic[at], lane) } else { ways(0, 0) }
}

spec fn Comparison.is_linked_at(self, eight: Int, block: Int) -> Bool {
  at = eight * @item_blocks + block
  0 <= at < @is_linked.size and @is_linked[at]
}

spec fn Comparison.shortfall_at(self, slot: Int, other: Int) -> Ways {
  at = slot * @slot_count + other
  if 0 <= at < @shortfalls.size { W.in_span(@shortfalls[at]) } else { ways(0, 0) }
}

spec fn Comparison.far_price_at(self, slot: Int, block: Int, lane: Int) -> Int {
  at = slot * @item_blocks + block
  if 0 <= at < @far_prices.size and 0 <= lane < 16 { W.in_sum(@far_prices[at][lane]) } else { 0 }
}

// The traffic is loaded for the blocks before one, and in that one for the partners before end.
spec fn Comparison.has_traffic(self, last: Int, end: Int) -> Bool {
  not W.is_exact() or every partner in 0..=16 * @item_blocks, block in 0..@item_blocks, k in 0..16 {
    is_loaded = block < last or (block == last and partner < end)
    held = if is_loaded { flows(@problem, 16 * block + k, partner) } else { ways(0, 0) }
    @traffic_at(partner, block, k) == held
      and (held == ways(0, 0) or @is_linked_at(partner / 8, block))
  }
}

// The shortfalls are loaded for the slots before end.
spec fn Comparison.has_shortfalls(self, end: Int) -> Bool {
  not W.is_exact() or every slot in 0..=@slot_count, other in 0..@slot_count {
    @shortfall_at(slot, other)
      == if slot < end { shortfall(@problem, slot, other) } else { ways(0, 0) }
  }
}

// The far prices are loaded for the slots before one, and in that one for the items before end.
spec fn Comparison.has_far_prices(self, last: Int, end: Int) -> Bool {
  not W.is_exact() or every slot in 0..=@slot_count, block in 0..@item_blocks, k in 0..16 {
    item = 16 * block + k
    is_loaded = slot < last or (slot == last and item < end)
    @far_price_at(slot, block, k)
      == if is_loaded { far_price(@problem, item, slot, @problem.item_count) } else { 0 }
  }
}

spec fn Comparison.has_reaches(self, end: Int) -> Bool {
  every slot in 0..end {
    entry(@reaches, slot) == longest(@problem, slot).total() - distance(@problem, slot, slot)
  }
}

// A block's prices have gained what some partners pull, and the other blocks' are as they were.
spec fn Comparison.has_pulled(
  self,
  before: [[W.Sum; 16]],
  blocks: Int,
  added: fn(Int) -> Int,
) -> Bool {
  not W.is_exact() or every item in 0..16 * @prices.size {
    sum_of<W>(@prices, item) - sum_of<W>(before, item)
      == if item < 16 * blocks { added(item) } else { 0 }
  }
}

// The lengths of the blocks before end have been crossed.
spec fn Comparison.has_crossed(self, end: Int) -> Bool {
  not W.is_exact() or every partner in 0..16 * end {
    length_of<W>(@crossed, partner) == length_of<W>(@lengths, partner).crossed()
  }
}

// What the listed partners from one position up to another add to an item's price.
spec fn listed_pulls<W: Width>(
  problem: Problem,
  lengths: [W.Lengths],
  listed: [u32],
  item: Int,
  from: Int,
  to: Int,
) -> Int {
  decreases max(to - from, 0)

  if to <= from or not (0 < to <= listed.size) { return 0 }
  listed_pulls<W>(problem, lengths, listed, item, from, to - 1)
    + pull<W>(problem, lengths, item, listed[to - 1])
}

proof fn listed_pulls_join<W: Width>(
  problem: Problem,
  lengths: [W.Lengths],
  listed: [u32],
  item: Int,
  middle: Int,
  to: Int,
) {
  require 0 <= middle <= to <= listed.size
  claim listed_pulls<W>(problem, lengths, listed, item, 0, to)
    == listed_pulls<W>(problem, lengths, listed, item, 0, middle)
      + listed_pulls<W>(problem, lengths, listed, item, middle, to)

  if middle < to {
    listed_pulls_join<W>(problem, lengths, listed, item, middle, to - 1)
  }
}

// Two lists pull alike if they start alike, and the rest of the second is stand-ins.
proof fn listed_pulls_agree<W: Width>(
  problem: Problem,
  lengths: [W.Lengths],
  before: [u32],
  after: [u32],
  item: Int,
  count: Int,
  end: Int,
) {
  require 0 <= count <= before.size, count <= end <= after.size
  require every at in 0..count { after[at] == before[at] }
  require every at in count..end { after[at] >= problem.item_count }
  claim listed_pulls<W>(problem, lengths, after, item, 0, end)
    == listed_pulls<W>(problem, lengths, before, item, 0, count)

  if end > 0 {
    listed_pulls_agree<W>(problem, lengths, before, after, item, min(count, end - 1), end - 1)
  }
}

proof fn clearing_counts_down(lanes: u64) {
  require 0 < lanes < 1 << 16
  claim masks.clear_first_set_bit(lanes).count_ones() == lanes.count_ones() - 1 by bits
}

// The first blocks' prices are the differences of two slots' far prices, and the rest are as
// before.
spec fn Comparison.has_far_change(
  self,
  before: [[W.Sum; 16]],
  from: Int,
  to: Int,
  blocks: Int,
) -> Bool {
  count = @problem.item_count
  not W.is_exact() or every item in 0..16 * @prices.size {
    sum_of<W>(@prices, item)
      == if item < 16 * blocks {
        far_price(@problem, item, to, count) - far_price(@problem, item, from, count)
      } else {
        sum_of<W>(before, item)
      }
  }
}

// The list has, in order, the partner in each of a block's lanes before end whose bit is set.
spec fn lists_lanes(listed: [u32], block: Int, lanes: u16, end: Int) -> Bool {
  (every partner in listed { 16 * block <= partner < 16 * block + end })
    and (every k in 0..end {
      not has_bit(lanes, k) or any partner in listed { partner == 16 * block + k }
    })
    and every j in 0..listed.size {
      every i in 0..j { listed[i] < listed[j] }
    }
}

// Listing all of a block's partners before end that have lengths is as good as taking them all.
proof fn lanes_pull_for_block<W: Width>(
  problem: Problem,
  lengths: [W.Lengths],
  listed: [u32],
  item: Int,
  block: Int,
  from: Int,
  to: Int,
  end: Int,
) {
  require 0 <= from <= to <= listed.size, 16 * block <= end
  require every j in from..to {
    16 * block <= listed[j] < end and every i in from..j { listed[i] < listed[j] }
  }

  require every partner in 16 * block..end {
    length_of<W>(lengths, partner) == ways(0, 0) or any at in from..to { listed[at] == partner }
  }

  decreases end - 16 * block
  claim listed_pulls<W>(problem, lengths, listed, item, from, to)
    == pulls<W>(problem, lengths, item, 16 * block, end)

  if end > 16 * block {
    spec rest = if from < to and listed[to - 1] == end - 1 { to - 1 } else { to }
    lanes_pull_for_block<W>(problem, lengths, listed, item, block, from, rest, end - 1)
  }
}
