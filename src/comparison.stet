// Compares two slots for a TileTable: how much farther each occupant is from one than from the
// other, and how much more each item would pay there. A block is 16 occupants, in order.
import masks
import cpu/simd
import cpu/simd512
import ./problem { Problem }
import ./rows { minus, plus }
import ./width { Width }

// A block with more changed lengths than this is quicker to take whole than one item at a time.
const max_listed = 6

pub type Comparison<W: Width> {
  slot_count: Size,
  item_blocks: Size,

  // For each item and then each block of items, their traffic with it. The lanes that fill up the
  // last block count as items with no traffic, and so does one more.
  traffic: List<W.Traffic>,
  is_linked: List<Bool>,  // For each eight items and then each block, whether that has any traffic.

  // Each distance is kept as its shortfall from the longest one to or from a slot. If two slots are
  // on one floor, say, their shortfalls only differ on that floor, and the rest can be skipped.
  // These two have an extra slot, which stands for nowhere.
  shortfalls: List<W.Span>,  // For each slot and then each other one.
  // For each slot and block of items, the prices with no shortfalls.
  far_prices: List<[W.Sum; 16]>,
  reaches: List<Int>,  // For each slot, its two longest distances, less its distance to itself.

  // The latest comparison, for each block. Lengths are off by the difference of the longest ones.
  pub readonly lengths: List<W.Lengths>,
  pub readonly prices: List<[W.Sum; 16]>,
  changes: List<W.Change>,  // The lengths, by slot.
  crossed: List<W.Lengths>,
  listed: List<u32>,  // Items whose lengths aren't 0.
}

pub fn Comparison.new(problem: Problem) -> Comparison<W> {
  slots = problem.slot_count
  (item_blocks, blocks) = (problem.item_count.ceil_div(16), slots.ceil_div(16))
  no_change = W.change(W.span(0, 0), W.span(0, 0))
  no_lengths = W.lengths([no_change], [0; 16])
  var comparison = Comparison<W> {
    slot_count: slots,
    item_blocks,
    traffic: List.filled((16 * item_blocks + 1) * item_blocks, W.traffic([0; 16], [0; 16])),
    is_linked: List.filled(2 * item_blocks * item_blocks, false),
    shortfalls: List.filled((slots + 1) * slots, W.span(0, 0)),
    far_prices: List.filled((slots + 1) * item_blocks, [W.sum(0); 16]),
    reaches: List.filled(slots, 0),
    lengths: List.filled(blocks, no_lengths),
    prices: List.filled(blocks, [W.sum(0); 16]),
    changes: List.filled(slots, no_change),
    crossed: List.filled(item_blocks + 1, no_lengths),
    listed: List.filled(max_listed * item_blocks + 8, 0),
  }

  comparison.load_traffic(problem.traffic)
  comparison.load_distances(problem)
  comparison
}

fn Comparison.load_traffic(edit self, traffic: [List<Int>]) {
  for block in 0..@item_blocks {
    for partner in 0..traffic.size {
      var sent = [0; 16], received = [0; 16]
      for item in 16 * block..min(16 * block + 16, traffic.size) {
        if item == partner { continue }
        (sent[item % 16], received[item % 16]) = (traffic[item][partner], traffic[partner][item])
      }

      if sent == [0; 16] and received == [0; 16] { continue }
      @traffic[partner * @item_blocks + block] = W.traffic(sent, received)
      @is_linked[partner / 8 * @item_blocks + block] = true
    }
  }
}

fn Comparison.load_distances(edit self, problem: Problem) {
  var sent = List.filled(problem.item_count, 0), received = List.filled(problem.item_count, 0)
  for from, row in problem.traffic {
    for to, amount in row {
      if from != to {
        (sent[from], received[to]) = (sent[from] + amount, received[to] + amount)
      }
    }
  }

  for slot, outward in problem.distances {
    inward = problem.distances.map(row => row[slot])
    (longest_in, longest_out) = (inward.max() else 0, outward.max() else 0)
    @reaches[slot] = longest_in + longest_out - outward[slot]
    for other, edit span in @shortfalls.chunk(slot, @slot_count) {
      span = W.span(longest_in - inward[other], longest_out - outward[other])
    }

    for item in 0..problem.item_count {
      travel = sent[item] * longest_out + received[item] * longest_in
      @far_prices[slot * @item_blocks + item / 16][item % 16] =
        W.sum(problem.cost_alone(item, slot) + travel)
    }
  }
}

// The traffic of a block of items with an occupant.
pub inline fn Comparison.traffic_with(self, occupant: Size, block: Int) -> W.Traffic {
  @traffic[min(occupant, 16 * @item_blocks) * @item_blocks + block]
}

// What the lengths leave out of how much longer a round trip is from one slot than from another,
// not counting each slot's distance to itself.
pub inline fn Comparison.extra_length(self, from: Int, to: Int) -> Int {
  @reaches[to] - @reaches[from]
}

// Brings an occupant's lengths up to date after it has moved.
pub inline fn Comparison.seat(edit self, occupant: Size, slot: Int) {
  W.set_length(edit @lengths[occupant / 16], occupant % 16, @changes[slot])
}

// Works out the lengths and the prices, given each occupant's slot. From nowhere, the prices are
// the whole ones.
pub simd fn Comparison.compare(edit self, slots: [[u32; 16]], from: Size?, to: Size) {
  simd512.enable()
  simd.enable_gathers()
  origin = from else @slot_count
  before = @shortfalls.chunk(origin, @slot_count)
  after = @shortfalls.chunk(to, @slot_count)
  for slot, edit change in @changes[..@slot_count] { change = W.change(before[slot], after[slot]) }
  for block, edit lengths in @lengths { lengths = W.lengths(@changes, slots[block]) }
  for block, edit prices in @prices[..@item_blocks] {
    prices =
      minus(@far_prices[to * @item_blocks + block], @far_prices[origin * @item_blocks + block])
  }

  var count = 0
  for block in 0..@item_blocks {
    @crossed[block] = W.crossed(@lengths[block])
    var lanes = u64(W.changed_lanes(@lengths[block]))
    if lanes.count_ones() > max_listed {
      @add_block(block)
      continue
    }

    // Writing a fixed number is quicker than stopping at the last one.
    edit places = @listed[count..count + max_listed]
    count += lanes.count_ones()
    for i in 0..max_listed {
      places[i] = u32(16 * block + masks.first_set_bit(lanes))
      lanes = masks.clear_first_set_bit(lanes)
    }
  }

  @listed[count..count + 8].fill(u32(16 * @item_blocks))
  for group in 0..count.ceil_div(8) { @add_listed(group) }
}

// Adds to the prices what comes from one block of partners. Eight products can be added together
// with no test for overflow.
inline fn Comparison.add_block(edit self, partners: Int) {
  count = @item_blocks
  crossed = @crossed[partners]
  for half in 0..2 {
    traffic = @traffic.chunk(2 * partners + half, 8 * count)
    for block, is_linked in @is_linked.chunk(2 * partners + half, count) {
      if not is_linked { continue }
      var sum = [W.sum(0); 16]
      for i in 0..8 {
        sum = plus(sum, W.weigh(traffic[i * count + block], crossed, 8 * half + i))
      }

      @prices[block] = plus(@prices[block], sum)
    }
  }
}

// The same, for eight of the listed partners.
inline fn Comparison.add_listed(edit self, group: Int) {
  count = @item_blocks
  partners = @listed.chunk(group, 8)
  for block, edit prices in @prices[..count] {
    var sum = [W.sum(0); 16]
    for i in 0..8 {
      partner = Int(partners[i])
      sum = plus(
        sum,
        W.weigh(@traffic[partner * count + block], @crossed[partner / 16], partner % 16),
      )
    }

    prices = plus(prices, sum)
  }
}
