// Compares two slots for a TileTable: how much farther each occupant is from one than from the
// other, and how much more each item would pay there. A block is 16 occupants, in order.
part comparison_proofs

import masks
import cpu/simd
import cpu/simd512
import ./cost_bounds
import ./pricing { distance }
import ./problem { Problem, entry }
import ./tile_pricing {
  are_gaps, far_price, flows, gap, length_of, longest, price_in, pull, pulls, shortfall, sum_of,
  total_flows,
}
import ./width { Ways, Width, ways }

// A block with more changed lengths than this is quicker to take whole than one item at a time.
const max_listed = 6

pub type Comparison<W: Width> {
  pub readonly problem: read Problem,
  slot_count: Size,
  item_blocks: Size,

  // For each item and then each block of items, their traffic with it. The lanes that fill up the
  // last block count as items with no traffic, and so does one more.
  traffic: List<W.Traffic>,
  is_linked: List<Bool>,  // For each eight items and then each block, whether that has any traffic.

  // Each distance is kept as its shortfall from the longest one to or from a slot. If two slots are
  // on one floor, say, their shortfalls only differ on that floor, and the rest can be skipped.
  // These two have an extra slot, which stands for nowhere.
  shortfalls: List<W.Span>,  // For each slot and then each other one.
  // For each slot and block of items, the prices with no shortfalls.
  far_prices: List<[W.Sum; 16]>,
  reaches: List<Int>,  // For each slot, its two longest distances, less its distance to itself.

  // The latest comparison, for each block. Lengths are off by the difference of the longest ones.
  pub readonly lengths: List<W.Lengths>,
  pub readonly prices: List<[W.Sum; 16]>,
  changes: List<W.Change>,  // The lengths, by slot.
  crossed: List<W.Lengths>,
  listed: List<u32>,  // Items whose lengths aren't 0.
}

// Whether the arithmetic's claims cover this problem.
pub spec fn suits<W: Width>(problem: Problem) -> Bool {
  problem.item_count <= problem.slot_count
    and (not W.is_exact() or cost_bounds.has_no_distance_over(problem, W.max_length()))
}

// What stays true from one comparison to the next.
pub spec fn Comparison.is_loaded(self) -> Bool {
  @has_sizes()
    and suits<W>(@problem)
    and @has_traffic(@item_blocks, 0)
    and @has_shortfalls(@slot_count)
    and @has_far_prices(@slot_count, 0)
    and @has_reaches(@slot_count)
    and (not W.is_exact() or every stand_in in 16 * @item_blocks..16 * @prices.size {
      sum_of<W>(@prices, stand_in) == 0
    })
}

// The lengths are those between two slots, for occupants that are in these.
pub spec fn Comparison.has_lengths(self, slot_of: [Int], from: Int, to: Int) -> Bool {
  not W.is_exact()
    or (are_gaps<W>(@problem, @lengths, slot_of, from, to, @slot_count)
      and every slot, change in @changes {
        W.in_change(change) == gap(@problem, from, to, slot)
          and W.in_change(change).are_short(W.max_length())
      })
}

pub spec fn Comparison.has_prices(self, slot_of: [Int], from: Int, to: Int) -> Bool {
  not W.is_exact() or every item in 0..@slot_count {
    sum_of<W>(@prices, item)
      == price_in(@problem, slot_of, item, to) - price_in(@problem, slot_of, item, from)
  }
}

// The blocks give each occupant's slot.
pub spec fn are_blocks_of(slots: [[u32; 16]], slot_of: [Int]) -> Bool {
  slots.size == (slot_of.size + 15) / 16 and every occupant, slot in slot_of {
    0 <= slot < slot_of.size and slots[occupant / 16][occupant % 16] == slot
  }
}

pub fn Comparison.new(problem: Problem) -> Comparison<W> {
  proved require suits<W>(problem)
  claim identical(result.problem, problem) and result.is_loaded()

  slots = problem.slot_count
  (item_blocks, blocks) = (problem.item_count.ceil_div(16), slots.ceil_div(16))
  no_change = W.change(W.span(0, 0), W.span(0, 0))
  no_lengths = W.lengths([no_change], [0; 16])
  var comparison = Comparison<W> {
    problem,
    slot_count: slots,
    item_blocks,
    traffic: List.filled((16 * item_blocks + 1) * item_blocks, W.traffic([0; 16], [0; 16])),
    is_linked: List.filled(2 * item_blocks * item_blocks, false),
    shortfalls: List.filled((slots + 1) * slots, W.span(0, 0)),
    far_prices: List.filled((slots + 1) * item_blocks, [W.sum(0); 16]),
    reaches: List.filled(slots, 0),
    lengths: List.filled(blocks, no_lengths),
    prices: List.filled(blocks, [W.sum(0); 16]),
    changes: List.filled(slots, no_change),
    crossed: List.filled(item_blocks + 1, no_lengths),
    listed: List.filled(max_listed * item_blocks + 8, 0),
  }

  comparison.load_traffic()
  comparison.load_distances()
  comparison
}

fn Comparison.load_traffic(edit self) {
  proved require @has_sizes(), @has_traffic(0, 0)
  claim @has_traffic(@item_blocks, 0)

  traffic = @problem.traffic
  for block in 0..@item_blocks {
    for partner in 0..traffic.size {
      invariant @has_traffic(block, partner)

      var sent = [0; 16], received = [0; 16]
      for item in 16 * block..min(16 * block + 16, traffic.size) {
        invariant every k in 0..16 {
          ways(sent[k], received[k])
            == if 16 * block + k < item {
              flows(@problem, 16 * block + k, partner)
            } else {
              ways(0, 0)
            }
        }

        if item == partner { continue }
        (sent[item % 16], received[item % 16]) = (traffic[item][partner], traffic[partner][item])
      }

      prove every k in 0..16 {
        ways(sent[k], received[k]) == flows(@problem, 16 * block + k, partner)
      }

      if sent == [0; 16] and received == [0; 16] { continue }
      @traffic[partner * @item_blocks + block] = W.traffic(sent, received)
      @is_linked[partner / 8 * @item_blocks + block] = true
    }
  }
}

// What each item sends to all the others, and what it receives from them.
fn traffic_totals(problem: Problem) -> (List<Int>, List<Int>) {
  spec count = problem.item_count
  claim result.0.size == count and result.1.size == count
  claim every item in 0..count {
    ways(result.0[item], result.1[item]) == total_flows(problem, item, count)
  }

  var sent = List.filled(problem.item_count, 0), received = List.filled(problem.item_count, 0)
  for from, row in problem.traffic {
    invariant every item in 0..count {
      sent[item] == total_flows(problem, item, if item < from { count } else { 0 }).out
        and received[item] == total_flows(problem, item, from).back
    }

    for to, amount in row {
      invariant every item in 0..count {
        sent_to = if item < from { count } else if item == from { to } else { 0 }
        sent[item] == total_flows(problem, item, sent_to).out
          and received[item]
            == total_flows(problem, item, if item < to { from + 1 } else { from }).back
      }

      if from != to {
        (sent[from], received[to]) = (sent[from] + amount, received[to] + amount)
      }
    }
  }

  (sent, received)
}

fn Comparison.load_distances(edit self) {
  proved require @has_sizes(), suits<W>(@problem), @has_shortfalls(0), @has_far_prices(0, 0)
  claim @has_shortfalls(@slot_count)
    and @has_far_prices(@slot_count, 0)
    and @has_reaches(@slot_count)

  problem = @problem
  (sent, received) = traffic_totals(problem)
  proof if W.is_exact() { tile_pricing.shortfalls_fit(problem, W.max_length()) }
  for slot, outward in problem.distances {
    invariant @has_shortfalls(slot) and @has_far_prices(slot, 0) and @has_reaches(slot)

    inward = problem.distances.map(row => row[slot])
    (longest_in, longest_out) = (inward.max() else 0, outward.max() else 0)
    prove ways(longest_in, longest_out) == longest(problem, slot)
    @reaches[slot] = longest_in + longest_out - outward[slot]
    edit spans = @shortfalls.chunk(slot, @slot_count)
    for other, edit span in spans {
      invariant if W.is_exact() {
        every done in 0..other { W.in_span(spans[done]) == shortfall(problem, slot, done) }
      }

      prove if W.is_exact() {
        shortfall(problem, slot, other).are_within(0, W.max_length())
      }

      span = W.span(longest_in - inward[other], longest_out - outward[other])
    }

    prove @has_shortfalls(slot + 1)
    for item in 0..problem.item_count {
      invariant @has_far_prices(slot, item)

      travel = sent[item] * longest_out + received[item] * longest_in
      price = problem.cost_alone(item, slot) + travel
      prove price == far_price(problem, item, slot, problem.item_count)
      @far_prices[slot * @item_blocks + item / 16][item % 16] = W.sum(price)
    }
  }
}

// The traffic of a block of items with an occupant.
pub inline fn Comparison.traffic_with(self, occupant: Size, block: Int) -> W.Traffic {
  claim every k in 0..16 {
    if W.is_exact() and @is_loaded() and 0 <= block < (@problem.item_count + 15) / 16 {
      W.in_traffic(result, k) == flows(@problem, 16 * block + k, occupant)
    }
  } by {
    prove @traffic_at(min(occupant, 16 * @item_blocks), block, k) == W.in_traffic(result, k)
  }

  @traffic[min(occupant, 16 * @item_blocks) * @item_blocks + block]
}

// What the lengths leave out of how much longer a round trip is from one slot than from another,
// not counting each slot's distance to itself.
pub inline fn Comparison.extra_length(self, from: Int, to: Int) -> Int {
  claim if @is_loaded() { result == tile_pricing.extra_length(@problem, from, to) }

  @reaches[to] - @reaches[from]
}

// Brings an occupant's lengths up to date after it has moved.
pub inline fn Comparison.seat(edit self, occupant: Size, slot: Int) {
  W.set_length(edit @lengths[occupant / 16], occupant % 16, @changes[slot])
}

// Works out the lengths and the prices, given each occupant's slot. From nowhere, the prices are
// the whole ones.
pub simd fn Comparison.compare(
  edit self,
  slot_of: ProofOnly<List<Int>>,
  slots: [[u32; 16]],
  from: Size?,
  to: Size,
) {
  spec start = from else slot_of.size
  proved require @is_loaded(), are_blocks_of(slots, slot_of), slot_of.size == @problem.slot_count
  claim @is_loaded() and @has_lengths(slot_of, start, to) and @has_prices(slot_of, start, to)

  simd512.enable()
  simd.enable_gathers()
  origin = from else @slot_count
  @find_lengths(slot_of, slots, origin, to)
  @start_prices(origin, to)
  @add_pulls()
  prove every item in 0..@slot_count {
    if W.is_exact() {
      sum_of<W>(@prices, item)
        == price_in(@problem, slot_of, item, to) - price_in(@problem, slot_of, item, origin)
    }
  } by {
    tile_pricing.pulls_give_the_prices<W>(
      @problem,
      @lengths,
      slot_of,
      origin,
      to,
      item,
      16 * @item_blocks,
    )
    if item >= @problem.item_count {
      pricing.stand_in_is_free(@problem, slot_of, item, to, @problem.item_count)
    }
  }
}

inline fn Comparison.find_lengths(
  edit self,
  _slot_of: ProofOnly<List<Int>>,
  slots: [[u32; 16]],
  from: Size,
  to: Size,
) {
  proved require @has_sizes(), suits<W>(@problem), @has_shortfalls(@slot_count)
  proved require are_blocks_of(slots, _slot_of), _slot_of.size == @slot_count
  claim @has_lengths(_slot_of, from, to)

  before = @shortfalls.chunk(from, @slot_count)
  after = @shortfalls.chunk(to, @slot_count)
  proof if W.is_exact() { tile_pricing.shortfalls_fit(@problem, W.max_length()) }
  prove every slot in 0..@slot_count {
    if W.is_exact() {
      W.in_span(before[slot]) == shortfall(@problem, from, slot)
        and W.in_span(after[slot]) == shortfall(@problem, to, slot)
    }
  } by {
    prove @shortfall_at(from, slot) == shortfall(@problem, from, slot)
    prove @shortfall_at(to, slot) == shortfall(@problem, to, slot)
  }

  for slot, edit change in @changes[..@slot_count] {
    invariant if W.is_exact() {
      every done in 0..slot {
        W.in_change(@changes[done]) == gap(@problem, from, to, done)
          and W.in_change(@changes[done]).are_short(W.max_length())
      }
    }

    change = W.change(before[slot], after[slot])
  }

  for block, edit lengths in @lengths {
    invariant if W.is_exact() {
      are_gaps<W>(@problem, @lengths, _slot_of, from, to, min(16 * block, @slot_count))
    }

    lengths = W.lengths(@changes, slots[block])
  }
}

inline fn Comparison.start_prices(edit self, from: Size, to: Size) {
  proved require @has_sizes(), @has_far_prices(@slot_count, 0)
  claim @has_far_change(old @prices, from, to, @item_blocks)

  for block, edit prices in @prices[..@item_blocks] {
    invariant @has_far_change(old @prices, from, to, block)

    prices =
      W.minus(@far_prices[to * @item_blocks + block], @far_prices[from * @item_blocks + block])
  }
}

// Adds to the prices what comes from every partner.
inline fn Comparison.add_pulls(edit self) {
  proved require @has_sizes(), @has_traffic(@item_blocks, 0)
  claim @has_pulled(
    old @prices,
    @item_blocks,
    item => pulls<W>(@problem, @lengths, item, 0, 16 * @item_blocks),
  )

  var count = 0
  for block in 0..@item_blocks {
    invariant 0 <= count <= @listed.size and @has_crossed(block)
    invariant every at in 0..count { @listed[at] < 16 * @item_blocks }
    invariant @has_pulled(old @prices, @item_blocks, item => {
      pulls<W>(@problem, @lengths, item, 0, 16 * block)
        - listed_pulls<W>(@problem, @lengths, @listed, item, 0, count)
    })

    prove every item in 0..16 * @item_blocks {
      pulls<W>(@problem, @lengths, item, 0, 16 * block + 16)
        == pulls<W>(@problem, @lengths, item, 0, 16 * block)
          + pulls<W>(@problem, @lengths, item, 16 * block, 16 * block + 16)
    } by {
      tile_pricing.pulls_join<W>(@problem, @lengths, item, 0, 16 * block, 16 * block + 16)
    }

    @crossed[block] = W.crossed(@lengths[block])
    lanes = W.changed_lanes(@lengths[block])
    if u64(lanes).count_ones() > max_listed {
      @add_block(block)
    } else {
      count = @list(block, lanes, count)
    }
  }

  spec unpadded = @listed
  spec unlisted = @prices
  @listed[count..count + 8].fill(u32(16 * @item_blocks))
  groups = count.ceil_div(8)
  for group in 0..groups {
    invariant @has_pulled(unlisted, @item_blocks, item => {
      listed_pulls<W>(@problem, @lengths, @listed, item, 0, 8 * group)
    })

    prove every item in 0..16 * @item_blocks {
      listed_pulls<W>(@problem, @lengths, @listed, item, 0, 8 * group + 8)
        == listed_pulls<W>(@problem, @lengths, @listed, item, 0, 8 * group)
          + listed_pulls<W>(@problem, @lengths, @listed, item, 8 * group, 8 * group + 8)
    } by {
      listed_pulls_join<W>(@problem, @lengths, @listed, item, 8 * group, 8 * group + 8)
    }

    @add_listed(group)
  }

  prove every item in 0..16 * @item_blocks {
    listed_pulls<W>(@problem, @lengths, @listed, item, 0, 8 * groups)
      == listed_pulls<W>(@problem, @lengths, unpadded, item, 0, count)
  } by {
    listed_pulls_agree<W>(@problem, @lengths, unpadded, @listed, item, count, 8 * groups)
  }
}

// Lists some lanes of a block after the first count partners, and returns how many that makes.
inline fn Comparison.list(edit self, block: Int, changed: u16, count: Int) -> Int {
  proved require 0 <= block < @item_blocks, 0 <= count, u64(changed).count_ones() <= max_listed
  proved require if W.is_exact() {
    every k in 0..16 {
      has_bit(changed, k) or length_of<W>(@lengths, 16 * block + k) == ways(0, 0)
    }
  }

  claim count <= result <= @listed.size and every at in 0..result {
    if at < count { @listed[at] == (old @listed)[at] } else { @listed[at] < 16 * @item_blocks }
  }

  claim every item in 0..16 * @item_blocks {
    if W.is_exact() {
      listed_pulls<W>(@problem, @lengths, @listed, item, 0, result)
        == listed_pulls<W>(@problem, @lengths, old @listed, item, 0, count)
          + pulls<W>(@problem, @lengths, item, 16 * block, 16 * block + 16)
    }
  } by {
    listed_pulls_agree<W>(@problem, @lengths, old @listed, @listed, item, count, count)
    listed_pulls_join<W>(@problem, @lengths, @listed, item, count, result)
    lanes_pull_for_block<W>(
      @problem,
      @lengths,
      @listed,
      item,
      block,
      count,
      result,
      16 * block + 16,
    )
  }

  // Writing a fixed number is quicker than stopping at the last one.
  var lanes = u64(changed)
  lane_count = lanes.count_ones()
  edit places = @listed[count..count + max_listed]
  spec var seen = 0
  for i in 0..max_listed {
    invariant lanes < 1 << 16 and lanes.count_ones() == max(lane_count - i, 0) and 0 <= seen <= 16
    invariant every k in 0..16 { has_bit(lanes, k) == (k >= seen and has_bit(changed, k)) }
    invariant lists_lanes(places[..min(i, lane_count)], block, changed, seen)

    proof if lanes != 0 { clearing_counts_down(lanes) }
    spec seen = if lanes == 0 { seen } else { masks.first_set_bit(lanes) + 1 }
    places[i] = u32(16 * block + masks.first_set_bit(lanes))
    lanes = masks.clear_first_set_bit(lanes)
  }

  prove lanes == 0
  prove lists_lanes(places[..lane_count], block, changed, 16)
  count + lane_count
}

// Adds to the prices what comes from one block of partners. Eight products can be added together
// with no test for overflow.
inline fn Comparison.add_block(edit self, partners: Int) {
  spec first = 16 * partners
  proved require @has_sizes(), @has_traffic(@item_blocks, 0), 0 <= partners < @item_blocks
  proved require @has_crossed(partners + 1)
  claim @has_pulled(
    old @prices,
    @item_blocks,
    item => pulls<W>(@problem, @lengths, item, first, first + 16),
  )

  @add_eight(partners, 0)
  @add_eight(partners, 1)
}

inline fn Comparison.add_eight(edit self, partners: Int, half: Int) {
  spec first = 16 * partners + 8 * half
  proved require @has_sizes(), @has_traffic(@item_blocks, 0), 0 <= partners < @item_blocks
  proved require @has_crossed(partners + 1), 0 <= half < 2
  claim @has_pulled(
    old @prices,
    @item_blocks,
    item => pulls<W>(@problem, @lengths, item, first, first + 8),
  )

  count = @item_blocks
  crossed = @crossed[partners]
  traffic = @traffic.chunk(2 * partners + half, 8 * count)
  for block, is_linked in @is_linked.chunk(2 * partners + half, count) {
    if not is_linked {
      prove every item in 16 * block..16 * block + 16 {
        if W.is_exact() { pulls<W>(@problem, @lengths, item, first, first + 8) == 0 }
      } by {
        prove every partner in first..first + 8 {
          flows(@problem, item, partner) == ways(0, 0)
        } by {
          prove @traffic_at(partner, block, item % 16) == flows(@problem, item, partner)
        }

        tile_pricing.nothing_pulls<W>(@problem, @lengths, item, first, first + 8)
      }

      continue
    }

    var sum = [W.sum(0); 16]
    for i in 0..8 {
      invariant if W.is_exact() {
        every k in 0..16 { W.in_sum(sum[k]).abs() <= i * W.max_weighed() }
      }

      invariant if W.is_exact() {
        every k in 0..16 {
          W.in_sum(sum[k]) == pulls<W>(@problem, @lengths, 16 * block + k, first, first + i)
        }
      }

      prove every k in 0..16 {
        if W.is_exact() {
          W.in_traffic(traffic[i * count + block], k) == flows(@problem, 16 * block + k, first + i)
        }
      } by {
        prove @traffic_at(first + i, block, k) == flows(@problem, 16 * block + k, first + i)
      }

      prove if W.is_exact() {
        W.in_lengths(crossed, 8 * half + i) == length_of<W>(@lengths, first + i).crossed()
      }

      weighed = W.weigh(traffic[i * count + block], crossed, 8 * half + i)
      sum = W.tally(sum, weighed)
    }

    @prices[block] = W.plus(@prices[block], sum)
  }
}

// The same, for eight of the listed partners.
inline fn Comparison.add_listed(edit self, group: Int) {
  spec first = 8 * group
  proved require @has_sizes(), @has_traffic(@item_blocks, 0), @has_crossed(@item_blocks)
  proved require 0 <= first <= @listed.size - 8
  proved require every at in first..first + 8 { @listed[at] <= 16 * @item_blocks }
  claim @has_pulled(old @prices, @item_blocks, item => {
    listed_pulls<W>(@problem, @lengths, @listed, item, first, first + 8)
  })

  count = @item_blocks
  partners = @listed.chunk(group, 8)
  for block, edit prices in @prices[..count] {
    invariant @has_pulled(old @prices, block, item => {
      listed_pulls<W>(@problem, @lengths, @listed, item, first, first + 8)
    })

    var sum = [W.sum(0); 16]
    for i in 0..8 {
      invariant if W.is_exact() {
        every k in 0..16 { W.in_sum(sum[k]).abs() <= i * W.max_weighed() }
      }

      invariant if W.is_exact() {
        every k in 0..16 {
          W.in_sum(sum[k])
            == listed_pulls<W>(@problem, @lengths, @listed, 16 * block + k, first, first + i)
        }
      }

      partner = Int(partners[i])
      weighed = W.weigh(@traffic[partner * count + block], @crossed[partner / 16], partner % 16)
      prove every k in 0..16 {
        if W.is_exact() {
          W.in_sum(weighed[k]) == pull<W>(@problem, @lengths, 16 * block + k, partner)
        }
      } by {
        prove @traffic_at(partner, block, k) == flows(@problem, 16 * block + k, partner)
      }

      sum = W.tally(sum, weighed)
    }

    prices = W.plus(prices, sum)
  }
}
