// Arithmetic for problems with everyday numbers. Traffic and distances take 16 bits, so that one
// instruction multiplies both directions for 16 occupants, and adds the products in 32 bits.
import masks
import ./rows { Lane }
import ./width { Extent, Ways, Width, ways }

const max_traffic = 16_383
const max_distance = 8191

// A cell holds its saving plus this, so that one test shows that it's in range.
const zero = 1 << 29

type Cell = i32 where 0 <= it < 2 * zero
type Flow = i16 where 0 <= it <= max_traffic
type Amount = i16 where -max_traffic <= it <= max_traffic
type Length = i16 where -max_distance <= it <= max_distance + 1

// Two distances in 16 bits each. In a Change they may be negative, so each has max_distance added.
const both_halves = 0x1_0001
type Span = i32 where 0 <= it <= max_distance * both_halves

spec fn unpacked(packed: Int) -> Ways { ways(packed % 0x1_0000, packed / 0x1_0000) }

proof fn unpacks(low: Int, high: Int) {
  claim if 0 <= low < 0x1_0000 and high >= 0 { unpacked(low + 0x1_0000 * high) == ways(low, high) }
}

pub type Narrow {}

pub fn fits(extent: Extent) -> Bool {
  extent.traffic <= max_traffic and extent.distance <= max_distance and extent.saving <= zero
}

pub Narrow is Width {
  Cell = Cell
  Sum = i32
  Traffic = [Flow; 32]
  Amounts = [Amount; 32]
  Span = Span
  Change = i32
  Lengths = [Length; 32]

  spec fn is_exact() -> Bool { true }
  spec fn max_length() -> Int { max_distance }
  spec fn max_weighed() -> Int { 2 * max_traffic * (max_distance + 1) }
  spec fn in_cell(cell: Cell) -> Int { cell - zero }
  spec fn in_sum(sum: i32) -> Int { sum }

  spec fn in_traffic(traffic: [Flow; 32], lane: Int) -> Ways {
    if 0 <= lane < 16 { ways(traffic[2 * lane], traffic[2 * lane + 1]) } else { ways(0, 0) }
  }

  spec fn in_amounts(amounts: [Amount; 32], lane: Int) -> Ways {
    if 0 <= lane < 16 { ways(amounts[2 * lane], amounts[2 * lane + 1]) } else { ways(0, 0) }
  }

  spec fn in_span(span: Span) -> Ways { unpacked(span) }

  spec fn in_change(change: i32) -> Ways {
    unpacked(change).minus(ways(max_distance, max_distance))
  }

  spec fn in_lengths(lengths: [Length; 32], lane: Int) -> Ways {
    if 0 <= lane < 16 { ways(lengths[2 * lane], lengths[2 * lane + 1]) } else { ways(0, 0) }
  }

  inline fn cell(saving: Int) -> Cell { i32(saving + zero) }
  inline fn saving(cell: Cell) -> Int { Int(cell) - zero }
  inline fn lowest() -> Cell { 0 }
  inline fn sum(price: Int) -> i32 { i32(price) }
  inline fn plus(a: [i32; 16], b: [i32; 16]) -> [i32; 16] { rows.plus(a, b) }
  inline fn minus(a: [i32; 16], b: [i32; 16]) -> [i32; 16] { rows.minus(a, b) }

  // This is proved never to wrap. A plain + would keep its guards in a program that imports this.
  inline fn tally(a: [i32; 16], b: [i32; 16]) -> [i32; 16] {
    var sums = a
    for k in 0..16 { sums[k] = a[k] +% b[k] }
    sums
  }

  inline fn add(cell: Cell, amount: i32) -> Cell {
    sum = Int(cell) + amount
    if sum >> 30 != 0 { panic("a saving is within its extent") }
    i32(sum)
  }

  inline fn add_row(cells: [Cell; 16], amounts: [i32; 16]) -> [Cell; 16] {
    var sums = [i32(0); 16]
    for k in 0..16 { sums[k] = cells[k] + amounts[k] }
    checked(sums)
  }

  inline fn traffic(sent: [Int; 16], received: [Int; 16]) -> [Flow; 32] {
    var pairs: [Flow; 32] = [0; 32]
    for k in 0..16 {
      (pairs[2 * k], pairs[2 * k + 1]) = (i16(sent[k]), i16(received[k]))
    }

    pairs
  }

  inline fn amounts(more: [Flow; 32], less: [Flow; 32]) -> [Amount; 32] {
    var pairs: [Amount; 32] = [0; 32]
    for k in 0..32 { pairs[k] = more[k] - less[k] }
    pairs
  }

  inline fn has_amounts(amounts: [Amount; 32]) -> Bool {
    masks.bitmask_x32(k => amounts[k] != 0) != 0
  }

  inline fn span(to: Int, back: Int) -> Span { i32(to + (back << 16)) }

  inline fn change(more: Span, less: Span) -> i32 {
    spec (a, b) = (unpacked(more), unpacked(less))
    proof unpacks(a.out - b.out + max_distance, a.back - b.back + max_distance)
    more + max_distance * both_halves - less
  }

  inline fn lengths(changes: [i32], slots: [u32; 16]) -> [Length; 32] {
    var packed = [i32(0); 16], halves = [i16(0); 32], pairs: [Length; 32] = [0; 32]
    for k in 0..16 { packed[k] = changes[Int(slots[k])] }
    for k in 0..16 {
      (halves[2 * k], halves[2 * k + 1]) = (i16(packed[k] & 0x3fff), i16(packed[k] >> 16))
    }

    for k in 0..32 { pairs[k] = (halves[k] & 0x3fff) - max_distance }
    pairs
  }

  inline fn crossed(lengths: [Length; 32]) -> [Length; 32] {
    var pairs = lengths
    for k in 0..32 { pairs[k] = lengths[k ^ 1] }
    pairs
  }

  inline fn changed_lanes(lengths: [Length; 32]) -> u16 {
    var squares = [i32(0); 16]
    for k in 0..16 {
      squares[k] = i32(lengths[2 * k]) * i32(lengths[2 * k])
        + i32(lengths[2 * k + 1]) * i32(lengths[2 * k + 1])
    }

    masks.bitmask_x16(k => squares[k] != 0)
  }

  inline fn set_length(edit lengths: [Length; 32], lane: Lane, change: i32) {
    lengths[2 * lane] = i16(change & 0x3fff) - max_distance
    lengths[2 * lane + 1] = i16((change >> 16) & 0x3fff) - max_distance
  }

  inline fn weigh(traffic: [Flow; 32], lengths: [Length; 32], lane: Lane) -> [i32; 16] {
    (first, second) = (lengths[2 * lane], lengths[2 * lane + 1])
    var sums = [i32(0); 16]
    for k in 0..16 {
      sums[k] = i32(traffic[2 * k]) * i32(first) + i32(traffic[2 * k + 1]) * i32(second)
    }

    sums
  }

  inline fn overlap(traffic: [Flow; 32], lengths: [Length; 32], extra: Int) -> [i32; 16] {
    if not (-2 * max_distance <= extra <= 2 * max_distance) { panic("it's within two distances") }
    var both = [i16(0); 32], sums = [i32(0); 16]
    for k in 0..32 { both[k] = lengths[k] + lengths[k ^ 1] + i16(extra) }
    for k in 0..16 {
      sums[k] =
        i32(traffic[2 * k]) * i32(both[2 * k]) + i32(traffic[2 * k + 1]) * i32(both[2 * k + 1])
    }

    sums
  }

  inline fn shifted(
    cells: [Cell; 16],
    amounts: [Amount; 32],
    lengths: [Length; 32],
    other_amounts: [Amount; 32],
    other_lengths: [Length; 32],
    lane: Lane,
  ) -> [Cell; 16] {
    (sent, received) = (other_amounts[2 * lane], other_amounts[2 * lane + 1])
    (to, back) = (other_lengths[2 * lane], other_lengths[2 * lane + 1])
    var sums = [i32(0); 16]
    for k in 0..16 {
      sums[k] = cells[k] + (
        i32(amounts[2 * k] - sent) * i32(lengths[2 * k] - to)
          + i32(amounts[2 * k + 1] - received) * i32(lengths[2 * k + 1] - back)
      )
    }

    checked(sums)
  }
}

// One test of a whole row is much quicker than the guard that each lane would otherwise need.
// Read as unsigned, a negative sum is too large, so one comparison catches both ends.
fn checked(sums: [i32; 16]) -> [Cell; 16] {
  if masks.bitmask_x16(k => u32.wrap(sums[k]) >= 2 * zero) != 0 {
    panic("a saving is within its extent")
  }

  var cells: [Cell; 16] = [0; 16]
  for k in 0..16 { cells[k] = sums[k] }
  cells
}
