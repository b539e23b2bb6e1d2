// Arithmetic for problems whose numbers are too large for 32 bits. It's done in floats, whose
// vectors multiply much faster than those of 64-bit integers. They only ever hold whole numbers
// below 2^53, so nothing is rounded.
import masks
import ./rows { Lane, minus, plus }
import ./width { Extent, Width }

type Pair = (F64, F64)
type Pairs = ([F64; 16], [F64; 16])

pub type Wide {}

pub fn fits(extent: Extent) -> Bool {
  extent.traffic <= 1 << 50 and extent.distance <= 1 << 50 and extent.saving <= 1 << 50
}

pub Wide is Width {
  Cell = F64
  Sum = F64
  Traffic = Pairs
  Amounts = Pairs
  Span = Pair
  Change = Pair
  Lengths = Pairs

  inline fn cell(saving: Int) -> F64 { F64(saving) }
  inline fn saving(cell: F64) -> Int { Int(cell) }
  inline fn lowest() -> F64 { -F64.infinity() }
  inline fn sum(price: Int) -> F64 { F64(price) }
  inline fn plus(a: [F64; 16], b: [F64; 16]) -> [F64; 16] { rows.plus(a, b) }
  inline fn tally(a: [F64; 16], b: [F64; 16]) -> [F64; 16] { rows.plus(a, b) }
  inline fn minus(a: [F64; 16], b: [F64; 16]) -> [F64; 16] { rows.minus(a, b) }
  inline fn add(cell: F64, amount: F64) -> F64 { cell + amount }
  inline fn add_row(cells: [F64; 16], amounts: [F64; 16]) -> [F64; 16] { plus(cells, amounts) }

  fn traffic(sent: [Int; 16], received: [Int; 16]) -> Pairs {
    var pairs = no_pairs
    for k in 0..16 { (pairs.0[k], pairs.1[k]) = (F64(sent[k]), F64(received[k])) }
    pairs
  }

  inline fn amounts(more: Pairs, less: Pairs) -> Pairs {
    (minus(more.0, less.0), minus(more.1, less.1))
  }

  inline fn has_amounts(amounts: Pairs) -> Bool { nonzero_lanes(amounts) != 0 }
  inline fn span(to: Int, back: Int) -> Pair { (F64(to), F64(back)) }
  inline fn change(more: Pair, less: Pair) -> Pair { (more.0 - less.0, more.1 - less.1) }

  inline fn lengths(changes: [Pair], slots: [u32; 16]) -> Pairs {
    var pairs = no_pairs
    for k in 0..16 { pairs.0[k] = changes[Int(slots[k])].0 }
    for k in 0..16 { pairs.1[k] = changes[Int(slots[k])].1 }
    pairs
  }

  inline fn crossed(lengths: Pairs) -> Pairs { (lengths.1, lengths.0) }
  inline fn changed_lanes(lengths: Pairs) -> u16 { nonzero_lanes(lengths) }

  inline fn set_length(edit lengths: Pairs, lane: Lane, change: Pair) {
    (lengths.0[lane], lengths.1[lane]) = change
  }

  inline fn weigh(traffic: Pairs, lengths: Pairs, lane: Lane) -> [F64; 16] {
    var sums = [0.0; 16]
    for k in 0..16 {
      sums[k] = traffic.0[k].mul_add(lengths.0[lane], traffic.1[k] * lengths.1[lane])
    }

    sums
  }

  inline fn overlap(traffic: Pairs, lengths: Pairs, extra: Int) -> [F64; 16] {
    var sums = [0.0; 16]
    for k in 0..16 {
      sums[k] = (traffic.0[k] + traffic.1[k]) * (lengths.0[k] + lengths.1[k] + F64(extra))
    }

    sums
  }

  inline fn shifted(
    cells: [F64; 16],
    amounts: Pairs,
    lengths: Pairs,
    other_amounts: Pairs,
    other_lengths: Pairs,
    lane: Lane,
  ) -> [F64; 16] {
    var sums = cells
    for k in 0..16 {
      sums[k] = (amounts.0[k] - other_amounts.0[lane]).mul_add(
        lengths.0[k] - other_lengths.0[lane],
        sums[k],
      )
      sums[k] = (amounts.1[k] - other_amounts.1[lane]).mul_add(
        lengths.1[k] - other_lengths.1[lane],
        sums[k],
      )
    }

    sums
  }
}

const no_pairs: Pairs = ([0.0; 16], [0.0; 16])

inline fn nonzero_lanes(pairs: Pairs) -> u16 {
  masks.bitmask_x16(k => (pairs.0[k] != 0.0) | (pairs.1[k] != 0.0))
}
