// Arithmetic on rows of 16 numbers, which are vectors in a `simd` function.

pub type Lane = Int where 0 <= it < 16

pub inline fn plus<T: Number>(a: [T; 16], b: [T; 16]) -> [T; 16] {
  var row = a
  for k in 0..16 { row[k] = a[k] + b[k] }
  row
}

pub inline fn minus<T: Number>(a: [T; 16], b: [T; 16]) -> [T; 16] {
  var row = a
  for k in 0..16 { row[k] = a[k] - b[k] }
  row
}

pub inline fn lower<T: Ordered + Plain>(a: [T; 16], b: [T; 16]) -> [T; 16] {
  var row = a
  for k in 0..16 {
    row[k] = if a[k] < b[k] { a[k] } else { b[k] }
  }

  row
}

pub inline fn higher<T: Ordered + Plain>(a: [T; 16], b: [T; 16]) -> [T; 16] {
  var row = a
  for k in 0..16 {
    row[k] = if a[k] > b[k] { a[k] } else { b[k] }
  }

  row
}

// The same, but b only counts in the lanes whose bits are set.
pub inline fn higher_where<T: Ordered + Plain>(a: [T; 16], b: [T; 16], lanes: u16) -> [T; 16] {
  var row = higher(a, b)
  for k in 0..16 {
    row[k] = if (lanes >> k) & 1 != 0 { row[k] } else { a[k] }
  }

  row
}

pub inline fn highest<T: Ordered + Plain>(row: [T; 16]) -> T {
  var most = row, turned = row
  for k in 0..16 { turned[k] = most[k ^ 8] }
  most = higher(most, turned)
  for k in 0..16 { turned[k] = most[k ^ 4] }
  most = higher(most, turned)
  for k in 0..16 { turned[k] = most[k ^ 2] }
  most = higher(most, turned)
  for k in 0..16 { turned[k] = most[k ^ 1] }
  higher(most, turned)[0]
}

// Takes from one row the lanes whose bits are set, and the rest from another.
pub inline fn chosen<T: Plain>(lanes: u16, yes: [T; 16], no: [T; 16]) -> [T; 16] {
  var row = no
  for k in 0..16 {
    row[k] = if (lanes >> k) & 1 != 0 { yes[k] } else { no[k] }
  }

  row
}
