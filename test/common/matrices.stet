// Builds traffic and distances, for the tests, the scripts and the benchmarks.

pub fn matrix(size: Int, cell: fn(Int, Int) -> Int) -> List<List<Int>> {
  List.filled_by(size, from => List.filled_by(size, to => cell(from, to)))
}

// The same, but its diagonal is 0. cell isn't called there, so it draws fewer random numbers.
pub fn hollow_matrix(size: Int, cell: fn(Int, Int) -> Int) -> List<List<Int>> {
  matrix(size, (from, to) => if from == to { 0 } else { cell(from, to) })
}

// The distance between two cells of a grid, along its rows and columns.
pub fn steps_apart(from: Int, to: Int, width: Int) -> Int {
  (from / width - to / width).abs() + (from % width - to % width).abs()
}

// The distance between two slots, in racks of one size. It's 1 within a rack.
pub fn rack_distance(from: Int, to: Int, size: Int, between_racks: Int = 10) -> Int {
  if from == to { 0 } else if from / size == to / size { 1 } else { between_racks }
}

// All those distances, for so many racks.
pub fn racks(count: Int, size: Int, between_racks: Int = 10) -> List<List<Int>> {
  matrix(count * size, (from, to) => rack_distance(from, to, size, between_racks))
}
