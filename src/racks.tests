import ./model { grid, no_traffic }
import /test/common/matrices { racks }

test "the slots of a rack needn't be numbered together" {
  distances = [0, 2, 1, 3].map(from => [0, 2, 1, 3].map(to => racks(2, 2)[from][to]))
  expect find_and_divide(Problem(no_traffic(1), distances), 2)
    == Racks { count: 2, rack_of: [0, 1, 0, 1], first_slots: [0, 1], distances: [[1, 10], [10, 1]] }
}

test "a rack that's partly forbidden counts as two" {
  problem = Problem(no_traffic(2), racks(2, 3), forbidden: [(1, 1), (1, 2)])
  expect find_and_divide(problem, 3)?.rack_of == [0, 2, 2, 1, 1, 1]
  expect find_and_divide(problem, 2) is none
  expect find_by_distance(problem, 2)?.rack_of == [0, 0, 0, 1, 1, 1]
}

test "any one distance to or from a slot sets it apart" {
  var distances = racks(2, 3)
  (from, to) = each((1, 1), (1, 0), (0, 1), (1, 4), (4, 1))
  distances[from][to] += 1
  found = find_and_divide(Problem(no_traffic(1), distances), 6)
  expect found is some(racks) and racks.rack_of[1] != racks.rack_of[2]
}

test "racks may differ only in the distances to them" {
  distances: List<List<Int>> = [
    [0, 0, 0, 0, 0],
    [0, 0, 0, 0, 0],
    [0, 0, 0, 0, 0],
    [0, 0, 0, 0, 0],
    [1, 1, 2, 2, 0],
  ]
  expect find_and_divide(Problem(no_traffic(1), distances), 3)?.rack_of == [0, 0, 1, 1, 2]
}

test "a corridor has no racks" {
  expect find_and_divide(Problem(no_traffic(1), grid(1, 8)), 7) is none
}
