import ./model { no_traffic }
import /test/common/matrices { racks }

test "the slots in a rack are twins, and so are whole racks" {
  expect Twins(Problem(no_traffic(2), racks(2, 3))).earlier() == [none, 0, 1, 0, 3, 4]
}

test "a rack that's slower inside isn't like the others" {
  var distances = racks(2, 2)
  (distances[2][3], distances[3][2]) = (2, 2)
  expect Twins(Problem(no_traffic(2), distances)).earlier() == [none, 0, none, 2]
}

test "a ban or a move charge sets a slot apart" {
  problem = Problem(no_traffic(2), racks(2, 3), [(1, 1)], start: [3, 0], move_charges: [5, 0])
  expect Twins(problem).earlier() == [none, none, 0, none, none, 4]
}

test "any one distance to or from a slot sets it apart" {
  var distances = racks(2, 2)
  (from, to) = each((0, 0), (0, 1), (1, 0), (0, 2), (2, 0))
  distances[from][to] += 1
  expect Twins(Problem(no_traffic(1), distances)).earlier()[1] is none
}

test "racks of different sizes aren't alike" {
  distances = racks(2, 3)[..5].map(row => copy row[..5])
  expect Twins(Problem(no_traffic(2), distances)).earlier() == [none, 0, 1, none, 3]
}

test "a slot that's taken has no twin, and sets its rack apart" {
  is_taken = [false, true, false, false, false, false]
  expect Twins(Problem(no_traffic(2), racks(2, 3))).earlier(is_taken) == [none, none, 0, none, 3, 4]
}

test "the empty racks on each side of one that's in use are still alike" {
  is_taken = [false, false, true, false, false, true, false, false]
  expect Twins(Problem(no_traffic(2), racks(4, 2))).earlier(is_taken)
    == [none, 0, none, none, none, none, 0, 6]
}
