import ./model { grid, nugent_12 }
import ./twins

// Every slot for the first item.
fn all_starts() -> List<Route> { List.filled_by(12, slot => Route {}.then(0, slot)) }

test "it answers by itself when nothing is cheaper, and gives up when something is" {
  set_time_limit(120s)
  scale = each(1, 1_000_001)
  problem = Problem(nugent_12.map(row => row.map(amount => amount * scale)), grid(3, 4))
  var survey =
    Survey.try_new(problem, twins.Twins(problem).earlier(), 600 * scale) else panic("it fits")
  expect survey.count(all_starts(), 578 * scale + 1, 1_000_000) is none
  count =
    survey.count(all_starts(), 540 * scale, 1_000_000) else panic("nothing costs less than 578")
  expect survey.count(all_starts(), 540 * scale, count) == count
  expect survey.count(all_starts(), 540 * scale, count - 1) is none
}

test "there's no survey of costs that a float would round" {
  problem = Problem(nugent_12, grid(3, 4))
  earlier_twins = twins.Twins(problem).earlier()
  expect Survey.try_new(problem, earlier_twins, 1 << 24) is some(:single(_))
  expect Survey.try_new(problem, earlier_twins, (1 << 24) + 1) is some(:double(_))
  expect Survey.try_new(problem, earlier_twins, (1 << 53) + 1) is none
}
