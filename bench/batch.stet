// Times a planner's batch of problems, each built and then solved with the default options. The
// solutions go to standard output, so that two builds can be compared, and the times go to the log.
// Name some kinds of problem to run only those.
import closepairs { Problem, solve }
import random
import /test/common/matrices { matrix }

type Kind = services | departments | keys | layouts

// 1,000 services in teams of 20, scattered over 30 racks of 40 slots, with five racks to a row.
fn services(edit rng: random.Rng) -> Problem {
  var traffic = List.filled_by(1000, _ => List.filled(1000, 0))
  for from in 0..1000 {
    for _ in 0..5 {
      to = if rng.chance(0.8) { from / 20 * 20 + rng.below(20) } else { rng.below(1000) }
      if to != from { traffic[from][to] = rng.between(1, 1000) }
    }
  }

  distances = matrix(1200, (from, to) => {
    if from == to { return 0 }
    if from / 40 == to / 40 { 1 } else if from / 200 == to / 200 { 5 } else { 20 }
  })

  var start = List.filled_by(1200, slot => slot)
  rng.shuffle(edit start)
  start.truncate(1000)
  var forbidden = List<(Int, Int)>()
  for service in 0..1000 by 10 {
    for _ in 0..2 {
      rack = (start[service] / 40 + rng.between(1, 29)) % 30
      for slot in 40 * rack..40 * rack + 40 { forbidden.push((service, slot)) }
    }
  }

  Problem(traffic, distances, forbidden, start, List.filled_by(1000, _ => rng.between(100, 2000)))
}

// Each floor is a corridor with rooms on both sides, and stairs that take longer to go up.
fn building(floors: Int, rooms_per_floor: Int) -> List<List<Int>> {
  matrix(floors * rooms_per_floor, (from, to) => {
    if from == to { return 0 }
    (here, there) = (from % rooms_per_floor / 2, to % rooms_per_floor / 2)
    climb = to / rooms_per_floor - from / rooms_per_floor
    if climb == 0 { return 4 + 6 * (here - there).abs() }
    4 + 6 * (here + there) + from % 2 + if climb > 0 { 25 * climb } else { -15 * climb }
  })
}

// Most pairs have a little traffic, and a few have a lot.
fn uneven_traffic(edit rng: random.Rng, count: Int, share: F64, most: Int) -> List<List<Int>> {
  matrix(count, (from, to) => {
    if from != to and rng.chance(share) {
      1 + rng.below(1 + rng.below(1 + rng.below(most)))
    } else {
      0
    }
  })
}

// A keypad of 4 rows of 8.
fn keypad() -> List<List<Int>> {
  matrix(
    32,
    (from, to) => (100 * ((from / 8 - to / 8).pow(2) + (from % 8 - to % 8).pow(2))).isqrt(),
  )
}

fn report(problem: Problem) {
  solution = solve(problem)
  Console.print("{solution}")
}

fn main() {
  names = Env.args().map(arg => arg.utf8_lossy())
  for kind in Kind.all {
    if not names.is_empty() and not names.has(kind.name) { continue }
    var rng = random.new(Int(kind))
    start = Clock.monotonic()
    match kind {
      :services => report(services(edit rng))
      :departments => report(Problem(uneven_traffic(edit rng, 150, 0.8, 1000), building(8, 20)))
      :keys => report(Problem(uneven_traffic(edit rng, 30, 0.95, 5000), keypad()))
      :layouts => {
        for _ in 0..5 {
          report(Problem(uneven_traffic(edit rng, 12, 0.8, 200), building(2, 6)))
        }
      }
    }

    Log.line("{kind.name}: {(Clock.monotonic() - start).micros()} us")
  }
}
