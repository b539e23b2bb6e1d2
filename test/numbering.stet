// How the slots are numbered mustn't make much difference to how long solve takes.
import closepairs { Problem, solve }
import random

data Slow { ms: Int, usual_ms: Int }

fn matrix(size: Int, cell: fn(Int, Int) -> Int) -> List<List<Int>> {
  List.filled_by(size, from => List.filled_by(size, to => cell(from, to)))
}

// 12 items, in 3,000 slots that are in racks of two.
fn time(rack_of: fn(Int) -> Int) -> Duration {
  var rng = random.new(1)
  problem = Problem(
    matrix(12, (_, _) => rng.below(100)),
    matrix(3000, (a, b) => if a == b { 0 } else if rack_of(a) == rack_of(b) { 1 } else { 10 }),
  )

  began = Clock.monotonic()
  _ = solve(problem)
  Clock.monotonic() - began
}

fn main() {
  usual = time(slot => slot / 2)
  dealt = time(slot => slot % 1500)
  if dealt > usual * 4 { fail Slow { ms: dealt.ms(), usual_ms: usual.ms() } }
}
