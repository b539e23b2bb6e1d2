// For services in racks, the default search has to do about as well as it can be tricked into
// doing, by a limit that hardly binds or by many more swaps. Each kind of traffic is tried on two
// of the sites. Give it a number of services to try that many on every site. Build it with
// `stet build`, since it takes 50 s even then.
import closepairs { Options, Problem, solve, solve_within }
import random
import /test/common/matrices { hollow_matrix, steps_apart }

const most_extra_percent = 10

type Traffic = teams | cliques | nested | pipeline | tree | stars | mesh | sparse | noisy | lopsided

// The slots are in racks of rack_size, and there are at least so many for each 100 services.
table Site | rack_size: Int | slots_per_100: Int {
  usual    | 40             | 120
  full     | 40             | 100
  roomy    | 40             | 300
  rows     | 20             | 120
  small    | 10             | 120
  charged  | 40             | 120
  barred   | 40             | 120
}

data Miss { traffic: Traffic, site: Site, items: Int, cost: Int, tricked: Int }
data PlacedPoorly { misses: List<Miss> }

fn amount(traffic: Traffic, a: Int, b: Int, items: Int, edit rng: random.Rng) -> Int {
  is_team = a / 20 == b / 20
  match traffic {
    :teams => if rng.below(if is_team { 5 } else { items }) == 0 { rng.below(1000) } else { 0 }
    :cliques => 10 * Int(a / 10 == b / 10)
    :nested => if a / 4 == b / 4 { 100 } else if is_team { rng.below(10) } else { 0 }
    :pipeline => if b == a + 1 { rng.between(1, 1000) } else { 0 }
    :tree => 100 * Int(b == a / 3)
    :stars => 100 * Int(b == a / 25 * 25)
    :mesh => 50 * Int(steps_apart(a, b, 10) == 1)
    :sparse => if rng.below(items) < 3 { rng.below(1000) } else { 0 }
    :noisy => if is_team { 50 } else { rng.below(3) }
    :lopsided => if is_team and rng.below(5) == 0 { 1 << rng.below(14) } else { 0 }
  }
}

fn generate(traffic: Traffic, site: Site, items: Int) -> Problem {
  size = site.rack_size
  slots = (items * site.slots_per_100 / 100).round_up(size)
  distances = hollow_matrix(slots, (a, b) => {
    if a / size == b / size { 1 } else if site is :rows and a / 60 == b / 60 { 4 } else { 10 }
  })

  var rng = random.new(items), start = List.filled_by(slots, slot => slot)
  rng.shuffle(edit start)
  start.truncate(items)
  ban_count = if site is :barred { items * slots / 10 } else { 0 }
  forbidden = List.filled_by(ban_count, _ => (rng.below(items), rng.below(slots)))
  charges = start.map(_ => if site is :charged { rng.below(200) } else { 0 })
  amounts = hollow_matrix(items, (a, b) => amount(traffic, a, b, items, edit rng))
  Problem(amounts, distances, forbidden, start, charges)
}

fn judge(traffic: Traffic, site: Site, items: Int) -> Miss? {
  problem = generate(traffic, site, items)
  cost = solve(problem).cost
  tricked =
    min(solve_within(problem, items - 1).cost, solve(problem, Options { swaps: 300_000 }).cost)
  if 100 * cost <= (100 + most_extra_percent) * tricked { return none }
  Miss { traffic, site, items, cost, tricked }
}

fn main() {
  given = Env.args().first()?.to_int()
  var tries = List<Miss?>()
  for at, traffic in Traffic.all {
    if given is some(items) {
      for site in Site.all { tries.push(judge(traffic, site, items)) }
    } else {
      tries.push(judge(traffic, Site.all[at % Site.all.size], 60))
      tries.push(judge(traffic, Site.all[(at + 3) % Site.all.size], 120))
    }
  }

  misses = tries.filter_map(miss => miss)
  if not misses.is_empty() { fail PlacedPoorly { misses } }
}
