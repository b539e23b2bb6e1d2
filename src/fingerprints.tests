import random
import ./model { shuffled }

test "two groups may match just when their first slots are alike outside them" (seed: Int) {
  var rng = random.new(seed)
  count = rng.between(2, 9)
  order = shuffled(edit rng, count)
  size = rng.between(1, count / 2)
  (left, right, outside) = (order[..size], order[size..2 * size], order[2 * size..])
  (a, b) = (left[0], right[0])
  longest = [1, 100, 2_000_000_000_000_000_000][rng.below(3)]
  var distances = order.map(_ => order.map(_ => rng.below(longest + 1)))
  for other in outside {
    if rng.chance(0.9) { distances[b][other] = distances[a][other] }
    if rng.chance(0.9) { distances[other][b] = distances[other][a] }
  }

  expect Fingerprints(distances).may_match(left, right) == outside.all(other => {
    distances[a][other] == distances[b][other] and distances[other][a] == distances[other][b]
  })
}
