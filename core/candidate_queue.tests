import random

test "candidates come out cheapest first, by their latest cost" (seed: u64) {
  var queue = CandidateQueue(40), costs = Map<Int, F64>(), rng = random.new(seed)
  for step in 0..300 {
    if step < 250 and rng.below(4) > 0 {
      (candidate, cost) = (rng.below(40), F64(rng.below(30)))
      queue.put(candidate, cost)
      costs[candidate] = cost
    } else if queue.pop() is some(candidate) {
      expect costs.swap_remove(candidate) is some(least) and costs.all((_, cost) => least <= cost)
    } else {
      expect costs.is_empty()
    }
  }

  expect costs.is_empty()
}
