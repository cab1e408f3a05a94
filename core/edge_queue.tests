import random

test "edges come out cheapest first, by their latest cost" (seed: u64) {
  var queue = EdgeQueue(40), costs = Map<Int, F64>(), rng = random.new(seed)
  for step in 0..300 {
    if step < 250 and rng.below(4) > 0 {
      (edge, cost) = (rng.below(40), F64(rng.below(30)))
      queue.put(edge, cost)
      costs[edge] = cost
    } else if queue.pop() is some(edge) {
      expect costs.swap_remove(edge) is some(least) and costs.all((_, cost) => least <= cost)
    } else {
      expect costs.is_empty()
    }
  }

  expect costs.is_empty()
}
