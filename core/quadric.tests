import random { Rng }

fn random_point(edit rng: Rng) -> Point { vec3(rng.float(), rng.float(), rng.float()) - 0.5 }

test "the error is the weighted sum of squared distances, however it's moved" (seed: u64) {
  var rng = random.new(seed), total = Quadric.zero(), expected = 0.0
  (halfway, end) = (random_point(edit rng), random_point(edit rng))
  for _ in 0..5 {
    (through, normal) = (random_point(edit rng), random_point(edit rng).normalize_or_zero())
    weight = rng.float()
    total += Quadric.of_plane(normal, weight).moved(halfway - through)
    expected += weight * normal.dot(end - through).powi(2)
  }

  expect (total.moved(end - halfway).error - expected).abs() < 1e-12
  expect total.moved(total.best_offset()).error <= total.error
}

test "three planes have their best point where they meet" {
  corner = vec3(1.0, -2.0, 0.5)
  var total = Quadric.zero()
  for normal in [vec3(0.6, 0.0, 0.8), vec3(0.0, 0.8, 0.6), vec3(0.8, -0.6, 0.0)] {
    total += Quadric.of_plane(normal, 1.0).moved(-corner)
  }

  expect (total.best_offset() - corner).length() < 0.05
}

test "one plane has its best point straight toward it, and none have theirs at hand" {
  normal = vec3(0.6, 0.0, 0.8)
  plane = Quadric.of_plane(normal, 1.0).moved(vec3(0.0, 5.0, 1.0))
  expect (plane.best_offset() + normal * 0.8).length() < 0.001
  expect Quadric.zero().best_offset() == Point.zero()
}
