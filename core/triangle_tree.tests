import random
import vectors { vec3 }

fn anywhere(edit rng: random.Rng) -> Point { vec3(rng.float(), rng.float(), rng.float()) }

test "a tree finds a triangle that's near enough, or else the nearest" (extra: u8, seed: u64) {
  var rng = random.new(seed)
  (spread, size) = (F64(rng.below(3)), F64(rng.below(3)) / 4.0)
  pieces = List.filled_by(Int(extra) + 1, number => {
    at = anywhere(edit rng) * spread
    Piece { number, corners: [at, at + anywhere(edit rng) * size, at - anywhere(edit rng) * size] }
  })

  tree = TriangleTree(pieces)
  for enough in [0.0, 0.0, 0.03, 0.1, 0.3] {
    point = anywhere(edit rng)
    distances = pieces.map(piece => Triangle(piece.corners).distance(point))
    found = tree.near(point, enough, rng.below(pieces.size))
    expect found.distance == distances[found.number]
    expect distances.all(other => found.distance <= max(enough, other + 1e-15))
  }
}
