// Triangulates flat outlines of any shape that doesn't cross itself. They're drawn on whole
// numbers, so that whether they cross, and which way a triangle faces, are judged exactly.
import halfedge { blend_vertices, from_polygons }
import random { Rng }
import vectors { vec3 }

type Spot = (Int, Int)

fn twice_area(a: Spot, b: Spot, c: Spot) -> Int {
  (b.0 - a.0) * (c.1 - a.1) - (b.1 - a.1) * (c.0 - a.0)
}

fn is_on(a: Spot, b: Spot, spot: Spot) -> Bool {
  twice_area(a, b, spot) == 0 and min(a, b) <= spot <= max(a, b)
}

fn parts(a: Spot, b: Spot, c: Spot, d: Spot) -> Bool {
  twice_area(a, b, c).sign() * twice_area(a, b, d).sign() < 0
}

// Whether the side from a corner to the next one is clear of the rest of the outline.
fn is_clear(outline: [Spot], side: Int) -> Bool {
  end = (side + 1) % outline.size
  (a, b) = (outline[side], outline[end])
  for at, c in outline {
    next = (at + 1) % outline.size
    d = outline[next]
    if at != side and at != end and is_on(a, b, c) { return false }
    if at != side and next != side and is_on(c, d, a) { return false }
    if parts(a, b, c, d) and parts(c, d, a, b) { return false }
  }

  true
}

// Adds corners from a small grid, so that many line up. Some are then nudged by a few units, which
// leaves short sides and narrow gaps.
fn random_outline(edit rng: Rng, cell: Int) -> List<Spot> {
  var outline: List<Spot> = [(0, 0), (3 * cell, cell), (cell, 2 * cell)]
  for _ in 0..rng.below(120) {
    at = 1 + rng.below(outline.size)
    spot = (rng.below(6) * cell, rng.below(6) * cell)
    near = if rng.below(2) == 0 { spot } else { outline[at - 1] }
    nudged = (near.0 + rng.below(7) - 3, near.1 + rng.below(7) - 3)
    outline.insert(at, if rng.below(4) == 0 { nudged } else { spot })
    if not (is_clear(outline, at - 1) and is_clear(outline, at)) { _ = outline.remove(at) }
  }

  outline
}

fn first(a: Int, _b: Int, _fraction: F64) -> Int { a }

// A cell is this many digits wide, and a gap can be as narrow as one over its square. With more
// digits, the floats that the mesh is given couldn't hold every gap, and would cross.
type Digits = Int where 1 <= it <= 6

// How far apart two corners are that should be in the same place.
table Noise | size: F64 {
  exact     | 0.0
  rounding  | 4e-15
  slight    | 1e-8
}

test "triangles cover an outline once, however close its corners are" (
  digits: Digits,
  repeats: u8,
  noise: Noise,
  seed: u64,
) {
  var rng = random.new(seed)

  // Noise that's wider than an outline's narrowest gap would make its far sides cross.
  cell = 10.pow(if noise == :slight { min(digits, 3) } else { digits })
  for _ in 0..20 {
    var outline = random_outline(edit rng, cell)
    for _ in 0..repeats % 16 {
      at = rng.below(outline.size)
      outline.insert(at, outline[at])
    }

    // The plane is tilted, so that straight rows of corners are only straight to within rounding.
    var points = outline.map(((x, y)) => {
      (vec3(0.6, 0.0, 0.8) * F64(x) + vec3(-0.64, 0.6, 0.48) * F64(y)) / F64(cell)
    })

    for at in 1..points.size {
      if outline[at] == outline[at - 1] {
        points[at] += (vec3(rng.float(), rng.float(), rng.float()) - 0.5) * noise.size
      }
    }

    corners = List.filled_by(outline.size, at => Int(at))
    var mesh = from_polygons(corners, [corners])
    mesh.triangulate(at => points[at], blend_vertices<Int>(first))

    // The signed areas add up to the outline's, so whatever faces the other way is overlap. A
    // sliver's worth is allowed.
    areas = mesh.to_polygons().polygons
      .map(at => twice_area(outline[at[0]], outline[at[1]], outline[at[2]]))
    overlap = areas.sum(area => area.abs()) - areas.sum().abs()
    expect F64(overlap) < 1e-3 * F64(cell * cell)
  }
}
