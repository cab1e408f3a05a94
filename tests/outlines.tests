// Triangulates flat outlines of any shape that doesn't cross itself. They're drawn on whole
// numbers, so that whether they cross, and which way a triangle faces, are judged exactly.
import halfedge { Point, blend_vertices, from_polygons }
import random { Rng }
import vectors { vec3 }

type Spot = (Int, Int)

fn twice_area(a: Spot, b: Spot, c: Spot) -> Int {
  (b.0 - a.0) * (c.1 - a.1) - (b.1 - a.1) * (c.0 - a.0)
}

fn is_on(a: Spot, b: Spot, spot: Spot) -> Bool {
  twice_area(a, b, spot) == 0 and min(a, b) <= spot <= max(a, b)
}

fn parts(a: Spot, b: Spot, c: Spot, d: Spot) -> Bool {
  twice_area(a, b, c).sign() * twice_area(a, b, d).sign() < 0
}

// Whether the side from a corner to the next one is clear of the rest of the outline.
fn is_clear(outline: [Spot], side: Int) -> Bool {
  end = (side + 1) % outline.size
  (a, b) = (outline[side], outline[end])
  for at, c in outline {
    next = (at + 1) % outline.size
    d = outline[next]
    if at != side and at != end and is_on(a, b, c) { return false }
    if at != side and next != side and is_on(c, d, a) { return false }
    if parts(a, b, c, d) and parts(c, d, a, b) { return false }
  }

  true
}

// Adds corners from a small grid, so that many line up. Some are then nudged by a few units, which
// leaves short sides and narrow gaps.
fn random_outline(edit rng: Rng, cell: Int) -> List<Spot> {
  var outline: List<Spot> = [(0, 0), (3 * cell, cell), (cell, 2 * cell)]
  for _ in 0..rng.below(120) {
    at = 1 + rng.below(outline.size)
    spot = (rng.below(6) * cell, rng.below(6) * cell)
    near = if rng.below(2) == 0 { spot } else { outline[at - 1] }
    nudged = (near.0 + rng.below(7) - 3, near.1 + rng.below(7) - 3)
    outline.insert(at, if rng.below(4) == 0 { nudged } else { spot })
    if not (is_clear(outline, at - 1) and is_clear(outline, at)) { _ = outline.remove(at) }
  }

  outline
}

fn first(a: Int, _b: Int, _fraction: F64) -> Int { a }

// Triangulates an outline whose corners are at some points. The triangles' signed areas add up to
// the outline's, so whatever faces the other way is overlap.
fn overlap(outline: [Spot], points: [Point]) -> Int {
  corners = List.filled_by(outline.size, at => Int(at))
  var mesh = from_polygons(corners, [corners])
  mesh.triangulate(at => points[at], blend_vertices<Int>(first))
  areas = mesh.to_polygons().polygons
    .map(at => twice_area(outline[at[0]], outline[at[1]], outline[at[2]]))
  areas.sum(area => area.abs()) - areas.sum().abs()
}

// A cell is this many digits wide, and a gap can be as narrow as one over its square. With more
// digits, the floats that the mesh is given couldn't hold every gap, and would cross.
type Digits = Int where 1 <= it <= 6

// How far apart two corners are that should be in the same place.
table Noise | size: F64 {
  exact     | 0.0
  rounding  | 4e-15
  slight    | 1e-8
}

test "triangles cover an outline once, however close its corners are" (
  digits: Digits,
  repeats: u8,
  noise: Noise,
  seed: u64,
) {
  var rng = random.new(seed)

  // Noise that's wider than an outline's narrowest gap would make its far sides cross.
  cell = 10.pow(if noise == :slight { min(digits, 3) } else { digits })
  for _ in 0..20 {
    var outline = random_outline(edit rng, cell)
    for _ in 0..repeats % 16 {
      at = rng.below(outline.size)
      outline.insert(at, outline[at])
    }

    // The plane is tilted, so that straight rows of corners are only straight to within rounding.
    var points = outline.map(((x, y)) => {
      (vec3(0.6, 0.0, 0.8) * F64(x) + vec3(-0.64, 0.6, 0.48) * F64(y)) / F64(cell)
    })

    for at in 1..points.size {
      if outline[at] == outline[at - 1] {
        points[at] += (vec3(rng.float(), rng.float(), rng.float()) - 0.5) * noise.size
      }
    }

    // A sliver's worth is allowed.
    expect F64(overlap(outline, points)) < 1e-3 * F64(cell * cell)
  }
}

// The steps to a vertex's neighbors in a grid of halved cells, counterclockwise.
const steps: [Spot; 6] = [(1, 0), (1, 1), (0, 1), (-1, 0), (-1, -1), (0, -1)]

// Joins triangles of a grid to an outline one at a time, each by one side. Where its branches meet,
// they leave slits between them, or touch at a corner.
fn branching_outline(edit rng: Rng, size: Int) -> List<Spot> {
  var outline: List<Spot> = [(0, 0), (1, 0), (1, 1)], taken = Set.of([outline.sorted()]), at = 0
  wanders = rng.below(2) == 0
  for _ in 0..rng.below(12 * size * size) {
    at = (at + if wanders { rng.below(3) } else { rng.below(outline.size) }) % outline.size
    (a, b) = (outline[at], outline[(at + 1) % outline.size])
    direction = steps.find((b.0 - a.0, b.1 - a.1)) else panic("each side is one step")
    outward = steps[(direction + 5) % 6]
    tip = (a.0 + outward.0, a.1 + outward.1)
    triangle = [a, b, tip].sorted()
    if 0 <= tip.0 <= size and 0 <= tip.1 <= size and not taken.has(triangle) {
      taken.add(triangle)
      outline.insert(at + 1, tip)
    }
  }

  outline
}

// Where the lines of a grid go when some of its columns or rows are given no width.
fn uneven_lines(edit rng: Rng, size: Int) -> List<Int> {
  var lines: List<Int> = [0]
  closed_in_four = rng.below(4)
  for at in 0..size {
    lines.push(lines[at] + if rng.below(4) < closed_in_four { 0 } else { 1 + rng.below(3) })
  }

  lines
}

// Closing up columns and rows can't make an outline cross itself, but leaves it with pinches,
// spikes and corridors, often several deep. Some corners along straight runs are then dropped, so
// that others touch the middle of a side.
fn touching_outline(edit rng: Rng) -> List<Spot> {
  size = 2 + rng.below(6)
  (xs, ys) = (uneven_lines(edit rng, size), uneven_lines(edit rng, size))
  var outline = branching_outline(edit rng, size).map(((x, y)) => (xs[x], ys[y]))
  for _ in 0..rng.below(3) * outline.size {
    at = rng.below(outline.size)
    (before, after) = ((at + outline.size - 1) % outline.size, (at + 1) % outline.size)
    if outline.size > 3 and is_on(outline[before], outline[after], outline[at]) {
      _ = outline.remove(at)
    }
  }

  start = rng.below(outline.size)
  outline[start..] + outline[..start]
}

type Plane = level | upright | tilted | far_off | huge | tiny | in_32_bits

fn Plane.point_at(self, spot: Spot) -> Point {
  (x, y) = (F64(spot.0), F64(spot.1))
  tilted = vec3(0.6, 0.0, 0.8) * x + vec3(-0.64, 0.6, 0.48) * y
  match self {
    :level => vec3(x, y, 0.0)
    :upright => vec3(3.0, x, y)
    :tilted => tilted
    :far_off => tilted + vec3(1e6, -3e5, 7e4)
    :huge => tilted * 1e300
    :tiny => tilted * 1e-300
    :in_32_bits => tilted.to_f32().to_f64()
  }
}

test "triangles cover an outline once, however it touches itself" (plane: Plane, seed: u64) {
  var rng = random.new(seed)
  for _ in 0..20 {
    outline = touching_outline(edit rng)
    expect overlap(outline, outline.map(spot => plane.point_at(spot))) == 0
  }
}

test "two triangles are covered once when the corridor between them is wrapped around both" {
  // The corridor has no width. It leaves a triangle, loops back, and runs around the outside of it,
  // so each of the triangle's ears looks just like a bend in the corridor.
  triangle: List<Spot> = [(0, 0), (each(2, 9), 0), (0, 2), (0, 0)]
  corridor: List<Spot> = [(-4, -5), (0, -5), (0, 0), triangle[1], (0, 2), (0, 0), (-6, 0)]
  half = corridor.reversed() + triangle + corridor
  var outline = half + half.map(((x, y)) => (-20 - x, -y))
  if each(false, true) { outline = outline.reversed().map(((x, y)) => (y, x)) }

  (plane, start) = (each(Plane.level, :tilted), each(0..outline.size))
  outline = outline[start..] + outline[..start]
  expect overlap(outline, outline.map(spot => plane.point_at(spot))) == 0
}
