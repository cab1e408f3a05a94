// Each edit done naively on a polygon list, with no thought for whether the result is a manifold.
import ./model { Shape }

pub fn split_edge(polygons: [List<Int>], a: Int, b: Int, middle: Int) -> List<List<Int>> {
  var out = List<List<Int>>()
  for corners in polygons {
    if model.sides(corners).first_where(side => side == (a, b) or side == (b, a))
        is some((start, _)) {
      turned = starting_at(corners, start)
      if corners.size == 3 {
        out.push([start, middle, turned[2]])
        out.push([middle, turned[1], turned[2]])
      } else {
        out.push([start, middle] + turned[1..])
      }
    } else {
      out.push(corners)
    }
  }

  out
}

// Returns none if a or b isn't a corner.
pub fn split_face(polygons: [List<Int>], at: Int, a: Int, b: Int) -> List<List<Int>>? {
  if not polygons[at].has(a) { return none }
  turned = starting_at(polygons[at], a)
  cut = try turned.find(b)
  var out = without(polygons, at)
  out.push(turned[..cut + 1])
  out.push(turned[cut..] + [a])
  out
}

pub fn split_face_at_center(polygons: [List<Int>], at: Int, center: Int) -> List<List<Int>> {
  without(polygons, at) + model.sides(polygons[at]).map(((a, b)) => [a, b, center].list())
}

pub fn collapse_edge(polygons: [List<Int>], gone: Int, kept: Int) -> List<List<Int>> {
  polygons
    .map(corners => corners.map(corner => if corner == gone { kept } else { corner }))
    .map(corners => model.sides(corners).filter(((a, b)) => a != b).map(side => side.0))
    .filter(corners => corners.size >= 3)
}

// The corners of the hole that runs from a to b, or none if a polygon runs that way.
pub fn hole_along(polygons: [List<Int>], a: Int, b: Int) -> List<Int>? {
  open = model.open_sides(polygons)
  if not open.has((b, a)) { return none }
  var corners: List<Int> = [a]
  while open.first_where(side => side.1 == corners[corners.size - 1]) is some((next, _))
      and next != a {
    corners.push(next)
  }

  corners
}

// Whether some triangles make a disk with this outline, and at most one vertex inside it.
pub fn is_triangulation(triangles: [List<Int>], outline: [Int]) -> Bool {
  triangles.all(corners => corners.size == 3)
    and model.is_manifold(triangles)
    and model.shape(triangles) == Shape { components: 1, boundary_loops: 1, tunnels: 0 }
    and model.open_sides(triangles).sorted() == model.sides(outline).sorted()
    and triangles.size <= outline.size
}

// middle names the new vertex between two old ones. Returns none unless all are triangles.
pub fn subdivide_loop(polygons: [List<Int>], middle: fn(Int, Int) -> Int) -> List<List<Int>>? {
  var out = List<List<Int>>()
  for corners in polygons {
    [a, b, c] = corners else return none
    (ab, bc, ca) = (middle(a, b), middle(b, c), middle(c, a))
    for piece in [[a, ab, ca], [b, bc, ab], [c, ca, bc], [ab, bc, ca]] { out.push(piece.list()) }
  }

  out
}

// center names the new vertex in the polygon at a position.
pub fn subdivide_catmull_clark(
  polygons: [List<Int>],
  middle: fn(Int, Int) -> Int,
  center: fn(Int) -> Int,
) -> List<List<Int>> {
  var out = List<List<Int>>()
  for at, corners in polygons {
    for corner in corners {
      turned = starting_at(corners, corner)
      (after, before) = (turned[1], turned[turned.size - 1])
      out.push([corner, middle(corner, after), center(at), middle(before, corner)])
    }
  }

  out
}

fn starting_at(corners: [Int], start: Int) -> List<Int> {
  at = corners.find(start) else panic("start is a corner")
  corners[at..] + corners[..at]
}

pub fn without(polygons: [List<Int>], at: Int) -> List<List<Int>> {
  polygons[..at] + polygons[at + 1..]
}
