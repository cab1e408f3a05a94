// Measures the distances that a tolerance limits, by trying every triangle and edge.
import halfedge { HalfedgeId, Point }
import ./panels { Panel }
import ./seam_checks

fn to_segment(point: Point, a: Point, b: Point) -> F64 {
  if a == b { return (point - a).length() }
  fraction = ((point - a).dot(b - a) / (b - a).length_squared()).clamp(0.0, 1.0)
  (point - a.mix(b, fraction)).length()
}

fn to_triangle(point: Point, a: Point, b: Point, c: Point) -> F64 {
  to_sides = min(to_segment(point, a, b), min(to_segment(point, b, c), to_segment(point, c, a)))
  normal = (b - a).cross(c - a)
  shares =
    [(b, c), (c, a), (a, b)].map(((start, end)) => (start - point).cross(end - point).dot(normal))
  if shares.any(share => share <= 0.0) { return to_sides }
  below = (a * shares[0] + b * shares[1] + c * shares[2]) / (shares[0] + shares[1] + shares[2])
  min(to_sides, (point - below).length())
}

// The greatest distance from one mesh's vertices to another's surface.
fn to_surface(from: Panel, to: Panel, reach: F64) -> F64 {
  out = to.to_polygons()
  triangles = out.polygons.map(corners => corners.map(corner => out.vertices[corner].at))
  var worst = 0.0, at = 0
  for node in from.to_polygons().vertices {
    if node.at.length() > reach { continue }

    // The search goes on from where the last one ended, until this vertex can't be the worst.
    var least = F64.infinity()
    for _ in triangles {
      (a, b, c) = (triangles[at][0], triangles[at][1], triangles[at][2])
      if (node.at - node.at.max(a.min(b).min(c)).min(a.max(b).max(c))).length() < least {
        least = min(least, to_triangle(node.at, a, b, c))
      }

      if least <= worst { break }
      at = (at + 1) % triangles.size
    }

    worst = max(worst, least)
  }

  worst
}

// The greatest distance from the vertices of a line in one mesh to some edges of another.
fn to_line(from: Panel, line: [HalfedgeId], to: Panel, sides: [HalfedgeId], reach: F64) -> F64 {
  ends = sides.map(side => (to.vertex(to.origin(side)).at, to.vertex(to.target(side)).at))
  var worst = 0.0
  for side in line {
    if from.vertex(from.origin(side)).at.length() > reach { continue }
    var least = F64.infinity()
    for (a, b) in ends {
      least = min(least, to_segment(from.vertex(from.origin(side)).at, a, b))
    }

    worst = max(worst, least)
  }

  worst
}

// Each boundary loop, with what's left of it. Each edge of a loop has the data of one of that
// loop's original edges.
pub fn paired_loops(before: Panel, after: Panel) -> List<(List<HalfedgeId>, List<HalfedgeId>)> {
  loops = after.boundary_loops()
  before.boundary_loops().map(rim => {
    originals = rim.map(side => before.edge(side.edge()).originals[0])
    heirs =
      loops.filter(sides => after.edge(sides[0].edge()).originals.any(edge => originals.has(edge)))
    expect heirs.size == 1
    (rim, heirs[0])
  })
}

// The greatest distance from a boundary vertex of the result to its own original loop.
pub fn stray(before: Panel, after: Panel, reach: F64 = F64.infinity()) -> F64 {
  var worst = 0.0
  for (rim, heir) in paired_loops(before, after) {
    worst = max(worst, to_line(after, heir, before, rim, reach))
  }

  worst
}

// Vertices that are further from zero than the reach aren't measured from.
pub fn greatest(before: Panel, after: Panel, reach: F64 = F64.infinity()) -> F64 {
  var worst = max(to_surface(before, after, reach), to_surface(after, before, reach))
  for seam in seam_checks.seams(before) {
    worst = max(
      worst,
      to_line(before, seam, after, seam.filter(side => after.has_edge(side.edge())), reach),
    )
  }

  for (rim, heir) in paired_loops(before, after) {
    worst = max(worst, to_line(before, rim, after, heir, reach))
  }

  max(worst, stray(before, after, reach))
}
