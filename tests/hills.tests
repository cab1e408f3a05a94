// A curved sheet, and ways to make holes in it that are smaller than its cells.
import halfedge { Point, from_polygons }
import math { tau }
import vectors { vec3 }
import ./panels { Panel, painted }
import ./samples
import ./solids

pub fn on_hills(x: F64, y: F64) -> Point { vec3(x, y, 2.0 * (x / 6.0).sin() * (y / 7.0).cos()) }

// A square grid of halved cells, apart from one in every 8 by 8. `cut` is given the corners of that
// one, from its lowest x and y. It may add points, and returns the triangles.
fn with_cuts(size: Int, cut: fn(edit List<Point>, [Int]) -> List<List<Int>>) -> Panel {
  var points = solids.sheet_points(size).map(at => on_hills(at.x, at.y))
  var triangles = List<List<Int>>()
  for at, cell in samples.grid(size, size) {
    is_chosen = at % size % 8 == 4 and at / size % 8 == 4
    triangles.append(if is_chosen { cut(edit points, cell) } else { samples.halved([cell]) })
  }

  painted(from_polygons(points, triangles), _ => 0)
}

pub fn whole(size: Int) -> Panel {
  with_cuts(size, (edit _, cell) => samples.halved([copy cell]))
}

// Each hole is a copy of its cell's first triangle, at a share of the size.
pub fn pierced(size: Int, share: F64) -> Panel {
  with_cuts(size, (edit points, cell) => {
    (first, center) = (points.size, (points[cell[0]] + points[cell[1]] + points[cell[2]]) / 3.0)
    var triangles = List<List<Int>>()
    for at in 0..3 {
      next = (at + 1) % 3
      points.push(center.mix(points[cell[at]], share))
      triangles.push([cell[at], cell[next], first + next])
      triangles.push([cell[at], first + next, first + at])
    }

    triangles.push([cell[0], cell[2], cell[3]])
    triangles
  })
}

// Each hole is round, or is a slot whose width is a share of its length. Each quarter of its rim is
// joined to that corner of its cell.
pub fn drilled(size: Int, sides: Int, radius: F64, share: F64 = 1.0) -> Panel {
  with_cuts(size, (edit points, cell) => {
    (first, middle) = (points.size, points[cell[0]] + 0.5)
    var triangles = List<List<Int>>()
    for at in 0..sides {
      angle = tau * F64(at) / F64(sides)
      points.push(
        on_hills(middle.x + radius * angle.cos(), middle.y + share * radius * angle.sin())
      )
      triangles.push([cell[(at * 4 / sides + 2) % 4], first + (at + 1) % sides, first + at])
    }

    for quarter in 0..4 {
      triangles.push([
        cell[(quarter + 1) % 4],
        cell[(quarter + 2) % 4],
        first + quarter * sides / 4,
      ])
    }

    triangles
  })
}
