// The meshes that the scripts share.
import halfedge { Blend, Mesh, Point, blend_vertices, from_polygons }
import math { tau }
import random
import vectors { Vec3, vec3 }

pub type Solid = Mesh<Point, (), ()>

pub fn linear() -> Blend<Point, (), ()> { blend_vertices(Vec3.mix) }
pub fn itself(point: Point) -> Point { point }
pub fn move_to(edit vertex: Point, point: Point) { vertex = point }

pub fn on_plane(x: Int, y: Int) -> Point { vec3(F64(x), F64(y), 0.0) }

pub fn on_circle(step: Int, steps: Int) -> Point {
  angle = tau * F64(step) / F64(steps)
  vec3(angle.cos(), angle.sin(), 0.0)
}

// Rows of cells, each of which is cut into two triangles. Wrapping across makes a tube, and
// wrapping both ways makes a torus.
pub data Grid { across: Int, up: Int, wraps_across: Bool = false, wraps_up: Bool = false }

pub fn Grid.torus(size: Int) -> Grid {
  Grid { across: size, up: size, wraps_across: true, wraps_up: true }
}

fn Grid.columns(self) -> Int {
  if @wraps_across { @across } else { @across + 1 }
}

fn Grid.rows(self) -> Int {
  if @wraps_up { @up } else { @up + 1 }
}

// Row by row. place is given a vertex's column and row.
pub fn Grid.points(self, place: fn(Int, Int) -> Point) -> List<Point> {
  List.filled_by(@columns() * @rows(), at => place(at % @columns(), at / @columns()))
}

pub fn Grid.triangles(self) -> List<List<Int>> {
  var triangles = List<List<Int>>()
  for y in 0..@up {
    (row, row_above) = (y * @columns(), (y + 1) % @rows() * @columns())
    for x in 0..@across {
      right = (x + 1) % @columns()
      triangles.push([row + x, row + right, row_above + right])
      triangles.push([row + x, row_above + right, row_above + x])
    }
  }

  triangles
}

pub fn Grid.solid(self, place: fn(Int, Int) -> Point) -> Solid {
  from_polygons(@points(place), @triangles())
}

// Triangles around one tip, with an open rim.
pub fn cone(size: Int, height: F64, roughness: F64) -> Solid {
  var rng = random.new(1)
  rim = List.filled_by(size, at => on_circle(at, size) * (1.0 + roughness * rng.float()))
  triangles = List.filled_by(size, at => [Int(at), (at + 1) % size, size].list())
  from_polygons(rim + [vec3(0.0, 0.0, height)], triangles)
}

// Points around a circle, cut into triangles that all meet at the first.
pub fn fan(corners: Int) -> Solid {
  rim = List.filled_by(corners, at => on_circle(at, corners))
  from_polygons(rim, List.filled_by(corners - 2, at => [0, at + 1, at + 2].list()))
}
