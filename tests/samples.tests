// Small surfaces of many shapes, as polygon lists whose vertices are numbered from 0.
import ./model { Shape }

pub type Sample =
  | triangle
  | pillow
  | tetrahedron
  | octahedron
  | cube
  | sheet
  | quad_sheet
  | tube
  | torus
  | quad_torus
  | punctured_torus
  | islands

pub fn Sample.polygons(self) -> List<List<Int>> {
  match self {
    :triangle => [[0, 1, 2]]
    :pillow => [[0, 1, 2, 3, 4], [4, 3, 2, 1, 0]]
    :tetrahedron => [[0, 2, 1], [0, 3, 2], [0, 1, 3], [1, 2, 3]]
    :octahedron => [
      [0, 1, 2],
      [0, 2, 3],
      [0, 3, 4],
      [0, 4, 1],
      [5, 2, 1],
      [5, 3, 2],
      [5, 4, 3],
      [5, 1, 4],
    ]
    :cube => [[0, 2, 3, 1], [4, 5, 7, 6], [0, 1, 5, 4], [2, 6, 7, 3], [0, 4, 6, 2], [1, 3, 7, 5]]
    :sheet => halved(grid(3, 3))
    :quad_sheet => grid(3, 2)
    :tube => halved(grid(4, 2, wraps_across: true))
    :torus => halved(grid(4, 3, wraps_across: true, wraps_up: true))
    :quad_torus => grid(3, 3, wraps_across: true, wraps_up: true)
    :punctured_torus => copy Sample.torus.polygons()[2..]
    :islands => beside(Sample.octahedron.polygons(), beside(grid(1, 1), halved(grid(2, 1))))
  }
}

pub fn vertex_count(polygons: [List<Int>]) -> Int {
  (polygons.flat_map(corners => corners).max() else -1) + 1
}

// Quads in rows, whose vertices are numbered row by row.
pub fn grid(
  across: Int,
  up: Int,
  wraps_across: Bool = false,
  wraps_up: Bool = false,
) -> List<List<Int>> {
  columns = if wraps_across { across } else { across + 1 }
  rows = if wraps_up { up } else { up + 1 }
  var quads = List<List<Int>>()
  for y in 0..up {
    for x in 0..across {
      corners = [(x, y), (x + 1, y), (x + 1, y + 1), (x, y + 1)]
      quads.push(corners.map(((column, row)) => row % rows * columns + column % columns))
    }
  }

  quads
}

pub fn halved(quads: [List<Int>]) -> List<List<Int>> {
  var triangles = List<List<Int>>()
  for quad in quads {
    triangles.push([quad[0], quad[1], quad[2]])
    triangles.push([quad[0], quad[2], quad[3]])
  }

  triangles
}

fn beside(first: [List<Int>], second: [List<Int>]) -> List<List<Int>> {
  offset = vertex_count(first)
  first + second.map(corners => corners.map(corner => corner + offset))
}

fn shape_of(sample: Sample) -> (Int, Int, Int) {
  Shape { components, boundary_loops, tunnels } = model.shape(sample.polygons())
  (components, boundary_loops, tunnels)
}

// The model has to get these right before it can judge anything else.
test shape_of {
  :triangle        => (1, 1, 0)
  :pillow          => (1, 0, 0)
  :cube            => (1, 0, 0)
  :tube            => (1, 2, 0)
  :torus           => (1, 0, 1)
  :punctured_torus => (1, 1, 1)
  :islands         => (3, 2, 0)
}

expect model.is_manifold(each(Sample.all).polygons())
