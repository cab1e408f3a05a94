// Times the decimation of a million triangles with seams, locks and a tolerance, against that with
// none of them.
import halfedge { Blend, Mesh, Point, from_polygons_with, no_data }
import vectors { vec3 }
import ./shapes { Grid }
import ./timing { check, timed_on_copy }

data Node { at: Point, is_locked: Bool = false }

// A face's data is its material.
type Tile = Mesh<Node, (), Bool>

const size = 708
const target = 1_000

// It should take at most about 10 times as long, and the rest is left for a busy machine.
const margin = 15

fn position(node: Node) -> Point { node.at }
fn move_to(edit node: Node, at: Point) { node.at = at }
fn mix(a: Node, b: Node, fraction: F64) -> Node { Node { at: a.at.mix(b.at, fraction) } }

fn tile(height: F64) -> Tile {
  grid = Grid { across: size, up: size }
  points = grid.points((column, row) => {
    (x, y) = (F64(column) / F64(size), F64(row) / F64(size))
    vec3(x, y, height * (9.0 * x).sin() * (7.0 * y).cos())
  })

  nodes = List.filled_by(points.size, n => Node { at: points[n], is_locked: n % 1009 == 0 })
  triangles = grid.triangles()
  from_polygons_with(
    nodes,
    triangles,
    (_, _) => (),
    face => {
      corner = nodes[triangles[face][0]].at
      (11.0 * corner.x).sin() * (13.0 * corner.y).cos() > 0.3
    },
  )
}

fn main() {
  blend = Blend<Node, (), Bool> { mix_vertices: mix, new_edge: no_data }

  // The curved tile stops at about a third of its triangles, and so has the most to try again.
  for (label, height) in [("flat", 0.0), ("curved", 0.05)] {
    original = tile(height)
    plain = timed_on_copy(label, original, (edit mesh) => {
      _ = mesh.decimate(target, position, move_to, blend)
    })

    with_options = timed_on_copy("{label}, with every option", original, (edit mesh) => {
      _ = mesh.decimate_within(
        0.000002,
        target,
        position,
        move_to,
        blend,
        is_seam: (_, left, right) => left != right,
        is_locked: node => node.is_locked,
      )
    })

    check(with_options <= plain * margin, "the options are slow")
  }
}
