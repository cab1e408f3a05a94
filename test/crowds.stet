// Times the decimation of shapes whose vertices have, or come to have, very many edges, against
// that of a plain sheet with as many triangles. Also times loose tolerances against tight ones.
// Two scripts share the work, so that each takes under a minute.
import halfedge { Point, from_polygons }
import random
import vectors { vec3 }
import ./shapes { Grid, Solid, cone, fan, itself, linear, move_to, on_circle, on_plane }
import ./timing { check, timed_on_copy }

const triangle_count = 64_000
const target = 16

// A quadratic cost makes it over 100, and the rest is left for a busy machine.
const margin = 30

// A loose tolerance should take about as long as a tight one.
const loose_margin = 8

// Rows of triangles. If they wrap, each row is a ring.
fn grid(across: Int, wraps: Bool, place: fn(Int, Int) -> Point) -> Solid {
  Grid { across, up: triangle_count / 2 / across, wraps_across: wraps }.solid(place)
}

// Half of a rough disk, whose center is on the boundary and is joined to an inner ring.
fn half_disk() -> Solid {
  var rng = random.new(1), triangles = List<List<Int>>()
  size = triangle_count / 3
  rings = List.filled_by(2 * size + 2, at => {
    on_circle(at / 2, 2 * size) * F64(1 + at % 2) + vec3(0.0, 0.0, 1e-6 * rng.float())
  })

  for at in 0..2 * size by 2 {
    triangles.push([rings.size, at, at + 2])
    triangles.push([at, at + 1, at + 3])
    triangles.push([at, at + 3, at + 2])
  }

  from_polygons(rings + [Point.zero()], triangles)
}

// With a tolerance, this calls decimate_within.
fn time_of(label: Str, original: Solid, pins: Bool, tolerance: F64? = none) -> Duration {
  options = if tolerance is some(limit) { "within {limit}" } else { "with pin_boundary {pins}" }
  timed_on_copy("{label}, {options}", original, (edit mesh) => {
    if tolerance is some(limit) {
      _ = mesh.decimate_within(limit, target, itself, move_to, linear(), pins)
    } else {
      _ = mesh.decimate(target, itself, move_to, linear(), pins)
    }
  })
}

pub fn time_every_shape(pins: Bool) {
  sheet = grid(125, false, on_plane)
  plain = time_of("sheet", sheet, pins: false)
  plain_within = time_of("sheet", sheet, pins: false, tolerance: 0.0)
  awkward = [
    ("disk", cone(triangle_count, 0.0, 0.0)),
    ("cone", cone(triangle_count, 1.0, 0.0)),
    ("star", cone(triangle_count, 0.0, 0.5)),
    ("rough cone", cone(triangle_count, 1.0, 0.001)),
    ("strip", grid(4_000, false, on_plane)),
    ("thin strip", grid(32_000, false, on_plane)),
    ("shell", fan(triangle_count + 2)),
    ("half disk", half_disk()),
    ("wide tube", grid(8_000, true, (x, y) => on_circle(x, 8_000) + vec3(0.0, 0.0, F64(y)))),
    ("long tube", grid(8, true, (x, y) => on_circle(x, 8) + vec3(0.0, 0.0, F64(y)))),
    ("point", grid(125, false, (_, _) => Point.zero())),
    ("strip at a point", grid(32_000, false, (_, _) => Point.zero())),
  ]

  for (label, mesh) in awkward {
    check(time_of(label, mesh, pins) <= plain * margin, "that shape is slow")
    var tight = plain_within
    for tolerance in [0.0, 0.0001] {
      tight = max(tight, time_of(label, mesh, pins, tolerance))
      check(tight <= plain_within * margin, "that shape is slow")
    }

    for tolerance in [1.0, F64.infinity()] {
      loose = time_of(label, mesh, pins, tolerance)
      check(loose <= tight * loose_margin, "a loose tolerance is slow")
    }
  }
}
