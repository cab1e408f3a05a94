// Times the decimation of shapes whose vertices have, or come to have, very many edges, against
// that of a plain sheet with as many triangles. Also times loose tolerances against tight ones.
// Two scripts share the work, so that each takes under a minute.
import halfedge { Point, blend_vertices, from_polygons }
import random
import vectors { Vec3, vec3 }
import ./shapes { Grid, Solid, cone, fan, on_circle, on_plane }

const triangle_count = 64_000

// A quadratic cost makes it over 100, and the rest is left for a busy machine.
const margin = 30

// A loose tolerance should take about as long as a tight one.
const loose_margin = 8

// Rows of triangles. If they wrap, each row is a ring.
fn grid(across: Int, wraps: Bool, place: fn(Int, Int) -> Point) -> Solid {
  Grid { across, up: triangle_count / 2 / across, wraps_across: wraps }.solid(place)
}

// Half of a rough disk, whose center is on the boundary and is joined to an inner ring.
fn half_disk() -> Solid {
  var rng = random.new(1), triangles = List<List<Int>>()
  size = triangle_count / 3
  rings = List.filled_by(2 * size + 2, at => {
    on_circle(at / 2, 2 * size) * F64(1 + at % 2) + vec3(0.0, 0.0, 1e-6 * rng.float())
  })

  for at in 0..2 * size by 2 {
    triangles.push([rings.size, at, at + 2])
    triangles.push([at, at + 1, at + 3])
    triangles.push([at, at + 3, at + 2])
  }

  from_polygons(rings + [Point.zero()], triangles)
}

fn time_of(label: Str, original: Solid, pins: Bool) -> Duration {
  var mesh = copy original
  start = Clock.monotonic()
  _ = mesh.decimate(
    16,
    at => at,
    (edit vertex, at) => { vertex = at },
    blend_vertices(Vec3.mix),
    pins,
  )
  taken = Clock.monotonic() - start
  Console.print("{label}, with pin_boundary {pins}: {mesh.face_count()} left in {taken.ms()} ms")
  taken
}

fn time_within(tolerance: F64, label: Str, original: Solid, pins: Bool) -> Duration {
  var mesh = copy original
  start = Clock.monotonic()
  _ = mesh.decimate_within(
    tolerance,
    16,
    at => at,
    (edit vertex, at) => { vertex = at },
    blend_vertices(Vec3.mix),
    pins,
  )
  taken = Clock.monotonic() - start
  Console.print("{label}, within {tolerance}: {mesh.face_count()} left in {taken.ms()} ms")
  taken
}

pub fn time_every_shape(pins: Bool) {
  sheet = grid(125, false, on_plane)
  plain = time_of("sheet", sheet, false)
  plain_within = time_within(0.0, "sheet", sheet, false)
  awkward = [
    ("disk", cone(triangle_count, 0.0, 0.0)),
    ("cone", cone(triangle_count, 1.0, 0.0)),
    ("star", cone(triangle_count, 0.0, 0.5)),
    ("rough cone", cone(triangle_count, 1.0, 0.001)),
    ("strip", grid(4_000, false, on_plane)),
    ("thin strip", grid(32_000, false, on_plane)),
    ("shell", fan(triangle_count + 2)),
    ("half disk", half_disk()),
    ("wide tube", grid(8_000, true, (x, y) => on_circle(x, 8_000) + vec3(0.0, 0.0, F64(y)))),
    ("long tube", grid(8, true, (x, y) => on_circle(x, 8) + vec3(0.0, 0.0, F64(y)))),
    ("point", grid(125, false, (_, _) => Point.zero())),
    ("strip at a point", grid(32_000, false, (_, _) => Point.zero())),
  ]

  for (label, mesh) in awkward {
    if time_of(label, mesh, pins) > plain * margin { panic("wrong: that shape is slow") }
    var tight = plain_within
    for tolerance in [0.0, 0.0001] {
      tight = max(tight, time_within(tolerance, label, mesh, pins))
      if tight > plain_within * margin { panic("wrong: that shape is slow") }
    }

    for tolerance in [1.0, F64.infinity()] {
      if time_within(tolerance, label, mesh, pins) > tight * loose_margin {
        panic("wrong: a loose tolerance is slow")
      }
    }
  }
}
