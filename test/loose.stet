// Times a long strip and a fine fan with loose tolerances, against the same with none.
import ./shapes { Grid, Solid, fan, itself, linear, move_to, on_plane }
import ./timing { check, timed }

const target = 100

// It should take about 4 times as long, and the rest is left for a busy machine.
const margin = 15

fn strip(size: Int) -> Solid { Grid { across: size, up: 1 }.solid(on_plane) }

fn compare(label: Str, original: Solid, tolerance: F64, most_error: F64) {
  var plain = copy original, mesh = copy original
  with_none = timed(label, () => { _ = plain.decimate(target, itself, move_to, linear()) })
  taken = timed("{label}, within {tolerance}", () => {
    measured = mesh.decimate_within(tolerance, target, itself, move_to, linear())
    check(measured.outcome == :reached_target and measured.error <= most_error, "the error")
  })

  check(mesh.to_polygons() == plain.to_polygons(), "the tolerance changed the mesh")
  check(taken <= with_none * margin, "a loose tolerance is slow")
}

fn main() {
  compare("strip of 50,000", strip(50_000), F64.infinity(), 0.0)
  compare("strip of 200,000", strip(200_000), F64.infinity(), 0.0)
  compare("fan of 200,000", fan(200_000), 1.0, 0.001)
  compare("fan of 200,000", fan(200_000), F64.infinity(), 0.001)
}
