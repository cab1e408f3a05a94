import math { tau }
import random

// Expects triangles that all face up, none of them a sliver. Their signed areas always add up to
// the polygon's, so they then cover it without overlapping.
fn expect_covered(outline: [(F64, F64)], scale: F64 = 1.0) {
  // The plane is tilted, so that straight rows of corners are only straight to within rounding.
  (across, up) = (vec3(0.6, 0.0, 0.8), vec3(-0.64, 0.6, 0.48))
  corners = outline.map(((x, y)) => (across * x + up * y + vec3(7.0, -3.0, 5.0)) * scale)
  ears = plan(corners, (_, _) => false)
  expect ears.size == corners.size - 3

  flat = outline.map(((x, y)) => vec2(x, y))
  clipped = Set.of(ears.map(ear => ear.corner))
  last = List.filled_by(corners.size, at => Int(at)).filter(at => not clipped.has(at))
  for ear in ears + [Ear { previous: last[0], corner: last[1], next: last[2] }] {
    (a, b, c) = (flat[ear.previous], flat[ear.corner], flat[ear.next])
    expect (b - a).cross(c - a) > 1e-9
  }
}

test "a dart is cut at its notch, at any scale" {
  expect_covered([(0.0, 0.0), (1.0, -1.0), (0.0, 9.0), (-1.0, -1.0)], each(1.0, 1e-200, 1e200))
}

test "a comb with straight rows of corners is covered without slivers" {
  var outline = List<(F64, F64)>()
  for x in 0..=19 { outline.push((F64(x), 0.0)) }
  for tooth in reverse 0..10 {
    (left, right) = (F64(2 * tooth), F64(2 * tooth + 1))
    for y in 1..=5 { outline.push((right, F64(y))) }
    for y in reverse 1..6 { outline.push((left, F64(y))) }
  }

  expect_covered(outline)
}

test "a spiral is covered" {
  var outer = List<(F64, F64)>(), inner = List<(F64, F64)>()
  for step in 0..60 {
    angle = F64(step) * 0.4
    outer.push(((angle + 5.0) * angle.cos(), (angle + 5.0) * angle.sin()))
    inner.push(((angle + 2.0) * angle.cos(), (angle + 2.0) * angle.sin()))
  }

  expect_covered(outer + inner.reversed())
}

test "a jagged outline is covered" (extra: u8, seed: u64) {
  var rng = random.new(seed), outline = List<(F64, F64)>()
  size = 4 + Int(extra) / 4
  for at in 0..size {
    (angle, radius) = (tau * F64(at) / F64(size), 0.1 + rng.float())
    outline.push((radius * angle.cos(), radius * angle.sin()))
  }

  expect_covered(outline)
}

test "corners that are in one place or on one line are still cut up" {
  step = each(0.0, 1.0)
  expect plan(List.filled_by(7, at => vec3(step * F64(at), 0.0, 0.0)), (_, _) => false).size == 4
}

test "no cut is made between corners that are already joined" {
  square = [vec3(0.0, 0.0, 0.0), vec3(1.0, 0.0, 0.0), vec3(1.0, 1.0, 0.0), vec3(0.0, 1.0, 0.0)]
  expect plan(square, (a, _) => a % 2 == 1) == [Ear { previous: 0, corner: 1, next: 2 }]
  expect plan(square, (_, _) => true) == []
}
