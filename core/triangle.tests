import random

fn from_right_triangle(x: F64, y: F64, z: F64) -> F64 {
  triangle = Triangle([vec3(0.0, 0.0, 0.0), vec3(4.0, 0.0, 0.0), vec3(0.0, 3.0, 0.0)])
  (triangle.distance(vec3(x, y, z)) * 1e9).round() / 1e9
}

test "a point is measured to the inside, a side or a corner" {
  expect from_right_triangle(1.0, 1.0, 0.0) == 0.0
  expect from_right_triangle(1.0, 1.0, -2.0) == 2.0

  // Beyond each side.
  expect from_right_triangle(2.0, -3.0, 4.0) == 5.0
  expect from_right_triangle(-1.0, 1.0, 0.0) == 1.0
  expect from_right_triangle(5.0, 5.5, 0.0) == 5.0

  // Beyond each corner.
  expect from_right_triangle(-3.0, -4.0, 0.0) == 5.0
  expect from_right_triangle(6.0, 0.0, 0.0) == 2.0
  expect from_right_triangle(0.0, 7.0, 3.0) == 5.0
}

fn anywhere(edit rng: random.Rng) -> Point {
  vec3(rng.float(), rng.float(), rng.float()) * 2.0 - 1.0
}

// The least of a convex function from 0 to 1.
fn least_of(value: fn(F64) -> F64) -> F64 {
  var low = 0.0, high = 1.0
  for _ in 0..60 {
    third = (high - low) / 3.0
    if value(low + third) < value(high - third) { high -= third } else { low += third }
  }

  value(low)
}

type Form = plump | sliver | line | needle | segment | dot

fn corners_of(form: Form, edit rng: random.Rng) -> [Point; 3] {
  (a, b, c) = (anywhere(edit rng), anywhere(edit rng), anywhere(edit rng))
  match form {
    :plump => [a, b, c]
    :sliver => [a, a.mix(b, 0.3) + c * 1e-13, b]
    :line => [a.mix(b, 0.3), a, b]
    :needle => [a, b, b + c * 1e-16]
    :segment => [a, b, b]
    :dot => [a, a, a]
  }
}

test "a distance is the one that a search of the whole triangle finds" (form: Form, seed: u64) {
  var rng = random.new(seed)
  [a, b, c] = corners_of(form, edit rng)

  // The second is in line with a side, where rounding decides which side of it the point is on.
  for point in [anywhere(edit rng), a.mix(b, rng.float() * 3.0 - 1.0)] {
    searched = least_of(s => least_of(t => (a.mix(b.mix(c, t), s) - point).length()))
    expect (Triangle([a, b, c]).distance(point) - searched).abs() < 1e-9
  }
}

test "a corner that's very far away doesn't hide a distance near the others" {
  spike = Triangle([vec3(each(1e30, 1e300), 0.0, 0.0), vec3(0.0, 1.0, 0.0), vec3(0.0, -1.0, 0.0)])
  expect (spike.distance(vec3(1.0, 0.0, 0.5)) - 0.5).abs() < 1e-15
  expect (spike.distance(vec3(-3.0, each(-1.0, 1.0), 0.0)) - 3.0).abs() < 1e-15
}

test "a side that runs far off both ways doesn't hide a distance near its middle" {
  side = Triangle([vec3(2.0, 6.0, -1e38), vec3(4.0, 6.0, 1e38), vec3(4.0, 6.0, 1e38)])
  expect (side.distance(vec3(3.0, 5.5, 0.0)) - 0.5).abs() < 1e-14
}

test "a triangle that's as thin or as small as a float can be is measured truly" {
  (length, least) = (each(0.0, 1.0), 5e-324)
  corners = [Point.zero(), vec3(length + least, least, least), vec3(0.0, least, -least)]
  expect (Triangle(corners).distance(vec3(0.0, 3.0, 4.0)) - 5.0).abs() < 1e-14
}
