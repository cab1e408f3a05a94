import vectors { vec3 }

// A bend at zero, one of whose edges comes from (-4, 0).
fn bend_toward(x: F64, y: F64) -> Bend {
  Bend { before: vec3(-4.0, 0.0, 0.0), at: Point.zero(), after: vec3(x, y, 0.0) }
}

test "the width is the shorter edge's length, or less at a sharp corner" {
  expect bend_toward(8.0, 0.0).width() == 4.0 and bend_toward(0.0, 2.0).width() == 2.0
  expect bend_toward(-2.0, 0.5).width() == 0.5
  expect bend_toward(each(-2.0, 0.0), 0.0).width() == 0.0
}

test "sliding along a straight boundary doesn't move it, but leaving it does" {
  straight = bend_toward(8.0, 0.0)
  expect straight.shift_to(vec3(each(-2.0, 4.0), 0.0, 0.0)) == 0.0
  expect straight.shift_to(vec3(2.0, 0.0, 0.5)) == 0.5
}

test "cutting a corner moves the boundary, and so does making a crack longer or shorter" {
  expect 2.3 < bend_toward(0.0, 4.0).shift_to(vec3(-3.0, 0.0, 0.0)) < 2.5
  expect bend_toward(-4.0, 0.0).shift_to(vec3(each(1.0, -1.0), 0.0, 0.0)) == 1.0
}
