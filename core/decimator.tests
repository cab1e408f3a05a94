import vectors { vec3 }
import ./wiring

fn facing_up() -> Point { vec3(0.0, 0.0, 1.0) }

// Swings a triangle's first corner around the side that's opposite it.
fn folds_when_turned(degrees: F64) -> Bool {
  turned = vec3(0.0, degrees.to_radians().cos(), degrees.to_radians().sin())
  folds(vec3(0.0, 1.0, 0.0), turned, vec3(-1.0, 0.0, 0.0), vec3(1.0, 0.0, 0.0), facing_up)
}

test folds_when_turned {
  0.0   => false
  78.0  => false
  -78.0 => false
  79.0  => true
  -79.0 => true
  120.0 => true
  180.0 => true
}

// Moves a triangle's first corner straight toward the side that's opposite it, or away.
fn folds_between_heights(before: F64, after: F64) -> Bool {
  folds(
    vec3(0.0, before, 0.0),
    vec3(0.0, after, 0.0),
    vec3(-1.0, 0.0, 0.0),
    vec3(1.0, 0.0, 0.0),
    facing_up,
  )
}

test folds_between_heights {
  1.0, 1e-5 => false
  1.0, 1e-7 => true
  1.0, 0.0  => true
  // A triangle that's a line already may stay one, or open out the way that its surroundings face.
  0.0, 0.0  => false
  0.0, 1.0  => false
  0.0, -1.0 => true
}

test "turning outward from an edge tests each half-edge at its ends once" {
  // A fan of five triangles, whose vertices have from two to six edges.
  topology = wiring.wire(7, List.filled_by(5, at => [0, at + 1, at + 2].list()))
  halfedge = each(0..22)
  var tested = List<Int>()
  expect not any_outward(topology, halfedge, side => {
    tested.push(side)
    false
  })

  around = topology.fan(topology.origin(halfedge)) + topology.fan(topology.target(halfedge))
  expect tested.sorted() == around.sorted()
}
