import ./wiring

fn Topology.joining(self, origin: Int, target: Int) -> Int {
  @between(origin, target) else panic("those aren't joined")
}

test "a collapse keeps the edges at its target, unless one at its origin is spared" {
  // A wheel, whose hub 6 merges into 0. The triangles between them have the tips 1 and 5.
  before = wiring.wire(7, List.filled_by(6, at => [Int(at), (at + 1) % 6, 6].list()))
  (tip, other_tip) = each((1, 5), (5, 1))
  var after = copy before
  after.collapse(before.joining(6, 0), edge_of(before.joining(6, tip)))
  expect after.joining(0, tip) == before.joining(6, tip)
  expect after.joining(0, other_tip) == before.joining(0, other_tip)
  expect not after.is_linked(before.joining(0, tip))
    and not after.is_linked(before.joining(6, other_tip))
}
