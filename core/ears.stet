// Plans how to cut a polygon into triangles, by clipping off one corner (an ear) at a time.
//
// Ears are judged on the plane that fits the polygon best. If the polygon doesn't cross itself
// there, and no cut is forbidden, the triangles cover it without overlapping.
import vectors { Vec2, vec2, vec3 }
import ./corner_tree { CornerTree }
import ./geometry { Point }

// The triangle of a corner and its two neighbors at the time, as positions in the polygon.
pub data Ear { previous: Int, corner: Int, next: Int }

// From best to worst. A worse ear is clipped only if there's no better one.
type Fit = clean | covers_a_corner | not_convex

data Candidate { fit: Fit, cost: F64, ear: Ear }

fn is_better(a: Candidate, b: Candidate) -> Bool {
  (Int(a.fit), a.cost, a.ear.corner) < (Int(b.fit), b.cost, b.ear.corner)
}

// Returns the ears to clip, in order. They leave one triangle, unless every further cut would be
// between corners that is_joined says already have an edge. The corners have to be finite.
pub fn plan(corners: [Point], is_joined: fn(Int, Int) -> Bool) -> List<Ear> {
  var outline = Outline(corners), candidates = Heap<Candidate>(), clipped = List<Ear>()
  for corner in 0..corners.size { outline.offer(corner, edit candidates, is_joined) }
  while clipped.size + 3 < corners.size {
    Candidate { ear, .. } = candidates.pop(is_better) else break
    if outline.ears[ear.corner] != ear { continue }

    clipped.push(ear)
    outline.clip(ear)

    // Clipping an ear can only change how its two neighbors fit.
    outline.offer(ear.previous, edit candidates, is_joined)
    outline.offer(ear.next, edit candidates, is_joined)
  }

  clipped
}

// What's left of the polygon. A corner that has been clipped has no ear.
type Outline { points: List<Point>, flat: List<Vec2<F64>>, tree: CornerTree, ears: List<Ear?> }

fn Outline.new(corners: [Point]) -> Outline {
  unit = geometry.unit_for(corners)
  points = corners.map(corner => corner / unit - corners[0] / unit)

  // A polygon that has no area fits any plane equally badly.
  normal = geometry.area_vector(points).normalize() else vec3(0.0, 0.0, 1.0)
  across = normal.unit_perpendicular() else panic("the normal has a length of 1")
  up = normal.cross(across)
  flat = points.map(point => vec2(point.dot(across), point.dot(up)))

  size = corners.size
  ears = List<Ear?>.filled_by(size, corner => {
    Ear { previous: (corner + size - 1) % size, corner, next: (corner + 1) % size }
  })

  Outline { points, tree: CornerTree(flat), flat, ears }
}

fn Outline.ear_at(self, corner: Int) -> edit Ear {
  @ears[corner] else panic("no ear has a clipped corner")
}

fn Outline.clip(edit self, ear: Ear) {
  @ear_at(ear.previous).next = ear.next
  @ear_at(ear.next).previous = ear.previous
  @ears[ear.corner] = none
  @tree.remove(ear.corner)
}

fn Outline.offer(
  self,
  corner: Int,
  edit candidates: Heap<Candidate>,
  is_joined: fn(Int, Int) -> Bool,
) {
  ear = @ear_at(corner)
  if is_joined(ear.previous, ear.next) { return }
  candidates.push(Candidate { fit: @fit(ear), cost: @cost(ear), ear }, is_better)
}

fn Outline.fit(self, ear: Ear) -> Fit {
  (a, b, c) = (@flat[ear.previous], @flat[ear.corner], @flat[ear.next])
  if (b - a).cross(c - b) <= 0.0 { return :not_convex }
  if @tree.any_within([a, b, c]) { :covers_a_corner } else { :clean }
}

// Short cuts come first, which keeps triangles compact. A corner that's nearly straight would make
// a sliver, so it costs more.
fn Outline.cost(self, ear: Ear) -> F64 {
  (a, b, c) = (@points[ear.previous], @points[ear.corner], @points[ear.next])
  sharpness = ((a - b).normalize_or_zero() + (c - b).normalize_or_zero()).length()
  if sharpness == 0.0 { F64.infinity() } else { (c - a).length_squared() / sharpness }
}
