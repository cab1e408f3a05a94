// Plans how to cut a polygon into triangles, by clipping off one corner (an ear) at a time.
//
// Ears are judged on the plane that fits the polygon best. If the polygon doesn't cross itself
// there, and no cut is forbidden, the triangles cover it, and overlap by no more than slivers.
import vectors { Vec2, vec2, vec3 }
import ./corner_tree { CornerTree }
import ./geometry { Point }

// The triangle of a corner and its two neighbors at the time, as positions in the polygon.
pub data Ear { previous: Int, corner: Int, next: Int }

// A gap that's less than this fraction of the lengths around it can only hold a sliver.
const sliver_ratio = 1e-6

// One that's less than this fraction may be nothing but rounding error.
const rounding_ratio = 1e-14

// Corners that are closer than this are in one place. It's well above rounding_ratio, so that a cut
// from a corner is clear of the neighbor that's left.
const repeat_ratio = 1e-11

// From best to worst. A worse ear is clipped only if there's no better one. A cut that grazes a
// corner leaves a sliver there, and the last two make triangles overlap.
type Fit = clean | grazes_a_corner | covers_a_corner | not_convex

data Candidate { fit: Fit, cost: F64, ear: Ear }

fn is_better(a: Candidate, b: Candidate) -> Bool {
  (Int(a.fit), a.cost, a.ear.corner) < (Int(b.fit), b.cost, b.ear.corner)
}

// Returns the ears to clip, in order. They leave one triangle, unless every further cut would be
// between corners that is_joined says already have an edge. The corners have to be finite.
pub fn plan(corners: [Point], is_joined: fn(Int, Int) -> Bool) -> List<Ear> {
  var outline = Outline(corners)
  outline.clip_repeats(repeat_ratio, is_joined)
  outline.clip_ears(:grazes_a_corner, is_joined)

  // If more than a triangle is left, the outline may cross itself only where noise has swapped
  // corners that are close together.
  outline.clip_repeats(sliver_ratio, is_joined)
  outline.clip_ears(:not_convex, is_joined)
  outline.clipped
}

// What's left of the polygon. A corner that has been clipped has no ear.
type Outline {
  points: List<Point>,
  flat: List<Vec2<F64>>,
  tree: CornerTree,
  ears: List<Ear?>,
  clipped: List<Ear> = [],
}

fn Outline.new(corners: [Point]) -> Outline {
  unit = geometry.unit_for(corners)
  points = corners.map(corner => corner / unit - corners[0] / unit)

  // A polygon that has no area fits any plane equally badly.
  normal = geometry.area_vector(points).normalize() else vec3(0.0, 0.0, 1.0)
  across = normal.unit_perpendicular() else panic("the normal has a length of 1")
  up = normal.cross(across)
  flat = points.map(point => vec2(point.dot(across), point.dot(up)))

  size = corners.size
  ears = List<Ear?>.filled_by(size, corner => {
    Ear { previous: (corner + size - 1) % size, corner, next: (corner + 1) % size }
  })

  Outline { points, tree: CornerTree(flat), flat, ears }
}

fn Outline.ear_at(self, corner: Int) -> edit Ear {
  @ears[corner] else panic("no ear has a clipped corner")
}

fn Outline.clip(edit self, ear: Ear) {
  @ear_at(ear.previous).next = ear.next
  @ear_at(ear.next).previous = ear.previous
  @ears[ear.corner] = none
  @tree.remove(ear.corner)
  @clipped.push(ear)
}

fn Outline.is_triangle(self) -> Bool { @clipped.size + 3 == @ears.size }

// Clips the best ear each time, until none is left that fits as well as worst.
fn Outline.clip_ears(edit self, worst: Fit, is_joined: fn(Int, Int) -> Bool) {
  if @is_triangle() { return }
  var candidates = Heap<Candidate>()
  for corner, ear in @ears {
    if ear is not none { @offer(corner, edit candidates, is_joined) }
  }

  while not @is_triangle() {
    Candidate { fit, ear, .. } = candidates.pop(is_better) else return
    if Int(fit) > Int(worst) { return }
    if @ears[ear.corner] != ear { continue }
    @clip(ear)

    // Clipping an ear can only change how its two neighbors fit.
    @offer(ear.previous, edit candidates, is_joined)
    @offer(ear.next, edit candidates, is_joined)
  }
}

// Clips each corner that's as close to a neighbor as this fraction of an average side. The outline
// is much the same without it, and with it, there's no telling whether the two are convex.
fn Outline.clip_repeats(edit self, ratio: F64, is_joined: fn(Int, Int) -> Bool) {
  if @is_triangle() { return }
  size = @flat.size
  var perimeter = 0.0
  for corner, point in @flat { perimeter += (@flat[(corner + 1) % size] - point).length() }
  least_gap = ratio * perimeter / F64(size)

  var waiting = List.filled_by(size, corner => Int(corner))
  while not @is_triangle() {
    corner = waiting.pop() else return
    ear = @ears[corner] else continue
    (a, b, c) = (@flat[ear.previous], @flat[corner], @flat[ear.next])

    // A run of repeats is clipped from its ends. It may be an upright row in space, within which an
    // ear would have no area.
    is_repeat = min((b - a).length(), (c - b).length()) <= least_gap < (c - a).length()
    if not is_repeat or is_joined(ear.previous, ear.next) { continue }

    @clip(ear)
    waiting.extend([ear.previous, ear.next])
  }
}

fn Outline.offer(
  self,
  corner: Int,
  edit candidates: Heap<Candidate>,
  is_joined: fn(Int, Int) -> Bool,
) {
  ear = @ear_at(corner)
  if is_joined(ear.previous, ear.next) { return }
  candidates.push(Candidate { fit: @fit(ear), cost: @cost(ear), ear }, is_better)
}

fn Outline.fit(self, ear: Ear) -> Fit {
  (a, b, c) = (@flat[ear.previous], @flat[ear.corner], @flat[ear.next])
  if (b - a).cross(c - b) <= 0.0 { return :not_convex }
  if not @tree.any_within([a, b, c], sliver_ratio) { return :clean }
  if @tree.any_within([a, b, c], rounding_ratio) { :covers_a_corner } else { :grazes_a_corner }
}

// Short cuts come first, which keeps triangles compact. A corner that's nearly straight would make
// a sliver, so it costs more.
fn Outline.cost(self, ear: Ear) -> F64 {
  (a, b, c) = (@points[ear.previous], @points[ear.corner], @points[ear.next])
  sharpness = ((a - b).normalize_or_zero() + (c - b).normalize_or_zero()).length()
  if sharpness == 0.0 { F64.infinity() } else { (c - a).length_squared() / sharpness }
}
