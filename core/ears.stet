// Plans how to cut a polygon into triangles, by clipping off one corner (an ear) at a time.
//
// Ears are judged on the plane that fits the polygon best. If the polygon doesn't cross itself
// there, and no cut is forbidden, the triangles cover it, and overlap by no more than slivers.
//
// It may touch itself, or run along itself. Wherever it doubles straight back, it has a spur, which
// is clipped at once as a triangle with no area. With those gone, two stretches that run together
// have to part somewhere, and that shows which is on which side.
import vectors { Vec2, vec2, vec3 }
import ./corner_tree { CornerTree }
import ./geometry { Point }

// The triangle of a corner and its two neighbors at the time, as positions in the polygon.
pub data Ear { previous: Int, corner: Int, next: Int }

// A gap that's less than this fraction of the coordinates may be nothing but rounding error.
const rounding_ratio = 16.0 * F64.epsilon()

// However far off an outline is, no more than this fraction of an average side is put down to
// rounding.
const most_rounding_ratio = 1e-6

// A blurred outline's noise, as a fraction of its size.
const blur_ratio = 1e-6

// Corners that are closer than this fraction of an average side are in one place. It's well above
// rounding_ratio, so that a cut from a corner is clear of the neighbor that's left.
const repeat_ratio = 1e-11

// Corners that are closer than this fraction of an average side may have been swapped by noise.
const swap_ratio = 1e-6

// A cut that passes a corner by less than this fraction of its ear's size leaves a sliver there.
const sliver_ratio = 1e-6

// Whether an outline's noise is just that of rounding, or is far more.
type Focus = sharp | blurred

// Where a corner is from a line, in order from right to left. An ear's inside is on the left of its
// sides and its cut.
type Side = right | on | left

// From best to worst. A worse ear is clipped only if there's no better one.
type Fit =
  | clean
  // The outline comes back along the ear's sides, and turns this corner the other way.
  | is_retraced
  // The cut leaves a sliver beside another corner.
  | grazes_a_corner
  // Another corner is on the ear's edge, which may leave a triangle with no area.
  | touches_a_corner
  // These two make triangles overlap.
  | covers_a_corner
  | not_convex

data Candidate { fit: Fit, cost: F64, ear: Ear }

fn is_better(a: Candidate, b: Candidate) -> Bool {
  (Int(a.fit), a.cost, a.ear.corner) < (Int(b.fit), b.cost, b.ear.corner)
}

// Returns the ears to clip, in order. They leave one triangle, unless every further cut would be
// between corners that is_joined says already have an edge. The corners have to be finite.
//
// There are three tries, and each is made only if the one before couldn't avoid an overlap.
// 1. The outline is taken as it is.
// 2. It's started again, blurred. Noise may have made stretches cross that should run together, as
//    32-bit floats do on a slope.
// 3. What the first try left is clipped anyway.
pub fn plan(corners: [Point], is_joined: fn(Int, Int) -> Bool) -> List<Ear> {
  var sharp = Outline(corners, :sharp)
  if sharp.clip_without_overlap(is_joined) { return sharp.clipped }

  var blurred = Outline(corners, :blurred)
  if blurred.clip_without_overlap(is_joined) { return blurred.clipped }

  sharp.clip_despite_overlap(is_joined)
  sharp.clipped
}

// What's left of the polygon. A corner that has been clipped has no ear.
type Outline {
  points: List<Point>,
  flat: List<Vec2<F64>>,
  average_side: F64,
  // A corner that's this close to a line is on it.
  noise: F64,
  tree: CornerTree,
  ears: List<Ear?>,
  clipped: List<Ear> = [],
}

fn Outline.new(corners: [Point], focus: Focus) -> Outline {
  unit = geometry.unit_for(corners)
  points = corners.map(corner => corner / unit - corners[0] / unit)

  // A polygon that has no area fits any plane equally badly.
  normal = geometry.area_vector(points).normalize() else vec3(0.0, 0.0, 1.0)
  across = normal.unit_perpendicular() else panic("the normal has a length of 1")
  up = normal.cross(across)
  flat = points.map(point => vec2(point.dot(across), point.dot(up)))

  size = corners.size
  ears = List<Ear?>.filled_by(size, corner => {
    Ear { previous: (corner + size - 1) % size, corner, next: (corner + 1) % size }
  })

  var perimeter = 0.0
  for corner, point in flat { perimeter += (flat[(corner + 1) % size] - point).length() }
  average_side = perimeter / F64(size)

  noise = match focus {
    :sharp => min(rounding_ratio, most_rounding_ratio * average_side)
    :blurred => blur_ratio * extent_of(points)
  }

  Outline { points, tree: CornerTree(flat), flat, average_side, noise, ears }
}

fn extent_of(points: [Point]) -> F64 {
  var extent = 0.0
  for point in points { extent = max(extent, point.max_abs_component()) }
  extent
}

fn Outline.ear_at(self, corner: Int) -> edit Ear {
  @ears[corner] else panic("no ear has a clipped corner")
}

fn Outline.clip(edit self, ear: Ear) {
  @ear_at(ear.previous).next = ear.next
  @ear_at(ear.next).previous = ear.previous
  @ears[ear.corner] = none
  @tree.remove(ear.corner)
  @clipped.push(ear)
}

fn Outline.is_triangle(self) -> Bool { @clipped.size + 3 == @ears.size }

fn Outline.all_corners(self) -> List<Int> { List.filled_by(@ears.size, corner => Int(corner)) }

// Clips what it can, and returns whether that leaves just a triangle that isn't upside down.
fn Outline.clip_without_overlap(edit self, is_joined: fn(Int, Int) -> Bool) -> Bool {
  _ = @clip_each(@all_corners(), Outline.is_spur, is_joined)
  @clip_repeats(repeat_ratio, is_joined)
  @clip_ears(:touches_a_corner, is_joined)
  @is_triangle() and @ears.all(left => left is not some(ear) or @turn(ear) != :right)
}

// Clips until just a triangle is left, or every cut is forbidden. The outline may cross itself only
// where noise has swapped corners that are close together, so those go first.
fn Outline.clip_despite_overlap(edit self, is_joined: fn(Int, Int) -> Bool) {
  @clip_repeats(swap_ratio, is_joined)
  @clip_ears(:not_convex, is_joined)
}

// Clips the best ear each time, until none is left that fits as well as worst.
fn Outline.clip_ears(edit self, worst: Fit, is_joined: fn(Int, Int) -> Bool) {
  if @is_triangle() { return }
  var candidates = Heap<Candidate>()
  for corner in 0..@ears.size { @offer(corner, edit candidates, is_joined) }

  while not @is_triangle() {
    Candidate { fit, cost, ear } = candidates.pop(is_better) else return
    if Int(fit) > Int(worst) { return }
    if @ears[ear.corner] != ear { continue }
    if fit is :is_retraced | :grazes_a_corner | :touches_a_corner and @overlaps(ear) {
      candidates.push(Candidate { fit: :covers_a_corner, cost, ear }, is_better)
      continue
    }

    // Clipping a corner can only change how its two neighbors fit.
    @clip(ear)
    for corner in @clip_each([ear.previous, ear.next], Outline.is_spur, is_joined) {
      @offer(corner, edit candidates, is_joined)
    }
  }
}

// Clips each waiting corner that should go, and then tries its neighbors. Returns the corners that
// it tried and didn't clip then.
fn Outline.clip_each(
  edit self,
  take waiting: List<Int>,
  should_go: fn(Outline, Ear) -> Bool,
  is_joined: fn(Int, Int) -> Bool,
) -> List<Int> {
  var passed_over = List<Int>()
  while not @is_triangle() {
    corner = waiting.pop() else break
    ear = @ears[corner] else continue
    if should_go(self, ear) and not is_joined(ear.previous, ear.next) {
      @clip(ear)
      waiting.extend([ear.previous, ear.next])
    } else {
      passed_over.push(corner)
    }
  }

  passed_over
}

// Whether the outline doubles straight back at a corner, or one of its sides there has no length.
// This is judged in space, since an outline that's all spurs has no plane of its own.
fn Outline.is_spur(self, ear: Ear) -> Bool {
  corner = @points[ear.corner]
  (back, onward) = (@points[ear.previous] - corner, @points[ear.next] - corner)
  margin = @noise * max(back.max_abs_component(), onward.max_abs_component())
  back.dot(onward) >= -margin and back.cross(onward).max_abs_component() <= margin
}

// Clips each corner that's as close to a neighbor as this fraction of an average side. The outline
// is much the same without it, and with it, there's no telling whether the two are convex.
fn Outline.clip_repeats(edit self, ratio: F64, is_joined: fn(Int, Int) -> Bool) {
  least_gap = ratio * @average_side
  _ = @clip_each(@all_corners(), (outline, ear) => {
    [a, b, c] = outline.triangle(ear)

    // A run of repeats is clipped from its ends. It may be an upright row in space, within which an
    // ear would have no area.
    min((b - a).length(), (c - b).length()) <= least_gap < (c - a).length()
  }, is_joined)
}

fn Outline.offer(
  self,
  corner: Int,
  edit candidates: Heap<Candidate>,
  is_joined: fn(Int, Int) -> Bool,
) {
  ear = @ears[corner] else return
  if is_joined(ear.previous, ear.next) { return }
  candidates.push(Candidate { fit: @fit(ear), cost: @cost(ear), ear }, is_better)
}

fn Outline.triangle(self, ear: Ear) -> [Vec2<F64>; 3] {
  [@flat[ear.previous], @flat[ear.corner], @flat[ear.next]]
}

// Where a corner is from the line that runs from start to end.
fn Outline.side_of(self, start: Int, end: Int, corner: Int) -> Side {
  (along, offset) = (@flat[end] - @flat[start], @flat[corner] - @flat[start])
  margin = @noise * max(along.max_abs_component(), offset.max_abs_component())
  leftward = along.cross(offset)
  if leftward > margin { :left } else if leftward < -margin { :right } else { :on }
}

fn Outline.turn(self, ear: Ear) -> Side { @side_of(ear.previous, ear.corner, ear.next) }

// An ear that has corners on or beside it may yet overlap. That can take long to settle, so it's
// left until the ear's turn comes, which it seldom does.
fn Outline.fit(self, ear: Ear) -> Fit {
  [a, b, c] = @triangle(ear)
  if (b - a).cross(c - b) <= 0.0 { return :not_convex }
  var worst = Fit.clean
  _ = @any_near(ear, other => {
    fit = @fit_beside(ear, other)
    if Int(fit) > Int(worst) { worst = fit }
    worst is :touches_a_corner | :covers_a_corner
  })

  worst
}

// Whether any other corner that's in a convex ear, or within a sliver of it, passes a test.
fn Outline.any_near(self, ear: Ear, passes: fn(Ear) -> Bool) -> Bool {
  [a, b, c] = @triangle(ear)
  size = (a.max(b).max(c) - a.min(b).min(c)).max_abs_component()
  @tree.any_within([a, b, c], @noise + sliver_ratio * size, corner => {
    not [ear.previous, ear.corner, ear.next].has(corner) and passes(@ear_at(corner))
  })
}

// How a convex ear fits, as far as one other corner and its two sides can tell.
fn Outline.fit_beside(self, ear: Ear, other: Ear) -> Fit {
  (first, second) = @sides_of(ear, other.corner)
  cut = @side_of(ear.next, ear.previous, other.corner)
  if first == :right or second == :right or cut == :right { return :grazes_a_corner }
  if first == :left and second == :left {
    return if cut == :left { :covers_a_corner } else { :touches_a_corner }
  }

  // A side that comes in at an end of the cut can't get out again, so its far corner will tell.
  if cut == :on { return :clean }

  // The other corner is on one or both of the ear's sides, and its own sides may lead inside.
  neighbors = [@sides_of(ear, other.previous), @sides_of(ear, other.next)]
  leads_inside = neighbors.any(sides => {
    (first == :left or sides.0 == :left) and (second == :left or sides.1 == :left)
  })

  if leads_inside { return :covers_a_corner }
  if first == :left or second == :left { return :touches_a_corner }

  // It's at the ear's corner. It retraces the ear if it comes in along the second side, and goes
  // out along the first.
  if neighbors == [(:left, :on), (:on, :left)] { :is_retraced } else { :clean }
}

// Where a corner is from each of an ear's two sides.
fn Outline.sides_of(self, ear: Ear, corner: Int) -> (Side, Side) {
  (@side_of(ear.previous, ear.corner, corner), @side_of(ear.corner, ear.next, corner))
}

// Whether a convex ear covers a corner, or is retraced between its sides and its inside. In that
// case, its corner is a bend in a corridor that has no width.
fn Outline.overlaps(self, ear: Ear) -> Bool {
  @any_near(ear, other => {
    fit = @fit_beside(ear, other)
    fit == :covers_a_corner or (fit == :is_retraced and @runs_on_left(ear, other))
  })
}

// Follows the outline forward from an ear, and backward from the one that retraces it, to see which
// way they part.
fn Outline.runs_on_left(self, ear: Ear, retracing: Ear) -> Bool {
  var from = ear.previous, at = ear.corner, ours = ear.next, theirs = retracing.previous
  for _ in 0..@ears.size {
    (our_way, their_way) = (@flat[ours] - @flat[at], @flat[theirs] - @flat[at])
    parting = @side_of(at, ours, theirs)
    if parting != :on or our_way.dot(their_way) <= 0.0 {
      (our_turn, their_turn) = (@side_of(from, at, ours), @side_of(from, at, theirs))
      return if our_turn == their_turn { parting == :left } else { Int(their_turn) > Int(our_turn) }
    }

    // Both go on to the nearer of their next corners.
    lead = their_way.length() - our_way.length()
    (from, at) = (at, if lead > 0.0 { ours } else { theirs })
    if lead >= -@noise { ours = @ear_at(ours).next }
    if lead <= @noise { theirs = @ear_at(theirs).previous }
  }

  // They never part, so the outline has no inside.
  true
}

// Short cuts come first, which keeps triangles compact. A corner that's nearly straight would make
// a sliver, so it costs more.
fn Outline.cost(self, ear: Ear) -> F64 {
  (a, b, c) = (@points[ear.previous], @points[ear.corner], @points[ear.next])
  sharpness = ((a - b).normalize_or_zero() + (c - b).normalize_or_zero()).length()
  if sharpness == 0.0 { F64.infinity() } else { (c - a).length_squared() / sharpness }
}
