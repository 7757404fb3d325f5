// Plane geometry in floats. Lengths are in millimetres, and y points away from the table's front.
import vectors

pub type Vec = vectors.Vec2<F64>

// Lengths are given to a micrometre, so anything nearer than that counts as touching. A gap is
// taken to the nearest tenth of one, so that rounding errors decide neither an exact graze nor an
// exact micrometre. That covers the rounding of the joints' angles too, for an arm of up to 2.8 m.
const touching_gap = 0.00095

pub fn is_touching(gap: F64) -> Bool { not gap >= touching_gap }

pub fn vec(x: F64, y: F64) -> Vec { vectors.vec2(x, y) }

// The unit vector at this angle, counterclockwise from the x axis.
pub fn direction(degrees: F64) -> Vec {
  vec(degrees.to_radians().cos(), degrees.to_radians().sin())
}

// The angle of `v` in degrees, from -180 to 180.
pub fn bearing(v: Vec) -> F64 { v.y.atan2(v.x).to_degrees() }

// A position and a heading, in degrees counterclockwise from the x axis.
pub data Frame { origin: Vec, heading: F64 }

// Finds a point that's given as so far ahead of the origin (x) and so far to its left (y).
pub fn Frame.place(self, local: Vec) -> Vec { @origin + local.rotate(direction(@heading)) }

pub data Segment { from: Vec, to: Vec }

pub fn Segment.distance_to(self, point: Vec) -> F64 {
  span = @to - @from
  along = (point - @from).dot(span)
  if along <= 0.0 { return (point - @from).length() }
  if along >= span.length_squared() { return (point - @to).length() }
  span.cross(point - @from).abs() / span.length()
}

// Whether the ends of `other` are on opposite sides of this segment's line. An end that's all but
// on the line is on neither side, or rounding could make two far parts of one line seem to cross.
fn Segment.separates(self, other: Segment) -> Bool {
  span = @to - @from
  first = span.cross(other.from - @from)
  second = span.cross(other.to - @from)
  slack = 1e-6 * span.max_abs_component()
  min(first, second) < -slack and max(first, second) > slack
}

fn Segment.gap_to(self, other: Segment) -> F64 {
  if @separates(other) and other.separates(self) { return 0.0 }
  min(
    min(@distance_to(other.from), @distance_to(other.to)),
    min(other.distance_to(@from), other.distance_to(@to)),
  )
}

pub type Corners = List<Vec> where it.size >= 3

fn edge(corners: Corners, at: Int) -> Segment { chord(corners, at, at + 1) }

fn chord(corners: Corners, first: Int, end: Int) -> Segment {
  Segment { from: corners[first], to: corners[if end == corners.size { 0 } else { end }] }
}

// The edges `first..end` of an outline, and a disc that holds them. What misses the disc misses
// them all.
type Stretch { first: Size, end: Size, center: Vec, radius: F64 }

fn Stretch.of(corners: Corners, first: Size, end: Size) -> Stretch {
  require first < corners.size, first <= end <= corners.size

  last = chord(corners, first, end).to
  var low = last, high = last
  for corner in corners[first..end] {
    low = low.min(corner)
    high = high.max(corner)
  }

  center = low.mix(high, 0.5)
  var farthest = (last - center).length()
  for corner in corners[first..end] { farthest = max(farthest, (corner - center).length()) }

  // The disc has room to spare, so that rounding can't make it miss what an edge would meet.
  Stretch { first, end, center, radius: farthest * 1.000001 + 0.001 }
}

// It may be concave, and its corners may run either way round. Its first stretch is the whole of
// it, and the rest halve that again and again, so that a test visits only the edges near it.
pub type Outline { pub readonly corners: Corners, stretches: List<Stretch> }
  claim @stretches.size > 0 and are_within(@stretches, @corners)

spec fn are_within(stretches: [Stretch], corners: Corners) -> Bool {
  every stretch in stretches {
    stretch.first < corners.size and stretch.first <= stretch.end <= corners.size
  }
}

// The shortest stretches have about this many edges.
const few_edges = 8

pub fn Outline.new(take corners: Corners) -> Outline {
  var stretches: List<Stretch> = [Stretch.of(corners, 0, corners.size)]
  for at in 0..corners.size / few_edges {
    invariant stretches.size == 2 * at + 1 and are_within(stretches, corners)

    (first, end) = (stretches[at].first, stretches[at].end)
    middle = (first + end) / 2
    stretches.append([Stretch.of(corners, first, middle), Stretch.of(corners, middle, end)])
  }

  Outline { corners, stretches }
}

// Where a stretch's halves are in `stretches`, if it has any.
fn Outline.halves(self, stretch: Int) -> (Int, Int)? {
  if 2 * stretch + 2 < @stretches.size { (2 * stretch + 1, 2 * stretch + 2) } else { none }
}

// Whether any edge passes `test`. `disc_test` has to pass every disc that holds such an edge.
fn Outline.any_edge(
  self,
  disc_test: fn(Vec, F64) -> Bool,
  test: fn(Segment) -> Bool,
  stretch: Int = 0,
) -> Bool {
  require 0 <= stretch < @stretches.size
  decreases @stretches.size - stretch

  Stretch { first, end, center, radius } = @stretches[stretch]
  if not disc_test(center, radius) { return false }
  if @halves(stretch) is some((one, other)) {
    return @any_edge(disc_test, test, one) or @any_edge(disc_test, test, other)
  }

  for at in first..end {
    if test(edge(@corners, at)) { return true }
  }

  false
}

// 1 if it rises past the point's right, and -1 if it falls past it.
fn Segment.winding(self, point: Vec) -> Int {
  side = (@to - @from).cross(point - @from)
  Int(@from.y <= point.y < @to.y and side > 0.0) - Int(@to.y <= point.y < @from.y and side < 0.0)
}

fn Outline.winding(self, point: Vec, stretch: Int = 0) -> Int {
  require 0 <= stretch < @stretches.size
  decreases @stretches.size - stretch

  Stretch { first, end, center, radius } = @stretches[stretch]

  // Seen from outside its disc, a stretch winds just as its chord does.
  if (point - center).length_squared() > radius * radius {
    return chord(@corners, first, end).winding(point)
  }

  if @halves(stretch) is some((one, other)) { return @winding(point, one) + @winding(point, other) }
  var winding = 0
  for at in first..end { winding += edge(@corners, at).winding(point) }
  winding
}

// Goes by the winding number, so that the middle of an outline that crosses itself is solid too.
pub fn Outline.encloses(self, point: Vec) -> Bool { @winding(point) != 0 }

// A solid shape.
pub type Shape = disc(center: Vec, radius: F64) | polygon(Outline)

// The shortest distance to the segment, which is 0 if any of it is inside the shape. This
// measures every edge, so use `touches_bar` where a yes or a no will do.
pub fn Shape.gap_to(self, segment: Segment) -> F64 {
  match self {
    :disc(center, radius) => max(segment.distance_to(center) - radius, 0.0)
    :polygon(outline) => {
      if outline.encloses(segment.from) { return 0.0 }
      corners = outline.corners
      var gap = F64.infinity()
      for at in 0..corners.size { gap = min(gap, edge(corners, at).gap_to(segment)) }
      gap
    }
  }
}

pub fn Shape.gap_to_point(self, point: Vec) -> F64 { @gap_to(Segment { from: point, to: point }) }

// A disc counts as one corner, at its center, that's rounded by this much.
pub fn Shape.corner_radius(self) -> F64 {
  match self {
    :disc(_, radius) => radius
    :polygon(_) => 0.0
  }
}

// Whether they'd touch if one were `padding` thicker all round. Most pairs are far apart, and
// their bounds show that much more quickly than their gap does.
fn Segment.is_near(self, other: Segment, padding: F64) -> Bool {
  ahead = other.from.min(other.to) - @from.max(@to)
  behind = @from.min(@to) - other.from.max(other.to)
  far = padding + touching_gap
  if ahead.x > far or ahead.y > far or behind.x > far or behind.y > far { return false }
  is_touching(@gap_to(other) - padding)
}

// Whether a bar that's this thick all round touches the shape. It mustn't be wholly inside it.
pub fn Shape.meets_bar(self, bar: Segment, padding: F64) -> Bool {
  match self {
    :disc(center, radius) => is_touching(bar.distance_to(center) - radius - padding)
    :polygon(outline) => outline.any_edge(
      (center, radius) => is_touching(bar.distance_to(center) - radius - padding),
      side => side.is_near(bar, padding),
    )
  }
}

// The same, for a bar that may be anywhere.
pub fn Shape.touches_bar(self, bar: Segment, padding: F64) -> Bool {
  (self is :polygon(outline) and outline.encloses(bar.from)) or @meets_bar(bar, padding)
}

pub fn Shape.touches_disc(self, center: Vec, radius: F64) -> Bool {
  @touches_bar(Segment { from: center, to: center }, radius)
}

// Whether a bar that starts clear of the shape touches it on its way from `start` to `end`. They
// would first meet at an end of the bar, or at a corner of the shape. This takes each end's path to
// be straight, and each corner's too, as it's seen from the bar.
pub fn Shape.meets_moving_bar(self, start: Segment, end: Segment, padding: F64) -> Bool {
  if @meets_bar(Segment { from: start.to, to: end.to }, padding) { return true }
  if @meets_bar(Segment { from: start.from, to: end.from }, padding) { return true }
  match self {
    :disc(center, radius) => start.is_near(seen_from_bar(start, end, center), padding + radius)
    :polygon(outline) => outline.any_edge(
      (center, radius) => start.is_near(seen_from_bar(start, end, center), padding + radius),
      side => start.is_near(seen_from_bar(start, end, side.from), padding),
    )
  }
}

// Holds the bar still at `start`, and moves the corner instead.
fn seen_from_bar(start: Segment, end: Segment, corner: Vec) -> Segment {
  (before, after) = (start.to - start.from, end.to - end.from)
  turn_back = vec(after.dot(before), after.cross(before)) / after.length_squared()
  Segment { from: corner, to: start.from + (corner - end.from).rotate(turn_back) }
}

pub fn Shape.touches(self, other: Shape) -> Bool {
  match (self, other) {
    (:disc(center, radius), _) => other.touches_disc(center, radius)
    (_, :disc(center, radius)) => @touches_disc(center, radius)
    (:polygon(outline), :polygon(other_outline)) => {
      for at in 0..outline.corners.size {
        if other.touches_bar(edge(outline.corners, at), 0) { return true }
      }

      outline.encloses(other_outline.corners[0])
    }
  }
}
