// Plane geometry in floats. Lengths are in millimetres, and y points away from the table's front.
import vectors

pub type Vec = vectors.Vec2<F64>

// Lengths are given to a micrometre, so anything nearer than that counts as touching. A gap is
// taken to the nearest tenth of one, so that rounding errors decide neither an exact graze nor an
// exact micrometre. That covers the rounding of the joints' angles too, for an arm of up to 2.8 m.
const touching_gap = 0.00095

pub fn is_touching(gap: F64) -> Bool { not gap >= touching_gap }

pub fn vec(x: F64, y: F64) -> Vec { vectors.vec2(x, y) }

// The unit vector at this angle, counterclockwise from the x axis.
pub fn direction(degrees: F64) -> Vec {
  vec(degrees.to_radians().cos(), degrees.to_radians().sin())
}

// The angle of `v` in degrees, from -180 to 180.
pub fn bearing(v: Vec) -> F64 { v.y.atan2(v.x).to_degrees() }

// A position and a heading, in degrees counterclockwise from the x axis.
pub data Frame { origin: Vec, heading: F64 }

// Finds a point that's given as so far ahead of the origin (x) and so far to its left (y).
pub fn Frame.place(self, local: Vec) -> Vec { @origin + local.rotate(direction(@heading)) }

pub data Segment { from: Vec, to: Vec }

pub fn Segment.distance_to(self, point: Vec) -> F64 {
  span = @to - @from
  along = (point - @from).dot(span)
  if along <= 0.0 { return (point - @from).length() }
  if along >= span.length_squared() { return (point - @to).length() }
  span.cross(point - @from).abs() / span.length()
}

// Whether the ends of `other` are on opposite sides of this segment's line. An end that's all but
// on the line is on neither side, or rounding could make two far parts of one line seem to cross.
fn Segment.separates(self, other: Segment) -> Bool {
  span = @to - @from
  first = span.cross(other.from - @from)
  second = span.cross(other.to - @from)
  slack = 1e-6 * span.max_abs_component()
  min(first, second) < -slack and max(first, second) > slack
}

fn Segment.gap_to(self, other: Segment) -> F64 {
  if @separates(other) and other.separates(self) { return 0.0 }
  min(
    min(@distance_to(other.from), @distance_to(other.to)),
    min(other.distance_to(@from), other.distance_to(@to)),
  )
}

pub type Corners = List<Vec> where it.size >= 3

// A solid shape. A polygon may be concave, and its corners may run either way round.
pub type Shape = disc(center: Vec, radius: F64) | polygon(Corners)

fn edge(corners: Corners, at: Int) -> Segment {
  Segment { from: corners[at], to: corners[if at + 1 == corners.size { 0 } else { at + 1 }] }
}

// Goes by the winding number, so that the middle of an outline that crosses itself is solid too.
pub fn encloses(corners: Corners, point: Vec) -> Bool {
  var winding = 0
  for at in 0..corners.size {
    Segment { from, to } = edge(corners, at)
    side = (to - from).cross(point - from)
    if from.y <= point.y < to.y and side > 0.0 { winding += 1 }
    if to.y <= point.y < from.y and side < 0.0 { winding -= 1 }
  }

  winding != 0
}

// The shortest distance to the segment, which is 0 if any of it is inside the shape.
pub fn Shape.gap_to(self, segment: Segment) -> F64 {
  match self {
    :disc(center, radius) => max(segment.distance_to(center) - radius, 0.0)
    :polygon(corners) => {
      if encloses(corners, segment.from) { return 0.0 }
      var gap = F64.infinity()
      for at in 0..corners.size { gap = min(gap, edge(corners, at).gap_to(segment)) }
      gap
    }
  }
}

pub fn Shape.gap_to_point(self, point: Vec) -> F64 { @gap_to(Segment { from: point, to: point }) }

// A disc counts as one corner, at its center, that's rounded by this much.
pub fn Shape.corner_radius(self) -> F64 {
  match self {
    :disc(_, radius) => radius
    :polygon(_) => 0.0
  }
}

// Whether they'd touch if one were `padding` thicker all round. Most pairs are far apart, and
// their bounds show that much more quickly than their gap does.
fn Segment.is_near(self, other: Segment, padding: F64) -> Bool {
  ahead = other.from.min(other.to) - @from.max(@to)
  behind = @from.min(@to) - other.from.max(other.to)
  far = padding + touching_gap
  if ahead.x > far or ahead.y > far or behind.x > far or behind.y > far { return false }
  is_touching(@gap_to(other) - padding)
}

// Whether a bar that's this thick all round touches the shape. It mustn't be wholly inside it.
pub fn Shape.meets_bar(self, bar: Segment, padding: F64) -> Bool {
  match self {
    :disc(center, radius) => is_touching(bar.distance_to(center) - radius - padding)
    :polygon(corners) => {
      for at in 0..corners.size {
        if edge(corners, at).is_near(bar, padding) { return true }
      }

      false
    }
  }
}

// The same, for a bar that starts clear of the shape and moves from `start` to `end`. They would
// first meet at an end of the bar, or at a corner of the shape. This takes each end's path to be
// straight, and each corner's too, as it's seen from the bar.
pub fn Shape.meets_moving_bar(self, start: Segment, end: Segment, padding: F64) -> Bool {
  if @meets_bar(Segment { from: start.to, to: end.to }, padding) { return true }
  if @meets_bar(Segment { from: start.from, to: end.from }, padding) { return true }
  match self {
    :disc(center, radius) => start.is_near(seen_from_bar(start, end, center), padding + radius)
    :polygon(corners) =>
      corners.any(corner => start.is_near(seen_from_bar(start, end, corner), padding))
  }
}

// Holds the bar still at `start`, and moves the corner instead.
fn seen_from_bar(start: Segment, end: Segment, corner: Vec) -> Segment {
  (before, after) = (start.to - start.from, end.to - end.from)
  turn_back = vec(after.dot(before), after.cross(before)) / after.length_squared()
  Segment { from: corner, to: start.from + (corner - end.from).rotate(turn_back) }
}

pub fn Shape.touches(self, other: Shape) -> Bool {
  match (self, other) {
    (:disc(center, radius), _) => is_touching(other.gap_to_point(center) - radius)
    (_, :disc(center, radius)) => is_touching(@gap_to_point(center) - radius)
    (:polygon(corners), :polygon(others)) => {
      for at in 0..corners.size {
        if is_touching(other.gap_to(edge(corners, at))) { return true }
      }

      encloses(corners, others[0])
    }
  }
}
