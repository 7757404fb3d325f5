// Vectors, frames and segments, in floats. Lengths are in millimetres, and y points away from the
// table's front.
import vectors

pub type Vec = vectors.Vec2<F64>

// Lengths are given to a micrometre, so anything nearer than that counts as touching. A gap is
// taken to the nearest tenth of one, so that rounding errors decide neither an exact graze nor an
// exact micrometre. That covers the rounding of the joints' angles too, for an arm of up to 2.8 m.
const touching_gap = 0.00095

pub fn is_touching(gap: F64) -> Bool { not gap >= touching_gap }

pub fn vec(x: F64, y: F64) -> Vec { vectors.vec2(x, y) }

// The unit vector at this angle, counterclockwise from the x axis.
pub fn direction(degrees: F64) -> Vec {
  vec(degrees.to_radians().cos(), degrees.to_radians().sin())
}

// The angle of `v` in degrees, from -180 to 180.
pub fn bearing(v: Vec) -> F64 { v.y.atan2(v.x).to_degrees() }

// A position and a heading, in degrees counterclockwise from the x axis.
pub data Frame { origin: Vec, heading: F64 }

// Finds a point that's given as so far ahead of the origin (x) and so far to its left (y).
pub fn Frame.place(self, local: Vec) -> Vec { @origin + local.rotate(direction(@heading)) }

pub data Segment { from: Vec, to: Vec }

pub fn Segment.distance_to(self, point: Vec) -> F64 {
  span = @to - @from
  along = (point - @from).dot(span)
  if along <= 0.0 { return (point - @from).length() }
  if along >= span.length_squared() { return (point - @to).length() }
  span.cross(point - @from).abs() / span.length()
}

// Whether the ends of `other` are on opposite sides of this segment's line. An end that's all but
// on the line is on neither side, or rounding could make two far parts of one line seem to cross.
fn Segment.separates(self, other: Segment) -> Bool {
  span = @to - @from
  first = span.cross(other.from - @from)
  second = span.cross(other.to - @from)
  slack = 1e-6 * span.max_abs_component()
  min(first, second) < -slack and max(first, second) > slack
}

pub fn Segment.gap_to(self, other: Segment) -> F64 {
  if @separates(other) and other.separates(self) { return 0.0 }
  min(
    min(@distance_to(other.from), @distance_to(other.to)),
    min(other.distance_to(@from), other.distance_to(@to)),
  )
}

// 1 if it rises past the point's right, and -1 if it falls past it.
pub fn Segment.winding(self, point: Vec) -> Int {
  side = (@to - @from).cross(point - @from)
  Int(@from.y <= point.y < @to.y and side > 0.0) - Int(@to.y <= point.y < @from.y and side < 0.0)
}

// Whether they'd touch if one were `padding` thicker all round. Most pairs are far apart, and
// their bounds show that much more quickly than their gap does.
pub fn Segment.touches(self, other: Segment, padding: F64) -> Bool {
  ahead = other.from.min(other.to) - @from.max(@to)
  behind = @from.min(@to) - other.from.max(other.to)
  far = padding + touching_gap
  if ahead.x > far or ahead.y > far or behind.x > far or behind.y > far { return false }
  is_touching(@gap_to(other) - padding)
}
