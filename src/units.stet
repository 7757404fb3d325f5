// Exact lengths and angles. Whether a bolt meets a hole or a joint is within its limits is decided
// in these, and never in floats.
import json { Json }
import ./geometry { Vec, vec }
import ./outlines { Corners }

pub type Mm = Decimal(3)
pub type Degrees = Decimal(6)

// Within 100 m, a squared distance in micrometres fits in an Int, and a millionth of a degree moves
// the tool by far less than 0.01 mm.
pub type Coordinate = Mm where -100_000 <= it <= 100_000
pub type Length = Mm where 0 < it <= 100_000
pub type Width = Mm where 0 <= it <= 100_000

pub fn nearest_mm(length: F64) -> Mm {
  Mm.from_float(length, :half_even) else panic("a length in the cell is finite")
}

pub data Point { x: Coordinate, y: Coordinate }
pub Point is Json

pub fn Point.vec(self) -> Vec { vec(F64(@x), F64(@y)) }

// A rectangle with its sides along the axes, given by any two opposite corners.
pub data Rect { from: Point, to: Point }
pub Rect is Json

pub fn Rect.corners(self) -> Corners {
  [@from.vec(), vec(F64(@to.x), F64(@from.y)), @to.vec(), vec(F64(@from.x), F64(@to.y))]
}

pub fn Rect.has(self, point: Point) -> Bool {
  claim result
    == ((@from.x <= point.x <= @to.x or @to.x <= point.x <= @from.x)
      and (@from.y <= point.y <= @to.y or @to.y <= point.y <= @from.y))

  min(@from.x, @to.x) <= point.x <= max(@from.x, @to.x)
    and min(@from.y, @to.y) <= point.y <= max(@from.y, @to.y)
}

// The way from one Point to another, in micrometres.
pub data Span { x: Micrometres, y: Micrometres }
pub type Micrometres = Int where -200_000_000 <= it <= 200_000_000

pub fn Point.span_to(self, other: Point) -> Span {
  Span { x: (other.x - @x).units, y: (other.y - @y).units }
}

pub fn Span.dot(self, other: Span) -> Int { @x * other.x + @y * other.y }
pub fn Span.cross(self, other: Span) -> Int { @x * other.y - @y * other.x }
pub fn Span.length_squared(self) -> Int { @dot(self) }
