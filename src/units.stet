// Exact lengths and angles. Whether a bolt meets a hole or a joint is within its limits is decided
// in these, and never in floats.
import json { Json }
import ./geometry { Vec, vec }

pub type Mm = Decimal(3)
pub type Degrees = Decimal(6)

// Within 100 m, a squared distance in micrometres fits in an Int, and a millionth of a degree moves
// the tool by far less than 0.01 mm.
pub type Coordinate = Mm where -100_000 <= it <= 100_000
pub type Length = Mm where 0 < it <= 100_000
pub type Width = Mm where 0 <= it <= 100_000

pub data Point { x: Coordinate, y: Coordinate }
pub Point is Json

pub fn Point.vec(self) -> Vec { vec(F64(@x), F64(@y)) }
