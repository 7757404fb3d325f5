// The arm's base, and every way to bolt it to the table.
import json { Json }
import ./geometry { Frame, Shape, bearing, direction, vec }
import ./tables { Table }
import ./units { Micrometres, Point, Rect, Span }

pub type Bolts = List<Point> where it.size >= 2, "needs at least two bolts"

// The base is measured from the shoulder's axis, with x pointing to where the shoulder reads 0.
pub data Base { plate: Rect, bolts: Bolts }
  where plate.has(Point { x: 0, y: 0 }), "has a plate that doesn't cover the shoulder's axis",
    bolts[0] != bolts[1] and Set.of(bolts).size == bolts.size, "has two bolts in one place"

pub Base is Json

// Where each of the base's bolts is on the table.
pub data Mount { holes: Bolts }

pub fn Base.frame(self, mount: Mount) -> Frame {
  on_base = @bolts[0].span_to(@bolts[1])
  on_table = mount.holes[0].span_to(mount.holes[1])
  heading = bearing(vec(F64(on_base.dot(on_table)), F64(on_base.cross(on_table))))
  Frame { origin: mount.holes[0].vec() - @bolts[0].vec().rotate(direction(heading)), heading }
}

pub fn Base.footprint(self, frame: Frame) -> Shape {
  :polygon(@plate.corners().map(corner => frame.place(corner)))
}

// Turns `span` by the angle between `from` and `to`, which are equally long. Returns none unless
// that comes to whole micrometres, since no two holes could be that far apart.
fn turned(span: Span, from: Span, to: Span) -> Span? {
  along = i128(from.dot(span))
  aside = i128(from.cross(span))
  scale = i128(from.dot(from))
  x = along * to.x - aside * to.y
  y = along * to.y + aside * to.x
  if x % scale != 0 or y % scale != 0 { return none }
  Span { x: try Micrometres.of(x / scale), y: try Micrometres.of(y / scale) }
}

// Puts the first bolt in the hole `first`, and the second one `lead` away from it. Returns none if
// any bolt then misses a hole.
fn Base.mount_at(self, table: Table, first: Point, lead: Span) -> Mount? {
  var holes = List<Point>()
  for bolt in @bolts {
    span = try turned(@bolts[0].span_to(bolt), @bolts[0].span_to(@bolts[1]), lead)
    holes.push(try table.hole_past(first, span))
  }

  Mount { holes }
}

// Every position and heading at which all of the bolts meet holes.
pub fn Base.mounts(self, table: Table) -> List<Mount> {
  holes = table.holes()
  table.spans_as_long_as(@bolts[0].span_to(@bolts[1]))
    .flat_map(lead => holes.filter_map(first => @mount_at(table, first, lead)))
}
