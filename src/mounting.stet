// The arm's base, and every way to bolt it to the table.
part proofs/mounting

import json { Json }
import ./geometry { Frame, bearing, direction, vec }
import ./outlines { Outline }
import ./shapes { Shape }
import ./tables { Table }
import ./units { Micrometres, Point, Rect, Span }

pub type Bolts = List<Point> where it.size >= 2, "needs at least two bolts"

// The base is measured from the shoulder's axis, with x pointing to where the shoulder reads 0.
pub data Base { plate: Rect, bolts: Bolts }
  where plate.has(Point { x: 0, y: 0 }), "has a plate that doesn't cover the shoulder's axis",
    bolts[0] != bolts[1] and Set.of(bolts).size == bolts.size, "has two bolts in one place"

pub Base is Json

// Where each of the base's bolts is on the table.
pub data Mount { holes: Bolts }

pub fn Base.frame(self, mount: Mount) -> Frame {
  on_base = @bolts[0].span_to(@bolts[1])
  on_table = mount.holes[0].span_to(mount.holes[1])
  heading = bearing(vec(F64(on_base.dot(on_table)), F64(on_base.cross(on_table))))
  Frame { origin: mount.holes[0].vec() - @bolts[0].vec().rotate(direction(heading)), heading }
}

pub fn Base.footprint(self, frame: Frame) -> Shape {
  :polygon(Outline(@plate.corners().map(corner => frame.place(corner))))
}

// The room that a bolt takes up, which is as wide as its hole.
pub fn bolt_footprint(table: Table, hole: Point) -> Shape {
  :disc(hole.vec(), F64(table.hole_diameter) / 2.0)
}

// Whether `image` lies beside `to` just as `span` lies beside `from`: as far along it, and as far
// to its left.
spec fn is_turned(span: Span, from: Span, to: Span, image: Span) -> Bool {
  to.dot(image) == from.dot(span) and to.cross(image) == from.cross(span)
}

// The spec's rule: each bolt is on a hole, and the pattern isn't stretched or mirrored.
pub spec fn Base.fits(self, table: Table, mount: Mount) -> Bool {
  holes = mount.holes
  holes.size == @bolts.size and every at in 0..holes.size {
    table.has_hole(holes[at])
      and is_turned(
        @bolts[0].span_to(@bolts[at]),
        @bolts[0].span_to(@bolts[1]),
        holes[0].span_to(holes[1]),
        holes[0].span_to(holes[at]),
      )
  }
}

fn exact_quotient(dividend: i128, divisor: i128) -> Micrometres? {
  require divisor > 0

  claim if result is some(quotient) { dividend == quotient * divisor }
  claim every quotient: Micrometres {
    if dividend == quotient * divisor { result == quotient }
  }

  if dividend % divisor == 0 { Micrometres.of(dividend / divisor) } else { none }
}

// Turns `span` by the angle between `from` and `to`, which are equally long. Returns none unless
// that comes to whole micrometres, since no two holes could be that far apart.
fn turned(span: Span, from: Span, to: Span) -> Span? {
  require to.length_squared() == from.length_squared(), from.length_squared() > 0

  claim if result is some(image) { is_turned(span, from, to, image) }
  claim every image: Span {
    if is_turned(span, from, to, image) { result == image }
  }

  along = i128(from.dot(span))
  aside = i128(from.cross(span))
  scale = i128(from.length_squared())
  x = along * to.x - aside * to.y
  y = along * to.y + aside * to.x
  prove every image: Span {
    is_turned(span, from, to, image) == (x == image.x * scale and y == image.y * scale)
  } by {
    has_one_solution(to.x, to.y, image.x, image.y, from.dot(span), from.cross(span))
  }

  Span { x: try exact_quotient(x, scale), y: try exact_quotient(y, scale) }
}

// Puts the first bolt in the hole `first`, and the second one `lead` away from it. Returns none if
// any bolt then misses a hole.
fn Base.mount_at(self, table: Table, first: Point, lead: Span) -> Mount? {
  claim if result is some(mount) { @fits(table, mount) }
  claim every mount: Mount {
    if @fits(table, mount) and mount.holes[0] == first and first.span_to(mount.holes[1]) == lead {
      result == mount
    }
  }

  var holes = List<Point>()
  for at, bolt in @bolts {
    invariant if at > 0 {
      lead.length_squared() == @bolts[0].span_to(@bolts[1]).length_squared()
    }

    invariant holes.size == at and every done in 0..at {
      table.has_hole(holes[done])
        and is_turned(
          @bolts[0].span_to(@bolts[done]),
          @bolts[0].span_to(@bolts[1]),
          lead,
          first.span_to(holes[done]),
        )
    }

    span = try turned(@bolts[0].span_to(bolt), @bolts[0].span_to(@bolts[1]), lead)
    holes.push(try table.hole_past(first, span))
  }

  prove holes[0] == first and first.span_to(holes[1]) == lead
  Mount { holes }
}

// The mounts at one heading, with the first bolt in any of `holes`.
fn Base.mounts_along(self, table: Table, holes: [Point], lead: Span) -> List<Mount> {
  claim every mount in result { @fits(table, mount) }
  claim every mount: Mount {
    first = mount.holes[0]
    if @fits(table, mount) and holes.has(first) and first.span_to(mount.holes[1]) == lead {
      result.has(mount)
    }
  }

  holes.filter_map(first => @mount_at(table, first, lead))
}

// Every position and heading at which all of the bolts meet holes.
pub fn Base.mounts(self, table: Table) -> List<Mount> {
  claim every mount in result { @fits(table, mount) }
  claim every mount: Mount {
    if @fits(table, mount) { result.has(mount) }
  }

  holes = table.holes()
  leads = table.spans_as_long_as(@bolts[0].span_to(@bolts[1]))
  prove every mount: Mount {
    if @fits(table, mount) {
      holes.has(mount.holes[0]) and leads.has(mount.holes[0].span_to(mount.holes[1]))
    }
  }

  leads.flat_map(lead => @mounts_along(table, holes, lead))
}
