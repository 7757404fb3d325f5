part of mounting

// These two work from the coordinates, so they don't share the helpers that find the mounts.
spec fn squared_distance(a: Point, b: Point) -> Int {
  (b.x - a.x).units * (b.x - a.x).units + (b.y - a.y).units * (b.y - a.y).units
}

// Twice the triangle's area, which is negative if its corners run clockwise.
spec fn signed_area(a: Point, b: Point, c: Point) -> Int {
  (b.x - a.x).units * (c.y - a.y).units - (b.y - a.y).units * (c.x - a.x).units
}

// The base never has to be turned over: each bolt stays on its own side of the first two.
pub proof fn bolts_are_not_mirrored(base: Base, table: Table, mount: Mount, at: Int) {
  require base.fits(table, mount), 0 <= at < base.bolts.size

  claim signed_area(mount.holes[0], mount.holes[1], mount.holes[at])
    == signed_area(base.bolts[0], base.bolts[1], base.bolts[at])
}

// No bolt has to be forced: any two are exactly as far apart as their holes.
pub proof fn bolts_are_as_far_apart_as_their_holes(
  base: Base,
  table: Table,
  mount: Mount,
  a: Int,
  b: Int,
) {
  require base.fits(table, mount), 0 <= a < base.bolts.size, 0 <= b < base.bolts.size

  claim mount.holes[a].span_to(mount.holes[b]).length_squared()
    == base.bolts[a].span_to(base.bolts[b]).length_squared()
  claim squared_distance(mount.holes[a], mount.holes[b])
    == squared_distance(base.bolts[a], base.bolts[b])

  lead = base.bolts[0].span_to(base.bolts[1])
  turned_lead = mount.holes[0].span_to(mount.holes[1])
  span = base.bolts[a].span_to(base.bolts[b])
  image = mount.holes[a].span_to(mount.holes[b])
  turning_keeps_length(span, lead, turned_lead, image)
}

proof fn turning_keeps_length(span: Span, from: Span, to: Span, image: Span) {
  require is_turned(span, from, to, image),
    to.length_squared() == from.length_squared(),
    from.length_squared() > 0

  claim image.length_squared() == span.length_squared()

  // By Lagrange's identity, the dot and cross products fix the product of the lengths.
  prove span.length_squared() * from.length_squared()
    == from.dot(span) * from.dot(span) + from.cross(span) * from.cross(span)

  equal_factors_cancel(
    image.length_squared(),
    span.length_squared(),
    to.length_squared(),
    from.length_squared(),
  )
}

proof fn equal_factors_cancel(a: Int, b: Int, factor: Int, same: Int) {
  require factor == same, factor > 0, a * factor == b * same

  claim a == b
}

// Given its dot and cross products with (p, q), there's just one vector (x, y), and this is it.
proof fn has_one_solution(p: Int, q: Int, x: Int, y: Int, dot: Int, cross: Int) {
  require p * p + q * q > 0

  claim (p * x + q * y == dot and p * y - q * x == cross)
    == (dot * p - cross * q == x * (p * p + q * q) and dot * q + cross * p == y * (p * p + q * q))

  scale = p * p + q * q
  if dot * p - cross * q == x * scale and dot * q + cross * p == y * scale {
    // Each product is right once it's multiplied by `scale`, which then cancels.
    prove (p * x + q * y) * scale == dot * scale and (p * y - q * x) * scale == cross * scale
  }
}
