// Solid shapes, and whether a bar, a disc or another shape touches one. A bar is a segment that's
// `padding` thick all round, as a link is.
//
// `gap_to` measures every edge. The tests for a touch skip the edges that are far off, and
// shapes.tests holds them to it.
import ./geometry { Segment, Vec, is_touching, vec }
import ./outlines { Outline, edge }

// A solid shape.
pub type Shape = disc(center: Vec, radius: F64) | polygon(Outline)

// The shortest distance to the segment, which is 0 if any of it is inside the shape. This
// measures every edge, so use `touches_bar` where a yes or a no will do.
pub fn Shape.gap_to(self, segment: Segment) -> F64 {
  match self {
    :disc(center, radius) => max(segment.distance_to(center) - radius, 0.0)
    :polygon(outline) => {
      if outline.encloses(segment.from) { return 0.0 }
      corners = outline.corners
      var gap = F64.infinity()
      for at in 0..corners.size { gap = min(gap, edge(corners, at).gap_to(segment)) }
      gap
    }
  }
}

pub fn Shape.gap_to_point(self, point: Vec) -> F64 { @gap_to(Segment { from: point, to: point }) }

// A disc counts as one corner, at its center, that's rounded by this much.
pub fn Shape.corner_radius(self) -> F64 {
  match self {
    :disc(_, radius) => radius
    :polygon(_) => 0.0
  }
}

// Whether a bar that's at least partly outside the shape touches it. This tests only a polygon's
// edges, so it's quicker than `touches_bar`, but it misses a bar that's wholly inside one.
pub fn Shape.touches_bar_from_outside(self, bar: Segment, padding: F64) -> Bool {
  match self {
    :disc(center, radius) => is_touching(bar.distance_to(center) - radius - padding)
    :polygon(outline) => outline.any_edge(
      (center, radius) => is_touching(bar.distance_to(center) - radius - padding),
      side => side.touches(bar, padding),
    )
  }
}

// Whether a bar touches the shape, which it also does if it's wholly inside.
pub fn Shape.touches_bar(self, bar: Segment, padding: F64) -> Bool {
  (self is :polygon(outline) and outline.encloses(bar.from))
    or @touches_bar_from_outside(bar, padding)
}

pub fn Shape.touches_disc(self, center: Vec, radius: F64) -> Bool {
  @touches_bar(Segment { from: center, to: center }, radius)
}

// Whether a bar that starts clear of the shape touches it on its way from `start` to `end`. They
// would first meet at an end of the bar, or at a corner of the shape. This takes each end's path to
// be straight, and each corner's too, as it's seen from the bar.
pub fn Shape.meets_moving_bar(self, start: Segment, end: Segment, padding: F64) -> Bool {
  if @touches_bar_from_outside(Segment { from: start.to, to: end.to }, padding) { return true }
  if @touches_bar_from_outside(Segment { from: start.from, to: end.from }, padding) { return true }
  match self {
    :disc(center, radius) => start.touches(seen_from_bar(start, end, center), padding + radius)
    :polygon(outline) => outline.any_edge(
      (center, radius) => start.touches(seen_from_bar(start, end, center), padding + radius),
      side => start.touches(seen_from_bar(start, end, side.from), padding),
    )
  }
}

// Holds the bar still at `start`, and moves the corner instead.
fn seen_from_bar(start: Segment, end: Segment, corner: Vec) -> Segment {
  (before, after) = (start.to - start.from, end.to - end.from)
  turn_back = vec(after.dot(before), after.cross(before)) / after.length_squared()
  Segment { from: corner, to: start.from + (corner - end.from).rotate(turn_back) }
}

pub fn Shape.touches(self, other: Shape) -> Bool {
  match (self, other) {
    (:disc(center, radius), _) => other.touches_disc(center, radius)
    (_, :disc(center, radius)) => @touches_disc(center, radius)
    (:polygon(outline), :polygon(other_outline)) => {
      for at in 0..outline.corners.size {
        if other.touches_bar(edge(outline.corners, at), 0) { return true }
      }

      outline.encloses(other_outline.corners[0])
    }
  }
}
