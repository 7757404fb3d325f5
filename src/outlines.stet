// A polygon's outline, arranged so that a test visits only the edges that are near it.
import ./geometry { Segment, Vec }

pub type Corners = List<Vec> where it.size >= 3

pub fn edge(corners: Corners, at: Int) -> Segment { chord(corners, at, at + 1) }

fn chord(corners: Corners, first: Int, end: Int) -> Segment {
  Segment { from: corners[first], to: corners[if end == corners.size { 0 } else { end }] }
}

// The edges `first..end` of an outline, and a disc that holds them. What misses the disc misses
// them all.
type Stretch { first: Size, end: Size, center: Vec, radius: F64 }

fn Stretch.of(corners: Corners, first: Size, end: Size) -> Stretch {
  require first < corners.size, first <= end <= corners.size

  last = chord(corners, first, end).to
  var low = last, high = last
  for corner in corners[first..end] {
    low = low.min(corner)
    high = high.max(corner)
  }

  center = low.mix(high, 0.5)
  var farthest = (last - center).length()
  for corner in corners[first..end] { farthest = max(farthest, (corner - center).length()) }

  // The disc has room to spare, so that rounding can't make it miss what an edge would meet.
  Stretch { first, end, center, radius: farthest * 1.000001 + 0.001 }
}

// It may be concave, and its corners may run either way round.
//
// `stretches` is a binary tree, which is stored a level at a time. Stretch 0 is the whole outline,
// and the halves of stretch n are at 2n + 1 and 2n + 2. With 24 edges, that's:
//
//   place   0       1       2        3      4       5        6
//   edges   0..24   0..12   12..24   0..6   6..12   12..18   18..24
pub type Outline { pub readonly corners: Corners, stretches: List<Stretch> }
  claim @stretches.size > 0 and are_within(@stretches, @corners)

spec fn are_within(stretches: [Stretch], corners: Corners) -> Bool {
  every stretch in stretches {
    stretch.first < corners.size and stretch.first <= stretch.end <= corners.size
  }
}

// The shortest stretches have about this many edges.
const few_edges = 8

pub fn Outline.new(take corners: Corners) -> Outline {
  var stretches: List<Stretch> = [Stretch.of(corners, 0, corners.size)]

  // Each pass halves stretch `at` and appends both halves. The list starts with one stretch and
  // grows by two a pass, so they land at 2 * at + 1 and 2 * at + 2, where `halves` looks for them.
  for at in 0..corners.size / few_edges {
    invariant stretches.size == 2 * at + 1 and are_within(stretches, corners)

    (first, end) = (stretches[at].first, stretches[at].end)
    middle = (first + end) / 2
    stretches.append([Stretch.of(corners, first, middle), Stretch.of(corners, middle, end)])
  }

  Outline { corners, stretches }
}

// Where a stretch's halves are in `stretches`. If `Outline.new` stopped before it came to this
// stretch, their places are past the end, and it has none.
fn Outline.halves(self, stretch: Int) -> (Int, Int)? {
  if 2 * stretch + 2 < @stretches.size { (2 * stretch + 1, 2 * stretch + 2) } else { none }
}

// Whether any edge passes `test`. `disc_test` has to pass every disc that holds such an edge.
pub fn Outline.any_edge(
  self,
  disc_test: fn(Vec, F64) -> Bool,
  test: fn(Segment) -> Bool,
  stretch: Int = 0,
) -> Bool {
  require 0 <= stretch < @stretches.size
  decreases @stretches.size - stretch

  Stretch { first, end, center, radius } = @stretches[stretch]
  if not disc_test(center, radius) { return false }
  if @halves(stretch) is some((one, other)) {
    return @any_edge(disc_test, test, one) or @any_edge(disc_test, test, other)
  }

  for at in first..end {
    if test(edge(@corners, at)) { return true }
  }

  false
}

fn Outline.winding(self, point: Vec, stretch: Int = 0) -> Int {
  require 0 <= stretch < @stretches.size
  decreases @stretches.size - stretch

  Stretch { first, end, center, radius } = @stretches[stretch]

  // Seen from outside its disc, a stretch winds just as its chord does.
  if (point - center).length_squared() > radius * radius {
    return chord(@corners, first, end).winding(point)
  }

  if @halves(stretch) is some((one, other)) { return @winding(point, one) + @winding(point, other) }
  var winding = 0
  for at in first..end { winding += edge(@corners, at).winding(point) }
  winding
}

// Goes by the winding number, so that the middle of an outline that crosses itself is solid too.
pub fn Outline.encloses(self, point: Vec) -> Bool { @winding(point) != 0 }
