// Finds a place for each name, where it covers no other. All points here are on the paper.
import markup
import unicode
import ../geometry { Segment, Vec, direction, vec }
import ../outlines { Outline }
import ../shapes { Shape }
import ./svg
import ./view { Bounds }

// The outline of an obstacle or a gripper. A name may be inside it or outside it, but keeps off it.
pub type Rim { pub readonly shape: Shape, pub readonly bounds: Bounds }

pub fn Rim.of(take shape: Shape) -> Rim { Rim { bounds: Bounds.of(shape), shape } }

pub fn Rim.crosses(self, box: Bounds) -> Bool {
  if not @bounds.overlaps(box) { return false }
  corners = box.corners()
  match @shape {
    :disc(center, radius) => (box.nearest_to(center) - center).length() < radius
      and corners.any(corner => (corner - center).length() > radius)
    :polygon(outline) => {
      sides = List.filled_by(4, at => Segment { from: corners[at], to: corners[(at + 1) % 4] })
      box.has(outline.corners[0]) or sides.any(side => @shape.touches_bar_from_outside(side, 0))
    }
  }
}

pub data Labels { area: Bounds, taken: List<Bounds>, rims: List<Rim> = [] }

fn Labels.is_on_rim(self, box: Bounds) -> Bool { @rims.any(rim => rim.crosses(box)) }

fn Labels.is_free(self, box: Bounds) -> Bool {
  @area.has(box.low) and @area.has(box.high) and not @taken.any(other => other.overlaps(box))
}

fn box_beside(anchor: Vec, toward: Vec, distance: F64, size: Vec) -> Bounds {
  Bounds.centered(anchor + toward * distance + toward / toward.max_abs_component() * size / 2, size)
}

// Places all round the anchor, from the nearest out, and from the `preferred` bearing to either
// side. `fineness` divides the steps between them.
fn places(anchor: Vec, preferred: F64, size: Vec, fineness: Int) -> List<Bounds> {
  // These go 0, 1, -1, 2, -2 and so on.
  steps = List.filled_by(8 * fineness, at => if at % 2 == 1 { (at + 1) / 2 } else { -at / 2 })
  bearings = steps.map(step => direction(preferred + 45.0 * F64(step) / F64(fineness)))
  distances = List.filled_by(6 * fineness + 1, at => 6.0 + 6.0 * F64(at) / F64(fineness))
  distances.flat_map(distance => bearings.map(toward => box_beside(anchor, toward, distance, size)))
}

// A tag keeps half a millimetre from a rim.
fn with_margin(box: Bounds) -> Bounds { Bounds.centered(box.center(), box.extent() + vec(1, 1)) }

fn Labels.is_clear(self, box: Bounds) -> Bool { @is_free(box) and not @is_on_rim(with_margin(box)) }

// Only what could be in the way of a tag in this region, which makes a search there quicker.
fn Labels.around(self, region: Bounds) -> Labels {
  Labels {
    area: @area,
    taken: @taken.filter(box => box.overlaps(region)),
    rims: @rims.filter(rim => rim.bounds.overlaps(with_margin(region))),
  }
}

// A free place near the anchor. It's on a rim only if a finer search finds no other.
fn Labels.place(self, anchor: Vec, preferred: F64, size: Vec) -> Bounds? {
  usual = places(anchor, preferred, size, 1)
  nearest = try usual.first_where(box => @is_free(box))
  if usual.first_where(box => @is_clear(box)) is some(box) { return box }
  finer = places(anchor, preferred, size, 3)
  nearby = @around(Bounds.around(finer.map(box => box.low) + finer.map(box => box.high)))
  finer.first_where(box => nearby.is_clear(box)) else nearest
}

// Letters the name on its anchor if `fits` accepts that, and otherwise beside it, with a leader.
// In a crowd with no place free, the name is left out, since it would hide others.
pub fn Labels.draw(
  edit self,
  edit out: List<Html>,
  class: Str,
  name: Str,
  anchor: Vec,
  preferred: F64,
  fits: fn(Bounds) -> Bool,
) {
  words = unicode.truncate(name, 28)
  size = vec(svg.text_width(words) + 1.5, svg.font_size + 1.5)
  var box = Bounds.centered(anchor, size)
  if not (fits(box) and @is_free(box)) or @is_on_rim(box) {
    box = @place(anchor, preferred, size) else return
    out.append([
      svg.line("leader", [anchor, box.nearest_to(anchor)]),
      svg.polygon("tag", box.corners()),
    ])
  }

  @taken.push(box)
  out.push(svg.text("{class} middle", box.center(), words))
}

test "names at one point by the edge stay apart, and on the paper" {
  var labels = Labels { area: Bounds { low: vec(0, 0), high: vec(200, 200) }, taken: [] }
  var out = List<Html>()
  for _ in 0..8 {
    labels.draw(edit out, "", "Inspection", vec(195, 100), 0, _ => false)
  }

  expect labels.taken.size == 8
  for box in labels.taken {
    expect box.high.x <= 200.0 and labels.taken.count(other => other.overlaps(box)) == 1
  }
}

test "a name goes on a rim only if it would otherwise be left out" {
  (center, size) = (vec(100, 100), vec(20, 4.5))
  var labels = Labels { area: Bounds.centered(center, vec(200, 200)), taken: [] }
  nearest = labels.place(center, 0, size)
  labels.rims = [Rim.of(:disc(center, 10))]
  expect labels.place(center, 0, size)?.low.x == 112.0
  labels.rims = [Rim.of(:disc(center, 60))]
  expect labels.place(center, 0, size) == nearest
  labels.rims = List.filled_by(30, at => Rim.of(:disc(center, F64(at) * 3.0)))
  expect labels.place(center, 0, size) == nearest
}

test "a name finds a narrow place between rims" {
  center = vec(100, 100)
  rims =
    List.filled_by(30, at => Rim.of(:disc(center, F64(at) * 3.0 + if at > 2 { 7.0 } else { 2.0 })))
  labels = Labels { area: Bounds.centered(center, vec(200, 200)), taken: [], rims }
  expect labels.place(center, 0, vec(5, 4.5))?.low.x == 110.0
}

test "a rim crosses a box that it passes through or lies in, but not one that it surrounds" {
  box = Bounds.centered(vec(0, 0), vec(20, 4))
  for (size, crosses) in [
    (vec(90, 0), true),
    (vec(1, 90), true),
    (vec(2, 2), true),
    (vec(21, 5), false),
  ] {
    outline = Outline(Bounds.centered(vec(0, 0), size).corners())
    expect Rim.of(:polygon(outline)).crosses(box) == crosses
  }
}
