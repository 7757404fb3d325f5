// Finds a place for each name, where it covers no other. All points here are on the paper.
import markup
import unicode
import ../geometry { Vec, direction, vec }
import ./svg
import ./view { Bounds }

// The outline of a gripper. A name may be inside it or outside it, but shouldn't hide a part of it.
pub data Rim { center: Vec, radius: F64 }

fn Rim.crosses(self, box: Bounds) -> Bool {
  (box.nearest_to(@center) - @center).length() < @radius + 0.5
    and box.corners().any(corner => (corner - @center).length() > @radius - 0.5)
}

pub data Labels { area: Bounds, taken: List<Bounds>, rims: List<Rim> = [] }

fn Labels.is_free(self, box: Bounds) -> Bool {
  @area.has(box.low) and @area.has(box.high) and not @taken.any(other => other.overlaps(box))
}

fn box_beside(anchor: Vec, toward: Vec, distance: F64, size: Vec) -> Bounds {
  Bounds.centered(anchor + toward * distance + toward / toward.max_abs_component() * size / 2, size)
}

// The nearest free place, trying the `preferred` bearing first. It's on a rim only if all are.
fn Labels.place(self, anchor: Vec, preferred: F64, size: Vec) -> Bounds? {
  var on_rim: Bounds? = none
  for distance in 6..=42 by 6 {
    for turn in [0.0, 45.0, -45.0, 90.0, -90.0, 135.0, -135.0, 180.0] {
      box = box_beside(anchor, direction(preferred + turn), F64(distance), size)
      if not @is_free(box) { continue }
      if not @rims.any(rim => rim.crosses(box)) { return box }
      on_rim = on_rim else box
    }
  }

  on_rim
}

// Letters the name on its anchor if `fits` accepts that, and otherwise beside it, with a leader.
// In a crowd with no place free, the name is left out, since it would hide others.
pub fn Labels.draw(
  edit self,
  edit out: List<Html>,
  class: Str,
  name: Str,
  anchor: Vec,
  preferred: F64,
  fits: fn(Bounds) -> Bool,
) {
  words = unicode.truncate(name, 28)
  size = vec(svg.text_width(words) + 1.5, svg.font_size + 1.5)
  var box = Bounds.centered(anchor, size)
  if not (fits(box) and @is_free(box)) {
    box = @place(anchor, preferred, size) else return
    out.append([
      svg.line("leader", [anchor, box.nearest_to(anchor)]),
      svg.polygon("tag", box.corners()),
    ])
  }

  @taken.push(box)
  out.push(svg.text("{class} middle", box.center(), words))
}

test "names at one point by the edge stay apart, and on the paper" {
  var labels = Labels { area: Bounds { low: vec(0, 0), high: vec(200, 200) }, taken: [] }
  var out = List<Html>()
  for _ in 0..8 {
    labels.draw(edit out, "", "Inspection", vec(195, 100), 0, _ => false)
  }

  expect labels.taken.size == 8
  for box in labels.taken {
    expect box.high.x <= 200.0 and labels.taken.count(other => other.overlaps(box)) == 1
  }
}

test "a name goes on a rim only if it would otherwise be left out" {
  (center, size) = (vec(100, 100), vec(20, 4.5))
  var labels = Labels { area: Bounds.centered(center, vec(200, 200)), taken: [] }
  nearest = labels.place(center, 0, size)
  labels.rims = [Rim { center, radius: 10 }]
  expect labels.place(center, 0, size)?.low.x == 112.0
  labels.rims = [Rim { center, radius: 60 }]
  expect labels.place(center, 0, size) == nearest
  labels.rims = List.filled_by(30, at => Rim { center, radius: F64(at) * 3.0 })
  expect labels.place(center, 0, size) == nearest
}
