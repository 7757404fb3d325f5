// The stations' and obstacles' names on the plan view. All points here are on the paper.
import markup
import ../cells { Cell }
import ../geometry { Vec, bearing, vec }
import ../shapes { Shape }
import ./labels { Labels }
import ./scene { Scene }
import ./view { Bounds }

fn covers(shape: Shape, box: Bounds) -> Bool {
  (box.corners() + [box.center()]).all(point => shape.gap_to_point(point) == 0.0)
}

// A point of a shape on the paper, near its middle, and with room for a short name if there's any.
fn label_anchor(shape: Shape) -> Vec {
  bounds = Bounds.of(shape)
  :polygon(outline) = shape else return bounds.center()
  spots = List
    .filled_by(81, at => bounds.low + bounds.extent() * vec(F64(at % 9 + 1), F64(at / 9 + 1)) / 10)
    .sorted_by(spot => (spot - bounds.center()).length())
  for room in [vec(14, 6), vec(0, 0)] {
    if spots.first_where(spot => covers(shape, Bounds.centered(spot, room))) is some(found) {
      return found
    }
  }

  outline.corners[0]
}

// With more stations than this, each gets only its number, which the sheet's table explains.
const most_named_stations = 8

// Names stay within `area`, and go on the side away from the base, to keep off the arm.
pub fn draw(edit out: List<Html>, scene: Scene, cell: Cell, area: Bounds) {
  spots = scene.stations
  var labels = Labels {
    area,
    taken: spots.map(spot => Bounds.centered(spot, vec(5, 5))),
    rims: scene.obstacles + scene.grippers.map(gripper => gripper.rim),
  }

  var hub = area.center()
  if scene.frame is some(frame) {
    plate = Bounds.of(scene.view.shape(cell.base.footprint(frame)))
    axis = Bounds.centered(scene.view.point(frame.origin), vec(3, 3))
    labels.taken.append([plate, axis])
    hub = plate.center()
  }

  for at, station in cell.stations {
    words = if spots.size > most_named_stations { "{at + 1}" } else { "{at + 1} {station.name}" }
    labels.draw(edit out, "bold", words, spots[at], bearing(spots[at] - hub), _ => false)
  }

  for at, obstacle in cell.obstacles {
    shape = scene.obstacles[at].shape
    anchor = label_anchor(shape)
    labels.draw(
      edit out,
      "fixture",
      obstacle.name(),
      anchor,
      bearing(anchor - hub),
      box => covers(shape, box),
    )
  }
}
