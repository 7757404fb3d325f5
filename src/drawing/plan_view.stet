// The cell from above: the table, obstacles and stations, and the arm with its working area.
import markup
import ../arm { Bend, Pose }
import ../cells { Cell }
import ../geometry { Frame, Vec, bearing, vec }
import ../itineraries { Itinerary }
import ../mounting { Mount }
import ../reach
import ../report { length_text }
import ../shapes { Shape }
import ../units { nearest_mm }
import ./dimensions { Axis }
import ./labels { Labels, Rim }
import ./parts
import ./svg
import ./view { Bounds, View }

fn table_top(cell: Cell) -> Bounds {
  Bounds { low: vec(0, 0), high: vec(F64(cell.table.width), F64(cell.table.depth)) }
}

// A view of the table, the obstacles, the stations and all that the arm could sweep.
pub fn fitting_view(cell: Cell, mount: Mount?, paper: Bounds) -> View {
  var points = table_top(cell).corners() + cell.stations.map(station => station.at.vec())
  for shape in cell.shapes() { points.append(Bounds.of(shape).corners()) }
  if mount is some(found) {
    sweep = Shape.disc(cell.base.frame(found).origin, cell.arm.full_reach() + cell.arm.overhang())
    points.append(Bounds.of(sweep).corners())
  }

  View.fitting(Bounds.around(points), paper)
}

fn draw_working_area(
  edit out: List<Html>,
  view: View,
  cell: Cell,
  frame: Frame,
  detail: reach.Detail,
) {
  layers: List<(Str, List<Bend>)> = [
    ("area right", [:right]),
    ("area left", [:left]),
    ("boundary", [:right, :left]),
  ]
  for (class, bends) in layers {
    loops = reach.working_area(cell.arm, frame, cell.shapes(), bends, detail)
    out.push(svg.region(class, loops.map(line => view.points(line))))
  }
}

// Where the arm that's drawn has its shoulder and its tool, and the stations that it can't reach.
pub data Posed { axis: Vec? = none, tools: List<Vec> = [], missed: List<Vec> = [] }

fn draw_poses(
  edit out: List<Html>,
  view: View,
  cell: Cell,
  frame: Frame,
  itinerary: Itinerary,
) -> Posed {
  missed = itinerary.misses.map(miss => cell.stations[miss.station].at.vec())
  var posed = Posed { axis: frame.origin, missed }, drawn = Set<(Int, Pose)>()
  for visit in itinerary.visits.sorted_by(visit => visit.station) {
    if drawn.has((visit.station, visit.pose)) { continue }
    drawn.add((visit.station, visit.pose))
    parts.draw_arm(edit out, view, cell.arm, visit.joints, :at_station)
    posed.tools.push(visit.joints.tool)
  }

  posed
}

pub fn draw(
  edit out: List<Html>,
  view: View,
  cell: Cell,
  mount: Mount?,
  itinerary: Itinerary,
  detail: reach.Detail,
) -> Posed {
  out.push(svg.polygon("table", view.points(table_top(cell).corners())))
  if mount is some(found) {
    draw_working_area(edit out, view, cell, cell.base.frame(found), detail)
  }

  parts.draw_holes(edit out, view, cell, table_top(cell))
  for shape in cell.shapes() { out.push(parts.draw_shape("obstacle", view, shape)) }
  frame = cell.base.frame(mount else return Posed {})
  out.push(parts.draw_shape("plate", view, cell.base.footprint(frame)))
  draw_poses(edit out, view, cell, frame, itinerary)
}

// Dimensions the shoulder's axis from the table's corner.
pub fn draw_position(edit out: List<Html>, view: View, frame: Frame) {
  corner = view.point(vec(0, 0))
  for axis in Axis.all {
    figure = length_text(nearest_mm(axis.along(frame.origin)))
    dimensions.draw_linear(
      edit out,
      axis,
      [corner, view.point(frame.origin)],
      axis.outward(view.front_left()) + 8.0,
      figure,
    )
  }
}

fn covers(shape: Shape, box: Bounds) -> Bool {
  (box.corners() + [box.center()]).all(point => shape.gap_to_point(point) == 0.0)
}

// A point of a shape on the paper, near its middle, and with room for a short name if there's any.
fn label_anchor(shape: Shape) -> Vec {
  bounds = Bounds.of(shape)
  :polygon(outline) = shape else return bounds.center()
  spots = List
    .filled_by(81, at => bounds.low + bounds.extent() * vec(F64(at % 9 + 1), F64(at / 9 + 1)) / 10)
    .sorted_by(spot => (spot - bounds.center()).length())
  for room in [vec(14, 6), vec(0, 0)] {
    if spots.first_where(spot => covers(shape, Bounds.centered(spot, room))) is some(found) {
      return found
    }
  }

  outline.corners[0]
}

// With more stations than this, each gets only its number, which the sheet's table explains.
const most_named_stations = 8

// Names the stations and obstacles. Names go on the side away from the base, to keep off the arm.
// `tools` has the tool point of each pose that's drawn.
pub fn draw_names(
  edit out: List<Html>,
  view: View,
  cell: Cell,
  mount: Mount?,
  tools: [Vec],
  area: Bounds,
) {
  spots = cell.stations.map(station => view.point(station.at.vec()))
  var labels = Labels { area, taken: spots.map(spot => Bounds.centered(spot, vec(5, 5))) }
  labels.rims = cell.shapes().map(shape => Rim.of(view.shape(shape)))
  if cell.arm.gripper is some(gripper) {
    radius = view.length(F64(gripper.diameter) / 2.0)
    labels.rims += view.points(tools).map(center => Rim.of(:disc(center, radius)))
  }

  var hub = area.center()
  if mount is some(found) {
    plate = Bounds.of(view.shape(cell.base.footprint(cell.base.frame(found))))
    axis = Bounds.centered(view.point(cell.base.frame(found).origin), vec(3, 3))
    labels.taken.append([plate, axis])
    hub = plate.center()
  }

  for at, station in cell.stations {
    words = if spots.size > most_named_stations { "{at + 1}" } else { "{at + 1} {station.name}" }
    labels.draw(edit out, "bold", words, spots[at], bearing(spots[at] - hub), _ => false)
  }

  for obstacle in cell.obstacles {
    shape = view.shape(obstacle.shape())
    anchor = label_anchor(shape)
    labels.draw(
      edit out,
      "fixture",
      obstacle.name(),
      anchor,
      bearing(anchor - hub),
      box => covers(shape, box),
    )
  }
}
