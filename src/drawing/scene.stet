// What the plan view shows, and at what scale. It's worked out once, and each layer draws from it.
import ../arm { Arm, Joints, Pose }
import ../cells { Cell }
import ../geometry { Frame, Vec, vec }
import ../itineraries { Itinerary, Visit }
import ../mounting { Mount }
import ../moves { Move }
import ../shapes { Shape }
import ../sweeps { Sweep }
import ./labels { Rim }
import ./parts { ArmStyle }
import ./view { Bounds, View }

// A blocked move, which is drawn until the time when it touches. `joints` are where it then ends.
pub data Blockage { sweep: Sweep, until: F64, joints: Joints }

pub data GripperCircle { style: ArmStyle, rim: Rim }

pub data Scene {
  view: View,

  // These are on the table.
  frame: Frame?,  // This is none if no mount is shown.
  poses: List<Joints>,
  clear_sweeps: List<Sweep>,
  blockages: List<Blockage>,

  // These are on the paper.
  stations: List<Vec>,
  missed_stations: List<Vec>,
  obstacles: List<Rim>,
  grippers: List<GripperCircle>,
}

pub fn table_top(cell: Cell) -> Bounds {
  Bounds { low: vec(0, 0), high: vec(F64(cell.table.width), F64(cell.table.depth)) }
}

// A view of the table, the obstacles, the stations and all that the arm could sweep.
fn fitting_view(cell: Cell, frame: Frame?, paper: Bounds) -> View {
  var points = table_top(cell).corners() + cell.stations.map(station => station.at.vec())
  for shape in cell.shapes() { points.append(Bounds.of(shape).corners()) }
  if frame is some(found) {
    sweep = Shape.disc(found.origin, cell.arm.full_reach() + cell.arm.overhang())
    points.append(Bounds.of(sweep).corners())
  }

  View.fitting(Bounds.around(points), paper)
}

// In the stations' order, and with a pose that's used twice at a station listed once.
fn distinct_poses(visits: [Visit]) -> List<Joints> {
  in_order = visits.sorted_by(visit => visit.station)
  Map.of(in_order, visit => ((visit.station, visit.pose), visit.joints)).values()
}

// A blocked move that repeats between the same poses is listed once.
fn distinct_blockages(moves: [Move], shapes: [Shape]) -> List<Blockage> {
  var found = Map<(Pose, Pose), Blockage>()
  for move in moves {
    sweep = move.sweeps[0]
    if found.has((sweep.from, sweep.to)) { continue }
    until = move.contact(shapes)?.time else continue
    found[(sweep.from, sweep.to)] = Blockage { sweep, until, joints: sweep.joints(until) }
  }

  found.values()
}

fn gripper_circles(view: View, arm: Arm, poses: [Joints], style: ArmStyle) -> List<GripperCircle> {
  gripper = arm.gripper else return []
  discs = poses.map(joints => Shape.disc(joints.tool, F64(gripper.diameter) / 2.0))
  discs.map(disc => GripperCircle { style, rim: Rim.of(view.shape(disc)) })
}

pub fn Scene.new(cell: Cell, mount: Mount?, itinerary: Itinerary, paper: Bounds) -> Scene {
  frame = mount.map(shown => cell.base.frame(shown))
  view = fitting_view(cell, frame, paper)
  shapes = cell.shapes()
  poses = distinct_poses(itinerary.visits)
  clear_moves = itinerary.moves.filter(move => move.way is not :blocked)
  clear_sweeps = clear_moves.flat_map(move => move.sweeps)
  blockages = distinct_blockages(itinerary.moves, shapes)
  blocked_poses = blockages.map(blockage => blockage.joints)
  grippers = gripper_circles(view, cell.arm, blocked_poses, :blocked)
    + gripper_circles(view, cell.arm, poses, :at_station)
  stations = cell.stations.map(station => view.point(station.at.vec()))
  missed_stations = itinerary.misses.map(miss => stations[miss.station])
  obstacles = shapes.map(shape => Rim.of(view.shape(shape)))
  Scene {
    view,
    frame,
    poses,
    clear_sweeps,
    blockages,
    stations,
    missed_stations,
    obstacles,
    grippers,
  }
}
