// What the arm does from a plan's mount: its pose at each station, or why it has none, and its
// moves. The report and the sheet are both made from this, so they can't disagree.
import ./arm { Arm, Attempt, Joints, Limits, Pose }
import ./cells { Cell, Route }
import ./geometry { Frame, Vec }
import ./moves { Move, Site, Way }
import ./planning { Plan }
import ./routing { Run }
import ./shapes { Shape }
import ./tours
import ./units { Degrees, Mm, nearest_mm }

// Rounds to a thousandth, but never across a limit. If the limits have no thousandth between them,
// the angle is left as it is.
pub fn shown_angle(limits: Limits, angle: Degrees) -> Degrees {
  claim (limits.min <= result <= limits.max) == (limits.min <= angle <= limits.max)
  claim angle - 0.001 < result < angle + 0.001

  for rounding in [Round.half_even, :floor, :ceiling] {
    rounded = angle.round(3, rounding) else panic("an angle fits in fewer places")
    if (limits.margin(rounded) >= 0) == (limits.margin(angle) >= 0) { return rounded }
  }

  angle
}

// The pose as it's printed, which is the one that the arm will be put in.
pub fn shown_pose(arm: Arm, frame: Frame, shapes: [Shape], pose: Pose) -> Pose {
  claim if arm.allows(frame, shapes, pose) { arm.allows(frame, shapes, result) }
  claim pose.shoulder - 0.001 < result.shoulder < pose.shoulder + 0.001
  claim pose.elbow - 0.001 < result.elbow < pose.elbow + 0.001

  rounded = Pose {
    ..pose,
    shoulder: shown_angle(arm.shoulder, pose.shoulder),
    elbow: shown_angle(arm.elbow, pose.elbow),
  }

  if arm.touches_any(frame, shapes, rounded) { pose } else { rounded }
}

// How each move is made. The move at each place leaves the pose at that place.
fn ways(site: Site, poses: [Pose], repeat: Bool) -> List<Way> {
  require poses.size >= 2

  claim result.size == if repeat { poses.size } else { poses.size - 1 }
  claim every at in 0..poses.size - 1 { result[at] == site.way(poses[at], poses[at + 1]) }
  claim if repeat {
    result[poses.size - 1] == site.way(poses[poses.size - 1], poses[0])
  }

  count = if repeat { poses.size } else { poses.size - 1 }
  List.filled_by(count, at => site.way(poses[at], poses[following(at, poses.size)]))
}

fn following(at: Int, size: Int) -> Int {
  if at + 1 == size { 0 } else { at + 1 }
}

// The stops' poses are rounded only if that leaves every move to be made in the same way.
fn shown_poses(site: Site, poses: [Pose], repeat: Bool) -> List<Pose> {
  require poses.size >= 2

  // A route that's clear is still clear when it's run between the printed angles.
  claim if tours.is_unblocked(site, poses, tours.end_of(poses, repeat)) {
    tours.is_unblocked(site, result, tours.end_of(result, repeat))
  }

  claim result.size == poses.size and every at, pose in poses {
    if site.arm.allows(site.frame, site.obstacles, pose) {
      site.arm.allows(site.frame, site.obstacles, result[at])
    }
  }

  rounded = poses.map(pose => shown_pose(site.arm, site.frame, site.obstacles, pose))
  if ways(site, rounded, repeat) == ways(site, poses, repeat) { rounded } else { poses }
}

// The arm at one station, whether that's a stop on the route or not.
pub data Visit {
  station: Int,  // This is its place in the cell's `stations`.
  pose: Pose,
  joints: Joints,
  shown: Pose,  // This is the pose once it's rounded for printing.
}

fn Visit.new(arm: Arm, frame: Frame, station: Int, pose: Pose, shown: Pose) -> Visit {
  Visit { station, pose, joints: arm.joints(frame, pose), shown }
}

// In mm. Without it, a float's last digit could make a gap of exactly 30 mm read as 29.9 mm.
const float_slack = 1e-9

// The gap of a gripper that's on the target itself, rounded down. It's none unless one juts out.
fn gripper_gap(arm: Arm, target: Vec, obstacle: Shape) -> Mm? {
  radius = try arm.jutting_radius()
  gap = obstacle.gap_to_point(target) - radius
  Mm.from_float(gap + float_slack, :floor) else panic("a gap is finite")
}

// The least gap, or none if there are no obstacles.
//
// The pose's angles are rounded to a millionth, which blurs its gaps, so they're taken to the
// nearest micrometre. That may be up, so the gripper's own gaps count too, and are never exceeded.
pub fn Visit.clearance(self, cell: Cell, shapes: [Shape]) -> Mm? {
  target = cell.stations[@station].at.vec()
  arm_gaps = shapes.map(shape => nearest_mm(cell.arm.gap(@joints, shape)))
  gripper_gaps = shapes.filter_map(shape => gripper_gap(cell.arm, target, shape))
  (arm_gaps + gripper_gaps).min()
}

// A station that can't be reached, and what stops each elbow.
pub data Miss { station: Int, right: Attempt, left: Attempt }

fn Miss.new(cell: Cell, shapes: [Shape], frame: Frame, station: Int) -> Miss {
  target = cell.stations[station].at.vec()

  // This reason comes first, since any other would suggest that a different mount might do.
  if cell.arm.obstacle_at(shapes, target) is some(obstacle) {
    return Miss { station, right: :blocked(obstacle), left: :blocked(obstacle) }
  }

  Miss {
    station,
    right: cell.arm.attempt(frame, shapes, target, :right),
    left: cell.arm.attempt(frame, shapes, target, :left),
  }
}

pub data Itinerary {
  visits: List<Visit> = [],  // The route's stops come first, in order, and then other stations.
  misses: List<Miss> = [],
  moves: List<Move> = [],  // These run between the printed angles.
}

// Just the route's stops, and the moves between them.
fn Itinerary.of_route(cell: Cell, route: Route, run: Run) -> Itinerary {
  site = routing.site_of(cell, route, run.mount)
  shown = shown_poses(site, run.tour.poses, route.repeat)
  visits = List.filled_by(shown.size, at => {
    station = cell.station_named(route.stops[at]) else panic("the stops have been checked")
    Visit(site.arm, site.frame, station, run.tour.poses[at], shown[at])
  })

  var moves = List<Move>()
  for at, way in ways(site, shown, route.repeat) {
    (from, to) = (visits[at], visits[following(at, visits.size)])
    sweeps = site.sweeps(from.shown, to.shown, way)
    moves.push(Move { from: from.station, to: to.station, way, sweeps })
  }

  Itinerary { visits, moves }
}

// Gives each station that has no visit yet its usual pose, or else a miss.
fn Itinerary.add_other_stations(edit self, cell: Cell, frame: Frame) {
  shapes = cell.shapes()
  visited = Set.of(@visits.map(visit => visit.station))
  for at, station in cell.stations {
    if visited.has(at) { continue }
    if cell.arm.best_pose(frame, shapes, station.at.vec()) is some(pose) {
      @visits.push(Visit(cell.arm, frame, at, pose, shown_pose(cell.arm, frame, shapes, pose)))
    } else {
      @misses.push(Miss(cell, shapes, frame, at))
    }
  }
}

pub fn Itinerary.without_route(cell: Cell, frame: Frame) -> Itinerary {
  var itinerary = Itinerary {}
  itinerary.add_other_stations(cell, frame)
  itinerary
}

// This is empty if the plan has no mount to show.
pub fn Itinerary.of(cell: Cell, plan: Plan) -> Itinerary {
  frame = cell.base.frame(plan.outcome.shown_mount() else return Itinerary {})
  (some(route), some(run)) = (cell.route, plan.run) else return Itinerary.without_route(cell, frame)
  var itinerary = Itinerary.of_route(cell, route, run)
  itinerary.add_other_stations(cell, frame)
  itinerary
}
