// A plan's stops and moves, at the angles that are printed.
import ./arm { Arm, Limits, Pose }
import ./cells { Cell }
import ./geometry { Frame }
import ./moves { Move, Site, Way }
import ./planning { Plan }
import ./routing
import ./shapes { Shape }
import ./tours
import ./units { Degrees }

// Rounds to a thousandth, but never across a limit. If the limits have no thousandth between them,
// the angle is left as it is.
pub fn shown_angle(limits: Limits, angle: Degrees) -> Degrees {
  claim (limits.min <= result <= limits.max) == (limits.min <= angle <= limits.max)
  claim angle - 0.001 < result < angle + 0.001

  for rounding in [Round.half_even, :floor, :ceiling] {
    rounded = angle.round(3, rounding) else panic("an angle fits in fewer places")
    if (limits.margin(rounded) >= 0) == (limits.margin(angle) >= 0) { return rounded }
  }

  angle
}

// The pose as it's printed, which is the one that the arm will be put in.
pub fn shown_pose(arm: Arm, frame: Frame, shapes: [Shape], pose: Pose) -> Pose {
  claim if arm.allows(frame, shapes, pose) { arm.allows(frame, shapes, result) }
  claim pose.shoulder - 0.001 < result.shoulder < pose.shoulder + 0.001
  claim pose.elbow - 0.001 < result.elbow < pose.elbow + 0.001

  rounded = Pose {
    ..pose,
    shoulder: shown_angle(arm.shoulder, pose.shoulder),
    elbow: shown_angle(arm.elbow, pose.elbow),
  }

  if arm.touches_any(frame, shapes, rounded) { pose } else { rounded }
}

// How each move is made. The move at each place leaves the pose at that place.
fn ways(site: Site, poses: [Pose], repeat: Bool) -> List<Way> {
  require poses.size >= 2

  claim result.size == if repeat { poses.size } else { poses.size - 1 }
  claim every at in 0..poses.size - 1 { result[at] == site.way(poses[at], poses[at + 1]) }
  claim if repeat {
    result[poses.size - 1] == site.way(poses[poses.size - 1], poses[0])
  }

  count = if repeat { poses.size } else { poses.size - 1 }
  List.filled_by(count, at => site.way(poses[at], poses[following(at, poses.size)]))
}

fn following(at: Int, size: Int) -> Int {
  if at + 1 == size { 0 } else { at + 1 }
}

// The stops' poses are rounded only if that leaves every move to be made in the same way.
fn shown_poses(site: Site, poses: [Pose], repeat: Bool) -> List<Pose> {
  require poses.size >= 2

  // A route that's clear is still clear when it's run between the printed angles.
  claim if tours.is_unblocked(site, poses, tours.end_of(poses, repeat)) {
    tours.is_unblocked(site, result, tours.end_of(result, repeat))
  }

  claim result.size == poses.size and every at, pose in poses {
    if site.arm.allows(site.frame, site.obstacles, pose) {
      site.arm.allows(site.frame, site.obstacles, result[at])
    }
  }

  rounded = poses.map(pose => shown_pose(site.arm, site.frame, site.obstacles, pose))
  if ways(site, rounded, repeat) == ways(site, poses, repeat) { rounded } else { poses }
}

pub data Stop { station: Int, pose: Pose, shown: Pose }

pub data Itinerary { stops: List<Stop> = [], moves: List<Move> = [] }

// This is empty if there's no route, or no mount reaches every station.
pub fn Itinerary.of(cell: Cell, plan: Plan) -> Itinerary {
  (some(route), some(run)) = (cell.route, plan.run) else return Itinerary {}
  site = routing.site_of(cell, route, run.mount)
  shown = shown_poses(site, run.tour.poses, route.repeat)
  stops = List.filled_by(shown.size, at => Stop {
    station: cell.station_named(route.stops[at]) else panic("the stops have been checked"),
    pose: run.tour.poses[at],
    shown: shown[at],
  })

  var moves = List<Move>()
  for at, way in ways(site, shown, route.repeat) {
    (from, to) = (stops[at], stops[following(at, stops.size)])
    sweeps = site.sweeps(from.shown, to.shown, way)
    moves.push(Move { from: from.station, to: to.station, way, sweeps })
  }

  Itinerary { stops, moves }
}
