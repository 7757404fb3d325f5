// Tries every mount, and chooses the one with the widest joint margin. If there's a route, being
// able to run it comes first.
part proofs/planning

import ./arm { Arm, Pose }
import ./cells { Cell, Route, Station }
import ./geometry { Frame, is_touching }
import ./mounting { Mount, bolt_footprint }
import ./routing { Run, site_of }
import ./shapes { Shape }
import ./units { Degrees }

fn is_clear(cell: Cell, shapes: [Shape], footprint: Shape) -> Bool {
  spec off_obstacles = every shape in shapes { not footprint.touches(shape) }
  spec off_stations = every station in cell.stations {
    not is_touching(footprint.gap_to_point(station.at.vec()))
  }

  claim result == (off_obstacles and off_stations)

  not shapes.any(shape => footprint.touches(shape))
    and not cell.stations.any(station => is_touching(footprint.gap_to_point(station.at.vec())))
}

// Neither the plate nor a bolt, which may stick out of it, can be on an obstacle or a station.
fn has_room(cell: Cell, shapes: [Shape], mount: Mount) -> Bool {
  // `plan`'s claims rely on this function, so it has to turn away no mount without cause.
  claim result
    == (is_clear(cell, shapes, cell.base.footprint(cell.base.frame(mount)))
      and every hole in mount.holes { is_clear(cell, shapes, bolt_footprint(cell.table, hole)) })

  is_clear(cell, shapes, cell.base.footprint(cell.base.frame(mount)))
    and mount.holes.all(hole => is_clear(cell, shapes, bolt_footprint(cell.table, hole)))
}

spec fn can_stand(cell: Cell, mount: Mount) -> Bool {
  cell.base.fits(cell.table, mount) and has_room(cell, cell.shapes(), mount)
}

// Whether every station is reachable with at least this margin on both joints.
spec fn reaches_all(cell: Cell, shapes: [Shape], frame: Frame, margin: Degrees) -> Bool {
  every station in cell.stations {
    cell.arm.best_pose(frame, shapes, station.at.vec()) is some(pose)
      and cell.arm.margin(pose) >= margin
  }
}

spec fn works(cell: Cell, mount: Mount, margin: Degrees) -> Bool {
  can_stand(cell, mount) and reaches_all(cell, cell.shapes(), cell.base.frame(mount), margin)
}

spec fn runs(cell: Cell, route: Route, mount: Mount, stops: [Pose], margin: Degrees) -> Bool {
  routing.runs(cell, route, site_of(cell, route, mount), stops, margin)
}

spec fn is_reached(cell: Cell, shapes: [Shape], frame: Frame, station: Station) -> Bool {
  cell.arm.best_pose(frame, shapes, station.at.vec()) is not none
}

spec fn reached_count(cell: Cell, shapes: [Shape], frame: Frame) -> Int {
  cell.stations.count(station => is_reached(cell, shapes, frame, station))
}

// The best pose at each station that's reachable.
fn poses(cell: Cell, shapes: [Shape], frame: Frame) -> List<Pose> {
  claim result.size == reached_count(cell, shapes, frame)
  claim every margin: Degrees {
    reaches_all(cell, shapes, frame, margin)
      == (result.size == cell.stations.size
        and every pose in result { cell.arm.margin(pose) >= margin })
  }

  claim every pose in result { cell.arm.margin(pose) >= 0 }
  claim if result.size == cell.stations.size {
    every at, station in cell.stations {
      cell.arm.best_pose(frame, shapes, station.at.vec()) == result[at]
    }
  }

  // This is a loop since the prover can't count what `filter_map` keeps of a call that may panic.
  var found = List<Pose>()
  found.reserve(cell.stations.size)
  for at, station in cell.stations {
    // So far, there's a pose for each station that's reached.
    invariant found.size == cell.stations[..at].count(done => is_reached(cell, shapes, frame, done))
    invariant every margin: Degrees {
      (found.size == at and every pose in found { cell.arm.margin(pose) >= margin })
        == every done in cell.stations[..at] {
          cell.arm.best_pose(frame, shapes, done.at.vec()) is some(pose)
            and cell.arm.margin(pose) >= margin
        }
    }

    if cell.arm.best_pose(frame, shapes, station.at.vec()) is some(pose) { found.push(pose) }
  }

  found
}

// The shoulder's margin plus the elbow's, in millionths of a degree.
spec fn both_margins(arm: Arm, pose: Pose) -> Int {
  min(pose.shoulder - arm.shoulder.min, arm.shoulder.max - pose.shoulder).units
    + min(pose.elbow - arm.elbow.min, arm.elbow.max - pose.elbow).units
}

spec fn margin_sum(cell: Cell, shapes: [Shape], frame: Frame) -> Int {
  poses(cell, shapes, frame).sum(pose => both_margins(cell.arm, pose))
}

// How well a mount does. The margins are those at the stations that it reaches.
data Score {
  missed: Size,
  least_margin: Degrees,

  // Ties are common, since turning the base doesn't change the elbow's margin. This breaks them.
  total_margin: Degrees,
}

fn Score.rank(self) -> (Int, Int, Int) { (-@missed, @least_margin.units, @total_margin.units) }

fn score(cell: Cell, shapes: [Shape], frame: Frame) -> Score {
  claim result.least_margin >= 0
  claim result.missed == cell.stations.size - reached_count(cell, shapes, frame)
  claim result.total_margin.units == margin_sum(cell, shapes, frame)
  claim every margin: Degrees {
    reaches_all(cell, shapes, frame, margin)
      == (result.missed == 0 and result.least_margin >= margin)
  }

  reached = poses(cell, shapes, frame)
  Score {
    missed: cell.stations.size - reached.size,
    least_margin: reached.map(pose => cell.arm.margin(pose)).min() else 0,
    total_margin: reached.sum(
      pose => cell.arm.shoulder.margin(pose.shoulder) + cell.arm.elbow.margin(pose.elbow)
    ),
  }
}

data Trial { mount: Mount, score: Score }

fn try_mount(cell: Cell, shapes: [Shape], mount: Mount) -> Trial? {
  if has_room(cell, shapes, mount) {
    Trial { mount, score: score(cell, shapes, cell.base.frame(mount)) }
  } else {
    none
  }
}

fn workable_mounts(trials: [Trial]) -> List<Mount> {
  claim every mount in result {
    any trial in trials { trial.mount == mount and trial.score.missed == 0 }
  }

  claim every trial in trials {
    if trial.score.missed == 0 { result.has(trial.mount) }
  }

  trials.filter(trial => trial.score.missed == 0).map(trial => trial.mount)
}

spec fn is_best_run(cell: Cell, route: Route, run: Run) -> Bool {
  works(cell, run.mount, 0)
    and routing.is_as_stated(cell, route, site_of(cell, route, run.mount), run.tour)
    and every other: Mount {
      if works(cell, other, 0) {
        routing.is_unbeaten(cell, route, site_of(cell, route, other), run.tour.merit)
      }
    }
}

fn run_route(cell: Cell, route: Route, workable: [Mount]) -> Run? {
  proved require every mount in workable { works(cell, mount, 0) }
  proved require every mount: Mount {
    if works(cell, mount, 0) { workable.has(mount) }
  }

  claim (result is none) == workable.is_empty()
  claim if result is some(run) { is_best_run(cell, route, run) }
  claim if result is some(run) {
    margin = run.tour.merit.least_margin
    margin >= 0
      and works(cell, run.mount, margin)
      and (run.tour.merit.blocked > 0 or runs(cell, route, run.mount, run.tour.poses, margin))
  }

  claim every other: Mount, stops: [Pose], margin: Degrees {
    if works(cell, other, margin) and runs(cell, route, other, stops, margin) {
      result is some(run) and run.tour.merit.blocked == 0 and run.tour.merit.least_margin >= margin
    }
  }

  found = routing.best_run(cell, route, workable)
  prove every other: Mount, stops: [Pose], margin: Degrees {
    if works(cell, other, margin) and runs(cell, route, other, stops, margin) {
      found is some(best)
        and best.tour.merit.blocked == 0
        and best.tour.merit.least_margin >= margin
    }
  } by {
    working_mount_can_run(cell, route, other, stops, margin)
    prove workable.has(other)
    prove found is some(best)
      and routing.is_widest(cell, route, site_of(cell, route, other), best.tour.merit)
  }

  run = try found
  proof run_is_best(cell, route, workable, run)
  proof run_works(cell, route, run)
  run
}

pub type Outcome =
  | chosen(mount: Mount, margin: Degrees)
  | blocked(closest: Mount)  // It reaches every station, and none that does is blocked less often.
  | falls_short(closest: Mount)  // No mount reaches more stations than this one.
  | no_room
  | no_fit

pub fn Outcome.shown_mount(self) -> Mount? {
  match self {
    :chosen(mount, _) | :blocked(mount) | :falls_short(mount) => mount
    :no_room | :no_fit => none
  }
}

fn outcome_of_run(run: Run) -> Outcome {
  merit = run.tour.merit
  if merit.blocked == 0 { :chosen(run.mount, merit.least_margin) } else { :blocked(run.mount) }
}

// The outcome by the stations alone. `trials` has one for each of `mounts` that has room.
fn outcome_of_trials(mounts: [Mount], trials: [Trial]) -> Outcome {
  match trials.max_by(trial => trial.score.rank()) {
    some(best) if best.score.missed == 0 => :chosen(best.mount, best.score.least_margin)
    some(best) => :falls_short(best.mount)
    none => if mounts.is_empty() { :no_fit } else { :no_room }
  }
}

pub data Plan {
  outcome: Outcome,
  fitting_count: Size,
  with_room_count: Size,
  workable_count: Size,  // These are the mounts that reach every station.
  run: Run?,             // This is none if there's no route, or no mount reaches every station.
}

pub fn plan(cell: Cell) -> Plan {
  // The chosen mount is on the grid, has room, and reaches every station with the stated margin.
  claim if result.outcome is :chosen(mount, margin) { margin >= 0 and works(cell, mount, margin) }

  // The base is never bolted down on an obstacle.
  claim if result.outcome is :chosen(mount, _) {
    every obstacle in cell.obstacles {
      not cell.base.footprint(cell.base.frame(mount)).touches(obstacle.shape())
    }
  }

  // No obstacle covers any part of a hole that a bolt has to go into.
  claim if result.outcome is :chosen(mount, _) {
    every hole in mount.holes {
      opening = Shape.disc(hole.vec(), F64(cell.table.hole_diameter) / 2.0)
      every obstacle in cell.obstacles { not opening.touches(obstacle.shape()) }
    }
  }

  // Without a route, if any mount works, one is chosen, and its margin is at least as wide.
  claim every other: Mount, other_margin: Degrees {
    if cell.route is none and works(cell, other, other_margin) {
      result.outcome is :chosen(_, margin) and margin >= other_margin
    }
  }

  // Between mounts with equal margins, the larger sum wins.
  claim if cell.route is none and result.outcome is :chosen(mount, margin) {
    every other: Mount {
      if works(cell, other, margin) {
        margin_sum(cell, cell.shapes(), cell.base.frame(other))
          <= margin_sum(cell, cell.shapes(), cell.base.frame(mount))
      }
    }
  }

  // With a route, the chosen mount runs it in the poses that are given, with the stated margin.
  claim if cell.route is some(route) and result.outcome is :chosen(mount, margin) {
    result.run is some(run)
      and run.mount == mount
      and runs(cell, route, mount, run.tour.poses, margin)
  }

  // If any mount works and can run the route, in any poses, one is chosen, with as wide a margin.
  claim every other: Mount, stops: [Pose], other_margin: Degrees {
    if cell.route is some(route)
        and works(cell, other, other_margin)
        and runs(cell, route, other, stops, other_margin) {
      result.outcome is :chosen(_, margin) and margin >= other_margin
    }
  }

  // Blocked or not, the run that's shown is the best of any mount that works.
  claim (result.run is not none)
    == (cell.route is not none and result.outcome is :chosen(_, _) | :blocked(_))
  claim if cell.route is some(route) and result.run is some(run) {
    result.outcome.shown_mount() == run.mount and is_best_run(cell, route, run)
  }

  // A mount that falls short could be built and does miss a station, but none reaches more.
  claim if result.outcome is :falls_short(closest) {
    reached = reached_count(cell, cell.shapes(), cell.base.frame(closest))
    can_stand(cell, closest) and reached < cell.stations.size and every other: Mount {
      if can_stand(cell, other) {
        reached_count(cell, cell.shapes(), cell.base.frame(other)) <= reached
      }
    }
  }

  // If no mount is shown, the reason that's given is the true one.
  claim (result.outcome is :no_fit) == every mount: Mount { not cell.base.fits(cell.table, mount) }
  claim (result.outcome is :no_fit | :no_room) == every mount: Mount { not can_stand(cell, mount) }

  shapes = cell.shapes()
  mounts = cell.base.mounts(cell.table)
  trials = mounts.filter_map(mount => try_mount(cell, shapes, mount))
  workable = workable_mounts(trials)
  prove every mount: Mount {
    if works(cell, mount, 0) { workable.has(mount) }
  }

  (fitting_count, with_room_count, workable_count) = (mounts.size, trials.size, workable.size)
  if cell.route is some(route) and run_route(cell, route, workable) is some(run) {
    outcome = outcome_of_run(run)
    return Plan { outcome, fitting_count, with_room_count, workable_count, run }
  }

  outcome = outcome_of_trials(mounts, trials)
  Plan { outcome, fitting_count, with_room_count, workable_count, run: none }
}
