// Tries every mount, and chooses the one with the widest joint margin.
import ./cells { Cell, Station }
import ./geometry { Frame, Shape, is_touching }
import ./mounting { Mount, bolt_footprint }
import ./units { Degrees }

fn is_clear(cell: Cell, shapes: [Shape], footprint: Shape) -> Bool {
  not shapes.any(shape => footprint.touches(shape))
    and not cell.stations.any(station => is_touching(footprint.gap_to_point(station.at.vec())))
}

// The base can't stand on an obstacle or on a station, and nor can a bolt that's outside its plate.
fn has_room(cell: Cell, shapes: [Shape], frame: Frame) -> Bool {
  is_clear(cell, shapes, cell.base.footprint(frame)) and cell.base.bolts.all(bolt => {
    cell.base.plate.has(bolt) or is_clear(cell, shapes, bolt_footprint(cell.table, frame, bolt))
  })
}

spec fn can_stand(cell: Cell, mount: Mount) -> Bool {
  cell.base.fits(cell.table, mount) and has_room(cell, cell.shapes(), cell.base.frame(mount))
}

// Whether every station is reachable with at least this margin on both joints.
spec fn reaches_all(cell: Cell, shapes: [Shape], frame: Frame, margin: Degrees) -> Bool {
  every station in cell.stations {
    cell.arm.best_pose(frame, shapes, station.at.vec()) is some(pose)
      and cell.arm.margin(pose) >= margin
  }
}

spec fn works(cell: Cell, mount: Mount, margin: Degrees) -> Bool {
  can_stand(cell, mount) and reaches_all(cell, cell.shapes(), cell.base.frame(mount), margin)
}

// How well a mount does. The margins are those at the stations that it reaches.
data Score {
  missed: Size,
  least_margin: Degrees,

  // Ties are common, since turning the base doesn't change the elbow's margin. This breaks them.
  total_margin: Degrees,
}

fn Score.rank(self) -> (Int, Int, Int) { (-@missed, @least_margin.units, @total_margin.units) }

fn score(cell: Cell, shapes: [Shape], frame: Frame) -> Score {
  claim result.least_margin >= 0
  claim every margin: Degrees {
    reaches_all(cell, shapes, frame, margin)
      == (result.missed == 0 and result.least_margin >= margin)
  }

  var missed = 0, least: Degrees? = none, total: Degrees = 0
  for at, station in cell.stations {
    invariant every margin: Degrees {
      (missed == 0 and (least else margin) >= margin) == every done in cell.stations[..at] {
        cell.arm.best_pose(frame, shapes, done.at.vec()) is some(pose)
          and cell.arm.margin(pose) >= margin
      }
    }

    if cell.arm.best_pose(frame, shapes, station.at.vec()) is some(pose) {
      margin = cell.arm.margin(pose)
      least = min(least else margin, margin)
      total += cell.arm.shoulder.margin(pose.shoulder) + cell.arm.elbow.margin(pose.elbow)
    } else {
      missed += 1
    }
  }

  Score { missed, least_margin: least else 0, total_margin: total }
}

data Trial { mount: Mount, score: Score }

fn try_mount(cell: Cell, shapes: [Shape], mount: Mount) -> Trial? {
  frame = cell.base.frame(mount)
  if has_room(cell, shapes, frame) {
    Trial { mount, score: score(cell, shapes, frame) }
  } else {
    none
  }
}

pub type Outcome =
  | chosen(mount: Mount, margin: Degrees)
  | falls_short(closest: Mount)  // No mount reaches more stations than this one.
  | no_room
  | no_fit

pub fn Outcome.shown_mount(self) -> Mount? {
  match self {
    :chosen(mount, _) | :falls_short(mount) => mount
    :no_room | :no_fit => none
  }
}

pub data Plan {
  outcome: Outcome,
  fitting_count: Size,
  with_room_count: Size,
  workable_count: Size,  // These are the mounts that reach every station.
}

pub fn plan(cell: Cell) -> Plan {
  // The chosen mount is on the grid, has room, and reaches every station with the stated margin.
  claim if result.outcome is :chosen(mount, margin) { margin >= 0 and works(cell, mount, margin) }

  // The base is never bolted down on an obstacle.
  claim if result.outcome is :chosen(mount, _) {
    every obstacle in cell.obstacles {
      not cell.base.footprint(cell.base.frame(mount)).touches(obstacle.shape())
    }
  }

  // If any mount works, one is chosen, and its margin is at least as wide.
  claim every other: Mount, other_margin: Degrees {
    if works(cell, other, other_margin) {
      result.outcome is :chosen(_, margin) and margin >= other_margin
    }
  }

  shapes = cell.shapes()
  mounts = cell.base.mounts(cell.table)
  trials = mounts.filter_map(mount => try_mount(cell, shapes, mount))
  outcome: Outcome = match trials.max_by(trial => trial.score.rank()) {
    some(best) if best.score.missed == 0 => :chosen(best.mount, best.score.least_margin)
    some(best) => :falls_short(best.mount)
    none => if mounts.is_empty() { :no_fit } else { :no_room }
  }

  Plan {
    outcome,
    fitting_count: mounts.size,
    with_room_count: trials.size,
    workable_count: trials.count(trial => trial.score.missed == 0),
  }
}
