import random
import ./arm { Bend, Limits }
import ./geometry { Frame, direction, vec }
import ./model
import ./samples { gearbox }
import ./shapes { Shape }

// The angles are coarse and the limits are even, so that many tours tie.
test "the best tour is the one that trying them all finds" (seed: u32, repeat: Bool) {
  var rng = random.new(seed), cell = gearbox()
  cell.arm.shoulder = Limits { min: -150, max: 150 }
  cell.arm.elbow = cell.arm.shoulder
  obstacles = List.filled_by(rng.between(0, 3), _ => {
    Shape.disc(direction(rng.float() * 360.0) * F64(rng.between(300, 600)), 10)
  })

  site = Site {
    arm: cell.arm,
    frame: Frame { origin: vec(0, 0), heading: 0 },
    obstacles,
    tuck: 140,
  }

  choices = List.filled_by(rng.between(2, 4), _ => List.filled_by(rng.between(1, 4), _ => Pose {
    bend: Bend.all[rng.below(2)],
    shoulder: Degrees(rng.between(0, 3) * 80 - 120),
    elbow: Degrees(rng.between(0, 3) * 40 - 60),
  }))

  elsewhere = Pose { bend: :right, shoulder: Degrees(rng.between(0, 140)), elbow: 0 }
  margin = cell.arm.margin(elsewhere)
  start = Merit { blocked: 0, least_margin: margin, tucked: 0, total_margin: margin + 150 }
  found = best_tour(site, choices, repeat, start)
  best = model.best_run(cell, choices, [elsewhere], repeat, (from, to) => site.way(from, to))
  expect found.merit.rank() == best.rank
  expect found.poses == best.poses
}
