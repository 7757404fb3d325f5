import random
import ./geometry { vec }
import ./model
import ./samples { base_in_middle, gearbox, random_cell }

// Swings the example's arm, at full stretch, from its right to its left.
fn way_past(posts: [(F64, F64)], tuck: Tuck?, elbow_max: Degrees = 145) -> Way {
  var arm = gearbox().arm
  arm.elbow.max = elbow_max
  obstacles = posts.map(((x, y)) => Shape.disc(vec(x, y), 10))
  site = Site { arm, frame: Frame { origin: vec(0, 0), heading: 0 }, obstacles, tuck }
  from = Pose { bend: :right, shoulder: -90, elbow: 0 }
  site.way(from, Pose { ..from, shoulder: 90 })
}

test "a move is direct if it can be, and else tucked if it may be" {
  expect way_past([(700, 0)], 140) == :direct
  expect way_past([(500, 0)], 140) == :tucked(140)
  expect way_past([(500, 0)], none) == :blocked
  expect way_past([(300, 0)], 140) == :blocked
}

test "the elbow tucks the other way if it would touch, as it folds or unfolds" {
  expect way_past([(500, 0), (200, -400)], 140) == :tucked(-140)
  expect way_past([(500, 0), (-200, 400)], 140) == :tucked(-140)
  expect way_past([(500, 0), (200, -400), (200, 400)], 140) == :blocked
}

test "a tuck may be at a limit, but not past it" {
  expect way_past([(500, 0)], 140, elbow_max: 140) == :tucked(140)
  expect way_past([(500, 0)], 140, elbow_max: 139.999999) == :tucked(-140)
}

test "a move is made as the model makes it" (seed: u32) {
  var rng = random.new(seed)
  cell = random_cell(seed)
  (frame, stand) = base_in_middle(rng.float() * 360.0)
  poses = List.filled_by(2, _ => Pose {
    bend: :right,
    shoulder: Degrees(rng.between(-60, 60)),
    elbow: Degrees(rng.between(-90, 90)),
  })

  tuck: Tuck = Degrees(rng.between(90, 180))
  site = Site { arm: cell.arm, frame, obstacles: cell.shapes(), tuck }
  expect site.way(poses[0], poses[1]) == model.way(cell, stand, tuck, poses[0], poses[1])
}
