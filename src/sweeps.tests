import random { Rng }
import ./arm { Gripper, Limits, Link }
import ./geometry { Vec, direction, vec }
import ./model
import ./outlines { Outline }
import ./samples { base_in_middle, random_cell }
import ./units { Degrees }

fn pose(shoulder: Degrees, elbow: Degrees) -> Pose { Pose { bend: :right, shoulder, elbow } }

fn random_pose(edit rng: Rng, spread: Int) -> Pose {
  angles = List.filled_by(2, _ => Degrees.units(rng.between(-1_000_000, 1_000_000) * spread))
  pose(angles[0], angles[1])
}

// The links are 300 mm and 250 mm long, and have no width.
fn thin_sweep(from: Pose, to: Pose) -> Sweep {
  free = Limits { min: -360, max: 360 }
  arm = Arm {
    upper_arm: Link { length: 300, width: 0 },
    forearm: Link { length: 250, width: 0 },
    shoulder: free,
    elbow: free,
  }

  Sweep { arm, frame: Frame { origin: vec(0, 0), heading: 0 }, from, to }
}

test "angles never wrap" {
  sweep = thin_sweep(pose(170, 0), pose(-170, 0))
  expect sweep.touches(:disc(vec(400, 0), 5)) and not sweep.touches(:disc(vec(-400, 0), 5))
}

fn random_thin_sweep(edit rng: Rng) -> Sweep {
  thin_sweep(random_pose(edit rng, 360), random_pose(edit rng, 360))
}

// Tries three kinds of speck at a spot that the arm is on at `time`. One is the tip of a needle,
// whose shaft runs off along `outward`.
fn expect_specks_met_by(sweep: Sweep, time: F64, spot: Vec, outward: Vec) {
  far_off = spot + outward * 100_000.0
  needle = Shape.polygon(Outline([spot, far_off, far_off + vec(0.001, 0)]))
  grain = Shape.polygon(Outline([spot, spot + vec(0.001, 0), spot + vec(0, 0.001)]))
  for speck in [needle, grain, :disc(spot, 0.0005)] {
    expect sweep.first_contact([speck]) is some(contact) and contact.time <= time + 1e-9
  }
}

test "a speck is found wherever any part of a link passes over it" (seed: u32) {
  var rng = random.new(seed)
  var sweep = random_thin_sweep(edit rng)
  longest = [1_000_000, 100_000_000][rng.below(2)]
  sweep.arm.upper_arm.length = Mm.units(rng.between(10_000, longest))
  sweep.arm.forearm.length = Mm.units(rng.between(10_000, longest))
  time = rng.float()
  Joints { shoulder, elbow, tool } = sweep.joints(time)
  for spot in [shoulder.mix(elbow, rng.float()), elbow, elbow.mix(tool, rng.float()), tool] {
    expect_specks_met_by(sweep, time, spot, direction(rng.float() * 360.0))
  }
}

test "a speck is found wherever the gripper's rim passes over it" (seed: u32) {
  var rng = random.new(seed)
  var sweep = random_thin_sweep(edit rng)
  diameter = Mm.units(rng.between(1, [1_000, 300_000, 100_000_000][rng.below(3)]))
  sweep.arm.gripper = Gripper { diameter }
  time = rng.float()
  outward = direction(rng.float() * 360.0)
  spot = sweep.joints(time).tool + outward * F64(diameter) / 2.0
  expect_specks_met_by(sweep, time, spot, outward)
}

// A wall, a corner and a huge drum, which each lie beyond (x, 0) and come nearest to the shoulder
// there. The first two go back as far as `far_x`.
fn obstacles_beyond(x: F64, far_x: F64) -> List<Shape> {
  wall = Shape.polygon(Outline([vec(x, -900), vec(x, 900), vec(far_x, 0)]))
  corner = Shape.polygon(Outline([vec(x, 0), vec(far_x, 50), vec(far_x, -50)]))
  [wall, corner, :disc(vec(x + 5000.0, 0), 5000)]
}

// `obstacles_at` places obstacles so that the sweep passes them with a given gap.
fn expect_a_micrometre_is_enough(sweep: Sweep, obstacles_at: fn(F64) -> List<Shape>) {
  for gap in [0.0, 0.0009, 0.001] {
    for obstacle in obstacles_at(gap) { expect sweep.touches(obstacle) == (gap < 0.001) }
  }
}

test "a micrometre is enough in passing, and none isn't" {
  sweep = thin_sweep(pose(-41, 0), pose(73, 0))
  expect_a_micrometre_is_enough(sweep, gap => {
    behind_the_shoulder = Shape.disc(vec(-10.0 - gap, 0), 10)
    obstacles_beyond(550.0 + gap, 900) + [behind_the_shoulder]
  })
}

test "a micrometre is enough for the gripper too, even far beyond the links' reach" {
  var sweep = thin_sweep(pose(-41, 0), pose(73, 0))
  sweep.arm.gripper = Gripper { diameter: 900 }
  expect_a_micrometre_is_enough(sweep, gap => obstacles_beyond(1000.0 + gap, 1900))
  expect sweep.clearance([:disc(vec(1030, 0), 10)]) == Mm(19.999)
}

test "the first obstacle is the one that's met first, or listed first in a tie" {
  posts: List<Shape> = [:disc(vec(400, 100), 5), :disc(vec(400, -100), 5), :disc(vec(400, -100), 5)]
  expect thin_sweep(pose(-60, 0), pose(60, 0)).first_contact(posts)?.obstacle == 1
  expect thin_sweep(pose(60, 0), pose(-60, 0)).first_contact(posts)?.obstacle == 0
}

test "a clearance is never long, and there's none without obstacles" {
  sweep = thin_sweep(pose(-41, 0), pose(73, 0))
  expect sweep.clearance([:disc(vec(580, 0), 10)]) == Mm(19.999)
  expect sweep.clearance([]) is none
}

test "the first contact, or else the clearance, is the model's" (seed: u32) {
  var rng = random.new(seed)
  cell = random_cell(seed)
  (frame, stand) = base_in_middle(rng.float() * 360.0)
  spread = [30, 120, 360][rng.below(3)]
  (from, to) = (random_pose(edit rng, spread), random_pose(edit rng, spread))
  sweep = Sweep { arm: cell.arm, frame, from, to }
  contact = sweep.first_contact(cell.shapes())
  expect contact?.obstacle == model.first_met(cell, stand, from, to)
  if contact is none and sweep.clearance(cell.shapes()) is some(clearance) {
    least = model.clearance(cell, stand, from, to)
    expect least - 0.002 < F64(clearance) <= least
  }
}
