import random
import ./outlines { Outline }
import ./samples
import ./units { Mm }

const sample = Arm {
  upper_arm: Link { length: 400, width: 60 },
  forearm: Link { length: 300, width: 40 },
  shoulder: Limits { min: -130, max: 130 },
  elbow: Limits { min: -150, max: 150 },
}

const at_origin = Frame { origin: vec(0, 0), heading: 0 }
const square_pose = Pose { bend: :right, shoulder: 0, elbow: 90 }
const mirror_pose = Pose { bend: :left, shoulder: 73.739795, elbow: -90 }

test "a 3-4-5 triangle is reached with the elbow on either side" {
  expect sample.attempt(at_origin, [], vec(400, 300), :right) == :reached(square_pose)
  expect sample.attempt(at_origin, [], vec(400, 300), :left) == :reached(mirror_pose)
}

test "the elbow with the wider margin is used" {
  expect sample.best_pose(at_origin, [], vec(400, 300)) == square_pose
  expect sample.best_pose(at_origin, [], vec(400, -300))?.bend == :left
  expect sample.margin(square_pose) == 60
}

test "full stretch is reachable, and a micrometre more isn't" {
  frame = Frame { origin: vec(0.1, 0.7), heading: 0 }
  expect sample.attempt(frame, [], vec(420.1, 560.7), :right) is :reached(_)
  expect sample.attempt(at_origin, [], vec(700.001, 0), :right) == :too_far
}

test "each refusal has its reason" {
  expect sample.attempt(at_origin, [], vec(99.999, 0), :right) == :too_near
  expect sample.attempt(at_origin, [], vec(110, 0), :right) is :past_elbow_limit(_)
  expect sample.attempt(at_origin, [], vec(-700, 0), :right) == :past_shoulder_limit(180)
}

test "a joint may stand exactly at its limit" {
  tight = Arm { ..sample, shoulder: Limits { min: 0, max: 10 }, elbow: Limits { min: 0, max: 90 } }
  expect tight.best_pose(at_origin, [], vec(400, 300)) == square_pose
  expect tight.best_pose(at_origin, [], vec(399.999, 300)) is none
}

test "an arm at full stretch may have both joints at their limits" {
  tight = Arm { ..sample, shoulder: Limits { min: 0, max: 90 }, elbow: Limits { min: 0, max: 150 } }

  // As floats, these two points are a hair less than 700 mm apart.
  frame = Frame { origin: vec(338.6, 50), heading: 0 }
  expect tight.best_pose(frame, [], vec(1038.6, 50)) == Pose { bend: :right, shoulder: 0, elbow: 0 }
}

test "a straight, square or folded pose is found even if the limits allow no other" (seed: u32) {
  var rng = random.new(seed)
  longest = [1_000_000, 100_000_000][rng.below(2)]
  links = List.filled_by(2, _ => Link { length: Mm.units(rng.between(10_000, longest)), width: 0 })
  if links[0] == links[1] { return }  // Folded, these would put the tool on the shoulder's axis.
  origin = vec(rng.float(), rng.float()) * F64(Mm.units(longest))
  frame = Frame { origin, heading: rng.float() * 360.0 }
  shoulder = Degrees(rng.between(-180, 180))
  for elbow in [Degrees(-180), -90, 0, 90, 180] {
    arm = Arm {
      upper_arm: links[0],
      forearm: links[1],
      shoulder: Limits { min: shoulder, max: shoulder },
      elbow: Limits { min: elbow, max: elbow },
    }

    target = arm.joints(frame, Pose { bend: :right, shoulder, elbow }).tool
    expect arm.best_pose(frame, [], target) is not none
  }
}

test "limits may run past half a turn" {
  wide = Arm { ..sample, shoulder: Limits { min: 100, max: 300 } }
  expect wide.best_pose(at_origin, [], vec(0, -700))?.shoulder == 270
}

test "the elbow swings to the other side of an obstacle" {
  expect sample.best_pose(at_origin, [:disc(vec(400, 0), 10)], vec(400, 300)) == mirror_pose
}

test "grazing the edge of either link is touching" {
  center = each(vec(200, -40), vec(430, 150), vec(400, 330))
  expect sample.attempt(at_origin, [:disc(center, 10)], vec(400, 300), :right) == :blocked(0)
  expect sample.attempt(at_origin, [:disc(center, 9.99)], vec(400, 300), :right) is :reached(_)
}

test "a gap of under a micrometre is a touch" {
  expect sample.attempt(at_origin, [:disc(vec(200, -40), 9.9991)], vec(400, 300), :right)
    == :blocked(0)
  expect sample.attempt(at_origin, [:disc(vec(200, -40), 9.9989)], vec(400, 300), :right)
    is :reached(_)
}

test "a micrometre between the tool and an obstacle is always enough, and none never is" (
  seed: u32,
) {
  var rng = random.new(seed)
  length = Mm.units(rng.between(100_000, 1_500_000))
  link = Link { length, width: Mm(rng.between(0, 80)) }
  free = Limits { min: -180, max: 180 }
  arm = Arm { upper_arm: link, forearm: link, shoulder: free, elbow: free }
  (x, y) = (Mm.units(rng.between(0, 90_000_000)), rng.float() * 90_000.0)
  target = vec(F64(x), y)

  // The arm comes from the left, so its tool is the nearest part to an obstacle on the right.
  outward = direction(rng.float() * 40.0 - 20.0) * F64(length) * (1.5 + rng.float() / 2.0)
  frame = Frame { origin: target - outward, heading: rng.float() * 360.0 }
  for gap in [Mm(0), 0.001] {
    edge = vec(F64(x + gap) + F64(link.width) / 2.0, y)
    wall = Shape.polygon(Outline([edge - vec(0, 50), edge + vec(50, 0), edge + vec(0, 50)]))
    for obstacle in [wall, :disc(edge + vec(10, 0), 10)] {
      expect (arm.best_pose(frame, [obstacle], target) is none) == (gap == 0)
      expect (arm.obstacle_at([obstacle], target) is none) == (gap > 0)
    }
  }
}

test "wherever a pose within the limits puts the tool, one as good is found" (seed: u32) {
  var rng = random.new(seed)
  longest = [1_000_000, 100_000_000][rng.below(2)]
  links = List.filled_by(2, _ => Link { length: Mm.units(rng.between(10_000, longest)), width: 0 })
  angles = List.filled_by(2, _ => Degrees(rng.between(-400, 400)))
  limits = angles.map(angle => Limits {
    min: angle - Degrees(rng.between(1, 300)),
    max: angle + Degrees(rng.between(1, 300)),
  })

  arm = Arm { upper_arm: links[0], forearm: links[1], shoulder: limits[0], elbow: limits[1] }
  frame = Frame { origin: vec(rng.float(), rng.float()) * 1000.0, heading: rng.float() * 360.0 }
  known = Pose { bend: :right, shoulder: angles[0], elbow: angles[1] }
  target = arm.joints(frame, known).tool

  found = arm.best_pose(frame, [], target) else panic("no pose was found")
  expect (arm.joints(frame, found).tool - target).length() < 0.01
  expect arm.margin(found) >= arm.margin(known) - 0.001
}

test "every turn within the limits is a pose, with either elbow" {
  expect sample.all_poses(at_origin, [], vec(400, 300)) == [square_pose, mirror_pose]
  expect sample.all_poses(at_origin, [], vec(701, 0)).is_empty()

  two_turns = Limits { min: -360, max: 360 }
  wide = Arm { ..sample, shoulder: two_turns, elbow: two_turns }
  expect wide.all_poses(at_origin, [], vec(400, 300)).size == 6 + 4
  right_only = wide.all_poses(at_origin, [:disc(vec(112, 384), 10)], vec(400, 300))
  expect right_only.map(pose => (pose.shoulder, pose.elbow))
    == [(360, 90), (360, -270), (0, 90), (0, -270), (-360, 90), (-360, -270)]
}

test "the arm touches an obstacle just when it has grown by its gap" (seed: u32, angles: [i16; 2]) {
  cell = samples.random_cell(seed)
  (frame, _) = samples.base_in_middle(0)
  joints = cell.arm.joints_at(frame, F64(angles[0]), F64(angles[1]))
  for shape in cell.shapes() {
    gap = cell.arm.gap(joints, shape)
    expect cell.arm.touches(joints, shape, max(gap - 0.0009, 0.0))
    expect gap < 0.001 or not cell.arm.touches(joints, shape, gap - 0.001)
  }
}
