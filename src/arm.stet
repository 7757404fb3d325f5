// The arm: where its joints must be to put the tool on a point, and whether it may stand that way.
import json { Json }
import ./geometry { Frame, Segment, Vec, bearing, direction, vec }
import ./shapes { Shape }
import ./units { Degrees, Length, Width }

// A link is a bar with round ends, which are centered on its two joints.
pub data Link { length: Length, width: Width }

// A joint may have more than one turn of travel.
type Limit = Degrees where -36_000 <= it <= 36_000
pub data Limits { min: Limit, max: Limit } where min <= max, "has its min above its max"

// A disc that's centered on the tool point.
pub data Gripper { diameter: Length }

pub data Arm {
  upper_arm: Link,
  forearm: Link,
  shoulder: Limits,
  elbow: Limits,
  gripper: Gripper? = none,
}

pub Arm is Json

// The side that the elbow is on, looking from the shoulder to the tool.
pub table Bend | sign: F64 {
  right        | 1.0
  left         | -1.0
}

// Both angles are counterclockwise: the shoulder's from the base's heading, and the elbow's from
// straight.
pub data Pose { bend: Bend, shoulder: Degrees, elbow: Degrees }

pub type Attempt =
  | reached(Pose)
  | too_far
  | too_near
  | past_shoulder_limit(needed: Degrees)
  | past_elbow_limit(needed: Degrees)
  | blocked(obstacle: Int)

// How far the angle is from the nearer limit. It's negative outside the limits.
pub fn Limits.margin(self, angle: Degrees) -> Degrees {
  claim (result >= 0) == (@min <= angle <= @max)
  claim angle - result >= @min and angle + result <= @max
  claim angle - result == @min or angle + result == @max

  min(angle - @min, @max - angle)
}

const full_turn: Degrees = 360

// Of all the angles that point the same way as this one, returns the one with the widest margin.
fn Limits.best_turn(self, angle: Degrees) -> Degrees {
  claim (result - angle) % full_turn == 0
  claim every other: Limit {
    if (other - angle) % full_turn == 0 { @margin(other) <= @margin(result) }
  }

  twice_to_middle = @min + @max - angle * 2
  angle + full_turn * (twice_to_middle + full_turn).units.floor_div(2 * full_turn.units)
}

// Every angle within the limits that points the same way as this one, from the highest down.
fn Limits.turns(self, angle: Degrees) -> List<Degrees> {
  claim every other: Degrees {
    result.has(other) == (@min <= other <= @max and (other - angle) % full_turn == 0)
  }

  var found = List<Degrees>()
  var turn = angle + full_turn * (@max - angle).units.floor_div(full_turn.units)
  while turn >= @min {
    found.push(turn)
    turn -= full_turn
  }

  found
}

pub fn Arm.margin(self, pose: Pose) -> Degrees {
  // It's the most that both joints could turn, either way, and stay within their limits.
  claim every turn: Degrees {
    (turn <= result)
      == (@shoulder.min + turn <= pose.shoulder <= @shoulder.max - turn
        and @elbow.min + turn <= pose.elbow <= @elbow.max - turn)
  }

  min(@shoulder.margin(pose.shoulder), @elbow.margin(pose.elbow))
}

// Whether both joints are at least this far inside their limits.
pub spec fn Arm.keeps(self, pose: Pose, margin: Degrees) -> Bool {
  @shoulder.min + margin <= pose.shoulder <= @shoulder.max - margin
    and @elbow.min + margin <= pose.elbow <= @elbow.max - margin
}

pub fn Arm.full_reach(self) -> F64 { F64(@upper_arm.length + @forearm.length) }

// The gripper's radius, if it sticks out of the forearm's round end. No other can come nearer to
// anything than the forearm does.
pub fn Arm.jutting_radius(self) -> F64? {
  gripper = try @gripper
  if gripper.diameter > @forearm.width { F64(gripper.diameter) / 2.0 } else { none }
}

// How far the arm extends all round the tool point.
fn Arm.tool_radius(self) -> F64 { @jutting_radius() else (F64(@forearm.width) / 2.0) }

// No part of the arm is more than this beyond its full reach.
pub fn Arm.overhang(self) -> F64 { max(F64(@upper_arm.width) / 2.0, @tool_radius()) }

// Where the joints are on the table.
pub data Joints { shoulder: Vec, elbow: Vec, tool: Vec }

pub fn Arm.joints(self, frame: Frame, pose: Pose) -> Joints {
  @joints_at(frame, F64(pose.shoulder), F64(pose.elbow))
}

pub fn Arm.joints_at(self, frame: Frame, shoulder_angle: F64, elbow_angle: F64) -> Joints {
  upper_heading = frame.heading + shoulder_angle
  elbow = frame.origin + direction(upper_heading) * F64(@upper_arm.length)
  tool = elbow + direction(upper_heading + elbow_angle) * F64(@forearm.length)
  Joints { shoulder: frame.origin, elbow, tool }
}

// The distance from the obstacle to the nearest edge of a link or the gripper.
pub fn Arm.gap(self, joints: Joints, obstacle: Shape) -> F64 {
  // Clearances are measured by this, so it's never more than a wide gripper's own gap.
  claim if @gripper is some(gripper) and gripper.diameter > @forearm.width {
    not result > obstacle.gap_to_point(joints.tool) - F64(gripper.diameter) / 2.0
  }

  upper_gap = obstacle.gap_to(Segment { from: joints.shoulder, to: joints.elbow })
  forearm_gap = obstacle.gap_to(Segment { from: joints.elbow, to: joints.tool })
  link_gap = min(upper_gap - F64(@upper_arm.width) / 2.0, forearm_gap - F64(@forearm.width) / 2.0)
  radius = @jutting_radius() else return link_gap
  min(link_gap, obstacle.gap_to_point(joints.tool) - radius)
}

// Whether that gap is a touch, if the arm is `padding` larger all round. It's inline since a large
// cell spends most of its time here.
pub inline fn Arm.touches(self, joints: Joints, obstacle: Shape, padding: F64 = 0.0) -> Bool {
  // Poses are judged by this, so it's true whenever a wide gripper touches.
  claim if @gripper is some(gripper) and gripper.diameter > @forearm.width {
    result or not obstacle.touches_disc(joints.tool, F64(gripper.diameter) / 2.0 + padding)
  }

  upper_arm = Segment { from: joints.shoulder, to: joints.elbow }
  forearm = Segment { from: joints.elbow, to: joints.tool }
  obstacle.touches_bar(upper_arm, F64(@upper_arm.width) / 2.0 + padding)
    or obstacle.touches_bar(forearm, F64(@forearm.width) / 2.0 + padding)
    or (@jutting_radius() is some(radius) and obstacle.touches_disc(joints.tool, radius + padding))
}

pub fn Arm.touches_any(self, frame: Frame, obstacles: [Shape], pose: Pose) -> Bool {
  claim @allows(frame, obstacles, pose) == (@keeps(pose, 0) and not result)

  joints = @joints(frame, pose)
  obstacles.any(obstacle => @touches(joints, obstacle))
}

// An obstacle that the forearm's end or the gripper would touch at the target, in any pose and from
// any mount.
pub fn Arm.obstacle_at(self, obstacles: [Shape], target: Vec) -> Int? {
  tool = Shape.disc(target, @tool_radius())
  obstacles.find_where(obstacle => tool.touches(obstacle))
}

fn rounded(degrees: F64) -> Degrees {
  Degrees.units((degrees * 1e6).round().to_int() else panic("an angle is finite"))
}

// Rounding mustn't lose a target that's exactly at full stretch, or at full fold.
const rounding_slack = 1e-7

// Near those two poses, a float's last digit is worth millionths of a degree, which would put a
// joint that's exactly at its limit past it. So a distance this small, in mm, counts as none.
fn without_noise(distance: F64) -> F64 {
  if distance < 1e-9 { 0.0 } else { distance }
}

// The pose that puts the tool on the target, whatever the limits and obstacles say.
fn Arm.solve(self, frame: Frame, target: Vec, bend: Bend) -> Pose? {
  claim if result is some(usual) {
    every pose: Pose, margin: Degrees {
      if is_turn_of(usual, pose) and @keeps(pose, 0) and @keeps(pose, margin) {
        @keeps(usual, margin)
      }
    }
  }

  offset = target - frame.origin
  distance = offset.length()
  farthest = @full_reach()
  nearest = F64(@upper_arm.length - @forearm.length).abs()
  if distance > farthest + rounding_slack or distance < nearest - rounding_slack { return none }

  // The half-angle form of the law of cosines stays accurate when the links are nearly in line.
  short_of_straight = (without_noise(farthest - distance) * (farthest + distance)).sqrt()
  short_of_folded = (without_noise(distance - nearest) * (distance + nearest)).sqrt()
  elbow = bend.sign * 2.0 * bearing(vec(short_of_folded, short_of_straight))
  tool_at_zero = vec(F64(@upper_arm.length), 0) + direction(elbow) * F64(@forearm.length)
  shoulder = bearing(offset) - bearing(tool_at_zero) - frame.heading
  Pose {
    bend,
    shoulder: @shoulder.best_turn(rounded(shoulder)),
    elbow: @elbow.best_turn(rounded(elbow)),
  }
}

// The spec's rule: the pose is within the joint limits, and touches no obstacle.
pub spec fn Arm.allows(self, frame: Frame, obstacles: [Shape], pose: Pose) -> Bool {
  @shoulder.min <= pose.shoulder <= @shoulder.max
    and @elbow.min <= pose.elbow <= @elbow.max
    and every obstacle in obstacles { not @touches(@joints(frame, pose), obstacle) }
}

// Tries to reach the target with the elbow on one side.
pub fn Arm.attempt(self, frame: Frame, obstacles: [Shape], target: Vec, bend: Bend) -> Attempt {
  claim (result is :reached(_))
    == (@solve(frame, target, bend) is some(pose) and @allows(frame, obstacles, pose))
  claim if result is :reached(pose) { @solve(frame, target, bend) == pose }

  // The reason that's given for a refusal is true of the pose that the target needs.
  claim match @solve(frame, target, bend) {
    none => result is :too_far | :too_near
    some(pose) => match result {
      :reached(_) => pose.bend == bend
      :too_far | :too_near => false
      :past_shoulder_limit(needed) =>
        needed == pose.shoulder and not (@shoulder.min <= needed <= @shoulder.max)
      :past_elbow_limit(needed) => needed == pose.elbow and not (@elbow.min <= needed <= @elbow.max)
      :blocked(at) => 0 <= at < obstacles.size and @touches(@joints(frame, pose), obstacles[at])
    }
  }

  pose = @solve(frame, target, bend) else {
    return if (target - frame.origin).length() > @full_reach() { :too_far } else { :too_near }
  }

  if @elbow.margin(pose.elbow) < 0 { return :past_elbow_limit(pose.elbow) }
  if @shoulder.margin(pose.shoulder) < 0 { return :past_shoulder_limit(pose.shoulder) }
  joints = @joints(frame, pose)
  if obstacles.find_where(obstacle => @touches(joints, obstacle)) is some(at) {
    return :blocked(at)
  }

  :reached(pose)
}

// The allowed pose with the wider margin, or none if the target is unreachable.
pub fn Arm.best_pose(self, frame: Frame, obstacles: [Shape], target: Vec) -> Pose? {
  claim if result is some(best) { @allows(frame, obstacles, best) }
  claim if result is some(best) {
    @solve(frame, target, :right) == best or @solve(frame, target, :left) == best
  }

  claim every bend: Bend {
    if @solve(frame, target, bend) is some(pose) and @allows(frame, obstacles, pose) {
      result is some(best) and @margin(best) >= @margin(pose)
    }
  }

  // Between equal margins, the right elbow wins.
  claim if @solve(frame, target, :right) is some(right) and @allows(frame, obstacles, right) {
    result is some(best) and (best == right or @margin(best) > @margin(right))
  }

  match (@attempt(frame, obstacles, target, :right), @attempt(frame, obstacles, target, :left)) {
    (:reached(right), :reached(left)) => if @margin(left) > @margin(right) { left } else { right }
    (:reached(pose), _) | (_, :reached(pose)) => pose
    else => none
  }
}

// Whether the pose is allowed, and is one that reaches the target, give or take whole turns.
pub spec fn Arm.reaches(self, frame: Frame, obstacles: [Shape], target: Vec, pose: Pose) -> Bool {
  opaque

  @solve(frame, target, pose.bend) is some(usual)
    and @allows(frame, obstacles, usual)
    and is_turn_of(usual, pose)
    and @allows(frame, obstacles, pose)
}

spec fn is_turn_of(usual: Pose, pose: Pose) -> Bool {
  pose.bend == usual.bend
    and (pose.shoulder - usual.shoulder) % full_turn == 0
    and (pose.elbow - usual.elbow) % full_turn == 0
}

// No pose that reaches a target has a wider margin than the usual one.
pub proof fn best_pose_is_widest(
  arm: Arm,
  frame: Frame,
  obstacles: [Shape],
  target: Vec,
  pose: Pose,
  margin: Degrees,
) {
  require arm.reaches(frame, obstacles, target, pose), arm.keeps(pose, margin)

  claim if arm.best_pose(frame, obstacles, target) is some(best) { arm.keeps(best, margin) }
}

// Every pose that reaches the target: with either elbow, and in any turn of either joint.
pub fn Arm.all_poses(self, frame: Frame, obstacles: [Shape], target: Vec) -> List<Pose> {
  claim every pose: Pose { result.has(pose) == @reaches(frame, obstacles, target, pose) }

  @poses_with(frame, obstacles, target, :right) + @poses_with(frame, obstacles, target, :left)
}

fn Arm.poses_with(self, frame: Frame, obstacles: [Shape], target: Vec, bend: Bend) -> List<Pose> {
  claim every pose in result { @reaches(frame, obstacles, target, pose) }
  claim every pose: Pose {
    if pose.bend == bend and @reaches(frame, obstacles, target, pose) { result.has(pose) }
  } by {
    unfold @reaches(frame, obstacles, target, pose)
  }

  // Floats put each turn in a slightly different place, so each is tested.
  :reached(usual) = @attempt(frame, obstacles, target, bend) else return []
  @turns(usual).filter(pose => not @touches_any(frame, obstacles, pose))
}

fn Arm.turns(self, usual: Pose) -> List<Pose> {
  claim every pose in result { is_turn_of(usual, pose) and @keeps(pose, 0) }
  claim every pose: Pose {
    if is_turn_of(usual, pose) and @keeps(pose, 0) { result.has(pose) }
  }

  combinations(usual.bend, @shoulder.turns(usual.shoulder), @elbow.turns(usual.elbow))
}

fn combinations(bend: Bend, shoulders: [Degrees], elbows: [Degrees]) -> List<Pose> {
  claim every pose: Pose {
    result.has(pose)
      == (pose.bend == bend and shoulders.has(pose.shoulder) and elbows.has(pose.elbow))
  }

  var poses = List<Pose>()
  for shoulder in shoulders {
    for elbow in elbows { poses.push(Pose { bend, shoulder, elbow }) }
  }

  poses
}
