// What the arm passes on its way, as both joints turn steadily from one pose to another.
//
// Sampling poses could miss a thin obstacle. So each part of the way is measured as a whole, along
// straight lines, less the most that the true curves can stray from them. If that leaves a doubt,
// the part is halved, which quarters the straying.
import ./arm { Arm, Joints, Pose }
import ./geometry { Frame, Segment }
import ./shapes { Shape }
import ./units { Mm }

pub data Sweep { arm: Arm, frame: Frame, from: Pose, to: Pose }

// Time runs from 0 to 1.
pub fn Sweep.joints(self, time: F64) -> Joints {
  shoulder = F64(@from.shoulder) + F64(@to.shoulder - @from.shoulder) * time
  elbow = F64(@from.elbow) + F64(@to.elbow - @from.elbow) * time
  @arm.joints_at(@frame, shoulder, elbow)
}

// A path strays from its chord by at most an eighth of its acceleration. This covers the joints'
// paths, and the path that any point within `range` of the shoulder takes as seen from either link.
fn Sweep.most_straying(self, range: F64) -> F64 {
  upper_turn = F64(@to.shoulder - @from.shoulder).to_radians()
  elbow_turn = F64(@to.elbow - @from.elbow).to_radians()
  (upper, elbow, forearm) =
    (upper_turn.powi(2), elbow_turn.powi(2), (upper_turn + elbow_turn).powi(2))
  max(range * upper, range * forearm + F64(@arm.upper_arm.length) * max(upper, elbow)) / 8.0
}

// The joints are kept with their time, so that two neighboring parts of the way can share them.
data Instant { time: F64, joints: Joints }

fn Sweep.at(self, time: F64) -> Instant { Instant { time, joints: @joints(time) } }

// Each part of the arm is a bar. The gripper's has no length, which makes it a disc.
type Part = forearm | upper_arm | gripper

fn Part.bar(self, joints: Joints) -> Segment {
  match self {
    :forearm => Segment { from: joints.elbow, to: joints.tool }
    :upper_arm => Segment { from: joints.shoulder, to: joints.elbow }
    :gripper => Segment { from: joints.tool, to: joints.tool }
  }
}

// Whether it touches the obstacle on its way, if every path is taken to be straight.
inline fn Part.meets(self, obstacle: Shape, start: Joints, end: Joints, radius: F64) -> Bool {
  match self {
    :forearm | :upper_arm => obstacle.meets_moving_bar(@bar(start), @bar(end), radius)
    :gripper =>
      obstacle.touches_bar_from_outside(Segment { from: start.tool, to: end.tool }, radius)
  }
}

// Whether any part passes `test`, which is also given how thick that part is all round.
inline fn any_part(arm: Arm, test: fn(Part, F64) -> Bool) -> Bool {
  test(:forearm, F64(arm.forearm.width) / 2.0)
    or test(:upper_arm, F64(arm.upper_arm.width) / 2.0)
    or (arm.jutting_radius() is some(radius) and test(:gripper, radius))
}

// A doubt of less than this, in mm, is settled as a touch.
const least_doubt = 1e-6

// The arm is clear at `start`. `straying` is that of the whole sweep.
fn Sweep.touches_between(
  self,
  obstacle: Shape,
  padding: F64,
  straying: F64,
  start: Instant,
  end: Instant,
) -> Bool {
  doubt = straying * (end.time - start.time).powi(2)
  may_touch = any_part(@arm, (part, radius) => {
    part.meets(obstacle, start.joints, end.joints, radius + padding + doubt)
  })

  if not may_touch { return false }
  if doubt < least_doubt { return true }

  middle = @at((start.time + end.time) / 2.0)
  touches_midway = any_part(@arm, (part, radius) => {
    obstacle.touches_bar_from_outside(part.bar(middle.joints), radius + padding)
  })

  touches_midway
    or @touches_between(obstacle, padding, straying, start, middle)
    or @touches_between(obstacle, padding, straying, middle, end)
}

// Whether the arm touches the obstacle by the time `until`, if it's `padding` larger all round.
pub fn Sweep.touches(self, obstacle: Shape, padding: F64 = 0.0, until: F64 = 1.0) -> Bool {
  // Nothing beyond this can be touched. The last millimetre is to spare.
  range = @arm.full_reach() + @arm.overhang() + padding + 1.0
  if not obstacle.touches_disc(@frame.origin, range) { return false }

  straying = @most_straying(range + obstacle.corner_radius())
  start = @at(0)
  @arm.touches(start.joints, obstacle, padding)
    or @touches_between(obstacle, padding, straying, start, @at(until))
}

pub data Contact { obstacle: Int, time: F64 }

pub fn Sweep.first_contact(self, obstacles: [Shape]) -> Contact? {
  claim (result is none) == every obstacle in obstacles { not @touches(obstacle) }

  touched = try obstacles.find_where(obstacle => @touches(obstacle))
  var contact = Contact { obstacle: touched, time: 1 }, clear_until = 0.0
  while contact.time - clear_until > 1e-9 {
    time = (clear_until + contact.time) / 2.0
    match obstacles.find_where(obstacle => @touches(obstacle, until: time)) {
      some(obstacle) => contact = Contact { obstacle, time }
      none => clear_until = time
    }
  }

  contact
}

// The least gap of a sweep that touches nothing. It's up to 0.002 mm short, and never long.
pub fn Sweep.clearance(self, obstacles: [Shape]) -> Mm? {
  at_start = try obstacles.map(obstacle => @arm.gap(@joints(0), obstacle)).min()
  var fits = Mm(0), too_much = Mm.from_float(at_start, :ceiling) else panic("a gap is finite")
  while too_much - fits > 0.001 {
    padding = Mm.units((fits + too_much).units / 2)
    if obstacles.any(obstacle => @touches(obstacle, F64(padding))) {
      too_much = padding
    } else {
      fits = padding
    }
  }

  fits
}
