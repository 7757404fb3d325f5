// A slow, plain model of the spec, which other tests compare the program with. It reads a cell's
// fields and calls none of the program's functions, so that a slip in one of them isn't made twice.
import ./arm { Bend, Limits, Pose }
import ./cells { Cell, Obstacle, Route, Tuck }
import ./geometry { Vec }
import ./moves { Way }
import ./units { Degrees, Mm, Point }

// This is the least that rounds to a micrometre, at four places.
pub const least_gap = 0.00095

fn xy(x: Mm, y: Mm) -> Vec { Vec { x: F64(x), y: F64(y) } }

pub fn spot(point: Point) -> Vec { xy(point.x, point.y) }

fn degrees_between(from: Vec, to: Vec) -> F64 { from.cross(to).atan2(from.dot(to)).to_degrees() }

// All that's inside an outline or within `radius` of it. A post has one corner, and a link has two.
data Solid { corners: List<Vec>, radius: F64 = 0.0 }

fn rectangle(a: Point, b: Point) -> List<Vec> {
  [xy(a.x, a.y), xy(a.x, b.y), xy(b.x, b.y), xy(b.x, a.y)]
}

fn solid_of(obstacle: Obstacle) -> Solid {
  match obstacle {
    :circle(post) => Solid { corners: [spot(post.center)], radius: F64(post.diameter) / 2.0 }
    :box(box) => Solid { corners: rectangle(box.from, box.to) }
    :polygon(polygon) => Solid { corners: polygon.corners.map(spot) }
  }
}

fn Solid.sides(self) -> List<(Vec, Vec)> {
  List.filled_by(@corners.size, at => (@corners[at], @corners[(at + 1) % @corners.size]))
}

// Seen from inside, the outline goes all the way round.
fn Solid.surrounds(self, point: Vec) -> Bool {
  @corners.size >= 3
    and @sides().sum(((from, to)) => degrees_between(from - point, to - point)).abs() > 180.0
}

fn distance_to_side(point: Vec, from: Vec, to: Vec) -> F64 {
  part = if from == to { 0.0 } else { (point - from).dot(to - from) / (to - from).length_squared() }
  (from.mix(to, part.clamp(0, 1)) - point).length()
}

fn gap(one: Solid, other: Solid) -> F64 {
  if one.surrounds(other.corners[0]) or other.surrounds(one.corners[0]) { return 0.0 }
  var least = F64.infinity()
  for (a, b) in one.sides() {
    for (c, d) in other.sides() {
      least = min(least, min(distance_to_side(a, c, d), distance_to_side(c, a, b)))

      // If the sides cross, they do it where their lines meet.
      slant = (b - a).cross(d - c)
      if slant == 0.0 { continue }
      meeting = a.mix(b, ((c - a).cross(d - c) / slant).clamp(0, 1))
      least = min(least, distance_to_side(meeting, c, d))
    }
  }

  least - one.radius - other.radius
}

// Where the shoulder's axis is, and the unit vector along the base's heading.
pub data Stand { axis: Vec, facing: Vec }

fn Stand.place(self, local: Vec) -> Vec {
  @axis + @facing * local.x + @facing.perpendicular() * local.y
}

// Where the base stands if its first two bolts are at these points.
pub fn stand_on(cell: Cell, first: Vec, second: Vec) -> Stand {
  bolts = cell.base.bolts.map(spot)
  turn = degrees_between(bolts[1] - bolts[0], second - first).to_radians()
  facing = Vec { x: turn.cos(), y: turn.sin() }
  Stand { axis: Stand { axis: first, facing }.place(-bolts[0]), facing }
}

// Tries the first two bolts in every pair of holes.
pub fn fitting_stands(cell: Cell) -> List<Stand> {
  table = cell.table
  holes = List.filled_by(
    table.columns * table.rows,
    at => xy(
      table.first_hole.x + table.pitch.x * (at % table.columns),
      table.first_hole.y + table.pitch.y * (at / table.columns),
    ),
  )

  bolts = cell.base.bolts.map(spot)
  var stands = List<Stand>()
  for first in holes {
    for second in holes {
      if not (second - first).length().is_near((bolts[1] - bolts[0]).length(), 1e-9) { continue }
      stand = stand_on(cell, first, second)
      if bolts.all(bolt => holes.any(hole => (stand.place(bolt) - hole).length() < 1e-9)) {
        stands.push(stand)
      }
    }
  }

  stands
}

pub fn has_room(cell: Cell, stand: Stand) -> Bool {
  corners = rectangle(cell.base.plate.from, cell.base.plate.to)
  var parts: List<Solid> = [Solid { corners: corners.map(corner => stand.place(corner)) }]
  for bolt in cell.base.bolts.map(spot) {
    parts.push(Solid { corners: [stand.place(bolt)], radius: F64(cell.table.hole_diameter) / 2.0 })
  }

  stations = cell.stations.map(station => Solid { corners: [spot(station.at)] })
  (cell.obstacles.map(solid_of) + stations).all(
    other => parts.all(part => gap(part, other) >= least_gap)
  )
}

pub data Joint { angle: Degrees, margin: Degrees }

// Tries each turn that the tests' limits allow.
fn joint(from: Vec, to: Vec, limits: Limits) -> Joint {
  within_a_turn = Degrees.from_float(degrees_between(from, to), :half_even) else panic("finite")
  turns = List.filled_by(5, at => {
    angle = within_a_turn + Degrees(360 * (at - 2))
    Joint { angle, margin: min(angle - limits.min, limits.max - angle) }
  })

  turns.max_by(turn => turn.margin) else panic("there are five")
}

// `gaps` has the arm's distance from each obstacle.
pub data Posture { bend: Bend, shoulder: Joint, elbow: Joint, gaps: List<F64> }

pub fn Posture.margin(self) -> Degrees { min(@shoulder.margin, @elbow.margin) }
pub fn Posture.is_allowed(self) -> Bool { @margin() >= 0 and @gaps.all(each => each >= least_gap) }

// The gripper, if there is one, however small it is.
fn gripper_on(cell: Cell, tool: Vec) -> List<Solid> {
  gripper = cell.arm.gripper else return []
  [Solid { corners: [tool], radius: F64(gripper.diameter) / 2.0 }]
}

fn least_gaps(cell: Cell, parts: [Solid]) -> List<F64> {
  cell.obstacles
    .map(solid_of)
    .map(each => parts.map(part => gap(part, each)).min() else F64.infinity())
}

fn arm_gaps(cell: Cell, axis: Vec, elbow: Vec, tool: Vec) -> List<F64> {
  upper_arm = Solid { corners: [axis, elbow], radius: F64(cell.arm.upper_arm.width) / 2.0 }
  forearm = Solid { corners: [elbow, tool], radius: F64(cell.arm.forearm.width) / 2.0 }
  least_gaps(cell, gripper_on(cell, tool) + [upper_arm, forearm])
}

// Finds the elbow where a circle about the shoulder crosses one about the target.
pub fn posture(cell: Cell, stand: Stand, target: Vec, bend: Bend) -> Posture? {
  (upper, fore) = (cell.arm.upper_arm, cell.arm.forearm)
  distance = (target - stand.axis).length()
  along =
    (F64(upper.length).powi(2) - F64(fore.length).powi(2) + distance.powi(2)) / (2.0 * distance)
  if not along.abs() <= F64(upper.length) { return none }
  aside = (F64(upper.length).powi(2) - along * along).sqrt()
  line_of_sight = Stand { axis: stand.axis, facing: (target - stand.axis) / distance }
  elbow = line_of_sight.place(Vec { x: along, y: if bend is :left { aside } else { -aside } })
  Posture {
    bend,
    shoulder: joint(stand.facing, elbow - stand.axis, cell.arm.shoulder),
    elbow: joint(elbow - stand.axis, target - elbow, cell.arm.elbow),
    gaps: arm_gaps(cell, stand.axis, elbow, target),
  }
}

// The forearm's round end and the gripper are on the target in every pose. These are their gaps to
// the obstacles.
pub fn tool_gaps(cell: Cell, target: Vec) -> List<F64> {
  tool = Solid { corners: [target], radius: F64(cell.arm.forearm.width) / 2.0 }
  least_gaps(cell, gripper_on(cell, target) + [tool])
}

pub fn best_posture(cell: Cell, stand: Stand, target: Vec) -> Posture? {
  Bend.all
    .filter_map(bend => posture(cell, stand, target, bend))
    .filter(each => each.is_allowed())
    .max_by(each => (each.margin(), each.bend is :right))
}

// How many stations are reached, the least margin at them, and the sum of both joints' margins.
pub fn merit(cell: Cell, stand: Stand) -> (Int, Degrees, Degrees) {
  postures = cell.stations.filter_map(station => best_posture(cell, stand, spot(station.at)))
  (
    postures.size,
    postures.map(each => each.margin()).min() else 0,
    postures.sum(each => each.shoulder.margin + each.elbow.margin),
  )
}

// The gap to each obstacle, partway through a steady turn of both joints.
fn gaps_on_the_way(cell: Cell, stand: Stand, from: Pose, to: Pose, time: F64) -> List<F64> {
  upper = (F64(from.shoulder) * (1.0 - time) + F64(to.shoulder) * time).to_radians()
  fore = upper + (F64(from.elbow) * (1.0 - time) + F64(to.elbow) * time).to_radians()
  elbow = Vec { x: upper.cos(), y: upper.sin() } * F64(cell.arm.upper_arm.length)
  tool = elbow + Vec { x: fore.cos(), y: fore.sin() } * F64(cell.arm.forearm.length)
  arm_gaps(cell, stand.axis, stand.place(elbow), stand.place(tool))
}

// Creeps along, in steps that take no part of the arm farther than the nearest obstacle is.
pub fn first_met(cell: Cell, stand: Stand, from: Pose, to: Pose) -> Int? {
  turn = F64((to.shoulder - from.shoulder).abs() + (to.elbow - from.elbow).abs()).to_radians()
  speed = turn * F64(cell.arm.upper_arm.length + cell.arm.forearm.length)
  var time = 0.0
  while time <= 1.0 {
    gaps = gaps_on_the_way(cell, stand, from, to, time)
    if gaps.find_where(each => each < least_gap) is some(at) { return at }
    time += (try gaps.min()) / speed
  }

  none
}

// The least gap of a clear turn. This samples it, and then closes in on each dip.
pub fn clearance(cell: Cell, stand: Stand, from: Pose, to: Pose) -> F64 {
  var least = F64.infinity(), spans: List<(F64, F64, Int)> = [(0.0, 1.0, 400)]
  while spans.pop() is some((start, end, steps)) {
    times = List.filled_by(steps + 1, at => start + (end - start) * F64(at) / F64(steps))
    gaps = times.map(time => gaps_on_the_way(cell, stand, from, to, time).min() else F64.infinity())
    for at, here in gaps {
      least = min(least, here)
      (before, after) = (max(at - 1, 0), min(at + 1, steps))
      if here <= min(gaps[before], gaps[after]) and here + 1e-5 < max(gaps[before], gaps[after]) {
        spans.push((times[before], times[after], 16))
      }
    }
  }

  least
}

// The poses that a move passes through.
pub fn waypoints(from: Pose, to: Pose, way: Way) -> List<Pose> {
  :tucked(elbow) = way else return [from, to]
  [from, Pose { ..from, elbow }, Pose { ..to, elbow }, to]
}

pub fn way(cell: Cell, stand: Stand, tuck: Tuck?, from: Pose, to: Pose) -> Way {
  var ways: List<Way> = [:direct]
  if tuck is some(elbow) { ways.append([:tucked(elbow), :tucked(-elbow)]) }
  for each in ways {
    poses = waypoints(from, to, each)
    limits = cell.arm.elbow
    var is_clear = not (each is :tucked(elbow) and not (limits.min <= elbow <= limits.max))
    for at in 1..poses.size {
      is_clear = is_clear and first_met(cell, stand, poses[at - 1], poses[at]) is none
    }

    if is_clear { return each }
  }

  :blocked
}

// A higher rank is better.
pub data Run { poses: List<Pose>, ways: List<Way>, rank: (Int, Int, Int, Int) }

fn joint_margins(cell: Cell, pose: Pose) -> List<Int> {
  (shoulder, elbow) = (cell.arm.shoulder, cell.arm.elbow)
  [
    min(pose.shoulder - shoulder.min, shoulder.max - pose.shoulder).units,
    min(pose.elbow - elbow.min, elbow.max - pose.elbow).units,
  ]
}

// Tries every combination of the stops' poses. `others` are the poses at stations off the route.
pub fn best_run(
  cell: Cell,
  choices: [List<Pose>],
  others: [Pose],
  repeat: Bool,
  way_between: fn(Pose, Pose) -> Way,
) -> Run {
  var tours: List<List<Pose>> = [[]]
  for poses in choices {
    tours = tours.flat_map(tour => poses.map(pose => tour + [pose]))
  }

  var known = Map<(Pose, Pose), Way>(), runs = List<Run>()
  for poses in tours {
    var ways = List<Way>()
    for at in 0..poses.size - Int(not repeat) {
      (from, to) = (poses[at], poses[(at + 1) % poses.size])
      ways.push(known.get_or_insert_by((from, to), () => way_between(from, to)))
    }

    margins = (poses + others).flat_map(pose => joint_margins(cell, pose))
    blocked = ways.count(each => each is :blocked)
    tucked = ways.count(each => each is :tucked(_))
    runs.push(Run { poses, ways, rank: (-blocked, margins.min() else 0, -tucked, margins.sum()) })
  }

  runs.max_by(
    run => (
      run.rank,
      run.poses.map(pose => pose.bend is :right),
      run.poses.map(pose => (pose.shoulder, pose.elbow)),
    )
  ) else panic("every stop has a pose")
}

fn Posture.pose(self) -> Pose {
  Pose { bend: @bend, shoulder: @shoulder.angle, elbow: @elbow.angle }
}

fn poses_at(cell: Cell, stand: Stand, target: Vec) -> List<Pose> {
  var poses = List<Pose>()
  for bend in Bend.all {
    found = posture(cell, stand, target, bend) else continue
    for turns in 0..25 {
      var pose = found.pose()
      pose.shoulder += Degrees(360 * (turns / 5 - 2))
      pose.elbow += Degrees(360 * (turns % 5 - 2))
      if found.is_allowed() and joint_margins(cell, pose).all(each => each >= 0) {
        poses.push(pose)
      }
    }
  }

  poses
}

// The best run from a stand that reaches every station.
pub fn run_on(cell: Cell, route: Route, stand: Stand) -> Run {
  var choices = List.filled(route.stops.size, List<Pose>()), others = List<Pose>()
  for station in cell.stations {
    for at, stop in route.stops {
      if stop == station.name { choices[at] = poses_at(cell, stand, spot(station.at)) }
    }

    if not route.stops.has(station.name) {
      others.push((best_posture(cell, stand, spot(station.at)) else panic("it's reached")).pose())
    }
  }

  best_run(
    cell,
    choices,
    others,
    route.repeat,
    (from, to) => way(cell, stand, route.tuck, from, to),
  )
}
