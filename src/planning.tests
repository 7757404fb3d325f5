import random
import ./arm { Limits }
import ./cells { Block, Circle }
import ./geometry { Vec, vec }
import ./samples { gearbox }
import ./units { Mm, Point, Rect }

fn station(x: Mm, y: Mm) -> Station { Station { name: "station", at: Point { x, y } } }

test "a station that's out of reach leaves only a closest mount" {
  var cell = gearbox()
  cell.stations.push(station(5000, 0))
  expect plan(cell).outcome is :falls_short(_)
  expect plan(cell).workable_count == 0
}

test "a covered table has no room" {
  var cell = gearbox()
  cell.obstacles = [
    :box(Block { name: "lid", from: Point { x: 0, y: 0 }, to: Point { x: 1400, y: 1000 } }),
  ]
  expect plan(cell).outcome == :no_room
}

test "the base isn't put on top of a station" {
  var cell = gearbox()
  cell.table.columns = 4
  cell.table.rows = 3
  cell.obstacles = []
  cell.stations = [station(125, 100)]
  expect plan(cell).outcome == :no_room
}

test "bolts that don't match the pitch don't fit" {
  var cell = gearbox()
  cell.table.pitch.x = 40
  expect plan(cell).outcome == :no_fit
}

// What follows is a model of the spec for a square base among round posts. It shares no code with
// the planner, and finds the elbow where two circles cross.

fn random_cell(seed: u32) -> (Cell, List<Circle>) {
  var rng = random.new(seed), cell = gearbox()
  cell.table.columns = 9
  cell.table.rows = 7
  cell.base.plate = Rect { from: Point { x: -60, y: -60 }, to: Point { x: 60, y: 60 } }
  cell.base.bolts[0].x = -50
  cell.base.bolts[3].x = -50
  cell.arm.forearm.length = Mm(rng.between(150, 400))
  limits = List.filled_by(2, _ => Limits {
    min: Degrees(rng.between(-180, -20)),
    max: Degrees(rng.between(20, 180)),
  })

  cell.arm.shoulder = limits[0]
  cell.arm.elbow = limits[1]
  points = List.filled_by(6, _ => Point {
    x: Mm.units(rng.between(-200_000, 700_000)),
    y: Mm.units(rng.between(-200_000, 600_000)),
  })

  cell.stations = points[..rng.between(1, 3)].map(point => station(point.x, point.y))
  posts = points[rng.between(3, 6)..].map(center => Circle { name: "post", center, diameter: 70 })
  cell.obstacles = posts.map(post => :circle(post))
  (cell, posts)
}

fn turn_margin(from: Vec, to: Vec, limits: Limits) -> F64 {
  angle = from.cross(to).atan2(from.dot(to)).to_degrees()
  min(angle - F64(limits.min), F64(limits.max) - angle)
}

fn hits(from: Vec, to: Vec, width: Mm, post: Circle) -> Bool {
  part = (post.center.vec() - from).dot(to - from) / (to - from).length_squared()
  (from.mix(to, part.clamp(0, 1)) - post.center.vec()).length()
    < F64(width + post.diameter) / 2.0 + 0.001
}

// This is negative if the target is unreachable.
fn model_margin(cell: Cell, posts: [Circle], axis: Vec, facing: Vec, target: Vec) -> F64 {
  (upper, fore) = (cell.arm.upper_arm, cell.arm.forearm)
  distance = (target - axis).length()
  along =
    (F64(upper.length).powi(2) - F64(fore.length).powi(2) + distance.powi(2)) / (2.0 * distance)
  var best = -1.0
  if along.abs() > F64(upper.length) { return best }
  for side in [1.0, -1.0] {
    unit = (target - axis) / distance
    elbow = axis
      + unit * along
      + unit.perpendicular() * side * (F64(upper.length).powi(2) - along * along).sqrt()
    if posts.any(
      post => hits(axis, elbow, upper.width, post) or hits(elbow, target, fore.width, post)
    ) {
      continue
    }

    shoulder_margin = turn_margin(facing, elbow - axis, cell.arm.shoulder)
    best =
      max(best, min(shoulder_margin, turn_margin(elbow - axis, target - elbow, cell.arm.elbow)))
  }

  best
}

fn gap_to_plate(axis: Vec, point: Point) -> F64 {
  ((point.vec() - axis).abs() - 60).max(vec(0, 0)).length()
}

// The margin of each mount that reaches every station.
fn model_margins(cell: Cell, posts: [Circle]) -> List<F64> {
  var margins = List<F64>()
  for x in 100..=400 by 50 {
    for y in 100..=300 by 50 {
      axis = vec(F64(x), F64(y))
      if posts.any(post => gap_to_plate(axis, post.center) < 35.001) { continue }
      if cell.stations.any(each => gap_to_plate(axis, each.at) < 0.001) { continue }
      for facing in [vec(1, 0), vec(0, 1), vec(-1, 0), vec(0, -1)] {
        found = cell.stations.map(each => model_margin(cell, posts, axis, facing, each.at.vec()))
        if found.min() is some(least) and least >= 0.0 { margins.push(least) }
      }
    }
  }

  margins
}

test "the choice matches a model's" (seed: u32) {
  (cell, posts) = random_cell(seed)
  margins = model_margins(cell, posts)
  found = plan(cell)
  expect found.workable_count == margins.size
  match margins.max() {
    some(widest) => expect found.outcome is :chosen(_, margin) and F64(margin).is_near(widest, 1e-5)
    none => expect found.outcome is :falls_short(_) | :no_room
  }
}
