import random
import ./geometry { Segment, Vec }
import ./model
import ./outlines { Outline }
import ./samples { base_in_middle, gearbox, random_cell }

fn is_shaded(loops: [Loop], point: Vec) -> Bool {
  loops.count(line => Outline(line).encloses(point)) % 2 == 1
}

fn distance_to_outline(loops: [Loop], point: Vec) -> F64 {
  var nearest = F64.infinity()
  for line in loops {
    for at, from in line {
      nearest = min(nearest, Segment { from, to: line[(at + 1) % line.size] }.distance_to(point))
    }
  }

  nearest
}

test "a shoulder that turns all the way round sweeps a ring" {
  var arm = gearbox().arm
  arm.shoulder.min = -180
  arm.shoulder.max = 180
  arm.elbow.min = -90
  arm.elbow.max = 90
  frame = Frame { origin: vec(70, 30), heading: 20 }
  [outer, inner] = working_area(arm, frame, [], Bend.all, 40) else panic("two loops")
  expect outer.all(point => (point - frame.origin).length().is_near(600, 0.01))
  expect inner.all(point => (point - frame.origin).length().is_near(F64.hypot(325, 275), 0.01))
}

test "more than a cell from the outline, a point is shaded just if it's reachable" {
  cell = gearbox()
  shapes = cell.shapes()
  frame = Frame { origin: vec(700, 400), heading: each(0.0, 90.0, 180.0) }
  loops = working_area(cell.arm, frame, shapes, Bend.all, 100)
  var rng = random.new(1)
  for _ in 0..2000 {
    point = frame.origin + (vec(rng.float(), rng.float()) - 0.5) * 1300.0
    is_reachable = cell.arm.best_pose(frame, shapes, point) is not none
    expect is_shaded(loops, point) == is_reachable or distance_to_outline(loops, point) < 6.0
  }
}

test "where the model says the same of four samples, so does the shading between them" (
  seed: u32,
  turn: u8,
  bend: Bend,
) {
  cell = random_cell(seed)
  (frame, stand) = base_in_middle(F64(turn) * 1.5)
  loops = working_area(cell.arm, frame, cell.shapes(), [bend], 10)
  spacing = F64(cell.arm.upper_arm.length + cell.arm.forearm.length) / 10.0
  for x in -11..=11 {
    for y in -11..=11 {
      middle = frame.origin + vec(F64(x), F64(y)) * spacing
      reachable_count = [vec(-1, -1), vec(-1, 1), vec(1, -1), vec(1, 1)].count(corner => {
        model.posture(cell, stand, middle + corner * spacing / 2, bend)?.is_allowed() else false
      })

      expect reachable_count != if is_shaded(loops, middle) { 0 } else { 4 }
    }
  }
}
