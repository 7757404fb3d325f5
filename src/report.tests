import random
import ./arm { Bend, Pose }
import ./cells { Route, Station }
import ./geometry { vec }
import ./model { Stand }
import ./samples {
  base_in_middle, gearbox, gripping, post, random_cell, random_routed_cell, thin_wire,
}
import ./units { Point }

const at_origin = Frame { origin: vec(0, 0), heading: 0 }

fn bare_cell(x: Mm, y: Mm) -> Cell {
  Cell { ..gearbox(), obstacles: [], stations: [samples.station("Nest", x, y)] }
}

fn rows_from(cell: Cell, frame: Frame) -> List<List<Text>> {
  station_rows(cell, Itinerary.without_route(cell, frame).visits)
}

fn refusals_from(cell: Cell, frame: Frame) -> List<Text> {
  refusals(cell, Itinerary.without_route(cell, frame).misses)
}

fn report_of(cell: Cell) -> Text {
  plan = planning.plan(cell)
  text(cell, plan, Itinerary.of(cell, plan))
}

test joint_text {
  Limits { min: -90, max: 90 }, 45.0006            => "45.001°"
  Limits { min: -90, max: 90 }, 89.9996            => "90.000°"
  Limits { min: -90, max: 90 }, -90.0004           => "-90.001°"
  Limits { min: 0, max: 143.2398 }, 143.2397       => "143.239°"
  Limits { min: 10.0001, max: 10.0009 }, 10.000123 => "10.000123°"
}

test "a pose isn't printed past a limit, and a refusal isn't printed at one" {
  // The shoulder needs a hair over 0°, and the elbow a hair under 90°.
  var cell = bare_cell(325, 275.001)
  cell.arm.shoulder = Limits { min: 0.0001, max: 10 }
  cell.arm.elbow = Limits { min: 0, max: 89.9999 }
  expect rows_from(cell, at_origin)[1][2..5] == ["right", "0.001°", "89.999°"]

  // Now each is a hair the other way.
  cell.stations[0].at.y = 274.999
  cell.arm.shoulder.min = 0
  cell.arm.elbow.max = 90
  expect refusals_from(cell, at_origin)[0] == "1 Nest, elbow right: the elbow would need 90.001°."
  cell.arm.elbow.max = 91
  expect refusals_from(cell, at_origin)[0]
    == "1 Nest, elbow right: the shoulder would need -0.001°."
}

test "each elbow's refusal names the obstacle that's in its way" {
  var cell = bare_cell(400, 0)
  cell.obstacles = [
    post("Far post", -500, 0, 20),
    post("Back post", 240, 220, 20),
    post("Front post", 240, -220, 20),
  ]
  expect refusals_from(cell, at_origin) == [
    "1 Nest, elbow right: the arm would touch Front post.",
    "1 Nest, elbow left: the arm would touch Back post.",
  ]
}

test "a pose isn't rounded into an obstacle" {
  // The tool clears the post by 0.002 mm, but at 93.397° and -63.860° it would be inside it.
  var cell = bare_cell(290, 520)
  cell.obstacles = [post("Post", 290, 558.002, 20)]
  expect rows_from(cell, Frame { origin: vec(750, 300), heading: 90 })[1][2..5]
    == ["left", "93.397464°", "-63.860419°"]
}

test "clearance is to the nearest obstacle, and is rounded down" {
  // The upper arm lies along the x axis, and is 80 mm wide.
  var cell = bare_cell(600, 0)
  expect rows_from(cell, at_origin)[1][6] == "-"
  (y, clearance) = each((Mm(62.39), "12.3 mm"), (Mm(50.09), "<0.1 mm"))
  cell.obstacles = [post("Far post", -500, 0, 20), post("Near post", 100, y, 20)]
  expect rows_from(cell, at_origin)[1][6] == clearance
}

test "a gripper's gap at a station is never rounded up, and an exact one is kept" (seed: u32) {
  var rng = random.new(seed)
  (x, y) = (Mm.units(rng.between(500_000, 580_000)), Mm.units(rng.between(-100_000, 100_000)))
  var cell = bare_cell(x, y)
  cell.obstacles = [post("Post", x + 100, y, 20)]
  for (diameter, clearance) in [
    (Mm(119.999), "30.0 mm"),
    (120, "30.0 mm"),
    (120.001, "29.9 mm"),
    (179.8, "0.1 mm"),
    (179.801, "<0.1 mm"),
  ] {
    expect rows_from(gripping(cell, diameter), at_origin)[1][6] == clearance
  }
}

fn touch_reasons(gaps: [F64]) -> List<Text> {
  var reasons = List<Text>()
  for at, gap in gaps {
    if gap < model.least_gap { reasons.push("the arm would touch fixture {at + 1}") }
  }

  reasons
}

// The reasons that the model finds against this elbow, of which the report may give any one. If
// some hold wherever the arm is mounted, only those will do.
fn true_reasons(cell: Cell, stand: Stand, station: Station, bend: Bend) -> List<Text> {
  target = model.spot(station.at)
  from_any_mount = touch_reasons(model.tool_gaps(cell, target))
  if not from_any_mount.is_empty() { return from_any_mount }
  posture = model.posture(cell, stand, target, bend) else {
    is_far =
      (target - stand.axis).length() > F64(cell.arm.upper_arm.length + cell.arm.forearm.length)
    return [if is_far { "it's too far from the shoulder" } else { "it's too near the shoulder" }]
  }

  var reasons = List<Text>()
  for (name, joint, limits) in [
    ("shoulder", posture.shoulder, cell.arm.shoulder),
    ("elbow", posture.elbow, cell.arm.elbow),
  ] {
    if joint.margin < 0 {
      reasons.push("the {name} would need {joint_text(limits, joint.angle)}")
    }
  }

  reasons + touch_reasons(posture.gaps)
}

fn number_in(words: Str) -> F64 {
  words.trim_suffix("°").trim_suffix(" mm").to_float() else panic("it's a number")
}

fn expect_row(row: [Text], posture: model.Posture) {
  expect row[2] == posture.bend.name
  expect number_in(row[3]).is_near(F64(posture.shoulder.angle), 0.000501)
  expect number_in(row[4]).is_near(F64(posture.elbow.angle), 0.000501)
  expect F64(posture.margin()) - 0.001 < number_in(row[5]) <= F64(posture.margin())
  match posture.gaps.min() {
    none => expect row[6] == "-"
    some(gap) if row[6] == "<0.1 mm" => expect gap < 0.1
    some(gap) => expect gap - 0.1 < number_in(row[6]) < gap + 0.000501
  }
}

fn expect_within_grippers_gap(words: Str, cell: Cell, station: Station) {
  gripper = cell.arm.gripper else return
  if gripper.diameter <= cell.arm.forearm.width or words == "<0.1 mm" { return }
  for gap in model.tool_gaps(cell, model.spot(station.at)) { expect number_in(words) <= gap + 1e-9 }
}

test "each station gets the model's pose, or a true reason against each elbow" (
  seed: u32,
  turn: u8,
) {
  cell = random_cell(seed)
  (frame, stand) = base_in_middle(F64(turn) * 1.5)
  rows = rows_from(cell, frame)
  var next_row = 1
  for at, station in cell.stations {
    lines = refusals_from(cell, frame).filter(line => line.starts_with("{at + 1} station"))
    if model.best_posture(cell, stand, model.spot(station.at)) is some(posture) {
      row = rows[next_row]
      next_row += 1
      expect row[0] == "{at + 1}"
      expect_row(row, posture)
      expect lines.is_empty()
      expect_within_grippers_gap(row[6], cell, station)
    } else {
      for bend in Bend.all {
        line = lines.first_where(each => lines.size == 1 or each.contains("elbow {bend.name}:"))
        reason = (line else "").cut(':').1 else panic("a reason is given")
        expect true_reasons(cell, stand, station, bend).has(reason.trim().trim_suffix("."))
      }
    }
  }

  expect rows.size == next_row  // So an unreachable station has no row.
}

fn printed_pose(row: [Text]) -> Pose {
  angles = row[3..5].map(words => Degrees.read(words.trim_suffix("°")) else panic("it's an angle"))
  Pose { bend: :right, shoulder: angles[0], elbow: angles[1] }
}

// Has the model run each move between the angles that are printed.
fn expect_the_models_moves(cell: Cell) {
  plan = planning.plan(cell)
  (some(route), some(run)) = (cell.route, plan.run) else return
  stand = model.stand_on(cell, model.spot(run.mount.holes[0]), model.spot(run.mount.holes[1]))
  itinerary = Itinerary.of(cell, plan)
  stops = station_rows(cell, itinerary.visits)[1..]
  off_route = cell.stations.map(station => station.name).filter(name => not route.stops.has(name))
  expect stops.map(row => row[1]) == route.stops + off_route
  rows = move_rows(cell, itinerary.moves)[1..]
  expect rows.size == route.stops.size - Int(not route.repeat)

  var blocked = List<Text>()
  for at, row in rows {
    (start, end) = (stops[at], stops[(at + 1) % route.stops.size])
    expect row[..2] == [start[1], end[1]]
    (from, to) = (printed_pose(start), printed_pose(end))
    way = model.way(cell, stand, route.tuck, from, to)
    if way is :tucked(elbow) {
      expect number_in(row[2]) == F64(elbow)
    } else {
      expect row[2] == "-"
    }

    if way is :blocked and model.first_met(cell, stand, from, to) is some(met) {
      expect row[3] == "blocked"
      ends = "{start[0]} {start[1]} to {end[0]} {end[1]}"
      blocked.push("{ends}: the arm would touch {cell.obstacles[met].name()}.")
    } else {
      expect_clearance(row[3], cell, stand, model.waypoints(from, to, way))
    }
  }

  expect blockages(cell, itinerary.moves) == blocked
}

fn expect_clearance(words: Str, cell: Cell, stand: Stand, poses: [Pose]) {
  var gap = F64.infinity()
  for at in 1..poses.size {
    gap = min(gap, model.clearance(cell, stand, poses[at - 1], poses[at]))
  }

  match words {
    "-" => expect cell.obstacles.is_empty()
    "<0.1 mm" => expect gap < 0.102
    else => expect gap - 0.102 < number_in(words) <= gap
  }
}

test "each move's tuck, and its clearance or obstacle, are the model's" (seed: u32) {
  expect_the_models_moves(random_routed_cell(seed))
}

test "stops aren't rounded if a move would then touch" {
  // The stations are equally far from the shoulder, so the tool swings on a circle, 424.4538 mm
  // out. At the rounded angles it's 424.4552 mm out. The wire's edge is tried from 424.454 mm on.
  var cell = thin_wire(), elbows = List<Text>()
  cell.stations[0].at = Point { x: 880, y: 919 }
  cell.stations[1].at = Point { x: 880, y: 281 }
  cell.route = Route { stops: ["Load", "Unload"] }
  cell.arm.shoulder = Limits { min: -90, max: 90 }
  cell.arm.elbow.min = 0
  for step in 0..4 {
    cell.obstacles = [post("Wire", 1024.504 + Mm.units(step), 600, 0.1)]
    expect_the_models_moves(cell)
    itinerary = Itinerary.of(cell, planning.plan(cell))
    elbows.push("{itinerary.moves[0].way} at {exact_text(itinerary.visits[0].shown.elbow)}")
  }

  expect elbows
    == ["blocked at 79.373°", "direct at 79.373458°", "direct at 79.373458°", "direct at 79.373°"]
}

test "a gripper that's no wider than the forearm changes no figure" (seed: u32) {
  var bare = random_routed_cell(seed)
  bare.arm.gripper = none
  bare.arm.forearm.width = max(bare.arm.forearm.width, 0.001)
  expected = report_of(bare)
  for diameter in [bare.arm.forearm.width, 0.001] {
    cell = gripping(bare, diameter)
    expect report_of(cell) == expected
  }
}
