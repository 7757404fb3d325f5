// Cells for the other tests.
import random { Rng }
import ./arm { Arm, Gripper, Limits, Link }
import ./cells { Block, Cell, Circle, Obstacle, Polygon, Route, Station, Tuck }
import ./geometry { Frame, Vec, direction, vec }
import ./model { Stand }
import ./mounting { Base }
import ./outlines { Outline }
import ./tables { Pitch, Table }
import ./units { Degrees, Length, Mm, Point, Rect, nearest_mm }

pub const gearbox_json: Str = embed "../examples/gearbox.json"
pub const gearbox_route_json: Str = embed "../examples/gearbox_route.json"

pub fn gearbox() -> Cell { cells.read(gearbox_json) }
pub fn gearbox_route() -> Cell { cells.read(gearbox_route_json) }

// The example's file, with this JSON as its arm's gripper.
pub fn with_gripper(gripper: Str) -> Text {
  gearbox_json.replace(`"arm": {`, `"arm": { "gripper": ` + gripper + ",")
}

pub fn gripping(take cell: Cell, diameter: Length) -> Cell {
  Cell { ..cell, arm: Arm { ..cell.arm, gripper: Gripper { diameter } } }
}

pub fn post(name: Str, x: Mm, y: Mm, diameter: Length) -> Obstacle {
  :circle(Circle { name, center: Point { x, y }, diameter })
}

pub fn station(name: Str, x: Mm, y: Mm) -> Station { Station { name, at: Point { x, y } } }

// The shoulder can only be at (500, 100), and the route goes from one side of it to the other.
pub fn bench(take obstacles: List<Obstacle>) -> Cell {
  Cell {
    title: "Bench",
    arm: Arm {
      upper_arm: Link { length: 300, width: 60 },
      forearm: Link { length: 200, width: 40 },
      shoulder: Limits { min: -120, max: 125 },
      elbow: Limits { min: -150, max: 150 },
    },
    base: Base {
      plate: Rect { from: Point { x: -70, y: -70 }, to: Point { x: 70, y: 70 } },
      bolts: [Point { x: 0, y: 50 }, Point { x: 0, y: -50 }],
    },
    table: Table {
      width: 1000,
      depth: 800,
      first_hole: Point { x: 450, y: 100 },
      pitch: Pitch { x: 100, y: 100 },
      columns: 2,
      rows: 1,
      hole_diameter: 10,
    },
    obstacles,
    stations: [station("Tray", 200, 340), station("Jig", 800, 340)],
    route: Route { stops: ["Tray", "Jig"] },
  }
}

// The shoulder can only be at (600, 600), and the wire is between the two stations.
pub fn thin_wire() -> Cell {
  Cell {
    title: "A thin wire",
    arm: Arm {
      upper_arm: Link { length: 300, width: 0 },
      forearm: Link { length: 250, width: 0 },
      shoulder: Limits { min: -120, max: 125 },
      elbow: Limits { min: -140, max: 150 },
    },
    base: Base {
      plate: Rect { from: Point { x: -60, y: -40 }, to: Point { x: 60, y: 40 } },
      bolts: [Point { x: -50, y: -25 }, Point { x: 50, y: -25 }, Point { x: 50, y: 25 }],
    },
    table: Table {
      width: 1200,
      depth: 1200,
      first_hole: Point { x: 550, y: 575 },
      pitch: Pitch { x: 50, y: 50 },
      columns: 3,
      rows: 2,
      hole_diameter: 10,
    },
    obstacles: [post("Wire", 1003.05, 611, 0.1)],
    stations: [station("Load", 880, 920), station("Unload", 900, 310)],
    route: Route { stops: ["Load", "Unload"], tuck: 122.5 },
  }
}

// The upper arm can't get past the post, but the shoulder has a turn and a half.
pub fn long_way_round() -> Cell {
  var cell = thin_wire()
  cell.title = "The long way round"
  cell.arm.upper_arm.width = 40
  cell.arm.forearm.width = 40
  cell.arm.shoulder = Limits { min: -250, max: 290 }
  cell.base.plate.from.x = -200
  cell.obstacles = [post("Post", 790, 610, 30)]
  cell.stations[0].at = Point { x: 700, y: 1000 }
  cell.stations[1].at = Point { x: 730, y: 230 }
  cell.route = Route { stops: ["Load", "Unload"] }
  cell
}

fn random_mm(edit rng: Rng, low: Int, high: Int) -> Mm {
  Mm.units(rng.between(low * 1000, high * 1000))
}

fn random_point(edit rng: Rng, center: Point, spread: Int) -> Point {
  Point {
    x: center.x + random_mm(edit rng, -spread, spread),
    y: center.y + random_mm(edit rng, -spread, spread),
  }
}

// Limits may be lopsided, leave out 0, or allow more than a turn.
fn random_limits(edit rng: Rng) -> Limits {
  middle = if rng.chance(0.6) { 0 } else { rng.between(-200, 200) }
  half_travel = rng.between(60, 220)
  Limits { min: Degrees(middle - half_travel), max: Degrees(middle + half_travel) }
}

fn random_arm(edit rng: Rng) -> Arm {
  links = List.filled_by(2, _ => Link {
    length: random_mm(edit rng, 150, 400),
    width: if rng.chance(0.1) { 0 } else { random_mm(edit rng, 10, 80) },
  })

  shoulder = random_limits(edit rng)
  Arm { upper_arm: links[0], forearm: links[1], shoulder, elbow: random_limits(edit rng) }
}

// The plate and the bolts are off center, and a bolt may be outside the plate.
fn random_base(edit rng: Rng) -> Base {
  first = random_point(edit rng, Point { x: -50, y: -50 }, 30)
  square =
    List.filled_by(4, at => Point { x: first.x + Mm(at % 2 * 100), y: first.y + Mm(at / 2 * 100) })

  from = random_point(edit rng, Point { x: -70, y: 70 }, 60)
  to = random_point(edit rng, Point { x: 70, y: -70 }, 60)
  Base { plate: Rect { from, to }, bolts: rng.sample(square, rng.between(2, 4)) }
}

// Bolts 100 mm apart meet some of these grids squarely, some at a slant, and some both ways.
fn random_table(edit rng: Rng) -> Table {
  pitches: List<(Mm, Mm)> = [(20, 20), (20, 20), (20, 40), (30, 40), (50, 50), (100, 50)]
  (x, y) = pitches[rng.below(pitches.size)]
  Table {
    width: 900,
    depth: 500,
    first_hole: random_point(edit rng, Point { x: 50, y: 50 }, 40),
    pitch: Pitch { x, y },
    columns: rng.between(5, 8),
    rows: rng.between(5, 8),
    hole_diameter: 12,
  }
}

// A polygon may be concave, or cross itself.
fn random_obstacle(edit rng: Rng, name: Str, center: Point) -> Obstacle {
  corners = List.filled_by(rng.between(3, 6), _ => random_point(edit rng, center, 120))
  match rng.below(3) {
    0 => :circle(Circle { name, center, diameter: random_mm(edit rng, 5, 150) })
    1 => :box(Block { name, from: corners[0], to: corners[1] })
    else => :polygon(Polygon { name, corners })
  }
}

// A random cell's obstacles and stations are scattered around this point.
const cell_middle = Point { x: 150, y: 150 }

// A base in the middle of a random cell, as the program sees it and as the model does.
pub fn base_in_middle(heading: F64) -> (Frame, Stand) {
  origin = cell_middle.vec()
  (Frame { origin, heading }, Stand { axis: origin, facing: direction(heading) })
}

// A small cell with any kind of arm, base, grid and obstacles.
pub fn random_cell(seed: u32) -> Cell {
  var rng = random.new(seed)
  var cell = Cell {
    arm: random_arm(edit rng),
    base: random_base(edit rng),
    table: random_table(edit rng),
    obstacles: List.filled_by(rng.between(0, 4), at => {
      center = random_point(edit rng, cell_middle, 400)
      random_obstacle(edit rng, "fixture {at + 1}", center)
    }),
    stations: List.filled_by(rng.between(1, 4), _ => Station {
      name: "station",
      at: random_point(edit rng, cell_middle, 400),
    }),
  }

  if rng.chance(0.5) {
    cell.arm.gripper = Gripper { diameter: random_mm(edit rng, 1, 250) }
  }

  cell
}

// A cell with a route and a few mounts. Its obstacles are out where a tuck may get past them.
pub fn random_routed_cell(seed: u32) -> Cell {
  var rng = random.new(seed ^ 0x5555_5555), cell = random_cell(seed)
  cell.table.columns = 4
  cell.table.rows = 3
  cell.table.pitch = Pitch { x: 50, y: 50 }
  if rng.chance(0.3) { cell.arm.shoulder = Limits { min: -350, max: 370 } }
  reach = F64(cell.arm.upper_arm.length + cell.arm.forearm.length)
  cell.obstacles = List.filled_by(rng.between(0, 4), at => {
    center = random_spot_at(edit rng, reach * (0.7 + 0.3 * rng.float()))
    random_obstacle(edit rng, "fixture {at + 1}", center)
  })

  cell.stations = List.filled_by(rng.between(2, 4), at => {
    distance = reach * (0.7 + 0.25 * rng.float())
    Station { name: "station {at + 1}", at: random_spot_at(edit rng, distance) }
  })

  stops = List.filled_by(rng.between(2, 4), _ => "station {rng.between(1, cell.stations.size)}")
  tuck: Tuck? = if rng.chance(0.7) { Degrees(rng.between(90, 160)) } else { none }
  cell.route = Route { stops, repeat: rng.chance(0.5), tuck }
  cell
}

fn random_spot_at(edit rng: Rng, distance: F64) -> Point {
  spot = vec(125, 100) + direction(rng.float() * 360.0) * distance
  Point { x: nearest_mm(spot.x), y: nearest_mm(spot.y) }
}

pub fn random_vec(edit rng: Rng, spread: F64) -> Vec {
  vec(rng.float() - 0.5, rng.float() - 0.5) * 2.0 * spread
}

// It may be smooth or jagged, and go part of the way round, or round twice and so cross itself.
pub fn random_outline(edit rng: Rng) -> Outline {
  count = rng.between(3, 300)
  degrees = F64(rng.between(-800, 800))
  roughness = [0.0, 2.0, 60.0][rng.below(3)]
  Outline(List.filled_by(count, at => {
    direction(degrees * F64(at) / F64(count)) * 100.0 + random_vec(edit rng, roughness)
  }))
}
