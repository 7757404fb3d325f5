import random
import ./arm { Limits }
import ./cells { Block }
import ./model
import ./samples { gearbox, post, random_cell, station }
import ./units { Mm, Point, Rect }

test "a station that's out of reach leaves only a closest mount" {
  var cell = gearbox()
  cell.stations.push(station("Nest", 5000, 0))
  expect plan(cell).outcome is :falls_short(_)
  expect plan(cell).workable_count == 0
}

test "a covered table has no room" {
  var cell = gearbox()
  cell.obstacles = [
    :box(Block { name: "lid", from: Point { x: 0, y: 0 }, to: Point { x: 1400, y: 1000 } }),
  ]
  expect plan(cell).outcome == :no_room
}

test "the base isn't put on top of a station" {
  var cell = gearbox()
  cell.table.columns = 4
  cell.table.rows = 3
  cell.obstacles = []
  cell.stations = [station("Nest", 125, 100)]
  expect plan(cell).outcome == :no_room
}

test "a bolt that's outside the plate needs room too" {
  var cell = gearbox()
  cell.base.plate = Rect { from: Point { x: -10, y: -10 }, to: Point { x: 10, y: 10 } }
  cell.table.columns = 4
  cell.table.rows = 3

  // Both mounts use the hole at (50, 50), which is 10 mm wide.
  cell.obstacles = [post("post", 35, 50, 20)]
  expect plan(cell).outcome == :no_room
  cell.obstacles = [post("post", 35, 50, 19)]
  expect plan(cell).with_room_count == 2
  cell.stations = [station("Nest", 50, 50)]
  expect plan(cell).outcome == :no_room
}

test "a bolt that overhangs the plate's edge needs room too" {
  var cell = gearbox()
  cell.base.plate = Rect { from: Point { x: -100, y: -50 }, to: Point { x: 50, y: 50 } }
  cell.table.columns = 4
  cell.table.rows = 3

  // The clamp is 1 mm from the plate, but covers 4 mm of the hole at (50, 50).
  cell.obstacles = [
    :box(Block { name: "clamp", from: Point { x: 0, y: 0 }, to: Point { x: 49, y: 100 } }),
  ]
  expect plan(cell).with_room_count == 0
}

test "a plate that's exactly a micrometre from a wall has room" {
  var cell = gearbox()
  cell.table.first_hole.x = 100
  cell.table.columns = 4
  cell.table.rows = 3

  // In both mounts, the plate ends at x 275.
  cell.obstacles = [
    :box(Block { name: "wall", from: Point { x: 275.001, y: 0 }, to: Point { x: 300, y: 200 } }),
  ]
  expect plan(cell).with_room_count == 2
}

test "bolts that don't match the pitch don't fit" {
  var cell = gearbox()
  cell.table.pitch.x = 40
  expect plan(cell).outcome == :no_fit
}

// Turning a square base about its center changes no elbow's margin, so these cells have many ties.
fn square_base_among_posts(seed: u32) -> Cell {
  var rng = random.new(seed), cell = gearbox()
  cell.table.columns = 9
  cell.table.rows = 7
  cell.base.plate = Rect { from: Point { x: -60, y: -60 }, to: Point { x: 60, y: 60 } }
  cell.base.bolts[0].x = -50
  cell.base.bolts[3].x = -50
  cell.arm.forearm.length = Mm(rng.between(150, 400))
  limits = List.filled_by(2, _ => Limits {
    min: Degrees(rng.between(-180, -20)),
    max: Degrees(rng.between(20, 180)),
  })

  cell.arm.shoulder = limits[0]
  cell.arm.elbow = limits[1]
  points = List.filled_by(6, _ => Point {
    x: Mm.units(rng.between(-200_000, 700_000)),
    y: Mm.units(rng.between(-200_000, 600_000)),
  })

  cell.stations = points[..rng.between(1, 3)].map(point => station("Nest", point.x, point.y))
  cell.obstacles = points[rng.between(3, 6)..].map(point => post("post", point.x, point.y, 70))
  cell
}

fn expect_the_models_choice(cell: Cell) {
  fitting = model.fitting_stands(cell)
  merits =
    fitting.filter(stand => model.has_room(cell, stand)).map(stand => model.merit(cell, stand))
  found = plan(cell)
  expect found.fitting_count == fitting.size
  expect found.with_room_count == merits.size
  expect found.workable_count == merits.count(merit => merit.0 == cell.stations.size)

  best = merits.max() else {
    expect found.outcome == if fitting.is_empty() { :no_fit } else { :no_room }
    return
  }

  mount = found.outcome.shown_mount() else panic("no mount is shown")
  expect found.outcome
    == if best.0 == cell.stations.size { :chosen(mount, best.1) } else { :falls_short(mount) }
  stand = model.stand_on(cell, model.spot(mount.holes[0]), model.spot(mount.holes[1]))
  expect fitting.has(stand) and model.has_room(cell, stand)
  expect model.merit(cell, stand) == best
}

test "the choice matches the model's, for a square base among posts" (seed: u32) {
  expect_the_models_choice(square_base_among_posts(seed))
}

test "the choice matches the model's, for any base, grid and obstacles" (seed: u32) {
  expect_the_models_choice(random_cell(seed))
}

test "both joints count toward a tie between two places" {
  var cell = gearbox()
  cell.base.bolts = [Point { x: -50, y: 0 }, Point { x: 50, y: 0 }]
  cell.table.columns = 4
  cell.table.rows = 1
  cell.obstacles = []

  // The shoulder can be at x 100 or 150. The first station is as near to one as to the other, and
  // sets the margin, so the second one decides.
  for x in -300..=500 by 50 {
    cell.stations = [station("Nest", 125, 280), station("Nest", Mm(x), 350)]
    expect plan(cell).workable_count >= 2
    expect_the_models_choice(cell)
  }

  // Here the shoulder's margins alone would favor x 100.
  cell.stations[1] = station("Nest", -100, 250)
  expect plan(cell).outcome is :chosen(mount, _)
    and cell.base.frame(mount).origin.x.round() == 150.0
}

test "the model is tried on every kind of outcome" {
  var kinds = Set<Text>()
  for seed in 0..200 {
    cell = random_cell(u32(seed))
    expect_the_models_choice(cell)
    kinds.add(match plan(cell).outcome {
      :chosen(mount, _) if cell.base.frame(mount).heading.round() % 90.0 != 0.0 => "slanted"
      :chosen(_, _) => "square"
      :blocked(_) => "blocked"
      :falls_short(_) => "falls short"
      :no_room => "no room"
      :no_fit => "no fit"
    })
  }

  expect kinds.keys().sorted() == ["falls short", "no fit", "no room", "slanted", "square"]
}
