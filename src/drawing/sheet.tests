import ../arm { Arm }
import ../cells { Obstacle, Route, Station }
import ../samples { gearbox, gearbox_route, gripping, random_routed_cell }
import ../units { Point, Rect }

fn sheet_of(cell: Cell) -> Text {
  plan = planning.plan(cell)
  draw(cell, plan, Itinerary.of(cell, plan), 10)
}

test "the sheet lists each pose, and is A3 unless the list is too long" {
  var cell = gearbox()
  short = sheet_of(cell)
  expect short.contains(">-44.455°<") and short.contains(`height="297mm"`)

  cell.stations = List.filled(20, cell.stations[0])
  expect sheet_of(cell).contains(`height="327.6mm"`)
}

test "stations and obstacles are named" {
  sheet = sheet_of(gearbox())
  expect ["1 Feeder", "4 Outfeed", "Camera post", "Guard"].all(name => sheet.contains(">{name}<"))
}

test "a crowd of stations is numbered and not named" {
  var cell = gearbox()
  cell.stations = List.filled(9, cell.stations[0])
  expect not sheet_of(cell).contains(">1 Feeder<")
}

test "holes that would be under a millimetre apart on paper aren't drawn" {
  var cell = gearbox()
  cell.table.hole_diameter = 1

  // The bolts fit neither grid, so there's only the plan, at 1:6.
  cell.table.pitch.x = 6.001
  expect sheet_of(cell).count("class='hole'") == 27 * 19
  cell.table.pitch.x = 5.999
  expect sheet_of(cell).count("class='hole'") == 0
}

test "with no mount, the sheet says why in place of a bolt pattern" {
  var cell = gearbox()
  cell.stations[0].at.x = -2000
  sheet = sheet_of(cell)
  expect sheet.contains("too far from the shoulder") and not sheet.contains("Bolt pattern")
}

test "any arm, plate and surroundings get a report and a sheet" (
  arm: Arm,
  corner: Point,
  obstacle: Obstacle?,
  stations: [Station; 2],
) {
  var cell = Cell { ..gearbox(), arm, obstacles: [], stations: copy stations[..] }
  if obstacle is some(found) { cell.obstacles.push(found) }
  cell.base.plate = Rect { from: Point { x: 0, y: 0 }, to: corner }
  cell.table.columns = 4
  cell.table.rows = 4
  plan = planning.plan(cell)
  verdict = report.summary(cell, plan)[0]
  itinerary = Itinerary.of(cell, plan)
  sheet = draw(cell, plan, itinerary, 10)
  expect report.text(cell, plan, itinerary).contains(verdict) and sheet.contains(verdict)

  // A name may be "NaN", but no number in a tag may.
  expect not sheet.split('<').any(part => part.cut('>').0.contains("NaN"))
}

test "the footnote says which moves were checked" {
  expect sheet_of(gearbox()).contains("The moves between stations aren")
  expect sheet_of(gearbox_route()).contains("moves, as listed in the table, were checked.")
}

test "a blocked route gets its moves and the pose that touches, but no bolt pattern" {
  var cell = gearbox_route()
  if edit cell.route is some(route) { route.tuck = none }
  sheet = sheet_of(cell)
  for (class, count) in [
    ("pose", 4),
    ("move", 3),
    ("blocked move", 1),
    ("blocked pose", 1),
    ("bolt", 0),
  ] {
    expect sheet.count("class='{class}'") == count
  }

  expect sheet.contains(">blocked<") and not sheet.contains("Bolt pattern")
}

test "a pose that's used twice is drawn once, and staying in it has no path" {
  sheet = sheet_of(Cell { ..gearbox(), route: Route { stops: ["Feeder", "Feeder"] } })
  expect sheet.count("class='pose'") == 4 and sheet.count("class='move'") == 0
}

test "if no mount reaches every station, a route doesn't change the sheet" {
  var cell = gearbox_route()
  cell.stations[0].at.x = -2000
  expect sheet_of(cell) == sheet_of(Cell { ..cell, route: none })
}

test "any route gets a sheet" (seed: u32) {
  expect not sheet_of(random_routed_cell(seed)).contains("NaN")
}

test "without a gripper, the sheet has no trace of one" {
  sheet = sheet_of(each(gearbox(), gearbox_route()))
  expect not sheet.lower_ascii().contains("gripper")
}

test "a gripper of any size is in the legend, and on every pose" (seed: u32) {
  sheet = sheet_of(gripping(random_routed_cell(seed), each(0.001, 120)))
  expect sheet.count(">Gripper<") == 1
  expect sheet.count("class='gripper'") == sheet.count("class='pose'")
  expect sheet.count("class='blocked gripper'") == sheet.count("class='blocked pose'")
}
