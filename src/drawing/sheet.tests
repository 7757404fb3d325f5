import ../samples { gearbox }

fn sheet_of(cell: Cell) -> Text { draw(cell, planning.plan(cell), 10) }

test "the sheet lists each pose, and is A3 unless the list is too long" {
  var cell = gearbox()
  short = sheet_of(cell)
  expect short.contains(">-44.455°<") and short.contains(`height="297mm"`)

  cell.stations = List.filled(20, cell.stations[0])
  expect sheet_of(cell).contains(`height="327.6mm"`)
}

test "stations and obstacles are named" {
  sheet = sheet_of(gearbox())
  expect ["1 Feeder", "4 Outfeed", "Camera post", "Guard"].all(name => sheet.contains(">{name}<"))
}

test "a crowd of stations is numbered and not named" {
  var cell = gearbox()
  cell.stations = List.filled(9, cell.stations[0])
  expect not sheet_of(cell).contains(">1 Feeder<")
}

test "with no mount, the sheet says why in place of a bolt pattern" {
  var cell = gearbox()
  cell.stations[0].at.x = -2000
  sheet = sheet_of(cell)
  expect sheet.contains("too far from the shoulder") and not sheet.contains("Bolt pattern")
}
