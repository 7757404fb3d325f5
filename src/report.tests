import ./geometry { vec }
import ./samples { gearbox }
import ./units { Point }

const at_origin = Frame { origin: vec(0, 0), heading: 0 }

fn bare_cell(x: Mm, y: Mm) -> Cell {
  Cell { ..gearbox(), obstacles: [], stations: [Station { name: "Nest", at: Point { x, y } }] }
}

test joint_text {
  Limits { min: -90, max: 90 }, 45.0006            => "45.001°"
  Limits { min: -90, max: 90 }, 89.9996            => "90.000°"
  Limits { min: -90, max: 90 }, -90.0004           => "-90.001°"
  Limits { min: 0, max: 143.2398 }, 143.2397       => "143.239°"
  Limits { min: 10.0001, max: 10.0009 }, 10.000123 => "10.000123°"
}

test "a pose isn't printed past a limit, and a refusal isn't printed at one" {
  // The shoulder needs a hair over 0°, and the elbow a hair under 90°.
  var cell = bare_cell(325, 275.001)
  cell.arm.shoulder = Limits { min: 0.0001, max: 10 }
  cell.arm.elbow = Limits { min: 0, max: 89.9999 }
  expect station_rows(cell, at_origin)[1][2..5] == ["right", "0.001°", "89.999°"]

  // Now each is a hair the other way.
  cell.stations[0].at.y = 274.999
  cell.arm.shoulder.min = 0
  cell.arm.elbow.max = 90
  expect refusals(cell, at_origin)[0] == "1 Nest, elbow right: the elbow would need 90.001°."
  cell.arm.elbow.max = 91
  expect refusals(cell, at_origin)[0] == "1 Nest, elbow right: the shoulder would need -0.001°."
}
