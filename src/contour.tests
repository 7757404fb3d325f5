import math { pi }

const lattice = Lattice { corner: vec(-110, -110), spacing: 2, cells: 110 }

// This is positive for a loop that runs counterclockwise.
fn area(line: Loop) -> F64 {
  var twice = 0.0
  for at, point in line { twice += point.cross(line[(at + 1) % line.size]) }
  twice / 2.0
}

test "an empty region has no outline" { expect outline(lattice, _ => false).is_empty() }

test "a ring has an outer and an inner loop, which run opposite ways" {
  [outer, inner] =
    outline(lattice, point => 40.0 <= point.length() <= 100.0) else panic("two loops")
  expect outer.all(point => point.length().is_near(100, 0.001))
  expect inner.all(point => point.length().is_near(40, 0.001))
  expect (area(outer) / pi).sqrt().is_near(100, 0.1)
  expect (-area(inner) / pi).sqrt().is_near(40, 0.1)
}

test "separate parts get a loop each, with few points along straight sides" {
  loops = outline(lattice, point => 21.0 < point.x.abs() < 81.0 and point.y.abs() < 31.0)
  expect loops.size == 2
  expect loops.all(line => line.size <= 9 and area(line).is_near(60.0 * 62.0, 3))
}

test "a checkerboard's outline closes" {
  loops =
    outline(lattice, point => point.length() < 20.0 and (point.x + point.y).floor_mod(4) == 0.0)
  expect loops.count(line => area(line) > 0.0) == 1
}
