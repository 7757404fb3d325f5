import random
import ./tables { Pitch }
import ./units { Mm }

fn grid(pitch_x: Mm, pitch_y: Mm, columns: Int, rows: Int) -> Table {
  Table {
    width: 2000,
    depth: 2000,
    first_hole: Point { x: 12.5, y: 30 },
    pitch: Pitch { x: pitch_x, y: pitch_y },
    columns,
    rows,
    hole_diameter: 6,
  }
}

fn base_with(bolts: [(Mm, Mm)]) -> Base {
  Base {
    plate: Rect { from: Point { x: -60, y: -60 }, to: Point { x: 60, y: 60 } },
    bolts: bolts.map(((x, y)) => Point { x, y }),
  }
}

fn square(half: Mm) -> Base {
  base_with([(-half, -half), (half, -half), (half, half), (-half, half)])
}

fn headings(base: Base, table: Table) -> List<Text> {
  Set.of(base.mounts(table).map(mount => base.frame(mount).heading.to_fixed(2))).keys()
}

test "a square base fits a square grid four ways at each spot" {
  table = grid(50, 50, 5, 4)
  expect square(50).mounts(table).size == 3 * 2 * 4
  expect headings(square(50), table) == ["0.00", "90.00", "-90.00", "180.00"]
  expect square(50).frame(square(50).mounts(table)[0]).origin == vec(62.5, 80)
}

test "a base that's two micrometres out doesn't fit" {
  expect square(50.001).mounts(grid(50, 50, 9, 9)).is_empty()
}

test "a pitch in inches is exact" {
  expect square(38.1).mounts(grid(25.4, 25.4, 40, 4)).size == 37 * 4
}

test "a base that's larger than the grid doesn't fit" {
  expect square(50).mounts(grid(50, 50, 9, 2)).is_empty()
}

test "a base five pitches wide also fits at the slant of a 3-4-5 triangle" {
  found = headings(square(50), grid(20, 20, 9, 9))
  expect found.size == 12 and found.has("36.87")
}

// Tries every three holes, and keeps those that make the same triangle, the same way round.
fn triples_that_fit(bolts: [Point], holes: [Point]) -> List<Mount> {
  wanted = measure(bolts)
  var found = List<Mount>()
  for a in holes {
    for b in holes {
      for c in holes {
        if measure([a, b, c]) == wanted { found.push(Mount { holes: [a, b, c] }) }
      }
    }
  }

  found
}

fn measure(triangle: [Point]) -> (F64, F64, F64, F64) {
  (a, b, c) = (triangle[0].vec(), triangle[1].vec(), triangle[2].vec())
  (
    (a - b).length_squared(),
    (b - c).length_squared(),
    (c - a).length_squared(),
    (b - a).cross(c - a),
  )
}

test "the mounts are the holes that match the bolts, and the frame puts the bolts there" (
  seed: u32,
) {
  var rng = random.new(seed)
  table = grid(
    Mm(10 * rng.between(1, 2)),
    Mm(10 * rng.between(1, 2)),
    rng.between(1, 5),
    rng.between(1, 4),
  )
  spots = List.filled_by(16, at => (Mm(at % 4 * 10 - 7), Mm(at / 4 * 10 - 15)))
  base = base_with(rng.sample(spots, 3))
  expected = triples_that_fit(base.bolts, table.holes())

  mounts = base.mounts(table)
  expect mounts.size == expected.size and expected.all(mount => mounts.has(mount))
  for mount in mounts {
    for at, bolt in base.bolts {
      expect (base.frame(mount).place(bolt.vec()) - mount.holes[at].vec()).length() < 1e-9
    }
  }
}
