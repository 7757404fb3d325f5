// Traces the outline of a region, given only a test of whether a point is in it.
import parallel
import ./geometry { Segment, Vec, vec }

// A closed line, with the region on its left.
pub type Loop = List<Vec>

// A square lattice with `cells` cells to a side. The region has to lie inside its border.
pub data Lattice { corner: Vec, spacing: F64, cells: Size }

type Node = (Int, Int)

fn Lattice.point(self, node: Node) -> Vec { @corner + vec(F64(node.0), F64(node.1)) * @spacing }

// A side of a cell that the outline passes through.
data Crossing { inside: Node, outside: Node }

// Links each crossing of a cell to the next one along the outline (marching squares). If two
// opposite corners are inside, they're taken to be joined.
fn link_cell(edit next: Map<Crossing, Crossing>, samples: [List<Bool>], x: Int, y: Int) {
  corners = [(x, y), (x + 1, y), (x + 1, y + 1), (x, y + 1)]
  is_in = [samples[y][x], samples[y][x + 1], samples[y + 1][x + 1], samples[y + 1][x]]
  for at in 0..4 {
    if not is_in[at] or is_in[(at + 1) % 4] { continue }
    var back_in = at + 2
    while not is_in[back_in % 4] { back_in += 1 }
    leaving = Crossing { inside: corners[at], outside: corners[(at + 1) % 4] }
    next[leaving] = Crossing { inside: corners[back_in % 4], outside: corners[(back_in - 1) % 4] }
  }
}

// Finds where the outline crosses, to a 4,000th of a cell.
fn bisect(lattice: Lattice, crossing: Crossing, contains: fn(Vec) -> Bool) -> Vec {
  var inside = lattice.point(crossing.inside), outside = lattice.point(crossing.outside)
  for _ in 0..12 {
    middle = inside.mix(outside, 0.5)
    if contains(middle) { inside = middle } else { outside = middle }
  }

  inside
}

// Drops the points that are within `tolerance` of the line through those that are kept.
fn simplified(points: [Vec], tolerance: F64) -> Loop {
  var kept: Loop = [points[0]], last_kept = 0
  for at in 1..points.size {
    shortcut = Segment { from: points[last_kept], to: points[(at + 1) % points.size] }
    if points[last_kept..at + 1].any(point => shortcut.distance_to(point) > tolerance) {
      kept.push(points[at])
      last_kept = at
    }
  }

  kept
}

// A part of the region, or a gap in it, that's narrower than a cell may be missed.
pub fn outline(lattice: Lattice, contains: pure fn(Vec) -> Bool) -> List<Loop> {
  nodes = lattice.cells + 1
  samples =
    parallel.filled_by(nodes, y => List.filled_by(nodes, x => contains(lattice.point((x, y)))))
  var next = Map<Crossing, Crossing>()
  for y in 0..lattice.cells {
    for x in 0..lattice.cells { link_cell(edit next, samples, x, y) }
  }

  var loops = List<Loop>()
  for start in next.keys() {
    var points = List<Vec>(), crossing = start
    while next.swap_remove(crossing) is some(following) {
      points.push(bisect(lattice, crossing, contains))
      crossing = following
    }

    if crossing != start {
      panic("the region is inside the lattice, so its outline closes")
    }

    if not points.is_empty() { loops.push(simplified(points, lattice.spacing / 20.0)) }
  }

  loops.retain(line => line.size >= 3)
  loops
}
