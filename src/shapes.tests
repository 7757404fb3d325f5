import random
import ./geometry { direction }
import ./samples { random_outline, random_vec }

fn segment(x1: F64, y1: F64, x2: F64, y2: F64) -> Segment {
  Segment { from: vec(x1, y1), to: vec(x2, y2) }
}

fn polygon(corners: [(F64, F64)]) -> Shape { :polygon(Outline(corners.map(((x, y)) => vec(x, y)))) }

fn box(x1: F64, y1: F64, x2: F64, y2: F64) -> Shape {
  polygon([(x1, y1), (x2, y1), (x2, y2), (x1, y2)])
}

test "a segment's gap to a disc" {
  disc = Shape.disc(vec(0, 0), 10)
  expect disc.gap_to(segment(-50, 25, 50, 25)) == 15.0
  expect disc.gap_to(segment(30, 40, 60, 80)) == 40.0
  expect disc.gap_to(segment(-50, 5, 50, 5)) == 0.0
}

test "a segment touches a box that it crosses, grazes or lies in" {
  expect box(0, 0, 0.01, 100).gap_to(segment(-50, 50, 50, 50)) == 0.0
  expect box(0, 0, 100, 100).gap_to(segment(-10, 10, 10, -10)) == 0.0
  expect box(0, 0, 100, 100).gap_to(segment(40, 40, 60, 60)) == 0.0
}

test "a segment can enter a notch" {
  fork = polygon([(0, 0), (90, 0), (90, 90), (60, 90), (60, 30), (30, 30), (30, 90), (0, 90)])
  expect fork.gap_to(segment(45, 200, 45, 50)) == 15.0
}

test "the middle of a star that's drawn in one stroke is solid" {
  star = Shape.polygon(Outline(List.filled_by(5, i => direction(F64(i) * 144.0) * 100.0)))
  expect star.gap_to_point(vec(0, 0)) == 0.0
}

test "shapes touch when they cross, meet or nest" {
  square = box(0, 0, 100, 100)
  touching = [
    box(40, -50, 60, 150),
    box(100, 0, 200, 100),
    box(40, 40, 60, 60),
    :disc(vec(50, 50), 1),
  ]
  for other in touching { expect square.touches(other) and other.touches(square) }

  for other in [box(100.01, 0, 200, 100), :disc(vec(130, 140), 49.99)] {
    expect not square.touches(other) and not other.touches(square)
  }
}

test "wherever two shapes are, they touch unless there's a micrometre between them" (seed: u32) {
  var rng = random.new(seed)
  micrometres = rng.between(-100_000_000, 100_000_000)
  for gap in -1..=2 {
    (left, right) = (F64(micrometres) / 1000.0, F64(micrometres + gap) / 1000.0)
    for one in [box(left - 80.0, -40, left, 40), :disc(vec(left - 5.0, 0), 5)] {
      for other in [box(right, -30, right + 60.0, 30), :disc(vec(right + 20.0, 0), 20)] {
        expect one.touches(other) == (gap < 1)
      }
    }
  }
}

test "the gap to a box is what a walk along the segment finds" (seed: u32) {
  var rng = random.new(seed)
  ends = List.filled_by(4, _ => F64(rng.between(-10, 20) * 10))
  line = segment(ends[0], ends[1], ends[2], ends[3])
  var nearest = F64.infinity()
  for step in 0..=1000 {
    point = line.from.mix(line.to, F64(step) / 1000.0)
    nearest = min(nearest, (point - vec(point.x.clamp(0, 100), point.y.clamp(0, 60))).length())
  }

  // The walk's steps are under 0.5 mm, so it stops within 0.25 mm of the nearest point.
  expect nearest - 0.25 <= box(0, 0, 100, 60).gap_to(line) <= nearest + 1e-9
}

test "a bar touches a detailed outline just when its gap to the nearest edge says so" (seed: u32) {
  var rng = random.new(seed)
  shape = Shape.polygon(random_outline(edit rng))
  for _ in 0..20 {
    from = random_vec(edit rng, 200)
    bar = Segment { from, to: from + random_vec(edit rng, [0.0, 20.0, 300.0][seed % 3]) }
    gap = shape.gap_to(bar)
    expect shape.touches_bar(bar, max(gap - 0.0009, 0.0))
    expect gap < 0.001 or not shape.touches_bar(bar, gap - 0.001)
  }
}

fn random_bar(edit rng: random.Rng, spread: F64) -> Segment {
  from = random_vec(edit rng, spread)
  Segment { from, to: from + direction(rng.float() * 360.0) * 150.0 }
}

test "a moving bar meets a detailed outline just when some edge or corner says so" (seed: u32) {
  var rng = random.new(seed)
  outline = random_outline(edit rng)
  shape = Shape.polygon(outline)
  for _ in 0..20 {
    start = random_bar(edit rng, 200)
    end = random_bar(edit rng, 300)
    var gap = F64.infinity()
    for at, corner in outline.corners {
      gap = min(gap, start.gap_to(seen_from_bar(start, end, corner)))
      for (from, to) in [(start.from, end.from), (start.to, end.to)] {
        gap = min(gap, edge(outline.corners, at).gap_to(Segment { from, to }))
      }
    }

    expect shape.meets_moving_bar(start, end, max(gap - 0.0009, 0.0))
    expect gap < 0.001 or not shape.meets_moving_bar(start, end, gap - 0.001)
  }
}
