// Fits a part of the cell on a part of the paper, at a round scale. Paper is measured in
// millimetres from its top left corner, so y points down there.
import ../geometry { Vec, vec }
import ../outlines { Outline }
import ../shapes { Shape }

pub data Bounds { low: Vec, high: Vec }

pub fn Bounds.around(points: [Vec]) -> Bounds {
  require points.size >= 1

  var low = points[0], high = points[0]
  for point in points {
    low = low.min(point)
    high = high.max(point)
  }

  Bounds { low, high }
}

pub fn Bounds.centered(center: Vec, size: Vec) -> Bounds {
  Bounds { low: center - size / 2, high: center + size / 2 }
}

pub fn Bounds.of(shape: Shape) -> Bounds {
  match shape {
    :disc(center, radius) => Bounds.centered(center, vec(radius, radius) * 2)
    :polygon(outline) => Bounds.around(outline.corners)
  }
}

pub fn Bounds.extent(self) -> Vec { @high - @low }
pub fn Bounds.center(self) -> Vec { @low.mix(@high, 0.5) }

pub fn Bounds.corners(self) -> List<Vec> {
  [@low, vec(@high.x, @low.y), @high, vec(@low.x, @high.y)]
}

pub fn Bounds.nearest_to(self, point: Vec) -> Vec { point.max(@low).min(@high) }
pub fn Bounds.has(self, point: Vec) -> Bool { @nearest_to(point) == point }

pub fn Bounds.overlaps(self, other: Bounds) -> Bool {
  @low.x < other.high.x
    and other.low.x < @high.x
    and @low.y < other.high.y
    and other.low.y < @high.y
}

// So many millimetres of paper stand for so many real ones.
pub data Scale { paper: F64, real: F64 }

pub fn Scale.label(self) -> Text { "{@paper}:{@real}" }

// The series 1, 1.5, 2, 2.5, 3, 4, 5, 6, 8, 10, 15 and so on.
fn round_ratio(at: Int) -> F64 {
  [1.0, 1.5, 2.0, 2.5, 3.0, 4.0, 5.0, 6.0, 8.0][at % 9] * F64.powi(10, at / 9)
}

// The largest round scale that shrinks things at least this many times.
fn round_scale(shrinking: F64) -> Scale {
  require shrinking > 0.0

  var at = 0
  if shrinking > 1.0 {
    while round_ratio(at) < shrinking { at += 1 }
    Scale { paper: 1, real: round_ratio(at) }
  } else {
    while round_ratio(at + 1) * shrinking <= 1.0 { at += 1 }
    Scale { paper: round_ratio(at), real: 1 }
  }
}

pub type View { pub readonly scale: Scale, paper: Bounds, real: Bounds }

pub fn View.fitting(real: Bounds, paper: Bounds) -> View {
  shrinking = (real.extent() / paper.extent()).max_abs_component()
  View { scale: round_scale(shrinking), paper, real }
}

pub fn View.length(self, real: F64) -> F64 { real * @scale.paper / @scale.real }

pub fn View.point(self, real: Vec) -> Vec {
  @paper.center() + vec(@length(real.x - @real.center().x), @length(@real.center().y - real.y))
}

// The lower left corner of what's shown, on the paper.
pub fn View.front_left(self) -> Vec { @point(@real.low) }

pub fn View.points(self, real: [Vec]) -> List<Vec> { real.map(point => @point(point)) }

pub fn View.shape(self, real: Shape) -> Shape {
  match real {
    :disc(center, radius) => :disc(@point(center), @length(radius))
    :polygon(outline) => :polygon(Outline(@points(outline.corners)))
  }
}
