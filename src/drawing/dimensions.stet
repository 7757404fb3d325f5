// Dimension lines. All points here are on the paper.
import markup
import ../geometry { Vec, vec }
import ./svg

// The direction that a dimension measures in. Its figures go below the view or to its left.
pub type Axis = horizontal | vertical

pub fn Axis.along(self, point: Vec) -> F64 {
  if self is :horizontal { point.x } else { point.y }
}

// Grows away from the view, toward the figures.
pub fn Axis.outward(self, point: Vec) -> F64 {
  if self is :horizontal { point.y } else { -point.x }
}

fn Axis.point(self, along: F64, outward: F64) -> Vec {
  if self is :horizontal { vec(along, outward) } else { vec(-outward, along) }
}

pub fn arrowhead(tip: Vec, from: Vec, class: Str = "arrow") -> Html {
  back = (from - tip).normalize_or_zero()
  side = back.perpendicular() * 0.55
  svg.polygon(class, [tip, tip + back * 2.4 + side, tip + back * 2.4 - side])
}

// Dimensions the distance between two points, with a double arrow that's `outward` along the paper.
pub fn draw_linear(edit out: List<Html>, axis: Axis, ends: [Vec; 2], outward: F64, figure: Str) {
  from = axis.point(axis.along(ends[0]), outward)
  to = axis.point(axis.along(ends[1]), outward)
  for (end, foot) in [(ends[0], from), (ends[1], to)] {
    out.push(svg.line("extension", [end, foot + (foot - end).normalize_or_zero() * 1.5]))
  }

  out.append([svg.line("dimension", [from, to]), arrowhead(from, to), arrowhead(to, from)])
  middle = from.mix(to, 0.5)
  out.push(match axis {
    :horizontal => svg.text("figure middle", middle - vec(0, 2), figure)
    :vertical => svg.upward_text("figure middle", middle - vec(2, 0), figure)
  })
}

// Moves rising positions apart until they're `gap` from each other, and keeps their mean.
fn spread(positions: [F64], gap: F64) -> List<F64> {
  var moved = copy positions
  for at in 1..moved.size { moved[at] = max(moved[at], moved[at - 1] + gap) }
  drift = (moved.sum() - positions.sum()) / F64(positions.size)
  moved.map(position => position - drift)
}

pub data Ordinate { feature: Vec, figure: Text }

// Leads a line from each feature out to its figure, with a jog where figures would collide.
pub fn draw_ordinates(edit out: List<Html>, axis: Axis, ordinates: [Ordinate], outward: F64) {
  in_order = ordinates.sorted_by(ordinate => axis.along(ordinate.feature))
  places = spread(in_order.map(ordinate => axis.along(ordinate.feature)), svg.font_size + 0.6)
  for at, ordinate in in_order {
    out.push(svg.line("extension", [
      ordinate.feature,
      axis.point(axis.along(ordinate.feature), outward),
      axis.point(places[at], outward + 3.0),
      axis.point(places[at], outward + 4.0),
    ]))
    end = axis.point(places[at], outward + 5.0)
    out.push(match axis {
      :horizontal => svg.upward_text("figure end", end, ordinate.figure)
      :vertical => svg.text("figure end", end, ordinate.figure)
    })
  }
}
