// The bolt pattern, enlarged and dimensioned from the table's corner.
import markup
import ../cells { Cell }
import ../geometry { Frame, Vec, direction, vec }
import ../mounting { Mount }
import ../report { length_text }
import ../units { nearest_mm }
import ./dimensions { Axis, Ordinate }
import ./parts
import ./svg
import ./view { Bounds, View }

// Marks the shoulder's axis, with an arrow to where the shoulder reads 0.
fn draw_axis(edit out: List<Html>, view: View, frame: Frame) {
  center = view.point(frame.origin)
  ahead = direction(-frame.heading)
  tip = center + ahead * 11.0
  out.append([
    svg.line("heading", [center, tip - ahead]),
    dimensions.arrowhead(tip, center),
    svg.circle("joint", center, parts.mark_radius),
    svg.text("middle", tip + ahead * 2.5, "0°"),
  ])
}

// One ordinate for each distinct coordinate, whose line runs through every feature that has it.
fn ordinates(view: View, axis: Axis, features: [Vec]) -> List<Ordinate> {
  var found = List<Ordinate>()
  for feature in features.sorted_by(feature => axis.outward(view.point(feature))) {
    figure = length_text(nearest_mm(axis.along(feature)))
    if found.any(ordinate => ordinate.figure == figure) { continue }
    found.push(Ordinate { feature: view.point(feature), figure })
  }

  found
}

// Dimensions the distance between the outermost bolts.
fn draw_spacing(edit out: List<Html>, view: View, axis: Axis, bolts: [Vec], outward: F64) {
  in_order = bolts.sorted_by(bolt => axis.along(bolt))
  (first, last) = (in_order[0], in_order[in_order.size - 1])
  spacing = nearest_mm(axis.along(last - first))
  if spacing == 0 { return }
  dimensions.draw_linear(
    edit out,
    axis,
    [view.point(first), view.point(last)],
    outward,
    length_text(spacing),
  )
}

// The dimensions go outside `paper`.
pub fn draw(edit out: List<Html>, cell: Cell, mount: Mount, caption_at: Vec, paper: Bounds) {
  frame = cell.base.frame(mount)
  bolts = mount.holes.map(hole => hole.vec())
  subject = Bounds.around(bolts + cell.base.plate.corners().map(corner => frame.place(corner)))
  surround = vec(3, 3) * F64(cell.table.hole_diameter)
  shown = Bounds.centered(subject.center(), subject.extent() + surround)
  view = View.fitting(shown, paper)

  out.push(svg.text("verdict", caption_at, "Bolt pattern ({view.scale.label()})"))
  out.push(svg.shape("plate", view.shape(cell.base.footprint(frame))))
  parts.draw_holes(edit out, view, cell, shown)
  features = bolts + [frame.origin]
  for axis in Axis.all {
    edges = view.points([shown.low, shown.high]).map(corner => axis.outward(corner))
    dimensions.draw_ordinates(edit out, axis, ordinates(view, axis, features), edges[0])
    draw_spacing(edit out, view, axis, bolts, edges[1] - 4.0)
  }

  parts.draw_bolts(edit out, view, cell, mount)
  draw_axis(edit out, view, frame)
  beside = vec(1, -1) * (view.length(F64(cell.table.hole_diameter)) * 0.35) + vec(0.6, -1.6)
  for at, bolt in bolts {
    out.push(svg.text("bold", view.point(bolt) + beside, "B{at + 1}"))
  }
}
