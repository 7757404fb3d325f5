// The route, over the plan view: the path that the tool takes, and where a blocked move ends.
import markup
import ../arm { Arm }
import ../sweeps { Sweep }
import ./dimensions
import ./parts
import ./scene { Scene }
import ./svg
import ./view { View }

const style: Html = embed "route_style.html"

// The path has a point for each half degree, which keeps it within 0.002 mm of true on the paper.
const points_per_degree = 2.0

fn draw_path(edit out: List<Html>, class: Str, view: View, sweep: Sweep, until: F64) {
  turn = (sweep.to.shoulder - sweep.from.shoulder).abs() + (sweep.to.elbow - sweep.from.elbow).abs()
  if turn == 0 { return }
  steps = (F64(turn) * until * points_per_degree).ceil().to_int() else panic("a turn is finite")
  points =
    List.filled_by(steps + 1, at => view.point(sweep.joints(until * F64(at) / F64(steps)).tool))

  // The arrow is past the middle, so that it's apart from that of a move back along the same path.
  tip = (steps * 3).ceil_div(5)
  out.append([
    svg.line(class, points),
    dimensions.arrowhead(points[tip], points[tip - 1], "{class} arrow"),
  ])
}

pub fn draw(edit out: List<Html>, scene: Scene, arm: Arm) {
  if scene.clear_sweeps.is_empty() and scene.blockages.is_empty() { return }
  out.push(style)
  for sweep in scene.clear_sweeps { draw_path(edit out, "move", scene.view, sweep, 1) }

  // These come last, so that no clear move hides one.
  var arms = List<Html>()
  for blockage in scene.blockages {
    draw_path(edit out, "blocked move", scene.view, blockage.sweep, blockage.until)
    parts.draw_arm(edit arms, scene.view, arm, blockage.joints, :blocked)
  }

  // However many arms cross, they stay pale enough for a red path or circle to show on them.
  if not arms.is_empty() { out.push(svg.group("translucent", arms)) }
}
