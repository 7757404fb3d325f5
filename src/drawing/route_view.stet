// The route, over the plan view: the path that the tool takes, and where a blocked move ends.
import markup
import ../arm { Pose }
import ../cells { Cell }
import ../geometry { Vec }
import ../moves { Move }
import ../sweeps { Sweep }
import ./dimensions
import ./parts
import ./svg
import ./view { View }

const style: Html = embed "route_style.html"

// The path has a point for each half degree, which keeps it within 0.002 mm of true on the paper.
const points_per_degree = 2.0

fn draw_path(edit out: List<Html>, class: Str, view: View, sweep: Sweep, until: F64) {
  turn = (sweep.to.shoulder - sweep.from.shoulder).abs() + (sweep.to.elbow - sweep.from.elbow).abs()
  if turn == 0 { return }
  steps = (F64(turn) * until * points_per_degree).ceil().to_int() else panic("a turn is finite")
  points =
    List.filled_by(steps + 1, at => view.point(sweep.joints(until * F64(at) / F64(steps)).tool))

  // The arrow is past the middle, so that it's apart from that of a move back along the same path.
  tip = (steps * 3).ceil_div(5)
  out.append([
    svg.line(class, points),
    dimensions.arrowhead(points[tip], points[tip - 1], "{class} arrow"),
  ])
}

// Returns the tool point of each pose where a blocked move ends.
pub fn draw(edit out: List<Html>, view: View, cell: Cell, moves: [Move]) -> List<Vec> {
  if moves.is_empty() { return [] }
  out.push(style)
  shapes = cell.shapes()
  for move in moves {
    if move.way is :blocked { continue }
    for sweep in move.sweeps { draw_path(edit out, "move", view, sweep, 1) }
  }

  // These come last, so that no clear move hides one.
  var stopped = List<Vec>(), arms = List<Html>(), drawn = Set<(Pose, Pose)>()
  for move in moves {
    sweep = move.sweeps[0]
    if drawn.has((sweep.from, sweep.to)) { continue }
    contact = move.contact(shapes) else continue
    drawn.add((sweep.from, sweep.to))
    draw_path(edit out, "blocked move", view, sweep, contact.time)
    joints = sweep.joints(contact.time)
    parts.draw_arm(edit arms, view, cell.arm, joints, :blocked)
    stopped.push(joints.tool)
  }

  // However many arms cross, they stay pale enough for a red path or circle to show on them.
  if not arms.is_empty() { out.push(svg.group("translucent", arms)) }
  stopped
}
