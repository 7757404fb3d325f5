// The cell from above: the table, obstacles and stations, and the arm with its working area.
// `draw` lists its layers, from the bottom up.
import markup
import ../arm { Bend }
import ../cells { Cell }
import ../geometry { Frame, vec }
import ../planning { Outcome }
import ../reach
import ../report { length_text }
import ../units { nearest_mm }
import ./dimensions { Axis }
import ./foreground
import ./names
import ./parts
import ./route_view
import ./scene { Scene, table_top }
import ./svg
import ./view { Bounds, View }

fn draw_working_area(
  edit out: List<Html>,
  view: View,
  cell: Cell,
  frame: Frame,
  detail: reach.Detail,
) {
  layers: List<(Str, List<Bend>)> = [
    ("area right", [:right]),
    ("area left", [:left]),
    ("boundary", [:right, :left]),
  ]
  for (class, bends) in layers {
    loops = reach.working_area(cell.arm, frame, cell.shapes(), bends, detail)
    out.push(svg.region(class, loops.map(line => view.points(line))))
  }
}

// Dimensions the shoulder's axis from the table's corner.
fn draw_position(edit out: List<Html>, view: View, frame: Frame) {
  corner = view.point(vec(0, 0))
  for axis in Axis.all {
    figure = length_text(nearest_mm(axis.along(frame.origin)))
    dimensions.draw_linear(
      edit out,
      axis,
      [corner, view.point(frame.origin)],
      axis.outward(view.front_left()) + 8.0,
      figure,
    )
  }
}

pub fn draw(
  edit out: List<Html>,
  scene: Scene,
  cell: Cell,
  outcome: Outcome,
  detail: reach.Detail,
  name_area: Bounds,
) {
  view = scene.view
  out.push(svg.polygon("table", view.points(table_top(cell).corners())))
  if scene.frame is some(frame) { draw_working_area(edit out, view, cell, frame, detail) }
  parts.draw_holes(edit out, view, cell, table_top(cell))
  for obstacle in scene.obstacles { out.push(svg.shape("obstacle", obstacle.shape)) }
  if scene.frame is some(frame) {
    out.push(svg.shape("plate", view.shape(cell.base.footprint(frame))))
  }

  for joints in scene.poses {
    parts.draw_arm(edit out, view, cell.arm, joints, :at_station)
  }

  route_view.draw(edit out, scene, cell.arm)
  if outcome is :chosen(mount, _) {
    parts.draw_bolts(edit out, view, cell, mount)
    draw_position(edit out, view, cell.base.frame(mount))
  }

  names.draw(edit out, scene, cell, name_area)
  foreground.draw(edit out, scene, cell.arm)
}
