// What's measured from on the plan. It's drawn last, so that no arm or name can hide it.
import markup
import ../cells { Cell }
import ../geometry { Shape, Vec }
import ./plan_view { Posed, draw_shape }
import ./view { View }
import ./svg

const gripper_style: Html = embed "gripper_style.html"

fn grippers_at(cell: Cell, tools: [Vec]) -> List<Shape> {
  gripper = cell.arm.gripper else return []
  tools.map(tool => Shape.disc(tool, F64(gripper.diameter) / 2.0))
}

// `stopped` has the tool point of each pose where a blocked move ends.
pub fn draw(edit out: List<Html>, view: View, cell: Cell, posed: Posed, stopped: [Vec]) {
  if cell.arm.gripper is not none { out.push(gripper_style) }
  if posed.axis is some(axis) { out.push(svg.circle("joint", view.point(axis), 1.3)) }
  for spot in view.points(posed.missed) { out.push(svg.circle("missed", spot, 2.6)) }

  // Obstacles come after grippers, since the line of one that touches a wire would cover it.
  for (class, shapes) in [
    ("blocked gripper", grippers_at(cell, stopped)),
    ("gripper", grippers_at(cell, posed.tools)),
    ("outline", cell.shapes()),
  ] {
    for shape in shapes { out.push(draw_shape(class, view, shape)) }
  }

  for station in cell.stations {
    out.push(svg.circle("station", view.point(station.at.vec()), 1.3))
  }
}
