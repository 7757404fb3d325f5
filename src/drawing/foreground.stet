// What's measured from on the plan. It's drawn last, so that no arm or name can hide it.
import markup
import ../cells { Cell }
import ../geometry { Vec }
import ../shapes { Shape }
import ./labels { Rim }
import ./parts { ArmStyle, draw_shape, mark_radius }
import ./plan_view { Posed }
import ./svg
import ./view { Bounds, View }

const gripper_style: Html = embed "gripper_style.html"

fn grippers_at(cell: Cell, tools: [Vec]) -> List<Shape> {
  gripper = cell.arm.gripper else return []
  tools.map(tool => Shape.disc(tool, F64(gripper.diameter) / 2.0))
}

fn draw_rims(edit out: List<Html>, class: Str, view: View, shapes: [Shape]) -> List<Rim> {
  for shape in shapes { out.push(draw_shape(class, view, shape)) }
  shapes.map(shape => Rim.of(view.shape(shape)))
}

// The shoulder's axis or a station, on the paper.
data Mark { class: Text, center: Vec }

// Whether a line runs over the mark, other than that of a gripper which is centered on it.
fn Mark.is_crossed(self, grippers: [Rim], outlines: [Rim]) -> Bool {
  box = Bounds.of(:disc(@center, mark_radius))
  outlines.any(rim => rim.crosses(box))
    or grippers.any(rim => rim.crosses(box) and (rim.bounds.center() - @center).length() > 0.01)
}

// `stopped` has the tool point of each pose where a blocked move ends.
pub fn draw(edit out: List<Html>, view: View, cell: Cell, posed: Posed, stopped: [Vec]) {
  var marks = List<Mark>()
  if posed.axis is some(axis) {
    marks.push(Mark { class: "joint", center: view.point(axis) })
  }

  for station in cell.stations {
    marks.push(Mark { class: "station", center: view.point(station.at.vec()) })
  }

  for spot in view.points(posed.missed) { out.push(svg.circle("missed", spot, 2.6)) }
  for mark in marks { out.push(svg.circle(mark.class, mark.center, mark_radius)) }

  // Obstacles come after grippers, since the line of one that touches a wire would cover it.
  if cell.arm.gripper is not none { out.push(gripper_style) }
  var grippers = draw_rims(edit out, ArmStyle.blocked.gripper, view, grippers_at(cell, stopped))
  grippers += draw_rims(edit out, ArmStyle.at_station.gripper, view, grippers_at(cell, posed.tools))
  outlines = draw_rims(edit out, "outline", view, cell.shapes())

  // A crossed mark is drawn again at half strength, so it shows however many lines there are.
  crossed = marks.filter(mark => mark.is_crossed(grippers, outlines))
  again = crossed.map(mark => svg.circle("{mark.class} again", mark.center, mark_radius))
  if not again.is_empty() { out.push(svg.group("translucent", again)) }
}
