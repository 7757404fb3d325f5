// Lays the drawing out on an A3 sheet, which grows longer if its tables need the room.
import markup
import ../cells { Cell }
import ../geometry { vec }
import ../itineraries { Itinerary }
import ../moves { Move }
import ../planning { Plan }
import ../reach
import ../report
import ./bolt_view
import ./legend
import ./plan_view
import ./scene { Scene }
import ./schedule
import ./svg
import ./view { Bounds, View }

const a3 = vec(420, 297)
const border = 10.0
const left = 15.0
const plan_paper = Bounds { low: vec(26, 40), high: vec(281, 266) }
const legend_start = vec(left + 3.0, 277)
const side_column = vec(290, 40)
const bolt_paper = Bounds { low: vec(310, 54), high: vec(396, 148) }

fn draw_heading(edit out: List<Html>, cell: Cell, plan: Plan) {
  title = svg.shortened(cell.title, (a3.x - 2.0 * left) / 2.0)  // It's twice the ordinary size.
  out.push(svg.text("title", vec(left, 17.5), title))
  summary = report.summary(cell, plan)
  class = if plan.outcome is :chosen(_, _) { "verdict" } else { "verdict warning" }
  out.push(svg.text(class, vec(left, 25), summary[..2].join(" ")))
  out.push(svg.text("note", vec(left, 30.5), summary[2..].join(" ")))
}

fn draw_footnote(edit out: List<Html>, view: View, moves: [Move]) {
  checked = if moves.is_empty() {
    "The moves between stations aren't checked."
  } else {
    "Only the route's moves, as listed in the table, were checked."
  }

  note = "Scale {view.scale.label()} when printed at 100%. Lengths are in mm, from the table's "
    + "front left corner. {checked}"
  out.push(svg.text("note", vec(left, 283), note))
}

// Returns where the column ends.
fn draw_side_column(edit out: List<Html>, cell: Cell, plan: Plan, itinerary: Itinerary) -> F64 {
  var at = side_column
  if plan.outcome is :chosen(mount, _) {
    bolt_view.draw(edit out, cell, mount, at, bolt_paper)
    at.y = bolt_paper.high.y + 24.0
    bolts = report.bolt_rows(cell, mount)
    schedule.draw_table(edit out, edit at, bolts, report.bolt_alignments)
    var stations = report.station_rows(cell, itinerary.visits)
    schedule.fit_columns(edit stations, [report.station_name_column])
    schedule.draw_table(edit out, edit at, stations, report.station_alignments)
  } else {
    out.push(svg.text("verdict warning", at, "Don't mount the arm from this drawing."))
    at.y += 8.0
    if plan.outcome is :falls_short(_) {
      for refusal in report.refusals(cell, itinerary.misses) {
        schedule.draw_paragraph(edit out, edit at, refusal)
      }
    }

    if plan.outcome is :blocked(_) {
      for blockage in report.blockages(cell, itinerary.moves) {
        schedule.draw_paragraph(edit out, edit at, blockage)
      }

      at.y += 4.0
    }
  }

  if not itinerary.moves.is_empty() {
    var moves = report.move_rows(cell, itinerary.moves)
    schedule.fit_columns(edit moves, report.move_name_columns)
    schedule.draw_table(edit out, edit at, moves, report.move_alignments)
  }

  at.y
}

// The SVG file's text.
pub fn draw(cell: Cell, plan: Plan, itinerary: Itinerary, detail: reach.Detail) -> Text {
  scene = Scene(cell, plan.outcome.shown_mount(), itinerary, plan_paper)

  // Names keep clear of the heading, the side column and the position's dimensions.
  name_area = Bounds.around([scene.view.front_left() + vec(-7, 4), side_column - vec(3, 6)])

  var out = List<Html>()
  draw_heading(edit out, cell, plan)
  plan_view.draw(edit out, scene, cell, plan.outcome, detail, name_area)
  legend.draw(edit out, cell, itinerary.moves, legend_start, right_edge: side_column.x)
  draw_footnote(edit out, scene.view, itinerary.moves)
  size = vec(a3.x, max(a3.y, draw_side_column(edit out, cell, plan, itinerary) + border))
  out.push(
    svg.polygon("border", Bounds.centered(size / 2, size - vec(border, border) * 2).corners())
  )
  svg.document(cell.title, size, out)
}
