// reachplan CELL --out SVG [--detail N]
//
// Exits with 0 if a mount was chosen, 1 if none reaches every station or runs the route, 2 for a
// bad command line or cell, and 3 if output was lost.
import cli
import io
import system
import ./cells
import ./drawing/sheet
import ./itineraries { Itinerary }
import ./planning
import ./reach
import ./report

// Chooses where to bolt down a two-jointed arm, so that it reaches every station.
data Options {
  cell: cli.File,  // a JSON file with the arm, its base, the table, obstacles and stations
  out: cli.File,  // where to save the drawing
  detail: reach.Detail = 300,  // sample the working area at N points along the arm's reach
}

Options is cli.Cli { cell as "CELL", out as "-o --out SVG" }

type Failure = bad_input(Text) | lost_output(Text)

fn not_saved(cause: io.Error) -> Failure { :lost_output("the drawing wasn't saved: {cause}") }

// Returns whether a mount was chosen.
fn run(options: Options) -> Bool {
  source = io.read(options.cell.path()) catch e { fail Failure.bad_input("{e}") }
  cell = cells.read(source) catch e { fail Failure.bad_input(e.message) }
  is_same = io.is_same_file(options.cell.path(), options.out.path()) catch e { fail not_saved(e) }

  if is_same {
    fail Failure.bad_input("the drawing would overwrite the cell")
  }

  plan = planning.plan(cell)
  itinerary = Itinerary.of(cell, plan)

  // The drawing is saved even if there's no mount, so that an earlier one isn't taken for this one.
  drawing = sheet.draw(cell, plan, itinerary, options.detail)
  io.save(options.out.path(), drawing) catch e { fail not_saved(e) }

  io.write_stdout(report.text(cell, plan, itinerary)) catch e {
    fail Failure.lost_output("the report is incomplete: {e}")
  }

  plan.outcome is :chosen(_, _)
}

fn report_error(exit_code: u8, message: Str) -> u8 {
  io.report(exit_code, "reachplan: {system.unquoted_line(message)}")
}

fn main() -> u8 {
  options = cli.read<Options>("reachplan") catch e { return cli.report(e) }
  is_chosen = run(options) catch failure {
    return match failure {
      :bad_input(message) => report_error(2, message)
      :lost_output(message) => report_error(3, message)
    }
  }

  if is_chosen { 0 } else { 1 }
}
