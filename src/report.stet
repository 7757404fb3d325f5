// Puts a plan into words and tables, which are both printed and lettered on the drawing.
import unicode { Align }
import ./arm { Attempt, Limits }
import ./cells { Cell }
import ./geometry { Frame }
import ./itineraries { Itinerary, Miss, Visit, shown_angle }
import ./mounting { Mount }
import ./moves { Move }
import ./planning { Plan }
import ./units { Degrees, Mm, nearest_mm }

pub fn length_text(length: Mm) -> Text { length.text().without_trailing_zeros() }

fn angle_text(angle: Degrees, rounding: Round = :half_even) -> Text {
  shown = Thousandths.from_decimal(angle, rounding) else panic("an angle fits in fewer places")
  "{shown}°"
}

type Thousandths = Decimal(3)

fn exact_text(angle: Degrees) -> Text {
  if angle % 0.001 == 0 { angle_text(angle) } else { "{angle}°" }
}

fn joint_text(limits: Limits, angle: Degrees) -> Text { exact_text(shown_angle(limits, angle)) }

// A margin is rounded down, so that it's never overstated.
fn margin_text(margin: Degrees) -> Text { angle_text(margin, :down) }

fn position_text(frame: Frame) -> Text {
  heading = Degrees.from_float(frame.heading, :half_even) else panic("a heading is finite")
  x = length_text(nearest_mm(frame.origin.x))
  y = length_text(nearest_mm(frame.origin.y))
  "x {x}, y {y} mm, heading {angle_text(heading)}"
}

// The verdict, and then what stands behind it.
pub fn summary(cell: Cell, plan: Plan) -> List<Text> {
  var counts = "Mounts on the grid: {plan.fitting_count.with_commas()}. "
    + "With room for the base: {plan.with_room_count.with_commas()}. "
    + "Reaching every station: {plan.workable_count.with_commas()}."
  if plan.run is some(run) {
    counts += " Running the route: {run.running_count.with_commas()}."
  }

  refusal = "No mount reaches every station."
  match plan.outcome {
    :chosen(mount, margin) => [
      "Mount the shoulder at {position_text(cell.base.frame(mount))}.",
      "At every station, both joints are at least {margin_text(margin)} from their limits.",
      counts,
    ]
    :blocked(mount) => [
      "No mount runs the route.",
      "None has fewer blocked moves than the one at {position_text(cell.base.frame(mount))}.",
      counts,
    ]
    :falls_short(mount) => [
      refusal,
      "None reaches more than the one at {position_text(cell.base.frame(mount))}.",
      counts,
    ]
    :no_room => [
      refusal,
      "Wherever the bolts fit, the base is on an obstacle or a station.",
      counts,
    ]
    :no_fit => [refusal, "The base's bolts don't match the table's holes at any heading."]
  }
}

// A heading, and then a row for each bolt.
pub fn bolt_rows(cell: Cell, mount: Mount) -> List<List<Text>> {
  var rows: List<List<Text>> = [["Bolt", "Column", "Row", "x (mm)", "y (mm)"]]
  for at, hole in mount.holes {
    column = cell.table.column_of(hole) + 1
    row = cell.table.row_of(hole) + 1
    rows.push(["B{at + 1}", "{column}", "{row}", length_text(hole.x), length_text(hole.y)])
  }

  rows
}

fn clearance_text(clearance: Mm?) -> Text {
  gap = clearance else return "-"
  tenths = gap.units / 100
  if tenths == 0 { "<0.1 mm" } else { "{tenths / 10}.{tenths % 10} mm" }
}

// A heading, and then a row for each visit.
pub fn station_rows(cell: Cell, visits: [Visit]) -> List<List<Text>> {
  shapes = cell.shapes()
  var rows: List<List<Text>> = [
    ["", "Station", "Elbow side", "Shoulder", "Elbow", "Margin", "Clearance"],
  ]
  for visit in visits {
    rows.push([
      "{visit.station + 1}",
      cell.stations[visit.station].name,
      visit.pose.bend.name,
      exact_text(visit.shown.shoulder),
      exact_text(visit.shown.elbow),
      margin_text(cell.arm.margin(visit.pose)),
      clearance_text(visit.clearance(cell, shapes)),
    ])
  }

  rows
}

// A heading, and then a row for each move.
pub fn move_rows(cell: Cell, moves: [Move]) -> List<List<Text>> {
  shapes = cell.shapes()
  var rows: List<List<Text>> = [["From", "To", "Tuck", "Clearance"]]
  for move in moves {
    rows.push([
      cell.stations[move.from].name,
      cell.stations[move.to].name,
      if move.way is :tucked(elbow) { exact_text(elbow) } else { "-" },
      if move.way is :blocked { "blocked" } else { clearance_text(move.clearance(shapes)) },
    ])
  }

  rows
}

fn numbered_name(cell: Cell, station: Int) -> Text { "{station + 1} {cell.stations[station].name}" }

// What stops each blocked move.
pub fn blockages(cell: Cell, moves: [Move]) -> List<Text> {
  shapes = cell.shapes()
  moves.filter_map(move => {
    contact = try move.contact(shapes)
    "{numbered_name(cell, move.from)} to {numbered_name(cell, move.to)}: "
      + "the arm would touch {cell.obstacles[contact.obstacle].name()}."
  })
}

fn refusal_text(cell: Cell, attempt: Attempt) -> Text {
  match attempt {
    :reached(_) => panic("neither elbow reaches a station that's missed")
    :too_far => "it's too far from the shoulder"
    :too_near => "it's too near the shoulder"
    :past_shoulder_limit(needed) =>
      "the shoulder would need {joint_text(cell.arm.shoulder, needed)}"
    :past_elbow_limit(needed) => "the elbow would need {joint_text(cell.arm.elbow, needed)}"
    :blocked(at) => "the arm would touch {cell.obstacles[at].name()}"
  }
}

// Why each unreachable station is so.
pub fn refusals(cell: Cell, misses: [Miss]) -> List<Text> {
  var lines = List<Text>()
  for miss in misses {
    (right, left) = (refusal_text(cell, miss.right), refusal_text(cell, miss.left))
    name = numbered_name(cell, miss.station)
    if right == left {
      lines.push("{name}: {right}.")
    } else {
      lines.append(["{name}, elbow right: {right}.", "{name}, elbow left: {left}."])
    }
  }

  lines
}

// The whole report, for a terminal.
pub fn text(cell: Cell, plan: Plan, itinerary: Itinerary) -> Text {
  var parts: List<Text> = [paragraph([cell.title] + summary(cell, plan))]
  Itinerary { visits, misses, moves } = itinerary
  match plan.outcome {
    :chosen(mount, _) => {
      parts.push(unicode.format_table(bolt_rows(cell, mount), bolt_alignments))
      parts.push(unicode.format_table(station_rows(cell, visits), station_alignments))
      if not moves.is_empty() {
        parts.push(unicode.format_table(move_rows(cell, moves), move_alignments))
      }
    }
    :blocked(_) => parts.push(paragraph(blockages(cell, moves)))
    :falls_short(_) => parts.push(paragraph(refusals(cell, misses)))
    :no_room | :no_fit => {}
  }

  parts.join("\n")
}

pub const bolt_alignments: List<Align> = [:left, :right, :right, :right, :right]
pub const station_alignments: List<Align> = [:right, :left, :left, :right, :right, :right, :right]
pub const station_name_column = 1
pub const move_alignments: List<Align> = [:left, :left, :right, :right]
pub const move_name_columns: List<Int> = [0, 1]

// This goes through `format_table`, which keeps control characters in names off the terminal.
fn paragraph(lines: [Text]) -> Text { unicode.format_table(lines.map(line => [line]), []) }
