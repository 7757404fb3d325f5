// Puts a plan into words and tables, which are both printed and lettered on the drawing.
import unicode { Align }
import ./arm { Arm, Bend, Limits, Pose }
import ./cells { Cell, Station }
import ./geometry { Frame }
import ./itineraries { Itinerary, Stop, shown_angle, shown_pose }
import ./mounting { Mount }
import ./moves { Move }
import ./planning { Plan }
import ./shapes { Shape }
import ./units { Degrees, Mm }

pub fn length_text(length: Mm) -> Text { length.text().without_trailing_zeros() }

pub fn nearest_mm(length: F64) -> Mm {
  Mm.from_float(length, :half_even) else panic("a length in the cell is finite")
}

fn angle_text(angle: Degrees, rounding: Round = :half_even) -> Text {
  shown = Thousandths.from_decimal(angle, rounding) else panic("an angle fits in fewer places")
  "{shown}°"
}

type Thousandths = Decimal(3)

fn exact_text(angle: Degrees) -> Text {
  if angle % 0.001 == 0 { angle_text(angle) } else { "{angle}°" }
}

fn joint_text(limits: Limits, angle: Degrees) -> Text { exact_text(shown_angle(limits, angle)) }

// A margin is rounded down, so that it's never overstated.
fn margin_text(margin: Degrees) -> Text { angle_text(margin, :down) }

fn position_text(frame: Frame) -> Text {
  heading = Degrees.from_float(frame.heading, :half_even) else panic("a heading is finite")
  x = length_text(nearest_mm(frame.origin.x))
  y = length_text(nearest_mm(frame.origin.y))
  "x {x}, y {y} mm, heading {angle_text(heading)}"
}

// The verdict, and then what stands behind it.
pub fn summary(cell: Cell, plan: Plan) -> List<Text> {
  var counts = "Mounts on the grid: {plan.fitting_count.with_commas()}. "
    + "With room for the base: {plan.with_room_count.with_commas()}. "
    + "Reaching every station: {plan.workable_count.with_commas()}."
  if plan.run is some(run) {
    counts += " Running the route: {run.running_count.with_commas()}."
  }

  refusal = "No mount reaches every station."
  match plan.outcome {
    :chosen(mount, margin) => [
      "Mount the shoulder at {position_text(cell.base.frame(mount))}.",
      "At every station, both joints are at least {margin_text(margin)} from their limits.",
      counts,
    ]
    :blocked(mount) => [
      "No mount runs the route.",
      "None has fewer blocked moves than the one at {position_text(cell.base.frame(mount))}.",
      counts,
    ]
    :falls_short(mount) => [
      refusal,
      "None reaches more than the one at {position_text(cell.base.frame(mount))}.",
      counts,
    ]
    :no_room => [
      refusal,
      "Wherever the bolts fit, the base is on an obstacle or a station.",
      counts,
    ]
    :no_fit => [refusal, "The base's bolts don't match the table's holes at any heading."]
  }
}

// A heading, and then a row for each bolt.
pub fn bolt_rows(cell: Cell, mount: Mount) -> List<List<Text>> {
  var rows: List<List<Text>> = [["Bolt", "Column", "Row", "x (mm)", "y (mm)"]]
  for at, hole in mount.holes {
    column = cell.table.column_of(hole) + 1
    row = cell.table.row_of(hole) + 1
    rows.push(["B{at + 1}", "{column}", "{row}", length_text(hole.x), length_text(hole.y)])
  }

  rows
}

fn clearance_text(clearance: Mm?) -> Text {
  gap = clearance else return "-"
  tenths = gap.units / 100
  if tenths == 0 { "<0.1 mm" } else { "{tenths / 10}.{tenths % 10} mm" }
}

// In mm. Without it, a float's last digit could make a gap of exactly 30 mm read as 29.9 mm.
const float_slack = 1e-9

// The pose's angles are rounded to a millionth, which blurs its gaps, so they're taken to the
// nearest micrometre. That may be up, so the gripper's is also measured from the station itself.
fn stop_clearance(cell: Cell, shapes: [Shape], frame: Frame, stop: Stop) -> Mm? {
  joints = cell.arm.joints(frame, stop.pose)
  clearance = nearest_mm(try shapes.map(shape => cell.arm.gap(joints, shape)).min())
  radius = cell.arm.jutting_radius() else return clearance
  station = cell.stations[stop.station].at.vec()
  gap = (try shapes.map(shape => shape.gap_to_point(station)).min()) - radius
  min(clearance, Mm.from_float(gap + float_slack, :floor) else panic("a gap is finite"))
}

fn stop_row(cell: Cell, shapes: [Shape], frame: Frame, stop: Stop) -> List<Text> {
  [
    "{stop.station + 1}",
    cell.stations[stop.station].name,
    stop.pose.bend.name,
    exact_text(stop.shown.shoulder),
    exact_text(stop.shown.elbow),
    margin_text(cell.arm.margin(stop.pose)),
    clearance_text(stop_clearance(cell, shapes, frame, stop)),
  ]
}

// A heading, a row for each of the route's stops, and then a row for each other station.
pub fn station_rows(cell: Cell, frame: Frame, stops: [Stop] = []) -> List<List<Text>> {
  shapes = cell.shapes()
  var rows: List<List<Text>> = [
    ["", "Station", "Elbow side", "Shoulder", "Elbow", "Margin", "Clearance"],
  ]
  for stop in stops { rows.push(stop_row(cell, shapes, frame, stop)) }
  for at, station in cell.stations {
    if stops.any(stop => stop.station == at) { continue }
    match cell.arm.best_pose(frame, shapes, station.at.vec()) {
      some(pose) => {
        shown = shown_pose(cell.arm, frame, shapes, pose)
        rows.push(stop_row(cell, shapes, frame, Stop { station: at, pose, shown }))
      }
      none => rows.push(["{at + 1}", station.name, "unreachable"])
    }
  }

  rows
}

// A heading, and then a row for each move.
pub fn move_rows(cell: Cell, moves: [Move]) -> List<List<Text>> {
  shapes = cell.shapes()
  var rows: List<List<Text>> = [["From", "To", "Tuck", "Clearance"]]
  for move in moves {
    rows.push([
      cell.stations[move.from].name,
      cell.stations[move.to].name,
      if move.way is :tucked(elbow) { exact_text(elbow) } else { "-" },
      if move.way is :blocked { "blocked" } else { clearance_text(move.clearance(shapes)) },
    ])
  }

  rows
}

fn numbered_name(cell: Cell, station: Int) -> Text { "{station + 1} {cell.stations[station].name}" }

// What stops each blocked move.
pub fn blockages(cell: Cell, moves: [Move]) -> List<Text> {
  shapes = cell.shapes()
  moves.filter_map(move => {
    contact = try move.contact(shapes)
    "{numbered_name(cell, move.from)} to {numbered_name(cell, move.to)}: "
      + "the arm would touch {cell.obstacles[contact.obstacle].name()}."
  })
}

fn refusal_text(cell: Cell, shapes: [Shape], frame: Frame, station: Station, bend: Bend) -> Text? {
  var attempt = cell.arm.attempt(frame, shapes, station.at.vec(), bend)

  // This reason comes first, since any other would suggest that a different mount might do.
  if attempt is not :reached(_) and cell.arm.obstacle_at(shapes, station.at.vec()) is some(at) {
    attempt = :blocked(at)
  }

  match attempt {
    :reached(_) => none
    :too_far => "it's too far from the shoulder"
    :too_near => "it's too near the shoulder"
    :past_shoulder_limit(needed) =>
      "the shoulder would need {joint_text(cell.arm.shoulder, needed)}"
    :past_elbow_limit(needed) => "the elbow would need {joint_text(cell.arm.elbow, needed)}"
    :blocked(at) => "the arm would touch {cell.obstacles[at].name()}"
  }
}

// Why each unreachable station is so.
pub fn refusals(cell: Cell, frame: Frame) -> List<Text> {
  shapes = cell.shapes()
  var lines = List<Text>()
  for at, station in cell.stations {
    right = refusal_text(cell, shapes, frame, station, :right) else continue
    left = refusal_text(cell, shapes, frame, station, :left) else continue
    name = numbered_name(cell, at)
    if right == left {
      lines.push("{name}: {right}.")
    } else {
      lines.append(["{name}, elbow right: {right}.", "{name}, elbow left: {left}."])
    }
  }

  lines
}

// The whole report, for a terminal.
pub fn text(cell: Cell, plan: Plan) -> Text {
  var parts: List<Text> = [paragraph([cell.title] + summary(cell, plan))]
  Itinerary { stops, moves } = Itinerary.of(cell, plan)
  match plan.outcome {
    :chosen(mount, _) => {
      parts.push(unicode.format_table(bolt_rows(cell, mount), bolt_alignments))
      stations = station_rows(cell, cell.base.frame(mount), stops)
      parts.push(unicode.format_table(stations, station_alignments))
      if not moves.is_empty() {
        parts.push(unicode.format_table(move_rows(cell, moves), move_alignments))
      }
    }
    :blocked(_) => parts.push(paragraph(blockages(cell, moves)))
    :falls_short(mount) => parts.push(paragraph(refusals(cell, cell.base.frame(mount))))
    :no_room | :no_fit => {}
  }

  parts.join("\n")
}

pub const bolt_alignments: List<Align> = [:left, :right, :right, :right, :right]
pub const station_alignments: List<Align> = [:right, :left, :left, :right, :right, :right, :right]
pub const station_name_column = 1
pub const move_alignments: List<Align> = [:left, :left, :right, :right]
pub const move_name_columns: List<Int> = [0, 1]

// This goes through `format_table`, which keeps control characters in names off the terminal.
fn paragraph(lines: [Text]) -> Text { unicode.format_table(lines.map(line => [line]), []) }
