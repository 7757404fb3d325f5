// The parts of a cell that more than one view or layer draws.
import markup
import ../arm { Arm, Joints }
import ../cells { Cell }
import ../mounting { Mount }
import ./svg
import ./view { Bounds, View }

// The size on paper of the mark for a station or the shoulder's axis.
pub const mark_radius = 1.3

// Holes that are closer than this on paper would print as a smudge, so they're left out.
const least_hole_spacing = 1.0

pub fn draw_holes(edit out: List<Html>, view: View, cell: Cell, within: Bounds) {
  table = cell.table
  if view.length(F64(min(table.pitch.x, table.pitch.y))) < least_hole_spacing { return }
  radius = view.length(F64(table.hole_diameter) / 2.0)
  for hole in table.holes() {
    if within.has(hole.vec()) { out.push(svg.circle("hole", view.point(hole.vec()), radius)) }
  }
}

pub fn draw_bolts(edit out: List<Html>, view: View, cell: Cell, mount: Mount) {
  radius = view.length(F64(cell.table.hole_diameter) / 2.0)
  for hole in mount.holes { out.push(svg.circle("bolt", view.point(hole.vec()), radius)) }
}

// An arm is drawn at a station, or where a blocked move ends. Each column is one part's class.
pub table ArmStyle | link: Str      | pose: Str      | joint: Str      | gripper: Str {
  at_station       | "link"         | "pose"         | "joint"         | "gripper"
  blocked          | "blocked link" | "blocked pose" | "blocked joint" | "blocked gripper"
}

// The gripper is left to `foreground`.
pub fn draw_arm(edit out: List<Html>, view: View, arm: Arm, joints: Joints, style: ArmStyle) {
  (shoulder, elbow, tool) =
    (view.point(joints.shoulder), view.point(joints.elbow), view.point(joints.tool))
  out.append([
    svg.capsule(style.link, shoulder, elbow, view.length(F64(arm.upper_arm.width) / 2.0)),
    svg.capsule(style.link, elbow, tool, view.length(F64(arm.forearm.width) / 2.0)),
    svg.line(style.pose, [shoulder, elbow, tool]),
    svg.circle(style.joint, elbow, 0.9),
  ])
}
