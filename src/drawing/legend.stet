// The legend, which says what each color and line on the plan view means.
import markup
import ../cells { Cell }
import ../geometry { Vec, vec }
import ../moves { Move }
import ./parts
import ./svg
import ./view { Bounds }

type Symbol =
  | swatch(layers: List<Text>)  // Each layer is a class.
  | dot(class: Text, radius: F64)
  | line(class: Text)

fn Symbol.draw(self, center: Vec) -> List<Html> {
  match self {
    :swatch(layers) => {
      corners = Bounds.centered(center, vec(6, 3.5)).corners()
      layers.map(class => svg.polygon("{class} key", corners))
    }
    :dot(class, radius) => [svg.circle("{class} key", center, radius)]
    :line(class) => [svg.line("{class} key", [center - vec(3, 0), center + vec(3, 0)])]
  }
}

// How far from its center its words begin.
fn Symbol.indent(self) -> F64 {
  if self is :dot(_, _) { 3.0 } else { 4.5 }
}

// Each key's meaning and symbol.
fn keys(cell: Cell, moves: [Move]) -> List<(Text, Symbol)> {
  var listed: List<(Text, Symbol)> = [
    ("Reach, elbow right", :swatch(["area right"])),
    ("Reach, elbow left", :swatch(["area left"])),
    ("Reach, either way", :swatch(["area right", "area left"])),
    ("Reach boundary", :swatch(["boundary"])),
    ("Obstacle", :swatch(["obstacle"])),
    ("Base", :swatch(["plate"])),
    ("Station", :dot("station", parts.mark_radius)),
  ]
  if cell.arm.gripper is not none { listed.push(("Gripper", :dot("gripper", 1.75))) }
  if moves.any(move => move.way is not :blocked) { listed.push(("Tool path", :line("move"))) }
  if moves.any(move => move.way is :blocked) { listed.push(("Blocked", :line("blocked move"))) }
  listed
}

// From the end of one key's words to the center of the next one's symbol.
const key_gap = 6.5
const row_height = 6.0

// The keys run in a row from `start`. One that would pass `right_edge` goes under the key before
// it, and not back at the left, where the sheet has its footnote.
pub fn draw(edit out: List<Html>, cell: Cell, moves: [Move], start: Vec, right_edge: F64) {
  var at = copy start, previous = copy start
  for (meaning, symbol) in keys(cell, moves) {
    width = symbol.indent() + svg.text_width(meaning)
    if at.x + width > right_edge { at = previous + vec(0, row_height) }
    out.append(symbol.draw(at))
    out.push(svg.text("", at + vec(symbol.indent(), 0), meaning))
    previous = at
    at.x += width + key_gap
  }
}
