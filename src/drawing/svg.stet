// SVG elements, in millimetres of paper. Each `class` names a rule in style.html.
import markup
import unicode
import ../geometry { Vec }
import ../shapes { Shape }

fn number(value: F64) -> Text { value.to_fixed(3).without_trailing_zeros() }

fn pair(point: Vec) -> Text { "{number(point.x)} {number(point.y)}" }

fn steps(points: [Vec]) -> Text { "M" + points.map(pair).join("L") }

pub fn line(class: Str, points: [Vec]) -> Html { "<path class='{class}' d='{steps(points)}'/>\n" }

// A shape with one or more closed outlines, where the inner ones are holes.
pub fn region(class: Str, outlines: [List<Vec>]) -> Html {
  "<path class='{class}' d='{outlines.map(outline => steps(outline) + "Z").join("")}'/>\n"
}

pub fn polygon(class: Str, corners: [Vec]) -> Html { region(class, [copy corners]) }

pub fn circle(class: Str, center: Vec, radius: F64) -> Html {
  size = number(max(radius, 0.001))  // One that's rounded to 0 wouldn't be drawn at all.
  "<circle class='{class}' cx='{number(center.x)}' cy='{number(center.y)}' r='{size}'/>\n"
}

pub fn shape(class: Str, solid: Shape) -> Html {
  match solid {
    :disc(center, radius) => circle(class, center, radius)
    :polygon(outline) => polygon(class, outline.corners)
  }
}

// A bar with round ends, which are centered on `from` and `to`.
pub fn capsule(class: Str, from: Vec, to: Vec, radius: F64) -> Html {
  side = (to - from).normalize_or_zero().perpendicular() * radius
  path = steps([from - side, to - side])
    + arc_to(to + side, radius)
    + "L{pair(from + side)}"
    + arc_to(from - side, radius)
  "<path class='{class}' d='{path}Z'/>\n"
}

fn arc_to(end: Vec, radius: F64) -> Text { "A{number(radius)} {number(radius)} 0 0 1 {pair(end)}" }

// A group's opacity applies to it as a whole, so it doesn't build up where its parts overlap.
pub fn group(class: Str, parts: [Html]) -> Html { "<g class='{class}'>\n{parts}</g>\n" }

// The height of ordinary lettering.
pub const font_size = 3.0

// The most that a letter takes in the sheet's fonts, even in bold, as a part of its height.
fn letter_width(letter: Char) -> F64 {
  match letter {
    ' ' | ',' | '-' | '.' | ':' | 'I' | 'f' | 'i' | 'j' | 'l' | 'r' | 't' | '°' => 0.4
    '0'..='9' | '｡'..='ﾟ' => 0.56  // The second range is half-width katakana.
    '%' | '@' | 'M' | 'W' | 'm' => 1.02
    'A'..='Z' | '&' | 'w' => 0.78
    '!'..='~' => 0.62
    else => 1.0
  }
}

// The room that ordinary lettering needs.
pub fn text_width(words: Str) -> F64 { words.char_list().sum(letter_width) * font_size }

// As much of the words as fits in `room`, with an ellipsis if any are left out.
pub fn shortened(words: Str, room: F64) -> Text {
  if text_width(words) <= room { return words }
  var kept = ""
  for letter in unicode.graphemes(words) {
    if text_width("{kept}{letter}…") > room { break }
    kept.add(letter)
  }

  kept + "…"
}

// `at` is halfway up the letters.
pub fn text(class: Str, at: Vec, words: Str) -> Html {
  "<text class='{class}' x='{number(at.x)}' y='{number(at.y)}' dy='.35em'>{words}</text>\n"
}

// Text that reads from bottom to top.
pub fn upward_text(class: Str, at: Vec, words: Str) -> Html {
  "<g transform='rotate(-90 {pair(at)})'>{text(class, at, words)}</g>\n"
}

const style: Html = embed "style.html"

// One unit of the drawing is one millimetre when it's printed at full size.
pub fn document(title: Str, size: Vec, body: [Html]) -> Text {
  (width, height) = (number(size.x), number(size.y))
  page: Html = """
    <svg xmlns="http://www.w3.org/2000/svg" width="{width}mm" height="{height}mm"
      viewBox="0 0 {width} {height}" font-size="{number(font_size)}">
    <title>{title}</title>
    {style}<rect width="100%" height="100%" fill="white"/>
    {body}</svg>

    """
  page.xml()
}
