// Tables and paragraphs in the sheet's side column. Each moves `at` down past what it draws.
import markup
import unicode { Align }
import ../geometry { Vec, vec }
import ./svg

const width = 115.0
const row_height = 5.2

// `anchors` has the left or right edge of each column, as its alignment says.
pub fn draw_table(
  edit out: List<Html>,
  edit at: Vec,
  rows: [List<Text>],
  alignments: [Align],
  anchors: [F64],
) {
  for index, row in rows {
    weight = if index == 0 { "cell note" } else { "cell" }
    for column, words in row {
      class = if alignments[column] is :right { "{weight} end" } else { "{weight}" }
      out.push(svg.text(class, at + vec(anchors[column], 0), unicode.truncate(words, 16)))
    }

    below = at + vec(0, row_height / 2.0)
    out.push(svg.line(if index == 0 { "dimension" } else { "rule" }, [
      below,
      below + vec(width, 0),
    ]))
    at.y += row_height
  }

  at.y += row_height
}

// Breaks at a space where it can. Japanese has none, and may be broken anywhere.
fn wrapped(words: Str) -> List<Text> {
  var lines = List<Text>(), line = ""
  for letter in words.chars {
    if svg.text_width("{line}{letter}") > width {
      (before, after) = line.cut_last(' ')
      lines.push(before)
      line = Text(after else "")
    }

    line.push_char(letter)
  }

  lines + [line]
}

pub fn draw_paragraph(edit out: List<Html>, edit at: Vec, words: Str) {
  for line in wrapped(words) {
    out.push(svg.text("", at, line))
    at.y += svg.font_size + 1.0
  }

  at.y += 1.5
}

test "long lines are wrapped with nothing lost" {
  english = "the arm would touch ".repeat(5) + "it"
  expect wrapped(english).size == 2 and wrapped(english).join(" ") == english
  japanese = "検査治具".repeat(10)
  expect wrapped(japanese).size == 2 and wrapped(japanese).join("") == japanese
}
