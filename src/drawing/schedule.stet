// Tables and paragraphs in the sheet's side column. Each moves `at` down past what it draws.
import markup
import unicode { Align }
import ../geometry { Vec, vec }
import ./svg

const width = 115.0
const row_height = 5.2

// The least space between two columns.
const column_gap = 1.5

fn column_widths(rows: [List<Text>]) -> List<F64> {
  var widths = List.filled(rows[0].size, 0.0)
  for row in rows {
    for column, words in row { widths[column] = max(widths[column], svg.text_width(words)) }
  }

  widths
}

// Shortens these columns to equal shares of the room that the others leave.
pub fn fit_columns(edit rows: List<List<Text>>, columns: [Int]) {
  widths = column_widths(rows)
  others = widths.sum() - columns.sum(column => widths[column])
  room = (width - others - column_gap * F64(widths.size - 1)) / F64(columns.size)
  for edit row in rows {
    for column in columns { row[column] = svg.shortened(row[column], room) }
  }
}

// Each column is as wide as its words, and the spare room is shared among the gaps.
pub fn draw_table(edit out: List<Html>, edit at: Vec, rows: [List<Text>], alignments: [Align]) {
  widths = column_widths(rows)
  gap = (width - widths.sum()) / F64(widths.size - 1)
  for index, row in rows {
    weight = if index == 0 { "cell note" } else { "cell" }
    var start = copy at
    for column, words in row {
      out.push(
        if alignments[column] is :right {
          svg.text("{weight} end", start + vec(widths[column], 0), words)
        } else {
          svg.text(weight, start, words)
        }
      )
      start.x += widths[column] + gap
    }

    below = at + vec(0, row_height / 2.0)
    out.push(svg.line(if index == 0 { "dimension" } else { "rule" }, [
      below,
      below + vec(width, 0),
    ]))
    at.y += row_height
  }

  at.y += row_height
}

// Breaks at a space where it can. Japanese has none, and may be broken anywhere.
fn wrapped(words: Str) -> List<Text> {
  var lines = List<Text>(), line = ""
  for letter in words.chars {
    if svg.text_width("{line}{letter}") > width {
      (before, after) = line.cut_last(' ')
      lines.push(before)
      line = Text(after else "")
    }

    line.push_char(letter)
  }

  lines + [line]
}

pub fn draw_paragraph(edit out: List<Html>, edit at: Vec, words: Str) {
  for line in wrapped(words) {
    out.push(svg.text("", at, line))
    at.y += svg.font_size + 1.0
  }

  at.y += 1.5
}

test "long lines are wrapped with nothing lost" {
  english = "the arm would touch ".repeat(5) + "it"
  expect wrapped(english).size == 2 and wrapped(english).join(" ") == english
  japanese = "検査治具".repeat(10)
  expect wrapped(japanese).size == 2 and wrapped(japanese).join("") == japanese
}
