// The steel table and its grid of bolt holes. Everything is measured from its front left corner.
import json { Json }
import ./units { Length, Mm, Point, Span }

pub data Pitch { x: Length, y: Length }
type Count = Int where 1 <= it <= 100_000_000

pub data Table {
  width: Length,
  depth: Length,
  first_hole: Point,
  pitch: Pitch,
  columns: Count,
  rows: Count,
  hole_diameter: Length,
}
  where first_hole.x >= 0 and first_hole.y >= 0, "has its first hole off the table",
    first_hole.x + pitch.x * (columns - 1) <= width, "has more columns than fit its width",
    first_hole.y + pitch.y * (rows - 1) <= depth, "has more rows than fit its depth",
    hole_diameter < min(pitch.x, pitch.y), "has holes that run into each other"

pub Table is Json

// Columns and rows are counted from 0 here.
pub fn Table.hole(self, column: Int, row: Int) -> Point {
  require 0 <= column < @columns, 0 <= row < @rows

  Point { x: @first_hole.x + @pitch.x * column, y: @first_hole.y + @pitch.y * row }
}

pub fn Table.column_of(self, point: Point) -> Int {
  (point.x - @first_hole.x).units / @pitch.x.units
}

pub fn Table.row_of(self, point: Point) -> Int { (point.y - @first_hole.y).units / @pitch.y.units }

spec fn Table.is_at(self, point: Point, column: Int, row: Int) -> Bool {
  point.x == @first_hole.x + @pitch.x * column and point.y == @first_hole.y + @pitch.y * row
}

pub fn Table.has_hole(self, point: Point) -> Bool {
  claim result == any across in 0..@columns {
    any back in 0..@rows { @is_at(point, across, back) }
  }

  // The column and row that are reported for a hole lead to it.
  claim if result {
    0 <= @column_of(point) < @columns
      and 0 <= @row_of(point) < @rows
      and @is_at(point, @column_of(point), @row_of(point))
  }

  column = @column_of(point)
  row = @row_of(point)
  is_hole = 0 <= column < @columns and 0 <= row < @rows and @hole(column, row) == point
  prove if is_hole { @is_at(point, column, row) }
  is_hole
}

// Every hole, a row at a time from the front.
pub fn Table.holes(self) -> List<Point> {
  claim every point: Point {
    if @has_hole(point) { result.has(point) }
  }

  var holes = List<Point>()
  for row in 0..@rows {
    for column in 0..@columns { holes.push(@hole(column, row)) }
  }

  holes
}

// The hole that's this far from another point, if there is one.
pub fn Table.hole_past(self, start: Point, span: Span) -> Point? {
  claim if result is some(hole) { @has_hole(hole) and start.span_to(hole) == span }
  claim every hole: Point {
    if @has_hole(hole) and start.span_to(hole) == span { result == hole }
  }

  x = start.x + Mm.units(span.x)
  y = start.y + Mm.units(span.y)
  if 0 <= x <= @width and 0 <= y <= @depth and @has_hole(Point { x, y }) {
    Point { x, y }
  } else {
    none
  }
}

spec fn Table.are_holes_apart(self, from: Point, to: Point, like: Span) -> Bool {
  @has_hole(from) and @has_hole(to) and from.span_to(to).length_squared() == like.length_squared()
}

// Every way from one hole to another that's exactly as long as `like`.
pub fn Table.spans_as_long_as(self, like: Span) -> List<Span> {
  claim every span in result { span.length_squared() == like.length_squared() }
  claim every from: Point, to: Point {
    if @are_holes_apart(from, to, like) { result.has(from.span_to(to)) }
  }

  var spans = List<Span>()
  for across in reverse (1 - @columns)..@columns {
    for back in reverse (1 - @rows)..@rows {
      invariant every from: Point, to: Point {
        steps = (@column_of(to) - @column_of(from), @row_of(to) - @row_of(from))
        if @are_holes_apart(from, to, like) and steps >= (across, back) {
          spans.has(from.span_to(to))
        }
      }

      span = Span { x: @pitch.x.units * across, y: @pitch.y.units * back }
      if span.length_squared() == like.length_squared() { spans.push(span) }
    }
  }

  spans
}
