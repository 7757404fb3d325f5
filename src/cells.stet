// A work cell, as the user describes it in JSON.
import json { Json }
import ./arm { Arm }
import ./geometry { Shape }
import ./mounting { Base }
import ./tables { Table }
import ./units { Length, Point, Rect }

type Name = Text where not it.is_blank(), "can't be blank"

pub data Circle { name: Name, center: Point, diameter: Length }
pub data Block { name: Name, from: Point, to: Point }

pub data Polygon { name: Name, corners: List<Point> }
  where corners.size >= 3, "needs at least three corners"

pub type Obstacle = circle(Circle) | box(Block) | polygon(Polygon)
pub Obstacle is Json { tag = :member("shape") }

pub fn Obstacle.name(self) -> Str {
  match self {
    :circle(circle) => circle.name
    :box(box) => box.name
    :polygon(polygon) => polygon.name
  }
}

pub fn Obstacle.shape(self) -> Shape {
  match self {
    :circle(circle) => :disc(circle.center.vec(), F64(circle.diameter) / 2.0)
    :box(box) => :polygon(Rect { from: box.from, to: box.to }.corners())
    :polygon(polygon) => :polygon(polygon.corners.map(corner => corner.vec()))
  }
}

pub data Station { name: Name, at: Point }
type Stations = List<Station> where it.size >= 1, "needs at least one station"

pub data Cell {
  title: Text = "Robot arm reach plan",
  arm: Arm,
  base: Base,
  table: Table,
  obstacles: List<Obstacle> = [],
  stations: Stations,
}

pub Cell is Json

pub fn Cell.shapes(self) -> List<Shape> {
  // A refusal names its obstacle by its place in this list.
  claim result.size == @obstacles.size
  claim every at, obstacle in @obstacles { identical(result[at], obstacle.shape()) }

  @obstacles.map(obstacle => obstacle.shape())
}

pub data Invalid { message: Text }

// This is strict, since a misspelled "obstacles" would otherwise be planned as an empty table.
pub fn read(source: [u8]) -> Cell {
  text = source.utf8() else fail Invalid { message: "the file has to be saved as UTF-8" }
  json.decode_strict<Cell>(text) catch e { fail Invalid { message: "{e}" } }
}
