// A work cell, as the user describes it in JSON.
import json { Json }
import ./arm { Arm }
import ./mounting { Base }
import ./outlines { Outline }
import ./shapes { Shape }
import ./tables { Table }
import ./units { Degrees, Length, Point, Rect }

type Name = Text where not it.is_blank(), "can't be blank"

pub data Circle { name: Name, center: Point, diameter: Length }
pub data Block { name: Name, from: Point, to: Point }

pub data Polygon { name: Name, corners: List<Point> }
  where corners.size >= 3, "needs at least three corners"

pub type Obstacle = circle(Circle) | box(Block) | polygon(Polygon)
pub Obstacle is Json { tag = :member("shape") }

pub fn Obstacle.name(self) -> Str {
  match self {
    :circle(circle) => circle.name
    :box(box) => box.name
    :polygon(polygon) => polygon.name
  }
}

pub fn Obstacle.shape(self) -> Shape {
  match self {
    :circle(circle) => :disc(circle.center.vec(), F64(circle.diameter) / 2.0)
    :box(box) => :polygon(Outline(Rect { from: box.from, to: box.to }.corners()))
    :polygon(polygon) => :polygon(Outline(polygon.corners.map(corner => corner.vec())))
  }
}

pub data Station { name: Name, at: Point }
type Stations = List<Station> where it.size >= 1, "needs at least one station"

type Stops = List<Text> where it.size >= 2, "needs at least two stops"
pub type Tuck = Degrees where 0 < it <= 180

pub data Route {
  stops: Stops,  // These are stations' names.
  repeat: Bool = true,
  tuck: Tuck? = none,
}

pub data Cell {
  title: Text = "Robot arm reach plan",
  arm: Arm,
  base: Base,
  table: Table,
  obstacles: List<Obstacle> = [],
  stations: Stations,
  route: Route? = none,
}

pub Cell is Json

pub fn Cell.shapes(self) -> List<Shape> {
  // A refusal names its obstacle by its place in this list.
  claim result.size == @obstacles.size
  claim every at, obstacle in @obstacles { identical(result[at], obstacle.shape()) }

  @obstacles.map(obstacle => obstacle.shape())
}

// The place in `stations` of the one that a stop names. It's none unless there's just one.
pub fn Cell.station_named(self, stop: Str) -> Int? {
  claim if result is some(at) { 0 <= at < @stations.size and @stations[at].name == stop }
  claim if result is some(at) {
    every other, station in @stations {
      if station.name == stop { other == at }
    }
  }

  first = try @stations.find_where(station => station.name == stop)
  if @stations.find_last_where(station => station.name == stop) == first { first } else { none }
}

pub data Invalid { message: Text }

const most_travel: Degrees = 720

fn check_route(cell: Cell, route: Route) {
  for at, stop in route.stops {
    if cell.station_named(stop) is none {
      count = cell.stations.count(station => station.name == stop)
      matches: Text = if count == 0 { "no station is" } else { "{count} stations are" }
      fail Invalid { message: "\"route.stops[{at}]\": {matches} named \"{stop}\"" }
    }
  }

  elbow = cell.arm.elbow
  if route.tuck is some(tuck) and elbow.margin(tuck) < 0 and elbow.margin(-tuck) < 0 {
    fail Invalid { message: `"route.tuck": is outside the elbow's limits with both signs` }
  }

  for (joint, limits) in [("shoulder", cell.arm.shoulder), ("elbow", elbow)] {
    if limits.max - limits.min > most_travel {
      fail Invalid { message: "\"arm.{joint}\": can't have over 720° of travel with a route" }
    }
  }
}

// This is strict, since a misspelled "obstacles" would otherwise be planned as an empty table.
pub fn read(source: [u8]) -> Cell {
  text = source.utf8() else fail Invalid { message: "the file has to be saved as UTF-8" }
  cell = json.decode_strict<Cell>(text) catch e { fail Invalid { message: "{e}" } }
  if cell.route is some(route) { check_route(cell, route) }
  cell
}
