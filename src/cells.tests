import ./arm { Gripper }
import ./samples { gearbox_json, gearbox_route_json, with_gripper }
import ./units { Mm }

// What's said of the example once `before` is changed to `after`.
fn complaint(before: Str, after: Str, example: Str = gearbox_json) -> Text {
  _ = read(example.replace(before, after)) catch e { return e.message }
  "accepted"
}

test "the example is read, with each kind of obstacle" {
  cell = read(gearbox_json)
  expect cell.obstacles.map(obstacle => obstacle.name()) == ["Camera post", "Press", "Guard"]
  expect cell.shapes()[0] == :disc(Point { x: 560, y: 790 }.vec(), 30)
  expect cell.stations[3] == Station { name: "Outfeed", at: Point { x: 1110, y: 240 } }
}

test "a byte-order mark and Japanese names are read, and Shift JIS is refused" {
  expect read("\u{feff}" + gearbox_json.replace("Feeder", "供給")).stations[0].name == "供給"
  expect read([0x8b, 0x9f]) fails Invalid { message: "the file has to be saved as UTF-8" }
}

test "a misspelling or a syntax error is refused with its place" {
  expect complaint("obstacles", "obstacle")
    == "line 24: obstacle isn't allowed here. Did you mean obstacles?"
  expect complaint("circle", "oval") == `"obstacles[0].shape": must be circle, box or polygon`
  expect complaint("19,", "19") == "must be JSON, but has a syntax error at line 22, column 5"
}

test "a length is refused, and not rounded or cut down" {
  expect complaint("325", each("0", "-5", "1e9"))
    == `"arm.upper_arm.length": must be more than 0 and at most 100000`
  expect complaint("325", "325.0001")
    == `"arm.upper_arm.length": must have at most 3 digits after the point`
}

test "a cell that can't exist is refused" {
  expect complaint("-132", "133") == `"arm.shoulder": has its min above its max`
  expect complaint(`hole": { "x": 50`, `hole": { "x": -1`)
    == `"table": has its first hole off the table`
  expect complaint("27,", "29,") == `"table": has more columns than fit its width`
  expect complaint("19,", "21,") == `"table": has more rows than fit its depth`
  expect complaint(`diameter": 10`, `diameter": 50`)
    == `"table": has holes that run into each other`
  expect complaint("-125", "1") == `"base": has a plate that doesn't cover the shoulder's axis`
  expect complaint(`-100, "y": 50`, `50, "y": 50`) == `"base": has two bolts in one place`
  expect complaint("Feeder", " ") == `"stations[0].name": can't be blank`
}

test "a gripper is optional, and its diameter is a length" {
  expect read(gearbox_json).arm.gripper is none
  expect read(with_gripper("null")).arm.gripper is none
  diameter = each(Mm(0.001), 120, 100_000)
  expect read(with_gripper("\{\"diameter\": {diameter}}")).arm.gripper == Gripper { diameter }
}

test "any other gripper is refused by name" {
  gripper = each(
    `{}`,
    `120`,
    `{"diameter": 0}`,
    `{"diameter": -120}`,
    `{"diameter": 120.0001}`,
    `{"diameter": 100000.001}`,
    `{"diameter": null}`,
    `{"diameter": "wide"}`,
    `{"radius": 60}`,
    `{"diameter": 120, "length": 80}`,
  )
  expect complaint(`"arm": {`, `"arm": { "gripper": ` + gripper + ",").starts_with(`"arm.gripper`)
}

fn route_complaint(before: Str, after: Str) -> Text { complaint(before, after, gearbox_route_json) }

test "a route is optional, and repeats unless it says not to" {
  expect read(gearbox_json).route is none
  stops: Stops = ["Feeder", "Inspection", "Press nest", "Outfeed"]
  expect read(gearbox_route_json).route == Route { stops, repeat: true, tuck: 140 }
  expect read(gearbox_route_json.replace(`"tuck": 140`, `"repeat": false`)).route
    == Route { stops, repeat: false, tuck: none }
}

test "a route has two or more stops, and each names just one station" {
  expect route_complaint(`"Feeder", "Inspection", "Press nest", `, "")
    == `"route.stops": needs at least two stops`
  expect route_complaint(`, "Inspection"`, `, "Inspektion"`)
    == `"route.stops[1]": no station is named "Inspektion"`
  expect route_complaint(`: "Outfeed"`, `: "Feeder"`)
    == `"route.stops[0]": 2 stations are named "Feeder"`
  expect route_complaint(`, "Inspection"`, `, "Feeder"`) == "accepted"
}

test "a tuck is refused unless the elbow can reach it with one sign" {
  expect route_complaint("140 }", each("0 }", "-140 }", "180.001 }"))
    == `"route.tuck": must be more than 0 and at most 180`
  expect route_complaint("140 }", "145.000001 }")
    == `"route.tuck": is outside the elbow's limits with both signs`
  for (before, after) in [("140 }", "145 }"), ("-145", "0"), (": 145", ": 0")] {
    expect route_complaint(before, after) == "accepted"
  }
}

test "over two turns of travel are refused, but only with a route" {
  expect route_complaint("-132", "-588") == "accepted"
  expect route_complaint("-132", "-588.000001")
    == `"arm.shoulder": can't have over 720° of travel with a route`
  expect route_complaint("-145", "-576")
    == `"arm.elbow": can't have over 720° of travel with a route`
  expect complaint("-132", "-5000") == "accepted"
}
