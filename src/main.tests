// These tests run the real main on a simulated machine.
import json
import server/scenarios { CommandResult, read_file, run_command, write_file }
import ./arm { Limits }
import ./cells { Cell }
import ./samples {
  bench, gearbox_json, gearbox_route_json, gripping, long_way_round, post, station, thin_wire,
  with_gripper,
}
import ./tables { Pitch, Table }
import ./units { Point, Rect }

fn with_tool(scene: fn()) { scenarios.run(main, autostart: false, scene) }

// Saves `source` as cell.json, and runs the tool on it.
fn run_json(source: Str, out: Str = "plan.svg") -> CommandResult {
  write_file("cell.json", source)
  run_command("cell.json -o {out} --detail 10")
}

fn run_cell(cell: Cell) -> CommandResult { run_json(json.encode(cell)) }

fn drawing() -> Text { read_file("plan.svg") else panic("no drawing was saved") }

test "the example's report" with scenarios {
  stdout = """
    Gearbox cell, line 3
    Mount the shoulder at x 700, y 400 mm, heading 90.000°.
    At every station, both joints are at least 55.400° from their limits.
    Mounts on the grid: 1,616. With room for the base: 1,062. Reaching every station: 95.

    Bolt  Column  Row  x (mm)  y (mm)
    B1        15    6     750     300
    B2        15    9     750     450
    B3        13    9     650     450
    B4        13    6     650     300

       Station     Elbow side  Shoulder     Elbow   Margin  Clearance
    1  Feeder      right        33.617°   89.599°  55.400°    55.8 mm
    2  Inspection  right       -44.455°   82.009°  62.991°    77.6 mm
    3  Press nest  left        -22.427°  -88.990°  56.009°    37.5 mm
    4  Outfeed     left        -72.759°  -86.006°  58.993°   154.6 mm

    """
  with_tool(() => { expect run_json(gearbox_json) == CommandResult { stdout } })
}

test "with no mount, it says why, names no bolts and exits with 1" with scenarios {
  with_tool(() => {
    in_post = run_json(gearbox_json.replace(`"x": 760, "y": 850`, `"x": 560, "y": 790`))
    expect in_post.exit_code == 1 and not in_post.stdout.contains("B1")
    expect in_post.stdout.ends_with("\n\n2 Inspection: the arm would touch Camera post.\n")

    stiff = run_json(gearbox_json.replace("145", "20"))
    expect stiff.stdout.contains("1 Feeder, elbow left: the elbow would need -137.720°.")

    misfit = run_json(gearbox_json.replace("-100", "-101"))
    expect misfit.exit_code == 1 and misfit.stdout.contains("bolts don't match the table's holes")

    covered = run_json(gearbox_json.replace(`"diameter": 60`, `"diameter": 6000`))
    expect covered.exit_code == 1 and covered.stdout.contains("the base is on an obstacle")
  })
}

test "a station inside a fixture is blamed on it, however far off the mount is" with scenarios {
  with_tool(() => {
    in_press = run_json(gearbox_json.replace(`"x": 1080, "y": 600`, `"x": 1300, "y": 900`))
    expect in_press.stdout.lines().last() == "3 Press nest: the arm would touch Press."
  })
}

test "Japanese names line up, and control characters aren't printed" with scenarios {
  with_tool(() => {
    expect run_json(gearbox_json.replace("Feeder", "供給")).stdout
      .contains("\n1  供給        right")
    expect not run_json(gearbox_json.replace("Gearbox", `\u001b[2J`)).stdout.contains("\u{1b}")
  })
}

test "bad input exits with 2" with scenarios {
  with_tool(() => {
    expect run_command("x -o plan.svg")
      == CommandResult { exit_code: 2, stderr: "reachplan: \"x\": no such file or folder\n" }
    expect run_json(gearbox_json.replace("-132", "133")) == CommandResult {
      exit_code: 2,
      stderr: "reachplan: \"arm.shoulder\": has its min above its max\n",
    }

    expect run_command("").exit_code == 2
  })
}

test "the drawing has the boundary, a pose for each station and the bolts" with scenarios {
  with_tool(() => {
    expect run_json(gearbox_json).exit_code == 0
    expect drawing().contains("Scale 1:6 ")
    for (class, count) in [
      ("boundary", 1),
      ("pose", 4),
      ("obstacle", 3),
      ("bolt", 2 * 4),
      ("missed", 0),
    ] {
      expect drawing().count("class='{class}'") == count
    }
  })
}

test "with no mount, an earlier drawing is replaced by one with no bolts" with scenarios {
  with_tool(() => {
    for (before, after, missed) in [(`"x": 290`, `"x": -2900`, 1), ("-100", "-101", 0)] {
      expect run_json(gearbox_json).exit_code == 0
      expect run_json(gearbox_json.replace(before, after)).exit_code == 1
      expect drawing().contains("No mount reaches") and not drawing().contains("class='bolt'")
      expect drawing().count("class='missed'") == missed
    }
  })
}

test "a cell that's refused leaves the earlier drawing alone" with scenarios {
  with_tool(() => {
    expect run_json(gearbox_json).exit_code == 0
    earlier = drawing()
    expect run_json(gearbox_json.replace("-132", "133")).exit_code == 2
    expect drawing() == earlier
  })
}

test "the drawing never overwrites the cell" with scenarios {
  with_tool(() => {
    expect run_json(gearbox_json, out: "./cell.json")
      == CommandResult { exit_code: 2, stderr: "reachplan: the drawing would overwrite the cell\n" }
    expect read_file("cell.json") == gearbox_json
  })
}

test "a drawing that can't be saved exits with 3" with scenarios {
  with_tool(() => {
    expect run_json(gearbox_json, out: "nowhere/plan.svg").exit_code == 3
  })
}

test "the report of the example with a route" with scenarios {
  stdout = """
    Gearbox cell, line 3
    Mount the shoulder at x 750, y 300 mm, heading 90.000°.
    At every station, both joints are at least 38.602° from their limits.
    Mounts on the grid: 1,616. With room for the base: 1,062. Reaching every station: 95. Running the route: 41.

    Bolt  Column  Row  x (mm)  y (mm)
    B1        16    4     800     200
    B2        16    7     800     350
    B3        14    7     700     350
    B4        14    4     700     200

       Station     Elbow side  Shoulder      Elbow   Margin  Clearance
    1  Feeder      left         93.397°   -63.860°  38.602°   110.8 mm
    2  Inspection  left         20.493°   -47.244°  97.756°    93.5 mm
    3  Press nest  left         -9.876°   -84.333°  60.666°    58.0 mm
    4  Outfeed     left        -52.930°  -105.594°  39.406°   155.1 mm

    From        To               Tuck  Clearance
    Feeder      Inspection  -140.000°    93.5 mm
    Inspection  Press nest  -140.000°    58.0 mm
    Press nest  Outfeed             -    58.0 mm
    Outfeed     Feeder      -140.000°   110.8 mm

    """
  with_tool(() => {
    expect run_cell(samples.gearbox_route()) == CommandResult { stdout }
  })
}

test "if no mount runs the route, it lists what's blocked and exits with 1" with scenarios {
  stdout = """
    Gearbox cell, line 3
    No mount runs the route.
    None has fewer blocked moves than the one at x 650, y 600 mm, heading -90.000°.
    Mounts on the grid: 1,616. With room for the base: 1,062. Reaching every station: 95. Running the route: 0.

    2 Inspection to 3 Press nest: the arm would touch Press.

    """
  with_tool(() => {
    expect run_json(gearbox_route_json.replace(`, "tuck": 140`, ""))
      == CommandResult { exit_code: 1, stdout }
  })
}

test "a route may visit a station twice or never, and needn't repeat" with scenarios {
  var cell = samples.gearbox()
  cell.route = cells.Route { stops: ["Outfeed", "Press nest", "Outfeed", "Feeder"], repeat: false }
  stdout = """
    Gearbox cell, line 3
    Mount the shoulder at x 700, y 300 mm, heading 90.000°.
    At every station, both joints are at least 34.807° from their limits.
    Mounts on the grid: 1,616. With room for the base: 1,062. Reaching every station: 95. Running the route: 16.

    Bolt  Column  Row  x (mm)  y (mm)
    B1        15    4     750     200
    B2        15    7     750     350
    B3        13    7     650     350
    B4        13    4     650     200

       Station     Elbow side  Shoulder     Elbow   Margin  Clearance
    4  Outfeed     left        -56.818°  -93.063°  51.937°   179.9 mm
    3  Press nest  left        -18.868°  -72.702°  72.298°    60.5 mm
    4  Outfeed     left        -56.818°  -93.063°  51.937°   179.9 mm
    1  Feeder      left         97.192°  -78.627°  34.807°    89.3 mm
    2  Inspection  right       -27.063°   45.696°  99.303°   150.8 mm

    From        To          Tuck  Clearance
    Outfeed     Press nest     -    60.5 mm
    Press nest  Outfeed        -    60.5 mm
    Outfeed     Feeder         -     0.1 mm

    """
  with_tool(() => { expect run_cell(cell) == CommandResult { stdout } })
}

test "the shoulder goes the long way round a post" with scenarios {
  stdout = """
    The long way round
    Mount the shoulder at x 600, y 600 mm, heading 0.000°.
    At every station, both joints are at least 40.242° from their limits.
    Mounts on the grid: 2. With room for the base: 1. Reaching every station: 1. Running the route: 1.

    Bolt  Column  Row  x (mm)  y (mm)
    B1         1    1     550     575
    B2         3    1     650     575
    B3         3    2     650     625

       Station  Elbow side  Shoulder    Elbow   Margin  Clearance
    1  Load     right        38.936°  83.300°  66.699°    76.6 mm
    2  Unload   right       249.757°  89.503°  40.242°   155.2 mm

    From    To      Tuck  Clearance
    Load    Unload     -    76.6 mm
    Unload  Load       -    76.6 mm

    """
  with_tool(() => {
    expect run_cell(long_way_round()) == CommandResult { stdout }
  })
}

test "an arm with no width is tucked past a thin wire" with scenarios {
  stdout = """
    A thin wire
    Mount the shoulder at x 600, y 600 mm, heading 0.000°.
    At every station, both joints are at least 40.918° from their limits.
    Mounts on the grid: 2. With room for the base: 2. Reaching every station: 2. Running the route: 2.

    Bolt  Column  Row  x (mm)  y (mm)
    B1         1    1     550     575
    B2         3    1     650     575
    B3         3    2     650     625

       Station  Elbow side  Shoulder     Elbow   Margin  Clearance
    1  Load     left         84.081°  -79.125°  40.918°   332.5 mm
    2  Unload   left         -7.665°  -81.721°  58.279°   117.3 mm

    From    To           Tuck  Clearance
    Load    Unload  -122.500°   103.1 mm
    Unload  Load    -122.500°   103.1 mm

    """
  with_tool(() => { expect run_cell(thin_wire()) == CommandResult { stdout } })
}

test "if no mount reaches every station, the route plays no part" with scenarios {
  stdout = """
    Gearbox cell, line 3
    No mount reaches every station.
    None reaches more than the one at x 700, y 400 mm, heading 90.000°.
    Mounts on the grid: 1,616. With room for the base: 1,090. Reaching every station: 0.

    3 Press nest: the arm would touch Press.

    """
  with_tool(() => {
    expect run_json(gearbox_route_json.replace(`1080, "y": 600`, `1100, "y": 750`))
      == CommandResult { exit_code: 1, stdout }
  })
}

test "a bad stop or tuck is named, and exits with 2" with scenarios {
  with_tool(() => {
    for (before, after, name) in [
      (`, "Inspection"`, `, "Inspektion"`, "Inspektion"),
      ("140 }", "150 }", "tuck"),
    ] {
      refused = run_json(gearbox_route_json.replace(before, after))
      expect refused.exit_code == 2 and refused.stdout == "" and refused.stderr.contains(name)
    }
  })
}

test "a gripper with no diameter, or one of 0, is named, and exits with 2" with scenarios {
  with_tool(() => {
    for gripper in [`{}`, `{"diameter": 0}`] {
      refused = run_json(with_gripper(gripper))
      expect refused.exit_code == 2 and refused.stdout == "" and refused.stderr.contains("gripper")
    }
  })
}

test "a wide gripper comes nearer to the press, and a narrow one doesn't" with scenarios {
  stdout = """
    Gearbox cell, line 3
    Mount the shoulder at x 700, y 400 mm, heading 90.000°.
    At every station, both joints are at least 55.400° from their limits.
    Mounts on the grid: 1,616. With room for the base: 1,062. Reaching every station: 95.

    Bolt  Column  Row  x (mm)  y (mm)
    B1        15    6     750     300
    B2        15    9     750     450
    B3        13    9     650     450
    B4        13    6     650     300

       Station     Elbow side  Shoulder     Elbow   Margin  Clearance
    1  Feeder      right        33.617°   89.599°  55.400°    55.8 mm
    2  Inspection  right       -44.455°   82.009°  62.991°    77.6 mm
    3  Press nest  left        -22.427°  -88.990°  56.009°    30.0 mm
    4  Outfeed     left        -72.759°  -86.006°  58.993°   154.6 mm

    """
  with_tool(() => {
    expect run_json(with_gripper(`{"diameter": 120}`)) == CommandResult { stdout }
    expect run_json(with_gripper(`{"diameter": 40}`))
      == CommandResult { stdout: stdout.replace("30.0 mm", "37.5 mm") }
  })
}

test "a direct move's clearance is the gripper's" with scenarios {
  cell = gripping(bench([post("Post", 500, 600, 49.9)]), 100)
  stdout = """
    Bench
    Mount the shoulder at x 500, y 100 mm, heading 90.000°.
    At every station, both joints are at least 42.665° from their limits.
    Mounts on the grid: 2. With room for the base: 2. Reaching every station: 2. Running the route: 2.

    Bolt  Column  Row  x (mm)  y (mm)
    B1         1    1     450     100
    B2         2    1     550     100

       Station  Elbow side  Shoulder     Elbow   Margin  Clearance
    1  Tray     left         82.334°  -81.566°  42.665°   322.0 mm
    2  Jig      left        -20.346°  -81.566°  68.433°   187.3 mm

    From  To    Tuck  Clearance
    Tray  Jig      -    40.8 mm
    Jig   Tray     -    40.8 mm

    """
  with_tool(() => { expect run_cell(cell) == CommandResult { stdout } })
}

test "a tucked move's clearance is the gripper's" with scenarios {
  var cell = gripping(bench([post("Post", 500, 500, 39.9), post("Lamp", 300, 440, 40)]), 140)
  cell.route = cells.Route { stops: ["Tray", "Jig"], repeat: false, tuck: 140 }
  stdout = """
    Bench
    Mount the shoulder at x 500, y 100 mm, heading 90.000°.
    At every station, both joints are at least 42.665° from their limits.
    Mounts on the grid: 2. With room for the base: 2. Reaching every station: 2. Running the route: 2.

    Bolt  Column  Row  x (mm)  y (mm)
    B1         1    1     450     100
    B2         2    1     550     100

       Station  Elbow side  Shoulder     Elbow   Margin  Clearance
    1  Tray     left         82.334°  -81.566°  42.665°    51.4 mm
    2  Jig      left        -20.346°  -81.566°  68.433°   108.0 mm

    From  To        Tuck  Clearance
    Tray  Jig  -140.000°    25.3 mm

    """
  with_tool(() => { expect run_cell(cell) == CommandResult { stdout } })
}

test "with no obstacles, a gripper has no clearance" with scenarios {
  stdout = """
    Bench
    Mount the shoulder at x 500, y 100 mm, heading 90.000°.
    At every station, both joints are at least 68.433° from their limits.
    Mounts on the grid: 2. With room for the base: 2. Reaching every station: 2. Running the route: 2.

    Bolt  Column  Row  x (mm)  y (mm)
    B1         1    1     450     100
    B2         2    1     550     100

       Station  Elbow side  Shoulder     Elbow   Margin  Clearance
    1  Tray     right        20.346°   81.566°  68.433°          -
    2  Jig      left        -20.346°  -81.566°  68.433°          -

    From  To    Tuck  Clearance
    Tray  Jig      -          -
    Jig   Tray     -          -

    """
  with_tool(() => {
    expect run_cell(gripping(bench([]), 100)) == CommandResult { stdout }
  })
}

test "a station where the gripper would touch is unreachable" with scenarios {
  with_tool(() => {
    // The press is 90 mm from its nest.
    clear = run_cell(gripping(samples.gearbox(), 179.998))
    expect clear.exit_code == 0 and clear.stdout.contains("56.009°    <0.1 mm")
    touching = run_cell(gripping(samples.gearbox(), 180))
    expect touching.exit_code == 1 and not touching.stdout.contains("B1")
    expect touching.stdout.ends_with("\n\n3 Press nest: the arm would touch Press.\n")
  })
}

test "a move on which only the gripper would touch is avoided, blocked or tucked" with scenarios {
  var cell = gripping(bench([post("Post", 500, 600, 49.9)]), 200)
  with_tool(() => {
    expect run_cell(cell).stdout.contains("Mount the shoulder at x 500, y 100 mm, heading -90.000°")

    // Now the arm can't go round by the front.
    cell.arm.shoulder.min = -90
    cell.arm.shoulder.max = 90
    blocked = run_cell(cell)
    expect blocked.exit_code == 1
    expect blocked.stdout.contains("\n1 Tray to 2 Jig: the arm would touch Post.\n")
    cell.route = cells.Route { stops: ["Tray", "Jig"], tuck: 140 }
    tucked = run_cell(cell)
    expect tucked.exit_code == 0 and tucked.stdout.contains("\nTray  Jig   140.000°")
  })
}

test "a gripper's gap that's half a micrometre short of 30 mm is rounded down" with scenarios {
  cell = gripping(samples.gearbox(), 120.001)
  stdout = """
    Gearbox cell, line 3
    Mount the shoulder at x 700, y 400 mm, heading 90.000°.
    At every station, both joints are at least 55.400° from their limits.
    Mounts on the grid: 1,616. With room for the base: 1,062. Reaching every station: 95.

    Bolt  Column  Row  x (mm)  y (mm)
    B1        15    6     750     300
    B2        15    9     750     450
    B3        13    9     650     450
    B4        13    6     650     300

       Station     Elbow side  Shoulder     Elbow   Margin  Clearance
    1  Feeder      right        33.617°   89.599°  55.400°    55.8 mm
    2  Inspection  right       -44.455°   82.009°  62.991°    77.6 mm
    3  Press nest  left        -22.427°  -88.990°  56.009°    29.9 mm
    4  Outfeed     left        -72.759°  -86.006°  58.993°   154.6 mm

    """
  with_tool(() => { expect run_cell(cell) == CommandResult { stdout } })
}

test "the report of a slanted mount, with Japanese names" with scenarios {
  var cell = samples.gearbox()
  cell.title = "減速機セル"
  cell.arm.shoulder = Limits { min: -80, max: 80 }
  cell.base.bolts = [
    Point { x: -70, y: -50 },
    Point { x: -70, y: 50 },
    Point { x: 30, y: -50 },
    Point { x: 30, y: 50 },
  ]
  cell.table = Table {
    ..cell.table,
    first_hole: Point { x: 600, y: 300 },
    pitch: Pitch { x: 20, y: 20 },
    columns: 11,
    rows: 11,
  }

  cell.stations = [
    station("供給トレイ", 340, 540),
    station("検査", 760, 850),
    station("Nest 3", 300, 420),
  ]
  stdout = """
    減速機セル
    Mount the shoulder at x 718, y 386 mm, heading 126.870°.
    At every station, both joints are at least 50.298° from their limits.
    Mounts on the grid: 272. With room for the base: 272. Reaching every station: 65.

    Bolt  Column  Row  x (mm)  y (mm)
    B1        11    4     800     360
    B2         7    1     720     300
    B3         8    8     740     440
    B4         4    5     660     380

       Station     Elbow side  Shoulder     Elbow   Margin  Clearance
    1  供給トレイ  right       -11.217°   94.701°  50.298°    42.3 mm
    2  検査        left         -6.711°  -78.443°  66.556°    30.2 mm
    3  Nest 3      right         7.527°   91.722°  53.278°   115.2 mm

    """
  with_tool(() => { expect run_cell(cell) == CommandResult { stdout } })
}

// The example on a table of four holes, which its base fits in just two ways.
fn four_holes() -> Cell {
  var cell = samples.gearbox()
  cell.table = Table {
    ..cell.table,
    first_hole: Point { x: 700, y: 200 },
    pitch: Pitch { x: 100, y: 150 },
    columns: 2,
    rows: 2,
  }

  cell
}

test "each kind of refusal has its words, for each elbow if they differ" with scenarios {
  var cell = four_holes()
  cell.obstacles = [post("Left post", 525, 530, 20), post("Right post", 975, 530, 20)]
  cell.stations = [
    station("Feeder", 750, 870),
    station("Far", 750, 1000),
    station("Close", 750, 465),
    station("Behind", 760, -280),
    station("Between", 750, 700),
    station("Jig", 770, 880),
    station("Gauge", 730, 880),
  ]
  stdout = """
    Gearbox cell, line 3
    No mount reaches every station.
    None reaches more than the one at x 750, y 300 mm, heading 90.000°.
    Mounts on the grid: 2. With room for the base: 2. Reaching every station: 0.

    2 Far: it's too far from the shoulder.
    3 Close, elbow right: the elbow would need 149.506°.
    3 Close, elbow left: the elbow would need -149.506°.
    4 Behind, elbow right: the shoulder would need 167.398°.
    4 Behind, elbow left: the shoulder would need -165.423°.
    5 Between, elbow right: the arm would touch Right post.
    5 Between, elbow left: the arm would touch Left post.

    """
  with_tool(() => {
    expect run_cell(cell) == CommandResult { exit_code: 1, stdout }
  })
}

test "only the pose that would be rounded into a post keeps six places" with scenarios {
  var cell = four_holes()
  cell.arm.elbow.max = 0
  cell.obstacles = [post("Post", 290, 558.002, 20)]
  cell.stations = [station("Feeder", 290, 520), station("Inspection", 760, 850)]
  stdout = """
    Gearbox cell, line 3
    Mount the shoulder at x 750, y 300 mm, heading 90.000°.
    At every station, both joints are at least 38.602° from their limits.
    Mounts on the grid: 2. With room for the base: 2. Reaching every station: 1.

    Bolt  Column  Row  x (mm)  y (mm)
    B1         2    1     800     200
    B2         2    2     800     350
    B3         1    2     700     350
    B4         1    1     700     200

       Station     Elbow side    Shoulder        Elbow   Margin  Clearance
    1  Feeder      left        93.397464°  -63.860419°  38.602°    <0.1 mm
    2  Inspection  left           20.493°     -47.244°  47.243°   299.3 mm

    """
  with_tool(() => { expect run_cell(cell) == CommandResult { stdout } })
}

test "the report when the gripper blocks both moves" with scenarios {
  var cell = gripping(four_holes(), 200)
  cell.arm.shoulder = Limits { min: -100, max: 105 }
  cell.obstacles = [post("Post", 750, 850, 40)]
  cell.stations = [station("Tray", 400, 600), station("Jig", 1090, 590)]
  cell.route = cells.Route { stops: ["Tray", "Jig"] }
  stdout = """
    Gearbox cell, line 3
    No mount runs the route.
    None has fewer blocked moves than the one at x 750, y 300 mm, heading 90.000°.
    Mounts on the grid: 2. With room for the base: 2. Reaching every station: 1. Running the route: 0.

    1 Tray to 2 Jig: the arm would touch Post.
    2 Jig to 1 Tray: the arm would touch Post.

    """
  with_tool(() => {
    expect run_cell(cell) == CommandResult { exit_code: 1, stdout }
  })
}

test "the report when a clamp leaves a bolt no room" with scenarios {
  var cell = four_holes()
  cell.base.plate = Rect { from: Point { x: -20, y: -20 }, to: Point { x: 20, y: 20 } }
  cell.obstacles = [post("Clamp", 690, 200, 12)]
  stdout = """
    Gearbox cell, line 3
    No mount reaches every station.
    Wherever the bolts fit, the base is on an obstacle or a station.
    Mounts on the grid: 2. With room for the base: 0. Reaching every station: 0.

    """
  with_tool(() => {
    expect run_cell(cell) == CommandResult { exit_code: 1, stdout }
  })
}

test "the report when one bolt is a micrometre off the grid" with scenarios {
  var cell = samples.gearbox()
  cell.base.bolts[2].x = 50.001
  stdout = """
    Gearbox cell, line 3
    No mount reaches every station.
    The base's bolts don't match the table's holes at any heading.

    """
  with_tool(() => {
    expect run_cell(cell) == CommandResult { exit_code: 1, stdout }
  })
}
