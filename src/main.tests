// These tests run the real main on a simulated machine.
import server/scenarios { CommandResult, read_file, run_command, write_file }
import ./samples { gearbox_json }

fn with_tool(scene: fn()) {
  scenarios.run(main, autostart: false, files: [("cell.json", gearbox_json)], scene)
}

fn run_on(cell: Str) -> CommandResult { run_command("{cell} -o plan.svg --detail 10") }

fn drawing() -> Text { read_file("plan.svg") else panic("no drawing was saved") }

// Runs the example with `before` changed to `after`.
fn run_changed(before: Str, after: Str) -> CommandResult {
  write_file("changed.json", gearbox_json.replace(before, after))
  run_on("changed.json")
}

test "the example's report" with scenarios {
  stdout = """
    Gearbox cell, line 3
    Mount the shoulder at x 700, y 400 mm, heading 90.000°.
    At every station, both joints are at least 55.400° from their limits.
    Mounts on the grid: 1,616. With room for the base: 1,062. Reaching every station: 95.

    Bolt  Column  Row  x (mm)  y (mm)
    B1        15    6     750     300
    B2        15    9     750     450
    B3        13    9     650     450
    B4        13    6     650     300

       Station     Elbow side  Shoulder     Elbow   Margin  Clearance
    1  Feeder      right        33.617°   89.599°  55.400°    55.8 mm
    2  Inspection  right       -44.455°   82.009°  62.991°    77.6 mm
    3  Press nest  left        -22.427°  -88.990°  56.009°    37.5 mm
    4  Outfeed     left        -72.759°  -86.006°  58.993°   154.6 mm

    """
  with_tool(() => { expect run_on("cell.json") == CommandResult { stdout } })
}

test "with no mount, it says why, names no bolts and exits with 1" with scenarios {
  with_tool(() => {
    in_post = run_changed(`"x": 760, "y": 850`, `"x": 560, "y": 790`)
    expect in_post.exit_code == 1 and not in_post.stdout.contains("B1")
    expect in_post.stdout.ends_with("\n\n2 Inspection: the arm would touch Camera post.\n")

    stiff = run_changed("145", "20")
    expect stiff.stdout.contains("1 Feeder, elbow left: the elbow would need -137.720°.")

    misfit = run_changed("-100", "-101")
    expect misfit.exit_code == 1 and misfit.stdout.contains("bolts don't match the table's holes")

    covered = run_changed(`"diameter": 60`, `"diameter": 6000`)
    expect covered.exit_code == 1 and covered.stdout.contains("the base is on an obstacle")
  })
}

test "a station inside a fixture is blamed on it, however far off the mount is" with scenarios {
  with_tool(() => {
    in_press = run_changed(`"x": 1080, "y": 600`, `"x": 1300, "y": 900`)
    expect in_press.stdout.lines().last() == "3 Press nest: the arm would touch Press."
  })
}

test "Japanese names line up, and control characters aren't printed" with scenarios {
  with_tool(() => {
    expect run_changed("Feeder", "供給").stdout.contains("\n1  供給        right")
    expect not run_changed("Gearbox", `\u001b[2J`).stdout.contains("\u{1b}")
  })
}

test "bad input exits with 2" with scenarios {
  with_tool(() => {
    expect run_on("x")
      == CommandResult { exit_code: 2, stderr: "reachplan: \"x\": no such file or folder\n" }
    expect run_changed("-132", "133") == CommandResult {
      exit_code: 2,
      stderr: "reachplan: \"arm.shoulder\": has its min above its max\n",
    }

    expect run_command("").exit_code == 2
  })
}

test "the drawing has the boundary, a pose for each station and the bolts" with scenarios {
  with_tool(() => {
    expect run_on("cell.json").exit_code == 0
    expect drawing().contains("Scale 1:6 ")
    for (class, count) in [
      ("boundary", 1),
      ("pose", 4),
      ("obstacle", 3),
      ("bolt", 2 * 4),
      ("missed", 0),
    ] {
      expect drawing().count("class='{class}'") == count
    }
  })
}

test "with no mount, an earlier drawing is replaced by one with no bolts" with scenarios {
  with_tool(() => {
    for (before, after, missed) in [(`"x": 290`, `"x": -2900`, 1), ("-100", "-101", 0)] {
      expect run_on("cell.json").exit_code == 0
      expect run_changed(before, after).exit_code == 1
      expect drawing().contains("No mount reaches") and not drawing().contains("class='bolt'")
      expect drawing().count("class='missed'") == missed
    }
  })
}

test "a cell that's refused leaves the earlier drawing alone" with scenarios {
  with_tool(() => {
    expect run_on("cell.json").exit_code == 0
    earlier = drawing()
    expect run_changed("-132", "133").exit_code == 2
    expect drawing() == earlier
  })
}

test "the drawing never overwrites the cell" with scenarios {
  with_tool(() => {
    expect run_command("cell.json -o ./cell.json")
      == CommandResult { exit_code: 2, stderr: "reachplan: the drawing would overwrite the cell\n" }
    expect read_file("cell.json") == gearbox_json
  })
}

test "a drawing that can't be saved exits with 3" with scenarios {
  with_tool(() => {
    expect run_command("cell.json -o nowhere/plan.svg --detail 10").exit_code == 3
  })
}
