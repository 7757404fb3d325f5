#!/usr/bin/env python3
# Compares the route on the built program's drawings with the angles and moves that it prints.
import cmath
import itertools
import math
import re

from builders import gripping
from grippers import check_grippers
from plane import TOLERANCE_MM, are_near, distance, gap, turn
from running import Run
from sample_cells import blocked_route, gearbox_route, wide_route


def between(start, end, time):
    return [a + (b - a) * time for a, b in zip(start, end)]


def check_path(run, path, arrow, start, end):
    """The path follows the tool, even between its points, and its arrow points along it."""
    steps = len(path) - 1
    for at, (a, b) in enumerate(itertools.pairwise(path)):
        true = [run.joints(between(start, end, (at + part) / steps))[2] for part in (0, 0.5, 1)]
        assert are_near([a, b], true[::2]) and distance(true[1], a, b) < TOLERANCE_MM, (a, b, true)

    tip, *back = arrow
    onward = tip - path[path.index(tip) - 1]
    assert abs(cmath.phase((tip - sum(back) / 2) / onward)) < 0.05


def check_clear_route(run):
    *_, stations, moves = run.report.split("\n\n")
    poses = run.printed_angles()
    drawn = run.plan.lines("pose")
    assert len(drawn) == len(set(poses))
    assert all(any(are_near(each, run.joints(pose)) for each in drawn) for pose in poses)

    parts = []
    for at, tuck in enumerate(re.findall(r"(\S+) +\S+ mm$", moves, re.M)):
        start, end = poses[at], poses[(at + 1) % len(run.cell["route"]["stops"])]
        folded = [] if tuck == "-" else [(pose[0], float(tuck[:-1])) for pose in (start, end)]
        parts += itertools.pairwise([start, *folded, end])
    paths, arrows = run.plan.lines("move"), run.plan.lines("move arrow")
    for path, arrow, part in zip(paths, arrows, parts, strict=True):
        check_path(run, path, arrow, *part)

    cells = [each.text or "" for each in run.root.iter() if "cell" in each.get("class", "")]
    assert " ".join(cells).endswith(" ".join(stations.split() + moves.split()))
    assert run.plan.class_in_legend("Tool path") == "move" and not run.plan.lines("blocked move")


def angles_of(run, pose):
    """This is only right for joints that stay within half a turn of 0."""
    axis, elbow, tool = pose
    rotations = [(elbow - axis) / turn(run.heading), (tool - elbow) / (elbow - axis)]
    return [math.degrees(cmath.phase(each)) for each in rotations]


def check_blocked_route(run):
    """The move from the second stop is drawn up to where the forearm first meets the press."""
    [path], [arrow] = run.plan.lines("blocked move"), run.plan.lines("blocked move arrow")
    [touching] = run.plan.lines("blocked pose")
    start, end = (angles_of(run, pose) for pose in run.plan.lines("pose")[1:3])
    stopped = angles_of(run, touching)
    time = (stopped[0] - start[0]) / (end[0] - start[0])
    assert 0 < time < 1 and are_near(touching, run.joints(between(start, end, time)))
    check_path(run, path, arrow, start, stopped)

    press, radius = run.cell["obstacles"][1], run.cell["arm"]["forearm"]["width"] / 2
    forearms = [run.joints(between(start, stopped, at / 100))[1:] for at in range(101)]
    *before, last = [gap(press, *forearm) - radius for forearm in forearms]
    assert abs(last) < TOLERANCE_MM < min(before)
    assert run.plan.class_in_legend("Blocked") == "blocked move"


check_clear_route(Run(gearbox_route()))
check_clear_route(Run(wide_route()))
check_blocked_route(Run(blocked_route()))

clear, stopped = Run(gripping(gearbox_route(), 120)), Run(gripping(blocked_route(), 120))
check_clear_route(clear)
check_grippers(clear)
assert stopped.plan.lines("blocked pose")
check_grippers(stopped)
