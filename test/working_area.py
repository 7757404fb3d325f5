#!/usr/bin/env python3
# Compares the areas that the built program shades, and the boundary that it saves, with a model of
# where the tool can go.
import cmath
import math
import re

from plane import TOLERANCE_MM, gap, is_inside, turn
from running import Run
from sample_cells import CELLS, blocked

PROBES_ACROSS = 90
SIDES = {"right": -1, "left": 1}  # These are seen from the shoulder, looking toward the tool.


def is_within(limits, rotation):
    past_min = (math.degrees(cmath.phase(rotation)) - limits["min"]) % 360
    return past_min <= limits["max"] - limits["min"]


def reaches(run, target, side):
    arm, axis = run.cell["arm"], run.axis
    upper, fore, span = arm["upper_arm"]["length"], arm["forearm"]["length"], abs(target - axis)
    if not abs(upper - fore) < span < upper + fore:
        return False
    opening = math.acos((upper**2 + span**2 - fore**2) / (2 * upper * span))
    elbow = axis + (target - axis) / span * cmath.rect(upper, SIDES[side] * opening)
    links = [(axis, elbow, arm["upper_arm"]["width"]), (elbow, target, arm["forearm"]["width"])]
    if "gripper" in arm:
        links.append((target, target + 1e-9, arm["gripper"]["diameter"]))
    return (
        is_within(arm["shoulder"], (elbow - axis) / turn(run.heading))
        and is_within(arm["elbow"], (target - elbow) / (elbow - axis))
        and all(
            round(gap(obstacle, a, b) - width / 2, 4) >= 0.001
            for obstacle in run.cell["obstacles"]
            for a, b, width in links
        )
    )


def around(center, radius):
    for part in (1, 0.75, 0.5, 0.25):
        yield from (center + radius * part * turn(degrees) for degrees in range(0, 360, 15))


# README.md says that the area is sampled at 300 points along the reach, unless more are asked for.
def check_area(run, meaning, sides, detail=300):
    def is_reachable(spot):
        return any(reaches(run, spot, side) for side in sides)

    loops = run.plan.lines(run.plan.class_in_legend(meaning))
    reach = run.cell["arm"]["upper_arm"]["length"] + run.cell["arm"]["forearm"]["length"]

    # Each corner of the outline is on the true edge.
    for corner in (corner for loop in loops for corner in loop):
        for verdict in (True, False):
            nearby = around(corner, TOLERANCE_MM)
            assert any(is_reachable(spot) == verdict for spot in nearby), (meaning, corner)

    # The shading is wrong only within a sample's diagonal of the true edge, and seldom there.
    offsets = [reach * 2.1 * ((at + 0.3) / PROBES_ACROSS - 0.5) for at in range(PROBES_ACROSS)]
    probes = [run.axis + complex(x, y) for x in offsets for y in offsets]
    wrong = [probe for probe in probes if is_inside(loops, probe) != is_reachable(probe)]
    assert loops and len(wrong) <= len(probes) / 1000, (meaning, len(wrong))
    for probe in wrong:
        nearby = around(probe, math.sqrt(2) * reach / detail)
        assert any(is_reachable(spot) != is_reachable(probe) for spot in nearby), (meaning, probe)


def check_style(run):
    """Inner loops are unshaded, as `is_inside` takes them to be, and each elbow has its color."""
    style, *more = [each.text for each in run.root.iter() if each.tag.endswith("}style")]
    assert len(more) == ("gripper" in run.cell["arm"])
    assert re.search(r"^\.area \{[^}]*fill-rule: evenodd", style, re.M)
    assert len(set(re.findall(r"^\.(?:right|left) \{ fill: (#\w+)", style, re.M))) == 2


for make_cell, _ in CELLS:
    print(make_cell.__name__)
    run = Run(make_cell())
    check_style(run)
    check_area(run, "Reach, elbow right", ["right"])
    check_area(run, "Reach, elbow left", ["left"])
    check_area(run, "Reach boundary", ["right", "left"])

coarse, fine = Run(blocked()), Run(blocked(), "--detail", "600")
check_area(fine, "Reach boundary", ["right", "left"], detail=600)
assert fine.report == coarse.report
assert sum(map(len, fine.plan.lines("boundary"))) > sum(map(len, coarse.plan.lines("boundary")))
