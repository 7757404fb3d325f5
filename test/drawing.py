#!/usr/bin/env python3
# Measures the built program's drawings as a fitter would, with only the scale that they state, and
# compares them with the cell and the printed report.
import json
import math
import os
import pathlib
import re
import subprocess
import xml.etree.ElementTree as xml

EXAMPLE = pathlib.Path(__file__).parent.parent / "examples/gearbox.json"
TOLERANCE_MM = 0.02  # Angles are printed to 0.001 degree, and the paper is marked to 0.001 mm.


def point(fields):
    return complex(fields["x"], fields["y"])


def turn(degrees):
    return complex(math.cos(math.radians(degrees)), math.sin(math.radians(degrees)))


def expect_near(found, expected):
    assert len(found) == len(expected), (found, expected)
    assert all(abs(a - b) < TOLERANCE_MM for a, b in zip(found, expected)), (found, expected)


class Drawing:
    def __init__(self, path):
        self.root = xml.parse(path).getroot()
        size = [self.root.get(side).removesuffix("mm") for side in ("width", "height")]
        assert self.root.get("viewBox").split() == ["0", "0", *size]
        paper, real = re.search(r"Scale ([\d.]+):([\d.]+)", "".join(self.root.itertext())).groups()
        self.scale = float(real) / float(paper)
        self.corner = 0
        self.corner = self.lines("table")[0][0]

    def elements(self, name):
        return [element for element in self.root.iter() if element.get("class") == name]

    def measure(self, x, y):
        return complex(float(x), -float(y)) * self.scale - self.corner

    def centers(self, name):
        return [self.measure(circle.get("cx"), circle.get("cy")) for circle in self.elements(name)]

    def lines(self, name):
        parts = [part for path in self.elements(name) for part in path.get("d").split("M")[1:]]
        return [[self.measure(*xy.split()) for xy in part.strip("Z").split("L")] for part in parts]


def is_inside(loops, spot):
    edges = [(loop[at - 1] - spot, loop[at] - spot) for loop in loops for at in range(len(loop))]
    level = [(a, b) for a, b in edges if (a.imag > 0) != (b.imag > 0)]
    return sum(a.real - a.imag * (b - a).real / (b - a).imag > 0 for a, b in level) % 2 == 1


def check(cell, expected_heading):
    pathlib.Path("cell.json").write_text(json.dumps(cell))
    command = [os.environ["PROGRAM"], "cell.json", "-o", "plan.svg"]
    report = subprocess.check_output(command, encoding="utf-8")
    drawing = Drawing("plan.svg")
    x, y, heading = map(float, re.search(r"x (\S+), y (\S+) mm, heading (\S+)°", report).groups())
    assert heading == expected_heading, heading
    axis, table, arm = complex(x, y), cell["table"], cell["arm"]
    expect_near([drawing.lines("table")[0][2]], [complex(table["width"], table["depth"])])

    bolts = [axis + point(bolt) * turn(heading) for bolt in cell["base"]["bolts"]]
    pitch = point(table["pitch"])
    holes = [
        point(table["first_hole"]) + complex((int(c) - 1) * pitch.real, (int(r) - 1) * pitch.imag)
        for c, r in re.findall(r"^B\d+ +(\d+) +(\d+)", report, re.M)
    ]
    expect_near(holes, bolts)
    expect_near(drawing.centers("bolt")[: len(bolts)], bolts)

    angles = re.findall(r"(?:right|left) +(\S+)° +(\S+)°", report)
    poses = drawing.lines("pose")
    assert len(angles) == len(poses) == len(cell["stations"])
    for station, (shoulder, bend), pose in zip(cell["stations"], angles, poses):
        elbow = axis + arm["upper_arm"]["length"] * turn(heading + float(shoulder))
        tool = elbow + arm["forearm"]["length"] * turn(heading + float(shoulder) + float(bend))
        expect_near([tool], [point(station["at"])])
        expect_near(pose, [axis, elbow, tool])
        assert is_inside(drawing.lines("boundary"), tool)

    assert not is_inside(drawing.lines("boundary"), axis)
    assert not is_inside(drawing.lines("boundary"), point(cell["obstacles"][0]["center"]))


cell = json.loads(EXAMPLE.read_text())
check(cell, 90)

# On a finer grid, a square base does best at the slant of a 3-4-5 triangle.
cell["table"].update(pitch={"x": 20, "y": 20}, columns=66, rows=46)
cell["base"]["bolts"] = [{"x": x, "y": y} for x in (-70, 30) for y in (-50, 50)]
cell["arm"]["shoulder"] = {"min": -80, "max": 80}
tray = [{"x": x, "y": y} for x in (300, 340, 380) for y in (500, 540, 580)]
cell["stations"] = [{"name": "トレイ <A&B>", "at": at} for at in tray] + [cell["stations"][1]]
check(cell, 126.87)
