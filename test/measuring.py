# Runs the built program, and measures its drawing as a fitter would, with only the scales that it
# states. A point is a complex number, in mm from the table's corner.
import cmath
import json
import math
import os
import pathlib
import re
import subprocess
import xml.etree.ElementTree as xml


def point(fields):
    return complex(fields["x"], fields["y"])


def turn(degrees):
    return cmath.rect(1, math.radians(degrees))


def corners(shape):
    if "corners" in shape:
        return [point(corner) for corner in shape["corners"]]
    a, b = point(shape["from"]), point(shape["to"])
    return [a, complex(b.real, a.imag), b, complex(a.real, b.imag)]


def is_inside(loops, spot):
    edges = [(loop[at - 1] - spot, loop[at] - spot) for loop in loops for at in range(len(loop))]
    level = [(a, b) for a, b in edges if (a.imag > 0) != (b.imag > 0)]
    return sum(a.real - a.imag * (b - a).real / (b - a).imag > 0 for a, b in level) % 2 == 1


def distance(spot, a, b):
    part = ((spot - a) / (b - a)).real
    return abs(a + (b - a) * min(max(part, 0), 1) - spot)


def gap(obstacle, a, b):
    """How far an obstacle is from the line between a and b."""
    if obstacle["shape"] == "circle":
        return distance(point(obstacle["center"]), a, b) - obstacle["diameter"] / 2
    outline = corners(obstacle)
    sides = list(zip(outline, outline[1:] + outline[:1]))
    if a in outline or abs(sum(cmath.phase((d - a) / (c - a)) for c, d in sides)) > math.pi:
        return 0
    for c, d in sides:
        if ((c - a) / (b - a)).imag * ((d - a) / (b - a)).imag < 0:
            if ((a - c) / (d - c)).imag * ((b - c) / (d - c)).imag < 0:
                return 0
    return min(min(distance(c, a, b), distance(a, c, d), distance(b, c, d)) for c, d in sides)


class View:
    """Some of the sheet's elements, which are drawn at the scale that `label` gives."""

    def __init__(self, elements, label):
        paper, real = re.search(r"([\d.]+):([\d.]+)", label).groups()
        self.all, self.scale, self.corner = elements, float(real) / float(paper), 0

    def elements(self, name):
        return [element for element in self.all if element.get("class") == name]

    def measure(self, x, y):
        return complex(float(x), -float(y)) * self.scale - self.corner

    def position(self, text):
        return self.measure(text.get("x"), text.get("y"))

    def centers(self, name):
        circles = self.elements(name)
        return [self.measure(circle.get("cx"), circle.get("cy")) for circle in circles]

    def diameter(self, circle):
        return 2 * float(circle.get("r")) * self.scale

    def points(self, path):
        """Where each of a path's lines and arcs ends."""
        return [self.measure(*step.split()[-2:]) for step in re.findall(r"[^MLAZ]+", path)]

    def lines(self, name):
        paths = self.elements(name)
        return [self.points(part) for path in paths for part in path.get("d").split("M")[1:]]

    def paths_before(self, element):
        paths = [each.get("d") for each in self.all[: self.all.index(element)] if each.get("d")]
        return [self.points(path) for path in paths]


class Run:
    def __init__(self, cell, *options):
        pathlib.Path("cell.json").write_text(json.dumps(cell))
        command = [os.environ["PROGRAM"], "cell.json", "-o", "plan.svg", *options]
        done = subprocess.run(command, stdout=subprocess.PIPE, encoding="utf-8")
        self.cell, self.report = cell, done.stdout
        self.is_chosen = "Mount the shoulder at" in self.report
        assert done.returncode == (0 if self.is_chosen else 1), done
        position = re.search(r"x (\S+), y (\S+) mm, heading (\S+)°", self.report)
        x, y, self.heading = map(float, position.groups())
        self.axis = complex(x, y)

        self.root = xml.parse("plan.svg").getroot()
        size = [self.root.get(side).removesuffix("mm") for side in ("width", "height")]
        assert self.root.get("viewBox").split() == ["0", "0", *size]

        # The bolt pattern and the tables come after the pattern's caption.
        elements = list(self.root.iter())
        words = [element.text or "" for element in elements]
        [note] = [each for each in words if each.startswith("Scale ")]
        captions = [at for at, each in enumerate(words) if each.startswith("Bolt pattern")]
        assert len(captions) == self.is_chosen
        self.plan = View(elements[: min(captions, default=None)], note)
        self.plan.corner = self.plan.lines("table")[0][0]
        if self.is_chosen:
            self.pattern = View(elements[captions[0] :], words[captions[0]])
            first_bolt = self.place(point(cell["base"]["bolts"][0]))
            self.pattern.corner = self.pattern.centers("bolt")[0] - first_bolt

    def place(self, on_base):
        return self.axis + on_base * turn(self.heading)

    def hides_a_gripper(self):
        """Whether a name's tag covers any part of a gripper's circle."""
        plan = self.plan
        rims = [
            center + plan.diameter(circle) / 2 * turn(degrees)
            for name in ("gripper", "blocked gripper")
            for center, circle in zip(plan.centers(name), plan.elements(name))
            for degrees in range(360)
        ]
        return any(is_inside([tag], spot) for tag in plan.lines("tag") for spot in rims)

    def class_in_legend(self, meaning):
        label = next(each for each in self.plan.all if each.text == meaning)
        return self.plan.all[self.plan.all.index(label) - 1].get("class").removesuffix(" key")
