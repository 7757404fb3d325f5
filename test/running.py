# Runs the built program on a cell.
import json
import os
import pathlib
import re
import subprocess

from measuring import read_sheet, views_of
from plane import is_inside, point, turn


class Run:
    """The report and the sheet of a cell that has a mount to show."""

    def __init__(self, cell, *options):
        pathlib.Path("cell.json").write_text(json.dumps(cell))
        command = [os.environ["PROGRAM"], "cell.json", "-o", "plan.svg", *options]
        done = subprocess.run(command, stdout=subprocess.PIPE, encoding="utf-8")
        self.cell, self.report = cell, done.stdout
        self.is_chosen = "Mount the shoulder at" in self.report
        assert done.returncode == (0 if self.is_chosen else 1), done
        position = re.search(r"x (\S+), y (\S+) mm, heading (\S+)°", self.report)
        x, y, self.heading = map(float, position.groups())
        self.axis = complex(x, y)

        self.root = read_sheet("plan.svg")
        self.plan, self.pattern = views_of(self.root, self.place(point(cell["base"]["bolts"][0])))
        assert (self.pattern is not None) == self.is_chosen

    def place(self, on_base):
        return self.axis + on_base * turn(self.heading)

    def hides_a_gripper(self):
        """Whether a name's tag covers any part of a gripper's circle."""
        plan = self.plan
        rims = [
            center + plan.diameter(circle) / 2 * turn(degrees)
            for name in ("gripper", "blocked gripper")
            for center, circle in zip(plan.centers(name), plan.elements(name))
            for degrees in range(360)
        ]
        return any(is_inside([tag], spot) for tag in plan.lines("tag") for spot in rims)
