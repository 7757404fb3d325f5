# Runs the built program on a cell.
import json
import os
import pathlib
import re
import subprocess
import time

from measuring import read_sheet, views_of
from plane import point, turn


class Run:
    """The report and the sheet of a cell that has a mount to show."""

    def __init__(self, cell, *options):
        started = time.monotonic()
        pathlib.Path("cell.json").write_text(json.dumps(cell))
        command = [os.environ["PROGRAM"], "cell.json", "-o", "plan.svg", *options]
        done = subprocess.run(command, stdout=subprocess.PIPE, encoding="utf-8")
        self.cell, self.report = cell, done.stdout
        self.is_chosen = "Mount the shoulder at" in self.report
        assert done.returncode == (0 if self.is_chosen else 1), done
        position = re.search(r"x (\S+), y (\S+) mm, heading (\S+)°", self.report)
        x, y, self.heading = map(float, position.groups())
        self.axis = complex(x, y)

        self.root = read_sheet("plan.svg")
        self.plan, self.pattern = views_of(self.root, self.place(point(cell["base"]["bolts"][0])))
        assert (self.pattern is not None) == self.is_chosen
        self.seconds = time.monotonic() - started

    def place(self, on_base):
        return self.axis + on_base * turn(self.heading)

    def printed_angles(self):
        """The shoulder's and the elbow's angle in each row of the report's table of stations."""
        rows = re.findall(r"(?:right|left) +(\S+)° +(\S+)°", self.report)
        return [(float(shoulder), float(elbow)) for shoulder, elbow in rows]

    def joints(self, angles):
        """Where those two angles put the shoulder, the elbow and the tool."""
        arm, (shoulder, bend) = self.cell["arm"], angles
        elbow = arm["upper_arm"]["length"] * turn(shoulder)
        tool = elbow + arm["forearm"]["length"] * turn(shoulder + bend)
        return [self.axis, self.place(elbow), self.place(tool)]


def run_within(seconds, cell, *options):
    run = Run(cell, *options)
    assert run.seconds < seconds, f"it took {run.seconds:.1f} s"
    return run
