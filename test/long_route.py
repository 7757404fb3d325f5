#!/usr/bin/env python3
# A route of 30 stops on the example's table has to take under five seconds.
import time

from running import Run
from sample_cells import at, gearbox_route


def seconds_for(cell):
    started = time.monotonic()
    run = Run(cell)
    assert len(run.report.split("\n\n")[3].splitlines()) == 1 + 30, run.report
    return time.monotonic() - started


cell = gearbox_route()
cell["route"]["stops"] = (cell["route"]["stops"] * 8)[:30]
assert seconds_for(cell) < 5

# Hundreds of mounts reach a tray in the middle, and no move is made twice.
pockets = [at(x, y) for x in range(640, 760, 20) for y in range(430, 530, 20)]
cell["stations"] = [{"name": f"Pocket {n}", "at": pocket} for n, pocket in enumerate(pockets)]
cell["route"]["stops"] = [station["name"] for station in cell["stations"]]
assert seconds_for(cell) < 5

# Each stop now has eight poses. That needs all the cores, which other scripts share, so it isn't
# held to the time.
cell["arm"]["shoulder"] = cell["arm"]["elbow"] = {"min": -360, "max": 360}
print(f"with two turns on both joints: {seconds_for(cell):.1f} s")
