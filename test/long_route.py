#!/usr/bin/env python3
# A route of 30 stops on the example's table has to take under five seconds.
from builders import station
from running import Run, run_within
from sample_cells import gearbox_route


def expect_30_moves(run):
    assert len(run.report.split("\n\n")[3].splitlines()) == 1 + 30, run.report


cell = gearbox_route()
cell["route"]["stops"] = (cell["route"]["stops"] * 8)[:30]
expect_30_moves(run_within(5, cell))

# Hundreds of mounts reach a tray in the middle, and no move is made twice.
pockets = [(x, y) for x in range(640, 760, 20) for y in range(430, 530, 20)]
cell["stations"] = [station(f"Pocket {n}", *pocket) for n, pocket in enumerate(pockets)]
cell["route"]["stops"] = [station["name"] for station in cell["stations"]]
expect_30_moves(run_within(5, cell))

# Each stop now has eight poses. That needs all the cores, which other scripts share, so it isn't
# held to the time.
cell["arm"]["shoulder"] = cell["arm"]["elbow"] = {"min": -360, "max": 360}
run = Run(cell)
expect_30_moves(run)
print(f"with two turns on both joints: {run.seconds:.1f} s")
