#!/usr/bin/env python3
# Outlines with hundreds of corners, as CAD gives them, mustn't make a run slow.
import time

from measuring import Run
from sample_cells import arc, gearbox, gearbox_route, gripping, polygon


def run_within(seconds, cell, *options):
    started = time.monotonic()
    run = Run(cell, *options)
    taken = time.monotonic() - started
    assert taken < seconds, f"it took {taken:.1f} s"
    return run


cell = gripping(gearbox_route(), 120)
cell["route"]["stops"] = (cell["route"]["stops"] * 8)[:30]
plain = Run(cell)
cell["obstacles"][0] = polygon("Camera post", arc(560, 790, 30, range(360)))
assert run_within(5, cell).report == plain.report and "Running the route: 36." in plain.report

cell = gearbox()
plain = Run(cell, "--detail", "1000")
cell["obstacles"] += [polygon("Drum", arc(x, 1300, 100, range(360))) for x in range(100, 1301, 240)]
assert run_within(10, cell, "--detail", "1000").report == plain.report
