#!/usr/bin/env python3
# Outlines with hundreds of corners, as CAD gives them, mustn't make a run slow.
import itertools
import math
import os
import random

from builders import arc, gripping, polygon
from running import Run, run_within
from sample_cells import blocked_route, gearbox, gearbox_route


def wavy(x, y, radius, degrees):
    return [arc(x, y, radius + 2 * math.sin(math.radians(6 * at)), [at])[0] for at in degrees]


def far_drum(rng, degrees):
    return wavy(rng.randint(0, 1400), 1600, rng.randint(50, 200), degrees)


def post_in_reach(rng, degrees):
    return wavy(rng.randint(500, 580), rng.randint(760, 820), rng.randint(10, 40), degrees)


# It curls round the arm, so no one bound on the whole of it would help.
def fence(rng, degrees):
    radius, bend = rng.randint(620, 680), [at * 0.9 for at in degrees[::2]]
    return wavy(700, 450, radius, bend) + wavy(700, 450, radius + 20, bend[::-1])


def processor_seconds(make_cell, outline, seed, corners):
    rng = random.Random(seed)
    cell = gripping(make_cell(), rng.choice([15, 120]))
    degrees = [at * 360 / corners for at in range(corners)]
    cell["obstacles"].insert(0, polygon("From CAD", outline(rng, degrees)))
    started = os.times().children_user
    assert "Running the route" in Run(cell).report or "route" not in cell
    return os.times().children_user - started


# Wherever an outline is, 60 times the corners take only a few times the work.
kinds = itertools.product([gearbox, gearbox_route, blocked_route], [far_drum, post_in_reach, fence])
for seed, (make_cell, outline) in enumerate(kinds):
    coarse, fine = (processor_seconds(make_cell, outline, seed, corners) for corners in (24, 1440))
    print(f"{make_cell.__name__}, {outline.__name__}: {coarse:.1f} s, and then {fine:.1f} s")
    assert fine < 4 * coarse

cell = gripping(gearbox_route(), 120)
cell["route"]["stops"] = (cell["route"]["stops"] * 8)[:30]
plain = Run(cell)
cell["obstacles"][0] = polygon("Camera post", arc(560, 790, 30, range(360)))
assert run_within(5, cell).report == plain.report and "Running the route: 36." in plain.report

cell = gearbox()
plain = Run(cell, "--detail", "1000")
cell["obstacles"] += [polygon("Drum", arc(x, 1300, 100, range(360))) for x in range(100, 1301, 240)]
assert run_within(10, cell, "--detail", "1000").report == plain.report
