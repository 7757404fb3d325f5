#!/usr/bin/env python3
# Plans a cell that's larger than any we expect: a 4 m by 2 m table with holes every 25 mm, 40 posts
# and a tray of 100 pockets.
from builders import circle, station, xy
from running import Run
from sample_cells import gearbox

cell = gearbox()
cell["table"].update(width=4000, depth=2000, pitch=xy(25, 25), columns=157, rows=77)
cell["arm"]["upper_arm"]["length"] = 700
cell["arm"]["forearm"]["length"] = 500
cell["obstacles"] = [circle("Post", x, y, 40) for x in range(100, 4000, 200) for y in (100, 1900)]
cell["stations"] = [
    station("Pocket", x, y) for x in range(1500, 2000, 50) for y in range(800, 1300, 50)
]

run = Run(cell)
assert run.is_chosen, run.report
poses = run.plan.elements("pose")
assert len(poses) == 100, len(poses)
