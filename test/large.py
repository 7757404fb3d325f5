#!/usr/bin/env python3
# Plans a cell that's larger than any we expect: a 4 m by 2 m table with holes every 25 mm, 40 posts
# and a tray of 100 pockets.
import json
import os
import pathlib
import subprocess
import xml.etree.ElementTree as xml

cell = json.loads((pathlib.Path(__file__).parent.parent / "examples/gearbox.json").read_text())
cell["table"].update(width=4000, depth=2000, pitch={"x": 25, "y": 25}, columns=157, rows=77)
cell["arm"]["upper_arm"]["length"] = 700
cell["arm"]["forearm"]["length"] = 500
cell["obstacles"] = [
    {"name": "Post", "shape": "circle", "center": {"x": x, "y": y}, "diameter": 40}
    for x in range(100, 4000, 200)
    for y in (100, 1900)
]
cell["stations"] = [
    {"name": "Pocket", "at": {"x": x, "y": y}}
    for x in range(1500, 2000, 50)
    for y in range(800, 1300, 50)
]
pathlib.Path("cell.json").write_text(json.dumps(cell))

subprocess.check_output([os.environ["PROGRAM"], "cell.json", "-o", "plan.svg"])
poses = [element for element in xml.parse("plan.svg").iter() if element.get("class") == "pose"]
assert len(poses) == 100, len(poses)
