#!/usr/bin/env python3
# Whatever the output's path, a good cell is blamed only if the drawing would overwrite it.
import itertools
import os
import pathlib
import subprocess

from sample_cells import EXAMPLE

cell = pathlib.Path("cell.json")
cell.write_bytes(EXAMPLE.read_bytes())
os.mkdir("folder")
os.link(cell, "twin")
for link, target in [("alias", cell), ("loop", "loop"), ("ping", "pong"), ("pong", "ping")]:
    os.symlink(target, link)

folders = [".", "folder", "folder/..", "missing", "cell.json", "loop", "loop/..", "a" * 300]
names = ["plan.svg", "cell.json", "twin", "alias", "folder", "ping", "図" * 100, "a/" * 3000 + "a"]
exit_codes = set()
for path in map("/".join, itertools.product(folders, names)):
    command = [os.environ["PROGRAM"], cell, "-o", path, "--detail", "10"]
    done = subprocess.run(command, capture_output=True, encoding="utf-8")
    if not os.path.isfile(path):
        code, message = 3, "the drawing wasn't saved"
    elif cell.samefile(path):
        code, message = 2, "the drawing would overwrite the cell"
    else:
        code, message = 0, ""
        os.remove(path)
    assert done.returncode == code and message in done.stderr, (path, done.returncode)
    assert (done.stdout != "") == (code == 0) and cell.read_bytes() == EXAMPLE.read_bytes()
    exit_codes.add(code)

assert exit_codes == {0, 2, 3}
