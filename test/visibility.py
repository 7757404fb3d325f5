#!/usr/bin/env python3
# Checks that what's measured from on the sheet can be seen there.
from measuring import Run, is_inside
from sample_cells import backstop

run = Run(backstop())
assert "62.991°    17.0 mm" in run.report
assert "2 Inspection" in [label.text for label in run.plan.elements("bold middle")]
for corner in run.plan.points(run.plan.elements("obstacle")[3].get("d")):
    assert not any(is_inside([tag], corner) for tag in run.plan.lines("tag")), corner
