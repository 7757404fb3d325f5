#!/usr/bin/env python3
# Compares the built program's drawings with their cells and the printed report.
import re

from grippers import check_grippers
from plane import TOLERANCE_MM, corners, expect_near, gap, is_inside, is_near, point
from running import Run
from sample_cells import CELLS


def grid_hole(table, column, row):
    pitch = point(table["pitch"])
    return point(table["first_hole"]) + complex(column * pitch.real, row * pitch.imag)


def check_surroundings(run):
    plan, table = run.plan, run.cell["table"]
    far_corner = {"x": table["width"], "y": table["depth"]}
    expect_near(plan.lines("table")[0], corners({"from": {"x": 0, "y": 0}, "to": far_corner}))
    places = [(column, row) for row in range(table["rows"]) for column in range(table["columns"])]
    expect_near(plan.centers("hole"), [grid_hole(table, *place) for place in places])
    expect_near(plan.centers("station"), [point(station["at"]) for station in run.cell["stations"]])
    for drawn, obstacle in zip(plan.elements("obstacle"), run.cell["obstacles"], strict=True):
        if obstacle["shape"] == "circle":
            found = [plan.measure(drawn.get("cx"), drawn.get("cy")), plan.diameter(drawn)]
            expect_near(found, [point(obstacle["center"]), obstacle["diameter"]])
        else:
            expect_near(plan.points(drawn.get("d")), corners(obstacle))


def check_base(run, view):
    base, table = run.cell["base"], run.cell["table"]
    expect_near(view.lines("plate")[0], [run.place(corner) for corner in corners(base["plate"])])
    expect_near(view.centers("joint")[-1:], [run.axis])
    bolts = [run.place(point(bolt)) for bolt in base["bolts"]] if run.is_chosen else []
    expect_near(view.centers("bolt"), bolts)
    for circle in view.elements("bolt") + view.elements("hole"):
        expect_near([view.diameter(circle)], [table["hole_diameter"]])

    rows = re.findall(r"^B\d+ +(\d+) +(\d+) +(\S+) +(\S+)$", run.report, re.M)
    expect_near([grid_hole(table, int(c) - 1, int(r) - 1) for c, r, _, _ in rows], bolts)
    expect_near([complex(float(x), float(y)) for _, _, x, y in rows], bolts)
    assert all(any(is_near(bolt, hole) for hole in view.centers("hole")) for bolt in bolts)


def check_link(view, path, start, end, link):
    left = (end - start) / link["length"] * 1j * link["width"] / 2
    outline = [start + left, end + left, end - left, start - left, start + left]
    expect_near(view.points(path.get("d")), outline)
    radii = re.findall(r"A(\S+) (\S+)", path.get("d"))
    expect_near([2 * float(r) * view.scale for pair in radii for r in pair], [link["width"]] * 4)


def check_poses(run):
    plan, arm, stations = run.plan, run.cell["arm"], run.cell["stations"]
    refused = {int(number) - 1 for number in re.findall(r"^(\d+) .*: ", run.report, re.M)}
    targets = [point(station["at"]) for at, station in enumerate(stations) if at not in refused]
    expect_near(plan.centers("missed"), [point(stations[at]["at"]) for at in sorted(refused)])
    poses, links = plan.lines("pose"), plan.elements("link")
    for target, pose, upper, fore in zip(targets, poses, links[::2], links[1::2], strict=True):
        expect_near(pose[::2], [run.axis, target])
        check_link(plan, upper, pose[0], pose[1], arm["upper_arm"])
        check_link(plan, fore, pose[1], pose[2], arm["forearm"])
        assert is_inside(plan.lines("boundary"), target)

    for angles, target, pose in zip(run.printed_angles(), targets, poses, strict=run.is_chosen):
        joints = run.joints(angles)
        expect_near(joints[2:], [target])
        expect_near(pose, joints)


def along(axis, spot):
    return spot.real if axis == "x" else spot.imag


def span_figures(view, points, axes):
    """The figures on the double arrows, each of which has to span the outermost of `points`."""
    figures = view.elements("figure middle")
    for figure, axis in zip(figures, axes, strict=True):
        places = sorted(along(axis, each) for each in points)
        *_, first, second, line, one_head, other_head = view.paths_before(figure)
        for pair in [*zip(first, second), line, (one_head[0], other_head[0])]:
            expect_near(sorted(along(axis, end) for end in pair), [places[0], places[-1]])
        assert all(any(is_near(start, each) for each in points) for start in (first[0], second[0]))
    return [float(figure.text) for figure in figures]


def check_position(run):
    assert span_figures(run.plan, [0, run.axis], "xy") == [run.axis.real, run.axis.imag]


def check_pattern(run):
    view, bolts = run.pattern, run.pattern.centers("bolt")
    spacings = {axis: max(along(axis, a - b) for a in bolts for b in bolts) for axis in "xy"}
    axes = [axis for axis in "xy" if not is_near(spacings[axis], 0)]
    expect_near(span_figures(view, bolts, axes), [spacings[axis] for axis in axes])

    # A line leads from a bolt or the shoulder to each figure, and every coordinate has one.
    features, figures = bolts + [run.axis], {"x": [], "y": []}
    for figure in view.elements("figure end"):
        start, bend, _, end = view.paths_before(figure)[-1]
        axis = "x" if is_near(start.real, bend.real) else "y"
        assert any(is_near(start, feature) for feature in features)
        expect_near([float(figure.text)], [along(axis, start)])
        expect_near([along(axis, view.position(figure))], [along(axis, end)])
        figures[axis].append(float(figure.text))
    for axis, found in figures.items():
        assert all(sum(is_near(along(axis, each), f) for f in found) == 1 for each in features)

    for number, (label, bolt) in enumerate(zip(view.elements("bold"), bolts, strict=True), 1):
        assert label.text == f"B{number}"
        assert min(bolts, key=lambda each: abs(each - view.position(label))) == bolt

    [[tail, tip]] = view.lines("heading")
    expect_near([tail, tip], [run.axis, run.place(abs(tip - tail))])


def check_words(run):
    """The sheet says all that the report does, in the same order."""
    texts = [each.text or "" for each in run.root.iter() if each.tag.endswith("}text")]
    lettered = " ".join(" ".join(texts).split())
    for paragraph in run.report.split("\n\n"):
        assert " ".join(paragraph.split()) in lettered, paragraph


def named_spot(view, label):
    """Where a name's leader starts, or where the name is if it has none."""
    leader, tag = view.all[view.all.index(label) - 2 : view.all.index(label)]
    if tag.get("class") == "tag":
        return view.points(leader.get("d"))[0]
    return view.position(label)


def check_names(run):
    plan, cell = run.plan, run.cell
    labels = plan.elements("bold middle")
    for number, (label, station) in enumerate(zip(labels, cell["stations"], strict=True), 1):
        assert label.text == (f"{number}" if len(labels) > 8 else f"{number} {station['name']}")
        expect_near([named_spot(plan, label)], [point(station["at"])])

    for label, obstacle in zip(plan.elements("fixture middle"), cell["obstacles"], strict=True):
        assert label.text == obstacle["name"]
        spot = named_spot(plan, label)
        assert gap(obstacle, spot, spot + 1e-6) < TOLERANCE_MM, label.text

    for meaning, name in [("Obstacle", "obstacle"), ("Base", "plate"), ("Station", "station")]:
        assert run.plan.class_in_legend(meaning) == name


def check_plan_is_whole(run):
    """Nothing runs under the heading or the legend, into the side column, or off the sheet."""
    plan = run.plan
    heading, legend = plan.elements("note")[0], plan.centers("station key")[0]
    side_column = run.pattern.all[0] if run.is_chosen else plan.elements("verdict warning")[1]
    low = complex(plan.measure(0, 0).real, legend.imag)
    high = complex(plan.position(side_column).real, plan.position(heading).imag)
    outlines = plan.lines("boundary") + plan.lines("table")
    for center, circle in zip(plan.centers("gripper"), plan.elements("gripper")):
        outlines.append([center + plan.diameter(circle) / 2 * side for side in (1, 1j, -1, -1j)])
    for spot in [corner for outline in outlines for corner in outline] + plan.centers("station"):
        assert low.real < spot.real < high.real and low.imag < spot.imag < high.imag, spot


for make_cell, heading in CELLS:
    print(make_cell.__name__)
    run = Run(make_cell())
    assert run.heading == heading, run.report
    assert run.is_chosen == (make_cell.__name__ != "blocked")
    check_surroundings(run)
    check_base(run, run.plan)
    check_poses(run)
    check_grippers(run)
    check_words(run)
    check_names(run)
    check_plan_is_whole(run)
    if run.is_chosen:
        check_position(run)
        check_base(run, run.pattern)
        check_pattern(run)

    boundary = run.plan.lines("boundary")
    assert not is_inside(boundary, point(run.cell["obstacles"][0]["center"]))

    # Only the miniature's links are equal, so only it can fold back to its own axis. With the huge
    # gripper, it would touch the pin there.
    assert is_inside(boundary, run.axis) == (make_cell.__name__ == "miniature")
