#!/usr/bin/env python3
# Checks that what's measured from on the sheet can be seen there.
import itertools
import random
import statistics

from builders import gripping
from painting import is_between, painted_plan
from plane import is_inside, turn
from running import Run
from sample_cells import (
    backstop, cluttered, crossed_gripper, crowded, gearbox, hemmed_in, many_blocks, repeated_block,
)

LINES = ["obstacle", "outline", "gripper", "blocked gripper"]
MARKS = ["station", "station again", "joint again"]
BLOCKED_ARM = ["blocked link", "blocked pose", "blocked joint"]


def check_lines(plan):
    """Each outline and each gripper's circle shows all the way round, even through a mark."""
    for figure in plan.named(*LINES):
        for spot in figure.outline():
            assert plan.share(LINES + MARKS, spot) == 1, (figure.name, spot, plan.ink_at(spot))
            assert plan.share(LINES, spot) >= 0.5, (figure.name, spot, plan.ink_at(spot))


def face(circle):
    """Points that are spread evenly over it."""
    return [circle.center + circle.radius * (n / 40) ** 0.5 * turn(137.5 * n) for n in range(40)]


def check_marks(plan):
    """No arm, path or name is seen on a station's mark, a missed one's ring or the axis."""
    for mark in plan.named("station", "missed") + plan.named("joint")[-1:]:
        for spot in mark.outline() if mark.name == "missed" else face(mark):
            assert plan.share({mark.name, *LINES, *MARKS}, spot) == 1, (mark.name, plan.ink_at(spot))

    # Nor is a mark lost under the circles and outlines.
    for mark in plan.named("station") + plan.named("joint")[-1:]:
        seen = statistics.mean(plan.share({mark.name, *MARKS}, spot) for spot in face(mark))
        assert seen >= 0.5, (mark.name, mark.center, seen)


def check_blocked_moves(plan):
    """None is drawn twice, and their arms are never so red that a red line is lost on them."""
    paths = [tuple(path.lines[0]) for path in plan.named("blocked move")]
    assert len(set(paths)) == len(paths)
    for pose in plan.named("blocked pose"):
        assert all(plan.share(BLOCKED_ARM, spot) <= 0.5 for spot in pose.outline()[::5])


def tags_on_lines(plan):
    spots = [spot for figure in plan.named(*LINES) for spot in figure.outline()]
    return [tag for tag in plan.named("tag") if any(is_between(tag.low, s, tag.high) for s in spots)]


def check_tags(plan):
    """No tag is on a line if the table has a place for it nearby, with 5 mm to spare all round."""
    [table] = plan.named("table")
    others = plan.named(*LINES, "station", "tag", "fixture middle")
    spots = [spot for figure in others for spot in figure.outline()]
    for tag in tags_on_lines(plan):
        anchor = plan.figures[plan.figures.index(tag) - 1].lines[0][0]
        half = (tag.high - tag.low) / 2 + 5 + 5j
        nearby = [spot for spot in spots if abs(spot - anchor) < 43 + abs(half)]
        for x, y in itertools.product(range(-30, 31, 10), repeat=2):
            low, high = anchor + complex(x, y) - half, anchor + complex(x, y) + half
            assert (
                not all(is_between(table.low, corner, table.high) for corner in (low, high))
                or any(is_between(low - (p.high - p.low), p.low, high) for p in plan.named("plate"))
                or any(is_between(low, spot, high) for spot in nearby)
            ), f"the tag at {tag.low:.0f} is on a line, though there's room at {low:.0f}"


def check(cell):
    """Runs the cell, and makes the checks that every sheet has to pass."""
    run = Run(cell, "--detail", "10")
    plan = painted_plan(run)
    check_lines(plan)
    check_marks(plan)
    check_blocked_moves(plan)
    check_tags(plan)
    return run, plan


def test_cluttered_cells():
    for seed in range(40):
        print("cluttered, seed", seed)
        check(cluttered(random.Random(seed)))


def test_crowded_cells():
    for seed in range(12):
        print("crowded, seed", seed)
        rng = random.Random(seed)
        check(crowded(rng, rng.randint(30, 170)))


def test_every_blocked_move_is_drawn():
    for seed in range(6):
        print("blocked, seed", seed)
        rng = random.Random(seed)
        run, plan = check(many_blocks(rng, rng.randint(30, 170)))
        blockages = {line for line in run.report.splitlines() if "would touch" in line}
        assert len(plan.named("blocked pose")) >= len(blockages) >= 8


def test_small_grippers():
    """They run from a speck to a little more than the mark."""
    for seed, diameter in enumerate([0.001, 2, 5, 9, 12, 15, 18, 21, 24]):
        print("small gripper, seed", seed)
        check(gripping(gearbox(), diameter))
        check(crowded(random.Random(seed), diameter))
        check(many_blocks(random.Random(seed), diameter))


def test_hemmed_in_names_are_kept():
    """With no place off an outline, a name is still kept."""
    run, plan = check(hemmed_in())
    assert len(plan.named("bold middle")) == 4
    assert all(tag in tags_on_lines(plan) for tag in plan.named("tag")[1:3])


def test_tag_keeps_off_the_backstop():
    run, plan = check(backstop())
    assert "62.991°    17.0 mm" in run.report
    assert "2 Inspection" in [label.text for label in run.plan.elements("bold middle")]
    for corner in run.plan.points(run.plan.elements("obstacle")[3].get("d")):
        assert not any(is_inside([tag], corner) for tag in run.plan.lines("tag")), corner


def test_gripper_shows_over_other_arms():
    run, plan = check(crossed_gripper())
    assert "x 800, y 300 mm" in run.report
    rim = plan.named("gripper")[4].outline()
    assert all(plan.share(["gripper"], spot) == 1 for spot in rim)


def test_repeated_block_is_drawn_once():
    run, plan = check(repeated_block())
    assert run.report.count("the arm would touch Camera post.") == 14
    assert [element.text for element in run.root].count("blocked") == 14
    for name in ("blocked move", "blocked pose", "blocked gripper"):
        assert len(plan.named(name)) == 2, (name, len(plan.named(name)))


def test_suction_cup_shows_on_its_mark():
    run, plan = check(gripping(gearbox(), 15))
    for cup, mark in zip(plan.named("gripper"), plan.named("station"), strict=True):
        assert cup.radius == 1.25 and plan.share(["station"], mark.center) == 1
        assert all(plan.share(["gripper"], spot) == 1 for spot in cup.outline())


test_cluttered_cells()
test_crowded_cells()
test_every_blocked_move_is_drawn()
test_small_grippers()
test_hemmed_in_names_are_kept()
test_tag_keeps_off_the_backstop()
test_gripper_shows_over_other_arms()
test_repeated_block_is_drawn_once()
test_suction_cup_shows_on_its_mark()
