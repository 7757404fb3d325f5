# The cells that the scripts run.
import json
import pathlib

from builders import box, circle, gripping, polygon, station, xy

EXAMPLE = pathlib.Path(__file__).parent.parent / "examples/gearbox.json"


def gearbox():
    return json.loads(EXAMPLE.read_text())


# On a finer grid, a square base does best at the slant of a 3-4-5 triangle.
def tray():
    cell = gearbox()
    cell["table"].update(pitch=xy(20, 20), columns=66, rows=46)
    cell["base"]["bolts"] = [xy(x, y) for x in (-70, 30) for y in (-50, 50)]
    cell["arm"]["shoulder"] = {"min": -80, "max": 80}
    pockets = [(x, y) for x in (300, 340, 380) for y in (500, 540, 580)]
    cell["stations"][:1] = [station("トレイ <A&B>", *pocket) for pocket in pockets]
    del cell["stations"][10:]
    return cell


# The forearm is the longer link, the limits are lopsided, and the grid is in inches and not square.
def lopsided():
    cell = gearbox()
    cell["arm"] = {
        "upper_arm": {"length": 250, "width": 30},
        "forearm": {"length": 400, "width": 70},
        "shoulder": {"min": 40, "max": 310},
        "elbow": {"min": -60, "max": 170},
    }
    cell["base"] = {
        "plate": {"from": xy(90, -40), "to": xy(-30, 85)},
        "bolts": [xy(-10, -20), xy(66.2, -20), xy(-10, 56.2)],
    }
    cell["table"].update(first_hole=xy(12.7, 20), pitch=xy(25.4, 38.1), columns=54, rows=25)
    return cell


# Both views are enlarged. There are two bolts in a row, and the shoulder is off the table.
def miniature():
    return {
        "arm": {
            "upper_arm": {"length": 30, "width": 6},
            "forearm": {"length": 30, "width": 0},
            "shoulder": {"min": -270, "max": 270},
            "elbow": {"min": -180, "max": 180},
        },
        "base": {"plate": {"from": xy(-4, -7), "to": xy(16, 7)}, "bolts": [xy(12, -4), xy(12, 4)]},
        "table": {
            "width": 60,
            "depth": 40,
            "first_hole": xy(4, 4),
            "pitch": xy(4, 4),
            "columns": 2,
            "rows": 8,
            "hole_diameter": 2,
        },
        "obstacles": [
            circle("Pin", 20, 45, 5),
            polygon("Star", [(-30, 10), (-36, -8), (-20, 3), (-40, 3), (-24, -8)]),
        ],
        "stations": [station("Far", -66, 30), station("Near", -20, 35)],
    }


# No mount reaches the second station, which is inside the press.
def blocked():
    cell = gearbox()
    cell["stations"][1]["at"] = xy(1100, 800)
    return cell


def gripper():
    return gripping(gearbox(), 120)


# The gripper stands out far beyond the table and the working area.
def huge_gripper():
    cell = gripping(miniature(), 150)
    cell["obstacles"] = [circle("Pin", 60, 20, 5)]
    return cell


def gearbox_route():
    return json.loads(EXAMPLE.with_name("gearbox_route.json").read_text())


# Without its tuck, the arm meets the press between the second stop and the third.
def blocked_route():
    cell = gearbox_route()
    del cell["route"]["tuck"]
    return cell


# Both joints have two turns. One station is visited twice, and one never.
def wide_route():
    cell = gearbox()
    cell["arm"].update(shoulder={"min": -100, "max": 620}, elbow={"min": -360, "max": 360})
    cell["route"] = {"stops": ["Outfeed", "Press nest", "Outfeed", "Feeder"], "repeat": False}
    return cell


# The backstop is just where the second station's name would go.
def backstop():
    cell = gearbox()
    cell["obstacles"].append(box("Backstop", 725, 895, 805, 905))
    return cell


# All the tray's arms pass over the fifth station.
def crossed_gripper():
    cell = gripper()
    pockets = [station("Tray", x, y) for x in range(400, 476, 25) for y in range(250, 376, 25)]
    cell["stations"] += [station("Spare", 660, 560), *pockets]
    return cell


# Two moves are blocked seven times each, with the arm over the fifth station.
def repeated_block():
    cell = gripping(blocked_route(), 120)
    cell["route"]["stops"] *= 7
    cell["stations"].append(station("Spare", 530, 640))
    return cell


# Slats leave the second station's name no place off an outline, and pins leave the third's none.
def hemmed_in():
    cell = gearbox()
    cell["stations"][1]["at"], cell["stations"][2]["at"] = xy(0, 1700), xy(1300, 1700)
    rows = range(900, 2501, 50)
    cell["obstacles"] = [box("Slat", -900, y, 650, y + 20) for y in rows]
    cell["obstacles"] += [circle("Pin", x, y, 10) for x in range(700, 2201, 250) for y in rows]
    return cell


# Bars, posts and wedges lie around the stations and on each other, so there may be no mount.
def cluttered(rng):
    cell = gearbox()
    for number in range(rng.randint(1, 12)):
        near = rng.choice(cell["stations"])["at"]
        x, y = (near[axis] + rng.choice([-1, 1]) * rng.randint(20, 200) for axis in "xy")
        long, short, name = rng.randint(20, 200), rng.randint(1, 30), f"Fixture {number}"
        cell["obstacles"].insert(rng.randint(0, 3), rng.choice([
            box(name, x, y, x + long, y + short),
            box(name, x, y, x + short, y + long),
            circle(name, x, y, rng.choice([long, short])),
            polygon(name, [(x, y), (x + long, y + short), (x + short, y + long)]),
        ]))
    return gripping(cell, rng.randint(30, 150)) if rng.random() < 0.5 else cell


# A tray and some strays, in any order, so that arms and circles cross the other stations.
def crowded(rng, diameter):
    cell, pitch = gripping(gearbox(), diameter), rng.choice([5, 15, 25, 40])
    x, y = rng.randint(350, 900), rng.randint(250, 550)
    spots = [(x + pitch * (n // 4), y + pitch * (n % 4)) for n in range(rng.randint(2, 16))]
    spots += [(rng.randint(400, 950), rng.randint(250, 650)) for _ in range(4)]
    cell["stations"] += [station(f"Spot {n}", *spot) for n, spot in enumerate(spots)]
    rng.shuffle(cell["stations"])
    return cell


# The only mount is in front of the post, which blocks many moves between the two trays.
def many_blocks(rng, diameter):
    cell = gripping(gearbox(), diameter)
    cell["table"].update(first_hole=xy(650, 200), columns=3, rows=4)
    cell["arm"]["shoulder"] = {"min": -100, "max": 100}
    cell["obstacles"] = [circle("Post", 700, rng.choice([550, 720]), rng.choice([0.1, 40]))]
    spots = [(700 + side * rng.randint(110, 250), rng.randint(650, 800)) for side in [-1, 1] * 12]
    cell["stations"] = [station(f"Spot {n}", *spot) for n, spot in enumerate(spots)]
    cell["route"] = {"stops": [each["name"] for each in cell["stations"]] * 2}
    return cell


# The cells whose drawings are measured in full, each with the heading that it should get.
CELLS = [
    (gearbox, 90),
    (tray, 126.87),
    (lopsided, 180),
    (miniature, 0),
    (blocked, 90),
    (gripper, 90),
    (huge_gripper, 0),
]
