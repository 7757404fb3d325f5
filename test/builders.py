# Builds the parts of a cell, as they're written in its JSON file.
import math


def xy(x, y):
    return {"x": x, "y": y}


def station(name, x, y):
    return {"name": name, "at": xy(x, y)}


def box(name, x1, y1, x2, y2):
    return {"name": name, "shape": "box", "from": xy(x1, y1), "to": xy(x2, y2)}


def circle(name, x, y, diameter):
    return {"name": name, "shape": "circle", "center": xy(x, y), "diameter": diameter}


def polygon(name, points):
    corners = [xy(round(x, 3), round(y, 3)) for x, y in points]
    return {"name": name, "shape": "polygon", "corners": corners}


def arc(x, y, radius, degrees):
    angles = map(math.radians, degrees)
    return [(x + radius * math.cos(angle), y + radius * math.sin(angle)) for angle in angles]


def gripping(cell, diameter):
    cell["arm"]["gripper"] = {"diameter": diameter}
    return cell
