# The scripts' own geometry, which shares nothing with the program's. A point is a complex number.
import cmath
import math

TOLERANCE_MM = 0.02  # Angles are printed to 0.001 degree, and the paper is marked to 0.001 mm.


def is_near(a, b):
    return abs(a - b) < TOLERANCE_MM


def are_near(found, expected):
    return len(found) == len(expected) and all(map(is_near, found, expected))


def expect_near(found, expected):
    assert are_near(found, expected), (found, expected)


def point(fields):
    return complex(fields["x"], fields["y"])


def turn(degrees):
    return cmath.rect(1, math.radians(degrees))


def corners(shape):
    if "corners" in shape:
        return [point(corner) for corner in shape["corners"]]
    a, b = point(shape["from"]), point(shape["to"])
    return [a, complex(b.real, a.imag), b, complex(a.real, b.imag)]


def is_inside(loops, spot):
    edges = [(loop[at - 1] - spot, loop[at] - spot) for loop in loops for at in range(len(loop))]
    level = [(a, b) for a, b in edges if (a.imag > 0) != (b.imag > 0)]
    return sum(a.real - a.imag * (b - a).real / (b - a).imag > 0 for a, b in level) % 2 == 1


def distance(spot, a, b):
    part = ((spot - a) / (b - a)).real
    return abs(a + (b - a) * min(max(part, 0), 1) - spot)


def gap(obstacle, a, b):
    """How far an obstacle is from the line between a and b."""
    if obstacle["shape"] == "circle":
        return distance(point(obstacle["center"]), a, b) - obstacle["diameter"] / 2
    outline = corners(obstacle)
    sides = list(zip(outline, outline[1:] + outline[:1]))
    if a in outline or abs(sum(cmath.phase((d - a) / (c - a)) for c, d in sides)) > math.pi:
        return 0
    for c, d in sides:
        if ((c - a) / (b - a)).imag * ((d - a) / (b - a)).imag < 0:
            if ((a - c) / (d - c)).imag * ((b - c) / (d - c)).imag < 0:
                return 0
    return min(min(distance(c, a, b), distance(a, c, d), distance(b, c, d)) for c, d in sides)
