# Finds whose ink is seen at a point of a saved sheet, by the order of its elements and its own style
# rules. A point is a complex number, in mm from the paper's top left corner.
import collections
import re

from plane import distance, is_inside, turn


def style_of(element, rules):
    classes, style = set(element.get("class", "").split()), {}
    for selector, declarations in rules:
        if selector <= classes:
            style.update(declarations)
    return style


def flattened(part):
    """The points of a part of a path. Every arc on the sheet is a clockwise half circle."""
    points = []
    for command, numbers in re.findall(r"([LAZ])([^LAZ]*)", "L" + part):
        end = points[0] if command == "Z" else complex(*map(float, numbers.split()[-2:]))
        if command == "A":
            start, center = points[-1], (points[-1] + end) / 2
            points += [center + (start - center) * turn(degrees) for degrees in range(10, 180, 10)]
        points.append(end)
    return points


class Figure:
    """A circle, a path or some lettering, which is taken to be a solid block."""

    def __init__(self, element, rules):
        self.name, self.style, self.radius = element.get("class"), style_of(element, rules), None
        if element.get("r"):
            self.center = complex(float(element.get("cx")), float(element.get("cy")))
            self.radius = float(element.get("r"))
            self.lines = [[self.center + self.radius * turn(at) for at in range(0, 361, 10)]]
        elif element.get("x"):
            at, half = complex(float(element.get("x")), float(element.get("y"))), len(element.text)
            self.lines = [[at - half - 1j, at + half - 1j, at + half + 1j, at - half + 1j]]
            self.style["fill"] = "black"
        else:
            self.lines = [flattened(part) for part in element.get("d").split("M")[1:]]

        self.sides = [side for line in self.lines for side in zip(line, line[1:])]
        self.half_width = float(self.style.get("stroke-width", 0)) / 2
        xs, ys = zip(*((spot.real, spot.imag) for line in self.lines for spot in line))
        self.low = complex(min(xs), min(ys)) - self.half_width * (1 + 1j)
        self.high = complex(max(xs), max(ys)) + self.half_width * (1 + 1j)

    def outline(self):
        """Points all along it, under 2 mm apart."""
        steps = [(a, b, int(abs(b - a) / 2) + 1) for a, b in self.sides]
        return [a + (b - a) * at / count for a, b, count in steps for at in range(count)]

    def is_stroked_at(self, spot):
        if self.radius is not None:
            return self.radius > 0 and abs(abs(spot - self.center) - self.radius) < self.half_width
        gaps = (abs(spot - a) if a == b else distance(spot, a, b) for a, b in self.sides)
        return any(gap < self.half_width for gap in gaps)

    def ink_at(self, spot):
        if not is_between(self.low, spot, self.high):
            return {}
        if self.is_stroked_at(spot):
            return {self.name: 1}
        if self.style.get("fill", "none") != "none" and is_inside(self.lines, spot):
            return {self.name: float(self.style.get("fill-opacity", 1))}
        return {}


def is_between(low, spot, high):
    return low.real <= spot.real <= high.real and low.imag <= spot.imag <= high.imag


class Group:
    def __init__(self, elements, rules, opacity=1):
        self.parts, self.figures, self.opacity = [], [], float(opacity)
        for element in elements:
            if element.tag.endswith("}g"):
                self.parts.append(Group(element, rules, style_of(element, rules).get("opacity", 1)))
                self.figures += self.parts[-1].figures
            elif element.get("r") or element.get("d") or element.get("x"):
                self.parts.append(Figure(element, rules))
                self.figures.append(self.parts[-1])

    def named(self, *names):
        return [figure for figure in self.figures if figure.name in names]

    def ink_at(self, spot):
        """Each class's share of the color that's seen at the spot."""
        shares, left = collections.Counter(), 1
        for part in reversed(self.parts):
            if ink := part.ink_at(spot):
                shares.update({name: share * left * self.opacity for name, share in ink.items()})
                left *= 1 - sum(ink.values())
                if left == 0:
                    break
        return shares

    def share(self, names, spot):
        ink = self.ink_at(spot)
        return round(sum(ink[name] for name in names), 9)


def painted_plan(run):
    """All that's drawn from the table up to the legend."""
    css = "".join(each.text for each in run.root.iter() if each.tag.endswith("}style"))
    rules = [
        (set(selector.split(".")[1:]), dict(re.findall(r"([\w-]+): ([^; ]+)", declarations)))
        for selectors, declarations in re.findall(r"^(\..*) \{(.*)\}", css, re.M)
        for selector in selectors.split(", ")
    ]
    classes = [element.get("class", "") for element in run.root]
    legend = next(at for at, each in enumerate(classes) if each.endswith(" key"))
    rules.sort(key=lambda rule: len(rule[0]))
    return Group(run.root[classes.index("table") : legend], rules)
