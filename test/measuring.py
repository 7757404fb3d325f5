# Reads a saved sheet, and measures it as a fitter would, with only the scales that it states. A
# point is a complex number, in mm from the table's corner.
import re
import xml.etree.ElementTree as xml


class View:
    """Some of the sheet's elements, which are drawn at the scale that `label` gives."""

    def __init__(self, elements, label):
        paper, real = re.search(r"([\d.]+):([\d.]+)", label).groups()
        self.all, self.scale, self.corner = elements, float(real) / float(paper), 0

    def elements(self, name):
        return [element for element in self.all if element.get("class") == name]

    def measure(self, x, y):
        return complex(float(x), -float(y)) * self.scale - self.corner

    def position(self, text):
        return self.measure(text.get("x"), text.get("y"))

    def centers(self, name):
        circles = self.elements(name)
        return [self.measure(circle.get("cx"), circle.get("cy")) for circle in circles]

    def diameter(self, circle):
        return 2 * float(circle.get("r")) * self.scale

    def points(self, path):
        """Where each of a path's lines and arcs ends."""
        return [self.measure(*step.split()[-2:]) for step in re.findall(r"[^MLAZ]+", path)]

    def lines(self, name):
        paths = self.elements(name)
        return [self.points(part) for path in paths for part in path.get("d").split("M")[1:]]

    def paths_before(self, element):
        paths = [each.get("d") for each in self.all[: self.all.index(element)] if each.get("d")]
        return [self.points(path) for path in paths]

    def class_in_legend(self, meaning):
        label = next(each for each in self.all if each.text == meaning)
        return self.all[self.all.index(label) - 1].get("class").removesuffix(" key")


def read_sheet(path):
    root = xml.parse(path).getroot()
    size = [root.get(side).removesuffix("mm") for side in ("width", "height")]
    assert root.get("viewBox").split() == ["0", "0", *size]
    return root


def views_of(root, first_bolt):
    """The plan view, and the bolt pattern or None. `first_bolt` places that on the table."""
    elements = list(root.iter())
    words = [element.text or "" for element in elements]
    [note] = [each for each in words if each.startswith("Scale ")]

    # The bolt pattern and the tables come after the pattern's caption.
    captions = [at for at, each in enumerate(words) if each.startswith("Bolt pattern")]
    plan = View(elements[: min(captions, default=None)], note)
    plan.corner = plan.lines("table")[0][0]
    if not captions:
        return plan, None

    [caption] = captions
    pattern = View(elements[caption:], words[caption])
    pattern.corner = pattern.centers("bolt")[0] - first_bolt
    return plan, pattern
