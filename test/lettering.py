#!/usr/bin/env python3
# Checks that the sheet's words can be read, by measuring them with their font's own widths.
import itertools
import random
import re
import string

from builders import gripping
from running import Run
from sample_cells import blocked, blocked_route, gearbox, gearbox_route

SIDE_COLUMN_X = 290

# Each letter's width, in thousandths of its size.
ARIAL = {
    191: "'", 222: "ijl", 260: "|", 278: " !,./:;I[\\]ft", 333: "()-`r", 334: "{}", 355: '"',
    389: "*", 400: "°", 469: "^", 500: "Jcksvxyz", 556: "#$0123456789?L_abdeghnopqu",
    584: "+<=>~", 611: "FTZ", 667: "&ABEKPSVXY", 722: "CDHNRUw", 778: "GOQ", 833: "Mm", 889: "%",
    944: "W", 1015: "@",
}
ARIAL_BOLD = {
    238: "'", 278: " ,./I\\ijl", 280: "|", 333: "!()-:;[]`ft", 389: "*r{}", 400: "°", 474: '"',
    500: "z", 556: "#$0123456789J_aceksvxy", 584: "+<=>^~", 611: "?FLTZbdghnopqu", 667: "EPSVXY",
    722: "&ABCDHKNRU", 778: "GOQw", 833: "M", 889: "%m", 944: "W", 975: "@",
}


def letter_width(font, letter):
    """Any other letter comes from a Japanese font, and is square or half that."""
    japanese = 500 if "｡" <= letter <= "ﾟ" else 1000
    return next((width for width, letters in font.items() if letter in letters), japanese) / 1000


def ends(text):
    classes = set(text.get("class").split())
    font = ARIAL_BOLD if {"bold", "verdict", "title"} & classes else ARIAL
    size = 6 if "title" in classes else 3.6 if "verdict" in classes else 3
    width = size * sum(letter_width(font, letter) for letter in text.text or "")
    before = width if "end" in classes else width / 2 if "middle" in classes else 0
    return float(text.get("x")) - before, float(text.get("x")) - before + width


def check_tables(run):
    entries = [each for each in run.root.iter() if each.get("class", "").startswith("cell")]
    for one, following in itertools.pairwise(entries):
        if one.get("y") == following.get("y"):
            assert ends(one)[1] + 1 <= ends(following)[0], (one.text, following.text)


def expect_inside(text, outline):
    across = [float(step.split()[0]) for step in outline.get("d").strip("MZ").split("L")]
    assert min(across) < ends(text)[0] and ends(text)[1] < max(across), text.text


def check_legend(run):
    """Each key's words are clear of the footnote, and of the side column, which may come so low."""
    footnote = next(each for each in run.root.iter() if (each.text or "").startswith("Scale "))
    for key, words in itertools.pairwise(run.root.iter()):
        if key.get("class", "").endswith(" key") and words.tag.endswith("}text"):
            assert ends(words)[1] < SIDE_COLUMN_X, words.text
            assert words.get("y") != footnote.get("y") or ends(footnote)[1] + 10 < ends(words)[0]


def check(cell):
    run = Run(cell, "--detail", "10")
    check_tables(run)
    check_legend(run)
    [border] = [each for each in run.root.iter() if each.get("class") == "border"]
    for before, element in itertools.pairwise(run.root.iter()):
        if element.tag.endswith("}text"):
            expect_inside(element, before if before.get("class") == "tag" else border)

    # Room is never made by shortening an angle.
    texts = [each.text for each in run.root.iter()]
    for angles in re.findall(r"(?:right|left) +(\S+°) +(\S+°) +(\S+°)", run.report):
        assert all(angle in texts for angle in angles), angles


def named_cell(make_cell, alphabet, rng):
    def name(longest):
        return "A" + "".join(rng.choices(alphabet, k=rng.randint(longest // 3, longest)))

    cell = make_cell()
    cell["title"] = name(150)
    for subject in cell["stations"] + cell["obstacles"]:
        subject["name"] = name(45)
    if "route" in cell:
        for number, station in enumerate(cell["stations"]):
            station["name"] += str(number)
        cell["route"]["stops"] = [station["name"] for station in cell["stations"]]
    return cell


cell = gearbox()
cell["stations"][0]["name"] = "CONVEYOR INFEED"
check(cell)

# These limits hold no thousandth of a degree, so both angles have all six places.
cell["arm"]["shoulder"] = {"min": -359.9999, "max": -359.9991}
cell["arm"]["elbow"] = {"min": -270.0009, "max": -270.0001}
cell["stations"] = [{"name": "CONVEYOR INFEED", "at": {"x": 825, "y": 575.001}}]
check(cell)

# This has the longest legend.
check(gripping(blocked_route(), 120))

rng = random.Random(1)
alphabets = [*ARIAL.values(), string.ascii_uppercase + " ", "検査治具", "①②→○", "ｺﾝﾍﾞｱ"]
makers = [gearbox, blocked, gearbox_route, blocked_route]
for alphabet, make_cell in itertools.product(alphabets, makers):
    check(named_cell(make_cell, alphabet, rng))
