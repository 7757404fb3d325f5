#!/usr/bin/env python3
# Checks that the sheet's words can be read, by measuring them with their font's own widths.
import itertools

from measuring import Run
from sample_cells import gearbox

FONT_SIZE_MM = 3

# Each letter's width, in thousandths of its size.
ARIAL = {
    191: "'", 222: "ijl", 260: "|", 278: " !,./:;I[\\]ft", 333: "()-`r", 334: "{}", 355: '"',
    389: "*", 400: "°", 469: "^", 500: "Jcksvxyz", 556: "#$0123456789?L_abdeghnopqu",
    584: "+<=>~", 611: "FTZ", 667: "&ABEKPSVXY", 722: "CDHNRUw", 778: "GOQ", 833: "Mm", 889: "%",
    944: "W", 1015: "@",
}
ARIAL_BOLD = {
    238: "'", 278: " ,./I\\ijl", 280: "|", 333: "!()-:;[]`ft", 389: "*r{}", 400: "°", 474: '"',
    500: "z", 556: "#$0123456789J_aceksvxy", 584: "+<=>^~", 611: "?FLTZbdghnopqu", 667: "EPSVXY",
    722: "&ABCDHKNRU", 778: "GOQw", 833: "M", 889: "%m", 944: "W", 975: "@",
}


def letter_width(font, letter):
    """Any other letter comes from a Japanese font, and is square or half that."""
    japanese = 500 if "｡" <= letter <= "ﾟ" else 1000
    return next((width for width, letters in font.items() if letter in letters), japanese) / 1000


def ends(text):
    classes = text.get("class").split()
    font = ARIAL_BOLD if "bold" in classes else ARIAL
    width = FONT_SIZE_MM * sum(letter_width(font, letter) for letter in text.text or "")
    before = width if "end" in classes else width / 2 if "middle" in classes else 0
    return float(text.get("x")) - before, float(text.get("x")) - before + width


def check_tables(run):
    entries = [each for each in run.root.iter() if each.get("class", "").startswith("cell")]
    for one, following in itertools.pairwise(entries):
        if one.get("y") == following.get("y"):
            assert ends(one)[1] + 1 <= ends(following)[0], (one.text, following.text)


cell = gearbox()
cell["stations"][0]["name"] = "CONVEYOR INFEED"
check_tables(Run(cell))
