#!/usr/bin/env python3
"""Prints the built page to PDF, and measures it. A page test can't, since it has no paper."""
import sys

sys.dont_write_bytecode = True

from support.browser import open_site
from support.pdf import pages_of

# A printer's paper is upright, and the page has to turn it.
PAPERS = {"A4": (210, 297), "Letter": (215.9, 279.4)}


def is_near(length, wanted):
    return abs(length - wanted) < 0.1


def widths(shapes, height):
    return [round(shape.width, 1) for shape in shapes if is_near(shape.height, height)]


def check_sheet(page, pieces):
    assert page.paper.width > page.paper.height, "the paper isn't on its side"
    assert widths(page.outlines, 70) == pieces, f"pieces are {widths(page.outlines, 70)} mm long"
    assert not page.cut_off, f"this is cut off: {page.cut_off[0]}"
    for shape in page.outlines + page.fills:
        assert page.paper.contains(shape, margin=9.5), f"a printer may not reach {shape}"

    assert len(page.lettering) > 10, "the lettering is missing"
    for a, b, c, d, x, y in page.lettering:
        assert a > 0 and d > 0 and b == c == 0, f"the lettering at ({x}, {y}) isn't upright"


def check_cuff(page, wrist):
    [cuff] = [shape for shape in page.outlines if is_near(shape.height, 50)]
    assert is_near(cuff.width, wrist + 20), f"the whole cuff is {cuff.width} mm long"

    # Its long side runs from the square end to where the overlap begins to taper.
    side = max(x for x, y in cuff.points if is_near(y, cuff.top)) - cuff.left
    assert is_near(side, wrist), f"the cuff is {side} mm round"
    assert 100 in widths(page.fills, 3), "there's no ruler of 100 mm"


def check_card(tab, wrist, sheets):
    """For each sheet, `sheets` has the lengths of its pieces, at 50 mm a panel and 8 mm a tab."""
    tab.slide("Wrist", wrist)
    for name, paper in PAPERS.items():
        print(f"{name}, a wrist of {wrist} mm, and pieces of {sheets}")
        pages = pages_of(tab.pdf(*paper))
        assert len(pages) == len(sheets), f"it takes {len(pages)} pages"
        for page, pieces in zip(pages, sheets):
            check_sheet(page, pieces)
            assert abs(page.paper.width - paper[1]) < 1, "it would have to be scaled to this paper"
        check_cuff(pages[0], wrist)


with open_site() as tab:
    for wrist in [120, 170, 235]:
        check_card(tab, wrist, [[250]])

    # Twelve phrases and the cover make thirteen panels.
    tab.click("Mirror everything")
    for step in [2, 3, 5, 6, 8, 9, 11, 12]:
        tab.click(f"Begin a phrase at step {step}")
    check_card(tab, 235, [[258], [258, 150]])
