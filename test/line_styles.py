#!/usr/bin/env python3
"""Sees that the card's lines are inked on paper. A page test finds a line even if it's blank."""
import sys

sys.dont_write_bytecode = True

from support.browser import open_site

SOLID = [".cut", ".forward .lobe", ".mark", ".whole", ".stretch:not(.dashed)"]
DASHED = [".fold.mountain", ".fold:not(.mountain)", ".backward .lobe", ".lead", ".dashed"]


def style_of(tab, selector, name):
    """The values that the sheet's matches have for one property. There has to be a match."""
    matches = f"[...document.querySelectorAll('.sheet {selector}')]"
    values = set(tab.run(f"{matches}.map(it => getComputedStyle(it).{name})"))
    assert values, f"the sheet has no {selector}"
    return values


with open_site() as tab:
    tab.call("Emulation.setEmulatedMedia", media="print")
    for line in SOLID + DASHED:
        assert not style_of(tab, line, "stroke") & {"none", "rgb(255, 255, 255)"}, line
        assert "0px" not in style_of(tab, line, "strokeWidth"), line
        assert (style_of(tab, line, "strokeDasharray") == {"none"}) == (line in SOLID), line

    # Each kind of fold is dashed as the key has it, and not as the other is.
    kinds = [".mountain", ":not(.mountain)"]
    folds = [style_of(tab, f".fold{kind}", "strokeDasharray") for kind in kinds]
    assert folds == [style_of(tab, f".key{kind}", "strokeDasharray") for kind in kinds]
    assert folds[0] != folds[1]

    # A reminder's count is bold, and its words aren't.
    assert style_of(tab, ".plain .bold", "fontWeight") == {"700"}
    assert style_of(tab, ".plain", "fontWeight") == {"400"}
