#!/usr/bin/env python3
"""Repeats a sample up to 200 steps in the built page, places it, and undoes each of those."""
import sys

sys.dont_write_bytecode = True

from support.browser import open_site

JOINTS = "[...document.querySelectorAll('.joint')].map(it => it.outerHTML)"

with open_site() as tab:
    for button in ["New", "Sample: Waltz eight", "Whole sequence"]:
        tab.click(button)
    tab.slide("Copies", 24)

    earlier = []
    for button in ["Repeat", "Move it", "Turn it", "Resize it"]:
        earlier.append(tab.run(JOINTS))
        tab.click(button)
        assert tab.run(JOINTS) not in earlier, button
        assert tab.run("document.querySelectorAll('.panel .lobe').length") == 200, button

    for joints in reversed(earlier):
        tab.click("Undo")
        assert tab.run(JOINTS) == joints
