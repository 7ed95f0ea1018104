#!/usr/bin/env python3
"""Sees which presses open the browser's print dialog, which a page test can't see."""
import sys

sys.dont_write_bytecode = True

from support.browser import open_site

# This stands in for the print dialog, and notes what would be on the paper.
WATCH_PRINTS = """
window.prints = [];
window.print = () => prints.push({
  marks: [...document.querySelectorAll('.sheet .broken_turn')].map(it => it.textContent),
  is_covered: document.querySelector('dialog[open]') !== null,
});
"""


def prints_after(tab, button, answer=None):
    tab.click(button)
    if answer:
        tab.wait_for("document.querySelector('dialog[open]')")
        assert tab.run("prints") == [], "it printed before the question was answered"
        tab.click(answer)
    tab.wait_for("!document.querySelector('dialog[open]')")
    tab.settle()
    return tab.run("prints.splice(0)")


with open_site() as tab:
    tab.run(WATCH_PRINTS)
    for button in ["Print", "Print the card"]:
        assert prints_after(tab, button) == [{"marks": [], "is_covered": False}]

        # Skating the first step backward breaks the turn after it.
        tab.click("Backward")
        assert prints_after(tab, button, "Go back") == []
        anyway = prints_after(tab, button, "Print anyway")
        assert anyway == [{"marks": ["✗ x-roll"], "is_covered": False}], anyway
        tab.click("Forward")
