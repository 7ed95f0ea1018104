#!/usr/bin/env python3
"""Sees that only the left mouse button draws. A page test can't aim a right click at a spot."""
import sys

sys.dont_write_bytecode = True

from support.browser import control, open_site

# This is open ice, at (9, -3) meters from center ice.
SPOT = """(() => {
  const plan = document.querySelector('.plan');
  plan.scrollIntoView({ block: 'center' });
  const { x, y } = new DOMPoint(810, 285).matrixTransform(plan.getScreenCTM());
  return { x, y };
})()"""

with open_site() as tab:
    for button, steps in [("right", 12), ("left", 13)]:
        spot = tab.run(SPOT)
        for kind in ["mousePressed", "mouseReleased"]:
            tab.call("Input.dispatchMouseEvent", type=kind, button=button, clickCount=1, **spot)
        tab.settle()
        assert tab.run("document.querySelectorAll('.plan .lobe').length") == steps, button
        assert tab.run(f"{control('Undo')}.disabled") == (button == "right"), button
