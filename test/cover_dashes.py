#!/usr/bin/env python3
"""Sees that on the printed cover a 2 m lobe has a gap just if it's backward, even between dots."""
import json
import math
import sys

sys.dont_write_bytecode = True

from support.browser import open_site

STEPS = [(way, sweep) for sweep in [30, 120, 240] for way in ["backward", "backward", "forward"]]

OPEN_FILE = """text => {
  const [chosen, field] = [new DataTransfer(), document.querySelector('#sequence-file')];
  chosen.items.add(new File([text], 'short.json'));
  field.files = chosen.files;
  field.dispatchEvent(new Event('change', { bubbles: true }));
}"""

# For each point on the rink, this gives "#" if the cover has ink there, and otherwise a space.
INK_AT = """points => {
  const cover = document.querySelector('.panel');
  const camera = cover.querySelector('.tiny-rink').transform.baseVal.consolidate().matrix;
  const covers = (shape, at) =>
    shape.matches('circle') ? shape.isPointInFill(at) : shape.isPointInStroke(at);
  const shapes = [...cover.querySelectorAll('path, .entry')];
  return points
    .map(([x, y]) => new DOMPoint(x, y).matrixTransform(camera))
    .map(at => (shapes.some(shape => covers(shape, at)) ? '#' : ' '))
    .join('');
}"""


def lobe_of(index, direction, sweep):
    curve = "clockwise" if index % 2 else "counterclockwise"
    edge = {"foot": "left", "direction": direction, "curve": curve}
    end = {"x": 20 * index + 20, "y": 0}
    return {"turn": "step", "edge": edge, "end": end, "sweep": sweep, "begins_phrase": True}


def points_along(index, sweep):
    """These are 5 cm apart on the ice, and 0.036 mm on paper."""
    half = math.radians(sweep / 2)
    radius, side = 10 / math.sin(half), -1 if index % 2 else 1
    angles = [i * 0.5 / radius - half for i in range(int(4 * half * radius))]
    return [
        (20 * index + 10 + radius * math.sin(at), side * radius * (math.cos(at) - math.cos(half)))
        for at in angles
    ]


with open_site() as tab:
    lobes = [lobe_of(index, *step) for index, step in enumerate(STEPS)]
    text = json.dumps({"tracing": {"start": {"x": 0, "y": 0}, "lobes": lobes}})
    tab.run(f"({OPEN_FILE})({json.dumps(text)})")
    tab.wait_for(f"document.querySelectorAll('.plan .lobe').length === {len(STEPS)}")
    tab.call("Emulation.setEmulatedMedia", media="print")
    for index, (direction, sweep) in enumerate(STEPS):
        ink = tab.run(f"({INK_AT})({json.dumps(points_along(index, sweep))})")

        # A gap has to be a quarter of a millimeter to be seen.
        is_right = " " * 7 in ink.strip() if direction == "backward" else " " not in ink
        assert is_right, f"step {index + 1} goes {direction}, and is inked as [{ink}]"
