"""Finds where the ink goes in a PDF that Chromium made. Lengths are in millimeters."""
import re
import zlib
from dataclasses import dataclass, field

MM_PER_POINT = 25.4 / 72
PAGE = re.compile(rb"/MediaBox \[0 0 (\S+) (\S+)\]\s+/Contents (\d+)")


@dataclass
class Shape:
    """The corners of a path. A curve only counts by its ends."""

    points: list

    def __post_init__(self):
        xs, ys = zip(*self.points)
        self.left, self.right, self.bottom, self.top = min(xs), max(xs), min(ys), max(ys)
        self.width, self.height = self.right - self.left, self.top - self.bottom

    def contains(self, other, margin=0):
        across = self.left + margin <= other.left and other.right <= self.right - margin
        return across and self.bottom + margin <= other.bottom and other.top <= self.top - margin


@dataclass
class Page:
    paper: Shape
    outlines: list = field(default_factory=list)
    fills: list = field(default_factory=list)
    cut_off: list = field(default_factory=list)
    # The matrix of each run of lettering.
    lettering: list = field(default_factory=list)


def pages_of(pdf):
    pages = []
    for width, height, number in PAGE.findall(pdf):
        start = re.search(rb"\n%b 0 obj\n.*?stream\n" % number, pdf, re.S).end()
        corner = (float(width) * MM_PER_POINT, float(height) * MM_PER_POINT)
        pages.append(Page(Shape([(0, 0), corner])))
        draw(pages[-1], zlib.decompressobj().decompress(pdf[start:]).decode("latin-1"))
    return pages


def draw(page, commands):
    matrix, clips, saved, path = (MM_PER_POINT, 0, 0, MM_PER_POINT, 0, 0), [], [], []
    for line in commands.splitlines():
        match line.split():
            case ["q"]:
                saved.append((matrix, clips))
            case ["Q"]:
                matrix, clips = saved.pop()
            case [*numbers, "cm"]:
                matrix = combined(matrix, map(float, numbers))
            case [*numbers, "Tm"]:
                page.lettering.append(combined(matrix, map(float, numbers)))
            case [*_, x, y, "m" | "l" | "c"]:
                path.append(moved(matrix, float(x), float(y)))
            case [*numbers, "re"]:
                x, y, width, height = map(float, numbers)
                path += [moved(matrix, x + dx, y + dy) for dx in (0, width) for dy in (0, height)]
            case ["W" | "W*", "n"] if path:
                clips, path = clips + [Shape(path)], []
            case ["S" | "f" | "f*" as paint] if path:
                shape, path = Shape(path), []
                (page.outlines if paint == "S" else page.fills).append(shape)
                if not all(clip.contains(shape) for clip in clips):
                    page.cut_off.append(shape)


def moved(matrix, x, y):
    a, b, c, d, e, f = matrix
    return (a * x + c * y + e, b * x + d * y + f)


def combined(outer, inner):
    a, b, c, d, e, f = inner
    linear = (*outer[:4], 0, 0)
    return (*moved(linear, a, b), *moved(linear, c, d), *moved(outer, e, f))
