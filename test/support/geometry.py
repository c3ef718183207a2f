"""Spots and lines on the page. A line is a list of spots."""
import math

RULER = 0.03  # Pixels. Coordinates are written to 0.01, and a reading combines several.


def between(x, x0, y0, x1, y1):
    return y0 + (y1 - y0) * (x - x0) / (x1 - x0)


def are_near(spots, others):
    return len(spots) == len(others) and all(math.dist(*pair) < RULER for pair in zip(spots, others))


def gap_to_line(spot, line):
    gaps = []
    for (x0, y0), (x1, y1) in zip(line, line[1:]):
        run, rise = x1 - x0, y1 - y0
        part = ((spot[0] - x0) * run + (spot[1] - y0) * rise) / (run * run + rise * rise or 1)
        part = min(max(part, 0), 1)
        gaps.append(math.dist(spot, (x0 + part * run, y0 + part * rise)))
    return min(gaps)


def gap_between(one, other):
    """How near two lines come to each other."""
    def side(a, b, spot):
        return (b[0] - a[0]) * (spot[1] - a[1]) - (b[1] - a[1]) * (spot[0] - a[0])

    for a, b in zip(one, one[1:]):
        for c, d in zip(other, other[1:]):
            if side(a, b, c) * side(a, b, d) < 0 and side(c, d, a) * side(c, d, b) < 0:
                return 0
    return min([gap_to_line(spot, other) for spot in one] + [gap_to_line(spot, one) for spot in other])


def first_part(line, length):
    """The start of a line, as far as this length."""
    part = [line[0]]
    for one, other in zip(line, line[1:]):
        step = math.dist(one, other)
        if step > length:
            return part + [tuple(between(length, 0, a, step, b) for a, b in zip(one, other))]
        part.append(other)
        length -= step
    return part
