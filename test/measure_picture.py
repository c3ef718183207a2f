#!/usr/bin/env python3
"""Checks the brief's rules on the SVG itself, as a student with a ruler would.

It makes up tables, runs the built program, and measures the lines against the scale that's printed
beside them. It shares no code with the program.
"""
import copy
import math
import os
import random
import re
import subprocess
import xml.etree.ElementTree as xml
from bisect import bisect
from collections import Counter, namedtuple
from fractions import Fraction
from functools import cache

Table = namedtuple("Table", "columns reference rows")  # rows maps a key to its cells.
Writing = namedtuple("Writing", "words x y degrees size anchor")  # x and y are on the baseline.

RULER = 0.03  # Pixels. Coordinates are written to 0.01, and a reading combines several.
DIGIT_WIDTH, CAPITAL_WIDTH, DIGIT_HEIGHT = 0.56, 0.74, 0.72  # In Helvetica, as parts of the font's size.
BOLD_WIDTHS = dict(zip(" ABCDEFGHIJKLMNOPQRSTUVWXYZ", [  # In thousandths of it.
    278, 722, 722, 722, 722, 667, 611, 778, 722, 278, 556, 722, 611, 833,
    722, 778, 667, 778, 722, 667, 611, 722, 667, 944, 667, 667, 611,
]))

kinds = Counter()  # How many of the measured panels have each kind of curve or flag.


def between(x, x0, y0, x1, y1):
    return y0 + (y1 - y0) * (x - x0) / (x1 - x0)


def are_near(spots, others):
    return len(spots) == len(others) and all(math.dist(*pair) < RULER for pair in zip(spots, others))


def gap_to_line(spot, line):
    gaps = []
    for (x0, y0), (x1, y1) in zip(line, line[1:]):
        run, rise = x1 - x0, y1 - y0
        part = ((spot[0] - x0) * run + (spot[1] - y0) * rise) / (run * run + rise * rise or 1)
        part = min(max(part, 0), 1)
        gaps.append(math.dist(spot, (x0 + part * run, y0 + part * rise)))
    return min(gaps)


def gap_between(one, other):
    """How near two lines come to each other."""
    def side(a, b, spot):
        return (b[0] - a[0]) * (spot[1] - a[1]) - (b[1] - a[1]) * (spot[0] - a[0])

    for a, b in zip(one, one[1:]):
        for c, d in zip(other, other[1:]):
            if side(a, b, c) * side(a, b, d) < 0 and side(c, d, a) * side(c, d, b) < 0:
                return 0
    return min([gap_to_line(spot, other) for spot in one] + [gap_to_line(spot, one) for spot in other])


def first_part(line, length):
    """The start of a line, as far as this length."""
    part = [line[0]]
    for one, other in zip(line, line[1:]):
        step = math.dist(one, other)
        if step > length:
            return part + [tuple(between(length, 0, a, step, b) for a, b in zip(one, other))]
        part.append(other)
        length -= step
    return part


def estimated_width(writing):
    return writing.size * sum(CAPITAL_WIDTH if c.isupper() else DIGIT_WIDTH for c in writing.words)


def midline(label):
    """The line through the middle of a label's letters."""
    sin, cos = math.sin(math.radians(label.degrees)), math.cos(math.radians(label.degrees))
    reach, up = estimated_width(label) / 2, label.size * DIGIT_HEIGHT / 2
    return [(label.x + along * cos + up * sin, label.y + along * sin - up * cos) for along in (-reach, reach)]


def outline(writing):
    """The line around a piece of text's letters."""
    sin, cos = math.sin(math.radians(writing.degrees)), math.cos(math.radians(writing.degrees))
    width, height = estimated_width(writing), writing.size * DIGIT_HEIGHT
    start = {"start": 0, "middle": -width / 2, "end": -width}[writing.anchor]
    corners = [(start, 0), (start + width, 0), (start + width, height), (start, height), (start, 0)]
    return [(writing.x + along * cos + up * sin, writing.y + along * sin - up * cos) for along, up in corners]


def read_family(family, key, column):
    """Reads between the curves of a family. Gives None where there's nothing to read."""
    if key in family:
        return family[key][column]
    below = max((k for k in family if k < key), default=None)
    above = min((k for k in family if k > key), default=None)
    if None in (below, above) or None in (family[below][column], family[above][column]):
        return None
    return between(key, below, family[below][column], above, family[above][column])


def follow(family, table, key, setting):
    """Follows a family from the reference line to a setting. Gives None if it doesn't go there."""
    line = {at: [read_family(family, key, column)] for column, at in enumerate(table.columns)}
    return read_family(line, setting, 0)


def make_spans(rng, row_count, column_count, reference, chance):
    """Lists the columns in which each row has data. On each side of the reference, the rows that
    stop short come first or last, so that a column is blank only at its ends."""
    def reaches(most):
        top, bottom = [], []
        for reach in sorted(rng.randint(0, most) if rng.random() < chance else most for _ in range(row_count)):
            rng.choice([top, bottom]).append(reach)
        return top + bottom[::-1]

    sides = zip(reaches(reference), reaches(column_count - 1 - reference))
    return [range(reference - left, reference + right + 1) for left, right in sides]


def make_table(rng, keys, column_count, blank_chance, distance_at_reference):
    columns = sorted(rng.sample(range(-500, 500, 5), column_count), reverse=rng.random() < 0.5)
    reference = rng.randrange(column_count)
    slope, noise = rng.uniform(-3e-4, 3e-4), rng.choice([0, 5, 40])
    rows, highest = {}, [0] * column_count
    for key, span in zip(sorted(keys), make_spans(rng, len(keys), column_count, reference, blank_chance)):
        base = distance_at_reference(key)
        cells = [base * (1 + slope * (c - columns[reference])) + rng.uniform(0, noise) for c in columns]
        highest = [max(round(cell), before) for cell, before in zip(cells, highest)]
        highest[reference] = base
        rows[key] = [cell if c in span else None for c, cell in enumerate(highest)]
    return Table(columns, reference, rows)


def make_tables(rng, row_count, column_count):
    altitudes, blank_chance = rng.sample(range(0, 9000, 10), row_count), rng.choice([0, 0.1, 0.4])
    tables = [make_table(rng, altitudes, column_count, blank_chance, lambda key: round(800 * 1.0001**key))]
    for _ in range(rng.randint(1, 3)):
        distances = [300, 2800] + rng.sample(range(301, 2800), row_count)
        tables.append(make_table(rng, distances, column_count, blank_chance, lambda key: key))
    return tables


def make_cramped_table(rng):
    """Makes a table that's awkward to draw. It reaches both ends of the scale, its curves bend
    sharply and often stop short, and one column is right beside the reference."""
    setting = rng.randrange(-400, 400)
    columns = sorted({setting, setting + rng.choice([-4, -1, 1, 4]), *rng.sample(range(-500, 500), 3)})
    reference = columns.index(setting)
    factors = [rng.uniform(max(1 - abs(at - setting) / 100, 0.6), 1) for at in columns]
    keys, rows = [400, *sorted(rng.sample(range(420, 1000, 20), rng.randint(0, 6))), 1000], {}
    for key, span in zip(keys, make_spans(rng, len(keys), len(columns), reference, 0.3)):
        rows[key] = [round(400 + (key - 400) * f) if c in span else None for c, f in enumerate(factors)]
    return Table(columns, reference, rows)


def make_crowded_table(rng):
    """Makes a table whose curves are too close for a label between them, and mostly end early. Some
    run together, or bend sharply."""
    columns = sorted(rng.sample(range(0, 100, 2), rng.randint(3, 5)), reverse=rng.random() < 0.5)
    reference, gap, row_count = rng.randrange(len(columns)), rng.randint(21, 40), rng.randint(3, 8)
    shifts = [0 if at == columns[reference] else rng.randint(-1, 1) * rng.randint(0, 150) for at in columns]
    spreads = [1 if at == columns[reference] else rng.choice([1, 1, 0.5, 0.1]) for at in columns]
    rows = {}
    for row, span in enumerate(make_spans(rng, row_count, len(columns), reference, 0.7)):
        cells = [round(500 + shift + row * gap * spread) for shift, spread in zip(shifts, spreads)]
        rows[1000 * row] = [cell if c in span else None for c, cell in enumerate(cells)]
    return Table(columns, reference, rows)


def make_fine_tables(rng):
    """Makes tables of small, round distances, where a thousandth counts and a reading is often halfway.
    Every correction has data for all that can be carried in."""
    tables, grain = [], Fraction(1, rng.choice([10, 100, 1000]))
    for panel in range(rng.randint(1, 5)):
        columns = sorted(rng.sample(range(0, 42, 6), rng.randint(2, 4)), reverse=rng.random() < 0.5)
        reference, top = rng.randrange(len(columns)), int(Fraction("1.2") / grain)
        starts = [grain * count for count in [0, *sorted(rng.sample(range(1, top), rng.randint(0, 4))), top]]
        factors = [1 if at == columns[reference] else Fraction(rng.randint(5, 10), 10) for at in columns]
        keys = starts if panel else [0, *sorted(rng.sample(range(300, 3000, 300), len(starts) - 2)), 3000]
        rows = {key: [grain * round(start * f / grain) for f in factors] for key, start in zip(keys, starts)}
        tables.append(Table(columns, reference, rows))
    return tables


def as_typed(word):
    return "-" if word is None else f"{float(word):.3f}" if isinstance(word, Fraction) else word


def run_program(tables, tolerance, example, *options, title="T", curves="Altitude", more=()):
    lines = [["title", title], ["scale Roll (ft)"], ["curves", curves, "(ft)"]]
    lines += [["tolerance", tolerance], ["example", *example], *more]
    for table in tables:
        lines += [["panel P"], ["reference", table.columns[table.reference]], ["columns", *table.columns]]
        lines += [[key, *cells] for key, cells in table.rows.items()]
    with open("made-up.chart", "w") as file:
        for line in lines:
            print(*map(as_typed, line), file=file)
    return subprocess.run([os.environ["PROGRAM"], "made-up.chart", *options], capture_output=True, text=True)


class Picture:
    def __init__(self, svg):
        self.elements = list(xml.fromstring(svg))
        self.edges = [(float(e.get("x")), float(e.get("x")) + float(e.get("width"))) for e in self.all("frame")]
        heights = [line[0][1] for line in self.lines("grid") if line[0][1] == line[1][1]]
        numbers = [e.text for e in self.all("number") if e.get("text-anchor") == "end"]
        self.scale = (self.number(numbers[0]), heights[0], self.number(numbers[-1]), heights[-1])

    @staticmethod
    def number(text):
        return float(text.replace(",", ""))

    @staticmethod
    def points(element):
        return [tuple(map(float, point.split(","))) for point in element.get("points").split()]

    @cache
    def all(self, name):
        return [e for e in self.elements if e.get("class") == name]

    @cache
    def lines(self, name):
        return [self.points(e) for e in self.all(name)]

    def circles(self, name):
        return [(float(e.get("cx")), float(e.get("cy"))) for e in self.all(name)]

    def tags(self):
        return [float(e.get("y")) + float(e.get("height")) / 2 for e in self.all("pencil") if e.get("height")]

    def style(self, name):
        [sheet] = [e.text for e in self.elements if e.tag.endswith("style")]
        return dict(re.findall(r"([\w-]+): ([^; ]+)", re.search(rf"\.{name} {{(.*)}}", sheet)[1]))

    @cache
    def writings(self, name):
        found = []
        for e in self.all(name):
            if e.tag.endswith("text"):
                x, y, degrees, *_ = *map(float, re.findall(r"[-\d.]+", e.get("transform"))), 0
                found.append(Writing(e.text, x, y, degrees, float(e.get("font-size")), e.get("text-anchor")))
        return found

    def y(self, distance):
        return between(distance, *self.scale)

    def x(self, panel, table, setting):
        left, right = self.edges[panel]
        return between(setting, table.columns[0], left, table.columns[-1], right)

    def is_flagged(self, panel):
        return any(float(e.get("x")) == self.edges[panel][0] for e in self.all("flagged"))

    def labeled_curves(self, panel):
        """Pairs each of a panel's curves with the label that was written for it."""
        panels, current = [], -1
        for element in self.elements:
            current += element.get("class") == "frame"
            if element.get("class") == "guide":
                panels.append(current)
        labels = self.writings("label")
        assert len(labels) == len(panels), "there isn't one label for each curve"
        return [(line, label) for at, line, label in zip(panels, self.lines("guide"), labels) if at == panel]

    def guides(self, panel, table):
        """Maps the number on each of a panel's curves to its height in each column."""
        xs, found = [self.x(panel, table, setting) for setting in table.columns], {}
        for line, label in self.labeled_curves(panel):
            key = self.number(label.words.split()[-2])
            found[key] = [None] * len(xs)
            for x, y in line:
                [column] = [c for c in range(len(xs)) if abs(xs[c] - x) < RULER]
                found[key][column] = y
        return found


def check_scales(picture):
    """Checks that the numbers on both sides are level with the lines that they name."""
    left, right = picture.edges[0][0], picture.edges[-1][1]
    rules = [line for line in picture.lines("grid") if line[0][1] == line[1][1]]
    assert all(start < left and right < end for (start, _), (end, _) in rules), "a rule stops short"
    heights = [line[0][1] for line in rules]
    tags = picture.tags()
    uncovered = [y for y in heights if all(abs(y - tag) > 20 + RULER for tag in tags)]
    for anchor, edge, outward, wanted in [("end", left, -1, heights), ("start", right, 1, uncovered)]:
        named = []
        for number in picture.writings("number"):
            if number.anchor == anchor:
                [y] = [y for y in heights if abs(y - picture.y(picture.number(number.words))) < RULER]
                assert abs(number.y - number.size * DIGIT_HEIGHT / 2 - y) < 2, "a number is off its rule"
                assert 0 < (number.x - edge) * outward < 12, "a number is away from its scale"
                assert all(abs(y - tag) > 15 for tag in tags) or anchor == "end", "the tag hides a number"
                named.append(y)
        assert set(wanted) <= set(named), "a rule has no number"


def check_axis(picture, panel, table):
    """Checks that each number under a panel is at the tick for that setting."""
    (left, right), bottom = picture.edges[panel], picture.scale[1]
    numbers = [n for n in picture.writings("number") if n.anchor == "middle" and left < n.x < right]
    ticks = [line[0][0] for line in picture.lines("grid") if line[0][0] == line[1][0]]
    named = []
    for number in numbers:
        x = picture.x(panel, table, picture.number(number.words))
        assert any(abs(tick - x) < RULER for tick in ticks), "a number has no tick"
        assert 5 < number.y - bottom < 25, "a number is away from its axis"

        # One at an edge moves just far enough to stay under its own panel.
        margin = len(number.words) * number.size * DIGIT_WIDTH / 2 + 3
        assert abs(number.x - min(max(x, left + margin), right - margin)) < 0.1, "a number is off its tick"
        named.append(x)

    assert len(named) >= 2, "an axis needs two numbers to be read"
    for tick in ticks:
        assert not left < tick < right or any(abs(tick - x) < RULER for x in named), "a tick has no number"
    x = picture.x(panel, table, table.columns[table.reference])
    assert all(abs(spot[0] - x) < RULER for spot in picture.lines("reference")[panel]), "wrong reference"


def check_labels(picture, panel, is_cramped):
    """Checks that each label is beside its own curve, and nearer to it than to any other."""
    curves = picture.labeled_curves(panel)
    for own, (line, label) in enumerate(curves):
        assert label.anchor == "middle" and abs(label.degrees) <= 90, "a label is upside down or off center"
        gap = gap_between(midline(label), line)
        assert gap < 9.1, "a label is away from its curve"
        length, width = sum(map(math.dist, line, line[1:])), math.dist(*midline(label))
        if any(max(map(math.dist, midline(label), other)) < 0.1 for other in picture.lines("break")):
            assert width < length / 2 + 0.1, "a break hides most of its curve"
        else:
            assert gap > label.size * DIGIT_HEIGHT / 2 - 0.1, "a label is written over its curve"

        # A short curve may be hemmed in by a steep one, with no place that's nearer to its own.
        if is_cramped and length < width:
            continue
        others = [other for at, (other, _) in enumerate(curves) if at != own]
        assert all(gap_between(midline(label), other) > gap for other in others), "a label names another curve"


def check_words(picture):
    """Checks that no piece of text is written over another."""
    classes = {e.get("class") for e in picture.elements}
    boxes = sorted((outline(writing) for name in classes for writing in picture.writings(name)), key=min)
    extents = [(min(xs), max(xs), min(ys), max(ys)) for xs, ys in (zip(*box) for box in boxes)]
    for at, (_, right, top, bottom) in enumerate(extents):
        for other in range(at + 1, len(boxes)):
            other_left, _, other_top, other_bottom = extents[other]
            if other_left > right:
                break
            if other_top <= bottom and top <= other_bottom:
                assert gap_between(boxes[at], boxes[other]) > 0, "words are written over each other"


def check_page(picture):
    """Checks that no level text is cut off at the page's sides, even in bold capitals."""
    page_width = float(picture.all("paper")[0].get("width"))
    for name in {e.get("class") for e in picture.elements}:
        for writing in picture.writings(name):
            width = writing.size * sum(BOLD_WIDTHS.get(c, 1000 * DIGIT_WIDTH) for c in writing.words) / 1000
            left = writing.x - {"start": 0, "middle": width / 2, "end": width}[writing.anchor]
            assert writing.degrees != 0 or 0 < left < page_width - width, "words run off the page"


def check_breaks(picture):
    """Checks that a curve is only rubbed out where a label is written over it, and that no break or
    its letters hide the first or last 5 pixels of any curve in the panel."""
    cap, halo = (float(picture.style(name)["stroke-width"]) / 2 for name in ("break", "label"))
    break_count = 0
    for panel in range(len(picture.edges)):
        curves = picture.labeled_curves(panel)
        ends = [first_part(way, 5) for line, _ in curves for way in (line, line[::-1])]
        for _, label in curves:
            for line in picture.lines("break"):
                if max(map(math.dist, line, midline(label))) < 0.1:
                    break_count += 1
                    for end in ends:
                        assert gap_between(line, end) >= cap, "a break hides the end of a curve"
                        assert gap_between(outline(label), end) > halo - RULER, "letters hide the end of a curve"
    assert break_count == len(picture.lines("break")), "a break has no label"


def check_ink(picture):
    """Checks that the lines can be seen, even a curve that never leaves the reference line."""
    paper = picture.style("paper")["fill"]
    for name in ["grid", "reference", "guide", "example", "riser", "miss"]:
        style = picture.style(name)
        assert style["stroke"] not in ("none", paper) and float(style["stroke-width"]) > 0.5, f"no {name} shows"
    assert picture.style("dot")["fill"] not in ("none", paper)
    hidden = float(picture.style("reference")["stroke-width"]) / 2
    dots, may_have_dots = set(picture.circles("dot")), set()
    for panel, [(reference_x, _), _] in enumerate(picture.lines("reference")):
        for line, _ in picture.labeled_curves(panel):
            reach = max(abs(x - reference_x) for x, _ in line)
            assert reach > hidden + 1 or set(line) <= dots, "the reference line hides a curve"
            if reach < hidden + 2:
                may_have_dots |= set(line)
    assert dots <= may_have_dots, "a dot stands for no hidden curve"
    assert all(float(dot.get("r")) > hidden + 1 for dot in picture.all("dot")), "a dot is hidden"


def check_guides(picture, panel, table, tolerance):
    guides = picture.guides(panel, table)
    kinds["a short first curve"] += None in guides[min(guides)]
    kinds["a short last curve"] += None in guides[max(guides)]
    kinds["a short curve between others"] += any(None in guides[key] for key in sorted(guides)[1:-1])
    for key, heights in guides.items():
        for column, height in enumerate(heights):
            if height is not None:
                supplied = read_family(table.rows, key, column)
                assert supplied is not None, "a curve extends beyond the data"
                assert abs(picture.y(supplied) - height) < RULER, "a curve is off the shared scale"

    worst = 0
    for key, cells in table.rows.items():
        for column, cell in enumerate(cells):
            if cell is not None:
                reading = read_family(guides, key, column)
                worst = max(worst, float("inf") if reading is None else abs(reading - picture.y(cell)))
    allowed = picture.y(0) - picture.y(tolerance)
    if picture.is_flagged(panel):
        assert worst > allowed - RULER, "a good panel is flagged"
        kinds["a flag for a point that's out of reach"] += worst == math.inf
        kinds["a flag for a reading that's off"] += worst < math.inf
    else:
        assert worst < allowed + RULER, "a bad panel isn't flagged"


def exact_guides(picture, panel, table):
    """Gives the curves that are drawn, with the tables' distances in place of measured heights."""
    columns = range(len(table.columns))
    return {key: [read_family(table.rows, key, c) for c in columns] for key in picture.guides(panel, table)}


def find_misses(guides, table, tolerance):
    """Lists the tabulated points that can't be read well enough, each as its key and column."""
    misses = []
    for key, cells in table.rows.items():
        for column, cell in enumerate(cells):
            reading = read_family(guides, key, column)
            if cell is not None and (reading is None or round(abs(reading - cell), 3) > tolerance):
                misses.append((key, column))
    return misses


def check_spacing(picture, panel, table, tolerance):
    """Checks that curves are 1/50 of the scale apart, and that only this keeps one from a missed row."""
    guides = exact_guides(picture, panel, table)
    assert (min(guides), max(guides)) == (min(table.rows), max(table.rows)), "an end row isn't drawn"
    low, _, high, _ = picture.scale
    least_gap = (high - low) / 50
    starts = [round(cells[table.reference], 3) for cells in guides.values()]
    gaps = [round(upper - lower, 3) for lower, upper in zip(starts, starts[1:])]
    assert len(guides) == 2 or all(gap >= least_gap for gap in gaps), "two curves are too close"
    for key, _ in find_misses(guides, table, tolerance):
        room = min(abs(table.rows[key][table.reference] - start) for start in starts)
        assert room < least_gap, "a missed row has room for a curve"


def check_rings(picture, tables, tolerance):
    missed = [
        (picture.x(panel, table, table.columns[column]), picture.y(table.rows[key][column]))
        for panel, table in enumerate(tables)
        for key, column in find_misses(exact_guides(picture, panel, table), table, tolerance)
    ]
    assert are_near(picture.circles("miss"), missed), "the rings aren't on just the missed points"


def check_example(picture, panel, table, key, setting):
    """Traces one panel from its drawn curves, and returns the distance to carry on."""
    guides, lines = picture.guides(panel, table), picture.lines("example")
    xs = [picture.x(panel, table, column) for column in table.columns]
    start, stop = xs[table.reference], picture.x(panel, table, setting)
    pencil = {x: [read_family(guides, key, column)] for column, x in enumerate(xs)}
    passed = sorted((x for x in xs if min(start, stop) < x < max(start, stop)), reverse=stop < start)
    expected = [(x, read_family(pencil, x, 0)) for x in [start, *passed, stop]]
    left, right = picture.edges[panel]
    expected.append((right, expected[-1][1]))
    if panel > 0:
        assert lines[panel - 1][-1] == lines[panel][0], "the line jumps between panels"
        expected.insert(0, (left, expected[0][1]))
    expected = [spot for at, spot in enumerate(expected) if at == 0 or spot != expected[at - 1]]
    if len(expected) == 1:
        expected *= 2  # That's how SVG draws a dot.

    assert len(expected) == len(lines[panel]), "the line has the wrong number of bends"
    for (x, y), (drawn_x, drawn_y) in zip(expected, lines[panel]):
        assert abs(x - drawn_x) < RULER and abs(y - drawn_y) < RULER, "the line strays from the curves"
    low, bottom, high, top = picture.scale
    turns = [(start, read_family(pencil, start, 0)), (stop, expected[-1][1])]
    assert are_near(picture.circles("turn")[2 * panel:][:2], turns), "a turn is marked in the wrong place"
    assert are_near(picture.lines("riser")[panel], [(stop, bottom), turns[1]]), "the riser misses the setting"
    return between(lines[panel][-1][1], bottom, low, top, high)


def work_example(picture, tables, key, settings):
    """Lists the distance that leaves each panel. Gives None if the data or the curves run out."""
    readings = []
    for panel, (table, setting) in enumerate(zip(tables, settings)):
        reading = follow(exact_guides(picture, panel, table), table, key, setting)
        if reading is None or follow(table.rows, table, key, setting) is None:
            return None
        key = round(reading, 3)
        readings.append(key)
    return readings


def check_captions(picture, key, settings, readings):
    """Checks what's written about the example, under each panel and on the answer's tag."""
    def says(writing, pattern, distance):
        return abs(picture.number(re.fullmatch(pattern, writing.words)[1]) - distance) < 0.51

    captions = picture.writings("pencil") + picture.writings("pencil strong")
    for panel, (left, right) in enumerate(picture.edges):
        start, along, found = sorted((c for c in captions if left < c.x < right), key=lambda c: c.y)
        entry = "Go across to the reference line" if panel else f"Start at Altitude {key:,} ft"
        assert (start.words, along.words) == (f"{panel + 1}. {entry}.", f"Follow the curves to {settings[panel]}.")
        pattern = r"Carry (.*) ft across\." if panel + 1 < len(readings) else "Roll: (.*) ft"
        assert says(found, pattern, readings[panel]), "a caption has the wrong distance"

    [answer], [tag] = picture.writings("paper strong"), picture.tags()
    assert says(answer, "(.*) ft", readings[-1]), "the tag has the wrong distance"
    assert abs(tag - picture.y(readings[-1])) < RULER, "the tag isn't where the line ends"
    assert abs(answer.y - answer.size * DIGIT_HEIGHT / 2 - tag) < 2 and answer.x > picture.edges[-1][1]


def check_panels(run, tables, tolerance, is_cramped=False):
    """Checks all that a student needs, which has to be right with or without the example."""
    assert run.stdout, run.stderr
    picture = Picture(run.stdout)
    assert run.returncode == (1 if picture.all("flagged") else 0)
    check_scales(picture)
    check_words(picture)
    check_page(picture)
    check_breaks(picture)
    check_ink(picture)
    check_rings(picture, tables, tolerance)
    for panel, table in enumerate(tables):
        check_axis(picture, panel, table)
        check_labels(picture, panel, is_cramped)
        check_guides(picture, panel, table, tolerance)
        check_spacing(picture, panel, table, tolerance)
    return picture


def check_blank(blank, worked):
    """Checks that --blank leaves out the example, and nothing else."""
    def without(picture, classes):
        return [(e.attrib, e.text) for e in picture.elements if e.get("class") not in classes]

    # Labels and the scale's numbers make way for the example. Both pictures' are measured above.
    movable = ["label", "break", "number"]
    example = ["example", "riser", "turn", "pencil", "pencil strong", "paper strong"]
    assert without(blank, movable) == without(worked, movable + example), "--blank changes the chart"
    assert [e.text for e in blank.all("label")] == [e.text for e in worked.all("label")]


def check_chart(seed, row_count, column_count):
    """Returns the program's exit code."""
    print("seed", seed)
    rng = random.Random(seed)
    tables, tolerance = make_tables(rng, row_count, column_count), rng.choice([1, 5, 25])

    # Blanks put some examples beyond the data. One at every reference line is always inside it.
    key = rng.randint(min(tables[0].rows), max(tables[0].rows))
    settings = asked = [rng.randint(min(table.columns), max(table.columns)) for table in tables]
    run = run_program(tables, tolerance, [key, *settings])
    first_code = run.returncode
    if "the example can't be traced" in run.stderr:
        settings = [table.columns[table.reference] for table in tables]
        run = run_program(tables, tolerance, [key, *settings])

    picture = check_panels(run, tables, tolerance)
    blank = check_panels(run_program(tables, tolerance, [key, *settings], "--blank"), tables, tolerance)
    check_blank(blank, picture)
    assert (first_code == 2) == (work_example(picture, tables, key, asked) is None), "wrongly refused or traced"
    check_captions(picture, key, settings, work_example(picture, tables, key, settings))
    for panel, table in enumerate(tables):
        key = check_example(picture, panel, table, key, settings[panel])
    return first_code


def check_cramped_chart(seed):
    print("cramped seed", seed)
    rng = random.Random(seed)
    tables = [make_cramped_table(rng) for _ in range(rng.randint(1, 4))]
    example = [rng.randint(400, 1000), *(table.columns[table.reference] for table in tables)]
    options = rng.choice([[], ["--blank"]])
    curves = rng.choice(["Altitude", "Altitude of the runway", "Altitude " + "of the runway " * 4 + "in use"])
    title = " ".join(rng.choices(["TAKEOFF", "GROUND", "MAXIMUM", "POWER", "roll"], k=rng.randint(1, 20)))
    run = run_program(tables, 5, example, *options, title=title, curves=curves)
    picture = check_panels(run, tables, 5, is_cramped=True)
    left, right = picture.edges[0]
    writings = picture.writings("label") + picture.writings("quiet")
    assert any(curves in w.words and left < w.x < right for w in writings), "the curves have no name"


def check_crowded_chart(seed):
    """Returns how many breaks there are."""
    print("crowded seed", seed)
    rng = random.Random(seed)
    tables = [make_crowded_table(rng), Table([0, 20], 0, {200: [200, 200], 1200: [1200, 960]})]
    example = [0, *(table.columns[table.reference] for table in tables)]
    picture = Picture(run_program(tables, 10, example, *rng.choice([[], ["--blank"]])).stdout)
    check_breaks(picture)
    return len(picture.lines("break"))


def check_notes(seed):
    """Checks that all of each note can be read, and returns how many lines were added and shrunk."""
    print("notes seed", seed)
    rng = random.Random(seed)
    tables = make_tables(rng, 3, 3)
    example = [min(tables[0].rows), *(table.columns[table.reference] for table in tables)]
    words, weights = ["a", "dry", "runway,", "RPM", "10°", "<&>", "x" * 130, "y" * 150, "z" * 400], [50] * 6 + [1] * 3
    notes = [rng.choices(words, weights, k=rng.choice([1, 25, 35, 150])) for _ in range(rng.randint(1, 3))]

    def page_with(notes):
        more = [["question", *example], *(["note", *note] for note in notes)]
        return run_program(tables, 25, example, more=more).stdout

    page = page_with(notes)
    picture = Picture(page)
    check_words(picture)
    check_page(picture)
    room, lines = picture.edges[-1][1] - picture.edges[0][0], [w for w in picture.writings("quiet") if w.anchor == "start"]
    assert lines[-1].y + 30 < picture.scale[3], "a note is over the chart"

    def fits(words):
        return estimated_width(lines[0]._replace(words=" ".join(words), size=13)) <= room

    unread = iter(lines)
    for rest in notes:
        while rest:
            line = next(unread)
            shown = line.words.split()
            assert shown == rest[:len(shown)], "a note has the wrong words"
            assert (line.size == 13) if fits(shown) else (len(shown) == 1), "a note is shrunk"
            assert shown == rest or not fits(rest[:len(shown) + 1]), "a note is broken too soon"
            rest = rest[len(shown):]
    assert next(unread, None) is None, "there's a line too many"
    assert page == page_with([line.words] for line in lines), "the page doesn't make room for each line"
    return Counter(added=len(lines) - len(notes), shrunk=sum(line.size < 13 for line in lines))


def check_worksheet(page, plain, headings, rows):
    """Checks that the table is below an unchanged chart, and that each value is alone in its own cell."""
    chart = [(e.attrib, e.text) for e in page.elements[:-1] if e.get("class") != "paper"]
    assert chart == [(e.attrib, e.text) for e in plain.elements if e.get("class") != "paper"], "the chart changed"
    sheet = copy.copy(page)
    sheet.elements = [page.all("paper")[0], *page.elements[-1]]
    check_words(sheet)
    check_page(sheet)
    xs = sorted(x for (x, _), (other, _) in sheet.lines("rule") if x == other)
    ys = sorted(y for (_, y), (_, other) in sheet.lines("rule") if y == other)
    chart_end, page_end = (float(picture.all("paper")[0].get("height")) for picture in (plain, page))
    assert (xs[0], xs[-1]) == (page.edges[0][0], page.edges[-1][1]) and ys[-1] < page_end, "the table is off the page"
    assert xs[-2] - xs[-3] > 90 and xs[-1] - xs[-2] > 90 and ys[2] - ys[1] > 30, "there's no room to write"

    cells = [[""] * (len(xs) - 1) for _ in ys[1:]]
    for writing in sheet.writings("strong") + sheet.writings("quiet") + sheet.writings("cell"):
        assert all(y > chart_end for _, y in outline(writing)), "words are over the chart"
        [(column, row)] = {(bisect(xs, x) - 1, bisect(ys, y) - 1) for x, y in outline(writing) if y > ys[0]} or [(0, -1)]
        if row >= 0:
            cells[row][column] += writing.words
    assert cells == [headings, *rows], "the table has the wrong words"


def work_range(guides, tables, key, settings, slip):
    """Gives the least and the greatest answer of a careful student, or None, and whether one can run off."""
    low, high, can_run_off = key, key, False
    for family, table, setting in zip(guides, tables, settings):
        reaching = [at for at in family if follow(family, table, at, setting) is not None]
        if not reaching or high < min(reaching) or low > max(reaching):
            return None, True
        can_run_off |= low < min(reaching) or high > max(reaching)
        low = max(follow(family, table, max(low, min(reaching)), setting) - slip, 0)
        high = follow(family, table, min(high, max(reaching)), setting) + slip
    return (low, high), can_run_off


def distances_in(words):
    return [Fraction(number.replace(",", "")) for number in re.findall(r"(\d[\d,.]*) ft", words)]


def check_answer(line, ends, can_run_off, by_tables, runway, step=1):
    """Checks what a line of the key accepts, and its verdict, and returns which kind of line it is."""
    _, accept, given, *verdict = line.split("; ")
    written = distances_in(accept)
    assert accept.endswith("off the chart") == can_run_off and bool(written) == bool(ends), "the wrong kind of answer"
    words = "can't tell"
    if ends:
        # The program carries thousandths, and this doesn't round.
        assert all(-0.01 < extra < step + 0.01 for extra in (ends[0] - written[0], written[1] - ends[1])), "the wrong range"
        assert all(end % step == 0 for end in written), "the range isn't rounded"
        if runway is not None and written[0] > runway:
            words = "too short"
        elif runway is not None and written[1] <= runway and not can_run_off:
            if by_tables and max(by_tables + distances_in(given)) <= runway:
                words = "long enough"
    assert verdict == ([] if runway is None else [f"runway {runway:,} ft: {words}"]), "the wrong verdict"
    return bool(ends), can_run_off, words


def check_questions(seed):
    """Checks the table of questions, and the key against the curves that are drawn."""
    print("questions seed", seed)
    rng = random.Random(seed)
    tables, slip = make_tables(rng, 2 + seed % 11, 2 + seed % 5), rng.choice([0, 10, 80, 400])
    example = [min(tables[0].rows), *(table.columns[table.reference] for table in tables)]
    more, questions, rows = [["slip", slip]], [], []
    for number in range(1, 21):
        key, runway = rng.randint(0, 9000), None if number % 5 == 0 else rng.randint(0, 3000)
        settings = [rng.randint(min(table.columns), max(table.columns)) for table in tables]
        more.append(["question", key, *settings, *([] if runway is None else ["runway", runway])])
        questions.append((key, settings, runway))
        ending = ["–", "", "–"] if runway is None else [f"{runway:,}", "", ""]
        rows.append([f"{value:,}" for value in [number, key, *settings]] + ending)

    curves, options = "Altitude" + " of the runway" * rng.choice([0, 6]), rng.choice([[], ["--blank"]])
    plain = run_program(tables, 25, example, *options, curves=curves)
    page = run_program(tables, 25, example, *options, curves=curves, more=more)
    answers = run_program(tables, 25, example, "--key", curves=curves, more=more)
    assert len({(run.returncode, run.stderr) for run in (plain, page, answers)}) == 1, "the summary changed"
    picture = Picture(page.stdout)
    headings = ["No.", f"{curves} (ft)", *["P"] * len(tables), "Runway (ft)", "Roll (ft)", "Runway long enough?"]
    check_worksheet(picture, Picture(plain.stdout), headings, rows)

    guides = [exact_guides(picture, panel, table) for panel, table in enumerate(tables)]
    return [
        check_answer(line, *work_range(guides, tables, key, settings, slip), work_tables(tables, key, settings), runway)
        for line, (key, settings, runway) in zip(answers.stdout.splitlines(), questions, strict=True)
    ]


def check_nearest(words, distances, step):
    for written, distance in zip(distances_in(words), distances, strict=True):
        assert written % step == 0 and -step < 2 * (written - distance) <= step, f"wrongly rounded: {words}"


def work_readings(families, tables, key, settings):
    """Lists the distance that leaves each panel, as far as these curves go."""
    readings = []
    for family, table, setting in zip(families, tables, settings):
        key = follow(family, table, key, setting)
        if key is None:
            break
        readings.append(key)
    return readings


def work_tables(tables, key, settings):
    """Lists the tables' exact answer, if they have one."""
    readings = work_readings([table.rows for table in tables], tables, Fraction(key), map(Fraction, settings))
    return readings[len(tables) - 1:]


def check_readings(page, answers, tables, example, questions, step):
    """Checks each written reading against exact fractions, and lists those. The key's range has to hold
    the last one on its line."""
    picture, guides = Picture(page.stdout), []
    for panel, table in enumerate(tables):
        drawn = [Fraction(str(key)) for key in picture.guides(panel, table)]
        guides.append({key: [read_family(table.rows, key, c) for c in range(len(table.columns))] for key in drawn})

    def worked(key, settings):
        return work_readings(guides, tables, key, map(Fraction, settings)), work_tables(tables, key, settings)

    readings, by_tables = worked(example[0], example[1:])
    written = picture.writings("pencil strong") + picture.writings("paper strong")
    check_nearest(" ".join(writing.words for writing in written), readings + readings[-1:], step)
    check_nearest(page.stderr.splitlines()[-1], readings + by_tables, step)
    found = []
    for line, (key, settings, _) in zip(answers.stdout.splitlines(), questions, strict=True):
        (working, accept, given, *_), (readings, by_tables) = line.split("; "), worked(key, settings)
        check_nearest(working, readings, step)
        check_nearest(given, by_tables, step)
        if len(readings) == len(tables):
            least, greatest = distances_in(accept)
            assert least <= distances_in(working)[-1] <= greatest, "the range leaves out its own reading"
        found += readings
    return found


def check_fine_chart(seed):
    """Returns how many readings are just halfway, and how many are within half a thousandth of that."""
    print("fine seed", seed)
    rng = random.Random(seed)
    tables, typed = make_fine_tables(rng), rng.choice([None, "0.001", "0.002", "0.003", "0.01"])
    asked = [
        (rng.randrange(0, 3001, 50), [rng.randint(min(t.columns), max(t.columns)) for t in tables], None)
        for _ in range(40)
    ]
    example, step = [asked[0][0], *asked[0][1]], Fraction(typed or "0.001")
    more = [["slip", rng.choice([0, 0, 0.001])], *(["question", key, *settings] for key, settings, _ in asked)]
    more += [["round", typed]] if typed else []
    page, answers = (run_program(tables, 0.02, example, *options, more=more) for options in ([], ["--key"]))
    gaps = [abs(reading % step - step / 2) for reading in check_readings(page, answers, tables, example, asked, step)]
    return Counter(halfway=gaps.count(0), nearly=sum(0 < gap < Fraction("0.0005") for gap in gaps))


def check_rounding(seed):
    """Checks that a step rounds each distance that's worked out, and changes nothing else."""
    print("rounding seed", seed)
    rng = random.Random(seed)
    tables, slip = make_tables(rng, 2 + seed % 11, 2 + seed % 5), rng.choice([0, 10, 80, 400])
    typed = rng.choice(["0.003", "0.5", "2.5", "7", "10", "25", "100", "5000"])
    step, altitudes = Fraction(typed), tables[0].rows
    example = [rng.randint(min(altitudes), max(altitudes)), *(table.columns[table.reference] for table in tables)]
    questions = [
        (rng.randint(0, 9000), [rng.randint(min(t.columns), max(t.columns)) for t in tables], rng.randint(0, 3000))
        for _ in range(20)
    ]
    more = [["slip", slip], *(["question", key, *settings, "runway", runway] for key, settings, runway in questions)]
    plain = run_program(tables, 25, example, more=more)
    page = run_program(tables, 25, example, more=[*more, ["round", typed]])
    answers = run_program(tables, 25, example, "--key", more=[*more, ["round", typed]])

    def unworked(run):
        lines = [line for line in run.stdout.splitlines() if not re.search("'(pencil|paper) strong'|>Write the", line)]
        return run.returncode, lines, run.stderr.splitlines()[:-1]

    assert unworked(page) == unworked(plain), "rounding changed the chart"
    picture = Picture(page.stdout)
    guides = [exact_guides(picture, panel, table) for panel, table in enumerate(tables)]
    check_readings(page, answers, tables, example, questions, step)
    for line, (key, settings, runway) in zip(answers.stdout.splitlines(), questions, strict=True):
        by_tables = work_tables(tables, key, settings)
        check_answer(line, *work_range(guides, tables, key, settings, slip), by_tables, runway, step)
    return page.returncode


assert sum(check_crowded_chart(seed) for seed in range(300)) >= 300, "too few breaks"

# In 1186 and 7788, one label's first choice is the only place for the next. In 558 and 2908, a
# label's first choice is a break that's over the end of another curve.
for seed in [*range(250), 1186, 7788, 558, 2908]:
    check_cramped_chart(seed)
codes = Counter(check_chart(seed, 1 + seed % 17, 2 + seed % 7) for seed in range(200))
assert codes[0] >= 50 and codes[1] >= 25 and codes[2] >= 25, f"too few charts of one kind: {codes}"
assert len(kinds) == 5 and min(kinds.values()) >= 10, f"too few panels of one kind: {kinds}"
check_chart(200, row_count=800, column_count=100)
answers = Counter(kind for seed in range(100) for kind in check_questions(seed))
assert len(answers) == 6 and min(answers.values()) >= 10, f"too few answers of one kind: {answers}"
codes = Counter(check_rounding(seed) for seed in range(100))
assert codes[0] >= 20 and codes[1] >= 20, f"too few rounded charts of one kind: {codes}"
readings = sum(map(check_fine_chart, range(150)), Counter())
assert min(readings["halfway"], readings["nearly"]) >= 200, f"too few readings of one kind: {readings}"
lines = sum(map(check_notes, range(60)), Counter())
assert min(lines["added"], lines["shrunk"]) >= 10, f"too few lines of one kind: {lines}"
