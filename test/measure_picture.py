#!/usr/bin/env python3
"""Checks the brief's rules on the SVG itself, as a student with a ruler would.

It runs the built program on made-up tables, and measures the lines against the scale that's printed
beside them.
"""
import math
import random
import re
from collections import Counter
from fractions import Fraction

from support.geometry import RULER, are_near, between, first_part, gap_between
from support.kinds import check_each, require_at_least
from support.made_up import Table, make_cramped_table, make_crowded_table, make_settings, make_tables, references
from support.model import exact_guides, find_misses, read_family, work_line
from support.program import run_program
from support.svg import DIGIT_HEIGHT, DIGIT_WIDTH, Picture, estimated_width, midline, outline
from support.words import check_page, check_words


def check_scales(picture):
    """Checks that the numbers on both sides are level with the lines that they name."""
    left, right = picture.edges[0][0], picture.edges[-1][1]
    rules = [line for line in picture.lines("grid") if line[0][1] == line[1][1]]
    assert all(start < left and right < end for (start, _), (end, _) in rules), "a rule stops short"
    heights = [line[0][1] for line in rules]
    tags = picture.tags()
    uncovered = [y for y in heights if all(abs(y - tag) > 20 + RULER for tag in tags)]
    for anchor, edge, outward, wanted in [("end", left, -1, heights), ("start", right, 1, uncovered)]:
        named = []
        for number in picture.writings("number"):
            if number.anchor == anchor:
                [y] = [y for y in heights if abs(y - picture.y(picture.number(number.words))) < RULER]
                assert abs(number.y - number.size * DIGIT_HEIGHT / 2 - y) < 2, "a number is off its rule"
                assert 0 < (number.x - edge) * outward < 12, "a number is away from its scale"
                assert all(abs(y - tag) > 15 for tag in tags) or anchor == "end", "the tag hides a number"
                named.append(y)
        assert set(wanted) <= set(named), "a rule has no number"


def check_axis(picture, panel, table):
    """Checks that each number under a panel is at the tick for that setting."""
    (left, right), bottom = picture.edges[panel], picture.scale[1]
    numbers = [n for n in picture.writings("number") if n.anchor == "middle" and left < n.x < right]
    ticks = [line[0][0] for line in picture.lines("grid") if line[0][0] == line[1][0]]
    named = []
    for number in numbers:
        x = picture.x(panel, table, picture.number(number.words))
        assert any(abs(tick - x) < RULER for tick in ticks), "a number has no tick"
        assert 5 < number.y - bottom < 25, "a number is away from its axis"

        # One at an edge moves just far enough to stay under its own panel.
        margin = len(number.words) * number.size * DIGIT_WIDTH / 2 + 3
        assert abs(number.x - min(max(x, left + margin), right - margin)) < 0.1, "a number is off its tick"
        named.append(x)

    assert len(named) >= 2, "an axis needs two numbers to be read"
    for tick in ticks:
        assert not left < tick < right or any(abs(tick - x) < RULER for x in named), "a tick has no number"
    x = picture.x(panel, table, table.columns[table.reference])
    assert all(abs(spot[0] - x) < RULER for spot in picture.lines("reference")[panel]), "wrong reference"


def check_labels(picture, panel, is_cramped):
    """Checks that each label is beside its own curve, and nearer to it than to any other."""
    curves = picture.labeled_curves(panel)
    for own, (line, label) in enumerate(curves):
        assert label.anchor == "middle" and abs(label.degrees) <= 90, "a label is upside down or off center"
        gap = gap_between(midline(label), line)
        assert gap < 9.1, "a label is away from its curve"
        length, width = sum(map(math.dist, line, line[1:])), math.dist(*midline(label))
        if any(max(map(math.dist, midline(label), other)) < 0.1 for other in picture.lines("break")):
            assert width < length / 2 + 0.1, "a break hides most of its curve"
        else:
            assert gap > label.size * DIGIT_HEIGHT / 2 - 0.1, "a label is written over its curve"

        # A short curve may be hemmed in by a steep one, with no place that's nearer to its own.
        if is_cramped and length < width:
            continue
        others = [other for at, (other, _) in enumerate(curves) if at != own]
        assert all(gap_between(midline(label), other) > gap for other in others), "a label names another curve"


def check_breaks(picture):
    """Checks that a curve is only rubbed out where a label is written over it, and that no break or
    its letters hide the first or last 5 pixels of any curve in the panel."""
    cap, halo = (float(picture.style(name)["stroke-width"]) / 2 for name in ("break", "label"))
    break_count = 0
    for panel in range(len(picture.edges)):
        curves = picture.labeled_curves(panel)
        ends = [first_part(way, 5) for line, _ in curves for way in (line, line[::-1])]
        for _, label in curves:
            for line in picture.lines("break"):
                if max(map(math.dist, line, midline(label))) < 0.1:
                    break_count += 1
                    for end in ends:
                        assert gap_between(line, end) >= cap, "a break hides the end of a curve"
                        assert gap_between(outline(label), end) > halo - RULER, "letters hide the end of a curve"
    assert break_count == len(picture.lines("break")), "a break has no label"


def check_ink(picture):
    """Checks that the lines can be seen, even a curve that never leaves the reference line."""
    paper = picture.style("paper")["fill"]
    for name in ["grid", "reference", "guide", "example", "riser", "miss"]:
        style = picture.style(name)
        assert style["stroke"] not in ("none", paper) and float(style["stroke-width"]) > 0.5, f"no {name} shows"
    assert picture.style("dot")["fill"] not in ("none", paper)
    hidden = float(picture.style("reference")["stroke-width"]) / 2
    dots, may_have_dots = set(picture.circles("dot")), set()
    for panel, [(reference_x, _), _] in enumerate(picture.lines("reference")):
        for line, _ in picture.labeled_curves(panel):
            reach = max(abs(x - reference_x) for x, _ in line)
            assert reach > hidden + 1 or set(line) <= dots, "the reference line hides a curve"
            if reach < hidden + 2:
                may_have_dots |= set(line)
    assert dots <= may_have_dots, "a dot stands for no hidden curve"
    assert all(float(dot.get("r")) > hidden + 1 for dot in picture.all("dot")), "a dot is hidden"


def check_guides(picture, panel, table, tolerance):
    """Checks a panel's curves and its flag against its table, and counts the kinds of each."""
    guides, kinds = picture.guides(panel, table), Counter()
    kinds["a short first curve"] += None in guides[min(guides)]
    kinds["a short last curve"] += None in guides[max(guides)]
    kinds["a short curve between others"] += any(None in guides[key] for key in sorted(guides)[1:-1])
    for key, heights in guides.items():
        for column, height in enumerate(heights):
            if height is not None:
                supplied = read_family(table.rows, key, column)
                assert supplied is not None, "a curve extends beyond the data"
                assert abs(picture.y(supplied) - height) < RULER, "a curve is off the shared scale"

    worst = 0
    for key, cells in table.rows.items():
        for column, cell in enumerate(cells):
            if cell is not None:
                reading = read_family(guides, key, column)
                worst = max(worst, float("inf") if reading is None else abs(reading - picture.y(cell)))
    allowed = picture.y(0) - picture.y(tolerance)
    if picture.is_flagged(panel):
        assert worst > allowed - RULER, "a good panel is flagged"
        kinds["a flag for a point that's out of reach"] += worst == math.inf
        kinds["a flag for a reading that's off"] += worst < math.inf
    else:
        assert worst < allowed + RULER, "a bad panel isn't flagged"
    return kinds


def check_spacing(picture, guides, table, misses):
    """Checks that curves are 1/50 of the scale apart, and that only this keeps one from a missed row."""
    assert (min(guides), max(guides)) == (min(table.rows), max(table.rows)), "an end row isn't drawn"
    low, _, high, _ = picture.scale
    least_gap = Fraction(high - low) / 50
    starts = [round(cells[table.reference], 3) for cells in guides.values()]
    gaps = [round(upper - lower, 3) for lower, upper in zip(starts, starts[1:])]
    assert len(guides) == 2 or all(gap >= least_gap for gap in gaps), "two curves are too close"
    for key, _ in misses:
        room = min(abs(table.rows[key][table.reference] - start) for start in starts)
        assert room < least_gap, "a missed row has room for a curve"


def check_rings(picture, tables, misses):
    missed = [
        (picture.x(panel, table, table.columns[column]), picture.y(table.rows[key][column]))
        for panel, table in enumerate(tables)
        for key, column in misses[panel]
    ]
    assert are_near(picture.circles("miss"), missed), "the rings aren't on just the missed points"


def check_example(picture, panel, table, key, setting):
    """Traces one panel from its drawn curves, and returns the distance to carry on."""
    guides, lines = picture.guides(panel, table), picture.lines("example")
    xs = [picture.x(panel, table, column) for column in table.columns]
    start, stop = xs[table.reference], picture.x(panel, table, setting)
    pencil = {x: [read_family(guides, key, column)] for column, x in enumerate(xs)}
    passed = sorted((x for x in xs if min(start, stop) < x < max(start, stop)), reverse=stop < start)
    expected = [(x, read_family(pencil, x, 0)) for x in [start, *passed, stop]]
    left, right = picture.edges[panel]
    expected.append((right, expected[-1][1]))
    if panel > 0:
        assert lines[panel - 1][-1] == lines[panel][0], "the line jumps between panels"
        expected.insert(0, (left, expected[0][1]))
    expected = [spot for at, spot in enumerate(expected) if at == 0 or spot != expected[at - 1]]
    if len(expected) == 1:
        expected *= 2  # That's how SVG draws a dot.

    assert len(expected) == len(lines[panel]), "the line has the wrong number of bends"
    for (x, y), (drawn_x, drawn_y) in zip(expected, lines[panel]):
        assert abs(x - drawn_x) < RULER and abs(y - drawn_y) < RULER, "the line strays from the curves"
    low, bottom, high, top = picture.scale
    turns = [(start, read_family(pencil, start, 0)), (stop, expected[-1][1])]
    assert are_near(picture.circles("turn")[2 * panel:][:2], turns), "a turn is marked in the wrong place"
    assert are_near(picture.lines("riser")[panel], [(stop, bottom), turns[1]]), "the riser misses the setting"
    return between(lines[panel][-1][1], bottom, low, top, high)


def check_captions(picture, key, settings, readings):
    """Checks what's written about the example, under each panel and on the answer's tag."""
    def says(writing, pattern, distance):
        return abs(picture.number(re.fullmatch(pattern, writing.words)[1]) - distance) < 0.51

    captions = picture.writings("pencil") + picture.writings("pencil strong")
    for panel, (left, right) in enumerate(picture.edges):
        start, along, found = sorted((c for c in captions if left < c.x < right), key=lambda c: c.y)
        entry = "Go across to the reference line" if panel else f"Start at Altitude {key:,} ft"
        assert (start.words, along.words) == (f"{panel + 1}. {entry}.", f"Follow the curves to {settings[panel]}.")
        pattern = r"Carry (.*) ft across\." if panel + 1 < len(readings) else "Roll: (.*) ft"
        assert says(found, pattern, readings[panel]), "a caption has the wrong distance"

    [answer], [tag] = picture.writings("paper strong"), picture.tags()
    assert says(answer, "(.*) ft", readings[-1]), "the tag has the wrong distance"
    assert abs(tag - picture.y(readings[-1])) < RULER, "the tag isn't where the line ends"
    assert abs(answer.y - answer.size * DIGIT_HEIGHT / 2 - tag) < 2 and answer.x > picture.edges[-1][1]


def picture_from(run):
    assert run.stdout, run.stderr
    picture = Picture(run.stdout)
    assert run.returncode == (1 if picture.all("flagged") else 0), "the exit code doesn't match the flags"
    return picture


def check_panels(picture, tables, tolerance, is_cramped=False):
    """Checks all that a student needs, which has to be right with or without the example."""
    check_scales(picture)
    check_words(picture)
    check_page(picture)
    check_breaks(picture)
    check_ink(picture)
    guides = exact_guides(picture, tables)
    misses = [find_misses(family, table, tolerance) for family, table in zip(guides, tables)]
    check_rings(picture, tables, misses)
    kinds = Counter()
    for panel, table in enumerate(tables):
        check_axis(picture, panel, table)
        check_labels(picture, panel, is_cramped)
        kinds += check_guides(picture, panel, table, tolerance)
        check_spacing(picture, guides[panel], table, misses[panel])
    return kinds


def check_blank(blank, worked):
    """Checks that --blank leaves out the example, and nothing else."""
    def without(picture, classes):
        return [(e.attrib, e.text) for e in picture.elements if e.get("class") not in classes]

    # Labels and the scale's numbers make way for the example. Both pictures' are measured above.
    movable = ["label", "break", "number"]
    example = ["example", "riser", "turn", "pencil", "pencil strong", "paper strong"]
    assert without(blank, movable) == without(worked, movable + example), "--blank changes the chart"
    assert [e.text for e in blank.all("label")] == [e.text for e in worked.all("label")]


def check_chart(seed, row_count, column_count):
    """Checks a whole page, with and without its example."""
    print("seed", seed)
    rng = random.Random(seed)
    tables, tolerance = make_tables(rng, row_count, column_count), rng.choice([1, 5, 25])

    # Blanks put some examples beyond the data. One at every reference line is always inside it.
    key = rng.randint(min(tables[0].rows), max(tables[0].rows))
    settings = asked = make_settings(rng, tables)
    run = run_program(tables, tolerance, [key, *settings])
    first_code = run.returncode
    if "the example can't be traced" in run.stderr:
        settings = references(tables)
        run = run_program(tables, tolerance, [key, *settings])

    picture = picture_from(run)
    blank = picture_from(run_program(tables, tolerance, [key, *settings], "--blank"))
    kinds = check_panels(picture, tables, tolerance) + check_panels(blank, tables, tolerance)
    check_blank(blank, picture)
    guides = exact_guides(picture, tables)
    assert (first_code == 2) == (work_line(guides, tables, key, asked) is None), "wrongly refused or traced"
    check_captions(picture, key, settings, work_line(guides, tables, key, settings))
    for panel, table in enumerate(tables):
        key = check_example(picture, panel, table, key, settings[panel])
    return kinds + Counter([f"exit code {first_code}"])


def check_cramped_chart(seed):
    print("cramped seed", seed)
    rng = random.Random(seed)
    tables = [make_cramped_table(rng) for _ in range(rng.randint(1, 4))]
    example = [rng.randint(400, 1000), *references(tables)]
    options = rng.choice([[], ["--blank"]])
    curves = rng.choice(["Altitude", "Altitude of the runway", "Altitude " + "of the runway " * 4 + "in use"])
    title = " ".join(rng.choices(["TAKEOFF", "GROUND", "MAXIMUM", "POWER", "roll"], k=rng.randint(1, 20)))
    picture = picture_from(run_program(tables, 5, example, *options, title=title, curves=curves))
    left, right = picture.edges[0]
    writings = picture.writings("label") + picture.writings("quiet")
    assert any(curves in w.words and left < w.x < right for w in writings), "the curves have no name"
    return check_panels(picture, tables, 5, is_cramped=True)


def check_crowded_chart(seed):
    print("crowded seed", seed)
    rng = random.Random(seed)
    tables = [make_crowded_table(rng), Table([0, 20], 0, {200: [200, 200], 1200: [1200, 960]})]
    example = [0, *references(tables)]
    picture = Picture(run_program(tables, 10, example, *rng.choice([[], ["--blank"]])).stdout)
    check_breaks(picture)
    return Counter({"a break": len(picture.lines("break"))})


def check_notes(seed):
    """Checks that all of each note can be read."""
    print("notes seed", seed)
    rng = random.Random(seed)
    tables = make_tables(rng, 3, 3)
    example = [min(tables[0].rows), *references(tables)]
    words, weights = ["a", "dry", "runway,", "RPM", "10°", "<&>", "x" * 130, "y" * 150, "z" * 400], [50] * 6 + [1] * 3
    notes = [rng.choices(words, weights, k=rng.choice([1, 25, 35, 150])) for _ in range(rng.randint(1, 3))]

    def page_with(notes):
        more = [["question", *example], *(["note", *note] for note in notes)]
        return run_program(tables, 25, example, more=more).stdout

    page = page_with(notes)
    picture = Picture(page)
    check_words(picture)
    check_page(picture)
    room, lines = picture.edges[-1][1] - picture.edges[0][0], [w for w in picture.writings("quiet") if w.anchor == "start"]
    assert lines[-1].y + 30 < picture.scale[3], "a note is over the chart"

    def fits(words):
        return estimated_width(lines[0]._replace(words=" ".join(words), size=13)) <= room

    unread = iter(lines)
    for rest in notes:
        while rest:
            line = next(unread)
            shown = line.words.split()
            assert shown == rest[:len(shown)], "a note has the wrong words"
            assert (line.size == 13) if fits(shown) else (len(shown) == 1), "a note is shrunk"
            assert shown == rest or not fits(rest[:len(shown) + 1]), "a note is broken too soon"
            rest = rest[len(shown):]
    assert next(unread, None) is None, "there's a line too many"
    assert page == page_with([line.words] for line in lines), "the page doesn't make room for each line"
    return Counter({"an added line": len(lines) - len(notes), "a shrunk line": sum(line.size < 13 for line in lines)})


def test_breaks():
    require_at_least(300, check_each(check_crowded_chart, range(300)), "a break")


def test_panels():
    # In 1186 and 7788, one label's first choice is the only place for the next. In 558 and 2908, a
    # label's first choice is a break that's over the end of another curve.
    counts = check_each(check_cramped_chart, [*range(250), 1186, 7788, 558, 2908])
    counts += check_each(lambda seed: check_chart(seed, 1 + seed % 17, 2 + seed % 7), range(200))
    require_at_least(50, counts, "exit code 0")
    require_at_least(25, counts, "exit code 1", "exit code 2")
    require_at_least(10, counts, "a short first curve", "a short last curve", "a short curve between others")
    require_at_least(10, counts, "a flag for a point that's out of reach", "a flag for a reading that's off")


def test_largest_tables():
    check_chart(200, row_count=800, column_count=100)


def test_notes():
    require_at_least(10, check_each(check_notes, range(60)), "an added line", "a shrunk line")


if __name__ == "__main__":
    test_breaks()
    test_panels()
    test_largest_tables()
    test_notes()
