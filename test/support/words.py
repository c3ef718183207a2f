"""Checks where a page's words are."""
import copy
from bisect import bisect

from .geometry import gap_between
from .svg import DIGIT_WIDTH, outline

BOLD_WIDTHS = dict(zip(" ABCDEFGHIJKLMNOPQRSTUVWXYZ", [  # In thousandths of the font's size.
    278, 722, 722, 722, 722, 667, 611, 778, 722, 278, 556, 722, 611, 833,
    722, 778, 667, 778, 722, 667, 611, 722, 667, 944, 667, 667, 611,
]))


def check_words(picture):
    """Checks that no piece of text is written over another."""
    classes = {e.get("class") for e in picture.elements}
    boxes = sorted((outline(writing) for name in classes for writing in picture.writings(name)), key=min)
    extents = [(min(xs), max(xs), min(ys), max(ys)) for xs, ys in (zip(*box) for box in boxes)]
    for at, (_, right, top, bottom) in enumerate(extents):
        for other in range(at + 1, len(boxes)):
            other_left, _, other_top, other_bottom = extents[other]
            if other_left > right:
                break
            if other_top <= bottom and top <= other_bottom:
                assert gap_between(boxes[at], boxes[other]) > 0, "words are written over each other"


def check_page(picture):
    """Checks that no level text is cut off at the page's sides, even in bold capitals."""
    page_width = float(picture.all("paper")[0].get("width"))
    for name in {e.get("class") for e in picture.elements}:
        for writing in picture.writings(name):
            width = writing.size * sum(BOLD_WIDTHS.get(c, 1000 * DIGIT_WIDTH) for c in writing.words) / 1000
            left = writing.x - {"start": 0, "middle": width / 2, "end": width}[writing.anchor]
            assert writing.degrees != 0 or 0 < left < page_width - width, "words run off the page"


def check_worksheet(page, plain, headings, rows):
    """Checks that the table is below an unchanged chart, and that each value is alone in its own cell."""
    chart = [(e.attrib, e.text) for e in page.elements[:-1] if e.get("class") != "paper"]
    assert chart == [(e.attrib, e.text) for e in plain.elements if e.get("class") != "paper"], "the chart changed"
    worksheet = copy.copy(page)
    worksheet.elements = [page.all("paper")[0], *page.elements[-1]]
    check_words(worksheet)
    check_page(worksheet)
    xs = sorted(x for (x, _), (other, _) in worksheet.lines("rule") if x == other)
    ys = sorted(y for (_, y), (_, other) in worksheet.lines("rule") if y == other)
    chart_end, page_end = (float(picture.all("paper")[0].get("height")) for picture in (plain, page))
    assert (xs[0], xs[-1]) == (page.edges[0][0], page.edges[-1][1]) and ys[-1] < page_end, "the table is off the page"
    assert xs[-2] - xs[-3] > 90 and xs[-1] - xs[-2] > 90 and ys[2] - ys[1] > 30, "there's no room to write"

    cells = [[""] * (len(xs) - 1) for _ in ys[1:]]
    for writing in worksheet.writings("strong") + worksheet.writings("quiet") + worksheet.writings("cell"):
        assert all(y > chart_end for _, y in outline(writing)), "words are over the chart"
        [(column, row)] = {(bisect(xs, x) - 1, bisect(ys, y) - 1) for x, y in outline(writing) if y > ys[0]} or [(0, -1)]
        if row >= 0:
            cells[row][column] += writing.words
    assert cells == [headings, *rows], "the table has the wrong words"
