"""Reads the lines and the words back from a picture."""
import math
import re
import xml.etree.ElementTree as xml
from collections import namedtuple
from functools import cache

from .geometry import RULER, between

Writing = namedtuple("Writing", "words x y degrees size anchor")  # x and y are on the baseline.

DIGIT_WIDTH, CAPITAL_WIDTH, DIGIT_HEIGHT = 0.56, 0.74, 0.72  # In Helvetica, as parts of the font's size.


def estimated_width(writing):
    return writing.size * sum(CAPITAL_WIDTH if c.isupper() else DIGIT_WIDTH for c in writing.words)


def midline(label):
    """The line through the middle of a label's letters."""
    sin, cos = math.sin(math.radians(label.degrees)), math.cos(math.radians(label.degrees))
    reach, up = estimated_width(label) / 2, label.size * DIGIT_HEIGHT / 2
    return [(label.x + along * cos + up * sin, label.y + along * sin - up * cos) for along in (-reach, reach)]


def outline(writing):
    """The line around a piece of text's letters."""
    sin, cos = math.sin(math.radians(writing.degrees)), math.cos(math.radians(writing.degrees))
    width, height = estimated_width(writing), writing.size * DIGIT_HEIGHT
    start = {"start": 0, "middle": -width / 2, "end": -width}[writing.anchor]
    corners = [(start, 0), (start + width, 0), (start + width, height), (start, height), (start, 0)]
    return [(writing.x + along * cos + up * sin, writing.y + along * sin - up * cos) for along, up in corners]


class Picture:
    def __init__(self, svg):
        self.elements = list(xml.fromstring(svg))
        self.edges = [(float(e.get("x")), float(e.get("x")) + float(e.get("width"))) for e in self.all("frame")]
        heights = [line[0][1] for line in self.lines("grid") if line[0][1] == line[1][1]]
        numbers = [e.text for e in self.all("number") if e.get("text-anchor") == "end"]
        self.scale = (self.number(numbers[0]), heights[0], self.number(numbers[-1]), heights[-1])

    @staticmethod
    def number(text):
        return float(text.replace(",", ""))

    @staticmethod
    def points(element):
        return [tuple(map(float, point.split(","))) for point in element.get("points").split()]

    @cache
    def all(self, name):
        return [e for e in self.elements if e.get("class") == name]

    @cache
    def lines(self, name):
        return [self.points(e) for e in self.all(name)]

    def circles(self, name):
        return [(float(e.get("cx")), float(e.get("cy"))) for e in self.all(name)]

    def tags(self):
        return [float(e.get("y")) + float(e.get("height")) / 2 for e in self.all("pencil") if e.get("height")]

    def style(self, name):
        [css] = [e.text for e in self.elements if e.tag.endswith("style")]
        return dict(re.findall(r"([\w-]+): ([^; ]+)", re.search(rf"\.{name} {{(.*)}}", css)[1]))

    @cache
    def writings(self, name):
        found = []
        for e in self.all(name):
            if e.tag.endswith("text"):
                x, y, degrees, *_ = *map(float, re.findall(r"[-\d.]+", e.get("transform"))), 0
                found.append(Writing(e.text, x, y, degrees, float(e.get("font-size")), e.get("text-anchor")))
        return found

    def y(self, distance):
        return between(distance, *self.scale)

    def x(self, panel, table, setting):
        left, right = self.edges[panel]
        return between(setting, table.columns[0], left, table.columns[-1], right)

    def is_flagged(self, panel):
        return any(float(e.get("x")) == self.edges[panel][0] for e in self.all("flagged"))

    def labeled_curves(self, panel):
        """Pairs each of a panel's curves with the label that was written for it."""
        panels, current = [], -1
        for element in self.elements:
            current += element.get("class") == "frame"
            if element.get("class") == "guide":
                panels.append(current)
        labels = self.writings("label")
        assert len(labels) == len(panels), "there isn't one label for each curve"
        return [(line, label) for at, line, label in zip(panels, self.lines("guide"), labels) if at == panel]

    def guides(self, panel, table):
        """Maps the number on each of a panel's curves to its height in each column."""
        xs, found = [self.x(panel, table, setting) for setting in table.columns], {}
        for line, label in self.labeled_curves(panel):
            key = self.number(label.words.split()[-2])
            found[key] = [None] * len(xs)
            for x, y in line:
                [column] = [c for c in range(len(xs)) if abs(xs[c] - x) < RULER]
                found[key][column] = y
        return found
