"""Writes a chart file, and runs the built program on it."""
import os
import subprocess
from fractions import Fraction


def as_typed(word):
    return "-" if word is None else f"{float(word):.3f}" if isinstance(word, Fraction) else word


def question_line(question):
    runway = [] if question.runway is None else ["runway", question.runway]
    return ["question", question.altitude, *question.settings, *runway]


def run_program(tables, tolerance, example, *options, title="T", curves="Altitude", more=()):
    lines = [["title", title], ["scale Roll (ft)"], ["curves", curves, "(ft)"]]
    lines += [["tolerance", tolerance], ["example", *example], *more]
    for table in tables:
        lines += [["panel P"], ["reference", table.columns[table.reference]], ["columns", *table.columns]]
        lines += [[key, *cells] for key, cells in table.rows.items()]
    with open("made-up.chart", "w") as file:
        for line in lines:
            print(*map(as_typed, line), file=file)
    return subprocess.run([os.environ["PROGRAM"], "made-up.chart", *options], capture_output=True, text=True)
