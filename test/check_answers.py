#!/usr/bin/env python3
"""Checks the questions, the key and every written distance, for made-up charts, against an exact model."""
import random
import re
from collections import Counter
from fractions import Fraction

from support.kinds import check_each, require_at_least
from support.made_up import make_fine_tables, make_question, make_tables, references
from support.model import exact_guides, work_range, work_readings, work_tables
from support.program import question_line, run_program
from support.svg import Picture
from support.words import check_worksheet


def distances_in(words):
    return [Fraction(number.replace(",", "")) for number in re.findall(r"(\d[\d,.]*) ft", words)]


def check_nearest(words, distances, step):
    for written, distance in zip(distances_in(words), distances, strict=True):
        assert written % step == 0 and -step < 2 * (written - distance) <= step, f"wrongly rounded: {words}"


def check_tables_answer(words, answer, step):
    if answer is None:
        assert words == "the tables give no answer", "the tables have no answer to give"
    else:
        check_nearest(words, [answer], step)


def check_answer(line, guides, tables, question, slip, step=1):
    """Checks what a line of the key accepts, and its verdict, and returns which kind of line it is."""
    altitude, settings, runway = question
    ends, can_run_off = work_range(guides, tables, altitude, settings, slip)
    _, accept, given, *verdict = line.split("; ")
    written = distances_in(accept)
    assert accept.endswith("off the chart") == can_run_off and bool(written) == bool(ends), "the wrong kind of answer"
    words = "can't tell"
    if ends:
        # The program carries thousandths, and this doesn't round.
        assert all(-0.01 < extra < step + 0.01 for extra in (ends[0] - written[0], written[1] - ends[1])), "the wrong range"
        assert all(end % step == 0 for end in written), "the range isn't rounded"
        if runway is not None and written[0] > runway:
            words = "too short"
        elif runway is not None and written[1] <= runway and not can_run_off:
            needed = work_tables(tables, altitude, settings)
            if needed is not None and max([needed, *distances_in(given)]) <= runway:
                words = "long enough"
    assert verdict == ([] if runway is None else [f"runway {runway:,} ft: {words}"]), "the wrong verdict"
    finishers = "none" if not ends else "some" if can_run_off else "all"
    return f"{finishers} finish: {words}"


def check_readings(page, answers, tables, example, questions, step):
    """Checks each written reading against exact fractions, and lists those. The key's range has to hold
    the last one on its line."""
    picture = Picture(page.stdout)
    guides = exact_guides(picture, tables)
    readings = work_readings(guides, tables, example[0], example[1:])
    written = picture.writings("pencil strong") + picture.writings("paper strong")
    check_nearest(" ".join(writing.words for writing in written), readings + readings[-1:], step)
    working, given = page.stderr.splitlines()[-1].removesuffix(")").split(" (")
    check_nearest(working, readings, step)
    check_tables_answer(given, work_tables(tables, example[0], example[1:]), step)

    found = []
    for line, (altitude, settings, _) in zip(answers.stdout.splitlines(), questions, strict=True):
        working, accept, given, *_ = line.split("; ")
        readings = work_readings(guides, tables, altitude, settings)
        check_nearest(working, readings, step)
        check_tables_answer(given, work_tables(tables, altitude, settings), step)
        if len(readings) == len(tables):
            least, greatest = distances_in(accept)
            assert least <= distances_in(working)[-1] <= greatest, "the range leaves out its own reading"
        found += readings
    return found


def check_questions(seed):
    """Checks the table of questions, and the key against the curves that are drawn."""
    print("questions seed", seed)
    rng = random.Random(seed)
    tables, slip = make_tables(rng, 2 + seed % 11, 2 + seed % 5), rng.choice([0, 10, 80, 400])
    example = [min(tables[0].rows), *references(tables)]
    questions = [make_question(rng, tables, has_runway=number % 5 != 0) for number in range(1, 21)]
    more, rows = [["slip", slip], *map(question_line, questions)], []
    for number, (altitude, settings, runway) in enumerate(questions, 1):
        ending = ["–", "", "–"] if runway is None else [f"{runway:,}", "", ""]
        rows.append([f"{value:,}" for value in [number, altitude, *settings]] + ending)

    curves, options = "Altitude" + " of the runway" * rng.choice([0, 6]), rng.choice([[], ["--blank"]])
    plain = run_program(tables, 25, example, *options, curves=curves)
    page = run_program(tables, 25, example, *options, curves=curves, more=more)
    answers = run_program(tables, 25, example, "--key", curves=curves, more=more)
    assert len({(run.returncode, run.stderr) for run in (plain, page, answers)}) == 1, "the summary changed"
    picture = Picture(page.stdout)
    headings = ["No.", f"{curves} (ft)", *["P"] * len(tables), "Runway (ft)", "Roll (ft)", "Runway long enough?"]
    check_worksheet(picture, Picture(plain.stdout), headings, rows)

    guides = exact_guides(picture, tables)
    return Counter(
        check_answer(line, guides, tables, question, slip)
        for line, question in zip(answers.stdout.splitlines(), questions, strict=True)
    )


def check_rounding(seed):
    """Checks that a step rounds each distance that's worked out, and changes nothing else."""
    print("rounding seed", seed)
    rng = random.Random(seed)
    tables, slip = make_tables(rng, 2 + seed % 11, 2 + seed % 5), rng.choice([0, 10, 80, 400])
    typed = rng.choice(["0.003", "0.5", "2.5", "7", "10", "25", "100", "5000"])
    step, altitudes = Fraction(typed), tables[0].rows
    example = [rng.randint(min(altitudes), max(altitudes)), *references(tables)]
    questions = [make_question(rng, tables) for _ in range(20)]
    more = [["slip", slip], *map(question_line, questions)]
    plain = run_program(tables, 25, example, more=more)
    page = run_program(tables, 25, example, more=[*more, ["round", typed]])
    answers = run_program(tables, 25, example, "--key", more=[*more, ["round", typed]])

    def unworked(run):
        lines = [line for line in run.stdout.splitlines() if not re.search("'(pencil|paper) strong'|>Write the", line)]
        return run.returncode, lines, run.stderr.splitlines()[:-1]

    assert unworked(page) == unworked(plain), "rounding changed the chart"
    check_readings(page, answers, tables, example, questions, step)
    guides = exact_guides(Picture(page.stdout), tables)
    for line, question in zip(answers.stdout.splitlines(), questions, strict=True):
        check_answer(line, guides, tables, question, slip, step)
    return Counter([f"exit code {page.returncode}"])


def check_fine_chart(seed):
    """Checks small readings, many of which are just halfway or within half a thousandth of that."""
    print("fine seed", seed)
    rng = random.Random(seed)
    tables, typed = make_fine_tables(rng), rng.choice([None, "0.001", "0.002", "0.003", "0.01"])
    asked = [make_question(rng, tables, range(0, 3001, 50), has_runway=False) for _ in range(40)]
    example, step = [asked[0].altitude, *asked[0].settings], Fraction(typed or "0.001")
    more = [["slip", rng.choice([0, 0, 0.001])], *map(question_line, asked)]
    more += [["round", typed]] if typed else []
    page, answers = (run_program(tables, 0.02, example, *options, more=more) for options in ([], ["--key"]))
    gaps = [abs(reading % step - step / 2) for reading in check_readings(page, answers, tables, example, asked, step)]
    return Counter({"halfway": gaps.count(0), "nearly halfway": sum(0 < gap < Fraction("0.0005") for gap in gaps)})


def test_questions():
    counts = check_each(check_questions, range(100))
    kinds = {
        "all finish: long enough", "all finish: too short", "all finish: can't tell",
        "some finish: too short", "some finish: can't tell",
        "none finish: can't tell",
    }
    assert set(counts) <= kinds, f"an answer of a kind that there shouldn't be: {counts}"
    require_at_least(10, counts, *kinds)


def test_rounding():
    require_at_least(20, check_each(check_rounding, range(100)), "exit code 0", "exit code 1")


def test_fine_readings():
    require_at_least(200, check_each(check_fine_chart, range(150)), "halfway", "nearly halfway")


if __name__ == "__main__":
    test_questions()
    test_rounding()
    test_fine_readings()
