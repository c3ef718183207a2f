"""Makes up what a builder supplies."""
from collections import namedtuple
from fractions import Fraction

Table = namedtuple("Table", "columns reference rows")  # rows maps a key to its cells.
Question = namedtuple("Question", "altitude settings runway")  # runway may be None.


def make_spans(rng, row_count, column_count, reference, chance):
    """Lists the columns in which each row has data. On each side of the reference, the rows that
    stop short come first or last, so that a column is blank only at its ends."""
    def reaches(most):
        top, bottom = [], []
        for reach in sorted(rng.randint(0, most) if rng.random() < chance else most for _ in range(row_count)):
            rng.choice([top, bottom]).append(reach)
        return top + bottom[::-1]

    sides = zip(reaches(reference), reaches(column_count - 1 - reference))
    return [range(reference - left, reference + right + 1) for left, right in sides]


def make_table(rng, keys, column_count, blank_chance, distance_at_reference):
    columns = sorted(rng.sample(range(-500, 500, 5), column_count), reverse=rng.random() < 0.5)
    reference = rng.randrange(column_count)
    slope, noise = rng.uniform(-3e-4, 3e-4), rng.choice([0, 5, 40])
    rows, highest = {}, [0] * column_count
    for key, span in zip(sorted(keys), make_spans(rng, len(keys), column_count, reference, blank_chance)):
        base = distance_at_reference(key)
        cells = [base * (1 + slope * (c - columns[reference])) + rng.uniform(0, noise) for c in columns]
        highest = [max(round(cell), before) for cell, before in zip(cells, highest)]
        highest[reference] = base
        rows[key] = [cell if c in span else None for c, cell in enumerate(highest)]
    return Table(columns, reference, rows)


def make_tables(rng, row_count, column_count):
    altitudes, blank_chance = rng.sample(range(0, 9000, 10), row_count), rng.choice([0, 0.1, 0.4])
    tables = [make_table(rng, altitudes, column_count, blank_chance, lambda key: round(800 * 1.0001**key))]
    for _ in range(rng.randint(1, 3)):
        distances = [300, 2800] + rng.sample(range(301, 2800), row_count)
        tables.append(make_table(rng, distances, column_count, blank_chance, lambda key: key))
    return tables


def make_cramped_table(rng):
    """Makes a table that's awkward to draw. It reaches both ends of the scale, its curves bend
    sharply and often stop short, and one column is right beside the reference."""
    setting = rng.randrange(-400, 400)
    columns = sorted({setting, setting + rng.choice([-4, -1, 1, 4]), *rng.sample(range(-500, 500), 3)})
    reference = columns.index(setting)
    factors = [rng.uniform(max(1 - abs(at - setting) / 100, 0.6), 1) for at in columns]
    keys, rows = [400, *sorted(rng.sample(range(420, 1000, 20), rng.randint(0, 6))), 1000], {}
    for key, span in zip(keys, make_spans(rng, len(keys), len(columns), reference, 0.3)):
        rows[key] = [round(400 + (key - 400) * f) if c in span else None for c, f in enumerate(factors)]
    return Table(columns, reference, rows)


def make_crowded_table(rng):
    """Makes a table whose curves are too close for a label between them, and mostly end early. Some
    run together, or bend sharply."""
    columns = sorted(rng.sample(range(0, 100, 2), rng.randint(3, 5)), reverse=rng.random() < 0.5)
    reference, gap, row_count = rng.randrange(len(columns)), rng.randint(21, 40), rng.randint(3, 8)
    shifts = [0 if at == columns[reference] else rng.randint(-1, 1) * rng.randint(0, 150) for at in columns]
    spreads = [1 if at == columns[reference] else rng.choice([1, 1, 0.5, 0.1]) for at in columns]
    rows = {}
    for row, span in enumerate(make_spans(rng, row_count, len(columns), reference, 0.7)):
        cells = [round(500 + shift + row * gap * spread) for shift, spread in zip(shifts, spreads)]
        rows[1000 * row] = [cell if c in span else None for c, cell in enumerate(cells)]
    return Table(columns, reference, rows)


def make_fine_tables(rng):
    """Makes tables of small, round distances, where a thousandth counts and a reading is often halfway.
    Every correction has data for all that can be carried in."""
    tables, grain = [], Fraction(1, rng.choice([10, 100, 1000]))
    for panel in range(rng.randint(1, 5)):
        columns = sorted(rng.sample(range(0, 42, 6), rng.randint(2, 4)), reverse=rng.random() < 0.5)
        reference, top = rng.randrange(len(columns)), int(Fraction("1.2") / grain)
        starts = [grain * count for count in [0, *sorted(rng.sample(range(1, top), rng.randint(0, 4))), top]]
        factors = [1 if at == columns[reference] else Fraction(rng.randint(5, 10), 10) for at in columns]
        keys = starts if panel else [0, *sorted(rng.sample(range(300, 3000, 300), len(starts) - 2)), 3000]
        rows = {key: [grain * round(start * f / grain) for f in factors] for key, start in zip(keys, starts)}
        tables.append(Table(columns, reference, rows))
    return tables


def make_question(rng, tables, altitudes=range(9001), has_runway=True):
    """Makes a question with settings on every panel's axis. It may still leave the data."""
    altitude = rng.choice(altitudes)
    runway = rng.randint(0, 3000) if has_runway else None
    return Question(altitude, make_settings(rng, tables), runway)


def make_settings(rng, tables):
    return [rng.randint(min(table.columns), max(table.columns)) for table in tables]


def references(tables):
    return [table.columns[table.reference] for table in tables]
