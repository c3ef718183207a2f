"""Works out what the program should find, slowly and plainly. It shares no code with the program."""
from fractions import Fraction

from .geometry import between


def read_family(family, key, column):
    """Reads between the curves of a family. Gives None where there's nothing to read."""
    if key in family:
        return family[key][column]
    below = max((k for k in family if k < key), default=None)
    above = min((k for k in family if k > key), default=None)
    if None in (below, above) or None in (family[below][column], family[above][column]):
        return None
    return between(key, below, family[below][column], above, family[above][column])


def follow(family, table, key, setting):
    """Follows a family exactly, from the reference line to a setting. Gives None if it doesn't go there."""
    line = {at: [read_family(family, Fraction(key), column)] for column, at in enumerate(table.columns)}
    return read_family(line, Fraction(setting), 0)


def exact_guides(picture, tables):
    """Lists each panel's drawn curves, with the table's distances in place of measured heights."""
    families = []
    for panel, table in enumerate(tables):
        keys = [Fraction(str(key)) for key in picture.guides(panel, table)]
        families.append({key: [read_family(table.rows, key, c) for c in range(len(table.columns))] for key in keys})
    return families


def find_misses(guides, table, tolerance):
    """Lists the tabulated points that can't be read well enough, each as its key and column."""
    # An error counts only to the thousandth, and fractions are too slow for the largest table.
    guides = {float(key): [None if cell is None else float(cell) for cell in cells] for key, cells in guides.items()}
    misses = []
    for key, cells in table.rows.items():
        for column, cell in enumerate(cells):
            reading = read_family(guides, key, column)
            if cell is not None and (reading is None or round(abs(reading - cell), 3) > tolerance):
                misses.append((key, column))
    return misses


def work_line(guides, tables, key, settings):
    """Lists the distance at which the drawn line leaves each panel. Gives None if the data or the curves
    run out. Unlike work_readings, it carries only thousandths, since those decide where the line is
    drawn and whether an example is refused."""
    distances = []
    for family, table, setting in zip(guides, tables, settings):
        distance = follow(family, table, key, setting)
        if distance is None or follow(table.rows, table, key, setting) is None:
            return None
        key = round(distance, 3)
        distances.append(key)
    return distances


def work_readings(families, tables, key, settings):
    """Lists the exact distance that leaves each panel, as far as these curves go. What's written is
    rounded from these."""
    readings = []
    for family, table, setting in zip(families, tables, settings):
        key = follow(family, table, key, setting)
        if key is None:
            break
        readings.append(key)
    return readings


def work_tables(tables, key, settings):
    """Gives the tables' exact answer, or None if they have none."""
    readings = work_readings([table.rows for table in tables], tables, key, settings)
    return readings[-1] if len(readings) == len(tables) else None


def work_range(guides, tables, key, settings, slip):
    """Gives the least and the greatest answer of a careful student, or None, and whether one can run off."""
    low, high, can_run_off = key, key, False
    for family, table, setting in zip(guides, tables, settings):
        reaching = [at for at in family if follow(family, table, at, setting) is not None]
        if not reaching or high < min(reaching) or low > max(reaching):
            return None, True
        can_run_off |= low < min(reaching) or high > max(reaching)
        low = max(follow(family, table, max(low, min(reaching)), setting) - slip, 0)
        high = follow(family, table, min(high, max(reaching)), setting) + slip
    return (low, high), can_run_off
