"""Makes sure that the made-up charts include enough of each kind of case.

A check of one chart returns a Counter of the kinds that it came across.
"""
from collections import Counter


def check_each(check, seeds):
    return sum(map(check, seeds), Counter())


def require_at_least(least, counts, *kinds):
    for kind in kinds:
        assert counts[kind] >= least, f"too few cases of {kind!r}: {counts}"
