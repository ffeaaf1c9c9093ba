"""Builds plans for the scripts in this folder."""

import itertools


def numbered_settings(value_counts):
    """Settings s0, s1 and so on, whose values are v0, v1 and so on."""
    return {f"s{at}": [f"v{n}" for n in range(count)] for at, count in enumerate(value_counts)}


def tied_plan(settings, ties, pick_rows):
    """Each tie names a setting, and then those that depend on it.

    A row has a value for each of those. `pick_rows(at, rows)` returns the rows that go with the
    first setting's value at that position, and all the others are forbidden.
    """
    forbidden = []
    for names in ties:
        rows = list(itertools.product(*(settings[name] for name in names[1:])))
        for at, value in enumerate(settings[names[0]]):
            allowed = pick_rows(at, rows)
            forbidden += [dict(zip(names, [value, *row])) for row in rows if row not in allowed]
    return {"settings": settings, "forbidden": forbidden}
