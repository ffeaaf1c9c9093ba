#!/usr/bin/env python3
"""Times whole runs of the built program, $PROGRAM, on plans that tie one setting to another."""

import sys
import unittest

sys.dont_write_bytecode = True
from plans import tied_plan
from program import save

# Each run takes a few seconds. This leaves room for a slow or busy machine.
TIME_LIMIT = 60

SIZES = {"country": 195, "currency": 150, "language": 100, "region": 10, "browser": 5, "account": 4}


def evenly_tied(names, ties):
    """Each tie gives value i of one setting value i mod n of another, and forbids the rest."""
    settings = {name: [f"{name}{at}" for at in range(SIZES[name])] for name in names}
    return tied_plan(settings, ties, lambda at, rows: [rows[at % len(rows)]])


class TiedSettingsTest(unittest.TestCase):
    def test_countries_and_currencies(self):
        plan = evenly_tied(["country", "currency", "browser", "account"], [("country", "currency")])
        self.assertIn("The suite has 975 cases. The old one had 975.", save(plan, timeout=TIME_LIMIT))

    def test_ties_in_any_order_or_number_made_afresh_and_kept(self):
        tie = ("country", "currency")
        for names, ties in [
            (["account", "browser", "currency", "country"], [tie]),
            (["browser", "currency", "language", "country"], [tie, ("country", "language")]),
            (["region", "country", "currency", "browser"], [tie, ("currency", "region")]),
            (["country", "region", "currency", "browser"], [tie, ("region", "browser")]),
        ]:
            with self.subTest(names=names, ties=ties):
                plan = evenly_tied(names, ties)
                save(plan, timeout=TIME_LIMIT)
                plan["settings"]["theme"] = ["light", "dark"]
                stderr = save(plan, "--keep", "out/suite.csv", timeout=TIME_LIMIT)
                self.assertIn("added 0, retired 0.", stderr)


unittest.main()
