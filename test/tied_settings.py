#!/usr/bin/env python3
"""Times whole runs of the built program, $PROGRAM, on plans that tie one setting to another."""

import json
import os
import pathlib
import subprocess
import unittest

# Each run takes a few seconds. This leaves room for a slow or busy machine.
TIME_LIMIT = 60

SIZES = {"country": 195, "currency": 150, "language": 100, "region": 10, "browser": 5, "account": 4}


def tied_plan(names, ties):
    """Each tie gives value i of one setting value i mod n of another, and forbids the rest."""
    settings = {name: [f"{name}{at}" for at in range(SIZES[name])] for name in names}
    forbidden = [
        {one: x, other: y}
        for one, other in ties
        for i, x in enumerate(settings[one])
        for j, y in enumerate(settings[other])
        if j != i % SIZES[other]
    ]
    return {"settings": settings, "forbidden": forbidden}


def run(plan, *options):
    pathlib.Path("plan.json").write_text(json.dumps(plan))
    command = [os.environ["PROGRAM"], "plan.json", "--out", "out", *options]
    return subprocess.run(command, capture_output=True, text=True, check=True, timeout=TIME_LIMIT).stderr


class TiedSettingsTest(unittest.TestCase):
    def test_countries_and_currencies(self):
        plan = tied_plan(["country", "currency", "browser", "account"], [("country", "currency")])
        self.assertIn("The suite has 975 cases. The old one had 975.", run(plan))

    def test_ties_in_any_order_or_number_made_afresh_and_kept(self):
        tie = ("country", "currency")
        for names, ties in [
            (["account", "browser", "currency", "country"], [tie]),
            (["browser", "currency", "language", "country"], [tie, ("country", "language")]),
            (["region", "country", "currency", "browser"], [tie, ("currency", "region")]),
            (["country", "region", "currency", "browser"], [tie, ("region", "browser")]),
        ]:
            with self.subTest(names=names, ties=ties):
                plan = tied_plan(names, ties)
                run(plan)
                plan["settings"]["theme"] = ["light", "dark"]
                self.assertIn("added 0, retired 0.", run(plan, "--keep", "out/suite.csv"))


unittest.main()
