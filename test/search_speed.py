#!/usr/bin/env python3
"""Times the search in the built program, $PROGRAM, on plans that have thousands of rules."""

import itertools
import json
import os
import pathlib
import random
import subprocess
import unittest


def table_plan(value_counts, tied, most_rows):
    """Each value of the first setting goes with a few rows of the next `tied`, and no others."""
    rng = random.Random(1)
    settings = {f"s{at}": [f"v{n}" for n in range(count)] for at, count in enumerate(value_counts)}
    names = list(settings)[: 1 + tied]
    rows = list(itertools.product(*(settings[name] for name in names[1:])))
    forbidden = []
    for value in settings["s0"]:
        allowed = rng.sample(rows, rng.randint(1, most_rows))
        forbidden += [dict(zip(names, [value, *row])) for row in rows if row not in allowed]
    return {"settings": settings, "forbidden": forbidden}


def cpu_seconds(effort):
    before = os.times().children_user
    command = [os.environ["PROGRAM"], "plan.json", "--out", "out", "--effort", str(effort)]
    subprocess.run(command, capture_output=True, check=True)
    return os.times().children_user - before


def search_seconds_per_case(plan):
    """A move looks at a share of the cases. With no effort, all but the search is still done."""
    pathlib.Path("plan.json").write_text(json.dumps(plan))
    seconds = cpu_seconds(30_000) - cpu_seconds(0)
    return seconds / (len(pathlib.Path("out/suite.csv").read_bytes().splitlines()) - 1)


class SearchSpeedTest(unittest.TestCase):
    @classmethod
    def setUpClass(cls):
        # Comparing with a plan that has no rules makes this fair to a slow machine.
        cls.with_no_rules = search_seconds_per_case(table_plan([10] * 6, tied=0, most_rows=1))

    def check_rules_cost_little(self, plan, most_times=10):
        self.assertLess(search_seconds_per_case(plan) / self.with_no_rules, most_times)

    def test_countries_that_each_have_a_currency_or_two(self):
        self.check_rules_cost_little(table_plan([50, 30, 10, 6, 4], tied=1, most_rows=2))

    def test_long_lists_of_countries_and_currencies(self):
        self.check_rules_cost_little(table_plan([195, 150, 5, 4], tied=1, most_rows=2), most_times=3)

    def test_tables_of_any_width(self):
        for value_counts, tied, most_rows in [
            ([40, 40, 6, 4], 1, 6),
            ([15, 10, 8, 6, 4], 2, 4),
            ([8, 6, 5, 4, 4, 3], 3, 10),
        ]:
            with self.subTest(value_counts=value_counts, tied=tied):
                self.check_rules_cost_little(table_plan(value_counts, tied, most_rows))


unittest.main()
