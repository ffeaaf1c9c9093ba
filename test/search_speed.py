#!/usr/bin/env python3
"""Times the search in the built program, $PROGRAM, on plans that forbid thousands of combinations."""

import os
import pathlib
import random
import sys
import unittest

sys.dont_write_bytecode = True
from plans import numbered_settings, tied_plan
from program import save


def randomly_tied(value_counts, tied, most_rows):
    """Each value of the first setting goes with a few rows of the next `tied`, and no others."""
    rng = random.Random(1)
    settings = numbered_settings(value_counts)
    tie = list(settings)[: 1 + tied]
    return tied_plan(settings, [tie], lambda _, rows: rng.sample(rows, rng.randint(1, most_rows)))


def cpu_seconds(plan, effort):
    before = os.times().children_user
    save(plan, "--effort", str(effort))
    return os.times().children_user - before


def search_seconds_per_case(plan):
    """A move looks at a share of the cases. With no effort, all but the search is still done."""
    seconds = cpu_seconds(plan, 30_000) - cpu_seconds(plan, 0)
    return seconds / (len(pathlib.Path("out/suite.csv").read_bytes().splitlines()) - 1)


class SearchSpeedTest(unittest.TestCase):
    @classmethod
    def setUpClass(cls):
        # Comparing with a plan that has no ties makes this fair to a slow machine.
        cls.with_no_ties = search_seconds_per_case(randomly_tied([10] * 6, tied=0, most_rows=1))

    def check_ties_cost_little(self, plan, most_times=10):
        self.assertLess(search_seconds_per_case(plan) / self.with_no_ties, most_times)

    def test_countries_that_each_have_a_currency_or_two(self):
        self.check_ties_cost_little(randomly_tied([50, 30, 10, 6, 4], tied=1, most_rows=2))

    def test_long_lists_of_countries_and_currencies(self):
        self.check_ties_cost_little(randomly_tied([195, 150, 5, 4], tied=1, most_rows=2), most_times=3)

    def test_ties_of_any_width(self):
        for value_counts, tied, most_rows in [
            ([40, 40, 6, 4], 1, 6),
            ([15, 10, 8, 6, 4], 2, 4),
            ([8, 6, 5, 4, 4, 3], 3, 10),
        ]:
            with self.subTest(value_counts=value_counts, tied=tied):
                self.check_ties_cost_little(randomly_tied(value_counts, tied, most_rows))


unittest.main()
