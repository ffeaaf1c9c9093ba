#!/usr/bin/env python3
"""Tests the old Python module by itself, against a list of every possible case."""

import itertools
import pathlib
import random
import sys
import unittest

sys.dont_write_bytecode = True
sys.path.insert(0, str(pathlib.Path(__file__).resolve().parent.parent / "legacy"))
import old_pairwise


def pairs_in(cases):
    return {frozenset(pair) for case in cases for pair in itertools.combinations(case.items(), 2)}


def allowed_cases(settings, forbidden):
    cases = [dict(zip(settings, values)) for values in itertools.product(*settings.values())]
    return [case for case in cases if not any(each.items() <= case.items() for each in forbidden)]


def greedy_cases(settings, allowed):
    """The generator's cases, in its order, worked out with no solver."""
    cases = []
    for one, other in itertools.combinations(settings, 2):
        for x, y in itertools.product(settings[one], settings[other]):
            case, covered = {one: x, other: y}, pairs_in(cases)
            ways = [way for way in allowed if case.items() <= way.items()]
            if not ways or frozenset(case.items()) in covered:
                continue

            for name in [name for name in settings if name not in case]:
                values = [value for value in settings[name] if any(way[name] == value for way in ways)]
                case[name] = min(values, key=lambda value: len(pairs_in([case | {name: value}]) & covered))
                ways = [way for way in ways if way[name] == case[name]]
            cases.append(case)

    return cases


class OldGeneratorTest(unittest.TestCase):
    def test_covers_exactly_the_allowed_pairs(self):
        rng = random.Random(1)
        for _ in range(2000):
            settings = {name: range(rng.randint(1, 3)) for name in "abcdef"[: rng.randint(2, 6)]}
            forbidden = []
            for _ in range(rng.randint(0, 8)):
                names = rng.sample(list(settings), min(rng.choice([1, 2, 2, 2, 3, 3]), len(settings)))
                forbidden.append({name: rng.choice(settings[name]) for name in names})
            allowed = allowed_cases(settings, forbidden)
            required = rng.sample(allowed, min(rng.randint(0, 2), len(allowed)))

            suite = old_pairwise.make_suite(settings, forbidden, required)
            with self.subTest(settings=settings, forbidden=forbidden, required=required):
                self.assertEqual(pairs_in(suite), pairs_in(allowed))
                self.assertEqual(suite[: len(required)], required)
                self.assertTrue(all(case in allowed and suite.count(case) == 1 for case in suite))

    def test_sets_of_combinations_give_the_same_cases_as_with_no_solver(self):
        rng = random.Random(1)
        for _ in range(500):
            settings = {name: range(rng.randint(1, 4)) for name in "abcde"}
            forbidden = []
            for _ in range(rng.randint(0, 6)):
                names, share = rng.sample(list(settings), rng.randint(1, 4)), rng.random() * 0.6
                rows = itertools.product(*(settings[name] for name in names))
                forbidden += [dict(zip(names, row)) for row in rows if rng.random() < share]

            with self.subTest(settings=settings, forbidden=forbidden):
                expected = greedy_cases(settings, allowed_cases(settings, forbidden))
                self.assertEqual(old_pairwise.generate_cases(settings, forbidden), expected)

    def test_the_cleanup_drops_only_exact_repeats(self):
        first, second = {"a": 1, "b": 1}, {"a": 1, "b": 2}
        self.assertEqual(old_pairwise.drop_duplicates([first, second, first]), [first, second])

    def test_a_dead_end_in_the_last_setting_is_found_without_trying_all_the_others(self):
        settings = {number: range(2) for number in range(60)}
        forbidden = [{0: 0, 59: 0}, {1: 0, 59: 1}]
        covered = pairs_in(old_pairwise.make_suite(settings, forbidden))
        self.assertNotIn(frozenset([(0, 0), (1, 0)]), covered)
        self.assertEqual(len(covered), 60 * 59 // 2 * 4 - 3)


unittest.main()
