#!/usr/bin/env python3
"""Runs the built program, $PROGRAM, and judges the files that it saves by their names alone."""

import collections
import csv
import itertools
import json
import os
import pathlib
import random
import re
import shutil
import stat
import sys
import unittest

PROJECT = pathlib.Path(__file__).resolve().parent.parent
sys.dont_write_bytecode = True
sys.path.insert(0, str(PROJECT / "legacy"))
import old_pairwise
from plans import numbered_settings
from program import run, save


def read_rows(path):
    with open(path, encoding="utf-8-sig", newline="") as file:
        return list(csv.reader(file))[1:]


def saved_cases(settings):
    return {int(row[0]): dict(zip(settings, row[1:], strict=True)) for row in read_rows("out/suite.csv")}


def where_tested(numbered_cases):
    numbers = collections.defaultdict(list)
    for number, case in numbered_cases:
        for first, second in itertools.combinations(case.items(), 2):
            numbers[first + second].append(number)
    return numbers


def random_plan(value_counts, forbidden_count):
    rng = random.Random(1)
    settings = numbered_settings(value_counts)
    forbidden = [
        {name: rng.choice(settings[name][1:]) for name in rng.sample(list(settings), rng.randint(2, 3))}
        for _ in range(forbidden_count)
    ]
    required = [{name: values[0] for name, values in settings.items()}]
    return {"settings": settings, "forbidden": forbidden, "required": required}


class CommandTest(unittest.TestCase):
    def setUp(self):
        shutil.rmtree("out", ignore_errors=True)

    def shrink(self, plan):
        """Saves a fresh suite, and returns the sizes of the old suite and the new.

        It checks the suite's numbers, required cases, size and pairs, the pair table and standard
        error. The plan mustn't have a value that no case can have.
        """
        suite = pathlib.Path("out/suite.csv")
        held = suite.read_bytes() if suite.exists() else None
        stderr = save(plan)

        settings, old = plan["settings"], old_pairwise.make_suite(**plan)
        rows = read_rows("out/suite.csv")
        cases = [dict(zip(settings, row[1:], strict=True)) for row in rows]
        self.assertEqual([int(row[0]) for row in rows], list(range(1, len(rows) + 1)))
        copied = "" if held in [None, suite.read_bytes()] else "The earlier suite is in earlier-1.csv.\n"
        self.assertEqual(stderr, f"{copied}The suite has {len(cases):,} cases. The old one had {len(old):,}.\n")

        self.assertEqual(cases[: len(plan["required"])], plan["required"])
        self.assertLessEqual(len(cases), len(old))
        self.check_pairs(plan, dict(enumerate(cases, 1)), old)
        return len(old), len(cases)

    def keep(self, plan, earlier_settings):
        """Keeps the saved suite in place, and returns how many cases were added and retired."""
        earlier = saved_cases(earlier_settings)
        stderr = save(plan, "--keep", "out/suite.csv")

        cases = saved_cases(plan["settings"])
        retired = [int(number) for number in re.findall(r"Case (\d+) is retired", stderr)]
        self.assertEqual(retired, sorted(earlier.keys() - cases.keys()))
        for number, case in cases.items():
            self.assertTrue(number > max(earlier) or earlier[number].items() <= case.items())
        self.assertTrue(all(case in cases.values() for case in plan["required"]))
        self.check_pairs(plan, cases, old_pairwise.make_suite(**plan))
        return len(cases.keys() - earlier.keys()), len(retired)

    def check_pairs(self, plan, cases, old):
        settings, tested = plan["settings"], where_tested(cases.items())
        self.assertEqual(tested.keys(), where_tested(enumerate(old)).keys())
        for case in cases.values():
            self.assertTrue(all(value in settings[name] for name, value in case.items()))
            self.assertFalse(any(each.items() <= case.items() for each in plan["forbidden"]))

        table = read_rows("out/pairs.csv")
        listed = {
            tuple(pair): [int(number) for number in tested_in.split(" ", 1)[1].split(", ")]
            for *pair, tested_in in table
            if not tested_in.startswith("none")
        }
        self.assertEqual(listed, tested)
        every_pair = [
            [first, x, second, y]
            for first, second in itertools.combinations(settings, 2)
            for x, y in itertools.product(settings[first], settings[second])
        ]
        self.assertEqual([row[:4] for row in table], every_pair)

    def test_the_example(self):
        plan = json.loads((PROJECT / "examples/portal.json").read_text())
        self.assertEqual(self.shrink(plan), (19, 16))

    def test_names_in_any_script(self):
        settings = {"భాష": ["తెలుగు", "اردو"], "account, type": ['the "gold" tier', "two\nlines"]}
        self.assertEqual(self.shrink({"settings": settings, "forbidden": [], "required": []}), (4, 4))

    def test_a_private_table_stays_private(self):
        plan = random_plan([2, 2], 0)
        self.shrink(plan)
        os.chmod("out/pairs.csv", 0o600)
        self.shrink(plan)
        self.assertEqual(oct(os.stat("out/pairs.csv").st_mode & 0o777), "0o600")

    def test_a_second_run_changes_only_what_the_files_say(self):
        def details():
            return {path.name: path.lstat().st_mode for path in out.iterdir()}

        out = pathlib.Path("out")
        for name, mode, is_link in itertools.product(["suite.csv", "pairs.csv"], [0o640, 0o666], [False, True]):
            with self.subTest(name=name, mode=oct(mode), is_link=is_link):
                shutil.rmtree(out, ignore_errors=True)
                self.shrink(random_plan([2, 2], 0))
                (out / name).chmod(mode)
                if is_link:
                    (out / name).rename(out / "linked.csv")
                    (out / name).symlink_to("linked.csv")

                before = details()
                self.shrink(random_plan([3, 3], 0))
                self.assertEqual(details(), before | {"earlier-1.csv": (out / "suite.csv").stat().st_mode})

    def test_a_copy_has_the_suites_bytes_and_permissions_and_an_unused_name(self):
        out = pathlib.Path("out")
        for mode, is_link in itertools.product([0o600, 0o640, 0o664, 0o777], [False, True]):
            with self.subTest(mode=oct(mode), is_link=is_link):
                shutil.rmtree(out, ignore_errors=True)
                (out / "earlier-1.csv").mkdir(parents=True)
                (out / "earlier-2.csv").symlink_to("nothing.csv")
                if is_link:
                    (out / "suite.csv").symlink_to("linked.csv")
                (out / "suite.csv").write_bytes(b"caf\xe9\0\r")
                (out / "suite.csv").chmod(mode)

                save(random_plan([2, 2], 0))
                self.assertEqual((out / "earlier-3.csv").read_bytes(), b"caf\xe9\0\r")
                self.assertEqual((out / "earlier-3.csv").lstat().st_mode, stat.S_IFREG | mode)

    def test_a_copy_is_not_overwritten_through_a_link(self):
        out = pathlib.Path("out")
        for name in ["suite.csv", "pairs.csv"]:
            with self.subTest(name=name):
                shutil.rmtree(out, ignore_errors=True)
                save(random_plan([2, 2], 0))
                save(random_plan([2, 3], 0))
                (out / name).unlink()
                (out / name).symlink_to("earlier-1.csv")

                before = {path: path.read_bytes() for path in out.iterdir()}
                save(random_plan([3, 3], 0), exit_code=2)
                self.assertEqual({path: path.read_bytes() for path in out.iterdir()}, before)

    def test_the_new_copy_is_not_overwritten_through_a_link(self):
        save(random_plan([2, 2], 0))
        held = pathlib.Path("out/suite.csv").read_bytes()
        os.remove("out/pairs.csv")
        os.symlink("earlier-1.csv", "out/pairs.csv")
        save(random_plan([3, 3], 0), exit_code=2)
        self.assertEqual(pathlib.Path("out/earlier-1.csv").read_bytes(), held)

    def test_a_suite_that_is_a_pipe_is_refused(self):
        os.mkdir("out")
        os.mkfifo("out/suite.csv")
        save(random_plan([2, 2], 0), exit_code=2)
        self.assertEqual(os.listdir("out"), ["suite.csv"])

    def test_a_large_plan_loses_a_quarter_of_its_cases(self):
        old_size, size = self.shrink(random_plan([10] * 30, 100))
        self.assertLess(size, old_size * 3 / 4)

    def test_a_large_suite_is_kept_through_several_changes(self):
        plan = random_plan([10] * 20, 60)
        settings = plan["settings"]
        self.shrink(plan)
        self.assertEqual(self.keep(plan, settings), (0, 0))

        settings["s3"].append("new")
        self.assertEqual(self.keep(plan, settings), (10, 0))

        earlier_settings = list(settings)
        settings["theme"] = ["light", "dark"]
        plan["required"][0]["theme"] = "dark"
        plan["forbidden"].append({"theme": "light", "s5": "v1"})
        self.assertEqual(self.keep(plan, earlier_settings), (0, 0))

        settings["s3"].remove("new")
        self.assertEqual(self.keep(plan, settings)[1], 10)

    def test_a_long_suite_is_grouped_and_then_kept_in_other_groups(self):
        def group_by(name, *options):
            save(plan, "--group-by", name, *options)
            cases = saved_cases(settings)
            groups = itertools.groupby(case[name] for case in cases.values())
            self.assertEqual([value for value, _ in groups], settings[name])
            self.check_pairs(plan, cases, ungrouped)
            return cases

        plan = random_plan([40, 30, 3], 0)
        settings = plan["settings"]
        self.shrink(plan)
        ungrouped = list(saved_cases(settings).values())

        grouped = group_by("s1")
        self.assertCountEqual(grouped.values(), ungrouped)
        self.assertEqual(list(grouped), list(range(1, len(ungrouped) + 1)))
        self.assertEqual(group_by("s2", "--keep", "out/suite.csv"), grouped)

    def test_long_lists_of_values(self):
        self.shrink(random_plan([60, 50, 4, 3], 20))

    def test_pairs_that_are_only_ruled_out_by_many_combinations_together(self):
        # Twenty settings in a row each have to match the next.
        plan = random_plan([3] * 24, 0)
        for at in range(19):
            for x, y in itertools.permutations(["v0", "v1", "v2"], 2):
                plan["forbidden"].append({f"s{at}": x, f"s{at + 1}": y})
        self.shrink(plan)

        reasons = collections.Counter(row[4] for row in read_rows("out/pairs.csv"))
        self.assertEqual(reasons["none: forbidden"], 19 * 6)
        self.assertEqual(reasons["none: every case with it is forbidden"], (20 * 19 // 2 - 19) * 6)

    def test_long_tables_are_printed_as_they_are_saved(self):
        plan = random_plan([40, 30, 3], 10)
        self.shrink(plan)
        stdout, _ = run(plan)
        printed = [[re.split("  +", line) for line in text.splitlines()[1:]] for text in stdout.split("\n\n")]
        self.assertEqual(printed, [read_rows("out/suite.csv"), read_rows("out/pairs.csv")])


unittest.main()
