"""The old generator: makes test cases that cover every allowed pair of values.

    python3 old_pairwise.py PLAN.json

`settings` maps each setting to its values. A case, or a forbidden combination, maps settings to
one value each. A pair is allowed if some whole case has it, and has no forbidden combination.
"""

import collections
import csv
import functools
import itertools
import json
import sys


def make_suite(settings, forbidden=(), required=()):
    """Returns the old suite: the generated cases, after the cleanup."""
    return drop_duplicates(generate_cases(settings, forbidden, required))


def generate_cases(settings, forbidden=(), required=()):
    """Returns the required cases, and then cases that cover every allowed pair."""
    solver = _Solver(settings)
    tables = solver.tables_of(frozenset(combination.items()) for combination in forbidden)
    cases = [dict(case) for case in required]
    covered = set()
    for first, second in _all_pairs(settings):
        if (first, second) in covered:
            continue

        left = solver.after_choosing(solver.after_choosing(tables, first), second)
        if solver.can_avoid(left):
            choices = _fill_in([first, second], settings, left, covered, solver)
            covered.update(itertools.permutations(choices, 2))
            case = dict(choices)
            cases.append({setting: case[setting] for setting in settings})

    return cases


def drop_duplicates(cases):
    """The old cleanup: drops each case that's the same as an earlier one."""
    return list({frozenset(case.items()): case for case in cases}.values())


def _all_pairs(settings):
    for first, second in itertools.combinations(settings, 2):
        for first_value, second_value in itertools.product(settings[first], settings[second]):
            yield (first, first_value), (second, second_value)


def _fill_in(pair, settings, tables, covered, solver):
    """Gives each other setting the allowed value that covers the most new pairs."""
    choices = list(pair)
    for setting, values in settings.items():
        if setting in dict(pair):
            continue

        options = [(setting, value) for value in values]
        options.sort(key=lambda option: sum((made, option) in covered for made in choices))
        choice = next(
            each for each in options if solver.can_avoid(solver.after_choosing(tables, each))
        )
        tables = solver.after_choosing(tables, choice)
        choices.append(choice)

    return choices


def _independent_groups(tables):
    """Splits tables into groups that have no setting in common."""
    groups = []
    for table in tables:
        names, members = set(table.settings), [table]
        for group in [group for group in groups if group[0] & names]:
            groups.remove(group)
            names |= group[0]
            members += group[1]
        groups.append((names, members))

    return [frozenset(members) for _, members in groups]


class _Table:
    """Rules that all name the same settings. It takes thousands to tie one setting to another."""

    def __init__(self, rules):
        self.rules = rules
        self.choices = frozenset().union(*rules)
        self.settings = frozenset(setting for setting, _ in self.choices)


class _Solver:
    """Finds out whether the open settings can be filled in without breaking a rule."""

    def __init__(self, settings):
        self.choices = {
            setting: [(setting, value) for value in values] for setting, values in settings.items()
        }
        self.answers = {}

        # The same rules always give the same table, so each is only gone through once.
        self._table = functools.cache(_Table)
        self._split = functools.cache(self._split)
        self._join = functools.cache(self._join)

    def tables_of(self, rules):
        by_settings = collections.defaultdict(list)
        for rule in rules:
            by_settings[frozenset(setting for setting, _ in rule)].append(rule)
        return [self._table(frozenset(alike)) for alike in by_settings.values()]

    def after_choosing(self, tables, choice):
        """What's left of the rules that can still be broken. An empty one has been broken."""
        setting, _ = choice
        left = {}
        for table in tables:
            rest = self._split(table, setting).get(choice) if setting in table.settings else table
            if rest:
                alike = left.get(rest.settings)
                left[rest.settings] = self._join(alike, rest) if alike else rest

        return left.values()

    def _split(self, table, setting):
        """For each of the setting's choices, what's left of the table's rules that have it."""
        choices = frozenset(self.choices[setting])
        rests = collections.defaultdict(list)
        for rule in table.rules:
            (choice,) = rule & choices
            rests[choice].append(rule - {choice})
        return {choice: self._table(frozenset(rules)) for choice, rules in rests.items()}

    def _join(self, one, other):
        return self._table(one.rules | other.rules)

    def can_avoid(self, tables):
        if not all(table.settings for table in tables):
            return False

        # A setting with a value that no rule names can take that value, which avoids its rules.
        named = set().union(*(table.choices for table in tables))
        tight = {
            setting
            for setting in {setting for table in tables for setting in table.settings}
            if named.issuperset(self.choices[setting])
        }
        hard = [table for table in tables if table.settings <= tight]
        return all(self._can_avoid_group(group) for group in _independent_groups(hard))

    def _can_avoid_group(self, tables):
        if tables not in self.answers:
            alone = set().union(*(table.choices for table in tables if len(table.settings) == 1))
            options = [
                [choice for choice in self.choices[setting] if choice not in alone]
                for setting in {setting for table in tables for setting in table.settings}
            ]
            fewest = min(options, key=len)
            self.answers[tables] = any(
                self.can_avoid(self.after_choosing(tables, choice)) for choice in fewest
            )

        return self.answers[tables]


def main(path):
    with open(path, encoding="utf-8") as file:
        plan = json.load(file)

    writer = csv.DictWriter(sys.stdout, list(plan["settings"]))
    writer.writeheader()
    writer.writerows(make_suite(**plan))


if __name__ == "__main__":
    main(*sys.argv[1:])
