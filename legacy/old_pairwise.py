"""The old generator: makes test cases that cover every allowed pair of values.

    python3 old_pairwise.py PLAN.json

`settings` maps each setting to its values. A case, or a forbidden combination, maps settings to
one value each. A pair is allowed if some whole case has it, and has no forbidden combination.
"""

import collections
import csv
import functools
import itertools
import json
import sys


def make_suite(settings, forbidden=(), required=()):
    """Returns the old suite: the generated cases, after the cleanup."""
    return drop_duplicates(generate_cases(settings, forbidden, required))


def generate_cases(settings, forbidden=(), required=()):
    """Returns the required cases, and then cases that cover every allowed pair."""
    solver = _Solver(settings)
    sets = solver.sets_of(frozenset(combination.items()) for combination in forbidden)
    cases = [dict(case) for case in required]
    covered = set()
    for first, second in _all_pairs(settings):
        if (first, second) in covered:
            continue

        left = solver.after_choosing(solver.after_choosing(sets, first), second)
        if solver.can_avoid(left):
            choices = _fill_in([first, second], settings, left, covered, solver)
            covered.update(itertools.permutations(choices, 2))
            case = dict(choices)
            cases.append({setting: case[setting] for setting in settings})

    return cases


def drop_duplicates(cases):
    """The old cleanup: drops each case that's the same as an earlier one."""
    return list({frozenset(case.items()): case for case in cases}.values())


def _all_pairs(settings):
    for first, second in itertools.combinations(settings, 2):
        for first_value, second_value in itertools.product(settings[first], settings[second]):
            yield (first, first_value), (second, second_value)


def _fill_in(pair, settings, sets, covered, solver):
    """Gives each other setting the allowed value that covers the most new pairs."""
    choices = list(pair)
    for setting, values in settings.items():
        if setting in dict(pair):
            continue

        options = [(setting, value) for value in values]
        options.sort(key=lambda option: sum((made, option) in covered for made in choices))
        choice = next(
            each for each in options if solver.can_avoid(solver.after_choosing(sets, each))
        )
        sets = solver.after_choosing(sets, choice)
        choices.append(choice)

    return choices


def _independent_groups(sets):
    """Splits sets into groups that have no setting in common."""
    groups = []
    for each in sets:
        names, members = set(each.settings), [each]
        for group in [group for group in groups if group[0] & names]:
            groups.remove(group)
            names |= group[0]
            members += group[1]
        groups.append((names, members))

    return [frozenset(members) for _, members in groups]


class _ForbiddenSet:
    """Forbidden combinations of the same settings. It takes thousands to tie one to another."""

    def __init__(self, combinations):
        self.combinations = combinations
        self.choices = frozenset().union(*combinations)
        self.settings = frozenset(setting for setting, _ in self.choices)


class _Solver:
    """Finds out whether the open settings can be filled in with no forbidden combination."""

    def __init__(self, settings):
        self.choices = {
            setting: [(setting, value) for value in values] for setting, values in settings.items()
        }
        self.answers = {}

        # The same combinations always give the same set, so each is only gone through once.
        self._set_of = functools.cache(_ForbiddenSet)
        self._split = functools.cache(self._split)
        self._join = functools.cache(self._join)

    def sets_of(self, combinations):
        by_settings = collections.defaultdict(list)
        for combination in combinations:
            by_settings[frozenset(setting for setting, _ in combination)].append(combination)
        return [self._set_of(frozenset(alike)) for alike in by_settings.values()]

    def after_choosing(self, sets, choice):
        """What's left of the combinations that a case could still have. An empty one is in it."""
        setting, _ = choice
        left = {}
        for each in sets:
            rest = self._split(each, setting).get(choice) if setting in each.settings else each
            if rest:
                alike = left.get(rest.settings)
                left[rest.settings] = self._join(alike, rest) if alike else rest

        return left.values()

    def _split(self, forbidden_set, setting):
        """For each of the setting's choices, what's left of the combinations that have it."""
        choices = frozenset(self.choices[setting])
        rests = collections.defaultdict(list)
        for combination in forbidden_set.combinations:
            (choice,) = combination & choices
            rests[choice].append(combination - {choice})
        return {choice: self._set_of(frozenset(rest)) for choice, rest in rests.items()}

    def _join(self, one, other):
        return self._set_of(one.combinations | other.combinations)

    def can_avoid(self, sets):
        if not all(each.settings for each in sets):
            return False

        # A setting with a value that no combination names can avoid them all, by taking that value.
        named = set().union(*(each.choices for each in sets))
        tight = {
            setting
            for setting in {setting for each in sets for setting in each.settings}
            if named.issuperset(self.choices[setting])
        }
        hard = [each for each in sets if each.settings <= tight]
        return all(self._can_avoid_group(group) for group in _independent_groups(hard))

    def _can_avoid_group(self, sets):
        if sets not in self.answers:
            alone = set().union(*(each.choices for each in sets if len(each.settings) == 1))
            options = [
                [choice for choice in self.choices[setting] if choice not in alone]
                for setting in {setting for each in sets for setting in each.settings}
            ]
            fewest = min(options, key=len)
            self.answers[sets] = any(
                self.can_avoid(self.after_choosing(sets, choice)) for choice in fewest
            )

        return self.answers[sets]


def main(path):
    with open(path, encoding="utf-8") as file:
        plan = json.load(file)

    writer = csv.DictWriter(sys.stdout, list(plan["settings"]))
    writer.writeheader()
    writer.writerows(make_suite(**plan))


if __name__ == "__main__":
    main(*sys.argv[1:])
