"""The old generator: makes test cases that cover every allowed pair of values.

    python3 old_pairwise.py PLAN.json

`settings` maps each setting to its values. A case, or a forbidden combination, maps settings to
one value each. A pair is allowed if some whole case has it, and has no forbidden combination.
"""

import csv
import itertools
import json
import sys


def make_suite(settings, forbidden=(), required=()):
    """Returns the old suite: the generated cases, after the cleanup."""
    return drop_duplicates(generate_cases(settings, forbidden, required))


def generate_cases(settings, forbidden=(), required=()):
    """Returns the required cases, and then cases that cover every allowed pair."""
    rules = frozenset(frozenset(combination.items()) for combination in forbidden)
    solver = _Solver(settings)
    cases = [dict(case) for case in required]
    covered = set()
    for first, second in _all_pairs(settings):
        if (first, second) in covered:
            continue

        rules_left = _after_choosing(_after_choosing(rules, first), second)
        if solver.can_avoid(rules_left):
            choices = _fill_in([first, second], settings, rules_left, covered, solver)
            covered.update(itertools.permutations(choices, 2))
            case = dict(choices)
            cases.append({setting: case[setting] for setting in settings})

    return cases


def drop_duplicates(cases):
    """The old cleanup: drops each case that's the same as an earlier one."""
    return list({frozenset(case.items()): case for case in cases}.values())


def _all_pairs(settings):
    for first, second in itertools.combinations(settings, 2):
        for first_value, second_value in itertools.product(settings[first], settings[second]):
            yield (first, first_value), (second, second_value)


def _fill_in(pair, settings, rules, covered, solver):
    """Gives each other setting the allowed value that covers the most new pairs."""
    choices = list(pair)
    for setting, values in settings.items():
        if setting in dict(pair):
            continue

        options = [(setting, value) for value in values]
        options.sort(key=lambda option: sum((made, option) in covered for made in choices))
        choice = next(each for each in options if solver.can_avoid(_after_choosing(rules, each)))
        rules = _after_choosing(rules, choice)
        choices.append(choice)

    return choices


def _after_choosing(rules, choice):
    """Returns what's left of the rules that can still be broken. An empty one has been broken."""
    setting, _ = choice
    return frozenset(
        rule - {choice}
        for rule in rules
        if choice in rule or all(other != setting for other, _ in rule)
    )


def _independent_groups(rules):
    """Splits rules into groups that have no setting in common."""
    groups = []
    for rule in rules:
        names, members = {setting for setting, _ in rule}, [rule]
        for group in [group for group in groups if group[0] & names]:
            groups.remove(group)
            names |= group[0]
            members += group[1]
        groups.append((names, members))

    return [frozenset(members) for _, members in groups]


class _Solver:
    """Finds out whether the open settings can be filled in without breaking a rule."""

    def __init__(self, settings):
        self.settings = settings
        self.answers = {}

    def can_avoid(self, rules):
        if frozenset() in rules:
            return False

        # A setting with a value that no rule names can take that value, which avoids its rules.
        named = {choice for rule in rules for choice in rule}
        tight = {
            setting
            for setting in {setting for setting, _ in named}
            if all((setting, value) in named for value in self.settings[setting])
        }
        hard = [rule for rule in rules if all(setting in tight for setting, _ in rule)]
        return all(self._can_avoid_group(group) for group in _independent_groups(hard))

    def _can_avoid_group(self, rules):
        if rules not in self.answers:
            options = {
                setting: [
                    (setting, value)
                    for value in self.settings[setting]
                    if frozenset([(setting, value)]) not in rules
                ]
                for setting in {setting for rule in rules for setting, _ in rule}
            }
            fewest = min(options.values(), key=len)
            self.answers[rules] = any(
                self.can_avoid(_after_choosing(rules, choice)) for choice in fewest
            )

        return self.answers[rules]


def main(path):
    with open(path, encoding="utf-8") as file:
        plan = json.load(file)

    writer = csv.DictWriter(sys.stdout, list(plan["settings"]))
    writer.writeheader()
    writer.writerows(make_suite(**plan))


if __name__ == "__main__":
    main(*sys.argv[1:])
