"""The Python side of old_generator.stet. Positions stand in for the names of settings and values."""

import old_pairwise


def generate(value_counts, forbidden, required):
    cases = old_pairwise.generate_cases(
        {setting: range(count) for setting, count in enumerate(value_counts)},
        [{choice.setting: choice.value for choice in combination} for combination in forbidden],
        [dict(enumerate(case)) for case in required],
    )
    return [[case[setting] for setting in range(len(value_counts))] for case in cases]
