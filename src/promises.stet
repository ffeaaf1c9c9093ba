// The promises made to the client, and the check that decides whether a list of cases keeps them.
// The spec functions say what each promise means, and share no code with the check.
import ./plan { Case, Choice, Combination, Plan, has_combination }

pub table Breach   | message: Str {
  not_runnable     | "a case doesn't give each setting one of its values"
  forbidden        | "a case has a forbidden combination"
  required_missing | "a required case is missing"
  pair_lost        | "a pair is no longer tested"
  grown            | "the suite has grown"
  pair_missed      | "an allowed pair isn't tested"
}

pub spec fn is_whole(plan: Plan, case: [Size]) -> Bool {
  case.size == plan.settings.size
    and every setting in 0..case.size { case[setting] < plan.settings[setting].values.size }
}

pub spec fn makes_choice(case: [Size], choice: Choice) -> Bool {
  choice.setting < case.size and case[choice.setting] == choice.value
}

pub spec fn makes_all(case: [Size], choices: [Choice]) -> Bool {
  every choice in choices { makes_choice(case, choice) }
}

pub spec fn avoids(case: [Size], forbidden: [Combination]) -> Bool {
  every combination in forbidden {
    any choice in combination { not makes_choice(case, choice) }
  }
}

pub spec fn is_allowed(plan: Plan, case: [Size]) -> Bool {
  is_whole(plan, case) and avoids(case, plan.forbidden)
}

pub spec fn all_can_run(plan: Plan, cases: [Case]) -> Bool {
  every case in cases { is_whole(plan, case) }
}

pub spec fn none_is_forbidden(plan: Plan, cases: [Case]) -> Bool {
  every case in cases { avoids(case, plan.forbidden) }
}

// Of all the cases that anyone could write, none that has both values is allowed.
pub spec fn cannot_be_tested(plan: Plan, one: Choice, other: Choice) -> Bool {
  every case: Case {
    if makes_choice(case, one) and makes_choice(case, other) { not is_allowed(plan, case) }
  }
}

pub spec fn keeps_required(plan: Plan, cases: [Case]) -> Bool {
  every required in plan.required { cases.has(required) }
}

// Whatever values an old case gives these two settings, some new case gives them too.
spec fn keeps_pairs_of(first: Int, second: Int, old_cases: [Case], cases: [Case]) -> Bool {
  every was in old_cases {
    any case in cases {
      case.get(first) == was.get(first) and case.get(second) == was.get(second)
    }
  }
}

pub spec fn keeps_pairs(plan: Plan, old_cases: [Case], cases: [Case]) -> Bool {
  every second in 0..plan.settings.size {
    every first in 0..second { keeps_pairs_of(first, second, old_cases, cases) }
  }
}

// Whatever values any allowed case gives these two settings, one of `cases` gives them too.
pub spec fn tests_allowed_pairs_of(plan: Plan, first: Int, second: Int, cases: [Case]) -> Bool {
  every allowed: Case {
    if is_allowed(plan, allowed) {
      any case in cases {
        case.get(first) == allowed.get(first) and case.get(second) == allowed.get(second)
      }
    }
  }
}

pub spec fn tests_allowed_pairs(plan: Plan, cases: [Case]) -> Bool {
  every second in 0..plan.settings.size {
    every first in 0..second { tests_allowed_pairs_of(plan, first, second, cases) }
  }
}

// The old cleanup left one of each different case. Only --keep gives a suite any room to grow.
pub spec fn has_not_grown(old_cases: [Case], room_to_grow: Int, cases: [Case]) -> Bool {
  cases.size <= Set.of(old_cases).size + room_to_grow
}

// Returns the first promise that `cases` would break as a replacement for `old_cases`.
// It's for coverage.stet to find a pair that they both miss.
pub fn find_breach(
  plan: Plan,
  old_cases: [Case],
  cases: [Case],
  room_to_grow: Size = 0,
) -> Breach? {
  claim (result is none)
    == (all_can_run(plan, cases)
      and none_is_forbidden(plan, cases)
      and keeps_required(plan, cases)
      and keeps_pairs(plan, old_cases, cases)
      and has_not_grown(old_cases, room_to_grow, cases))

  if not cases.all(case => can_run(plan, case)) { return :not_runnable }
  if cases.any(case => is_forbidden(plan, case)) { return :forbidden }
  if not plan.required.all(required => cases.has(required)) { return :required_missing }
  if loses_a_pair(plan, old_cases, cases) { return :pair_lost }
  if cases.size > Set.of(old_cases).size + room_to_grow { return :grown }
  none
}

pub fn can_run(plan: Plan, case: [Size]) -> Bool {
  if case.size != plan.settings.size { return false }
  for setting, value in case {
    if value >= plan.settings[setting].values.size { return false }
  }

  true
}

pub fn is_forbidden(plan: Plan, case: [Size]) -> Bool {
  plan.forbidden.any(combination => has_combination(case, combination))
}

fn loses_a_pair(plan: Plan, old_cases: [Case], cases: [Case]) -> Bool {
  claim result == not keeps_pairs(plan, old_cases, cases)

  for second in 0..plan.settings.size {
    for first in 0..second {
      if loses_a_pair_of(first, second, old_cases, cases) { return true }
    }
  }

  false
}

fn loses_a_pair_of(first: Int, second: Int, old_cases: [Case], cases: [Case]) -> Bool {
  claim result == not keeps_pairs_of(first, second, old_cases, cases)

  tested = Set.of(cases.map(case => (case.get(first), case.get(second))))
  old_cases.any(was => not tested.has((was.get(first), was.get(second))))
}
