import random
import ./plan { Combination }
import ./samples { every_case, forbid, plan_of }

fn rules_out(plan: Plan, one: (Size, Size), other: (Size, Size)) -> Bool {
  var dead_ends = DeadEnds.new(plan)
  pair = forbid([one, other])
  dead_ends.rules_out(pair[0], pair[1])
}

// Forbids any two of these settings to have the same value.
fn all_different(settings: [Size], value_count: Size) -> List<Combination> {
  var forbidden = List<Combination>()
  for at, second in settings {
    for first in settings[..at] {
      for value in 0..value_count { forbidden.push(forbid([(first, value), (second, value)])) }
    }
  }

  forbidden
}

// Returns a plan and its allowed cases. Many pairs are only ruled out by several combinations.
fn tangled_plan(edit rng: random.Rng) -> (Plan, List<Case>) {
  counts = List.filled_by(6, _ => Size(1 + (1 + rng.below(4)) / 2))
  var plan = plan_of(counts), allowed = every_case(counts)
  for _ in 0..rng.below(16) {
    var settings: List<Size> = [0, 1, 2, 3, 4, 5]
    rng.shuffle(edit settings)
    size = [1, 2, 2, 2, 2, 3, 3, 4][rng.below(8)]
    choices = settings[..size].map(setting => (setting, Size(rng.below(counts[setting]))))
    plan.forbidden.push(forbid(choices))
    allowed.retain(case => choices.any(((setting, value)) => case[setting] != value))
  }

  (plan, allowed)
}

test "a pair is ruled out just when a list of every case has no allowed one with it" (seed: Int) {
  var rng = random.new(seed)
  (plan, allowed) = tangled_plan(edit rng)
  counts: List<Size> = plan.settings.map(setting => setting.values.size)
  var dead_ends = DeadEnds.new(plan)
  for second in 0..counts.size {
    for first in 0..second {
      for values in every_case([counts[first], counts[second]]) {
        pair = forbid([(first, values[0]), (second, values[1])])
        is_possible = allowed.any(case => case[first] == values[0] and case[second] == values[1])
        expect dead_ends.rules_out(pair[0], pair[1]) == not is_possible
      }
    }
  }
}

test "some choices are completed to the first allowed case that makes them" (seed: Int) {
  var rng = random.new(seed)
  (plan, allowed) = tangled_plan(edit rng)
  var dead_ends = DeadEnds.new(plan)
  for is_chosen in every_case([2, 2, 2, 2, 2, 2]) {
    var choices = List<Choice>()
    for at, setting in plan.settings {
      value = rng.below(setting.values.size)
      if is_chosen[at] == 1 { choices.push(Choice { setting: at, value }) }
    }

    expect dead_ends.complete(choices)
      == allowed.first_where(case => choices.all(choice => case[choice.setting] == choice.value))
  }
}

test "a pair is ruled out at the end of a long chain of forbidden combinations" {
  // Each setting has to differ from the next.
  var plan = plan_of(List.filled(60, Size(2)))
  for setting in 0..59 {
    plan.forbidden.append(all_different([setting, setting + 1], 2))
  }

  expect rules_out(plan, (0, 0), (59, 0))
  expect not rules_out(plan, (0, 0), (59, 1))
}

test "a dead end is found without trying each way to fill in the other settings" {
  // The first 60 settings can be filled in 2^30 ways, and the last three in none.
  var plan = plan_of(List.filled(63, Size(2)))
  for setting in 0..60 by 2 {
    plan.forbidden.append(all_different([setting, setting + 1], 2))
  }

  expect not rules_out(plan, (0, 0), (1, 1))

  plan.forbidden.append(all_different([60, 61, 62], 2))
  expect rules_out(plan, (0, 0), (1, 1))
}

test "a dead end that's reached in many orders is only worked out once" {
  // 14 settings can't all differ with 13 values. Trying each order would take 11! steps.
  settings = List.filled_by(14, setting => Size(setting))
  plan = Plan { ..plan_of(List.filled(14, Size(13))), forbidden: all_different(settings, 13) }
  expect rules_out(plan, (0, 0), (1, 1))
}
