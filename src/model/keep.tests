// Compares --keep with the model. The steps are those in NOTES.md.
import json
import random
import server/scenarios { run_command }
import ../main { failure, saved_rows, with_earlier }
import ./model {
  ClientPlan, Names, Numbered, allowed_cases, check_keeping_changes_nothing, expected_pair_table,
  has_all, lines_about_untested, random_earlier, random_plan, saved_cases, shuffled_file,
}

// The first step.
fn why_ruled_out(plan: ClientPlan, allowed: [Names], earlier: Names) -> Text? {
  for name, values in plan.settings {
    if earlier.get(name) is some(value) and not values.has(value) {
      return "\"{value}\" isn't a value of \"{name}\""
    }
  }

  if allowed.any(case => has_all(case, earlier)) { none } else { "it's forbidden" }
}

fn has_own_pair(cases: Numbered, number: Int) -> Bool {
  cases[number].any((first, x) => cases[number].any((second, y) => {
    first != second and cases.count((_, case) => case[first] == x and case[second] == y) == 1
  }))
}

// The last step. `cases` has all that the first three steps gave.
fn without_needless(take cases: Numbered, untaken: [Int]) -> Numbered {
  for number in reverse untaken {
    if not has_own_pair(cases, number) { cases.retain((other, _) => other != number) }
  }

  cases
}

fn value_positions(plan: ClientPlan, case: Names) -> List<Int> {
  plan.settings.map((name, values) => values.find(case[name]) else panic("it's allowed"))
}

fn check_steps(
  plan: ClientPlan,
  allowed: [Names],
  earlier: Numbered,
  cases: Numbered,
  has_new: Bool,
) {
  highest = earlier.keys().max() else 0
  added = cases.keys().filter(number => not earlier.has(number))
  expect added == List.filled_by(added.size, at => highest + 1 + at)
  expect earlier.all((number, was) => has_all(cases.get(number) else was, was))

  var untaken = earlier.keys().filter(n => why_ruled_out(plan, allowed, earlier[n]) is none)
  var required = List<Names>(), missing = List<Names>()
  for case in plan.required { required.push_unique(case) }
  for case in required {
    match untaken.find_where(number => has_all(case, earlier[number])) {
      some(at) => expect cases.get(untaken.remove(at)) == case
      none => missing.push(case)
    }
  }

  expect added.first_items(missing.size).map(number => cases[number]) == missing
  chosen = added[missing.size..]
  expect chosen.map(number => value_positions(plan, cases[number])).is_sorted()
  expect (chosen + untaken).all(number => not cases.has(number) or has_own_pair(cases, number))

  // The values that a retired case had for new settings aren't shown, so it can't be put back.
  if has_new { return }

  var before_last_step = copy cases
  for number in untaken { before_last_step[number] = earlier[number] }
  expect chosen.all(number => has_own_pair(before_last_step, number))
  expect without_needless(before_last_step, untaken) == cases
}

fn lines_about_earlier(
  plan: ClientPlan,
  allowed: [Names],
  earlier: Numbered,
  cases: Numbered,
) -> List<Text> {
  var lines = List<Text>()
  for number, was in earlier {
    if cases.has(number) { continue }
    why = why_ruled_out(plan, allowed, was) else "other cases test its pairs"
    lines.push("Case {number} is retired: {why}.")
  }

  kept = cases.count((number, _) => earlier.has(number))
  lines + ["Kept {kept}, added {cases.size - kept}, retired {lines.size}."]
}

test "--keep gives what the four steps in NOTES.md do" (seed: Int) with scenarios {
  plan = random_plan(seed, padded: "off ")
  allowed = allowed_cases(plan)
  var rng = random.new(~seed)
  (columns, earlier) = random_earlier(plan, edit rng)
  effort = [0, 3, 100][rng.below(3)]
  with_earlier(json.encode(plan), shuffled_file(columns, earlier, edit rng), () => {
    result = run_command("plan.json --keep earlier.csv --out out --effort {effort}")
    if allowed.is_empty() {
      expect result == failure(1, "plan.json: every possible case is forbidden")
      return
    }

    expect result.exit_code == 0
    cases = saved_cases(plan)
    expect cases.all((_, case) => allowed.has(case))
    expect saved_rows("pairs.csv") == expected_pair_table(plan, allowed, cases)
    check_steps(plan, allowed, earlier, cases, has_new: columns.size < plan.settings.size)
    about_untested = lines_about_untested(plan, allowed)
    about_earlier = lines_about_earlier(plan, allowed, earlier, cases).join("\n")
    expect result.stderr.starts_with(
      "{about_untested}{about_earlier}\nThe suite has {cases.size} case"
    )
    check_keeping_changes_nothing()
  })
}
