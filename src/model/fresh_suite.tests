// Compares a suite that's made afresh with the model.
import json
import server/scenarios { run_command }
import ../main { failure, saved_rows, with_plan }
import ../plan { InvalidPlan, Plan }
import ./model {
  Names, allowed_cases, check_keeping_changes_nothing, expected_pair_table, lines_about_untested,
  random_plan, saved_cases,
}

test "the saved tables keep every promise, for any plan" (seed: Int) with scenarios {
  var plan = random_plan(seed, padded: "on ")
  if plan.settings.any((_, values) => values.has("on") and values.has("on ")) {
    expect Plan.read(json.encode(plan)) fails InvalidPlan { .. }
    plan = random_plan(seed, padded: "off ")
  }

  allowed = allowed_cases(plan)
  with_plan(json.encode(plan), () => {
    result = run_command("plan.json --out out --effort 100")
    if allowed.is_empty() {
      expect result == failure(1, "plan.json: every possible case is forbidden")
      return
    }

    expect result.exit_code == 0
    numbered = saved_cases(plan)
    cases = numbered.values()
    expect numbered.keys() == List.filled_by(cases.size, at => at + 1)
    expect cases.all(case => allowed.has(case))
    expect saved_rows("pairs.csv") == expected_pair_table(plan, allowed, numbered)

    // A value is reported just if no allowed case has it, and just if the suite doesn't.
    about_untested = result.stderr.cut_text("The suite has").0
    expect about_untested == lines_about_untested(plan, allowed)
    expect about_untested == lines_about_untested(plan, cases)

    var required = List<Names>()
    for case in plan.required { required.push_unique(case) }
    expect cases.first_items(required.size) == required
    expect required.all(case => cases.count(each => each == case) == 1)
    check_keeping_changes_nothing()
  })
}
