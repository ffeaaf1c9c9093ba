// Compares --group-by with the model.
import json
import random
import server/scenarios { CommandResult, read_file, run_command }
import ../main { copy_line, saved_rows, with_earlier }
import ./model {
  ClientPlan, Names, Numbered, allowed_cases, check_keeping_changes_nothing, expected_pair_table,
  listed_cases, random_earlier, random_plan, saved_cases, shuffled_file, some_of,
}

fn in_groups(plan: ClientPlan, name: Str, cases: [Names]) -> List<Names> {
  var listed = List<Names>()
  for value in plan.settings[name] {
    // The allowed cases are already in the plan's order of values, first setting first.
    for case in plan.required + allowed_cases(plan) {
      if case[name] == value and cases.has(case) { listed.push_unique(case) }
    }
  }

  listed
}

fn numbered_down_the_page(listed: [Names], kept: Numbered, highest: Int) -> Numbered {
  var numbered: Numbered = Map(), last = highest
  for case in listed {
    if kept.keys().first_where(number => kept[number] == case) is some(own) {
      numbered[own] = case
    } else {
      last += 1
      numbered[last] = case
    }
  }

  numbered
}

test "--group-by only rearranges what the same command gives without it" (seed: Int, is_kept: Bool)
    with scenarios {
  plan = random_plan(seed, padded: "off ")
  allowed = allowed_cases(plan)
  var rng = random.new(~seed)
  name = some_of(plan.settings.keys(), 1, edit rng)[0]
  (columns, in_file) = random_earlier(plan, edit rng)
  earlier: Numbered = if is_kept { in_file } else { Map() }
  command = "plan.json --out out --effort 100" + if is_kept { " --keep earlier.csv" } else { "" }
  with_earlier(json.encode(plan), shuffled_file(columns, earlier, edit rng), () => {
    result = run_command(command)
    ungrouped: Numbered = if allowed.is_empty() { Map() } else { saved_cases(plan) }
    before = read_file("out/suite.csv")
    grouped = run_command("{command} --group-by '{name}'")
    copied = if read_file("out/suite.csv") == before { "" } else { copy_line(1) }
    stderr = result.stderr.replace("The suite has", copied + "The suite has")
    expect grouped == CommandResult { ..result, stderr }
    if allowed.is_empty() { return }

    var kept = copy ungrouped
    kept.retain((number, _) => earlier.has(number))
    listed = in_groups(plan, name, ungrouped.values())
    expected = numbered_down_the_page(listed, kept, highest: earlier.keys().max() else 0)
    expect listed_cases(plan).entry_list() == expected.entry_list()

    rising = Map.of(expected.keys().sorted(), number => (number, expected[number]))
    expect saved_rows("pairs.csv") == expected_pair_table(plan, allowed, rising)
    check_keeping_changes_nothing("--group-by '{name}'")
  })
}
