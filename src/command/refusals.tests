// Runs that give no suite, because of the plan, an option or the old generator.
import server/scenarios { run_command, write_file }
import ../main {
  failure, keep, one_case_plan, one_case_suite, saved_tables, small_plan, with_earlier, with_plan,
}
import ../old_generator { OldGenerator }

test "a plan that's missing or wrong is refused" with scenarios {
  with_plan(small_plan.replace(`"Safari", "system"`, `"Opera", "system"`), () => {
    expect run_command("other.json") == failure(2, `"other.json": no such file or folder`)
    expect run_command("plan.json")
      == failure(1, `plan.json: forbidden combination 1: "browser" has no value "Opera"`)
  })
}

test "a plan is refused if a required case is forbidden" with scenarios {
  plan = """
    \{
      "settings": \{"browser": ["Chrome", "Safari"], "account": ["guest", "admin"]},
      "forbidden": [\{"browser": "Safari", "account": "admin"}],
      "required": [\{"browser": "Safari", "account": "admin"}]
    }
    """

  with_plan(plan, () => {
    expect run_command("plan.json")
      == failure(1, "plan.json: required case 1 has forbidden combination 1")
  })
}

test "a stray space doesn't get a forbidden combination into the suite" with scenarios {
  with_plan(small_plan.replace(`"Edge", "Safari"`, `"Edge", "Safari", "Safari "`), () => {
    expect run_command("plan.json")
      == failure(1, `plan.json: values 2 and 3 of "browser" both look like "Safari"`)
  })
}

test "two values are refused if they differ only in their spaces" with scenarios {
  plan = `{"settings": {"system": ["Windows 11", "macOS", "Windows  11 "], "account": ["guest"]}}`
  with_plan(plan, () => {
    expect run_command("plan.json")
      == failure(1, `plan.json: values 1 and 3 of "system" both look like "Windows 11"`)
  })
}

test "a plan that allows no case is refused" with scenarios {
  with_plan(`{"settings": {"a": ["x"], "b": ["y"]}, "forbidden": [{"b": "y"}]}`, () => {
    expect run_command("plan.json") == failure(1, "plan.json: every possible case is forbidden")
  })
}

test "a plan is refused if its forbidden combinations together allow no case" with scenarios {
  // No two of the three settings may be the same, and there are only two values.
  plan = """
    \{
      "settings": \{"a": ["x", "y"], "b": ["x", "y"], "c": ["x", "y"]},
      "forbidden": [
        \{"a": "x", "b": "x"}, \{"a": "x", "c": "x"}, \{"b": "x", "c": "x"},
        \{"a": "y", "b": "y"}, \{"a": "y", "c": "y"}, \{"b": "y", "c": "y"}
      ]
    }
    """

  with_plan(plan, () => {
    expect run_command("plan.json") == failure(1, "plan.json: every possible case is forbidden")
  })
}

test "a plan is refused if the only value that's left goes with no other" with scenarios {
  plan = """
    \{
      "settings": \{"browser": ["Chrome", "Safari"], "account": ["guest", "admin"]},
      "forbidden": [
        \{"browser": "Chrome"},
        \{"browser": "Safari", "account": "guest"},
        \{"browser": "Safari", "account": "admin"}
      ]
    }
    """

  with_plan(plan, () => {
    expect run_command("plan.json") == failure(1, "plan.json: every possible case is forbidden")
  })
}

test "a wrong option is refused, and not ignored" with scenarios {
  option = each("--effort -1", "--effort lots", "--seed 1.5", "--sed 1")
  with_plan(small_plan, () => {
    result = run_command("plan.json {option}")
    expect result.exit_code == 2 and result.stdout == ""
    expect result.stderr.contains(option.cut(' ').0)
  })
}

test "a pair that the old generator missed isn't passed off as forbidden" with scenarios {
  missed = failure(3, "the old generator's suite is wrong: an allowed pair isn't tested")
  with_plan(small_plan, () => {
    OldGenerator.generate.answer_next(:ok([[1, 1], [0, 0]]))
    expect run_command("plan.json") == missed

    write_file("other.json", one_case_plan)
    OldGenerator.generate.answer_next(:ok([]))
    expect run_command("other.json --out out") == missed
    expect saved_tables() == (none, none)
  })
}

test "earlier cases don't excuse a pair that the old generator missed" with scenarios {
  with_earlier(one_case_plan, one_case_suite, () => {
    OldGenerator.generate.answer_next(:ok([]))
    expect keep() == failure(3, "the old generator's suite is wrong: an allowed pair isn't tested")
  })
}
