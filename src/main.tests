// These tests run the real main, and the real Python, on a simulated machine.
import glue
import server/scenarios { CommandResult, check_concurrent, read_file, run_command, write_file }
import ./old_generator { OldGenerator }

const small_plan = """
  \{
    "settings": \{"browser": ["Edge", "Safari"], "system": ["Windows", "macOS"]},
    "forbidden": [\{"browser": "Safari", "system": "Windows"}],
    "required": [\{"system": "macOS", "browser": "Safari"}]
  }
  """

const small_summary = "The suite has 3 cases. The old one had 3.\n"

fn with_plan(plan: Str, scene: fn()) {
  scenarios.run(main, autostart: false, files: [("plan.json", plan)], scene)
}

fn failure(exit_code: u8, message: Str) -> CommandResult {
  CommandResult { exit_code, stderr: "fewer-cases: {message}\n" }
}

test "the suite is printed, and then where each pair is tested" with scenarios {
  stdout = """
    case  browser  system
    1     Safari   macOS
    2     Edge     Windows
    3     Edge     macOS

    setting 1  value 1  setting 2  value 2  tested in
    browser    Edge     system     Windows  case 2
    browser    Edge     system     macOS    case 3
    browser    Safari   system     Windows  none: forbidden
    browser    Safari   system     macOS    case 1

    """

  with_plan(small_plan, () => {
    expect run_command("plan.json") == CommandResult { stdout, stderr: small_summary }
  })
}

test "a plan that's missing or wrong is refused" with scenarios {
  with_plan(small_plan.replace(`"Safari", "system"`, `"Opera", "system"`), () => {
    expect run_command("other.json") == failure(2, `"other.json": no such file or folder`)
    expect run_command("plan.json")
      == failure(1, `plan.json: forbidden combination 1: "browser" has no value "Opera"`)
  })
}

test "a plan that allows no case is refused" with scenarios {
  with_plan(`{"settings": {"a": ["x"], "b": ["y"]}, "forbidden": [{"b": "y"}]}`, () => {
    expect run_command("plan.json") == failure(1, "plan.json: every possible case is forbidden")
  })
}

test "a plan is refused if its rules together allow no case" with scenarios {
  // No two of the three settings may be the same, and there are only two values.
  plan = """
    \{
      "settings": \{"a": ["x", "y"], "b": ["x", "y"], "c": ["x", "y"]},
      "forbidden": [
        \{"a": "x", "b": "x"}, \{"a": "x", "c": "x"}, \{"b": "x", "c": "x"},
        \{"a": "y", "b": "y"}, \{"a": "y", "c": "y"}, \{"b": "y", "c": "y"}
      ]
    }
    """

  with_plan(plan, () => {
    expect run_command("plan.json") == failure(1, "plan.json: every possible case is forbidden")
  })
}

const example: [u8] = embed "../examples/portal.json"

fn with_example(scene: fn()) { with_plan(example.utf8_lossy(), scene) }

test "more --effort gives a smaller suite" with scenarios {
  // One of the old cases has no pair of its own, and goes without a move.
  (option, size) = each(("--effort 0", 18), ("--effort 5", 17), ("--effort 2000", 16), ("", 16))
  with_example(() => {
    expect run_command("plan.json {option}").stderr
      == "The suite has {size} cases. The old one had 19.\n"
  })
}

test "a --seed always gives the same suite, and another gives another" with scenarios {
  with_example(() => {
    expect run_command("plan.json --seed 0") == run_command("plan.json")
    expect run_command("plan.json --seed 1") == run_command("plan.json --seed 1")
    suites = [0, 1, 2, -1].map(seed => run_command("plan.json --seed {seed}"))
    expect suites.all(suite => suite.exit_code == 0)
    expect Set.of(suites.map(suite => suite.stdout)).size == 4
  })
}

test "a wrong option is refused, and not ignored" with scenarios {
  option = each("--effort -1", "--effort lots", "--seed 1.5", "--sed 1")
  with_plan(small_plan, () => {
    result = run_command("plan.json {option}")
    expect result.exit_code == 2 and result.stdout == ""
    expect result.stderr.contains(option.cut(' ').0)
  })
}

const other_plan = `{"settings": {"a": ["x"], "b": ["y"]}}`

fn saved_tables() -> (Text?, Text?) { (read_file("out/suite.csv"), read_file("out/pairs.csv")) }

const other_suite = "\u{feff}case,a,b\r\n1,x,y\r\n"
const other_pairs = "\u{feff}setting 1,value 1,setting 2,value 2,tested in\r\na,x,b,y,case 1\r\n"

test "--out saves both tables, in place of an earlier run's" with scenarios {
  with_plan(small_plan, () => {
    write_file("other.json", other_plan)
    expect run_command("plan.json --out out") == CommandResult { stderr: small_summary }
    expect run_command("other.json --out out").exit_code == 0
    expect saved_tables() == (other_suite, other_pairs)
  })
}

test "two runs that save in one folder act as if one ran after the other" with scenarios {
  with_plan(small_plan, () => {
    write_file("other.json", other_plan)
    check_concurrent("plan.json --out out", "other.json --out out")
  })
}

test "whatever fails, a saved table belongs to the suite beside it" with scenarios {
  with_plan(small_plan, () => {
    write_file("other.json", other_plan)
    expect run_command("plan.json --out out").exit_code == 0
    (old_suite, old_pairs) = saved_tables()

    result = simulate(() => run_command("other.json --out out"))
    (suite, pairs) = saved_tables()
    expect suite == old_suite or suite == other_suite
    expect pairs is none or pairs == if suite == old_suite { old_pairs } else { other_pairs }
    expect result.exit_code != 0 or (suite == other_suite and pairs == other_pairs)
  })
}

test "nothing is saved if the old generator fails, or breaks the client's rules" with scenarios {
  with_plan(small_plan, () => {
    OldGenerator.generate.answer_next(:failed(glue.LibraryError { message: "MemoryError" }))
    expect run_command("plan.json --out out") == failure(3, "the old generator failed: MemoryError")

    OldGenerator.generate.answer_next(:ok([[1, 1], [1, 0]]))
    expect run_command("plan.json --out out")
      == failure(3, "the old generator's suite is wrong: a case has a forbidden combination")
    expect saved_tables() == (none, none)
  })
}

test "a pair that the old generator missed isn't passed off as forbidden" with scenarios {
  missed = failure(3, "the old generator's suite is wrong: an allowed pair isn't tested")
  with_plan(small_plan, () => {
    OldGenerator.generate.answer_next(:ok([[1, 1], [0, 0]]))
    expect run_command("plan.json") == missed

    write_file("other.json", other_plan)
    OldGenerator.generate.answer_next(:ok([]))
    expect run_command("other.json --out out") == missed
    expect saved_tables() == (none, none)
  })
}
