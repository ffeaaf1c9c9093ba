// These tests run the real main, and the real Python, on a simulated machine.
import csv
import glue
import server/scenarios { CommandResult, read_file, run_command, write_file }
import ./old_generator { OldGenerator }

// This has a forbidden combination and a required case, and its suite has three cases.
pub const small_plan = """
  \{
    "settings": \{"browser": ["Edge", "Safari"], "system": ["Windows", "macOS"]},
    "forbidden": [\{"browser": "Safari", "system": "Windows"}],
    "required": [\{"system": "macOS", "browser": "Safari"}]
  }
  """

// The smallest plan that there is, and the files that --out saves for it.
pub const one_case_plan = `{"settings": {"a": ["x"], "b": ["y"]}}`
pub const one_case_suite = "\u{feff}case,a,b\r\n1,x,y\r\n"

pub const one_case_pairs =
  "\u{feff}setting 1,value 1,setting 2,value 2,tested in\r\na,x,b,y,case 1\r\n"

pub const example: [u8] = embed "../examples/portal.json"

pub fn with_plan(plan: Str, scene: fn()) {
  scenarios.run(main, autostart: false, files: [("plan.json", plan)], scene)
}

pub fn with_example(scene: fn()) { with_plan(example.utf8_lossy(), scene) }

pub fn with_earlier(plan: Str, saved: Str, scene: fn()) {
  with_plan(plan, () => {
    write_file("earlier.csv", saved)
    scene()
  })
}

pub const keep_in_place = "--keep out/suite.csv --out out"

pub fn keep() -> CommandResult { run_command("plan.json --keep earlier.csv") }

pub fn group_by(setting: Str) -> CommandResult { run_command("plan.json --group-by '{setting}'") }

pub fn saved_tables() -> (Text?, Text?) { (read_file("out/suite.csv"), read_file("out/pairs.csv")) }

pub fn saved_rows(name: Str) -> List<List<Text>> {
  csv.rows(read_file("out/{name}") else panic("it wasn't saved"), ',')
}

pub fn failure(exit_code: u8, message: Str) -> CommandResult {
  CommandResult { exit_code, stderr: "fewer-cases: {message}\n" }
}

pub fn copy_line(number: Int) -> Text { "The earlier suite is in earlier-{number}.csv.\n" }

// The last line on standard error, in a run that succeeds.
pub fn sizes_line(size: Int, old_size: Int) -> Text {
  noun = if size == 1 { "case" } else { "cases" }
  "The suite has {size} {noun}. The old one had {old_size}.\n"
}

test "the suite is printed, and then where each pair is tested" with scenarios {
  stdout = """
    case  browser  system
    1     Safari   macOS
    2     Edge     Windows
    3     Edge     macOS

    setting 1  value 1  setting 2  value 2  tested in
    browser    Edge     system     Windows  case 2
    browser    Edge     system     macOS    case 3
    browser    Safari   system     Windows  none: forbidden
    browser    Safari   system     macOS    case 1

    """

  with_plan(small_plan, () => {
    expect run_command("plan.json") == CommandResult { stdout, stderr: sizes_line(3, 3) }
  })
}

test "a plan that's missing or wrong is refused" with scenarios {
  with_plan(small_plan.replace(`"Safari", "system"`, `"Opera", "system"`), () => {
    expect run_command("other.json") == failure(2, `"other.json": no such file or folder`)
    expect run_command("plan.json")
      == failure(1, `plan.json: forbidden combination 1: "browser" has no value "Opera"`)
  })
}

test "a stray space doesn't get a forbidden combination into the suite" with scenarios {
  with_plan(small_plan.replace(`"Edge", "Safari"`, `"Edge", "Safari", "Safari "`), () => {
    expect run_command("plan.json")
      == failure(1, `plan.json: values 2 and 3 of "browser" both look like "Safari"`)
  })
}

test "a plan that allows no case is refused" with scenarios {
  with_plan(`{"settings": {"a": ["x"], "b": ["y"]}, "forbidden": [{"b": "y"}]}`, () => {
    expect run_command("plan.json") == failure(1, "plan.json: every possible case is forbidden")
  })
}

test "a plan is refused if its rules together allow no case" with scenarios {
  // No two of the three settings may be the same, and there are only two values.
  plan = """
    \{
      "settings": \{"a": ["x", "y"], "b": ["x", "y"], "c": ["x", "y"]},
      "forbidden": [
        \{"a": "x", "b": "x"}, \{"a": "x", "c": "x"}, \{"b": "x", "c": "x"},
        \{"a": "y", "b": "y"}, \{"a": "y", "c": "y"}, \{"b": "y", "c": "y"}
      ]
    }
    """

  with_plan(plan, () => {
    expect run_command("plan.json") == failure(1, "plan.json: every possible case is forbidden")
  })
}

test "more --effort gives a smaller suite" with scenarios {
  // One of the old cases has no pair of its own, and goes without a move.
  (option, size) = each(("--effort 0", 18), ("--effort 5", 17), ("--effort 2000", 16), ("", 16))
  with_example(() => {
    expect run_command("plan.json {option}").stderr == sizes_line(size, 19)
  })
}

test "a --seed always gives the same suite, and another gives another" with scenarios {
  with_example(() => {
    expect run_command("plan.json --seed 0") == run_command("plan.json")
    expect run_command("plan.json --seed 1") == run_command("plan.json --seed 1")
    suites = [0, 1, 2, -1].map(seed => run_command("plan.json --seed {seed}"))
    expect suites.all(suite => suite.exit_code == 0)
    expect Set.of(suites.map(suite => suite.stdout)).size == 4
  })
}

test "a wrong option is refused, and not ignored" with scenarios {
  option = each("--effort -1", "--effort lots", "--seed 1.5", "--sed 1")
  with_plan(small_plan, () => {
    result = run_command("plan.json {option}")
    expect result.exit_code == 2 and result.stdout == ""
    expect result.stderr.contains(option.cut(' ').0)
  })
}

test "nothing is saved if the old generator fails, or breaks the client's rules" with scenarios {
  with_plan(small_plan, () => {
    OldGenerator.generate.answer_next(:failed(glue.LibraryError { message: "MemoryError" }))
    expect run_command("plan.json --out out") == failure(3, "the old generator failed: MemoryError")

    OldGenerator.generate.answer_next(each(:timed_out, :canceled, :malformed))
    expect run_command("plan.json --out out")
      == failure(3, "the old generator failed: it gave no answer")

    OldGenerator.generate.answer_next(:ok([[1, 1], [1, 0]]))
    expect run_command("plan.json --out out")
      == failure(3, "the old generator's suite is wrong: a case has a forbidden combination")
    expect saved_tables() == (none, none)
  })
}

test "a pair that the old generator missed isn't passed off as forbidden" with scenarios {
  missed = failure(3, "the old generator's suite is wrong: an allowed pair isn't tested")
  with_plan(small_plan, () => {
    OldGenerator.generate.answer_next(:ok([[1, 1], [0, 0]]))
    expect run_command("plan.json") == missed

    write_file("other.json", one_case_plan)
    OldGenerator.generate.answer_next(:ok([]))
    expect run_command("other.json --out out") == missed
    expect saved_tables() == (none, none)
  })
}

test "earlier cases don't excuse a pair that the old generator missed" with scenarios {
  with_earlier(one_case_plan, one_case_suite, () => {
    OldGenerator.generate.answer_next(:ok([]))
    expect keep() == failure(3, "the old generator's suite is wrong: an allowed pair isn't tested")
  })
}

test "a browser that's forbidden on every system is reported" with scenarios {
  plan = """
    \{
      "settings": \{"browser": ["Chrome", "Safari"], "system": ["Windows", "macOS"]},
      "forbidden": [
        \{"browser": "Safari", "system": "Windows"},
        \{"browser": "Safari", "system": "macOS"}
      ]
    }
    """

  stdout = """
    case  browser  system
    1     Chrome   Windows
    2     Chrome   macOS

    setting 1  value 1  setting 2  value 2  tested in
    browser    Chrome   system     Windows  case 1
    browser    Chrome   system     macOS    case 2
    browser    Safari   system     Windows  none: forbidden
    browser    Safari   system     macOS    none: forbidden

    """

  stderr = "No case can have \"Safari\" for \"browser\".\n" + sizes_line(2, 2)
  with_plan(plan, () => {
    expect group_by("system") == CommandResult { stdout, stderr }
  })
}

test "a value that's only ruled out by way of another is reported too" with scenarios {
  plan = """
    \{
      "settings": \{
        "account": ["guest", "member"],
        "payment": ["UPI", "card"],
        "system": ["Android"]
      },
      "forbidden": [
        \{"account": "guest", "payment": "card"},
        \{"account": "member", "system": "Android"}
      ]
    }
    """

  messages = """
    No case can have "member" for "account".
    No case can have "card" for "payment".

    """

  stderr = messages + sizes_line(1, 1)
  with_plan(plan, () => {
    expect run_command("plan.json --out out") == CommandResult { stderr }
  })
}

test "a line break in a value that no case can have is escaped" with scenarios {
  plan = `{"settings": {"a\r": ["x", "z\nKept"], "b": ["y"]}, "forbidden": [{"a\r": "z\nKept"}]}`
  with_plan(plan, () => {
    expect run_command("plan.json").stderr.lines()[0] == `No case can have "z\x0aKept" for "a\x0d".`
  })
}
