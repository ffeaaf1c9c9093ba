// These tests run the real main, and the real Python, on a simulated machine.
import csv
import glue
import json { Json }
import random
import server/scenarios { CommandResult, check_concurrent, read_file, run_command, write_file }
import ./old_generator { OldGenerator }

const small_plan = """
  \{
    "settings": \{"browser": ["Edge", "Safari"], "system": ["Windows", "macOS"]},
    "forbidden": [\{"browser": "Safari", "system": "Windows"}],
    "required": [\{"system": "macOS", "browser": "Safari"}]
  }
  """

const small_summary = "The suite has 3 cases. The old one had 3.\n"

fn with_plan(plan: Str, scene: fn()) {
  scenarios.run(main, autostart: false, files: [("plan.json", plan)], scene)
}

fn failure(exit_code: u8, message: Str) -> CommandResult {
  CommandResult { exit_code, stderr: "fewer-cases: {message}\n" }
}

test "the suite is printed, and then where each pair is tested" with scenarios {
  stdout = """
    case  browser  system
    1     Safari   macOS
    2     Edge     Windows
    3     Edge     macOS

    setting 1  value 1  setting 2  value 2  tested in
    browser    Edge     system     Windows  case 2
    browser    Edge     system     macOS    case 3
    browser    Safari   system     Windows  none: forbidden
    browser    Safari   system     macOS    case 1

    """

  with_plan(small_plan, () => {
    expect run_command("plan.json") == CommandResult { stdout, stderr: small_summary }
  })
}

test "a plan that's missing or wrong is refused" with scenarios {
  with_plan(small_plan.replace(`"Safari", "system"`, `"Opera", "system"`), () => {
    expect run_command("other.json") == failure(2, `"other.json": no such file or folder`)
    expect run_command("plan.json")
      == failure(1, `plan.json: forbidden combination 1: "browser" has no value "Opera"`)
  })
}

test "a stray space doesn't get a forbidden combination into the suite" with scenarios {
  with_plan(small_plan.replace(`"Edge", "Safari"`, `"Edge", "Safari", "Safari "`), () => {
    expect run_command("plan.json")
      == failure(1, `plan.json: values 2 and 3 of "browser" both look like "Safari"`)
  })
}

test "a plan that allows no case is refused" with scenarios {
  with_plan(`{"settings": {"a": ["x"], "b": ["y"]}, "forbidden": [{"b": "y"}]}`, () => {
    expect run_command("plan.json") == failure(1, "plan.json: every possible case is forbidden")
  })
}

test "a plan is refused if its rules together allow no case" with scenarios {
  // No two of the three settings may be the same, and there are only two values.
  plan = """
    \{
      "settings": \{"a": ["x", "y"], "b": ["x", "y"], "c": ["x", "y"]},
      "forbidden": [
        \{"a": "x", "b": "x"}, \{"a": "x", "c": "x"}, \{"b": "x", "c": "x"},
        \{"a": "y", "b": "y"}, \{"a": "y", "c": "y"}, \{"b": "y", "c": "y"}
      ]
    }
    """

  with_plan(plan, () => {
    expect run_command("plan.json") == failure(1, "plan.json: every possible case is forbidden")
  })
}

const example: [u8] = embed "../examples/portal.json"

fn with_example(scene: fn()) { with_plan(example.utf8_lossy(), scene) }

test "more --effort gives a smaller suite" with scenarios {
  // One of the old cases has no pair of its own, and goes without a move.
  (option, size) = each(("--effort 0", 18), ("--effort 5", 17), ("--effort 2000", 16), ("", 16))
  with_example(() => {
    expect run_command("plan.json {option}").stderr
      == "The suite has {size} cases. The old one had 19.\n"
  })
}

test "a --seed always gives the same suite, and another gives another" with scenarios {
  with_example(() => {
    expect run_command("plan.json --seed 0") == run_command("plan.json")
    expect run_command("plan.json --seed 1") == run_command("plan.json --seed 1")
    suites = [0, 1, 2, -1].map(seed => run_command("plan.json --seed {seed}"))
    expect suites.all(suite => suite.exit_code == 0)
    expect Set.of(suites.map(suite => suite.stdout)).size == 4
  })
}

test "a wrong option is refused, and not ignored" with scenarios {
  option = each("--effort -1", "--effort lots", "--seed 1.5", "--sed 1")
  with_plan(small_plan, () => {
    result = run_command("plan.json {option}")
    expect result.exit_code == 2 and result.stdout == ""
    expect result.stderr.contains(option.cut(' ').0)
  })
}

const other_plan = `{"settings": {"a": ["x"], "b": ["y"]}}`

fn saved_tables() -> (Text?, Text?) { (read_file("out/suite.csv"), read_file("out/pairs.csv")) }

const other_suite = "\u{feff}case,a,b\r\n1,x,y\r\n"
const other_pairs = "\u{feff}setting 1,value 1,setting 2,value 2,tested in\r\na,x,b,y,case 1\r\n"
const notice = "\u{feff}This table wasn't saved. Run the command again.\r\n"

test "--out saves both tables, in place of an earlier run's" with scenarios {
  with_plan(small_plan, () => {
    write_file("other.json", other_plan)
    expect run_command("plan.json --out out") == CommandResult { stderr: small_summary }
    expect run_command("other.json --out out").exit_code == 0
    expect saved_tables() == (other_suite, other_pairs)
  })
}

test "two runs that save in one folder act as if one ran after the other" with scenarios {
  with_plan(small_plan, () => {
    write_file("other.json", other_plan)
    check_concurrent("plan.json --out out", "other.json --out out")
  })
}

test "whatever fails, a saved table belongs to the suite beside it" with scenarios {
  with_plan(small_plan, () => {
    write_file("other.json", other_plan)
    expect run_command("plan.json --out out").exit_code == 0
    (old_suite, old_pairs) = saved_tables()

    result = simulate(() => run_command("other.json --out out"))
    (suite, pairs) = saved_tables()
    expect suite == old_suite or suite == other_suite
    expect pairs == notice or pairs == if suite == old_suite { old_pairs } else { other_pairs }
    expect result.exit_code != 0 or (suite == other_suite and pairs == other_pairs)
  })
}

test "nothing is saved if the old generator fails, or breaks the client's rules" with scenarios {
  with_plan(small_plan, () => {
    OldGenerator.generate.answer_next(:failed(glue.LibraryError { message: "MemoryError" }))
    expect run_command("plan.json --out out") == failure(3, "the old generator failed: MemoryError")

    OldGenerator.generate.answer_next(each(:timed_out, :canceled, :malformed))
    expect run_command("plan.json --out out")
      == failure(3, "the old generator failed: it gave no answer")

    OldGenerator.generate.answer_next(:ok([[1, 1], [1, 0]]))
    expect run_command("plan.json --out out")
      == failure(3, "the old generator's suite is wrong: a case has a forbidden combination")
    expect saved_tables() == (none, none)
  })
}

test "a pair that the old generator missed isn't passed off as forbidden" with scenarios {
  missed = failure(3, "the old generator's suite is wrong: an allowed pair isn't tested")
  with_plan(small_plan, () => {
    OldGenerator.generate.answer_next(:ok([[1, 1], [0, 0]]))
    expect run_command("plan.json") == missed

    write_file("other.json", other_plan)
    OldGenerator.generate.answer_next(:ok([]))
    expect run_command("other.json --out out") == missed
    expect saved_tables() == (none, none)
  })
}

// The rest compares the whole command with a list of every case. It knows settings and values only
// by name, as the client and the testers do, and shares no code with the program.
type Names = Map<Text, Text>

data ClientPlan { settings: Map<Text, List<Text>>, forbidden: List<Names>, required: List<Names> }

ClientPlan is Json

fn has_all(case: Names, part: Names) -> Bool { part.all((name, value) => case.get(name) == value) }

fn allowed_cases(plan: ClientPlan) -> List<Names> {
  var cases: List<Names> = [Map()]
  for name, values in plan.settings {
    cases = cases.flat_map(case => values.map(value => {
      var longer = copy case
      longer[name] = value
      longer
    }))
  }

  cases.filter(case => not plan.forbidden.any(combination => has_all(case, combination)))
}

fn some_of(items: [Text], count: Int, edit rng: random.Rng) -> List<Text> {
  var shuffled = copy items
  rng.shuffle(edit shuffled)
  shuffled.truncate(count)
  shuffled
}

// The settings share the names of their values, and nothing is written in any particular order.
fn random_plan(seed: Int, padded: Text) -> ClientPlan {
  var rng = random.new(seed), plan = ClientPlan { settings: Map(), forbidden: [], required: [] }
  names = some_of(["browser", "Browser", "case", "భాష", "a, b"], 2 + rng.below(4), edit rng)
  for name in names {
    plan.settings[name] = some_of(["on", "On", padded, "", "1"], 1 + rng.below(4), edit rng)
  }

  for _ in 0..rng.below(8) {
    chosen = some_of(names, [1, 2, 2, 2, 3, 3][rng.below(6)], edit rng)
    plan.forbidden.push(
      Map.of(chosen, name => (name, some_of(plan.settings[name], 1, edit rng)[0]))
    )
  }

  allowed = allowed_cases(plan)
  for _ in 0..rng.below(5) {
    case = rng.choice(allowed) else break
    plan.required.push(Map.of(some_of(names, names.size, edit rng), name => (name, case[name])))
  }

  plan
}

fn expected_cell(plan: ClientPlan, allowed: [Names], cases: [Names], pair: Names) -> Text {
  if plan.forbidden.any(combination => has_all(pair, combination)) { return "none: forbidden" }
  if not allowed.any(case => has_all(case, pair)) { return "none: every case with it is forbidden" }

  var numbers = List<Text>()
  for at, case in cases {
    if has_all(case, pair) { numbers.push("{at + 1}") }
  }

  if numbers.size == 1 { "case {numbers[0]}" } else { "cases {numbers.join(", ")}" }
}

fn expected_pair_table(plan: ClientPlan, allowed: [Names], cases: [Names]) -> List<List<Text>> {
  var rows: List<List<Text>> = [["setting 1", "value 1", "setting 2", "value 2", "tested in"]]
  names = plan.settings.keys()
  for at, first in names {
    for second in names[at + 1..] {
      for x in plan.settings[first] {
        for y in plan.settings[second] {
          pair: Names = Map.of_pairs([(first, x), (second, y)])
          rows.push([first, x, second, y, expected_cell(plan, allowed, cases, pair)])
        }
      }
    }
  }

  rows
}

fn saved_rows(name: Str) -> List<List<Text>> {
  csv.rows(read_file("out/{name}") else panic("it wasn't saved"), ',')
}

// Checks the numbers and the headings of the saved suite, and returns its cases.
fn saved_cases(plan: ClientPlan) -> List<Names> {
  rows = saved_rows("suite.csv")
  expect rows[0] == ["case"] + plan.settings.keys()

  var cases = List<Names>()
  for at, row in rows[1..] {
    expect row[0] == "{at + 1}" and row.size == rows[0].size
    cases.push(Map.of_pairs(List.filled_by(row.size - 1, n => (rows[0][n + 1], row[n + 1]))))
  }

  cases
}

test "the saved tables keep every rule of the client's file" (seed: Int) with scenarios {
  var plan = random_plan(seed, padded: "on ")
  if plan.settings.any((_, values) => values.has("on") and values.has("on ")) {
    expect Plan.read(json.encode(plan)) fails InvalidPlan { .. }
    plan = random_plan(seed, padded: "off ")
  }

  allowed = allowed_cases(plan)
  with_plan(json.encode(plan), () => {
    result = run_command("plan.json --out out --effort 100")
    if allowed.is_empty() {
      expect result == failure(1, "plan.json: every possible case is forbidden")
      return
    }

    expect result.exit_code == 0
    cases = saved_cases(plan)
    expect cases.all(case => allowed.has(case))
    expect saved_rows("pairs.csv") == expected_pair_table(plan, allowed, cases)

    var required = List<Names>()
    for case in plan.required { required.push_unique(case) }
    expect cases.first_items(required.size) == required
    expect required.all(case => cases.count(each => each == case) == 1)
  })
}
