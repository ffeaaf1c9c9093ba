// These tests run the real main, and the real Python, on a simulated machine.
import server/scenarios { CommandResult, run_command }

const small_plan = """
  \{
    "settings": \{"browser": ["Edge", "Safari"], "system": ["Windows", "macOS"]},
    "forbidden": [\{"browser": "Safari", "system": "Windows"}],
    "required": [\{"system": "macOS", "browser": "Safari"}]
  }
  """

const small_summary = "The suite has 3 cases. The old one had 3.\n"

fn with_plan(plan: Str, scene: fn()) {
  scenarios.run(main, autostart: false, files: [("plan.json", plan)], scene)
}

fn failure(exit_code: u8, message: Str) -> CommandResult {
  CommandResult { exit_code, stderr: "fewer-cases: {message}\n" }
}

test "the suite is printed, and then where each pair is tested" with scenarios {
  stdout = """
    case  browser  system
    1     Safari   macOS
    2     Edge     Windows
    3     Edge     macOS

    setting 1  value 1  setting 2  value 2  tested in
    browser    Edge     system     Windows  2
    browser    Edge     system     macOS    3
    browser    Safari   system     Windows  none: forbidden
    browser    Safari   system     macOS    1

    """

  with_plan(small_plan, () => {
    expect run_command("plan.json") == CommandResult { stdout, stderr: small_summary }
  })
}

test "a plan that's missing or wrong is refused" with scenarios {
  with_plan(small_plan.replace(`"Safari", "system"`, `"Opera", "system"`), () => {
    expect run_command("other.json") == failure(2, `"other.json": no such file or folder`)
    expect run_command("plan.json")
      == failure(1, `plan.json: forbidden combination 1: "browser" has no value "Opera"`)
  })
}

test "a plan that allows no case is refused" with scenarios {
  with_plan(`{"settings": {"a": ["x"], "b": ["y"]}, "forbidden": [{"b": "y"}]}`, () => {
    expect run_command("plan.json") == failure(1, "plan.json: every possible case is forbidden")
  })
}
