// Examples of a suite that's made afresh, and of the options for its search.
import server/scenarios { CommandResult, run_command }
import ../main { sizes_line, small_plan, with_example, with_plan }

test "the suite is printed, and then where each pair is tested" with scenarios {
  stdout = """
    case  browser  system
    1     Safari   macOS
    2     Edge     Windows
    3     Edge     macOS

    setting 1  value 1  setting 2  value 2  tested in
    browser    Edge     system     Windows  case 2
    browser    Edge     system     macOS    case 3
    browser    Safari   system     Windows  none: forbidden
    browser    Safari   system     macOS    case 1

    """

  with_plan(small_plan, () => {
    expect run_command("plan.json") == CommandResult { stdout, stderr: sizes_line(3, 3) }
  })
}

test "required cases come first, and one that's listed twice appears once" with scenarios {
  plan = """
    \{
      "settings": \{"browser": ["Chrome", "Safari"], "system": ["Windows", "macOS"]},
      "forbidden": [\{"browser": "Safari", "system": "Windows"}],
      "required": [
        \{"system": "macOS", "browser": "Safari"},
        \{"browser": "Chrome", "system": "macOS"},
        \{"browser": "Safari", "system": "macOS"}
      ]
    }
    """

  stdout = """
    case  browser  system
    1     Safari   macOS
    2     Chrome   macOS
    3     Chrome   Windows

    setting 1  value 1  setting 2  value 2  tested in
    browser    Chrome   system     Windows  case 3
    browser    Chrome   system     macOS    case 2
    browser    Safari   system     Windows  none: forbidden
    browser    Safari   system     macOS    case 1

    """

  with_plan(plan, () => {
    expect run_command("plan.json") == CommandResult { stdout, stderr: sizes_line(3, 3) }
  })
}

test "more --effort gives a smaller suite" with scenarios {
  // One of the old cases has no pair of its own, and goes without a move.
  (option, size) = each(("--effort 0", 18), ("--effort 5", 17), ("--effort 2000", 16), ("", 16))
  with_example(() => {
    expect run_command("plan.json {option}").stderr == sizes_line(size, 19)
  })
}

test "a --seed always gives the same suite, and another gives another" with scenarios {
  with_example(() => {
    expect run_command("plan.json --seed 0") == run_command("plan.json")
    expect run_command("plan.json --seed 1") == run_command("plan.json --seed 1")
    suites = [0, 1, 2, -1].map(seed => run_command("plan.json --seed {seed}"))
    expect suites.all(suite => suite.exit_code == 0)
    expect Set.of(suites.map(suite => suite.stdout)).size == 4
  })
}
