// How a value that no case can have is reported.
import server/scenarios { CommandResult, run_command }
import ../main { group_by, sizes_line, with_plan }

test "a browser that's forbidden on every system is reported" with scenarios {
  plan = """
    \{
      "settings": \{"browser": ["Chrome", "Safari"], "system": ["Windows", "macOS"]},
      "forbidden": [
        \{"browser": "Safari", "system": "Windows"},
        \{"browser": "Safari", "system": "macOS"}
      ]
    }
    """

  stdout = """
    case  browser  system
    1     Chrome   Windows
    2     Chrome   macOS

    setting 1  value 1  setting 2  value 2  tested in
    browser    Chrome   system     Windows  case 1
    browser    Chrome   system     macOS    case 2
    browser    Safari   system     Windows  none: forbidden
    browser    Safari   system     macOS    none: forbidden

    """

  stderr = "No case can have \"Safari\" for \"browser\".\n" + sizes_line(2, 2)
  with_plan(plan, () => {
    expect group_by("system") == CommandResult { stdout, stderr }
  })
}

test "a value that's only ruled out by way of another is reported too" with scenarios {
  plan = """
    \{
      "settings": \{
        "account": ["guest", "member"],
        "payment": ["UPI", "card"],
        "system": ["Android"]
      },
      "forbidden": [
        \{"account": "guest", "payment": "card"},
        \{"account": "member", "system": "Android"}
      ]
    }
    """

  messages = """
    No case can have "member" for "account".
    No case can have "card" for "payment".

    """

  stderr = messages + sizes_line(1, 1)
  with_plan(plan, () => {
    expect run_command("plan.json --out out") == CommandResult { stderr }
  })
}

test "a line break in a value that no case can have is escaped" with scenarios {
  plan = `{"settings": {"a\r": ["x", "z\nKept"], "b": ["y"]}, "forbidden": [{"a\r": "z\nKept"}]}`
  with_plan(plan, () => {
    expect run_command("plan.json").stderr.lines()[0] == `No case can have "z\x0aKept" for "a\x0d".`
  })
}
