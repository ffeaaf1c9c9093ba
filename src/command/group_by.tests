// Examples of --group-by.
import unicode
import server/scenarios { CommandResult, run_command }
import ../main { failure, group_by, saved_rows, saved_tables, sizes_line, with_earlier, with_plan }
import ../old_generator { OldGenerator }

const systems_plan =
  `{"settings": {"browser": ["Firefox", "Chrome"], "system": ["Windows", "macOS", "Android"]}}`

test "--group-by lists one value's cases after another's, printed or saved" with scenarios {
  stdout = """
    case  browser  system
    1     Firefox  Windows
    2     Chrome   Windows
    3     Firefox  macOS
    4     Chrome   macOS
    5     Firefox  Android
    6     Chrome   Android

    setting 1  value 1  setting 2  value 2  tested in
    browser    Firefox  system     Windows  case 1
    browser    Firefox  system     macOS    case 3
    browser    Firefox  system     Android  case 5
    browser    Chrome   system     Windows  case 2
    browser    Chrome   system     macOS    case 4
    browser    Chrome   system     Android  case 6

    """

  with_plan(systems_plan, () => {
    expect group_by("system") == CommandResult { stdout, stderr: sizes_line(6, 6) }
    expect run_command("plan.json --group-by system --out out")
      == CommandResult { stderr: sizes_line(6, 6) }

    saved = ["suite.csv", "pairs.csv"].map(name => unicode.format_table(saved_rows(name), []))
    expect saved.join("\n") == stdout
  })
}

test "a required case goes at the head of its own group" with scenarios {
  plan = """
    \{
      "settings": \{"browser": ["Firefox", "Chrome", "Edge"], "system": ["Windows", "Android"]},
      "required": [
        \{"browser": "Edge", "system": "Android"},
        \{"browser": "Chrome", "system": "Windows"},
        \{"browser": "Chrome", "system": "Android"},
        \{"browser": "Edge", "system": "Android"}
      ]
    }
    """

  stdout = """
    case  browser  system
    1     Chrome   Windows
    2     Firefox  Windows
    3     Edge     Windows
    4     Edge     Android
    5     Chrome   Android
    6     Firefox  Android

    setting 1  value 1  setting 2  value 2  tested in
    browser    Firefox  system     Windows  case 2
    browser    Firefox  system     Android  case 6
    browser    Chrome   system     Windows  case 1
    browser    Chrome   system     Android  case 5
    browser    Edge     system     Windows  case 3
    browser    Edge     system     Android  case 4

    """

  with_plan(plan, () => {
    expect group_by("system") == CommandResult { stdout, stderr: sizes_line(6, 6) }
  })
}

test "a value that no case has is passed over" with scenarios {
  plan = """
    \{
      "settings": \{
        "browser": ["Safari", "Chrome"],
        "operating system": ["Windows", "Ubuntu", "macOS"]
      },
      "forbidden": [
        \{"operating system": "Ubuntu"},
        \{"browser": "Safari", "operating system": "Windows"}
      ]
    }
    """

  stdout = """
    case  browser  operating system
    1     Chrome   Windows
    2     Safari   macOS
    3     Chrome   macOS

    setting 1  value 1  setting 2         value 2  tested in
    browser    Safari   operating system  Windows  none: forbidden
    browser    Safari   operating system  Ubuntu   none: forbidden
    browser    Safari   operating system  macOS    case 2
    browser    Chrome   operating system  Windows  case 1
    browser    Chrome   operating system  Ubuntu   none: forbidden
    browser    Chrome   operating system  macOS    case 3

    """

  stderr = "No case can have \"Ubuntu\" for \"operating system\".\n" + sizes_line(3, 3)
  with_plan(plan, () => {
    expect group_by("operating system") == CommandResult { stdout, stderr }
  })
}

test "the pair table has the grouped suite's numbers, in rising order" with scenarios {
  plan = """
    \{
      "settings": \{
        "browser": ["Chrome", "Safari"],
        "language": ["Telugu", "English"],
        "account": ["guest", "admin"]
      },
      "forbidden": [
        \{"browser": "Safari", "account": "admin"},
        \{"browser": "Chrome", "account": "guest"}
      ]
    }
    """

  stdout = """
    case  browser  language  account
    1     Chrome   Telugu    admin
    2     Safari   Telugu    guest
    3     Chrome   English   admin
    4     Safari   English   guest

    setting 1  value 1  setting 2  value 2  tested in
    browser    Chrome   language   Telugu   case 1
    browser    Chrome   language   English  case 3
    browser    Safari   language   Telugu   case 2
    browser    Safari   language   English  case 4
    browser    Chrome   account    guest    none: forbidden
    browser    Chrome   account    admin    cases 1, 3
    browser    Safari   account    guest    cases 2, 4
    browser    Safari   account    admin    none: forbidden
    language   Telugu   account    guest    case 2
    language   Telugu   account    admin    case 1
    language   English  account    guest    case 4
    language   English  account    admin    case 3

    """

  with_plan(plan, () => {
    expect group_by("language") == CommandResult { stdout, stderr: sizes_line(4, 4) }
  })
}

test "the suite is grouped once it has been shrunk" with scenarios {
  plan = """
    \{
      "settings": \{
        "browser": ["Chrome", "Safari"],
        "language": ["English", "Telugu"],
        "account": ["guest", "admin"]
      },
      "required": [\{"browser": "Safari", "language": "Telugu", "account": "admin"}]
    }
    """

  stdout = """
    case  browser  language  account
    1     Chrome   Telugu    guest
    2     Safari   English   guest
    3     Safari   Telugu    admin
    4     Chrome   English   admin

    setting 1  value 1  setting 2  value 2  tested in
    browser    Chrome   language   English  case 4
    browser    Chrome   language   Telugu   case 1
    browser    Safari   language   English  case 2
    browser    Safari   language   Telugu   case 3
    browser    Chrome   account    guest    case 1
    browser    Chrome   account    admin    case 4
    browser    Safari   account    guest    case 2
    browser    Safari   account    admin    case 3
    language   English  account    guest    case 2
    language   English  account    admin    case 4
    language   Telugu   account    guest    case 1
    language   Telugu   account    admin    case 3

    """

  with_plan(plan, () => {
    expect group_by("account") == CommandResult { stdout, stderr: sizes_line(4, 5) }
  })
}

test "kept cases are grouped under their own numbers" with scenarios {
  saved = """
    case,browser,system
    1,Chrome,Android
    2,Edge,Windows
    3,Firefox,Windows

    """

  stdout = """
    case  browser  system
    3     Firefox  Windows
    4     Chrome   Windows
    5     Firefox  macOS
    6     Chrome   macOS
    7     Firefox  Android
    1     Chrome   Android

    setting 1  value 1  setting 2  value 2  tested in
    browser    Firefox  system     Windows  case 3
    browser    Firefox  system     macOS    case 5
    browser    Firefox  system     Android  case 7
    browser    Chrome   system     Windows  case 4
    browser    Chrome   system     macOS    case 6
    browser    Chrome   system     Android  case 1

    """

  messages = """
    Case 2 is retired: "Edge" isn't a value of "browser".
    Kept 2, added 4, retired 1.

    """

  with_earlier(systems_plan, saved, () => {
    expect run_command("plan.json --keep earlier.csv --group-by system")
      == CommandResult { stdout, stderr: messages + sizes_line(6, 6) }
  })
}

test "an added case is numbered down the page, even if it's required" with scenarios {
  plan = """
    \{
      "settings": \{"browser": ["Firefox", "Chrome"], "system": ["Windows", "macOS", "Android"]},
      "required": [
        \{"browser": "Chrome", "system": "Android"},
        \{"browser": "Chrome", "system": "Windows"}
      ]
    }
    """

  saved = "case,browser,system\n2,Firefox,macOS\n7,Chrome,Windows\n9,Edge,Android\n"
  stdout = """
    case  browser  system
    7     Chrome   Windows
    10    Firefox  Windows
    2     Firefox  macOS
    11    Chrome   macOS
    12    Chrome   Android
    13    Firefox  Android

    setting 1  value 1  setting 2  value 2  tested in
    browser    Firefox  system     Windows  case 10
    browser    Firefox  system     macOS    case 2
    browser    Firefox  system     Android  case 13
    browser    Chrome   system     Windows  case 7
    browser    Chrome   system     macOS    case 11
    browser    Chrome   system     Android  case 12

    """

  messages = """
    Case 9 is retired: "Edge" isn't a value of "browser".
    Kept 2, added 4, retired 1.

    """

  with_earlier(plan, saved, () => {
    expect run_command("plan.json --keep earlier.csv --group-by system")
      == CommandResult { stdout, stderr: messages + sizes_line(6, 6) }
  })
}

test "--group-by needs a setting's exact name, and says so before the search" with scenarios {
  name = each("System", "system ", "sys", "Windows", "case", "")
  others = each("", "--out out", "--keep missing.csv")
  with_plan(systems_plan, () => {
    expect run_command("plan.json --group-by '{name}' {others}")
      == failure(2, "--group-by: there's no setting \"{name}\"")
    expect OldGenerator.generate never called
    expect saved_tables() == (none, none)
  })
}
