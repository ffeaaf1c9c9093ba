// Examples of --keep.
import glue
import server/scenarios { CommandResult, check_concurrent, read_file, run_command, write_file }
import ../main {
  copy_line, example, failure, keep, keep_in_place, one_case_pairs, one_case_plan, one_case_suite,
  saved_tables, sizes_line, with_earlier, with_example, with_plan,
}
import ../old_generator { OldGenerator }

test "a new value adds cases, and the earlier ones keep their numbers" with scenarios {
  plan = """
    \{
      "settings": \{"browser": ["Chrome", "Safari"], "language": ["English", "Urdu", "Telugu"]},
      "required": [\{"browser": "Safari", "language": "Urdu"}]
    }
    """

  saved = "\u{feff}case,language,browser\r\n10,English,Chrome\r\n2,Telugu,Safari\r\n1,English,Safari\r\n5,Telugu,Chrome\r\n"
  stdout = """
    case  browser  language
    1     Safari   English
    2     Safari   Telugu
    5     Chrome   Telugu
    10    Chrome   English
    11    Safari   Urdu
    12    Chrome   Urdu

    setting 1  value 1  setting 2  value 2  tested in
    browser    Chrome   language   English  case 10
    browser    Chrome   language   Urdu     case 12
    browser    Chrome   language   Telugu   case 5
    browser    Safari   language   English  case 1
    browser    Safari   language   Urdu     case 11
    browser    Safari   language   Telugu   case 2

    """

  stderr = "Kept 4, added 2, retired 0.\n" + sizes_line(6, 6)
  with_earlier(plan, saved, () => { expect keep() == CommandResult { stdout, stderr } })
}

test "cases that the plan rules out are retired, and their numbers aren't used again"
    with scenarios {
  plan = """
    \{
      "settings": \{"browser": ["Safari", "Chrome", "Firefox"], "system": ["Windows", "macOS"]},
      "forbidden": [\{"browser": "Safari", "system": "Windows"}]
    }
    """

  saved = """
    case,browser,system
    1,Chrome,Windows
    2,Chrome,macOS
    3,Safari,Windows
    4,Safari,macOS
    5,Edge,Windows
    6,Edge,macOS

    """

  stdout = """
    case  browser  system
    1     Chrome   Windows
    2     Chrome   macOS
    4     Safari   macOS
    7     Firefox  Windows
    8     Firefox  macOS

    setting 1  value 1  setting 2  value 2  tested in
    browser    Safari   system     Windows  none: forbidden
    browser    Safari   system     macOS    case 4
    browser    Chrome   system     Windows  case 1
    browser    Chrome   system     macOS    case 2
    browser    Firefox  system     Windows  case 7
    browser    Firefox  system     macOS    case 8

    """

  messages = """
    Case 3 is retired: it's forbidden.
    Case 5 is retired: "Edge" isn't a value of "browser".
    Case 6 is retired: "Edge" isn't a value of "browser".
    Kept 3, added 2, retired 3.

    """

  stderr = messages + sizes_line(5, 5)
  with_earlier(plan, saved, () => { expect keep() == CommandResult { stdout, stderr } })
}

test "earlier cases get values for a new setting, if any will do" with scenarios {
  plan = """
    \{
      "settings": \{
        "browser": ["Chrome", "Safari"],
        "system": ["Windows", "macOS"],
        "language": ["English", "Urdu"]
      },
      "forbidden": [
        \{"browser": "Safari", "system": "Windows"},
        \{"system": "macOS", "language": "Urdu"}
      ],
      "required": [\{"browser": "Chrome", "system": "macOS", "language": "English"}]
    }
    """

  saved = """
    case,browser,language
    1,Safari,English
    2,Safari,Urdu
    3,Chrome,English
    4,Chrome,Urdu

    """

  stdout = """
    case  browser  system   language
    1     Safari   macOS    English
    3     Chrome   macOS    English
    4     Chrome   Windows  Urdu
    5     Chrome   Windows  English

    setting 1  value 1  setting 2  value 2  tested in
    browser    Chrome   system     Windows  cases 4, 5
    browser    Chrome   system     macOS    case 3
    browser    Safari   system     Windows  none: forbidden
    browser    Safari   system     macOS    case 1
    browser    Chrome   language   English  cases 3, 5
    browser    Chrome   language   Urdu     case 4
    browser    Safari   language   English  case 1
    browser    Safari   language   Urdu     none: every case with it is forbidden
    system     Windows  language   English  case 5
    system     Windows  language   Urdu     case 4
    system     macOS    language   English  cases 1, 3
    system     macOS    language   Urdu     none: forbidden

    """

  messages = """
    Case 2 is retired: it's forbidden.
    Kept 3, added 1, retired 1.

    """

  stderr = messages + sizes_line(4, 4)
  with_earlier(plan, saved, () => { expect keep() == CommandResult { stdout, stderr } })
}

test "a column that names no setting is dropped, and so are cases that add nothing" with scenarios {
  plan = """
    \{
      "settings": \{
        "browser": ["Chrome", "Safari"],
        "language": ["English", "Telugu"],
        "account": ["guest", "admin"]
      },
      "required": [\{"browser": "Safari", "language": "Telugu", "account": "admin"}]
    }
    """

  saved = """
    case,browser,language,account,result
    1,Chrome,English,guest,pass
    2,Chrome,English,admin,pass
    3,Chrome,Telugu,guest,pass
    4,Chrome,Telugu,admin,pass
    5,Safari,English,guest,pass
    6,Safari,English,admin,pass
    7,Safari,Telugu,guest,pass
    8,Safari,Telugu,admin,pass
    9,Safari,Telugu,admin,fail

    """

  stdout = """
    case  browser  language  account
    2     Chrome   English   admin
    3     Chrome   Telugu    guest
    5     Safari   English   guest
    8     Safari   Telugu    admin

    setting 1  value 1  setting 2  value 2  tested in
    browser    Chrome   language   English  case 2
    browser    Chrome   language   Telugu   case 3
    browser    Safari   language   English  case 5
    browser    Safari   language   Telugu   case 8
    browser    Chrome   account    guest    case 3
    browser    Chrome   account    admin    case 2
    browser    Safari   account    guest    case 5
    browser    Safari   account    admin    case 8
    language   English  account    guest    case 5
    language   English  account    admin    case 2
    language   Telugu   account    guest    case 3
    language   Telugu   account    admin    case 8

    """

  messages = """
    The column "result" is dropped.
    Case 1 is retired: other cases test its pairs.
    Case 4 is retired: other cases test its pairs.
    Case 6 is retired: other cases test its pairs.
    Case 7 is retired: other cases test its pairs.
    Case 9 is retired: other cases test its pairs.
    Kept 4, added 0, retired 5.

    """

  stderr = messages + sizes_line(4, 5)
  with_earlier(plan, saved, () => { expect keep() == CommandResult { stdout, stderr } })
}

test "a case number may have leading zeros, or be of any size" with scenarios {
  plan = """
    \{
      "settings": \{"account": ["guest", "admin"], "payment": ["UPI", "card", "cash"]},
      "forbidden": [\{"payment": "cash"}]
    }
    """

  saved = "case,account,payment\n30,guest,UPI\n\n007,admin,card\n18446744073709551615,guest,cash\n"
  stdout = """
    case                  account  payment
    7                     admin    card
    30                    guest    UPI
    18446744073709551616  guest    card
    18446744073709551617  admin    UPI

    setting 1  value 1  setting 2  value 2  tested in
    account    guest    payment    UPI      case 30
    account    guest    payment    card     case 18446744073709551616
    account    guest    payment    cash     none: forbidden
    account    admin    payment    UPI      case 18446744073709551617
    account    admin    payment    card     case 7
    account    admin    payment    cash     none: forbidden

    """

  messages = """
    No case can have "cash" for "payment".
    Case 18446744073709551615 is retired: it's forbidden.
    Kept 2, added 2, retired 1.

    """

  stderr = messages + sizes_line(4, 4)
  with_earlier(plan, saved, () => { expect keep() == CommandResult { stdout, stderr } })
}

test "the example needs four cases for another language, and none for a switch" with scenarios {
  plan = example.utf8_lossy()
  with_language = plan.replace(`"Urdu"]`, `"Urdu", "Tamil"]`)
  with_switch = plan
    .replace(`"card"]`, `"card"], "theme": ["light", "dark"]`)
    .replace(`"UPI"}`, `"UPI", "theme": "dark"}`)
  (changed, added) = each((with_language, 4), (with_switch, 0))
  seed = each(0..3)
  with_example(() => {
    expect run_command("plan.json --out out --seed {seed}").exit_code == 0
    write_file("plan.json", changed)
    expect run_command("plan.json --keep out/suite.csv").stderr.lines()[0]
      == "Kept 16, added {added}, retired 0."
  })
}

test "a file that's missing or wrong gives no suite" with scenarios {
  plan = `{"settings": {"browser": ["Chrome", "Safari"], "language": ["English", "Telugu"]}}`
  (saved, message) = each(
    (
      "case,browser,locale\n1,Chrome,English\n2,Safari,Telugu\n",
      `there's no setting for "locale", and no column for "language", `
        + "so a setting may have been renamed",
    ),
    ("case,browser,language\n17,Chrome,English\n17,Safari,Telugu\n", "case 17 is listed twice"),
  )

  out = each("", " --out out")
  with_earlier(plan, saved, () => {
    expect run_command("plan.json --keep earlier.csv" + out) == failure(1, "earlier.csv: {message}")
    expect run_command("plan.json --keep other.csv" + out)
      == failure(2, `"other.csv": no such file or folder`)
    expect saved_tables() == (none, none)
  })
}

test "a row of empty cells is refused, and not skipped" with scenarios {
  plan = `{"settings": {"browser": ["Chrome", "Safari"], "account": ["guest", "admin"]}}`
  with_earlier(plan, "case,browser,account\n1,Chrome,guest\n,,\n", () => {
    expect keep() == failure(1, `earlier.csv: line 3: "" isn't a positive whole number`)
  })
}

test "a line break in a value can't forge a line of the report" with scenarios {
  with_earlier(one_case_plan, "case,a,b\n1,\"z\nCase 2 is retired\",y\n2,x,y", () => {
    expect keep().stderr.lines()[..2] == [
      `Case 1 is retired: "z\x0aCase 2 is retired" isn't a value of "a".`,
      "Kept 1, added 0, retired 1.",
    ]
  })
}

test "the file that's kept may be the one that --out replaces" with scenarios {
  plan = """
    \{
      "settings": \{"version": ["10.9", "10.10", "10.1"], "search": ["=1+1", "rice, 5 kg"]}
    }
    """

  saved = "\u{feff}case,version,search\r\n4,'10.10,'=1+1\r\n7,'10.10,\"rice, 5 kg\"\r\n8,10.9,\"rice, 5 kg\"\r\n9,10.9,'=1+1\r\n"
  stdout = """
    case  version  search
    4     10.10    =1+1
    7     10.10    rice, 5 kg
    8     10.9     rice, 5 kg
    9     10.9     =1+1
    10    10.1     =1+1
    11    10.1     rice, 5 kg

    setting 1  value 1  setting 2  value 2     tested in
    version    10.9     search     =1+1        case 9
    version    10.9     search     rice, 5 kg  case 8
    version    10.10    search     =1+1        case 4
    version    10.10    search     rice, 5 kg  case 7
    version    10.1     search     =1+1        case 10
    version    10.1     search     rice, 5 kg  case 11

    """

  with_plan(plan, () => {
    write_file("out/suite.csv", saved)
    expect run_command("plan.json {keep_in_place}")
      == CommandResult { stderr: "Kept 4, added 2, retired 0.\n" + copy_line(1) + sizes_line(6, 6) }
    expect run_command("plan.json --keep out/suite.csv")
      == CommandResult { stdout, stderr: "Kept 6, added 0, retired 0.\n" + sizes_line(6, 6) }
  })
}

test "a kept suite stays as it is if the old generator fails" with scenarios {
  saved = one_case_suite + "2,w,y\r\n"
  with_plan(one_case_plan, () => {
    write_file("out/suite.csv", saved)
    OldGenerator.generate.answer_next(:failed(glue.LibraryError { message: "MemoryError" }))
    expect run_command("plan.json {keep_in_place}")
      == failure(3, "the old generator failed: MemoryError")
    expect saved_tables() == (saved, none)
  })
}

test "two runs that keep one suite don't give a number to two cases" with scenarios {
  with_plan(one_case_plan.replace(`"y"`, `"y", "z"`), () => {
    write_file("other.json", one_case_plan.replace(`"x"`, `"x", "w"`))
    write_file("out/suite.csv", one_case_suite)
    check_concurrent("plan.json {keep_in_place}", "other.json {keep_in_place}")
  })
}

test "whatever fails, a case doesn't leave the saved suite without being reported" with scenarios {
  saved = one_case_suite + "2,w,y\r\n"
  with_plan(one_case_plan, () => {
    write_file("out/suite.csv", saved)
    result = simulate(() => run_command("plan.json {keep_in_place}"))
    suite = read_file("out/suite.csv")
    expect suite == saved
      or (suite == one_case_suite and result.stderr.contains("Case 2 is retired"))

    expect run_command("plan.json {keep_in_place}").exit_code == 0
    expect saved_tables() == (one_case_suite, one_case_pairs)
  })
}
