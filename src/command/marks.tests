// Values that have a `'`, or might be given one, as they're saved and then kept.
import server/scenarios { CommandResult, run_command }
import ../main { keep, saved_rows, sizes_line, with_earlier, with_plan }

const passwords_plan = """
  \{
    "settings": \{"password": ["Pass;@word1", "admin';--", "admin';'--"], "browser": ["Chrome"]},
    "required": [\{"password": "Pass;@word1", "browser": "Chrome"}]
  }
  """

test "a password is saved as it has to be typed" with scenarios {
  passwords: List<Text> = ["Pass;@word1", "admin';--", "admin';'--"]
  with_plan(passwords_plan, () => {
    expect run_command("plan.json --out out").exit_code == 0
    expect saved_rows(each("suite.csv", "pairs.csv"))[1..].map(row => row[1]) == passwords
  })
}

test "two values that differ by a ' keep their own cases" with scenarios {
  stdout = """
    case  password     browser
    4     admin';'--   Chrome
    6     admin';--    Chrome
    7     Pass;@word1  Chrome

    setting 1  value 1      setting 2  value 2  tested in
    password   Pass;@word1  browser    Chrome   case 7
    password   admin';--    browser    Chrome   case 6
    password   admin';'--   browser    Chrome   case 4

    """

  typed = "case,password,browser\n4,admin';'--,Chrome\n6,admin';--,Chrome\n"
  with_earlier(passwords_plan, typed, () => {
    expect run_command("plan.json --keep earlier.csv --out out")
      == CommandResult { stderr: "Kept 2, added 1, retired 0.\n" + sizes_line(3, 3) }
    expect run_command("plan.json --keep out/suite.csv")
      == CommandResult { stdout, stderr: "Kept 3, added 0, retired 0.\n" + sizes_line(3, 3) }
  })
}

test "a suite that was saved with a ' inside its cells is still kept" with scenarios {
  plan = """
    \{
      "settings": \{"zone,+offset": ["UTC,+05:30", "UTC,-08:00"], "search": ["=1;=2", "Pass;@word1"]}
    }
    """

  saved = """
    "case","zone,'+offset","search"
    "3","UTC,'+05:30","'=1;'=2"
    "5","UTC,'-08:00","Pass;'@word1"
    "8","UTC,'+05:30","Pass;'@word1"

    """

  stdout = """
    case  zone,+offset  search
    3     UTC,+05:30    =1;=2
    5     UTC,-08:00    Pass;@word1
    8     UTC,+05:30    Pass;@word1
    9     UTC,-08:00    =1;=2

    setting 1     value 1     setting 2  value 2      tested in
    zone,+offset  UTC,+05:30  search     =1;=2        case 3
    zone,+offset  UTC,+05:30  search     Pass;@word1  case 8
    zone,+offset  UTC,-08:00  search     =1;=2        case 9
    zone,+offset  UTC,-08:00  search     Pass;@word1  case 5

    """

  stderr = "Kept 3, added 1, retired 0.\n" + sizes_line(4, 4)
  with_earlier(plan, "\u{feff}" + saved.replace("\n", "\r\n"), () => {
    expect keep() == CommandResult { stdout, stderr }
  })
}
