// These tests run the real main, and the real Python, on a simulated machine.
import csv
import glue
import sim
import server/scenarios { CommandResult, check_concurrent, read_file, run_command, write_file }
import ./old_generator { OldGenerator }

// This has a forbidden combination and a required case, and its suite has three cases.
pub const small_plan = """
  \{
    "settings": \{"browser": ["Edge", "Safari"], "system": ["Windows", "macOS"]},
    "forbidden": [\{"browser": "Safari", "system": "Windows"}],
    "required": [\{"system": "macOS", "browser": "Safari"}]
  }
  """

// The smallest plan that there is, and the files that --out saves for it.
pub const one_case_plan = `{"settings": {"a": ["x"], "b": ["y"]}}`
pub const one_case_suite = "\u{feff}case,a,b\r\n1,x,y\r\n"

pub const one_case_pairs =
  "\u{feff}setting 1,value 1,setting 2,value 2,tested in\r\na,x,b,y,case 1\r\n"

pub const example: [u8] = embed "../examples/portal.json"

pub fn with_plan(plan: Str, scene: fn()) {
  scenarios.run(main, autostart: false, files: [("plan.json", plan)], scene)
}

pub fn with_example(scene: fn()) { with_plan(example.utf8_lossy(), scene) }

pub fn with_earlier(plan: Str, saved: Str, scene: fn()) {
  with_plan(plan, () => {
    write_file("earlier.csv", saved)
    scene()
  })
}

pub const keep_in_place = "--keep out/suite.csv --out out"

pub fn keep() -> CommandResult { run_command("plan.json --keep earlier.csv") }

pub fn group_by(setting: Str) -> CommandResult { run_command("plan.json --group-by '{setting}'") }

pub fn saved_tables() -> (Text?, Text?) { (read_file("out/suite.csv"), read_file("out/pairs.csv")) }

pub fn saved_rows(name: Str) -> List<List<Text>> {
  csv.rows(read_file("out/{name}") else panic("it wasn't saved"), ',')
}

pub fn failure(exit_code: u8, message: Str) -> CommandResult {
  CommandResult { exit_code, stderr: "fewer-cases: {message}\n" }
}

pub fn copy_line(number: Int) -> Text { "The earlier suite is in earlier-{number}.csv.\n" }

// The last line on standard error, in a run that succeeds.
pub fn sizes_line(size: Int, old_size: Int) -> Text {
  noun = if size == 1 { "case" } else { "cases" }
  "The suite has {size} {noun}. The old one had {old_size}.\n"
}

test "the suite is printed, and then where each pair is tested" with scenarios {
  stdout = """
    case  browser  system
    1     Safari   macOS
    2     Edge     Windows
    3     Edge     macOS

    setting 1  value 1  setting 2  value 2  tested in
    browser    Edge     system     Windows  case 2
    browser    Edge     system     macOS    case 3
    browser    Safari   system     Windows  none: forbidden
    browser    Safari   system     macOS    case 1

    """

  with_plan(small_plan, () => {
    expect run_command("plan.json") == CommandResult { stdout, stderr: sizes_line(3, 3) }
  })
}

test "a plan that's missing or wrong is refused" with scenarios {
  with_plan(small_plan.replace(`"Safari", "system"`, `"Opera", "system"`), () => {
    expect run_command("other.json") == failure(2, `"other.json": no such file or folder`)
    expect run_command("plan.json")
      == failure(1, `plan.json: forbidden combination 1: "browser" has no value "Opera"`)
  })
}

test "a stray space doesn't get a forbidden combination into the suite" with scenarios {
  with_plan(small_plan.replace(`"Edge", "Safari"`, `"Edge", "Safari", "Safari "`), () => {
    expect run_command("plan.json")
      == failure(1, `plan.json: values 2 and 3 of "browser" both look like "Safari"`)
  })
}

test "a plan that allows no case is refused" with scenarios {
  with_plan(`{"settings": {"a": ["x"], "b": ["y"]}, "forbidden": [{"b": "y"}]}`, () => {
    expect run_command("plan.json") == failure(1, "plan.json: every possible case is forbidden")
  })
}

test "a plan is refused if its rules together allow no case" with scenarios {
  // No two of the three settings may be the same, and there are only two values.
  plan = """
    \{
      "settings": \{"a": ["x", "y"], "b": ["x", "y"], "c": ["x", "y"]},
      "forbidden": [
        \{"a": "x", "b": "x"}, \{"a": "x", "c": "x"}, \{"b": "x", "c": "x"},
        \{"a": "y", "b": "y"}, \{"a": "y", "c": "y"}, \{"b": "y", "c": "y"}
      ]
    }
    """

  with_plan(plan, () => {
    expect run_command("plan.json") == failure(1, "plan.json: every possible case is forbidden")
  })
}

test "more --effort gives a smaller suite" with scenarios {
  // One of the old cases has no pair of its own, and goes without a move.
  (option, size) = each(("--effort 0", 18), ("--effort 5", 17), ("--effort 2000", 16), ("", 16))
  with_example(() => {
    expect run_command("plan.json {option}").stderr == sizes_line(size, 19)
  })
}

test "a --seed always gives the same suite, and another gives another" with scenarios {
  with_example(() => {
    expect run_command("plan.json --seed 0") == run_command("plan.json")
    expect run_command("plan.json --seed 1") == run_command("plan.json --seed 1")
    suites = [0, 1, 2, -1].map(seed => run_command("plan.json --seed {seed}"))
    expect suites.all(suite => suite.exit_code == 0)
    expect Set.of(suites.map(suite => suite.stdout)).size == 4
  })
}

test "a wrong option is refused, and not ignored" with scenarios {
  option = each("--effort -1", "--effort lots", "--seed 1.5", "--sed 1")
  with_plan(small_plan, () => {
    result = run_command("plan.json {option}")
    expect result.exit_code == 2 and result.stdout == ""
    expect result.stderr.contains(option.cut(' ').0)
  })
}

test "--out saves both tables, in place of an earlier run's" with scenarios {
  with_plan(small_plan, () => {
    write_file("other.json", one_case_plan)
    expect run_command("plan.json --out out") == CommandResult { stderr: sizes_line(3, 3) }
    expect run_command("other.json --out out").exit_code == 0
    expect saved_tables() == (one_case_suite, one_case_pairs)
  })
}

test "two runs that save in one folder act as if one ran after the other" with scenarios {
  with_plan(small_plan, () => {
    write_file("other.json", one_case_plan)
    check_concurrent("plan.json --out out", "other.json --out out")
  })
}

const unsaved_notice = "\u{feff}This table wasn't saved. Run the command again.\r\n"

test "whatever fails, a saved table belongs to the suite beside it" with scenarios {
  with_plan(small_plan, () => {
    write_file("other.json", one_case_plan)
    expect run_command("plan.json --out out").exit_code == 0
    (old_suite, old_pairs) = saved_tables()

    result = simulate(() => run_command("other.json --out out"))
    (suite, pairs) = saved_tables()
    expect suite == old_suite or suite == one_case_suite
    expect pairs == unsaved_notice
      or pairs == if suite == old_suite { old_pairs } else { one_case_pairs }
    expect result.exit_code != 0 or (suite == one_case_suite and pairs == one_case_pairs)
  })
}

test "nothing is saved if the old generator fails, or breaks the client's rules" with scenarios {
  with_plan(small_plan, () => {
    OldGenerator.generate.answer_next(:failed(glue.LibraryError { message: "MemoryError" }))
    expect run_command("plan.json --out out") == failure(3, "the old generator failed: MemoryError")

    OldGenerator.generate.answer_next(each(:timed_out, :canceled, :malformed))
    expect run_command("plan.json --out out")
      == failure(3, "the old generator failed: it gave no answer")

    OldGenerator.generate.answer_next(:ok([[1, 1], [1, 0]]))
    expect run_command("plan.json --out out")
      == failure(3, "the old generator's suite is wrong: a case has a forbidden combination")
    expect saved_tables() == (none, none)
  })
}

test "a pair that the old generator missed isn't passed off as forbidden" with scenarios {
  missed = failure(3, "the old generator's suite is wrong: an allowed pair isn't tested")
  with_plan(small_plan, () => {
    OldGenerator.generate.answer_next(:ok([[1, 1], [0, 0]]))
    expect run_command("plan.json") == missed

    write_file("other.json", one_case_plan)
    OldGenerator.generate.answer_next(:ok([]))
    expect run_command("other.json --out out") == missed
    expect saved_tables() == (none, none)
  })
}

test "--out makes its folder for a suite that's kept from elsewhere" with scenarios {
  with_earlier(one_case_plan, one_case_suite, () => {
    expect run_command("plan.json --keep earlier.csv --out out").exit_code == 0
    expect saved_tables() == (one_case_suite, one_case_pairs)
  })
}

test "earlier cases don't excuse a pair that the old generator missed" with scenarios {
  with_earlier(one_case_plan, one_case_suite, () => {
    OldGenerator.generate.answer_next(:ok([]))
    expect keep() == failure(3, "the old generator's suite is wrong: an allowed pair isn't tested")
  })
}

const passwords_plan = """
  \{
    "settings": \{"password": ["Pass;@word1", "admin';--", "admin';'--"], "browser": ["Chrome"]},
    "required": [\{"password": "Pass;@word1", "browser": "Chrome"}]
  }
  """

test "a password is saved as it has to be typed" with scenarios {
  passwords: List<Text> = ["Pass;@word1", "admin';--", "admin';'--"]
  with_plan(passwords_plan, () => {
    expect run_command("plan.json --out out").exit_code == 0
    expect saved_rows(each("suite.csv", "pairs.csv"))[1..].map(row => row[1]) == passwords
  })
}

test "two values that differ by a ' keep their own cases" with scenarios {
  stdout = """
    case  password     browser
    4     admin';'--   Chrome
    6     admin';--    Chrome
    7     Pass;@word1  Chrome

    setting 1  value 1      setting 2  value 2  tested in
    password   Pass;@word1  browser    Chrome   case 7
    password   admin';--    browser    Chrome   case 6
    password   admin';'--   browser    Chrome   case 4

    """

  typed = "case,password,browser\n4,admin';'--,Chrome\n6,admin';--,Chrome\n"
  with_earlier(passwords_plan, typed, () => {
    expect run_command("plan.json --keep earlier.csv --out out")
      == CommandResult { stderr: "Kept 2, added 1, retired 0.\n" + sizes_line(3, 3) }
    expect run_command("plan.json --keep out/suite.csv")
      == CommandResult { stdout, stderr: "Kept 3, added 0, retired 0.\n" + sizes_line(3, 3) }
  })
}

test "a suite that was saved with a ' inside its cells is still kept" with scenarios {
  plan = """
    \{
      "settings": \{"zone,+offset": ["UTC,+05:30", "UTC,-08:00"], "search": ["=1;=2", "Pass;@word1"]}
    }
    """

  saved = """
    "case","zone,'+offset","search"
    "3","UTC,'+05:30","'=1;'=2"
    "5","UTC,'-08:00","Pass;'@word1"
    "8","UTC,'+05:30","Pass;'@word1"

    """

  stdout = """
    case  zone,+offset  search
    3     UTC,+05:30    =1;=2
    5     UTC,-08:00    Pass;@word1
    8     UTC,+05:30    Pass;@word1
    9     UTC,-08:00    =1;=2

    setting 1     value 1     setting 2  value 2      tested in
    zone,+offset  UTC,+05:30  search     =1;=2        case 3
    zone,+offset  UTC,+05:30  search     Pass;@word1  case 8
    zone,+offset  UTC,-08:00  search     =1;=2        case 9
    zone,+offset  UTC,-08:00  search     Pass;@word1  case 5

    """

  stderr = "Kept 3, added 1, retired 0.\n" + sizes_line(4, 4)
  with_earlier(plan, "\u{feff}" + saved.replace("\n", "\r\n"), () => {
    expect keep() == CommandResult { stdout, stderr }
  })
}

test "a suite that's replaced can be brought back, with the testers' results" with scenarios {
  old_plan = `{"settings": {"browser": ["Chrome", "Edge"], "language": ["English", "Telugu"]}}`
  filled_in = """
    case,browser,language,result
    2,Edge,Telugu,fail
    3,Chrome,English,pass
    5,Edge,English,pass
    9,Chrome,Telugu,pass

    """

  messages = """
    The column "result" is dropped.
    Case 2 is retired: "Edge" isn't a value of "browser".
    Case 5 is retired: "Edge" isn't a value of "browser".
    Kept 2, added 2, retired 2.

    """

  stdout = """
    case  browser  language
    2     Edge     Telugu
    3     Chrome   English
    5     Edge     English
    9     Chrome   Telugu

    setting 1  value 1  setting 2  value 2  tested in
    browser    Chrome   language   English  case 3
    browser    Chrome   language   Telugu   case 9
    browser    Edge     language   English  case 5
    browser    Edge     language   Telugu   case 2

    """

  second = "case,browser,language\n1,Chrome,English\n"
  with_plan(old_plan, () => {
    write_file("new.json", old_plan.replace("Edge", "Firefox"))
    write_file("out/suite.csv", filled_in)
    write_file("out/earlier-2.csv", second)
    result = run_command("new.json {keep_in_place}")
    expect read_file("out/earlier-1.csv") == filled_in
    expect result == CommandResult { stderr: messages + copy_line(1) + sizes_line(4, 4) }

    kept = read_file("out/suite.csv")
    expect run_command("new.json --out out")
      == CommandResult { stderr: copy_line(3) + sizes_line(4, 4) }
    expect read_file("out/earlier-2.csv") == second and read_file("out/earlier-3.csv") == kept

    stderr = "The column \"result\" is dropped.\nKept 4, added 0, retired 0.\n" + sizes_line(4, 4)
    expect run_command("plan.json --keep out/earlier-1.csv") == CommandResult { stdout, stderr }
  })
}

// What's under each of the first few names for a copy.
fn copies() -> List<Text?> {
  List.filled_by(3, at => read_file("out/earlier-{at + 1}.csv"))
}

const with_results = "case,a,b,result\n1,x,y,pass\n"

test "any suite.csv is copied once, when it changes" (held: List<u8>) with scenarios {
  with_plan(one_case_plan, () => {
    expect run_command("plan.json --out out") == CommandResult { stderr: sizes_line(1, 1) }
    expect copies() == [none, none, none]
    if held == one_case_suite.bytes { return }

    write_file("out/suite.csv", held)
    expect run_command("plan.json --out out")
      == CommandResult { stderr: copy_line(1) + sizes_line(1, 1) }
    expect run_command("plan.json --out out") == CommandResult { stderr: sizes_line(1, 1) }
    expect scenarios.read_file_bytes("out/earlier-1.csv") == held
    expect read_file("out/earlier-2.csv") is none
  })
}

test "whatever fails, what suite.csv held is still in the folder, and so is each copy"
    with scenarios {
  command = "plan.json " + each("--out out", keep_in_place)
  with_plan(one_case_plan, () => {
    write_file("out/suite.csv", with_results)
    write_file("out/earlier-1.csv", "the first")
    _ = simulate(() => run_command(command))
    is_copied = copies() == ["the first", with_results, none]
    expect is_copied
      or (copies() == ["the first", none, none] and read_file("out/suite.csv") == with_results)

    // Nothing that was left behind gets in the next run's way.
    expect run_command(command).exit_code == 0
    expect copies()[0] == "the first" and copies()[1] == with_results
    expect saved_tables() == (one_case_suite, one_case_pairs)
  })
}

test "results that a tester saves during a run aren't lost" with scenarios {
  command = "plan.json " + each("--out out", keep_in_place)
  at_start = each(one_case_suite, "case,a,b\n1,w,y\n")
  with_plan(one_case_plan, () => {
    var lost_at = List<Int>(), operation = 0
    loop {
      operation += 1
      folder = "out{operation}"
      write_file("{folder}/suite.csv", at_start)
      (_, edit_made) = sim.pause_at_file_operation(
        operation,
        1m,
        () => run_command(command.replace(" out", " {folder}")),
        _ => write_file("{folder}/suite.csv", with_results),
      )

      if edit_made is none { break }
      if not ["suite", "earlier-1"].any(name => read_file("{folder}/{name}.csv") == with_results) {
        lost_at.push(operation)
      }
    }

    // No system can compare a file and replace it in one step. The library's last look comes after
    // its sync, and five quick operations before the file has been replaced.
    expect lost_at.all(at => at < lost_at[0] + 5)
  })
}

test "if the copy can't be made, neither table changes" with scenarios {
  long = with_results.repeat(10_000)
  is_full = each(true, false)
  with_plan(one_case_plan, () => {
    write_file("out/suite.csv", long)
    write_file("out/pairs.csv", "its pairs")
    scenarios.main_host().edit_disk(disk => {
      // There's still room for both of the new tables.
      if is_full { disk.free_bytes = 100_000 } else { disk.denied = ["out/suite.csv"] }
    })

    result = run_command("plan.json --out out")
    scenarios.main_host().edit_disk(disk => { disk.denied = [] })
    expect result.exit_code == 2 and result.stderr.lines().size == 1
    expect saved_tables() == (long, "its pairs") and copies() == [none, none, none]
  })
}

test "a browser that's forbidden on every system is reported" with scenarios {
  plan = """
    \{
      "settings": \{"browser": ["Chrome", "Safari"], "system": ["Windows", "macOS"]},
      "forbidden": [
        \{"browser": "Safari", "system": "Windows"},
        \{"browser": "Safari", "system": "macOS"}
      ]
    }
    """

  stdout = """
    case  browser  system
    1     Chrome   Windows
    2     Chrome   macOS

    setting 1  value 1  setting 2  value 2  tested in
    browser    Chrome   system     Windows  case 1
    browser    Chrome   system     macOS    case 2
    browser    Safari   system     Windows  none: forbidden
    browser    Safari   system     macOS    none: forbidden

    """

  stderr = "No case can have \"Safari\" for \"browser\".\n" + sizes_line(2, 2)
  with_plan(plan, () => {
    expect group_by("system") == CommandResult { stdout, stderr }
  })
}

test "a value that's only ruled out by way of another is reported too" with scenarios {
  plan = """
    \{
      "settings": \{
        "account": ["guest", "member"],
        "payment": ["UPI", "card"],
        "system": ["Android"]
      },
      "forbidden": [
        \{"account": "guest", "payment": "card"},
        \{"account": "member", "system": "Android"}
      ]
    }
    """

  messages = """
    No case can have "member" for "account".
    No case can have "card" for "payment".

    """

  stderr = messages + sizes_line(1, 1)
  with_plan(plan, () => {
    expect run_command("plan.json --out out") == CommandResult { stderr }
  })
}

test "a line break in a value that no case can have is escaped" with scenarios {
  plan = `{"settings": {"a\r": ["x", "z\nKept"], "b": ["y"]}, "forbidden": [{"a\r": "z\nKept"}]}`
  with_plan(plan, () => {
    expect run_command("plan.json").stderr.lines()[0] == `No case can have "z\x0aKept" for "a\x0d".`
  })
}
